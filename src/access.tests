// Rule 6, for every route that the server has, including those that are added later.
import keys { FakeKeys }
import server/access_test { Customer }
import server/scenarios { TestClient, anonymous, as_user, served_routes }
import server/test_db
import server/two_worlds
import ./helpers {
  add_controller, add_member, add_site, add_trap, ask_for_key, correct, dead_bulb, failure_of,
  id_of, log_in, named, password_of, path_of, paths_of, upload, with_key, with_server,
}

with scenarios
with Keys, KeyChecks = FakeKeys.with_keys([("DATABASE_URL", "".bytes)])

// `at_least` lets in a member who has that role or a higher one.
type Audience = anyone | controllers | at_least(Role)

// This is README.md's table. A new route fails the test below until it's listed here.
const audiences: List<(Text, Audience)> = [
  ("POST /login", :anyone),
  ("GET /healthz", :anyone),
  ("PUT /nights/:night", :controllers),
  ("GET /trap", :controllers),
  ("GET /sites/:site_id/richness", :at_least(:researcher)),
  ("GET /sites/:site_id/curve.csv", :at_least(:researcher)),
  ("GET /sites/:site_id/estimate.csv", :at_least(:researcher)),
  ("GET /sites/:site_id/species", :at_least(:researcher)),
  ("GET /sites/:site_id/species.csv", :at_least(:researcher)),
  ("GET /sites/:site_id/nights.csv", :at_least(:researcher)),
  ("GET /sites/:site_id/reports", :at_least(:researcher)),
  ("GET /sites", :at_least(:researcher)),
  ("GET /sites/:site_id/traps", :at_least(:researcher)),
  ("GET /corrections", :at_least(:researcher)),
  ("POST /password", :at_least(:researcher)),
  ("POST /sites", :at_least(:ecologist)),
  ("POST /sites/:site_id/traps", :at_least(:ecologist)),
  ("POST /traps/:trap_id/key", :at_least(:ecologist)),
  ("DELETE /traps/:trap_id/key", :at_least(:ecologist)),
  ("POST /corrections", :at_least(:ecologist)),
  ("DELETE /corrections/:id", :at_least(:ecologist)),
  ("POST /members", :at_least(:admin)),
  ("GET /members", :at_least(:admin)),
  ("DELETE /members/:id", :at_least(:admin)),
  ("POST /logout", :at_least(:researcher)),  // This is last, since it ends the test's sessions.
]

type Caller = stranger | controller | member(Role)

// Returns the status that turns the caller away, or none if they're let in.
fn refusal(audience: Audience, caller: Caller) -> Int? {
  match (audience, caller) {
    (:anyone, _) | (:controllers, :controller) => none
    (:at_least(least), :member(role)) => if Int(role) >= Int(least) { none } else { 403 }
    else => 401
  }
}

// Returns a caller of each kind. Site 1 has trap 1, which is none of theirs.
fn set_up_callers() -> List<(Caller, TestClient)> {
  root = log_in("root")
  site = add_site(root, "Wytham")
  _ = add_trap(root, site, "Spare")

  revoked = add_controller(root, site, "Stolen")
  expect root.delete("/traps/2/key").status() == 204
  removed = add_member("gil", "admin")
  expect root.delete("/members/{id_of("gil")}").status() == 204

  [
    (:stranger, anonymous()),
    (:stranger, as_user("forger").with_header("authorization", "Bearer trap_made_up")),
    (:stranger, revoked),
    (:stranger, removed),
    (:controller, add_controller(root, site, "North")),
    (:member(:researcher), add_member("rae", "researcher")),
    (:member(:ecologist), add_member("eco", "ecologist")),
    (:member(:admin), add_member("ada", "admin")),
    (:member(:owner), root),
  ]
}

test "each route lets in the callers that it's for, and turns away all others" {
  with_server(() => {
    served = served_routes().map(((method, pattern)) => "{method} {pattern}")
    expect served.sorted() == audiences.map(((route, _)) => route).sorted()

    callers = set_up_callers()
    for (route, audience) in audiences {
      [method, pattern] = route.words().list() else panic("a route is a method and a path")
      path = path_of(pattern)
      for (caller, client) in callers {
        status = client.call(method, path, "").status()
        if refusal(audience, caller) is some(expected) {
          expect (route, caller, status) == (route, caller, expected)
        } else {
          // Whoever is let in may still be told that a body is missing, or that there's no
          // member or correction 1.
          expect (route, caller, status) is (_, _, 200 | 204 | 400 | 404)
        }
      }
    }
  })
}

// ## What those who are let in can see and change

test "a stranger or another trap can't tell what a trap reported" {
  set_time_limit(5m)
  two_worlds.run(with_server, worlds => {
    root = log_in("root")
    site = add_site(root, "Wytham")
    (north, south) = (add_controller(root, site, "North"), add_controller(root, site, "South"))
    _ = worlds.secretly(owner: root, outsiders: [anonymous(), south], () => {
      north.put("/nights/2026-06-01", `{"counts": {"Acherontia atropos": 1}}`)
    })

    upload(south, "2026-06-01", dead_bulb)
  })
}

test "a stranger or a trap can't tell that there's another site" {
  set_time_limit(5m)
  two_worlds.run(with_server, worlds => {
    root = log_in("root")
    trap = add_controller(root, add_site(root, "Wytham"), "North")
    _ = worlds.secretly(owner: root, outsiders: [anonymous(), trap], () => {
      root.post("/sites", named("Wicken"))
    })
  })
}

// The search below can't say this, since it also has a controller log in with a member's password.
test "no route shows a trap's key a member's name or id" {
  with_server(() => {
    root = log_in("root")
    site = add_site(root, "Wytham")
    _ = add_trap(root, site, "Spare")
    maker = add_member("evelyn", "ecologist")
    controller = with_key(ask_for_key(maker, add_trap(root, site, "North"), password_of("evelyn")))

    members = ["root", "evelyn", id_of("root"), id_of("evelyn")]
    for (method, pattern) in served_routes() {
      for path in paths_of(pattern, ["1", "2"]) {
        reply = controller.call(method, path, if method == "PUT" { dead_bulb } else { "" })
        expect (path, members.filter(text => reply.contains(text))) == (path, [])
      }
    }
  })
}

// The library's searches set up two customers. Here each is a site with a team, in one project.
fn set_up_team(name: Str) -> Customer {
  root = log_in("root")
  site = add_site(root, "{name} wood")
  trap = add_trap(root, site, "{name} ride")
  controller = with_key(ask_for_key(root, trap, password_of("root")))
  upload(controller, "2026-06-01", failure_of("{name} in the funnel"))
  upload(controller, "2026-06-02", `{"counts": {"a": 1, "b": 1, "c": 2}}`)
  upload(add_controller(root, site, "{name} glade"), "2026-06-01", `{"counts": {"a": 1}}`)
  _ = correct(root, "{name} moth", "a")
  _ = correct(root, "{name} beetle", none)

  admin = add_member("{name}-admin", "admin")
  ecologist = add_member("{name}-ecologist", "ecologist")
  researcher = add_member("{name}-researcher", "researcher")
  trap_id = controller.get("/trap").int_at("id")
  Customer {
    people: [admin, ecologist, researcher, controller],
    never_changes: [
      ([admin, ecologist, researcher], "select * from report"),
      ([controller], "select * from report where trap_id <> {trap_id}"),
      ([researcher, controller], "select * from site"),
      ([researcher, controller], "select * from trap"),
      ([researcher, controller], "select * from correction"),
      ([researcher, controller], "select id, holder from st_key"),
    ],
    never_sees: [
      ([controller], "select name from site"),
      ([controller], "select name from correction"),
    ],
  }
}

test "by any route, only a trap's own key changes its reports, and a researcher changes nothing" {
  set_time_limit(5m)
  access_test.run(with_server, set_up_team, [:shared("/*")], read_rows: test_db.rows)
}
