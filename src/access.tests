// Rule 6, for every route that the server has, including those that are added later.
import keys { FakeKeys }
import server/scenarios { TestClient, anonymous, as_user, fill_in_path, served_routes }
import ./helpers {
  add_controller, add_member, add_site, add_trap, log_in, password_of, try_log_in, with_server,
}

with scenarios
with Keys, KeyChecks = FakeKeys.with_keys([("DATABASE_URL", "".bytes)])

// `at_least` lets in a member who has that role or a higher one.
type Audience = anyone | controllers | at_least(Role)

// This is README.md's table. A new route fails the test below until it's listed here.
const audiences: List<(Text, Audience)> = [
  ("POST /login", :anyone),
  ("GET /healthz", :anyone),
  ("PUT /nights/:night", :controllers),
  ("GET /trap", :controllers),
  ("GET /sites/:site_id/richness", :at_least(:researcher)),
  ("GET /sites/:site_id/curve.csv", :at_least(:researcher)),
  ("GET /sites/:site_id/estimate.csv", :at_least(:researcher)),
  ("GET /sites/:site_id/reports", :at_least(:researcher)),
  ("GET /sites", :at_least(:researcher)),
  ("GET /sites/:site_id/traps", :at_least(:researcher)),
  ("POST /password", :at_least(:researcher)),
  ("POST /sites", :at_least(:ecologist)),
  ("POST /sites/:site_id/traps", :at_least(:ecologist)),
  ("POST /traps/:trap_id/key", :at_least(:ecologist)),
  ("DELETE /traps/:trap_id/key", :at_least(:ecologist)),
  ("POST /members", :at_least(:admin)),
  ("GET /members", :at_least(:admin)),
  ("DELETE /members/:id", :at_least(:admin)),
  ("POST /logout", :at_least(:researcher)),  // This is last, since it ends the test's sessions.
]

type Caller = stranger | controller | member(Role)

// Returns the status that turns the caller away, or none if they're let in.
fn refusal(audience: Audience, caller: Caller) -> Int? {
  match (audience, caller) {
    (:anyone, _) | (:controllers, :controller) => none
    (:at_least(least), :member(role)) => if Int(role) >= Int(least) { none } else { 403 }
    else => 401
  }
}

// Returns a caller of each kind. Site 1 has trap 1, which is none of theirs.
fn set_up_callers() -> List<(Caller, TestClient)> {
  root = log_in("root")
  site = add_site(root, "Wytham")
  _ = add_trap(root, site, "Spare")

  revoked = add_controller(root, site, "Stolen")
  expect root.delete("/traps/2/key").status() == 204
  removed = add_member("gil", "admin")
  id_of_gil = try_log_in("gil", password_of("gil")).text_at("id")
  expect root.delete("/members/{id_of_gil}").status() == 204

  [
    (:stranger, anonymous()),
    (:stranger, as_user("forger").with_header("authorization", "Bearer trap_made_up")),
    (:stranger, revoked),
    (:stranger, removed),
    (:controller, add_controller(root, site, "North")),
    (:member(:researcher), add_member("rae", "researcher")),
    (:member(:ecologist), add_member("eco", "ecologist")),
    (:member(:admin), add_member("ada", "admin")),
    (:member(:owner), root),
  ]
}

test "each route lets in the callers that it's for, and turns away all others" {
  with_server(() => {
    served = served_routes().map(((method, pattern)) => "{method} {pattern}")
    expect served.sorted() == audiences.map(((route, _)) => route).sorted()

    callers = set_up_callers()
    for (route, audience) in audiences {
      [method, pattern] = route.words().list() else panic("a route is a method and a path")
      path = fill_in_path(pattern.replace(":night", "2026-06-01"), ["1"])[0]
      for (caller, client) in callers {
        status = client.call(method, path, "").status()
        if refusal(audience, caller) is some(expected) {
          expect (route, caller, status) == (route, caller, expected)
        } else {
          // Whoever is let in may still be told that a body is missing, or that there's no
          // member 1.
          expect (route, caller, status) is (_, _, 200 | 204 | 400 | 404)
        }
      }
    }
  })
}
