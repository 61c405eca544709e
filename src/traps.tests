// Traps and their keys.
import keys { FakeKeys }
import tasks
import server/scenarios { as_user, move_clock }
import ./helpers {
  add_controller, add_member, add_site, ask_for_key, dead_bulb, id_of, log_in, named, password_of,
  upload, with_key, with_server,
}

with scenarios
with Keys, KeyChecks = FakeKeys.with_keys([("DATABASE_URL", "".bytes)])

test "a trap is listed at its own site, where its name is unique" {
  with_server(() => {
    (eco, rae) = (add_member("eco", "ecologist"), add_member("rae", "researcher"))
    (wood, fen) = (add_site(eco, "Wytham"), add_site(eco, "Wicken"))
    for site in [wood, fen] { _ = helpers.add_trap(eco, site, "North") }
    expect eco.post("{fen}/traps", named("North")).status() == 409
    expect eco.post("/sites/99/traps", named("North")).status() == 404
    expect rae.get("{fen}/traps").json_at("items")
      == `[{"id":2,"site_id":2,"name":"North","key":null}]`
  })
}

test "making a key takes the ecologist's password, and the key outlasts them" {
  with_server(() => {
    eco = add_member("eco", "ecologist")
    trap = helpers.add_trap(eco, add_site(eco, "Wytham"), "North")
    expect ask_for_key(eco, trap, "a wrong guess").status() == 403
    expect ask_for_key(eco, "/traps/99", password_of("eco")).status() == 404

    controller = with_key(ask_for_key(eco, trap, password_of("eco")))
    expect controller.get("/trap").text_at("name") == "North"

    // The trap goes on working after the ecologist who set it up has left.
    expect log_in("root").delete("/members/{id_of("eco")}").status() == 204
    expect controller.get("/trap").status() == 200
  })
}

test "a trap has one key, even if several are made at once, until that's revoked" {
  with_server(() => {
    root = log_in("root")
    site = add_site(root, "Wytham")
    (trap, neighbor) = (helpers.add_trap(root, site, "North"), add_controller(root, site, "South"))
    controllers = tasks.map_index(3, _ => with_key(ask_for_key(root, trap, password_of("root"))))
    expect controllers.map(each => each.get("/trap").status()).sorted() == [200, 401, 401]

    expect root.delete("{trap}/key").status() == 204
    expect controllers.all(each => each.get("/trap").status() == 401)
    expect neighbor.get("/trap").status() == 200
  })
}

test "the list of traps says when each key was made, and by whom until they're removed" {
  with_server(() => {
    (eve, ada, rae) =
      (add_member("eve", "ecologist"), add_member("ada", "admin"), add_member("rae", "researcher"))
    site = add_site(eve, "Wytham")
    expect eve.post("{site}/traps", named("North")).body == `{"id":1,"site_id":1,"name":"North"}`
    expect rae.get("{site}/traps").json_at("items.0.key") == "null"

    move_clock(1h)
    controller = with_key(ask_for_key(eve, "/traps/1", password_of("eve")))
    move_clock(1h)
    listed = rae.get("{site}/traps")
    made_at = listed.json_at("items.0.key.made_at")
    expect listed.is_time_near("items.0.key.made_at", -1h)
    expect listed.json_at("items.0.key") == "\{\"made_at\":{made_at},\"made_by\":\"eve\"}"
    expect controller.get("/trap").body == `{"id":1,"site_id":1,"name":"North"}`

    orphaned = listed.body.replace(`"made_by":"eve"`, `"made_by":null`)
    expect ada.delete("/members/{id_of("eve")}").status() == 204
    upload(controller, "2026-06-01", dead_bulb)
    expect rae.get("{site}/traps").body == orphaned
    _ = add_member("eve", "ecologist")
    expect rae.get("{site}/traps").body == orphaned

    expect ask_for_key(ada, "/traps/1", password_of("ada")).status() == 201
    replaced = rae.get("{site}/traps")
    expect replaced.text_at("items.0.key.made_by") == "ada"
    expect replaced.is_time_near("items.0.key.made_at", 0s)

    // A new password ends its member's sessions, but not the keys that they made.
    new_password = `{"password": "ada's password", "new_password": "one that only ada knows"}`
    ada_again = as_user("ada").with_login(ada.post("/password", new_password))
    expect rae.get("{site}/traps").body == replaced.body

    expect ada_again.delete("/traps/1/key").status() == 204
    expect rae.get("{site}/traps").json_at("items.0.key") == "null"
  })
}

test "each trap is listed with its own key, on whichever page it is" {
  with_server(() => {
    (eve, root) = (add_member("eve", "ecologist"), log_in("root"))
    site = add_site(root, "Wytham")
    [north, _, east] = ["North", "South", "East"].map(name => helpers.add_trap(root, site, name))
      else panic("three traps")
    expect ask_for_key(root, east, password_of("root")).status() == 201
    expect ask_for_key(eve, north, password_of("eve")).status() == 201

    all = root.get("{site}/traps")
    expect ["0.key.made_by", "1.key", "2.key.made_by"].map(path => all.json_at("items.{path}"))
      == [`"eve"`, "null", `"root"`]

    first = root.get("{site}/traps?limit=2")
    last = root.get("{site}/traps?limit=2&after={first.text_at("next")}")
    expect first.int_at("items.size") == 2
      and last.body == "\{\"items\":[{all.json_at("items.2")}]}"
    expect root.get("{add_site(root, "Wicken")}/traps").body == `{"items":[]}`
    expect root.get("/sites/99/traps").status() == 404
  })
}
