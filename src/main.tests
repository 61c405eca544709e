import keys { FakeKeys }
import server/db { Schema }
import server/scenarios { anonymous }
import server/test_db
import ./helpers { add_site, log_in, named, try_log_in }

with scenarios

// The test database accepts any client, so its password is empty.
with Keys, KeyChecks = FakeKeys.with_keys([("DATABASE_URL", "".bytes)])

fn with_server(scene: fn()) {
  test_db.run(main, database.Migrations.steps, settings: helpers.admin_settings, scene)
}

// ## Sites

test "the first admin logs in and adds sites, which strangers can't see" {
  with_server(() => {
    expect try_log_in("root", "a wrong guess").status() == 401
    root = log_in("root")
    _ = add_site(root, "Wytham")
    expect root.post("/sites", named("Wytham")).status() == 409
    expect root.post("/sites", named(" ")).status() == 400
    expect root.get("/sites").json_at("items") == `[{"id":1,"name":"Wytham"}]`
    expect anonymous().get("/sites").status() == 401
  })
}
