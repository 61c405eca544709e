// Members, their passwords and their sessions. removals.tests has who can remove whom.
import json
import keys { FakeKeys }
import server/scenarios { as_user }
import ./helpers { add_member, log_in, new_member, password_of, try_log_in, with_server }

with scenarios
with Keys, KeyChecks = FakeKeys.with_keys([("DATABASE_URL", "".bytes)])

test "members are listed with their roles, and their names are unique whatever the case" {
  with_server(() => {
    for (name, role) in [("rae", "researcher"), ("eco", "ecologist")] { _ = add_member(name, role) }
    root = log_in("root")
    expect root.post("/members", new_member("RAE", "admin")).status() == 409
    listed = root.get("/members")
    expect listed.int_at("items.size") == 3 and listed.contains(`"name":"eco","role":"ecologist"`)
  })
}

test "a member's name is up to 64 bytes, and their password is 8 characters and isn't common" {
  with_server(() => {
    root = log_in("root")
    attempts: List<(Text, Text, Int)> = [
      ("m".repeat(64), "abcdwxyz", 201),
      ("m".repeat(65), "abcdwxyz", 400),
      ("rae", "abcdwxy", 400),
      ("rae", "12345678", 400),
    ]
    for (name, password, status) in attempts {
      body = json.object().put("name", name).put("password", password).put("role", "researcher")
      expect (name, password, root.post("/members", body.finish()).status())
        == (name, password, status)
    }
  })
}

test "a new password or a logout ends a session" {
  with_server(() => {
    before = add_member("rae", "researcher")
    guess = `{"password": "a wrong guess", "new_password": "one that only rae knows"}`
    expect before.post("/password", guess).status() == 403

    changed = before.post("/password", guess.replace("a wrong guess", password_of("rae")))
    after = as_user("rae").with_login(changed)
    expect before.get("/sites").status() == 401 and after.get("/sites").status() == 200
    expect try_log_in("rae", password_of("rae")).status() == 401

    expect after.post("/logout", "").status() == 204
    expect after.get("/sites").status() == 401
  })
}
