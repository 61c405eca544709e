// Sites, and the names that they and their traps can have.
import json
import keys { FakeKeys }
import server/scenarios
import ./helpers { log_in, named, try_log_in, with_server, with_trap }

with scenarios
with Keys, KeyChecks = FakeKeys.with_keys([("DATABASE_URL", "".bytes)])

test "the first admin logs in and adds sites" {
  with_server(() => {
    expect try_log_in("root", "a wrong guess").status() == 401
    root = log_in("root")
    _ = helpers.add_site(root, "Wytham")
    expect root.post("/sites", named("Wytham")).status() == 409
    expect root.post("/sites", named(" ")).status() == 400
    expect root.get("/sites").json_at("items") == `[{"id":1,"name":"Wytham"}]`
  })
}

test "a site's name is up to 100 characters, and its case counts" {
  with_server(() => {
    root = log_in("root")
    for name in ["Wytham", "wytham", "é".repeat(100)] {
      expect root.post("/sites", named(name)).status() == 201
    }

    expect root.post("/sites", named("é".repeat(101))).status() == 400
  })
}

test "a site's or a trap's name with a NUL is refused, by an error that names the field" {
  with_trap((root, site, _) => {
    for path in ["/sites", "{site}/traps"] {
      refusal = root.post(path, named("a\u{0}b"))
      expect refusal.status() == 400 and refusal.text_at("error").starts_with("name: ")
    }
  })
}

test "a site's or a trap's name is kept as it's sent, or refused by an error that names the field" {
  with_trap((root, site, _) => {
    for code in List.filled_by(0xa1, n => n) + [0xd800, 0xfeff, 0xffff] {
      body = "\{\"name\": \"\\u0061\\u{code.hex(4)}\"}"
      for path in ["/sites", "{site}/traps"] {
        reply = root.post(path, body)
        if reply.status() == 201 {
          expect reply.text_at("name") == json.parse(body).at("name").text()
        } else {
          expect reply.status() == 400 and reply.text_at("field") == "name"
        }
      }
    }
  })
}
