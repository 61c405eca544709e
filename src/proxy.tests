// The server behind a proxy, with the settings that README.md gives for that.
import json
import keys { FakeKeys }
import tasks
import server/scenarios { anonymous, start, wait }
import ./helpers { password_of, with_server }

with scenarios
with Keys, KeyChecks = FakeKeys.with_keys([("DATABASE_URL", "".bytes)])

const readme: Str = embed "../README.md"

fn proxy_settings() -> List<Text> {
  section = readme.cut_text("### Behind a proxy").1 else return []
  command = section.lines().first_where(line => line.starts_with("    export ")) else return []
  command.trim_prefix("    export ").words().map(setting => "{setting}")
}

fn log_in_from(address: Str, password: Str) -> Int {
  anonymous()
    .with_host("moths.example.org")
    .with_header("x-forwarded-for", address)
    .post("/login", json.object().put("name", "root").put("password", password).finish())
    .status()
}

test "a stranger who keeps guessing at a member's password doesn't lock the member out" {
  set_time_limit(120s)

  // The stranger may send the member's address too, which the proxy then adds to.
  stranger = each("203.0.113.5", "198.51.100.7, 203.0.113.5")
  with_server(() => {
    start(proxy_settings())
    statuses = tasks.map_index(9, n => {
      List.filled_by(if n == 0 { 3 } else { 30 }, _ => {
        wait(if n == 0 { 700ms } else { 100ms })
        if n == 0 {
          log_in_from("198.51.100.7", password_of("root"))
        } else {
          log_in_from(stranger, "a wrong guess")
        }
      })
    })

    expect statuses[1..].any(guesses => guesses.has(429))
    expect statuses[0] == [200, 200, 200]
  })
}
