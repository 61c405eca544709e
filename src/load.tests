// Callers share the database's connections, and a long range takes a while to add up. Each of the
// database's replies takes a second here, so that a modest site is as slow as a very large one.
import keys { FakeKeys }
import tasks
import server/scenarios { Reply, TestClient, served_routes, wait }
import server/test_db
import ./database
import ./helpers {
  add_controller, add_member, add_site, add_trap, admin_settings, catch_of, id_of, log_in,
  make_reads_slow, names_taken_by, password_of, path_of, try_log_in, upload, with_trap,
}
import ./main

with scenarios
with Keys, KeyChecks = FakeKeys.with_keys([("DATABASE_URL", "".bytes)])

// These take 40 s to add up, which is longer than an upload may wait.
const many_nights = 900

// Has each of the members ask for that many ranges at once, and returns the replies. The ranges all
// differ, and each has all of the site's nights. A route that takes no range is asked without one.
fn while_crowded(
  members: [TestClient],
  ranges: Int,
  path: Str,
  takes_range: Bool = true,
  meanwhile: concurrent fn(),
) -> List<Reply> {
  (replies, _) = tasks.all(
    () => tasks.map_index(members.size * ranges, n => {
      range = if takes_range { "?to={2030 + n}-01-01" } else { "" }
      members[n % members.size].with_timeout(3m).get("{path}{range}")
    }),
    () => {
      wait(5s)
      meanwhile()
    },
  )

  replies
}

test "an upload is accepted while a member asks for many long ranges" {
  set_time_limit(120s)
  with_trap((root, site, trap) => {
    make_reads_slow("2020-01-01", many_nights, 1s)
    _ = while_crowded([root], 14, "{site}/richness", () => upload(trap, "2026-06-01", catch_of(1)))
  })
}

// Returns the request's status, which mustn't have had to wait for a range to be added up.
fn promptly(request: fn() -> Reply) -> Int {
  started = Clock.monotonic()
  status = request().status()
  expect Clock.monotonic() - started < 25s
  status
}

test "whatever members are reading, a trap can upload, and the owner can log in and end a key" {
  set_time_limit(5m)
  (connections, ranges) = each((16, 5), (8, 2))
  settings = admin_settings + ["SQL_POOL={connections}"]
  test_db.run(main.main, database.Migrations.steps, settings: settings, () => {
    root = log_in("root")
    site = add_site(root, "Wytham")
    (trap, spare) = (add_controller(root, site, "North"), add_trap(root, site, "Spare"))
    crowd = ["ada", "al", "amy"].map(name => add_member(name, "admin"))
    make_reads_slow("2020-01-01", many_nights, 1s)

    for (method, pattern) in served_routes() {
      if method != "GET" or pattern == "/trap" { continue }

      takes_range = names_taken_by("GET {pattern}").has("to")
      replies = while_crowded(crowd, ranges, path_of(pattern), takes_range, () => {
        statuses = tasks.all(
          () => promptly(() => trap.put("/nights/2026-06-01", catch_of(1))),
          () => promptly(() => try_log_in("root", password_of("root"))),
          () => promptly(() => root.delete("{spare}/key")),
        )
        expect (pattern, statuses) == (pattern, (204, 200, 204))
      })

      for reply in replies { expect (pattern, reply.status()) == (pattern, 200) }
    }
  })
}

test "one member's long ranges don't hold up another's results" {
  set_time_limit(120s)
  with_trap((root, site, _) => {
    (rae, fen) = (add_member("rae", "researcher"), add_site(root, "Wicken"))
    make_reads_slow("2020-01-01", many_nights, 1s)
    replies = while_crowded([rae], 14, "{site}/richness", () => {
      expect promptly(() => root.get("{fen}/richness")) == 200
    })

    expect replies.all(reply => reply.status() == 200)
  })
}

test "a member who is removed while their requests wait isn't shown what's uploaded after that" {
  set_time_limit(120s)
  with_trap((root, site, trap) => {
    rae = add_member("rae", "researcher")
    id_of_rae = id_of("rae")
    make_reads_slow("2020-01-01", many_nights, 1s)
    replies = while_crowded([rae], 14, "{site}/richness", () => {
      expect root.delete("/members/{id_of_rae}").status() == 204
      upload(trap, "2026-06-01", catch_of(1))
    })

    for reply in replies {
      expect reply.status() == 401 or reply.int_at("individuals") == 0
    }
  })
}
