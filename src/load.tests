// Callers share the database's connections, and a long range takes a while to add up. Each of the
// database's replies takes a second here, so that a modest site is as slow as a very large one.
import keys { FakeKeys }
import tasks
import server/db
import server/scenarios { set_peer, wait }
import ./helpers { behind_the_servers_back, catch_of, with_trap }

with scenarios
with Keys, KeyChecks = FakeKeys.with_keys([("DATABASE_URL", "".bytes)])

// Site 1 then takes 40 s to add up, which is longer than an upload may wait.
fn make_results_slow() {
  behind_the_servers_back(db.unchecked("""
    insert into report (site_id, night, trap_id, counts, received_at)
    select 1, date '2020-01-01' + n, 1, '\{}', now() from generate_series(1, 900) n
    """))
  set_peer("sql", :slow(1s))
}

// Each `n` gives another range, and each of those has all of the site's nights.
fn range(n: Int) -> Text { "?to={2030 + n}-01-01" }

test "an upload is accepted while a member asks for many long ranges" {
  set_time_limit(120s)
  with_trap((root, site, trap) => {
    make_results_slow()
    (_, status) = tasks.all(
      () => tasks.map_index(14, n => root.get("{site}/richness{range(n)}").status()),
      () => {
        wait(5s)
        trap.put("/nights/2026-06-01", catch_of(1)).status()
      },
    )

    expect status == 204
  })
}
