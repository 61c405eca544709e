// How long results are kept. races.tests checks that old ones are never shown.
import keys { FakeKeys }
import server/db
import server/scenarios { wait }
import ./helpers {
  add_controller, add_site, behind_the_servers_back, catch_of, individuals, sheet_at, upload,
  with_trap,
}

with scenarios
with Keys, KeyChecks = FakeKeys.with_keys([("DATABASE_URL", "".bytes)])

test "results are kept until their own site gets an upload" {
  with_trap((root, site, trap) => {
    elsewhere = add_controller(root, add_site(root, "Wicken"), "North")
    upload(trap, "2026-06-01", catch_of(1))
    expect individuals(root, site) == 1
    expect root.get("{site}/species").int_at("items.0.individuals") == 1
    expect sheet_at(root, "{site}/nights.csv")[1] == "Wytham|2026-06-01|1|1|1|1.00|0"

    // The results only show this change once they're worked out again.
    behind_the_servers_back(db.unchecked(`update report set counts = '{"a": 100}'`))
    upload(elsewhere, "2026-06-01", catch_of(7))
    wait(25h)
    expect individuals(root, site) == 1 and individuals(root, "/sites/2") == 7
    expect root.get("{site}/species").int_at("items.0.individuals") == 1
    expect sheet_at(root, "{site}/nights.csv")[1] == "Wytham|2026-06-01|1|1|1|1.00|0"

    upload(trap, "2026-06-02", catch_of(1))
    expect individuals(root, site) == 101
    expect root.get("{site}/species").int_at("items.0.individuals") == 101
    expect sheet_at(root, "{site}/nights.csv")[1] == "Wytham|2026-06-01|1|100|1|100.00|0"
  })
}
