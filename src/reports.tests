// The stored reports, and their list.
import keys { FakeKeys }
import server/db
import server/scenarios
import ./helpers { add_controller, add_site, behind_the_servers_back, dead_bulb, upload, with_trap }

with scenarios
with Keys, KeyChecks = FakeKeys.with_keys([("DATABASE_URL", "".bytes)])

test "reports are listed by site, in a range that includes both of its ends" {
  with_trap((root, site, trap) => {
    for day in [4, 2, 1, 3] { upload(trap, "2026-06-0{day}", dead_bulb) }
    upload(add_controller(root, add_site(root, "Wicken"), "North"), "2026-06-02", dead_bulb)

    listed = root.get("{site}/reports?from=2026-06-02&to=2026-06-03")
    expect listed.int_at("items.size") == 2 and listed.text_at("items.0.night") == "2026-06-02"
    expect listed.json_at("items.1")
      .starts_with(`{"night":"2026-06-03","trap_id":1,"failure":"dead bulb","received_at":`)
    expect root.get("{site}/reports?from=0001-01-01&to=9999-12-31").int_at("items.size") == 4
    expect root.get("{site}/reports?from=0000-01-01").contains("year 1 or later")
    expect root.get("{site}/reports?from=2026-06-03&to=2026-06-02").status() == 400
    expect root.get("{site}/reports?from=June").status() == 400
    expect root.get("/sites/99/reports").status() == 404
  })
}

test "the database refuses a report with both counts and a failure, or neither" {
  with_trap((_, _, trap) => {
    upload(trap, "2026-06-01", dead_bulb)
    expect behind_the_servers_back(db.unchecked(`update report set counts = '{}'`)) fails _
    expect behind_the_servers_back(db.unchecked("update report set failure = null")) fails _
  })
}
