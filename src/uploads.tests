// Uploads. spellings.tests has their species' names, and races.tests has those that overlap.
import json
import keys { FakeKeys }
import server/scenarios { becomes_true, move_clock }
import ./helpers {
  catch_of, dead_bulb, failure_of, individuals, night_headings, sheet_at, upload, with_trap,
}

with scenarios
with Keys, KeyChecks = FakeKeys.with_keys([("DATABASE_URL", "".bytes)])

test "a second upload for a night replaces the first, whichever kind each is" {
  with_trap((root, site, trap) => {
    upload(trap, "2026-06-01", `{"counts": {"Noctua pronuba": 3, "Biston betularia": 1}}`)
    upload(trap, "2026-06-01", `{"counts": {"noctua  pronuba": 2}}`)
    expect root.get("{site}/reports").json_at("items.0.counts") == `{"noctua pronuba":2}`

    upload(trap, "2026-06-01", dead_bulb)
    failed = root.get("{site}/reports")
    expect failed.text_at("items.0.failure") == "dead bulb" and not failed.contains("counts")

    for body in [`{"counts": {}}`, `{"counts": {}, "failure": null}`] {
      upload(trap, "2026-06-01", body)
      empty = root.get("{site}/reports")
      expect empty.json_at("items.0.counts") == `{}` and not empty.contains("failure")
      expect empty.int_at("items.size") == 1
    }
  })
}

test "a report has the time of its latest upload, even if that says the same as the last" {
  with_trap((root, site, trap) => {
    for body in [catch_of(1), catch_of(1), dead_bulb, dead_bulb, catch_of(2)] {
      move_clock(1h)
      upload(trap, "2026-06-01", body)
      expect root.get("{site}/reports").is_time_near("items.0.received_at", 0s)
    }
  })
}

test "an upload that's unclear is refused, and leaves the last one alone" {
  with_trap((root, site, trap) => {
    upload(trap, "2026-06-01", dead_bulb)
    before = root.get("{site}/reports").body
    unclear = [
      "",
      `{}`,
      `{"counts": null}`,
      `{"counts": []}`,
      `{"counts": {}, "failure": "dead bulb"}`,
      `{"counts": {}, "faliure": "dead bulb"}`,
      `{"failure": ""}`,
      `{"failure": null}`,
      `{"failure": 1}`,
      `{"failure": "a", "failure": "b"}`,
      `{"counts": {"a": -1}}`,
      `{"counts": {"a": 1.5}}`,
      `{"counts": {"a": null}}`,
      `{"counts": {"a": 1000000001}}`,
      `{"counts": {"a": 1, "a": 2}}`,
      `{"counts": {"a": 1, "A": 1000000000}}`,
      `{"counts": {" ": 1}}`,
      `{"counts": {"a": 1}, "trap_id": 2}`,
    ]
    for body in unclear { expect trap.put("/nights/2026-06-01", body).status() == 400 }
    expect root.get("{site}/reports").body == before
  })
}

test "a night is a date from 1900 until tomorrow" {
  with_trap((_, _, trap) => {
    for night in ["1900-01-01", "2027-03-02"] { upload(trap, night, dead_bulb) }
    for night in ["0000-01-01", "1899-12-31", "2027-03-03", "9999-12-31"] {
      expect trap.put("/nights/{night}", dead_bulb).status() == 400
    }

    expect trap.put("/nights/2026-02-30", dead_bulb).status() == 404
  })
}

test "whatever fails during an upload, the results match what's stored, and a retry counts once" {
  set_time_limit(120s)
  with_trap((root, site, trap) => {
    upload(trap, "2026-06-01", catch_of(1))
    expect individuals(root, site) == 1

    reply = simulate(() => trap.put("/nights/2026-06-01", catch_of(2)))
    expect becomes_true(5m, () => root.get("{site}/reports").end is :status(200))
    stored = root.get("{site}/reports").int_at("items.0.counts.a")
    expect stored == 2 or (stored == 1 and reply.end is not :status(204))
    expect individuals(root, site) == stored

    upload(trap, "2026-06-01", catch_of(2))
    expect individuals(root, site) == 2
  })
}

// ## Rule 14: a failure's reason

test "a failure whose reason has a NUL takes its night out of the results" {
  with_trap((root, site, trap) => {
    upload(trap, "2026-06-02", `{"counts": {}}`)
    upload(trap, "2026-06-02", `{"failure": "dead bulb\u0000"}`)
    expect root.get("{site}/richness").int_at("nights") == 0
    expect sheet_at(root, "{site}/nights.csv") == [night_headings]
    expect root.get("{site}/reports").text_at("items.0.failure") == "dead bulb\u{fffd}"

    upload(trap, "2026-06-02", failure_of("\u{0}".repeat(1_000)))
    too_long = trap.put("/nights/2026-06-02", failure_of("\u{0}".repeat(1_001)))
    expect too_long.status() == 400 and too_long.text_at("field") == "failure"
  })
}

test "a reason that was cut in the middle of an emoji is accepted" {
  with_trap((root, site, trap) => {
    upload(trap, "2026-06-02", `{"failure": "dead bulb \ud83d"}`)
    expect root.get("{site}/reports").text_at("items.0.failure") == "dead bulb \u{fffd}"
  })
}

// What one of JSON's escapes can stand for.
type CodeUnit = control(Control) | surrogate(Surrogate) | other(u16)
type Control = u16 where it < 0x20
type Surrogate = u16 where 0xd800 <= it <= 0xdfff
type CodeUnits = List<CodeUnit> where 1 <= it.size <= 20

// Returns an object whose one field is a string of those escapes.
fn escaped(field: Str, units: [CodeUnit]) -> Text {
  escapes = units.map(unit => match unit {
    :control(code) => "\\u{Int(code).hex(4)}"
    :surrogate(code) => "\\u{Int(code).hex(4)}"
    :other(code) => "\\u{Int(code).hex(4)}"
  })

  "\{\"{field}\": \"{escapes.join("")}\"}"
}

test "a failure replaces its night's counts, whichever characters its reason has" (
  units: CodeUnits,
) {
  with_trap((root, site, trap) => {
    body = escaped("failure", units)
    upload(trap, "2026-06-02", catch_of(1))
    upload(trap, "2026-06-02", body)
    expect root.get("{site}/richness").int_at("nights") == 0

    sent = json.parse(body).at("failure").text().char_list()
    expect root.get("{site}/reports").text_at("items.0.failure").char_list()
      == sent.map(c => if Int(c) == 0 { '\u{fffd}' } else { c })
  })
}
