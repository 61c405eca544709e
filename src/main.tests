import json
import keys { FakeKeys }
import tasks
import server/scenarios { TestClient }
import ./helpers {
  add_controller, add_member, add_site, catch_of, correct, dead_bulb, log_in, night_headings,
  sheet_at, upload, with_awkward_names, with_server, with_trap,
}

with scenarios

// The test database accepts any client, so its password is empty.
with Keys, KeyChecks = FakeKeys.with_keys([("DATABASE_URL", "".bytes)])

// ## Results

// Over these nights, a has 5 moths, b has 2, and c, d and e have one each.
fn upload_four_nights(trap: TestClient) {
  upload(trap, "2026-06-04", `{"counts": {"A": 1, "b": 1, "d": 1, "e": 1}}`)
  upload(trap, "2026-06-01", `{"counts": {"a": 4, "b": 1, "c": 1, "z": 0}}`)
  upload(trap, "2026-06-02", dead_bulb)
  upload(trap, "2026-06-03", `{"counts": {}}`)
}

test "a site's results cover its own nights, in date order" {
  with_trap((root, site, trap) => {
    upload_four_nights(trap)
    elsewhere = add_controller(root, add_site(root, "Wicken"), "North")
    upload(elsewhere, "2026-06-02", `{"counts": {"x": 1}}`)

    expected = [
      `{"nights":3,"trap_nights":3,"individuals":10,"excluded":0,"observed_species":5,`,
      `"singletons":3,"doubletons":1,"chao1":{"estimate":6.50,"lower_95":5.15,"upper_95":20.08},`,
      `"curve":[{"night":"2026-06-01","trap_nights":1,"individuals":6,"species":3},`,
      `{"night":"2026-06-03","trap_nights":2,"individuals":6,"species":3},`,
      `{"night":"2026-06-04","trap_nights":3,"individuals":10,"species":5}]}`,
    ]
    expect add_member("rae", "researcher").get("{site}/richness").body == expected.join("")
    expect root.get("/sites/99/richness").status() == 404
  })
}

test "a range has only its own nights, and one with only failures has no estimate" {
  with_trap((root, site, trap) => {
    upload_four_nights(trap)
    expect root.get("{site}/richness?to=2026-06-03").int_at("observed_species") == 3
    expect root.get("{site}/richness?from=2026-06-02").int_at("singletons") == 4
    expect root.get("{site}/richness?from=2026-06-04&to=2026-06-01").status() == 400

    failed = root.get("{site}/richness?from=2026-06-02&to=2026-06-02")
    expect failed.int_at("nights") == 0 and failed.contains(`"chao1":null,"curve":[]`)
  })
}

test "failures change nothing, unless one replaces a night's counts" {
  with_trap((root, site, north) => {
    upload(north, "2026-06-02", `{"counts": {"a": 1, "b": 1}}`)
    before = root.get("{site}/richness").body

    south = add_controller(root, site, "South")
    for day in 1..=3 { upload(south, "2026-06-0{day}", dead_bulb) }
    expect root.get("{site}/richness").body == before

    upload(south, "2026-06-02", `{"counts": {"a": 1}}`)
    both = root.get("{site}/richness")
    expect (both.int_at("nights"), both.int_at("trap_nights"), both.int_at("doubletons"))
      == (1, 2, 1)

    upload(south, "2026-06-02", dead_bulb)
    expect root.get("{site}/richness").body == before
  })
}

test "each report is counted once, even where a page ends in the middle of a night" {
  with_trap((root, site, north) => {
    traps = [north, add_controller(root, site, "South")]
    for day in 1..=26 {
      for trap in traps {
        upload(trap, "2026-06-{day.zero_pad(2)}", `{"counts": {"a": 1}}`)
      }
    }

    found = root.get("{site}/richness")
    expect (found.int_at("nights"), found.int_at("individuals")) == (26, 52)
    expect root.get("{site}/richness?from=2026-06-02").int_at("individuals") == 50
  })
}

// ## Spreadsheets

test "a member downloads the curve and the estimate" {
  with_trap((_, site, trap) => {
    upload_four_nights(trap)
    rae = add_member("rae", "researcher")
    expect sheet_at(rae, "{site}/curve.csv") == [
      "site|night|nights|trap_nights|individuals|species",
      "Wytham|2026-06-01|1|1|6|3",
      "Wytham|2026-06-03|2|2|6|3",
      "Wytham|2026-06-04|3|3|10|5",
    ]
    expect sheet_at(rae, "{site}/curve.csv?from=2026-06-04")[1..] == ["Wytham|2026-06-04|1|1|4|4"]

    [headings, values] = sheet_at(rae, "{site}/estimate.csv?to=2026-06-30") else panic("two rows")
    expect headings.starts_with("site|from|to|nights|trap_nights|individuals|observed_species|")
    expect headings.ends_with(
      "|observed_species|singletons|doubletons|chao1|lower_95|upper_95|excluded"
    )
    expect values == "Wytham||2026-06-30|3|3|10|5|3|1|6.50|5.15|20.08|0"

    for name in ["curve.csv", "estimate.csv"] { expect rae.get("/sites/99/{name}").status() == 404 }
  })
}

test "the sheets count a shared night once, and leave out a trap that failed on it" {
  with_trap((root, site, north) => {
    south = add_controller(root, site, "South")
    for trap in [north, south] { upload(trap, "2026-06-01", catch_of(2)) }
    upload(north, "2026-06-02", dead_bulb)
    upload(south, "2026-06-02", `{"counts": {"b": 1}}`)
    for trap in [north, south] { upload(trap, "2026-06-03", dead_bulb) }

    expect sheet_at(root, "{site}/curve.csv")[1..]
      == ["Wytham|2026-06-01|1|2|4|1", "Wytham|2026-06-02|2|3|5|2"]
    expect sheet_at(root, "{site}/estimate.csv")[1].starts_with("Wytham|||2|3|5|2|1|0|2.00|")
  })
}

test "a missing estimate is blank, and a site's name can't run as a formula" {
  with_server(() => {
    root = log_in("root")
    site = add_site(root, `=SUM(1,"2")`)
    upload(add_controller(root, site, "North"), "2026-06-01", `{"counts": {}}`)
    expect sheet_at(root, "{site}/estimate.csv")[1] == `'=SUM(1,"2")|||1|1|0|0|0|0||||0`
    expect sheet_at(root, "{site}/curve.csv")[1] == `'=SUM(1,"2")|2026-06-01|1|1|0|0`
    expect sheet_at(root, "{site}/nights.csv")[1] == `'=SUM(1,"2")|2026-06-01|1|0|0|0.00|0`
  })
}

test "each sheet has its own file name, a byte-order mark and lines that end in CR LF" {
  sheets: List<(Text, List<Text>)> = [
    ("curve", [`"'007","2026-06-01","1","1","5","3"`]),
    ("estimate", [`"'007","","","1","1","5","3","1","2","3.00","3.00","5.18","0"`]),
    ("nights", [`"'007","2026-06-01","1","5","3","5.00","0"`]),
    (
      "species",
      [
        `"'007","'73.342","2","1","2026-06-01","2026-06-01"`,
        `"'007","moth, ""small""","1","1","2026-06-01","2026-06-01"`,
        `"'007","weisses ordensband","2","1","2026-06-01","2026-06-01"`,
      ],
    ),
  ]
  with_awkward_names((root, site, _) => {
    for (name, rows) in sheets {
      reply = root.get("{site}/{name}.csv")
      expect reply.header("content-disposition").contains("filename=\"site-1-{name}.csv\"")
      expect reply.body.starts_with("\u{feff}site,")
      expect reply.body.cut_text("\r\n").1 == "{rows.join("\r\n")}\r\n"
    }
  })
}

// ## The species list

test "the species list counts a date once, and leaves out those on which there was a 0" {
  with_trap((root, site, north) => {
    upload_four_nights(north)
    south = add_controller(root, site, "South")
    upload(south, "2026-06-04", `{"counts": {"a": 2, "c": 0}}`)

    expect sheet_at(root, "{site}/species.csv?from=2026-06-01")[..4] == [
      "site|species|individuals|nights|first_night|last_night",
      "Wytham|a|7|2|2026-06-01|2026-06-04",
      "Wytham|b|2|2|2026-06-01|2026-06-04",
      "Wytham|c|1|1|2026-06-01|2026-06-01",
    ]
    listed = root.get("{site}/species")
    expect listed.int_at("items.size") == 5
    expect listed.json_at("items.0")
      == `{"species":"a","individuals":7,"nights":2,"first_night":"2026-06-01","last_night":"2026-06-04"}`
    expect root.get("{site}/species?from=2026-06-02&to=2026-06-03").body == `{"items":[]}`

    for name in ["species", "species.csv"] {
      expect root.get("/sites/99/{name}").status() == 404
      expect root.get("{site}/{name}?from=2026-06-04&to=2026-06-01").status() == 400
    }
  })
}

test "species are in order of code points, and their names can't run as formulas or become numbers" {
  with_trap((root, site, trap) => {
    // UTF-16 would put the last two the other way round.
    names = ["1e5", "=a1", "a", "a b", "a-c", "ab", "z", "\u{e9}", "\u{ff41}", "\u{20000}"]
    counts = Map.of(names.reversed(), name => (name, 1))
    upload(trap, "2026-06-01", json.object().put("counts", counts).finish())

    listed = root.get("{site}/species")
    for at, name in names { expect listed.text_at("items.{at}.species") == name }
    expect sheet_at(root, "{site}/species.csv")[1..3]
      == ["Wytham|'1e5|1|1|2026-06-01|2026-06-01", "Wytham|'=a1|1|1|2026-06-01|2026-06-01"]
  })
}

// ## Each night's own catch

// Adds the site Heath, and returns its path and the controller of its trap B.
fn upload_heath(root: TestClient) -> (Text, TestClient) {
  heath = add_site(root, "Heath")
  [a, b, c] = ["A", "B", "C"].map(name => add_controller(root, heath, name)) else panic("three")
  upload(a, "2026-07-04", `{"counts": {"unidentified": 1}}`)
  upload(b, "2026-07-04", `{"counts": {"Noctua pronuba": 2, "Arctia caja": 1}}`)
  upload(c, "2026-07-04", `{"counts": {}}`)
  upload(
    a,
    "2026-07-01",
    `{"counts": {"Noctua pronuba": 5, "Biston betularia": 1, "unidentified": 3}}`,
  )
  upload(b, "2026-07-01", `{"counts": {"Noctua pronuba": 2, "Peppered Moth": 1}}`)
  upload(c, "2026-07-01", `{"counts": {"Arctia caja": 2}}`)
  upload(a, "2026-07-03", `{"counts": {"Xestia c-nigrum": 0}}`)
  (heath, b)
}

test "a member downloads each night's own catch, which follows corrections and uploads" {
  with_server(() => {
    root = log_in("root")
    (eco, rae) = (add_member("eco", "ecologist"), add_member("rae", "researcher"))
    (heath, trap_b) = upload_heath(root)
    sheet = "{heath}/nights.csv"
    expect sheet_at(rae, sheet) == [
      night_headings,
      "Heath|2026-07-01|3|14|5|4.67|0",
      "Heath|2026-07-03|1|0|0|0.00|0",
      "Heath|2026-07-04|3|4|3|1.33|0",
    ]

    // Corrections
    _ = correct(eco, "Peppered Moth", "Biston betularia")
    _ = correct(eco, "unidentified", none)
    found = rae.get("{heath}/richness")
    expect (found.int_at("individuals"), found.int_at("excluded")) == (14, 4)
    rows = sheet_at(rae, sheet)[1..]
    expect rows == [
      "Heath|2026-07-01|3|11|3|3.67|3",
      "Heath|2026-07-03|1|0|0|0.00|0",
      "Heath|2026-07-04|3|3|2|1.00|1",
    ]

    // Ranges
    expect sheet_at(rae, "{sheet}?from=2026-07-02")[1..] == rows[1..]
    expect sheet_at(rae, "{sheet}?from=2026-07-02&to=2026-07-02") == [night_headings]

    // A second upload
    upload(trap_b, "2026-07-04", `{"counts": {"Noctua pronuba": 1}}`)
    replaced = sheet_at(rae, sheet)[1..]
    expect replaced == [rows[0], rows[1], "Heath|2026-07-04|3|1|1|0.33|1"]

    // Another site, where a half is rounded up
    moor = add_site(root, "Moor")
    for n in 0..8 {
      body = if n == 0 { `{"counts": {"Arctia caja": 1}}` } else { `{"counts": {}}` }
      upload(add_controller(root, moor, "Trap {n}"), "2026-07-01", body)
    }

    expect sheet_at(rae, "{moor}/nights.csv")[1..] == ["Moor|2026-07-01|8|1|1|0.13|0"]
    expect sheet_at(rae, sheet)[1..] == replaced

    // Refusals
    misspelled = rae.get("{sheet}?form=2026-07-02")
    expect misspelled.status() == 400 and misspelled.text_at("field") == "form"
    expect rae.get("{sheet}?from=2026-07-04&to=2026-07-01").status() == 400
    expect rae.get("/sites/99/nights.csv").status() == 404
  })
}

test "a failure isn't shown as a poor night, and doesn't lower the catch per trap" {
  with_trap((root, site, north) => {
    south = add_controller(root, site, "South")
    upload(north, "2026-06-01", dead_bulb)
    upload(south, "2026-06-01", catch_of(6))
    for trap in [north, south] { upload(trap, "2026-06-02", dead_bulb) }
    upload(north, "2026-06-03", `{"counts": {}}`)
    upload(south, "2026-06-03", dead_bulb)
    expect sheet_at(root, "{site}/nights.csv")[1..]
      == ["Wytham|2026-06-01|1|6|1|6.00|0", "Wytham|2026-06-03|1|0|0|0.00|0"]

    // This is how a night that was sent by mistake is taken out.
    upload(south, "2026-06-01", dead_bulb)
    expect sheet_at(root, "{site}/nights.csv")[1..] == ["Wytham|2026-06-03|1|0|0|0.00|0"]
  })
}
