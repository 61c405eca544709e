// The downloads. results.tests has species.csv beside its JSON, and compares all four with a model.
import keys { FakeKeys }
import server/scenarios { TestClient }
import ./helpers {
  add_controller, add_member, add_site, catch_of, correct, dead_bulb, log_in, night_headings,
  sheet_at, upload, upload_four_nights, with_awkward_names, with_server, with_trap,
}

with scenarios
with Keys, KeyChecks = FakeKeys.with_keys([("DATABASE_URL", "".bytes)])

test "a member downloads the curve and the estimate" {
  with_trap((_, site, trap) => {
    upload_four_nights(trap)
    rae = add_member("rae", "researcher")
    expect sheet_at(rae, "{site}/curve.csv") == [
      "site|night|nights|trap_nights|individuals|species",
      "Wytham|2026-06-01|1|1|6|3",
      "Wytham|2026-06-03|2|2|6|3",
      "Wytham|2026-06-04|3|3|10|5",
    ]
    expect sheet_at(rae, "{site}/curve.csv?from=2026-06-04")[1..] == ["Wytham|2026-06-04|1|1|4|4"]

    [headings, values] = sheet_at(rae, "{site}/estimate.csv?to=2026-06-30") else panic("two rows")
    expect headings.starts_with("site|from|to|nights|trap_nights|individuals|observed_species|")
    expect headings.ends_with(
      "|observed_species|singletons|doubletons|chao1|lower_95|upper_95|excluded"
    )
    expect values == "Wytham||2026-06-30|3|3|10|5|3|1|6.50|5.15|20.08|0"

    for name in ["curve.csv", "estimate.csv"] { expect rae.get("/sites/99/{name}").status() == 404 }
  })
}

test "the sheets count a shared night once, and leave out a trap that failed on it" {
  with_trap((root, site, north) => {
    south = add_controller(root, site, "South")
    for trap in [north, south] { upload(trap, "2026-06-01", catch_of(2)) }
    upload(north, "2026-06-02", dead_bulb)
    upload(south, "2026-06-02", `{"counts": {"b": 1}}`)
    for trap in [north, south] { upload(trap, "2026-06-03", dead_bulb) }

    expect sheet_at(root, "{site}/curve.csv")[1..]
      == ["Wytham|2026-06-01|1|2|4|1", "Wytham|2026-06-02|2|3|5|2"]
    expect sheet_at(root, "{site}/estimate.csv")[1].starts_with("Wytham|||2|3|5|2|1|0|2.00|")
  })
}

test "a missing estimate is blank, and a site's name can't run as a formula" {
  with_server(() => {
    root = log_in("root")
    site = add_site(root, `=SUM(1,"2")`)
    upload(add_controller(root, site, "North"), "2026-06-01", `{"counts": {}}`)
    expect sheet_at(root, "{site}/estimate.csv")[1] == `'=SUM(1,"2")|||1|1|0|0|0|0||||0`
    expect sheet_at(root, "{site}/curve.csv")[1] == `'=SUM(1,"2")|2026-06-01|1|1|0|0`
    expect sheet_at(root, "{site}/nights.csv")[1] == `'=SUM(1,"2")|2026-06-01|1|0|0|0.00|0`
  })
}

test "each sheet has its own file name, a byte-order mark and lines that end in CR LF" {
  sheets: List<(Text, List<Text>)> = [
    ("curve", [`"'007","2026-06-01","1","1","5","3"`]),
    ("estimate", [`"'007","","","1","1","5","3","1","2","3.00","3.00","5.18","0"`]),
    ("nights", [`"'007","2026-06-01","1","5","3","5.00","0"`]),
    (
      "species",
      [
        `"'007","'73.342","2","1","2026-06-01","2026-06-01"`,
        `"'007","moth, ""small""","1","1","2026-06-01","2026-06-01"`,
        `"'007","weisses ordensband","2","1","2026-06-01","2026-06-01"`,
      ],
    ),
  ]
  with_awkward_names((root, site, _) => {
    for (name, rows) in sheets {
      reply = root.get("{site}/{name}.csv")
      expect reply.header("content-disposition").contains("filename=\"site-1-{name}.csv\"")
      expect reply.body.starts_with("\u{feff}site,")
      expect reply.body.cut_text("\r\n").1 == "{rows.join("\r\n")}\r\n"
    }
  })
}

// ## Each night's own catch

// Adds the site Heath, and returns its path and the controller of its trap B.
fn upload_heath(root: TestClient) -> (Text, TestClient) {
  heath = add_site(root, "Heath")
  [a, b, c] = ["A", "B", "C"].map(name => add_controller(root, heath, name)) else panic("three")
  upload(a, "2026-07-04", `{"counts": {"unidentified": 1}}`)
  upload(b, "2026-07-04", `{"counts": {"Noctua pronuba": 2, "Arctia caja": 1}}`)
  upload(c, "2026-07-04", `{"counts": {}}`)
  upload(
    a,
    "2026-07-01",
    `{"counts": {"Noctua pronuba": 5, "Biston betularia": 1, "unidentified": 3}}`,
  )
  upload(b, "2026-07-01", `{"counts": {"Noctua pronuba": 2, "Peppered Moth": 1}}`)
  upload(c, "2026-07-01", `{"counts": {"Arctia caja": 2}}`)
  upload(a, "2026-07-03", `{"counts": {"Xestia c-nigrum": 0}}`)
  (heath, b)
}

test "a member downloads each night's own catch, which follows corrections and uploads" {
  with_server(() => {
    root = log_in("root")
    (eco, rae) = (add_member("eco", "ecologist"), add_member("rae", "researcher"))
    (heath, trap_b) = upload_heath(root)
    sheet = "{heath}/nights.csv"
    expect sheet_at(rae, sheet) == [
      night_headings,
      "Heath|2026-07-01|3|14|5|4.67|0",
      "Heath|2026-07-03|1|0|0|0.00|0",
      "Heath|2026-07-04|3|4|3|1.33|0",
    ]

    // Corrections
    _ = correct(eco, "Peppered Moth", "Biston betularia")
    _ = correct(eco, "unidentified", none)
    found = rae.get("{heath}/richness")
    expect (found.int_at("individuals"), found.int_at("excluded")) == (14, 4)
    rows = sheet_at(rae, sheet)[1..]
    expect rows == [
      "Heath|2026-07-01|3|11|3|3.67|3",
      "Heath|2026-07-03|1|0|0|0.00|0",
      "Heath|2026-07-04|3|3|2|1.00|1",
    ]

    // Ranges
    expect sheet_at(rae, "{sheet}?from=2026-07-02")[1..] == rows[1..]
    expect sheet_at(rae, "{sheet}?from=2026-07-02&to=2026-07-02") == [night_headings]

    // A second upload
    upload(trap_b, "2026-07-04", `{"counts": {"Noctua pronuba": 1}}`)
    replaced = sheet_at(rae, sheet)[1..]
    expect replaced == [rows[0], rows[1], "Heath|2026-07-04|3|1|1|0.33|1"]

    // Another site, where a half is rounded up
    moor = add_site(root, "Moor")
    for n in 0..8 {
      body = if n == 0 { `{"counts": {"Arctia caja": 1}}` } else { `{"counts": {}}` }
      upload(add_controller(root, moor, "Trap {n}"), "2026-07-01", body)
    }

    expect sheet_at(rae, "{moor}/nights.csv")[1..] == ["Moor|2026-07-01|8|1|1|0.13|0"]
    expect sheet_at(rae, sheet)[1..] == replaced

    // Refusals
    misspelled = rae.get("{sheet}?form=2026-07-02")
    expect misspelled.status() == 400 and misspelled.text_at("field") == "form"
    expect rae.get("{sheet}?from=2026-07-04&to=2026-07-01").status() == 400
    expect rae.get("/sites/99/nights.csv").status() == 404
  })
}

test "a failure isn't shown as a poor night, and doesn't lower the catch per trap" {
  with_trap((root, site, north) => {
    south = add_controller(root, site, "South")
    upload(north, "2026-06-01", dead_bulb)
    upload(south, "2026-06-01", catch_of(6))
    for trap in [north, south] { upload(trap, "2026-06-02", dead_bulb) }
    upload(north, "2026-06-03", `{"counts": {}}`)
    upload(south, "2026-06-03", dead_bulb)
    expect sheet_at(root, "{site}/nights.csv")[1..]
      == ["Wytham|2026-06-01|1|6|1|6.00|0", "Wytham|2026-06-03|1|0|0|0.00|0"]

    // This is how a night that was sent by mistake is taken out.
    upload(south, "2026-06-01", dead_bulb)
    expect sheet_at(root, "{site}/nights.csv")[1..] == ["Wytham|2026-06-03|1|0|0|0.00|0"]
  })
}
