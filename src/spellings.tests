// Which spellings of a name are one species, in uploads and in corrections. names.tests has the
// rules by themselves.
import json
import keys { FakeKeys }
import sql
import server/db { Schema }
import server/scenarios { TestClient, anonymous, becomes_true, kill, start }
import server/test_db
import ./helpers {
  admin_settings, ask_for_key, behind_the_servers_back, correction_of, corrections_of, figures,
  log_in, password_of, sheet_at, steps_before, try_correct, upload, with_awkward_names, with_counts,
  with_key, with_trap,
}
import ./main

with scenarios
with Keys, KeyChecks = FakeKeys.with_keys([("DATABASE_URL", "".bytes)])

const totals = "individuals excluded observed_species chao1.estimate"

fn upload_two_nights(trap: TestClient) {
  upload(trap, "2026-06-01", with_counts(`{"Arctia caja": 40, "\ufeffNoctua pronuba": 1}`))
  upload(
    trap,
    "2026-06-02",
    with_counts(`{"Noctua pro\u00adnuba": 1, "Arctia \u200b caja\ufe0f\u0000": 2}`),
  )
}

test "invisible characters are dropped from the names in an upload or a correction" {
  with_trap((root, site, trap) => {
    upload_two_nights(trap)
    expect sheet_at(root, "{site}/species.csv")[1..] == [
      "Wytham|arctia caja|42|2|2026-06-01|2026-06-02",
      "Wytham|noctua pronuba|2|2|2026-06-01|2026-06-02",
    ]
    expect figures(root, site, totals) == "44 0 2 2.00"

    expect try_correct(root, "Noctua pro\u{0}nuba", "\u{200b}Arctia caja").body
      == `{"id":1,"name":"noctua pronuba","counts_as":"arctia caja"}`
  })
}

test "a name's 200 bytes are those sent, and the error for a longer one quotes its start" {
  with_trap((root, _, trap) => {
    (longest, too_long) = ("x".repeat(197) + "\u{feff}", "x".repeat(198) + "\u{feff}")
    upload(trap, "2026-06-03", with_counts(json.object().put(longest, 1).finish()))
    refusals = [
      trap.put("/nights/2026-06-03", with_counts(json.object().put(too_long, 1).finish())),
      root.post("/corrections", correction_of(too_long, "y")),
      root.post("/corrections", correction_of("y", too_long)),
    ]
    for refusal in refusals {
      expect refusal.status() == 400 and refusal.text_at("error").contains("xxxxxxxxxx")
    }
  })
}

test "each refusal of an upload's names has its own words, which an exclusion gets too" {
  blank = "\u{200b}"
  too_long = "x" + "é".repeat(100)
  refusals: List<(List<(Text, Int)>, Text)> = [
    ([(blank, 1)], "A species' name is blank."),
    ([(too_long, 1)], "The species' name that starts \"x{"é".repeat(49)}\" is over 200 bytes."),
    (List.filled_by(5_001, n => ("{n}", 1)), "A report has at most 5000 species."),
    ([(`A"b`, 1_000_000_000), (`a"b`, 1)], `The counts of "a"b" add up to over a billion.`),
  ]
  with_awkward_names((root, site, trap) => {
    before = root.get("{site}/reports").body
    for (counts, words) in refusals {
      expected = (400, json.object().put("error", words).finish())
      reply = trap.put("/nights/2026-06-01", with_counts(json.encode(Map.of_pairs(counts))))
      expect (reply.status(), reply.body) == expected
      expect root.get("{site}/reports").body == before

      if counts is [(name, _)] {
        exclusion = try_correct(root, name, none)
        expect (exclusion.status(), exclusion.body) == expected
      }
    }
  })
}

test "a name with half of a surrogate pair is refused, by an error that names the field" {
  with_trap((root, _, trap) => {
    uploaded = trap.put("/nights/2026-06-01", with_counts(`{"a\ud83d": 1}`))
    expect uploaded.status() == 400 and uploaded.text_at("field") == "counts"
    excluded = root.post("/corrections", `{"name": "a\ud83d", "exclude": true}`)
    expect excluded.status() == 400 and excluded.text_at("field") == "name"
  })
}

test "a name that grows past 200 bytes in lower case is corrected as it was uploaded" {
  (uploaded, listed) = ("\u{130}".repeat(100), "i\u{307}".repeat(100))
  with_awkward_names((root, site, trap) => {
    upload(trap, "2026-06-02", with_counts(json.object().put(uploaded, 1).finish()))
    expect root.get("{site}/species?from=2026-06-02").text_at("items.0.species") == listed
    expect try_correct(root, listed, none).status() == 400
    expect try_correct(root, uploaded, none).status() == 201
    expect root.get("{site}/nights.csv").body.lines()[2]
      == `"'007","2026-06-02","1","0","0","0.00","1"`
  })
}

test "the counts of one species' spellings are added together, up to a billion" {
  with_trap((root, site, trap) => {
    upload_two_nights(trap)
    spellings = `{"Noctua pronuba": 2, "noctua\tpronuba": 1, "\u200bNoctua pronuba": 0, "Biston betularia": 1}`
    too_many = `{"arctia caja": 1000000000, "ARCTIA CAJA": 1}`
    uploads: List<(Text, Int)> = [
      (spellings, 204),
      (spellings, 204),
      (too_many, 400),
      (`{"Arctia caja": 1, "\ufeff ": 1}`, 400),
      (json.object().put("x".repeat(198) + "\u{feff}", 1).finish(), 400),
      (`{"Arctia caja": 1, "Arctia caja": 1}`, 400),
    ]
    for (counts, status) in uploads {
      reply = trap.put("/nights/2026-06-03", with_counts(counts))
      expect (counts, reply.status()) == (counts, status)
      if counts == too_many { expect reply.text_at("error").contains("arctia caja") }

      expect root.get("{site}/reports").json_at("items.2.counts")
        == `{"noctua pronuba":3,"biston betularia":1}`
      expect sheet_at(root, "{site}/nights.csv")[3] == "Wytham|2026-06-03|1|4|2|4.00|0"
      expect figures(root, site, totals) == "48 0 3 3.00"
    }

    upload(trap, "2026-06-04", with_counts(`{"arctia caja": 999999999, "ARCTIA CAJA": 1}`))
    expect sheet_at(root, "{site}/nights.csv")[4]
      == "Wytham|2026-06-04|1|1000000000|1|1000000000.00|0"
  })
}

test "apostrophes and hyphens that look alike are one species, in uploads and corrections" {
  with_trap((root, site, trap) => {
    upload(trap, "2026-10-01", with_counts(`{"Blair's Shoulder-knot": 1}`))
    upload(trap, "2026-10-02", with_counts(`{"Blair\u2019s Shoulder-knot": 1}`))
    upload(trap, "2026-10-03", with_counts(`{"Blair's Shoulder\u2011knot": 1}`))
    expect figures(root, site, totals) == "3 0 1 1.00"
    expect sheet_at(root, "{site}/species.csv")[1..]
      == ["Wytham|blair's shoulder-knot|3|3|2026-10-01|2026-10-03"]

    added = try_correct(root, "\u{feff}Blair\u{2bc}s Shoulder\u{2013}knot", "Lithophane leautieri")
    expect added.status() == 201 and added.text_at("name") == "blair's shoulder-knot"
    expect sheet_at(root, "{site}/species.csv")[1..]
      == ["Wytham|lithophane leautieri|3|3|2026-10-01|2026-10-03"]

    refusal = try_correct(root, "Vine\u{2019}s Rustic", "Vine's Rustic")
    expect refusal.status() == 409 and refusal.text_at("code") == "loop"
  })
}

// ## What was stored before punctuation was matched

fn old_steps() -> List<db.Step> { steps_before("create function plain_punctuation") }

const moor = "/sites/1"

fn start_and_wait() {
  start([])
  expect becomes_true(1m, () => anonymous().get("/healthz").end is :status(200))
}

// Starts the server on a database from then, which has Moor's counts from 2026-08-01 onward.
fn after_upgrade(nights: [Text], corrections: [(Text, Text?)], scene: fn(TestClient)) {
  test_db.run(main.main, old_steps(), autostart: false, settings: admin_settings, () => {
    behind_the_servers_back(db.unchecked("insert into site (name) values ('Moor')"))
    behind_the_servers_back(db.unchecked("insert into trap (site_id, name) values (1, 'North')"))
    for at, counts in nights {
      behind_the_servers_back(db.unchecked("""
        insert into report (site_id, night, trap_id, counts, received_at)
        values (1, date '2026-08-01' + {at}::int, 1, {counts}::text::jsonb, now())
        """))
    }

    for (name, counts_as) in corrections {
      behind_the_servers_back(
        db.unchecked("insert into correction (name, counts_as) values ({name}, {counts_as})")
      )
    }

    start_and_wait()
    scene(log_in("root"))
  })
}

test "old nights and corrections are matched too, and those that now clash are removed" {
  nights: List<Text> = [
    `{"vine's rustic": 1, "vine\u2019s rustic": 1, "blair\u2019s mocha": 1}`,
    `{"blair's mocha": 2, "xestia c\u2011nigrum": 1, "xestia c-nigrum": 1}`,
  ]
  corrections: List<(Text, Text?)> = [
    ("vine\u{2019}s rustic", "vine's rustic"),
    ("vine's rustic", "hoplodrina ambigua"),
    ("blair\u{2019}s mocha", "cyclophora puppillaria"),
    ("blair's mocha", none),
  ]
  after_upgrade(nights, corrections, root => {
    for _ in 0..2 {
      listed = root.get("/corrections")
      expect listed.int_at("items.size") == 2
      expect listed.json_at("items.0")
        == `{"id":2,"name":"vine's rustic","counts_as":"hoplodrina ambigua"}`
      expect listed.json_at("items.1")
        == `{"id":3,"name":"blair's mocha","counts_as":"cyclophora puppillaria"}`
      expect figures(root, moor, totals) == "7 0 3 3.00"
      expect sheet_at(root, "{moor}/species.csv")[1..] == [
        "Moor|cyclophora puppillaria|3|2|2026-08-01|2026-08-02",
        "Moor|hoplodrina ambigua|2|1|2026-08-01|2026-08-01",
        "Moor|xestia c-nigrum|2|1|2026-08-02|2026-08-02",
      ]
      kill()
      start_and_wait()
    }

    expect root.delete("/corrections/2").status() == 204
    expect sheet_at(root, "{moor}/species.csv")[2] == "Moor|vine's rustic|2|1|2026-08-01|2026-08-01"
  })
}

test "an old night keeps all of its moths, even if its spellings add up to over a billion" {
  after_upgrade([`{"a-b": 1000000000, "a\u2010b": 1000000000, "a\u2212b": 1}`], [], root => {
    expect figures(root, moor, totals) == "2000000001 0 1 1.00"
    expect root.get("{moor}/reports").status() == 200
  })
}

// There are few species, so that their corrections clash.
type Letter = a | b | c | d

table Marks   | text: Str {
  plain       | "'-"
  hyphen      | "\u{2018}\u{2010}"
  no_break    | "\u{2019}\u{2011}"
  figure_dash | "\u{2bc}\u{2012}"
  en_dash     | "'\u{2013}"
  em_dash     | "'\u{2014}"
  minus       | "'\u{2212}"
}

type OldName { letter: Letter, marks: Marks }

fn OldName.stored(self) -> Text { "{@letter.name}{@marks.text}" }
fn OldName.plain(self) -> Text { "{@letter.name}'-" }

type OldCorrections = Map<OldName, OldName?> where it.size <= 12

test "old data is just as it would be if it were sent now, in the plain spelling" (
  caught: Map<OldName, u8>,
  links: OldCorrections,
) {
  set_time_limit(120s)
  night = json.encode(Map.of_pairs(caught.map((name, count) => (name.stored(), count))))
  stored = links.map((name, counts_as) => (name.stored(), counts_as?.stored()))
  after_upgrade([night], stored, root => {
    upgraded = corrections_of(root)
    results = ["species.csv", "nights.csv"].map(sheet => sheet_at(root, "{moor}/{sheet}"))

    for (id, _, _) in upgraded { expect root.delete("/corrections/{id}").status() == 204 }
    var accepted = List<(Int, Text, Text)>()
    for at, link in links.entry_list() {
      reply = try_correct(root, link.key.plain(), link.value?.plain())
      if reply.status() != 409 {
        accepted.push((at + 1, reply.text_at("name"), reply.json_at("counts_as")))
      }
    }

    expect upgraded == accepted

    var counts = Map<Text, Int>()
    for name, count in caught { counts.get_or_insert(name.plain(), 0) += count }
    trap = with_key(ask_for_key(root, "/traps/1", password_of("root")))
    upload(trap, "2026-08-01", with_counts(json.encode(counts)))
    expect results == ["species.csv", "nights.csv"].map(sheet => sheet_at(root, "{moor}/{sheet}"))
  })
}

test "of 10,000 old corrections that become one loop, just the newest is removed" {
  set_time_limit(120s)

  // The chain is built from its far end, so each link leads through all of those before it.
  old_chain: Sql = """
    insert into correction (name, counts_as)
    select '\u{2018}' || n, '\u{2019}' || (n + 1) % 10000 from generate_series(9999, 0, -1) n
    """
  test_db.run(main.main, old_steps(), settings: admin_settings, inserts: [old_chain], () => {
    root = log_in("root")
    expect root.delete("/corrections/10000").status() == 404
    expect try_correct(root, "'0", "'1").text_at("code") == "loop"
  })
}

test "an older build that's still running can't add a correction that nothing would match" {
  after_upgrade([], [], _ => {
    (name, counts_as) = each(("a\u{2019}", "b"), ("a", "b\u{2011}"))
    expect behind_the_servers_back(
      db.unchecked("insert into correction (name, counts_as) values ({name}, {counts_as})")
    ) fails _
  })
}
