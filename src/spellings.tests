// Which spellings of a name are one species, in uploads and in corrections.
import json
import keys { FakeKeys }
import server/scenarios { TestClient }
import ./helpers { correction_of, sheet_at, try_correct, upload, with_trap }

with scenarios
with Keys, KeyChecks = FakeKeys.with_keys([("DATABASE_URL", "".bytes)])

fn with_counts(counts: Str) -> Text { "\{\"counts\": {counts}}" }

// Returns the individuals, the excluded moths, the species and the estimate.
fn totals(member: TestClient, site: Str) -> Text {
  found = member.get("{site}/richness")
  ["individuals", "excluded", "observed_species", "chao1.estimate"]
    .map(field => found.json_at(field))
    .join(" ")
}

fn upload_two_nights(trap: TestClient) {
  upload(trap, "2026-06-01", with_counts(`{"Arctia caja": 40, "\ufeffNoctua pronuba": 1}`))
  upload(
    trap,
    "2026-06-02",
    with_counts(`{"Noctua pro\u00adnuba": 1, "Arctia \u200b caja\ufe0f\u0000": 2}`),
  )
}

test "invisible characters are dropped from the names in an upload or a correction" {
  with_trap((root, site, trap) => {
    upload_two_nights(trap)
    expect sheet_at(root, "{site}/species.csv")[1..] == [
      "Wytham|arctia caja|42|2|2026-06-01|2026-06-02",
      "Wytham|noctua pronuba|2|2|2026-06-01|2026-06-02",
    ]
    expect totals(root, site) == "44 0 2 2.00"

    expect try_correct(root, "Noctua pro\u{0}nuba", "\u{200b}Arctia caja").body
      == `{"id":1,"name":"noctua pronuba","counts_as":"arctia caja"}`
  })
}

test "a name's 200 bytes are those sent, and the error for a longer one quotes its start" {
  with_trap((root, _, trap) => {
    (longest, too_long) = ("x".repeat(197) + "\u{feff}", "x".repeat(198) + "\u{feff}")
    upload(trap, "2026-06-03", with_counts(json.object().put(longest, 1).finish()))
    refusals = [
      trap.put("/nights/2026-06-03", with_counts(json.object().put(too_long, 1).finish())),
      root.post("/corrections", correction_of(too_long, "y")),
      root.post("/corrections", correction_of("y", too_long)),
    ]
    for refusal in refusals {
      expect refusal.status() == 400 and refusal.text_at("error").contains("xxxxxxxxxx")
    }
  })
}

test "the counts of one species' spellings are added together, up to a billion" {
  with_trap((root, site, trap) => {
    upload_two_nights(trap)
    spellings = `{"Noctua pronuba": 2, "noctua\tpronuba": 1, "\u200bNoctua pronuba": 0, "Biston betularia": 1}`
    too_many = `{"arctia caja": 1000000000, "ARCTIA CAJA": 1}`
    uploads: List<(Text, Int)> = [
      (spellings, 204),
      (spellings, 204),
      (too_many, 400),
      (`{"Arctia caja": 1, "\ufeff ": 1}`, 400),
      (json.object().put("x".repeat(198) + "\u{feff}", 1).finish(), 400),
      (`{"Arctia caja": 1, "Arctia caja": 1}`, 400),
    ]
    for (counts, status) in uploads {
      reply = trap.put("/nights/2026-06-03", with_counts(counts))
      expect (counts, reply.status()) == (counts, status)
      if counts == too_many { expect reply.text_at("error").contains("arctia caja") }

      expect root.get("{site}/reports").json_at("items.2.counts")
        == `{"noctua pronuba":3,"biston betularia":1}`
      expect sheet_at(root, "{site}/nights.csv")[3] == "Wytham|2026-06-03|1|4|2|4.00|0"
      expect totals(root, site) == "48 0 3 3.00"
    }

    upload(trap, "2026-06-04", with_counts(`{"arctia caja": 999999999, "ARCTIA CAJA": 1}`))
    expect sheet_at(root, "{site}/nights.csv")[4]
      == "Wytham|2026-06-04|1|1000000000|1|1000000000.00|0"
  })
}
