// What each route does with a query string.
import keys { FakeKeys }
import server/scenarios { Reply, TestClient, anonymous }
import ./helpers { upload, with_trap }

with scenarios
with Keys, KeyChecks = FakeKeys.with_keys([("DATABASE_URL", "".bytes)])

fn with_may_and_june(scene: fn(TestClient, Str, TestClient)) {
  with_trap((root, site, trap) => {
    upload(trap, "2026-05-01", `{"counts": {"a": 1, "b": 1, "c": 1}}`)
    upload(trap, "2026-06-01", `{"counts": {"d": 1, "e": 5}}`)
    scene(root, site, trap)
  })
}

fn expect_refusal(member: TestClient, path: Str, name: Str) {
  reply = member.get(path)
  expect (path, reply.status()) == (path, 400)
  expect reply.text_at("error").starts_with("{name}: ") and reply.text_at("field") == name
}

fn totals(reply: Reply) -> (Int, Int, Text) {
  (reply.int_at("nights"), reply.int_at("observed_species"), reply.json_at("chao1.estimate"))
}

test "a range's names may be percent-encoded, its values empty, and a stray ? or & is skipped" {
  with_may_and_june((root, site, _) => {
    for june in [
      "?from=2026-06-01", "?%66rom=2026-06-01", "?from=2026-06-01&", "?&from=2026-06-01&?",
    ] {
      expect (june, totals(root.get("{site}/richness{june}"))) == (june, (1, 2, "2.00"))
    }

    for all in ["", "?from=", "?from&to=", "?", "??", "?&&"] {
      expect (all, totals(root.get("{site}/richness{all}"))) == (all, (2, 5, "11.00"))
    }
  })
}

test "a misspelled range is refused, even if the results for all nights are kept" {
  with_may_and_june((root, site, _) => {
    for route in ["richness", "curve.csv", "estimate.csv", "reports"] {
      path = "{site}/{route}"
      expect root.get(path).status() == 200
      expect_refusal(root, "{path}?form=2026-06-01", "form")
      expect_refusal(root, "{path}?From=2026-06-01", "From")
      expect_refusal(root, "{path}?start=2026-06-01", "start")
      expect_refusal(root, "{path}?from=2026-06-01&too=2026-06-30", "too")
      expect anonymous().get("{path}?form=2026-06-01").status() == 401
    }
  })
}

test "results take only a range, lists only a page, reports both, and an upload ignores its query" {
  with_may_and_june((root, site, trap) => {
    may = root.get("{site}/reports?from=2026-05-01&limit=1")
    june = root.get("{site}/reports?from=2026-05-01&limit=1&after={may.text_at("next")}")
    expect (may.int_at("items.size"), may.text_at("items.0.night")) == (1, "2026-05-01")
    expect (june.int_at("items.size"), june.text_at("items.0.night")) == (1, "2026-06-01")
    upload(trap, "2026-06-02?try=2", `{"counts": {"a": 1}}`)

    expect_refusal(root, "{site}/richness?limit=1", "limit")
    expect_refusal(root, "/sites?afer=x", "afer")
    expect_refusal(root, "{site}/traps?from=2026-06-01", "from")
  })
}
