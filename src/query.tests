// What each route does with a query string.
import keys { FakeKeys }
import server/scenarios { TestClient, anonymous, served_routes }
import ./helpers { add_controller, figures, log_in, names_taken_by, path_of, upload, with_trap }

with scenarios
with Keys, KeyChecks = FakeKeys.with_keys([("DATABASE_URL", "".bytes)])

fn with_may_and_june(scene: fn(TestClient, Str, TestClient)) {
  with_trap((root, site, trap) => {
    upload(trap, "2026-05-01", `{"counts": {"a": 1, "b": 1, "c": 1}}`)
    upload(trap, "2026-06-01", `{"counts": {"d": 1, "e": 5}}`)
    scene(root, site, trap)
  })
}

fn expect_refusal(member: TestClient, path: Str, name: Str) {
  reply = member.get(path)
  expect (path, reply.status()) == (path, 400)
  expect reply.text_at("error").starts_with("{name}: ") and reply.text_at("field") == name
}

const totals = "nights observed_species chao1.estimate"

test "a range's names may be percent-encoded, its values empty, and a stray ? or & is skipped" {
  with_may_and_june((root, site, _) => {
    for june in [
      "?from=2026-06-01", "?%66rom=2026-06-01", "?from=2026-06-01&", "?&from=2026-06-01&?",
    ] {
      expect (june, figures(root, site, totals, june)) == (june, "1 2 2.00")
    }

    for all in ["", "?from=", "?from&to=", "?", "??", "?&&"] {
      expect (all, figures(root, site, totals, all)) == (all, "2 5 11.00")
    }
  })
}

test "a misspelled range is refused, even if the results for all nights are kept" {
  with_may_and_june((root, site, _) => {
    for route in [
      "richness", "curve.csv", "estimate.csv", "species", "species.csv", "nights.csv", "reports",
    ] {
      path = "{site}/{route}"
      expect root.get(path).status() == 200
      expect_refusal(root, "{path}?form=2026-06-01", "form")
      expect_refusal(root, "{path}?From=2026-06-01", "From")
      expect_refusal(root, "{path}?start=2026-06-01", "start")
      expect_refusal(root, "{path}?from=2026-06-01&too=2026-06-30", "too")
      expect anonymous().get("{path}?form=2026-06-01").status() == 401
    }
  })
}

test "results take only a range, lists only a page, reports both, and an upload ignores its query" {
  with_may_and_june((root, site, trap) => {
    may = root.get("{site}/reports?from=2026-05-01&limit=1")
    june = root.get("{site}/reports?from=2026-05-01&limit=1&after={may.text_at("next")}")
    expect (may.int_at("items.size"), may.text_at("items.0.night")) == (1, "2026-05-01")
    expect (june.int_at("items.size"), june.text_at("items.0.night")) == (1, "2026-06-01")
    upload(trap, "2026-06-02?try=2", `{"counts": {"a": 1}}`)

    expect_refusal(root, "{site}/richness?limit=1", "limit")
    expect_refusal(root, "/sites?afer=x", "afer")
    expect_refusal(root, "{site}/traps?from=2026-06-01", "from")
  })
}

test "a limit has to be from 1 to a page's size, and a name after ?? is unknown" {
  with_trap((root, site, _) => {
    for path in ["/sites?limit=", "/sites?limit=0", "/sites?limit=101", "{site}/reports?limit=26"] {
      expect_refusal(root, path, "limit")
    }

    expect_refusal(root, "{site}/richness??from=2026-06-01", "?from")
  })
}

// ## Every route

test "each route either ignores its query, or refuses all that it can't use of it" {
  with_may_and_june((root, site, _) => {
    trap = add_controller(root, site, "South")  // One of the routes ends the first trap's key.
    for (method, pattern) in served_routes() {
      (route, path) = ("{method} {pattern}", path_of(pattern))
      for name in ["from", "to", "after", "limit", "form"] {
        // Each call has its own session, since one of the routes ends it.
        for (client, twin) in [
          (anonymous(), anonymous()),
          (trap, trap),
          (log_in("root"), log_in("root")),
        ] {
          plain = twin.call(method, path, "")
          reply = client.call(method, "{path}?{name}=nonsense", "")
          if names_taken_by(route).is_empty() or plain.status() == 401 {
            expect (route, name, reply.status(), reply.body)
              == (route, name, plain.status(), plain.body)
          } else {
            expect (route, name, reply.status()) == (route, name, 400)
            expect reply.text_at("error").starts_with(name)
          }
        }
      }
    }
  })
}

table Stem | word: Str | value: Str {
  first    | "from"    | "2026-06-01"
  last     | "to"      | "2026-06-30"
  cursor   | "after"   | ""
  size     | "limit"   | "1"
}

type Slip = right | capitals | cut_short | prefixed(Affix) | suffixed(Affix) | other(Affix)
type Affix = Text where 1 <= it.size <= 8

// The drawn text goes before or after a real name, so that a loose match would let it through.
data Parameter { stem: Stem, slip: Slip, is_encoded: Bool, has_value: Bool }

fn Parameter.name(self) -> Text {
  word = @stem.word
  match @slip {
    :right => word
    :capitals => word.upper_ascii()
    :cut_short => word[..word.size - 1]
    :prefixed(affix) => "{affix}{word}"
    :suffixed(affix) => "{word}{affix}"
    :other(affix) => "x{affix}"
  }
}

fn Parameter.as_sent(self) -> Text {
  escapes = @name().bytes.map(byte => "%{Int(byte).hex(2)}").join("")
  name = if @is_encoded { escapes } else { @name().percent_encode() }
  if @has_value { "{name}={@stem.value}" } else { name }
}

type Parameters = List<Parameter> where it.size <= 4

test "no route answers as if a parameter that it doesn't take weren't there" (sent: Parameters) {
  set_time_limit(120s)
  with_may_and_june((root, _, _) => {
    for (method, pattern) in served_routes() {
      taken = names_taken_by("{method} {pattern}")
      if taken.is_empty() { continue }

      path = path_of(pattern)
      reply = root.get("{path}?{sent.map(each => each.as_sent()).join("&")}")
      unknown = sent.map(each => each.name()).filter(name => not taken.has(name))
      if unknown.is_empty() {
        plain =
          sent.map(each => "{each.name()}={if each.has_value { each.stem.value } else { "" }}")
        expect (path, reply.body) == (path, root.get("{path}?{plain.join("&")}").body)
      } else {
        expect (path, reply.status()) == (path, 400)
        expect unknown.has(reply.text_at("field"))
      }
    }
  })
}
