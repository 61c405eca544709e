// The richness and the species list, and then all of the results against a plain model.
import keys { FakeKeys }
import server/scenarios { TestClient, kill, start }
import ./chao1
import ./helpers {
  add_controller, add_member, add_site, correct, dead_bulb, log_in, sheet_at, try_correct, upload,
  upload_four_nights, with_counts, with_server, with_trap,
}

with scenarios
with Keys, KeyChecks = FakeKeys.with_keys([("DATABASE_URL", "".bytes)])

// ## Richness

test "a site's results cover its own nights, in date order" {
  with_trap((root, site, trap) => {
    upload_four_nights(trap)
    elsewhere = add_controller(root, add_site(root, "Wicken"), "North")
    upload(elsewhere, "2026-06-02", `{"counts": {"x": 1}}`)

    expected = [
      `{"nights":3,"trap_nights":3,"individuals":10,"excluded":0,"observed_species":5,`,
      `"singletons":3,"doubletons":1,"chao1":{"estimate":6.50,"lower_95":5.15,"upper_95":20.08},`,
      `"curve":[{"night":"2026-06-01","trap_nights":1,"individuals":6,"species":3},`,
      `{"night":"2026-06-03","trap_nights":2,"individuals":6,"species":3},`,
      `{"night":"2026-06-04","trap_nights":3,"individuals":10,"species":5}]}`,
    ]
    expect add_member("rae", "researcher").get("{site}/richness").body == expected.join("")
    expect root.get("/sites/99/richness").status() == 404
  })
}

test "a range has only its own nights, and one with only failures has no estimate" {
  with_trap((root, site, trap) => {
    upload_four_nights(trap)
    expect root.get("{site}/richness?to=2026-06-03").int_at("observed_species") == 3
    expect root.get("{site}/richness?from=2026-06-02").int_at("singletons") == 4
    expect root.get("{site}/richness?from=2026-06-04&to=2026-06-01").status() == 400

    failed = root.get("{site}/richness?from=2026-06-02&to=2026-06-02")
    expect failed.int_at("nights") == 0 and failed.contains(`"chao1":null,"curve":[]`)
  })
}

test "failures change nothing, unless one replaces a night's counts" {
  with_trap((root, site, north) => {
    upload(north, "2026-06-02", `{"counts": {"a": 1, "b": 1}}`)
    before = root.get("{site}/richness").body

    south = add_controller(root, site, "South")
    for day in 1..=3 { upload(south, "2026-06-0{day}", dead_bulb) }
    expect root.get("{site}/richness").body == before

    upload(south, "2026-06-02", `{"counts": {"a": 1}}`)
    both = root.get("{site}/richness")
    expect (both.int_at("nights"), both.int_at("trap_nights"), both.int_at("doubletons"))
      == (1, 2, 1)

    upload(south, "2026-06-02", dead_bulb)
    expect root.get("{site}/richness").body == before
  })
}

test "each report is counted once, even where a page ends in the middle of a night" {
  with_trap((root, site, north) => {
    traps = [north, add_controller(root, site, "South")]
    for day in 1..=26 {
      for trap in traps {
        upload(trap, "2026-06-{day.zero_pad(2)}", `{"counts": {"a": 1}}`)
      }
    }

    found = root.get("{site}/richness")
    expect (found.int_at("nights"), found.int_at("individuals")) == (26, 52)
    expect root.get("{site}/richness?from=2026-06-02").int_at("individuals") == 50
  })
}

// ## The species list

test "the species list counts a date once, and leaves out those on which there was a 0" {
  with_trap((root, site, north) => {
    upload_four_nights(north)
    south = add_controller(root, site, "South")
    upload(south, "2026-06-04", `{"counts": {"a": 2, "c": 0}}`)

    expect sheet_at(root, "{site}/species.csv?from=2026-06-01")[..4] == [
      "site|species|individuals|nights|first_night|last_night",
      "Wytham|a|7|2|2026-06-01|2026-06-04",
      "Wytham|b|2|2|2026-06-01|2026-06-04",
      "Wytham|c|1|1|2026-06-01|2026-06-01",
    ]
    listed = root.get("{site}/species")
    expect listed.int_at("items.size") == 5
    expect listed.json_at("items.0")
      == `{"species":"a","individuals":7,"nights":2,"first_night":"2026-06-01","last_night":"2026-06-04"}`
    expect root.get("{site}/species?from=2026-06-02&to=2026-06-03").body == `{"items":[]}`

    for name in ["species", "species.csv"] {
      expect root.get("/sites/99/{name}").status() == 404
      expect root.get("{site}/{name}?from=2026-06-04&to=2026-06-01").status() == 400
    }
  })
}

test "species are in order of code points, and their names can't run as formulas or become numbers" {
  with_trap((root, site, trap) => {
    // UTF-16 would put the last two the other way round.
    names = ["1e5", "=a1", "a", "a b", "a-c", "ab", "z", "\u{e9}", "\u{ff41}", "\u{20000}"]
    counts = Map.of(names.reversed(), name => (name, 1))
    upload(trap, "2026-06-01", with_counts(json.encode(counts)))

    listed = root.get("{site}/species")
    for at, name in names { expect listed.text_at("items.{at}.species") == name }
    expect sheet_at(root, "{site}/species.csv")[1..3]
      == ["Wytham|'1e5|1|1|2026-06-01|2026-06-01", "Wytham|'=a1|1|1|2026-06-01|2026-06-01"]
  })
}

// ## A plain model
// It keeps each trap's latest report for each night and each name's correction, and works out every
// figure from scratch.

// There are few of each, so that traps share nights, uploads replace each other, ranges are asked
// for again and rare species are common.
type Day = Int where 1 <= it <= 3
type Moth = a | b | c | d | e
type Moths = List<Moth> where it.size <= 5

table Trap | site_id: Int {
  north    | 1
  south    | 1
  far      | 2
}

// `moths` has an entry for each moth that was caught, and is none if the trap failed.
type Sent { trap: Trap, day: Day, moths: Moths? }

fn night_of(day: Int) -> Text { "2026-06-0{day}" }

// The first is the one that results show.
const endings: List<Text> = [
  "'s x-y",
  "\u{2019}S X-Y",
  "\u{feff}'s\tx\u{2011}y",
  "\u{2bc}s \u{200b} x\u{2212}y\u{0}",
]

fn Moth.spelled(self, way: Int) -> Text { "{@name}{endings[way % endings.size]}" }

// Every species is listed, and its moths are spread over its spellings.
fn Sent.body(self) -> Text {
  moths = @moths else return dead_bulb
  var counts = Map.of(Moth.all, kind => (kind.spelled(0), 0))
  for at, moth in moths { counts.increment(moth.spelled(@day + at / 2)) }

  with_counts(json.encode(counts))
}

// A correction whose `counts_as` is none is an exclusion.
type Step = send(Sent) | correct(name: Moth, counts_as: Moth?) | uncorrect(Moth)

type Correction { id: Int, counts_as: Moth? }
type Model { latest: List<Sent> = [], corrections: Map<Moth, Correction> = Map() }

// Returns the names along a moth's chain, starting with its own.
fn Model.chain_of(self, moth: Moth) -> List<Moth> {
  var names: List<Moth> = [moth]
  while @corrections.get(names[names.size - 1])?.counts_as is some(next) { names.push(next) }
  names
}

// Returns the report as it would be if each moth had been given its right name, or left out.
fn Model.corrected(self, sent: Sent) -> Sent {
  moths = sent.moths else return sent
  ends = moths.filter_map(moth => @chain_of(moth).last())
  Sent { ..sent, moths: ends.filter(end => not @corrections.has(end)) }
}

// Has both the server and the model take the step.
fn Model.follow(edit self, root: TestClient, traps: [TestClient], step: Step) {
  match step {
    :send(sent) => {
      upload(traps[Int(sent.trap)], night_of(sent.day), sent.body())
      @latest.retain(earlier => (earlier.trap, earlier.day) != (sent.trap, sent.day))
      @latest.push(sent)
    }
    :correct(name, counts_as) => {
      reply = try_correct(root, name.spelled(@corrections.size), counts_as?.spelled(@latest.size))
      if @corrections.has(name) {
        expect reply.text_at("code") == "already_corrected"
      } else if counts_as is some(other) and @chain_of(other).has(name) {
        expect reply.text_at("code") == "loop"
      } else {
        @corrections[name] = Correction { id: reply.int_at("id"), counts_as }
      }
    }
    :uncorrect(name) => if @corrections.swap_remove(name) is some(removed) {
      expect root.delete("/corrections/{removed.id}").status() == 204
    }
  }
}

type Question { site_id: Int, from: Day?, to: Day? }

fn Question.path(self, route: Str) -> Text {
  "/sites/{@site_id}/{route}?from={night_or_blank(@from)}&to={night_or_blank(@to)}"
}

fn night_or_blank(day: Day?) -> Text { day.map(given => night_of(given)) else "" }

fn worked_in(latest: [Sent], question: Question) -> List<Sent> {
  latest.filter(sent => {
    sent.moths is not none
      and sent.trap.site_id == question.site_id
      and (question.from else 1) <= sent.day <= (question.to else 3)
  })
}

// Returns the curve's rows and the estimate's, from the night or the range onward.
fn expected_rows(worked: [Sent], excluded: Int) -> (List<Text>, Text) {
  days = Set.of(worked.map(sent => Int(sent.day))).keys().sorted()
  curve =
    days.map(day => "{night_of(day)}|{running_totals(worked.filter(sent => sent.day <= day))}")

  // Only this part isn't the model's own. chao1.stet's claims and tests cover it.
  moths = moths_in(worked)
  totals = Set.of(moths).map(kind => moths.count(moth => moth == kind))
  (f1, f2) = (totals.count(total => total == 1), totals.count(total => total == 2))
  (curve, "{running_totals(worked)}|{f1}|{f2}|{cells_of(chao1.estimate(totals))}|{excluded}")
}

// Returns the species list's rows, from the species onward.
fn expected_species(worked: [Sent]) -> List<Text> {
  Moth.all.filter_map(kind => {
    days = worked.filter(sent => moths_in([sent]).has(kind)).map(sent => Int(sent.day))
    (first, last) = (night_of(try days.min()), night_of(try days.max()))
    "{kind.spelled(0)}|{moths_in(worked).count(moth => moth == kind)}|{Set.of(days).size}|{first}|{last}"
  })
}

// Returns the rows of nights.csv, from the night onward. Each is made from that night's reports
// alone, so it can't depend on the range.
fn expected_nights(model: Model, as_sent: [Sent]) -> List<Text> {
  Set.of(as_sent.map(sent => Int(sent.day))).keys().sorted().map(day => {
    traps = as_sent.filter(sent => sent.day == day)
    moths = moths_in(traps.map(sent => model.corrected(sent)))
    hundredths = (200 * moths.size + traps.size) / (2 * traps.size)
    per_trap = "{hundredths / 100}.{(hundredths % 100).zero_pad(2)}"
    excluded = moths_in(traps).size - moths.size
    "{night_of(day)}|{traps.size}|{moths.size}|{Set.of(moths).size}|{per_trap}|{excluded}"
  })
}

// Returns the numbers of nights, trap-nights, individuals and species.
fn running_totals(worked: [Sent]) -> Text {
  moths = moths_in(worked)
  "{Set.of(worked.map(sent => sent.day)).size}|{worked.size}|{moths.size}|{Set.of(moths).size}"
}

fn moths_in(worked: [Sent]) -> List<Moth> { worked.flat_map(sent => sent.moths else []) }

fn cells_of(estimate: chao1.Estimate?) -> Text {
  found = estimate else return "||"
  "{found.estimate}|{found.lower_95}|{found.upper_95}"
}

fn check_answers(member: TestClient, model: Model, question: Question) {
  as_sent = worked_in(model.latest, question)
  worked = as_sent.map(sent => model.corrected(sent))
  (curve, estimate) = expected_rows(worked, moths_in(as_sent).size - moths_in(worked).size)

  site = "Site {question.site_id}"
  range = "{night_or_blank(question.from)}|{night_or_blank(question.to)}"
  expect sheet_at(member, question.path("curve.csv"))[1..] == curve.map(row => "{site}|{row}")
  expect sheet_at(member, question.path("estimate.csv"))[1..] == ["{site}|{range}|{estimate}"]

  found = json.decode<Richness>(member.get(question.path("richness")).body)
  expect found.curve.size == curve.size
  for index, point in found.curve {
    expect curve[index]
      == "{point.night}|{index + 1}|{point.trap_nights}|{point.individuals}|{point.species}"
  }

  counts = [
    found.nights,
    found.trap_nights,
    found.individuals,
    found.observed_species,
    found.singletons,
    found.doubletons,
  ]
  expect "{counts.map(count => "{count}").join("|")}|{cells_of(found.chao1)}|{found.excluded}"
    == estimate

  species = expected_species(worked)
  expect sheet_at(member, question.path("species.csv"))[1..] == species.map(row => "{site}|{row}")
  expect species
    == json.decode<SpeciesList>(member.get(question.path("species")).body).items.map(item => {
      "{item.species}|{item.individuals}|{item.nights}|{item.first_night}|{item.last_night}"
    })

  expect sheet_at(member, question.path("nights.csv"))[1..]
    == expected_nights(model, as_sent).map(row => "{site}|{row}")
}

const questions: List<Question> = [
  Question { site_id: 1, from: none, to: none },
  Question { site_id: 1, from: 2, to: none },
  Question { site_id: 1, from: none, to: 2 },
  Question { site_id: 1, from: 2, to: 2 },
  Question { site_id: 2, from: none, to: none },
]

// Takes the steps, and asks each question after each of them, so that there's always a cached
// answer that may have gone stale.
fn check_steps(steps: [Step]) {
  with_server(() => {
    root = log_in("root")
    for id in 1..=2 { _ = add_site(root, "Site {id}") }
    traps = Trap.all.map(trap => add_controller(root, "/sites/{trap.site_id}", trap.name))

    var model = Model {}
    for step in steps {
      model.follow(root, traps, step)
      for question in questions { check_answers(root, model, question) }
    }

    kill()
    start([])
    for question in questions { check_answers(root, model, question) }
  })
}

fn check_season(uploads: [Sent]) { check_steps(uploads.map(sent => Step.send(sent))) }

type Uploads = List<Sent> where it.size <= 10

test "the JSON and the sheets agree with a plain model" (uploads: Uploads) {
  set_time_limit(120s)
  check_season(uploads)
}

test "so they do where each kind of report replaces each other kind, beside another trap's" {
  check_season([
    Sent { trap: :south, day: 2, moths: [:a, :b] },
    Sent { trap: :north, day: 2, moths: [:a, :c, :d] },
    Sent { trap: :north, day: 2, moths: [:c, :c, :e] },
    Sent { trap: :north, day: 3, moths: [] },
    Sent { trap: :north, day: 2, moths: none },
    Sent { trap: :north, day: 2, moths: none },
    Sent { trap: :far, day: 2, moths: [:a] },
    Sent { trap: :south, day: 1, moths: [:d] },
    Sent { trap: :south, day: 2, moths: none },
    Sent { trap: :north, day: 2, moths: [:e] },
  ])
}

type Steps = List<Step> where it.size <= 10

test "so they do as corrections come and go, between uploads" (steps: Steps) {
  set_time_limit(120s)

  // Every name has been caught, so that any correction matters.
  caught: List<Step> = [
    :send(Sent { trap: :north, day: 1, moths: [:a, :b, :b, :c] }),
    :send(Sent { trap: :south, day: 2, moths: [:c, :d, :e] }),
    :send(Sent { trap: :far, day: 2, moths: [:a, :b, :c, :d, :e] }),
  ]
  check_steps(caught + steps)
}

test "so they do where chains join, end in an exclusion and are cut" {
  check_steps([
    :correct(:a, :b),
    :send(Sent { trap: :north, day: 1, moths: [:a, :b, :e] }),
    :send(Sent { trap: :south, day: 1, moths: [:c] }),
    :send(Sent { trap: :north, day: 3, moths: [:c, :d] }),
    :send(Sent { trap: :far, day: 2, moths: [:a, :d] }),
    :correct(:b, :d),
    :correct(:c, :b),
    :correct(:d, :a),
    :correct(:d, none),
    :correct(:e, :a),
    :uncorrect(:b),
    :correct(:c, :e),
  ])
}
