// The whole server against a plain model, which keeps each trap's latest report for each night and
// each name's correction, and works out every figure from scratch.
import keys { FakeKeys }
import server/scenarios { TestClient, kill, start }
import ./chao1
import ./helpers {
  add_controller, add_site, dead_bulb, log_in, sheet_at, try_correct, upload, with_server,
}

with scenarios
with Keys, KeyChecks = FakeKeys.with_keys([("DATABASE_URL", "".bytes)])

// There are few of each, so that traps share nights, uploads replace each other, ranges are asked
// for again and rare species are common.
type Day = Int where 1 <= it <= 3
type Moth = a | b | c | d | e
type Moths = List<Moth> where it.size <= 5

table Trap | site_id: Int {
  north    | 1
  south    | 1
  far      | 2
}

// `moths` has an entry for each moth that was caught, and is none if the trap failed.
type Sent { trap: Trap, day: Day, moths: Moths? }

fn night_of(day: Int) -> Text { "2026-06-0{day}" }

// The first is the one that results show.
const endings: List<Text> = [
  "'s x-y",
  "\u{2019}S X-Y",
  "\u{feff}'s\tx\u{2011}y",
  "\u{2bc}s \u{200b} x\u{2212}y\u{0}",
]

fn Moth.spelled(self, way: Int) -> Text { "{@name}{endings[way % endings.size]}" }

// Every species is listed, and its moths are spread over its spellings.
fn Sent.body(self) -> Text {
  moths = @moths else return dead_bulb
  var counts = Map.of(Moth.all, kind => (kind.spelled(0), 0))
  for at, moth in moths { counts.increment(moth.spelled(@day + at / 2)) }

  json.object().put("counts", counts).finish()
}

// A correction whose `counts_as` is none is an exclusion.
type Step = send(Sent) | correct(name: Moth, counts_as: Moth?) | uncorrect(Moth)

type Correction { id: Int, counts_as: Moth? }
type Model { latest: List<Sent> = [], corrections: Map<Moth, Correction> = Map() }

// Returns the names along a moth's chain, starting with its own.
fn Model.chain_of(self, moth: Moth) -> List<Moth> {
  var names: List<Moth> = [moth]
  while @corrections.get(names[names.size - 1])?.counts_as is some(next) { names.push(next) }
  names
}

// Returns the report as it would be if each moth had been given its right name, or left out.
fn Model.corrected(self, sent: Sent) -> Sent {
  moths = sent.moths else return sent
  ends = moths.filter_map(moth => @chain_of(moth).last())
  Sent { ..sent, moths: ends.filter(end => not @corrections.has(end)) }
}

// Has both the server and the model take the step.
fn Model.follow(edit self, root: TestClient, traps: [TestClient], step: Step) {
  match step {
    :send(sent) => {
      upload(traps[Int(sent.trap)], night_of(sent.day), sent.body())
      @latest.retain(earlier => (earlier.trap, earlier.day) != (sent.trap, sent.day))
      @latest.push(sent)
    }
    :correct(name, counts_as) => {
      reply = try_correct(root, name.spelled(@corrections.size), counts_as?.spelled(@latest.size))
      if @corrections.has(name) {
        expect reply.text_at("code") == "already_corrected"
      } else if counts_as is some(other) and @chain_of(other).has(name) {
        expect reply.text_at("code") == "loop"
      } else {
        @corrections[name] = Correction { id: reply.int_at("id"), counts_as }
      }
    }
    :uncorrect(name) => if @corrections.swap_remove(name) is some(removed) {
      expect root.delete("/corrections/{removed.id}").status() == 204
    }
  }
}

type Question { site_id: Int, from: Day?, to: Day? }

fn Question.path(self, route: Str) -> Text {
  "/sites/{@site_id}/{route}?from={night_or_blank(@from)}&to={night_or_blank(@to)}"
}

fn night_or_blank(day: Day?) -> Text { day.map(given => night_of(given)) else "" }

fn worked_in(latest: [Sent], question: Question) -> List<Sent> {
  latest.filter(sent => {
    sent.moths is not none
      and sent.trap.site_id == question.site_id
      and (question.from else 1) <= sent.day <= (question.to else 3)
  })
}

// Returns the curve's rows and the estimate's, from the night or the range onward.
fn expected_rows(worked: [Sent], excluded: Int) -> (List<Text>, Text) {
  days = Set.of(worked.map(sent => Int(sent.day))).keys().sorted()
  curve =
    days.map(day => "{night_of(day)}|{running_totals(worked.filter(sent => sent.day <= day))}")

  // Only this part isn't the model's own. chao1.stet's claims and tests cover it.
  moths = moths_in(worked)
  totals = Set.of(moths).map(kind => moths.count(moth => moth == kind))
  (f1, f2) = (totals.count(total => total == 1), totals.count(total => total == 2))
  (curve, "{running_totals(worked)}|{f1}|{f2}|{cells_of(chao1.estimate(totals))}|{excluded}")
}

// Returns the species list's rows, from the species onward.
fn expected_species(worked: [Sent]) -> List<Text> {
  Moth.all.filter_map(kind => {
    days = worked.filter(sent => moths_in([sent]).has(kind)).map(sent => Int(sent.day))
    (first, last) = (night_of(try days.min()), night_of(try days.max()))
    "{kind.spelled(0)}|{moths_in(worked).count(moth => moth == kind)}|{Set.of(days).size}|{first}|{last}"
  })
}

// Returns the rows of nights.csv, from the night onward. Each is made from that night's reports
// alone, so it can't depend on the range.
fn expected_nights(model: Model, as_sent: [Sent]) -> List<Text> {
  Set.of(as_sent.map(sent => Int(sent.day))).keys().sorted().map(day => {
    traps = as_sent.filter(sent => sent.day == day)
    moths = moths_in(traps.map(sent => model.corrected(sent)))
    hundredths = (200 * moths.size + traps.size) / (2 * traps.size)
    per_trap = "{hundredths / 100}.{(hundredths % 100).zero_pad(2)}"
    excluded = moths_in(traps).size - moths.size
    "{night_of(day)}|{traps.size}|{moths.size}|{Set.of(moths).size}|{per_trap}|{excluded}"
  })
}

// Returns the numbers of nights, trap-nights, individuals and species.
fn running_totals(worked: [Sent]) -> Text {
  moths = moths_in(worked)
  "{Set.of(worked.map(sent => sent.day)).size}|{worked.size}|{moths.size}|{Set.of(moths).size}"
}

fn moths_in(worked: [Sent]) -> List<Moth> { worked.flat_map(sent => sent.moths else []) }

fn cells_of(estimate: chao1.Estimate?) -> Text {
  found = estimate else return "||"
  "{found.estimate}|{found.lower_95}|{found.upper_95}"
}

fn check_answers(member: TestClient, model: Model, question: Question) {
  as_sent = worked_in(model.latest, question)
  worked = as_sent.map(sent => model.corrected(sent))
  (curve, estimate) = expected_rows(worked, moths_in(as_sent).size - moths_in(worked).size)

  site = "Site {question.site_id}"
  range = "{night_or_blank(question.from)}|{night_or_blank(question.to)}"
  expect sheet_at(member, question.path("curve.csv"))[1..] == curve.map(row => "{site}|{row}")
  expect sheet_at(member, question.path("estimate.csv"))[1..] == ["{site}|{range}|{estimate}"]

  found = json.decode<Richness>(member.get(question.path("richness")).body)
  expect found.curve.size == curve.size
  for index, point in found.curve {
    expect curve[index]
      == "{point.night}|{index + 1}|{point.trap_nights}|{point.individuals}|{point.species}"
  }

  counts = [
    found.nights,
    found.trap_nights,
    found.individuals,
    found.observed_species,
    found.singletons,
    found.doubletons,
  ]
  expect "{counts.map(count => "{count}").join("|")}|{cells_of(found.chao1)}|{found.excluded}"
    == estimate

  species = expected_species(worked)
  expect sheet_at(member, question.path("species.csv"))[1..] == species.map(row => "{site}|{row}")
  expect species
    == json.decode<SpeciesList>(member.get(question.path("species")).body).items.map(item => {
      "{item.species}|{item.individuals}|{item.nights}|{item.first_night}|{item.last_night}"
    })

  expect sheet_at(member, question.path("nights.csv"))[1..]
    == expected_nights(model, as_sent).map(row => "{site}|{row}")
}

const questions: List<Question> = [
  Question { site_id: 1, from: none, to: none },
  Question { site_id: 1, from: 2, to: none },
  Question { site_id: 1, from: none, to: 2 },
  Question { site_id: 1, from: 2, to: 2 },
  Question { site_id: 2, from: none, to: none },
]

// Takes the steps, and asks each question after each of them, so that there's always a cached
// answer that may have gone stale.
fn check_steps(steps: [Step]) {
  with_server(() => {
    root = log_in("root")
    for id in 1..=2 { _ = add_site(root, "Site {id}") }
    traps = Trap.all.map(trap => add_controller(root, "/sites/{trap.site_id}", trap.name))

    var model = Model {}
    for step in steps {
      model.follow(root, traps, step)
      for question in questions { check_answers(root, model, question) }
    }

    kill()
    start([])
    for question in questions { check_answers(root, model, question) }
  })
}

fn check_season(uploads: [Sent]) { check_steps(uploads.map(sent => Step.send(sent))) }

type Uploads = List<Sent> where it.size <= 10

test "the JSON and the sheets agree with a plain model" (uploads: Uploads) {
  set_time_limit(120s)
  check_season(uploads)
}

test "so they do where each kind of report replaces each other kind, beside another trap's" {
  check_season([
    Sent { trap: :south, day: 2, moths: [:a, :b] },
    Sent { trap: :north, day: 2, moths: [:a, :c, :d] },
    Sent { trap: :north, day: 2, moths: [:c, :c, :e] },
    Sent { trap: :north, day: 3, moths: [] },
    Sent { trap: :north, day: 2, moths: none },
    Sent { trap: :north, day: 2, moths: none },
    Sent { trap: :far, day: 2, moths: [:a] },
    Sent { trap: :south, day: 1, moths: [:d] },
    Sent { trap: :south, day: 2, moths: none },
    Sent { trap: :north, day: 2, moths: [:e] },
  ])
}

type Steps = List<Step> where it.size <= 10

test "so they do as corrections come and go, between uploads" (steps: Steps) {
  set_time_limit(120s)

  // Every name has been caught, so that any correction matters.
  caught: List<Step> = [
    :send(Sent { trap: :north, day: 1, moths: [:a, :b, :b, :c] }),
    :send(Sent { trap: :south, day: 2, moths: [:c, :d, :e] }),
    :send(Sent { trap: :far, day: 2, moths: [:a, :b, :c, :d, :e] }),
  ]
  check_steps(caught + steps)
}

test "so they do where chains join, end in an exclusion and are cut" {
  check_steps([
    :correct(:a, :b),
    :send(Sent { trap: :north, day: 1, moths: [:a, :b, :e] }),
    :send(Sent { trap: :south, day: 1, moths: [:c] }),
    :send(Sent { trap: :north, day: 3, moths: [:c, :d] }),
    :send(Sent { trap: :far, day: 2, moths: [:a, :d] }),
    :correct(:b, :d),
    :correct(:c, :b),
    :correct(:d, :a),
    :correct(:d, none),
    :correct(:e, :a),
    :uncorrect(:b),
    :correct(:c, :e),
  ])
}
