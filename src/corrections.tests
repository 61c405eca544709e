import keys { FakeKeys }
import tasks
import server/scenarios { TestClient, becomes_true, kill, set_peer, start }
import ./helpers {
  add_controller, add_member, add_site, behind_the_servers_back, catch_of, correct, correction_of,
  corrections_of, dead_bulb, figures, individuals, log_in, sheet_at, try_correct, upload,
  with_awkward_names, with_server, with_trap,
}
import ./survey

with scenarios
with Keys, KeyChecks = FakeKeys.with_keys([("DATABASE_URL", "".bytes)])

fn corrected_names(member: TestClient) -> List<Text> {
  corrections_of(member).map(((_, name, _)) => name)
}

// Returns the reason that's given for a 409.
fn conflict(ecologist: TestClient, name: Str, counts_as: Str?) -> Text {
  reply = try_correct(ecologist, name, counts_as)
  expect reply.status() == 409
  reply.text_at("code")
}

test "corrections are stored under standard names, listed oldest first, and removed" {
  with_server(() => {
    (eco, rae) = (add_member("eco", "ecologist"), add_member("rae", "researcher"))
    added = [
      try_correct(eco, "Unidentified", none),
      try_correct(eco, "PEPPERED  Moth", "Biston\u{a0}betularia "),
    ]
    expect added.map(reply => (reply.status(), reply.body)) == [
      (201, `{"id":1,"name":"unidentified","counts_as":null}`),
      (201, `{"id":2,"name":"peppered moth","counts_as":"biston betularia"}`),
    ]

    kill()
    start([])
    first = rae.get("/corrections?limit=1")
    expect first.json_at("items") == "[{added[0].body}]"
    expect rae.get("/corrections?after={first.text_at("next")}").body
      == "\{\"items\":[{added[1].body}]}"

    expect eco.delete("/corrections/1").status() == 204
    for id in ["1", "3", "x"] { expect eco.delete("/corrections/{id}").status() == 404 }
    _ = correct(eco, "unidentified", "a")
    expect corrected_names(rae) == ["peppered moth", "unidentified"]
  })
}

test "a correction is in one of two forms, with names that an upload could have" {
  with_server(() => {
    root = log_in("root")
    unclear = [
      "",
      `{}`,
      `{"name": "x"}`,
      `{"counts_as": "y"}`,
      `{"name": null, "exclude": true}`,
      `{"name": "x", "counts_as": null}`,
      `{"name": "x", "exclude": false}`,
      `{"name": "x", "exclude": null}`,
      `{"name": "x", "exclude": "true"}`,
      `{"name": "x", "counts_as": "y", "exclude": true}`,
      `{"name": "x", "counts_as": "y", "exclude": false}`,
      `{"name": "x", "counts_as": "y", "exclude": null}`,
      `{"name": "x", "counts_as": null, "exclude": true}`,
      `{"name": "x", "counts_as": "y", "counts_as": "z"}`,
      `{"name": "x", "counts_as": "y", "site_id": 1}`,
    ]
    for body in unclear {
      expect (body, root.post("/corrections", body).status()) == (body, 400)
    }

    for name in ["", " ", "x".repeat(201), "\u{0}", " \u{200b}"] {
      for body in [correction_of(name, "y"), correction_of("y", name), correction_of(name, none)] {
        expect (body, root.post("/corrections", body).status()) == (body, 400)
      }
    }

    expect corrected_names(root).is_empty()
    _ = correct(root, "x".repeat(200), "y".repeat(200))
  })
}

test "a name has one correction, and can't be led back to itself" {
  with_server(() => {
    root = log_in("root")
    _ = correct(root, "a", "b")
    middle = correct(root, "b", "c")
    _ = correct(root, "x", none)

    for name in ["A", "x"] {
      expect conflict(root, name, none) == "already_corrected"
      for other in ["b", "z", name] { expect conflict(root, name, other) == "already_corrected" }
    }

    for counts_as in ["a", "b", " C"] { expect conflict(root, "c", counts_as) == "loop" }
    expect corrected_names(root) == ["a", "b", "x"]

    // Chains may join, and one that has been cut is no longer in the way.
    _ = correct(root, "d", "a")
    expect root.delete(middle).status() == 204
    _ = correct(root, "c", "a")
  })
}

// Returns their statuses in order. The database's replies are slow, so that they do overlap.
fn send_at_once(links: [(Text, Text)]) -> List<Int> {
  ecologists = List.filled_by(links.size, n => add_member("eco{n}", "ecologist"))
  set_peer("sql", :slow(200ms))
  simulate(only: [], () => {
    tasks.map_index(links.size, i => try_correct(ecologists[i], links[i].0, links[i].1).status())
  }).sorted()
}

test "of a loop's links that are sent at the same moment, just one is refused" {
  with_server(() => {
    expect send_at_once([("p", "q"), ("q", "r"), ("r", "p")]) == [201, 201, 409]
    expect corrected_names(log_in("root")).size == 2
  })
}

test "of a name's corrections that are sent at the same moment, just one is kept" {
  with_server(() => {
    expect send_at_once([("p", "q"), ("p", "r"), ("p", "q")]) == [201, 409, 409]
  })
}

test "a project has up to 10,000 corrections, even if the last are sent at the same moment" {
  set_time_limit(120s)
  with_server(() => {
    behind_the_servers_back(db.unchecked("""
      insert into correction (name, counts_as)
      select 'n' || n, 'n' || n + 1 from generate_series(1, 9998) n
      """))
    expect send_at_once(["a", "b", "c", "e", "f"].map(name => (name, "z")))
      == [201, 201, 409, 409, 409]

    root = log_in("root")
    expect conflict(root, "d", none) == "too_many_corrections"
    expect conflict(root, "n1", none) == "already_corrected"
    expect conflict(root, "n9999", "n1") == "loop"

    expect root.delete("/corrections/1").status() == 204
    _ = correct(root, "d", none)
  })
}

// ## What they change

const wood = "/sites/1"
const fen = "/sites/2"

// Sets up the two sites, and returns Fen's trap.
fn upload_wood_and_fen() -> TestClient {
  root = log_in("root")
  for name in ["Wood", "Fen"] { _ = add_site(root, name) }
  (a, b) = (add_controller(root, wood, "A"), add_controller(root, wood, "B"))
  upload(
    a,
    "2026-06-01",
    `{"counts": {"Noctua pronuba": 5, "Biston betularia": 1, "Peppered Moth": 1, "unidentified": 3}}`,
  )
  upload(b, "2026-06-01", `{"counts": {"Triphaena pronba": 1, "Deilephila elpenor": 1}}`)
  upload(a, "2026-06-02", dead_bulb)
  upload(a, "2026-06-03", `{"counts": {"unidentified": 1, "Xestia c-nigrum": 0}}`)
  upload(b, "2026-06-04", `{"counts": {"Triphaena pronuba": 2, "Arctia caja": 1}}`)

  trap = add_controller(root, fen, "A")
  upload(trap, "2026-06-01", `{"counts": {"Peppered Moth": 1, "Biston betularia": 1}}`)
  trap
}

// Returns each species' name, moths and nights.
fn species_of(member: TestClient, site: Str) -> List<Text> {
  json.decode<SpeciesList>(member.get("{site}/species").body).items
    .map(item => { "{item.species} {item.individuals} {item.nights}" })
}

data SpeciesList is Json { items: List<survey.Observed> }

fn all_results(member: TestClient, site: Str) -> List<Text> {
  ["richness", "curve.csv", "estimate.csv", "species", "species.csv", "nights.csv"].map(route => {
    member.get("{site}/{route}").body
  })
}

const totals = "nights trap_nights individuals excluded observed_species chao1.estimate"
const species_headings = "site|species|individuals|nights|first_night|last_night"

test "names are corrected at every site, past and future, until the corrections are removed" {
  with_server(() => {
    fen_trap = upload_wood_and_fen()
    (eco, rae) = (add_member("eco", "ecologist"), add_member("rae", "researcher"))
    as_uploaded = all_results(rae, wood)
    reports = [wood, fen].map(site => rae.get("{site}/reports").body)
    expect figures(rae, wood, totals) == "3 4 16 0 8 13.00"
    expect species_of(rae, wood) == [
      "arctia caja 1 1",
      "biston betularia 1 1",
      "deilephila elpenor 1 1",
      "noctua pronuba 5 1",
      "peppered moth 1 1",
      "triphaena pronba 1 1",
      "triphaena pronuba 2 1",
      "unidentified 4 2",
    ]
    expect figures(rae, fen, "observed_species chao1.estimate") == "2 3.00"

    // A synonym
    peppered = correct(eco, "PEPPERED  Moth", "Biston betularia")
    rarity = "individuals observed_species singletons doubletons chao1.estimate"
    expect figures(rae, wood, rarity) == "16 7 3 2 8.00"
    expect figures(rae, fen, rarity) == "2 1 0 1 1.00"
    expect [wood, fen].map(site => rae.get("{site}/reports").body) == reports
    expect reports.all(listed => listed.contains("peppered moth"))

    // A chain, and an exclusion
    misspelled = correct(eco, "Triphaena pronba", "Triphaena pronuba")
    revised = correct(eco, "Triphaena pronuba", "Noctua pronuba")
    expect figures(rae, wood, "observed_species chao1.estimate") == "5 5.50"
    unidentified = correct(eco, "unidentified", none)
    expect figures(rae, wood, totals) == "3 4 12 4 4 4.50"
    expect sheet_at(rae, "{wood}/curve.csv")[1..]
      == ["Wood|2026-06-01|1|2|9|3", "Wood|2026-06-03|2|3|9|3", "Wood|2026-06-04|3|4|12|4"]
    expect sheet_at(rae, "{wood}/estimate.csv").map(row => row.cut_last('|').1 else "")
      == ["excluded", "4"]

    // The list, in ranges
    expect sheet_at(rae, "{wood}/species.csv") == [
      species_headings,
      "Wood|arctia caja|1|1|2026-06-04|2026-06-04",
      "Wood|biston betularia|2|1|2026-06-01|2026-06-01",
      "Wood|deilephila elpenor|1|1|2026-06-01|2026-06-01",
      "Wood|noctua pronuba|8|2|2026-06-01|2026-06-04",
    ]
    expect sheet_at(rae, "{wood}/species.csv?from=2026-06-02")[1..] == [
      "Wood|arctia caja|1|1|2026-06-04|2026-06-04",
      "Wood|noctua pronuba|2|1|2026-06-04|2026-06-04",
    ]
    third = "?from=2026-06-03&to=2026-06-03"
    expect rae.get("{wood}/species{third}").body == `{"items":[]}`
    expect sheet_at(rae, "{wood}/species.csv{third}") == [species_headings]
    expect figures(rae, wood, "nights individuals excluded chao1", third) == "1 0 1 null"

    // Refusals
    corrected = all_results(rae, wood)
    expect conflict(eco, "Noctua pronuba", "Triphaena pronba") == "loop"
    expect conflict(eco, "Arctia caja", "arctia  CAJA") == "loop"
    expect conflict(eco, "peppered moth", none) == "already_corrected"
    expect try_correct(rae, "x", "y").status() == 403 and rae.delete(revised).status() == 403
    expect corrected_names(rae)
      == ["peppered moth", "triphaena pronba", "triphaena pronuba", "unidentified"]
    expect all_results(rae, wood) == corrected

    // A later upload, and a restart
    indet = correct(eco, "indet.", "unidentified")
    upload(fen_trap, "2026-06-02", `{"counts": {"Indet.": 2, "Triphaena pronba": 1}}`)
    expect figures(rae, fen, "nights individuals excluded") == "2 3 2"
    expect species_of(rae, fen) == ["biston betularia 2 1", "noctua pronuba 1 1"]
    before_restart = all_results(rae, fen)
    kill()
    start([])
    expect all_results(rae, fen) == before_restart and all_results(rae, wood) == corrected

    // Removals
    expect eco.delete(revised).status() == 204 and eco.delete(revised).status() == 404
    expect figures(rae, wood, "observed_species chao1.estimate") == "5 5.50"
    expect species_of(rae, wood)[3..] == ["noctua pronuba 5 1", "triphaena pronuba 3 2"]
    for path in [peppered, misspelled, unidentified, indet] {
      expect eco.delete(path).status() == 204
    }

    expect all_results(rae, wood) == as_uploaded
  })
}

test "a correction takes a name as it was uploaded, without the ' that a sheet puts before it" {
  with_awkward_names((root, site, _) => {
    sheet = root.get("{site}/species.csv").body
    _ = correct(root, "'73.342", "Noctua pronuba")
    expect root.get("{site}/species.csv").body == sheet

    _ = correct(root, "73.342", "Noctua pronuba")
    expect species_of(root, site)
      == [`moth, "small" 1 1`, "noctua pronuba 2 1", "weisses ordensband 2 1"]
  })
}

test "an upload may have two names for one species, each with as many moths as a count can be" {
  with_trap((root, site, trap) => {
    _ = correct(root, "a", "b")
    upload(trap, "2026-06-01", `{"counts": {"a": 1000000000, "b": 1000000000}}`)
    upload(trap, "2026-06-02", `{"counts": {"a": 0}}`)
    expect species_of(root, site) == ["b 2000000000 1"]
  })
}

test "whatever fails as a correction is added or removed, the results match the list" {
  set_time_limit(120s)
  is_removal = each(false, true)
  with_trap((root, site, trap) => {
    upload(trap, "2026-06-01", catch_of(1))
    if is_removal { _ = correct(root, "a", none) }
    _ = individuals(root, site)

    reply = simulate(() => {
      if is_removal { root.delete("/corrections/1") } else { try_correct(root, "a", none) }
    })

    expect becomes_true(5m, () => root.get("/corrections").end is :status(200))
    is_excluded = corrected_names(root) == ["a"]
    if reply.end is :status(201 | 204) { expect is_excluded == not is_removal }
    expect individuals(root, site) == if is_excluded { 0 } else { 1 }

    // The lock isn't left held.
    _ = correct(root, "b", none)
  })
}

test "a correction that's sent again under its idempotency key gets the same reply" {
  with_server(() => {
    root = log_in("root").with_header("idempotency-key", "the first try")
    expect correct(root, "a", "b") == correct(root, "a", "b")
  })
}
