type Report { night: Date, outcome: Outcome }

fn june(day: Int) -> Date { Date.of(2026, 6, day) else panic("that's in June") }

fn caught(day: Int, counts: [(Text, outcomes.Count)]) -> Report {
  Report { night: june(day), outcome: :counts(Map.of_pairs(counts)) }
}

fn failed(day: Int) -> Report {
  Report { night: june(day), outcome: :failure("flat battery") }
}

fn richness_of(reports: [Report]) -> Richness {
  var survey = Survey(Chains(Map()))
  for report in reports { survey.add(report.night, report.outcome) }
  survey.richness()
}

test "a night with no catch is a point on the curve, and a failed night isn't" {
  found = richness_of([caught(1, [("a", 1)]), failed(2), caught(3, []), failed(4)])
  expect found.nights == 2 and found.curve.map(point => point.night) == [june(1), june(3)]
}

test "a site's traps share a night, which counts if any of them worked" {
  found = richness_of([caught(1, [("a", 1)]), failed(1), caught(1, [("a", 1), ("b", 1)])])
  expect found.curve == [Point { night: june(1), trap_nights: 2, individuals: 3, species: 2 }]
  expect (found.singletons, found.doubletons) == (1, 1)
}

test "a species that's listed with no moths wasn't observed" {
  found = richness_of([caught(1, [("a", 0)])])
  expect found.nights == 1 and found.observed_species == 0 and found.chao1 is none
}

test "if every night failed, there are no nights and no estimate" {
  found = richness_of([failed(1), failed(2)])
  expect found == richness_of([]) and found.nights == 0 and found.chao1 is none
}

// ## A plain model
// It works out each figure from scratch, from a list with an entry for each moth.

// There are few days, species and moths, so that nights are shared and rare species are common.
type Few = Int where 0 <= it <= 3
type SpeciesNumber = Int where 0 <= it <= 11
type Day = Int where 1 <= it <= 8
type Drawn { day: Day, has_failed: Bool, counts: Map<SpeciesNumber, Few> }

fn Drawn.report(self) -> Report {
  if @has_failed { return failed(@day) }
  caught(@day, @counts.map((species, count) => ("species {species}", outcomes.Count(count))))
}

fn moths_in(drawn: [Drawn]) -> List<Int> {
  var moths = List<Int>()
  for one in drawn {
    for species, count in one.counts { moths.grow_by(count, species) }
  }

  moths
}

test "the results match a plain model" (drawn: List<Drawn>) {
  found = richness_of(drawn.sorted_by(one => one.day).map(one => one.report()))

  worked = drawn.filter(one => not one.has_failed)
  days = Set.of(worked.map(one => Int(one.day))).keys().sorted()
  expect found.curve == days.map(day => {
    so_far = worked.filter(one => one.day <= day)
    seen = moths_in(so_far)
    Point {
      night: june(day),
      trap_nights: so_far.size,
      individuals: seen.size,
      species: Set.of(seen).size,
    }
  })

  moths = moths_in(worked)
  totals = Set.of(moths).map(species => moths.count(moth => moth == species))
  (f1, f2) = (totals.count(total => total == 1), totals.count(total => total == 2))
  expect (found.nights, found.trap_nights, found.individuals)
    == (days.size, worked.size, moths.size)
  expect (found.observed_species, found.singletons, found.doubletons) == (totals.size, f1, f2)

  estimate = found.chao1?.estimate else {
    expect moths.is_empty()
    return
  }

  exact = F64(totals.size) + F64(f1 * (f1 - 1)) / F64(2 * (f2 + 1))
  expect (F64(estimate.units) - 100.0 * exact).abs() <= 0.5
}
