// The terms that a survey's claims use. Each is worked out plainly, apart from the code.
part of survey

// A name as it was reported, and its count.
type Entry = MapEntry<Text, Count>

spec fn total_of(species: Text, totals: Map<Text, Tally>) -> Int {
  totals.get(species)?.individuals else 0
}

spec fn abundances(totals: Map<Text, Tally>) -> [Int] {
  totals.values().map(tally => tally.individuals)
}

spec fn sum_of(totals: Map<Text, Tally>) -> Int { totals.values().sum(tally => tally.individuals) }

// Each point is for a later night than the one before it, and has no fewer species.
spec fn is_rising(curve: [Point]) -> Bool {
  every i in 1..curve.size {
    curve[i - 1].night < curve[i].night and curve[i - 1].species <= curve[i].species
  }
}

spec fn end_of(curve: [Point]) -> Int { curve.last()?.species else 0 }

spec fn is_in_order(nights: [Night]) -> Bool {
  every i in 1..nights.size {
    nights[i - 1].date < nights[i].date and nights[i - 1].so_far.species <= nights[i].so_far.species
  }
}

spec fn overall(nights: [Night]) -> Sums { nights.last()?.so_far else Sums {} }

spec fn up_to(night: Date, catches: [Catch]) -> [Catch] {
  catches.filter(caught => caught.night <= night)
}

spec fn on(night: Date, catches: [Catch]) -> [Catch] {
  catches.filter(caught => caught.night == night)
}

spec fn is_sum_of(sums: Sums, catches: [Catch], chains: Chains) -> Bool {
  sums.trap_nights == catches.size
    and sums.individuals == catches.sum(caught => included_in(caught.counts.entry_list(), chains))
    and sums.individuals + sums.excluded == catches.sum(caught => caught.counts.values().sum())
    and sums.species == species_in(catches, chains).size()
}

spec fn is_point_of(point: Point, catches: [Catch], chains: Chains) -> Bool {
  point.trap_nights == catches.size
    and point.individuals == catches.sum(caught => included_in(caught.counts.entry_list(), chains))
    and point.species == species_in(catches, chains).size()
}

spec fn is_night_of(total: NightTotal, catches: [Catch], chains: Chains) -> Bool {
  total.traps == catches.size
    and total.individuals == catches.sum(caught => included_in(caught.counts.entry_list(), chains))
    and total.individuals + total.excluded == catches.sum(caught => caught.counts.values().sum())
    and total.species == species_in(catches, chains).size()
}

// The number of species in `entries` that `totals` doesn't have as last caught on `night`.
spec fn new_on(night: Date, totals: Map<Text, Tally>, entries: [Entry], chains: Chains) -> Int {
  last = entries.last() else return 0
  earlier = entries[..entries.size - 1]
  is_new = last.value > 0
    and chains.species_of(last.key) is some(species)
    and counted_as(species, earlier, chains) == 0
    and totals.get(species)?.last_night != some(night)
  new_on(night, totals, earlier, chains) + if is_new { 1 } else { 0 }
}

// How a catch on `date` changes the nights.
spec fn is_next_nights(after: [Night], before: [Night], date: Date, added: Added) -> Bool {
  is_begun = before.last()?.date == some(date)
  at = if is_begun { before.size - 1 } else { before.size }
  own = if is_begun { before[at].own } else { Sums {} }
  after.size == at + 1
    and after[..at] == before[..at]
    and after[at].date == date
    and is_next_sums(after[at].own, own, added, added.new_tonight)
    and is_next_sums(after[at].so_far, overall(before), added, added.new_overall)
}

spec fn is_next_sums(after: Sums, before: Sums, added: Added, new_species: Int) -> Bool {
  after.trap_nights == before.trap_nights + 1
    and after.individuals == before.individuals + added.individuals
    and after.species == before.species + new_species
    and after.excluded == before.excluded + added.excluded
}

spec fn moths_of(species: Text, catches: [Catch], chains: Chains) -> Int {
  catches.sum(caught => counted_as(species, caught.counts.entry_list(), chains))
}

spec fn counted_as(species: Text, entries: [Entry], chains: Chains) -> Int {
  entries.sum(entry => if chains.species_of(entry.key) == species { entry.value } else { 0 })
}

spec fn included_in(entries: [Entry], chains: Chains) -> Int {
  entries.sum(entry => if chains.species_of(entry.key) is none { 0 } else { entry.value })
}

spec fn species_in(catches: [Catch], chains: Chains) -> SpecSet<Text> {
  last = catches.last() else return SpecSet<Text>()
  species_in(catches[..catches.size - 1], chains)
    .union(species_caught(last.counts.entry_list(), chains))
}

spec fn species_caught(entries: [Entry], chains: Chains) -> SpecSet<Text> {
  last = entries.last() else return SpecSet<Text>()
  earlier = species_caught(entries[..entries.size - 1], chains)
  if last.value > 0 and chains.species_of(last.key) is some(species) {
    earlier.with_key(species)
  } else {
    earlier
  }
}

spec fn nights_of(species: Text, catches: [Catch], chains: Chains) -> SpecSet<Date> {
  last = catches.last() else return SpecSet<Date>()
  earlier = nights_of(species, catches[..catches.size - 1], chains)
  if counted_as(species, last.counts.entry_list(), chains) > 0 {
    earlier.with_key(last.night)
  } else {
    earlier
  }
}

// Whether there are `count` nights, of which these are the first and the last.
spec fn is_span_of(count: Int, first: Date, last: Date, nights: SpecSet<Date>) -> Bool {
  nights.size() == count and nights.has(first) and nights.has(last) and every night: Date {
    if nights.has(night) { first <= night <= last }
  }
}

spec fn has_nights(tally: Tally?, nights: SpecSet<Date>) -> Bool {
  found = tally else return nights.is_empty()
  is_span_of(found.nights, found.first_night, found.last_night, nights)
}

// How a report for `night` changes a species' nights.
spec fn is_next_tally(after: Tally?, before: Tally?, night: Date, was_caught: Bool) -> Bool {
  if not was_caught { return after == before }
  tally = after else return false
  earlier = before
    else return tally.nights == 1 and tally.first_night == night and tally.last_night == night
  tally.first_night == earlier.first_night
    and tally.last_night == night
    and tally.nights == earlier.nights + if earlier.last_night == night { 0 } else { 1 }
}
