// Adds up a site's reports, one at a time in date order, into its curve, its estimate, its
// list of species and each night's own catch.
part survey/terms, survey/lemmas

import json { Json }
import time { Date }
import ./chains { Chains }
import ./chao1
import ./outcomes { Count, Counts, Outcome }

// The running totals at the end of a night on which at least one trap worked.
pub data Point { night: Date, trap_nights: Int, individuals: Int, species: Int }

// One night's own catch, in all of the traps that worked. The moths that are `excluded` are in none
// of the other numbers.
pub data NightTotal is Json {
  night: Date,
  traps: Int,
  individuals: Int,
  species: Int,
  excluded: Int,
}

// What one trap caught on a night when it worked, which may be nothing.
pub data Catch { night: Date, counts: Counts }

// A species' moths, and the dates on which any trap caught some.
data Tally { individuals: Int, nights: Int, first_night: Date, last_night: Date }

// `totals` has each species that has been caught, once names are corrected by `chains`. `catches`
// is all that has been added, which only proofs see.
pub type Survey {
  pub readonly chains: Chains,
  totals: Map<Text, Tally> = Map(),
  excluded: Int = 0,
  curve: List<Point> = [],
  pub readonly nightly: List<NightTotal> = [],
  pub readonly catches: ProofOnly<List<Catch>> = proof_only([]),
}
  claim every _, tally in @totals { tally.individuals >= 1 }
  claim is_rising(@curve) and end_of(@curve) == @totals.size
  claim individuals_of(@curve) == sum_of(@totals)

  // **Each moth is under one species or is excluded.**
  claim sum_of(@totals) + @excluded == @catches.sum(caught => caught.counts.values().sum())

  // **The totals and every point are those of the catches,** however many there have been.
  claim every species: Text {
    total_of(species, @totals) == moths_of(species, @catches, @chains)
  }
  claim every point in @curve { is_total_of(point, up_to(point.night, @catches), @chains) }

  // **A species' nights are the dates on which it was caught.**
  claim every species: Text {
    has_nights(@totals.get(species), nights_of(species, @catches, @chains))
  }
  claim every _, tally in @totals {
    @curve.last() is some(last) and tally.last_night <= last.night
  }

  // **The curve has a point for each night on which a trap worked, and for no other.**
  claim every caught in @catches {
    any point in @curve { point.night == caught.night }
  }

  claim every point in @curve {
    any caught in @catches { point.night == caught.night }
  }

  claim every caught in @catches { @curve.last() is some(last) and caught.night <= last.night }
  claim SpecSet.of(@totals.keys()) == species_in(@catches, @chains)

  // **Those nights each have a total, which is that of their own catches alone.** So it's the same
  // whichever other nights were added.
  claim @nightly.size == @curve.size
  claim every at in 0..@nightly.size { @nightly[at].night == @curve[at].night }
  claim every total in @nightly { is_night_of(total, on(total.night, @catches), @chains) }

  // **The nights' totals add up to the whole range's.**
  claim @nightly.sum(total => total.individuals) == sum_of(@totals)
  claim @nightly.sum(total => total.excluded) == @excluded

pub fn Survey.new(take chains: Chains) -> Survey {
  claim result.totals.is_empty() and result.curve.is_empty() and result.catches.is_empty()
  claim identical(result.chains, old chains)

  Survey { chains }
}

pub fn Survey.add(edit self, night: Date, outcome: Outcome) {
  require if @curve.last() is some(last) { last.night <= night }

  claim identical(@chains, old @chains)

  // **A failed night adds nothing.**
  claim if outcome is :failure(_) { identical(self, old self) }

  // **Counts are added once.** The type's claims then say what each figure has to be.
  claim if outcome is :counts(counts) {
    identical(@catches, old @catches + [Catch { night, counts }])
  }

  :counts(counts) = outcome else return
  prove if @curve.last() is some(last) { is_total_of(last, @catches, @chains) } by {
    filter_all(@catches, caught => caught.night <= @curve[@curve.size - 1].night)
  }

  var point = Point { night, trap_nights: 0, individuals: 0, species: 0 }
  if @curve.last() is some(last) {
    point = Point { ..last, night }
    if last.night == night { _ = @curve.pop() }
  }

  prove point.trap_nights == @catches.size
  prove point.individuals
    == @catches.sum(caught => included_in(caught.counts.entry_list(), @chains))
  added = add_counts(edit @totals, night, counts, @chains)
  @excluded += added.excluded
  point.trap_nights += 1
  point.individuals += added.individuals
  point.species = @totals.size
  @curve.push(point)
  add_to_night(edit @nightly, night, added)

  proof species_of_night(old @totals, @catches, Catch { night, counts }, @chains)
  proof nights_in_order(old @nightly, old @curve, @catches, night)
  proof only_own_night_grows(
    @nightly,
    old @nightly,
    @catches,
    Catch { night, counts },
    added,
    @chains,
  )
  proof tallies_gain_night(@totals, old @totals, @catches, Catch { night, counts }, @chains)
  proof earlier_points_stay(@catches, Catch { night, counts }, old @curve)
  @catches = proof_only(@catches + [Catch { night, counts }])
  prove SpecSet.of(@totals.keys()) == species_in(@catches, @chains)
  proof as_many_as_keys(@totals, species_in(@catches, @chains))
  prove is_total_of(point, up_to(night, @catches), @chains)
}

// What one trap adds to its night. `species` leaves out those that another had already caught then.
data Added { individuals: Int, species: Int, excluded: Int }

fn add_counts(edit totals: Map<Text, Tally>, night: Date, counts: Counts, chains: Chains) -> Added {
  proved require every _, tally in totals { tally.individuals >= 1 }
  claim every _, tally in totals { tally.individuals >= 1 }
  claim every species: Text {
    total_of(species, totals)
      == total_of(species, old totals) + counted_as(species, counts.entry_list(), chains)
  }

  claim sum_of(totals) == sum_of(old totals) + included_in(counts.entry_list(), chains)
  claim result.individuals == included_in(counts.entry_list(), chains)
  claim result.individuals + result.excluded == counts.values().sum()
  claim totals.size >= (old totals).size
  claim result.species == new_on(night, old totals, counts.entry_list(), chains)
  claim every species: Text {
    is_next_tally(
      totals.get(species),
      (old totals).get(species),
      night,
      counted_as(species, counts.entry_list(), chains) > 0,
    )
  }

  claim SpecSet.of(totals.keys())
    == SpecSet.of((old totals).keys()).union(species_caught(counts.entry_list(), chains))

  var added = Added { individuals: 0, species: 0, excluded: 0 }
  spec var done: [Entry] = []
  for name, count in counts {
    // `done` has the entries that have been added so far.
    invariant identical(done + _rest.entry_list(), counts.entry_list())
    invariant every species: Text {
      total_of(species, totals) == total_of(species, old totals) + counted_as(species, done, chains)
    }

    invariant every species: Text {
      counted_as(species, done, chains) >= 0
        and is_next_tally(
          totals.get(species),
          (old totals).get(species),
          night,
          counted_as(species, done, chains) > 0,
        )
    }

    invariant sum_of(totals) == sum_of(old totals) + included_in(done, chains)
    invariant added.species == new_on(night, old totals, done, chains)
    invariant every species: Text {
      totals.has(species)
        == ((old totals).has(species) or species_caught(done, chains).has(species))
    }

    spec done = done + [MapEntry { key: name, value: count }]
    if count == 0 { continue }

    species = chains.species_of(name) else {
      added.excluded += count
      continue
    }

    first = Tally { individuals: 0, nights: 1, first_night: night, last_night: night }
    edit tally = totals.get_or_insert(species, first)
    is_new_tonight = tally.individuals == 0 or tally.last_night != night
    if is_new_tonight { added.species += 1 }
    added.individuals += count
    tally.individuals += count
    if tally.last_night != night {
      tally.nights += 1
      tally.last_night = night
    }
  }

  added
}

fn add_to_night(edit nightly: List<NightTotal>, night: Date, added: Added) {
  claim is_next_nightly(nightly, old nightly, night, added)
  claim nightly.sum(total => total.individuals)
    == (old nightly).sum(total => total.individuals) + added.individuals
  claim nightly.sum(total => total.excluded)
    == (old nightly).sum(total => total.excluded) + added.excluded

  if nightly.last()?.night != some(night) {
    nightly.push(NightTotal { night, traps: 0, individuals: 0, species: 0, excluded: 0 })
  }

  edit total = nightly[nightly.size - 1]
  total.traps += 1
  total.individuals += added.individuals
  total.species += added.species
  total.excluded += added.excluded
}

pub type Mean = Decimal(2)

pub fn NightTotal.per_trap(self) -> Mean {
  // **It's the nearest hundredth, and the greater one if two are as near.**
  claim if @traps >= 1 and @individuals >= 0 {
    -@traps < 2 * (result.units * @traps - 100 * @individuals) <= @traps
  }

  Mean.from_ratio(@individuals, @traps, :half_up)
    else panic("a trap worked that night, and one report's moths fit in a Decimal")
}

// `nights` counts the dates on which a trap worked, and `trap_nights` counts each such trap.
// The moths that are `excluded` are in none of the other numbers.
pub data Richness {
  nights: Int,
  trap_nights: Int,
  individuals: Int,
  excluded: Int,
  observed_species: Int,
  singletons: Int,
  doubletons: Int,
  chao1: chao1.Estimate?,
  curve: List<Point>,
}

pub Richness is Json { writes_null = true }

pub fn Survey.richness(self) -> Richness {
  claim result.curve == @curve and result.nights == @curve.size
  claim result.observed_species == @totals.size
  claim result.trap_nights == @catches.size
  claim result.individuals == sum_of(@totals)
  claim result.singletons == abundances(@totals).count(total => total == 1)
  claim result.doubletons == abundances(@totals).count(total => total == 2)
  claim (result.chao1 is none) == @totals.is_empty()
  claim if result.chao1 is some(found) { chao1.is_chao1(found.estimate.units, abundances(@totals)) }

  // **Each moth that was reported is in `individuals` or `excluded`, once.**
  claim result.individuals
    == @catches.sum(caught => included_in(caught.counts.entry_list(), @chains))
  claim result.individuals + result.excluded == @catches.sum(caught => caught.counts.values().sum())

  // **The nights' own totals add up to both.**
  claim result.individuals == @nightly.sum(total => total.individuals)
  claim result.excluded == @nightly.sum(total => total.excluded)

  // **The estimate is never below the number of species observed,** and nor is its interval.
  claim if result.chao1 is some(found) { found.estimate.units >= 100 * result.observed_species }
  claim if result.chao1 is some(found) { found.lower_95.units >= 100 * result.observed_species }

  // **The curve never decreases, and ends at the number of species observed.**
  claim is_rising(result.curve) and end_of(result.curve) == result.observed_species

  totals = @totals.map((_, tally) => tally.individuals)
  Richness {
    nights: @curve.size,
    trap_nights: @curve.last()?.trap_nights else 0,
    individuals: @curve.last()?.individuals else 0,
    excluded: @excluded,
    observed_species: totals.size,
    singletons: totals.count(total => total == 1),
    doubletons: totals.count(total => total == 2),
    chao1: chao1.estimate(totals),
    curve: @curve,
  }
}

// `nights` counts the dates on which the species was caught, however many traps caught it.
pub data Observed is Json {
  species: Text,
  individuals: Int,
  nights: Int,
  first_night: Date,
  last_night: Date,
}

// The list is in order of the names' code points, which is that of their bytes.
pub fn Survey.species_list(self) -> List<Observed> {
  // **It has `observed_species` items, and their moths add up to `individuals`.**
  claim if @richness() returns found {
    result.size == found.observed_species
      and result.sum(item => item.individuals) == found.individuals
  }

  // **Each species that was caught is listed once, in order, with all of its moths.**
  claim every i in 1..result.size { result[i - 1].species < result[i].species }
  claim every item in result {
    item.individuals >= 1 and item.individuals == moths_of(item.species, @catches, @chains)
  }

  claim every species: Text {
    if moths_of(species, @catches, @chains) > 0 {
      any item in result { item.species == species }
    }
  }

  // **Its nights are the dates on which it was caught.**
  claim every item in result {
    is_span_of(
      item.nights,
      item.first_night,
      item.last_night,
      nights_of(item.species, @catches, @chains),
    )
  }

  var items = @totals.map((species, tally) => Observed {
    species,
    individuals: tally.individuals,
    nights: tally.nights,
    first_night: tally.first_night,
    last_night: tally.last_night,
  })

  items.sort_by(item => item.species[..])
  items
}
