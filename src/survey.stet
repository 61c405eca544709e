// Adds up a site's reports, one at a time in date order. The first three parts each make a result
// from that, and the other two are only for proofs.
part survey/richness, survey/species, survey/nightly, survey/terms, survey/lemmas

import json { Json }
import time { Date }
import ./chains { Chains }
import ./chao1
import ./outcomes { Count, Counts, Outcome }

// What one trap caught on a night when it worked, which may be nothing.
pub data Catch { night: Date, counts: Counts }

// A species' moths, and the dates on which any trap caught some.
data Tally { individuals: Int, nights: Int, first_night: Date, last_night: Date }

// What some catches add up to. The moths that are `excluded` are in none of the other numbers.
data Sums { trap_nights: Int = 0, individuals: Int = 0, species: Int = 0, excluded: Int = 0 }

// A date on which at least one trap worked. `so_far` includes the earlier nights.
data Night { date: Date, own: Sums, so_far: Sums }

// `totals` has each species that has been caught, once names are corrected by `chains`. `catches`
// is all that has been added, which only proofs see.
pub type Survey {
  pub readonly chains: Chains,
  totals: Map<Text, Tally> = Map(),
  nights: List<Night> = [],
  pub readonly catches: ProofOnly<List<Catch>> = proof_only([]),
}
  // **Each species that was caught has all of its moths, and the dates on which they came.**
  claim SpecSet.of(@totals.keys()) == species_in(@catches, @chains)
  claim every _, tally in @totals { tally.individuals >= 1 }
  claim every species: Text {
    total_of(species, @totals) == moths_of(species, @catches, @chains)
  }
  claim every species: Text {
    has_nights(@totals.get(species), nights_of(species, @catches, @chains))
  }

  // **There's a night for each date on which a trap worked, in order, and for no other.**
  claim is_in_order(@nights)
  claim every caught in @catches {
    any night in @nights { night.date == caught.night }
  }
  claim every night in @nights {
    any caught in @catches { night.date == caught.night }
  }

  // **A night's sums are those of its own catches, and of all those up to it.**
  claim every night in @nights { is_sum_of(night.own, on(night.date, @catches), @chains) }
  claim every night in @nights {
    is_sum_of(night.so_far, up_to(night.date, @catches), @chains)
  }

  // **Each moth is under one species or is excluded, and is in one night's own sums.**
  claim is_sum_of(overall(@nights), @catches, @chains)
  claim overall(@nights).species == @totals.size
  claim overall(@nights).individuals == sum_of(@totals)
  claim overall(@nights).individuals == @nights.sum(night => night.own.individuals)
  claim overall(@nights).excluded == @nights.sum(night => night.own.excluded)

  // Nothing is later than the last night.
  claim every caught in @catches { @nights.last() is some(last) and caught.night <= last.date }
  claim every _, tally in @totals {
    @nights.last() is some(last) and tally.last_night <= last.date
  }

pub fn Survey.new(take chains: Chains) -> Survey {
  claim result.totals.is_empty() and result.nights.is_empty() and result.catches.is_empty()
  claim identical(result.chains, old chains)

  Survey { chains }
}

pub fn Survey.add(edit self, night: Date, outcome: Outcome) {
  require if @nights.last() is some(last) { last.date <= night }

  claim identical(@chains, old @chains)

  // **A failed night adds nothing.**
  claim if outcome is :failure(_) { identical(self, old self) }

  // **Counts are added once.** The type's claims then say what each figure has to be.
  claim if outcome is :counts(counts) {
    identical(@catches, old @catches + [Catch { night, counts }])
  }

  :counts(counts) = outcome else return
  added = add_counts(edit @totals, night, counts, @chains)
  add_to_night(edit @nights, night, added)

  spec caught = Catch { night, counts }
  proof species_of_night(old @totals, @catches, caught, @chains)
  proof tallies_gain_night(@totals, old @totals, @catches, caught, @chains)
  proof as_many_as_keys(@totals, species_in(@catches + [caught], @chains))
  proof only_own_night_grows(@nights, old @nights, @catches, caught, added, @chains)
  proof earlier_points_stay(@nights, old @nights, @catches, caught, added, @chains)
  @catches = proof_only(@catches + [caught])
}

// What one trap's catch adds. `new_tonight` counts its species that no other trap had caught that
// night, and `new_overall` those that none had caught at all.
data Added { individuals: Int = 0, excluded: Int = 0, new_tonight: Int = 0, new_overall: Int = 0 }

fn add_counts(edit totals: Map<Text, Tally>, night: Date, counts: Counts, chains: Chains) -> Added {
  proved require every _, tally in totals { tally.individuals >= 1 }
  claim every _, tally in totals { tally.individuals >= 1 }
  claim every species: Text {
    total_of(species, totals)
      == total_of(species, old totals) + counted_as(species, counts.entry_list(), chains)
  }

  claim sum_of(totals) == sum_of(old totals) + included_in(counts.entry_list(), chains)
  claim result.individuals == included_in(counts.entry_list(), chains)
  claim result.individuals + result.excluded == counts.values().sum()
  claim result.new_overall == totals.size - (old totals).size and result.new_overall >= 0
  claim result.new_tonight == new_on(night, old totals, counts.entry_list(), chains)
  claim every species: Text {
    is_next_tally(
      totals.get(species),
      (old totals).get(species),
      night,
      counted_as(species, counts.entry_list(), chains) > 0,
    )
  }

  claim SpecSet.of(totals.keys())
    == SpecSet.of((old totals).keys()).union(species_caught(counts.entry_list(), chains))

  var added = Added {}
  spec var done: [Entry] = []
  for name, count in counts {
    // `done` has the entries that have been added so far.
    invariant identical(done + _rest.entry_list(), counts.entry_list())
    invariant every species: Text {
      total_of(species, totals) == total_of(species, old totals) + counted_as(species, done, chains)
    }

    invariant every species: Text {
      counted_as(species, done, chains) >= 0
        and is_next_tally(
          totals.get(species),
          (old totals).get(species),
          night,
          counted_as(species, done, chains) > 0,
        )
    }

    invariant sum_of(totals) == sum_of(old totals) + included_in(done, chains)
    invariant added.new_tonight == new_on(night, old totals, done, chains)
    invariant every species: Text {
      totals.has(species)
        == ((old totals).has(species) or species_caught(done, chains).has(species))
    }

    spec done = done + [MapEntry { key: name, value: count }]
    if count == 0 { continue }

    species = chains.species_of(name) else {
      added.excluded += count
      continue
    }

    first = Tally { individuals: 0, nights: 1, first_night: night, last_night: night }
    edit tally = totals.get_or_insert(species, first)
    is_new = tally.individuals == 0
    if is_new { added.new_overall += 1 }
    if is_new or tally.last_night != night { added.new_tonight += 1 }
    added.individuals += count
    tally.individuals += count
    if tally.last_night != night {
      tally.nights += 1
      tally.last_night = night
    }
  }

  added
}

fn add_to_night(edit nights: List<Night>, date: Date, added: Added) {
  claim is_next_nights(nights, old nights, date, added)
  claim nights.sum(night => night.own.individuals)
    == (old nights).sum(night => night.own.individuals) + added.individuals
  claim nights.sum(night => night.own.excluded)
    == (old nights).sum(night => night.own.excluded) + added.excluded

  if nights.last()?.date != some(date) {
    nights.push(Night { date, own: Sums {}, so_far: nights.last()?.so_far else Sums {} })
  }

  edit night = nights[nights.size - 1]
  night.own.add_trap(added, added.new_tonight)
  night.so_far.add_trap(added, added.new_overall)
}

fn Sums.add_trap(edit self, added: Added, new_species: Int) {
  @trap_nights += 1
  @individuals += added.individuals
  @species += new_species
  @excluded += added.excluded
}
