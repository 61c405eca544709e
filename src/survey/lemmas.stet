// The lemmas that prove `Survey.add`. No caller relies on them.
part of survey

// A catch that's no earlier than the others leaves the earlier nights' running sums as they were.
proof fn earlier_points_stay(
  after: [Night],
  before: [Night],
  catches: [Catch],
  caught: Catch,
  added: Added,
  chains: Chains,
) {
  require is_in_order(before), if before.last() is some(last) { last.date <= caught.night }
  require every earlier in catches { earlier.night <= caught.night }
  require every night in before { is_sum_of(night.so_far, up_to(night.date, catches), chains) }
  require is_next_nights(after, before, caught.night, added)
  require is_sum_of(overall(after), catches + [caught], chains)
  claim every night in after {
    is_sum_of(night.so_far, up_to(night.date, catches + [caught]), chains)
  }

  prove identical(up_to(caught.night, catches + [caught]), catches + [caught])
  prove every at in 0..before.size - 1 { before[at].date < caught.night }
  prove every night in before {
    if night.date < caught.night {
      identical(up_to(night.date, catches + [caught]), up_to(night.date, catches))
    }
  }
}

// A catch adds to its own night's sums, and leaves the others' as they were.
proof fn only_own_night_grows(
  after: [Night],
  before: [Night],
  catches: [Catch],
  caught: Catch,
  added: Added,
  chains: Chains,
) {
  require is_in_order(before), if before.last() is some(last) { last.date <= caught.night }
  require every earlier in catches { before.last() is some(last) and earlier.night <= last.date }
  require every night in before { is_sum_of(night.own, on(night.date, catches), chains) }
  require is_next_nights(after, before, caught.night, added)
  require added.individuals == included_in(caught.counts.entry_list(), chains)
  require added.individuals + added.excluded == caught.counts.values().sum()
  require species_in(on(caught.night, catches) + [caught], chains).size()
    == species_in(on(caught.night, catches), chains).size() + added.new_tonight
  claim every night in after {
    is_sum_of(night.own, on(night.date, catches + [caught]), chains)
  }

  prove every at in 0..before.size - 1 { before[at].date < caught.night }
  prove before.last()?.date == some(caught.night) or on(caught.night, catches).size == 0
  prove is_sum_of(after[after.size - 1].own, on(caught.night, catches) + [caught], chains)
}

// A catch that's no earlier than the others adds its night to those of the species in it.
proof fn tallies_gain_night(
  after: Map<Text, Tally>,
  before: Map<Text, Tally>,
  catches: [Catch],
  added: Catch,
  chains: Chains,
) {
  require every _, tally in before { tally.last_night <= added.night }
  require every species: Text {
    has_nights(before.get(species), nights_of(species, catches, chains))
  }

  require every species: Text {
    is_next_tally(
      after.get(species),
      before.get(species),
      added.night,
      counted_as(species, added.counts.entry_list(), chains) > 0,
    )
  }

  claim every _, tally in after { tally.last_night <= added.night }
  claim every species: Text {
    has_nights(after.get(species), nights_of(species, catches + [added], chains))
  } by {
    tally_gains_night(
      after.get(species),
      before.get(species),
      nights_of(species, catches, chains),
      added.night,
    )
  }
}

proof fn tally_gains_night(after: Tally?, before: Tally?, nights: SpecSet<Date>, night: Date) {
  require has_nights(before, nights), if before is some(tally) { tally.last_night <= night }
  claim if is_next_tally(after, before, night, true) { has_nights(after, nights.with_key(night)) }
}

// The species that a catch adds to its night are those that weren't last caught on it.
proof fn species_of_night(
  totals: Map<Text, Tally>,
  catches: [Catch],
  caught: Catch,
  chains: Chains,
) {
  require every _, tally in totals { tally.last_night <= caught.night }
  require every species: Text {
    has_nights(totals.get(species), nights_of(species, catches, chains))
  }

  claim species_in(on(caught.night, catches) + [caught], chains).size()
    == species_in(on(caught.night, catches), chains).size()
      + new_on(caught.night, totals, caught.counts.entry_list(), chains)

  spec so_far = species_in(on(caught.night, catches), chains)
  prove every species: Text {
    so_far.has(species) == (totals.get(species)?.last_night == some(caught.night))
  } by {
    caught_on(species, caught.night, catches, chains)
  }

  count_new(so_far, caught.night, totals, caught.counts.entry_list(), chains)
}

proof fn count_new(
  so_far: SpecSet<Text>,
  night: Date,
  totals: Map<Text, Tally>,
  entries: [Entry],
  chains: Chains,
) {
  require every species: Text {
    so_far.has(species) == (totals.get(species)?.last_night == some(night))
  }

  claim so_far.union(species_caught(entries, chains)).size()
    == so_far.size() + new_on(night, totals, entries, chains)

  last = entries.last() else return
  earlier = entries[..entries.size - 1]
  count_new(so_far, night, totals, earlier, chains)
  if last.value > 0 and chains.species_of(last.key) is some(species) {
    has_moths(species, earlier, chains)
    prove so_far.union(species_caught(entries, chains))
      == so_far.union(species_caught(earlier, chains)).with_key(species)
  }
}

proof fn caught_on(species: Text, night: Date, catches: [Catch], chains: Chains) {
  claim species_in(on(night, catches), chains).has(species)
    == nights_of(species, catches, chains).has(night)

  last = catches.last() else return
  earlier = catches[..catches.size - 1]
  caught_on(species, night, earlier, chains)
  has_moths(species, last.counts.entry_list(), chains)
}

proof fn has_moths(species: Text, entries: [Entry], chains: Chains) {
  claim counted_as(species, entries, chains) >= 0
  claim species_caught(entries, chains).has(species) == (counted_as(species, entries, chains) > 0)

  if entries.size > 0 { has_moths(species, entries[..entries.size - 1], chains) }
}

proof fn as_many_as_keys(totals: Map<Text, Tally>, species: SpecSet<Text>) {
  require SpecSet.of(totals.keys()) == species
  claim totals.size == species.size()
}
