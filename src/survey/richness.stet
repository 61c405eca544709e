// A survey's totals, its Chao1 estimate and its curve.
part of survey

// `nights` counts the dates on which a trap worked, and `trap_nights` counts each such trap.
// The moths that are `excluded` are in none of the other numbers.
pub data Richness {
  nights: Int,
  trap_nights: Int,
  individuals: Int,
  excluded: Int,
  observed_species: Int,
  singletons: Int,
  doubletons: Int,
  chao1: chao1.Estimate?,
  curve: List<Point>,
}

pub Richness is Json { writes_null = true }

pub fn Survey.richness(self) -> Richness {
  claim result.curve == @curve() and result.nights == result.curve.size
  claim result.observed_species == @totals.size
  claim result.trap_nights == @catches.size
  claim result.individuals == sum_of(@totals)
  claim result.singletons == abundances(@totals).count(total => total == 1)
  claim result.doubletons == abundances(@totals).count(total => total == 2)
  claim (result.chao1 is none) == @totals.is_empty()
  claim if result.chao1 is some(found) { chao1.is_chao1(found.estimate.units, abundances(@totals)) }

  // **Each moth that was reported is in `individuals` or `excluded`, once.**
  claim result.individuals
    == @catches.sum(caught => included_in(caught.counts.entry_list(), @chains))
  claim result.individuals + result.excluded == @catches.sum(caught => caught.counts.values().sum())

  // **The estimate is never below the number of species observed,** and nor is its interval.
  claim if result.chao1 is some(found) { found.estimate.units >= 100 * result.observed_species }
  claim if result.chao1 is some(found) { found.lower_95.units >= 100 * result.observed_species }

  // **The curve never decreases, and ends at the number of species observed.**
  claim is_rising(result.curve) and end_of(result.curve) == result.observed_species

  totals = @totals.map((_, tally) => tally.individuals)
  sums = @nights.last()?.so_far else Sums {}
  Richness {
    nights: @nights.size,
    trap_nights: sums.trap_nights,
    individuals: sums.individuals,
    excluded: sums.excluded,
    observed_species: totals.size,
    singletons: totals.count(total => total == 1),
    doubletons: totals.count(total => total == 2),
    chao1: chao1.estimate(totals),
    curve: @curve(),
  }
}

// The running totals at the end of a night on which at least one trap worked.
pub data Point { night: Date, trap_nights: Int, individuals: Int, species: Int }

fn Survey.curve(self) -> List<Point> {
  // **It has a point for each date on which a trap worked, and for no other.**
  claim result.size == @nights.size
  claim every caught in @catches {
    any point in result { point.night == caught.night }
  }

  claim every point in result {
    any caught in @catches { point.night == caught.night }
  }

  // **Each has the totals of all the catches up to its date.**
  claim every point in result { is_point_of(point, up_to(point.night, @catches), @chains) }

  @nights.map(night => Point {
    night: night.date,
    trap_nights: night.so_far.trap_nights,
    individuals: night.so_far.individuals,
    species: night.so_far.species,
  })
}
