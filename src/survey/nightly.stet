// The catch of each of a survey's nights by itself.
part of survey

// One night's own catch, in all of the traps that worked. The moths that are `excluded` are in none
// of the other numbers.
pub data NightTotal is Json {
  night: Date,
  traps: Int,
  individuals: Int,
  species: Int,
  excluded: Int,
}

pub fn Survey.nightly(self) -> List<NightTotal> {
  // **It has the curve's dates.**
  claim result.map(total => total.night) == @curve().map(point => point.night)

  // **Each total is that of its own night's catches alone.** So it's the same whichever other
  // nights were added.
  claim every total in result { is_night_of(total, on(total.night, @catches), @chains) }

  // **They add up to the whole range's.**
  claim if @richness() returns found {
    result.sum(total => total.individuals) == found.individuals
      and result.sum(total => total.excluded) == found.excluded
  }

  @nights.map(night => NightTotal {
    night: night.date,
    traps: night.own.trap_nights,
    individuals: night.own.individuals,
    species: night.own.species,
    excluded: night.own.excluded,
  })
}

pub type Mean = Decimal(2)

pub fn NightTotal.per_trap(self) -> Mean {
  // **It's the nearest hundredth, and the greater one if two are as near.**
  claim if @traps >= 1 and @individuals >= 0 {
    -@traps < 2 * (result.units * @traps - 100 * @individuals) <= @traps
  }

  Mean.from_ratio(@individuals, @traps, :half_up)
    else panic("a trap worked that night, and one report's moths fit in a Decimal")
}
