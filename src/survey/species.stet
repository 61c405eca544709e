// A survey's list of species.
part of survey

// `nights` counts the dates on which the species was caught, however many traps caught it.
pub data Observed is Json {
  species: Text,
  individuals: Int,
  nights: Int,
  first_night: Date,
  last_night: Date,
}

// The list is in order of the names' code points, which is that of their bytes.
pub fn Survey.species_list(self) -> List<Observed> {
  // **It has `observed_species` items, and their moths add up to `individuals`.**
  claim if @richness() returns found {
    result.size == found.observed_species
      and result.sum(item => item.individuals) == found.individuals
  }

  // **Each species that was caught is listed once, in order, with all of its moths.**
  claim every i in 1..result.size { result[i - 1].species < result[i].species }
  claim every item in result {
    item.individuals >= 1 and item.individuals == moths_of(item.species, @catches, @chains)
  }

  claim every species: Text {
    if moths_of(species, @catches, @chains) > 0 {
      any item in result { item.species == species }
    }
  }

  // **Its nights are the dates on which it was caught.**
  claim every item in result {
    is_span_of(
      item.nights,
      item.first_night,
      item.last_night,
      nights_of(item.species, @catches, @chains),
    )
  }

  var items = @totals.map((species, tally) => Observed {
    species,
    individuals: tally.individuals,
    nights: tally.nights,
    first_night: tally.first_night,
    last_night: tally.last_night,
  })

  items.sort_by(item => item.species[..])
  items
}
