// Follows the project's corrections to the species that each name counts as.

// What each corrected name counts as, or none if it's excluded.
pub type Links = Map<Text, Text?>

// `ends` has where each corrected name's chain ends, so a long one is only followed once.
pub type Chains { ends: Links = Map() }

// Panics if the links have a loop.
pub fn Chains.new(links: Links) -> Chains {
  var chains = Chains {}

  // A name waits here until the one that it counts as has been followed to its end.
  var waiting = links.keys()
  while waiting.last() is some(name) {
    counts_as = links[name]
    if counts_as is some(next) and links.has(next) and not chains.ends.has(next) {
      if waiting.size >= 2 * links.size { panic("no correction leads a name back to itself") }
      waiting.push(next)
    } else {
      end: Text? = if counts_as is some(next) { chains.species_of(next) } else { none }
      chains.ends[name] = end
      _ = waiting.pop()
    }
  }

  chains
}

// Returns none if the name's moths are excluded.
pub fn Chains.species_of(self, name: Str) -> Str? {
  end = @ends.get(name) else return name
  end
}
