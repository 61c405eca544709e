// Follows the project's corrections to the species that each name counts as.
import ./names

// What each corrected name counts as, or none if it's excluded.
pub type Links = Map<Text, Text?>

// `ends` has where each corrected name's chain ends, so a long one is only followed once.
pub type Chains { ends: Links = Map() }

// Panics if the links have a loop.
pub fn Chains.new(links: Links) -> Chains {
  // **A name with no correction counts as itself,** and one that has a correction as whatever its
  // target counts as, or as nothing if it's excluded.
  claim every name: Text {
    match links.get(name) {
      none => result.end_of(name) == name
      some(none) => result.end_of(name) is none
      some(some(next)) => result.end_of(name) == result.end_of(next)
    }
  }

  // **No moth is left under a name that has been corrected.**
  claim every name: Text {
    if result.end_of(name) is some(species) { not links.has(species) }
  }

  var chains = Chains {}

  // A name waits here until the one that it counts as has been followed to its end.
  var waiting = links.keys()
  while waiting.last() is some(name) {
    invariant every each, _ in links { chains.ends.has(each) or waiting.has(each) }
    invariant every each, end in chains.ends { is_end_of(each, end, links, chains) }

    counts_as = links[name]
    if counts_as is some(next) and links.has(next) and not chains.ends.has(next) {
      if waiting.size >= 2 * links.size { panic("no correction leads a name back to itself") }
      waiting.push(next)
    } else {
      end: Text? = if counts_as is some(next) { chains.end_of(next) } else { none }
      chains.ends[name] = end
      _ = waiting.pop()
    }
  }

  chains
}

// Takes a name from a stored report, and returns none if its moths are excluded. An old report may
// have one name with several kinds of punctuation, but a correction only has the plain kind.
pub fn Chains.species_of(self, name: Str) -> Text? {
  // **It counts as its plain spelling does.**
  claim result == @end_of(names.with_plain_punctuation(name))

  plain = names.with_plain_punctuation(name)
  if not @ends.has(plain) { return plain }  // This saves a copy.
  @end_of(plain)
}

fn Chains.end_of(self, name: Str) -> Str? {
  end = @ends.get(name) else return name
  end
}

spec fn is_end_of(name: Text, end: Text?, links: Links, chains: Chains) -> Bool {
  (if end is some(species) { not links.has(species) }) and match links.get(name) {
    none => false
    some(none) => end is none
    some(some(next)) => if links.has(next) {
      chains.ends.get(next) == some(end)
    } else {
      end == some(next)
    }
  }
}
