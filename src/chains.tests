type Letter = a | b | c | d | e | f

// Follows a name's chain one link at a time. Returns none if that never ends.
fn followed(links: Links, start: Str) -> Text?? {
  var name: Text = start
  for _ in 0..=links.size {
    counts_as = links.get(name) else return some(some(name))
    name = counts_as else return some(none)
  }

  none
}

test "a name counts as the end of its chain, in whatever order the links come" (
  drawn: Map<Letter, Letter?>,
) {
  // As in the server, a link that would make a loop is refused.
  var links = Links()
  for name, counts_as in drawn {
    links[name.name] = counts_as.map(other => "{other.name}")
    if followed(links, name.name) is none { _ = links.swap_remove(name.name) }
  }

  chains = Chains(links)
  for name in Letter.all {
    end: Text? = chains.species_of(name.name)
    expect followed(links, name.name) == some(end)
  }
}

test "one chain can have all 10,000 links, from either end" {
  is_reversed = each(false, true)
  var links = Links()
  for at in 0..10_000 {
    n = if is_reversed { 9_999 - at } else { at }
    links["{n}"] = "{n + 1}"
  }

  chains = Chains(links)
  expect links.all((name, _) => chains.species_of(name) == "10000")
}
