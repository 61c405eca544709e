expect Outcome.of(Counts(), none) == some(:counts(Counts()))
expect Outcome.of(none, "dead bulb") == some(:failure("dead bulb"))
expect Outcome.of(none, none) is none
expect Outcome.of(Counts(), "dead bulb") is none

test "case, spacing and the way that an accent was typed don't make a new species" {
  name = each("Noctua pronuba", " NOCTUA   PRONUBA\n", "noctua\u{a0}pronuba", "Noctua\tpronuba")
  expect standard_name(name) == "noctua pronuba"
  expect standard_name("Hu\u{308}bner") == standard_name("H\u{fc}bner")
}

test "a name that's blank, too long or partly invisible is refused" {
  name = each("", " \u{a0}", "x".repeat(201), "a\u{0}b", "a\u{200b}b", "\u{feff}a", "a\u{ad}b")
  expect with_standard_names(Map.of_pairs([(name, 1)])) fails :bad_name
}

test "a species can't be listed under two spellings" {
  sent: Counts = Map.of_pairs([("Noctua pronuba", 1), ("noctua pronuba", 2)])
  expect with_standard_names(sent) fails :repeated
}

test "a report can have up to 5,000 species" {
  var sent = Counts()
  for n in 0..5_000 { sent["species {n}"] = 1 }
  expect with_standard_names(sent) == sent
  sent["one more"] = 1
  expect with_standard_names(sent) fails :too_many_species
}
