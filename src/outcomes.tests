expect Outcome.of(Counts(), none) == some(:counts(Counts()))
expect Outcome.of(none, "dead bulb") == some(:failure("dead bulb"))
expect Outcome.of(none, none) is none
expect Outcome.of(Counts(), "dead bulb") is none

test "case, spacing and the way that an accent was typed don't make a new species" {
  name = each("Noctua pronuba", " NOCTUA   PRONUBA\n", "noctua\u{a0}pronuba", "Noctua\tpronuba")
  expect standard_name(name) == "noctua pronuba"
  expect standard_name("Hu\u{308}bner") == standard_name("H\u{fc}bner")
}

test "no character gets a name refused, and one that can't be seen makes no new species" {
  set_time_limit(120s)
  for code in 0..=0x10ffff {
    c = Char.of(u32(code)) else continue
    name = standard_name("a{c}b")
    if c.is_space() {
      expect (code, name) == (code, some("a b"))
    } else if c.is_unsafe_to_print() or unicode.is_default_ignorable(c) {
      expect (code, name) == (code, some("ab"))
    } else {
      expect name is some(kept) and kept != "ab" and kept != "a b"
    }
  }
}

const apostrophes = [0x27, 0x2bc, 0x2018, 0x2019]
const hyphens = [0x2d, 0x2010, 0x2011, 0x2012, 0x2013, 0x2014, 0x2212]

test "the apostrophes and hyphens that look alike are matched, and no other character is" {
  set_time_limit(120s)
  for code in 0..=0x10ffff {
    c = Char.of(u32(code)) else continue
    name = standard_name("a{c}b") else continue
    expect (code, name == "a'b", name == "a-b") == (code, apostrophes.has(code), hyphens.has(code))
  }

  // This letter has U+02BC in its lower case.
  expect standard_name("\u{149}") == "'n" and standard_name("\u{2bc}N") == "'n"
}

table Stray       | text: Str {
  byte_order_mark | "\u{feff}"
  soft_hyphen     | "\u{ad}"
  grapheme_joiner | "\u{34f}"
  right_to_left   | "\u{202e}"
  tag             | "\u{e0041}"
  nul             | "\u{0}"
  delete          | "\u{7f}"
}

// The ways to write each part of one name.
const ways: List<List<Text>> = [
  ["", " ", "\n"],
  ["hu", "HU"],
  ["\u{308}"],
  ["bner", "Bner"],
  [" ", "\t", "\u{85}", "\u{a0}"],
  ["", " ", "\u{2028}"],
  ["moth", "Moth"],
  ["", "\r\n"],
]

type Strays = List<Stray> where it.size <= 3
type Choice { way: u8, strays: Strays }

test "a name is one species however its parts are written" (choices: [Choice; 8]) {
  var name = ""
  for at, choice in choices {
    name.add(ways[at][Int(choice.way) % ways[at].size])
    for stray in choice.strays { name.add(stray.text) }
  }

  expect standard_name(name) == "h\u{fc}bner moth"
}

test "a name that's too long, or has nothing that can be seen, is refused" {
  name = each("", " \u{a0}", "x".repeat(201), "x".repeat(198) + "\u{feff}", "\u{0}", "\u{feff} ")
  expect with_standard_names(Map.of_pairs([(name, 1)])) fails :bad_name(_)
}

test "a species' spellings can add up to a billion moths" {
  var sent: Counts = Map.of_pairs([("Arctia caja", 999_999_998), ("b", 0), ("arctia caja", 2)])
  expect with_standard_names(sent) == Map.of_pairs([("arctia caja", 1_000_000_000), ("b", 0)])
  sent["ARCTIA CAJA"] = 1
  expect with_standard_names(sent) fails :too_many_moths("arctia caja")
}

test "a report can have up to 5,000 names, however few species they are" {
  var sent = Counts()
  for n in 0..5_000 { sent["species {n}"] = 1 }
  expect with_standard_names(sent) == sent
  sent[each("one more", "Species 0")] = 1
  expect with_standard_names(sent) fails :too_many_species
}
