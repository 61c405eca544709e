// The rules for names by themselves. spellings.tests tries them through the server.

test "case, spacing and the way that an accent was typed don't make a new species" {
  name = each("Noctua pronuba", " NOCTUA   PRONUBA\n", "noctua\u{a0}pronuba", "Noctua\tpronuba")
  expect standard(name) == "noctua pronuba"
  expect standard("Hu\u{308}bner") == standard("H\u{fc}bner")
}

test "no character gets a name refused, and one that can't be seen makes no new species" {
  set_time_limit(120s)
  for code in 0..=0x10ffff {
    c = Char.of(u32(code)) else continue
    name = standard("a{c}b")
    if c.is_space() {
      expect (code, name) == (code, "a b")
    } else if c.is_unsafe_to_print() or unicode.is_default_ignorable(c) {
      expect (code, name) == (code, "ab")
    } else {
      expect name != "ab" and name != "a b"
    }
  }
}

const apostrophes = [0x27, 0x2bc, 0x2018, 0x2019]
const hyphens = [0x2d, 0x2010, 0x2011, 0x2012, 0x2013, 0x2014, 0x2212]

test "the apostrophes and hyphens that look alike are matched, and no other character is" {
  set_time_limit(120s)
  for code in 0..=0x10ffff {
    c = Char.of(u32(code)) else continue
    name = standard("a{c}b")
    expect (code, name == "a'b", name == "a-b") == (code, apostrophes.has(code), hyphens.has(code))
  }

  // This letter has U+02BC in its lower case.
  expect standard("\u{149}") == "'n" and standard("\u{2bc}N") == "'n"
}

table Stray       | text: Str {
  byte_order_mark | "\u{feff}"
  soft_hyphen     | "\u{ad}"
  grapheme_joiner | "\u{34f}"
  right_to_left   | "\u{202e}"
  tag             | "\u{e0041}"
  nul             | "\u{0}"
  delete          | "\u{7f}"
}

// The ways to write each part of one name.
const ways: List<List<Text>> = [
  ["", " ", "\n"],
  ["hu", "HU"],
  ["\u{308}"],
  ["bner", "Bner"],
  [" ", "\t", "\u{85}", "\u{a0}"],
  ["", " ", "\u{2028}"],
  ["moth", "Moth"],
  ["", "\r\n"],
]

type Strays = List<Stray> where it.size <= 3
type Choice { way: u8, strays: Strays }

test "a name is one species however its parts are written" (choices: [Choice; 8]) {
  var name = ""
  for at, choice in choices {
    name.add(ways[at][Int(choice.way) % ways[at].size])
    for stray in choice.strays { name.add(stray.text) }
  }

  expect standard(name) == "h\u{fc}bner moth"
}

fn is_refused_with(expected: error.Error, sent: Counts) -> Bool {
  merge_spellings(sent) fails e
    and (e.status, "{e}", e.sentence()) == (400, "{expected}", expected.sentence())
}

test "a name that's too long, or has nothing that can be seen, is refused" {
  for name in ["", " \u{a0}", "\u{0}", "\u{feff} "] {
    expect is_refused_with(blank(), Map.of_pairs([(name, 1)]))
  }

  for name in ["x".repeat(201), "x".repeat(198) + "\u{feff}"] {
    expect is_refused_with(too_long(name), Map.of_pairs([(name, 1)]))
  }
}

test "a species' spellings can add up to a billion moths" {
  var sent: Counts = Map.of_pairs([("Arctia caja", 999_999_998), ("b", 0), ("arctia caja", 2)])
  expect merge_spellings(sent) == Map.of_pairs([("arctia caja", 1_000_000_000), ("b", 0)])
  sent["ARCTIA CAJA"] = 1
  expect is_refused_with(too_many_moths("arctia caja"), sent)
}

test "a report can have up to 5,000 names, however few species they are" {
  var sent = Counts()
  for n in 0..5_000 { sent["species {n}"] = 1 }
  expect merge_spellings(sent) == sent
  sent[each("one more", "Species 0")] = 1
  expect is_refused_with(too_many_names(), sent)
}
