// What a trap reports for one night.
import error
import unicode

pub type Count = Int where 0 <= it <= 1_000_000_000

// The number of moths of each species. A species may be listed with 0, and then wasn't caught.
pub type Counts = Map<Text, Count>

// A trap that worked and caught nothing has empty counts. One that failed has none at all.
pub type Outcome = counts(Counts) | failure(Text)

// Uploads and stored rows both have these two fields. Returns none unless just one is given.
pub fn Outcome.of(take counts: Counts?, take failure: Text?) -> Outcome? {
  // **A failure is never read as a catch,** and nor is a report that says nothing.
  claim match result {
    some(:counts(caught)) => old counts == some(caught) and old failure is none
    some(:failure(reason)) => old failure == some(reason) and old counts is none
    none => (old counts is none) == (old failure is none)
  }

  if counts is some(caught) {
    return if failure is none { :counts(caught) } else { none }
  }

  :failure(try failure)
}

pub const max_species = 5_000
const max_name_bytes = 200

pub type BadCounts = too_many_species | bad_name(Text) | too_many_moths(Text)

// Returns the counts added up under their standard names. Two spellings of one species would
// otherwise be two rare species, which is just what raises the estimate.
pub fn with_standard_names(sent: Counts) -> Counts {
  // **Each moth is counted once, under its name's standard form.**
  claim if succeeds { is_renaming(result, sent) }

  // **A night is only lost to one of the limits.**
  claim if fails {
    sent.size > 5_000
      or (any name, _ in sent { standard_name(name) is none })
      or (any name, _ in sent {
        standard_name(name) is some(species) and sent_as(species, sent.entry_list()) > 1_000_000_000
      })
  }

  if sent.size > max_species { fail BadCounts.too_many_species }

  var counts = Counts()
  spec var done: [MapEntry<Text, Count>] = []
  for name, count in sent {
    invariant identical(done + _rest.entry_list(), sent.entry_list())
    invariant every species: Text { (counts.get(species) else 0) == sent_as(species, done) }
    invariant every species, _ in counts {
      any name, _ in sent { standard_name(name) == some(species) }
    }

    spec done = done + [MapEntry { key: name, value: count }]
    species = standard_name(name) else fail BadCounts.bad_name(name)
    total = (counts.get(species) else 0) + count
    counts[species] = Count.of(total) else fail BadCounts.too_many_moths(species)
  }

  counts
}

// Whether `counts` has each of the moths that were sent under its standard name, and no others.
pub spec fn is_renaming(counts: Counts, sent: Counts) -> Bool {
  counts.values().sum() == sent.values().sum()
    and (every name, _ in sent { standard_name(name) is some(species) and counts.has(species) })
    and (every species, _ in counts {
      any name, _ in sent { standard_name(name) == some(species) }
    })
    and every species: Text {
      (counts.get(species) else 0) == sent_as(species, sent.entry_list())
    }
}

spec fn sent_as(species: Text, entries: [MapEntry<Text, Count>]) -> Int {
  entries.sum(entry => if standard_name(entry.key) == some(species) { entry.value } else { 0 })
}

// Returns the name in lower case, with plain punctuation, one space between its words and none of
// the characters that can't be seen. Returns none if it's too long, or that leaves it blank.
pub fn standard_name(name: Str) -> Text? {
  if name.size > max_name_bytes { return none }

  var spaced = ""
  for c in name.chars {
    if c.is_space() {
      spaced.push(' ')
    } else if not c.is_unsafe_to_print() and not unicode.is_default_ignorable(c) {
      spaced.push_char(c)
    }
  }

  if spaced.is_blank() { return none }
  with_plain_punctuation(unicode.name_key(spaced.words().list().join(" ")))
}

// This is the last step of `standard_name`, and the only one that an old report's names haven't
// had.
pub fn with_plain_punctuation(name: Str) -> Text {
  // Results pass every stored name through here. In UTF-8, each mark starts with one of these
  // bytes.
  if not name.bytes.has(0xe2) and not name.bytes.has(0xca) { return name }

  var plain = ""
  for c in name.chars {
    match c {
      '\u{2018}' | '\u{2019}' | '\u{2bc}' => plain.push('\'')
      '\u{2010}'..='\u{2014}' | '\u{2212}' => plain.push('-')
      else => plain.push_char(c)
    }
  }

  plain
}

// Says why `name` has no standard name.
pub fn refusal_of(name: Str) -> error.Error {
  if name.size <= max_name_bytes { return error.bad_request("A species' name is blank.") }
  error.with_sentence(
    error.bad_request("A species' name is too long."),
    `The species' name that starts "{species}" is over 200 bytes.`,
    [("species", name.first_bytes(100))],
  )
}
