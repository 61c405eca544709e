// The rules for species' names: which spellings are one species, which names are refused, and what
// the caller is then told.
import error
import json
import unicode
import server/http
import ./outcomes { Count, Counts }

// ## One name

const max_name_bytes = 200

// Returns the name in lower case, with plain punctuation, one space between its words and none of
// the characters that can't be seen. Fails with 400 if it's too long, or that leaves it blank.
pub fn standard(name: Str) -> Text {
  if name.size > max_name_bytes { fail too_long(name) }

  var spaced = ""
  for c in name.chars {
    if c.is_space() {
      spaced.push(' ')
    } else if not c.is_unsafe_to_print() and not unicode.is_default_ignorable(c) {
      spaced.push_char(c)
    }
  }

  if spaced.is_blank() { fail blank() }
  with_plain_punctuation(unicode.name_key(spaced.words().list().join(" ")))
}

// This is the last step of `standard`, and the only one that an old report's names haven't
// had.
pub fn with_plain_punctuation(name: Str) -> Text {
  // Results pass every stored name through here. In UTF-8, each mark starts with one of these
  // bytes.
  if not name.bytes.has(0xe2) and not name.bytes.has(0xca) { return name }

  var plain = ""
  for c in name.chars {
    match c {
      '\u{2018}' | '\u{2019}' | '\u{2bc}' => plain.push('\'')
      '\u{2010}'..='\u{2014}' | '\u{2212}' => plain.push('-')
      else => plain.push_char(c)
    }
  }

  plain
}

// ## An upload's names

const max_names_sent = 5_000

// Returns the counts added up under their standard names. Two spellings of one species would
// otherwise be two rare species, which is just what raises the estimate.
pub fn merge_spellings(sent: Counts) -> Counts {
  // **Each moth is counted once, under its name's standard form.**
  claim if succeeds { is_merge_of(result, sent) }

  // **A night is only lost to one of the limits.**
  claim if fails {
    sent.size > 5_000
      or (any name, _ in sent { standard(name) fails _ })
      or (any name, _ in sent {
        standard(name) returns species and sent_as(species, sent.entry_list()) > 1_000_000_000
      })
  }

  if sent.size > max_names_sent { fail too_many_names() }

  var counts = Counts()
  spec var done: [MapEntry<Text, Count>] = []
  for name, count in sent {
    invariant identical(done + _rest.entry_list(), sent.entry_list())
    invariant every species: Text { (counts.get(species) else 0) == sent_as(species, done) }
    invariant every species, _ in counts {
      any name, _ in sent { is_spelling_of(name, species) }
    }

    spec done = done + [MapEntry { key: name, value: count }]
    species = standard(name)
    total = (counts.get(species) else 0) + count
    counts[species] = Count.of(total) else fail too_many_moths(species)
  }

  counts
}

// Whether `counts` has each of the moths that were sent under its standard name, and no others.
pub spec fn is_merge_of(counts: Counts, sent: Counts) -> Bool {
  counts.values().sum() == sent.values().sum()
    and (every name, _ in sent { standard(name) returns species and counts.has(species) })
    and (every species, _ in counts {
      any name, _ in sent { is_spelling_of(name, species) }
    })
    and every species: Text {
      (counts.get(species) else 0) == sent_as(species, sent.entry_list())
    }
}

spec fn is_spelling_of(name: Text, species: Text) -> Bool {
  standard(name) returns found and found == species
}

spec fn sent_as(species: Text, entries: [MapEntry<Text, Count>]) -> Int {
  entries.sum(entry => if is_spelling_of(entry.key, species) { entry.value } else { 0 })
}

// ## Refusals
// An error's own message is logged. So one that quotes a name has a second sentence for the caller,
// which `quoting_reply` fills in.

fn blank() -> error.Error { error.bad_request("A species' name is blank.") }

fn too_long(name: Str) -> error.Error {
  error.with_sentence(
    error.bad_request("A species' name is too long."),
    `The species' name that starts "{species}" is over 200 bytes.`,
    [("species", name.first_bytes(100))],
  )
}

fn too_many_names() -> error.Error {
  error.bad_request("A report has at most {max_names_sent} species.")
}

fn too_many_moths(species: Str) -> error.Error {
  error.with_sentence(
    error.bad_request("A species has too many moths."),
    `The counts of "{species}" add up to over a billion.`,
    [("species", species)],
  )
}

// `main.error_reply` tries this on every error. It's none for one that doesn't quote a name.
pub fn quoting_reply(e: error.Error) -> http.Response? {
  (sentence, [("species", name)]) = e.sentence() else return none
  http.json(e.status, json.object().put("error", sentence.replace(`{species}`, name)).finish())
}
