// What the tests of `merge` share: records to start from, and ways to write an outcome as text.

import time
import ../contacts { Outcome, merge }
import ../src/choosing { Contact, Value }
import ../src/evidence { Match }
import ../src/input { Field, Options, Pair, Placeholder, Record, Source }
import ../src/review { Reason }
import ../src/samples

pub const options = Options { calling_code: 1 }

pub fn person(id: Str, name: Str, email: Str = "", phone: Str = "", address: Str = "") -> Record {
  Record { id, source: "crm", name, email, phone, address }
}

pub const home = "12 Elm St, Dayton, OH 45402"

// Robert Smith at home is the record that most tests start from.
pub fn robert(id: Str, birth_date: Str = "", address: Str = home) -> Record {
  Record { ..person(id, "Robert Smith"), address, birth_date }
}

pub const robert_with_no_address = person("", "Robert Smith")

pub const home_in_full = "12 Elm Street, Dayton, Ohio 45402"

// A couple's record, between those of its two partners.
pub const smiths = [
  person("a", "Mary Smith", address: home),
  person("b", "Robert & Mary Smith", address: home),
  robert("c"),
]

pub fn merged(
  records: [Record],
  known_different: [Pair] = [],
  confirmed: [Pair] = [],
  placeholders: [Placeholder] = [],
) -> Outcome {
  merge(records, samples.sources, known_different, Options { ..options, confirmed, placeholders })
}

// Writes the groups as "a b | c".
pub fn summary(outcome: Outcome) -> Text {
  outcome.groups.map(group => group.members.join(" ")).join(" | ")
}

// Lists each doubt as its two ids and its reason.
pub fn doubted(outcome: Outcome) -> List<(Text, Reason)> {
  outcome.doubts.map(doubt => ("{doubt.pair.left} {doubt.pair.right}", doubt.reason))
}

// Writes each warning as "a phone unreadable".
pub fn warned(outcome: Outcome) -> List<Text> {
  outcome.warnings.map(w => "{w.record} {w.field} {w.issue}")
}

// Writes each match as "ab 60 confirmed" or "ac 80".
pub fn matched(outcome: Outcome) -> List<Text> {
  outcome.groups.flat_map(group => group.matches).map(found => {
    "{found.left}{found.right} {found.score}{if found.is_confirmed { " confirmed" } else { "" }}"
  })
}

// Writes the groups, matches, doubts and warnings, as in "a b | c; ab 60 confirmed".
pub fn told(outcome: Outcome) -> Text {
  doubts = outcome.doubts.map(doubt => {
    why = match doubt.reason {
      :too_weak => "too weak"
      :contradicted(pair) => "contradicted by {pair.left}{pair.right}"
      :known_different(pair) => "known different {pair.left}{pair.right}"
    }

    "doubt {doubt.pair.left}{doubt.pair.right} {doubt.pair.score} {why}"
  })

  ([summary(outcome)] + matched(outcome) + doubts + warned(outcome)).join("; ")
}

// Writes the score and the evidence that has points, as in "60: name partial, address same".
pub fn describe(found: Match) -> Text {
  scored = found.evidence.filter(item => item.points != 0)
  "{found.score}: {scored.map(item => "{item.field} {item.agreement}").join(", ")}"
}

// These are in the order of `Field.all`.
pub fn values_of(contact: Contact) -> List<Value?> {
  [contact.name, contact.email, contact.phone, contact.address, contact.birth_date]
}

// Says what becomes of two records, and lists any warnings, as in "apart; a phone unreadable" or
// "too_weak at 60: name same, address partial".
pub fn fate(a: Record, b: Record) -> Text {
  outcome = merged([a, b])
  verdict: Text = if outcome.groups[0].matches.first() is some(found) {
    "merged at {describe(found)}"
  } else if outcome.doubts.first() is some(doubt) {
    "{doubt.reason} at {describe(doubt.pair)}"
  } else {
    "apart"
  }

  ([verdict] + warned(outcome)).join("; ")
}

// The same for two records, a and b, that are like `base` but for one field.
pub fn fate_by(field: Field, a: Str, b: Str, base: Record = robert("")) -> Text {
  fate(with_field(base, "a", field, a), with_field(base, "b", field, b))
}

// Returns the id of the record whose value is merged, for the same two records.
pub fn chosen_by(field: Field, a: Str, b: Str) -> Text? {
  records = [with_field(robert(""), "a", field, a), with_field(robert(""), "b", field, b)]
  values_of(merged(records).groups[0].contact)[Int(field)]?.record
}

pub fn with_field(base: Record, id: Str, field: Field, text: Str) -> Record {
  match field {
    :name => Record { ..base, id, name: text }
    :email => Record { ..base, id, email: text }
    :phone => Record { ..base, id, phone: text }
    :address => Record { ..base, id, address: text }
    :birth_date => Record { ..base, id, birth_date: text }
  }
}

// The commonest fates.
pub const one_person = "merged at 85: name same, address same"
pub const one_by_phone = "merged at 85: name same, phone same"
pub const partial_name = "too_weak at 60: name partial, address same"
pub const partial_address = "too_weak at 60: name same, address partial"
pub const a_against_b = "{Reason.contradicted(Pair { left: "a", right: "b" })}"
pub const two_relatives = "{a_against_b} at 60: name lookalike, address same"

// Checks that `damaged` is no evidence, and that `whole` beats it from a lower rank, an older date
// and a later id.
pub fn expect_unreadable(field: Field, damaged: Str, whole: Str) {
  [a, copied, b] = [("a", damaged), ("b", damaged), ("b", whole)].map(((id, text)) => {
    with_field(robert(""), id, field, text)
  }) else panic("there are three")

  expect fate(a, copied) == "{one_person}; a {field} unreadable; b {field} unreadable"
  expect fate(a, b) == "{one_person}; a {field} unreadable"

  sources = [Source { name: "crm", rank: 1 }, Source { name: "shop", rank: 2 }]
  records = [Record { ..a, updated: time.Date.of(2026, 1, 1) }, Record { ..b, source: "shop" }]
  contact = merge(records, sources, [], options).groups[0].contact
  expect (contact.email else contact.phone)?.text == whole
}

pub type Digit = Int where 0 <= it <= 9
pub type Letter = u8 where 'A' <= it <= 'Z'

// Puts a digit for each 9 in the pattern, and a letter for each A.
pub fn fill(pattern: Str, digits: [Digit], letters: [Letter]) -> Text {
  var filled = ""
  for at, symbol in pattern.bytes {
    filled.add(match symbol {
      '9' => "{digits[at]}"
      'A' => "{Char(letters[at])}"
      else => "{Char(symbol)}"
    })
  }

  filled
}
