// How `merge` forms groups and doubts. Its other topics each have a file in tests/, where a title
// that begins with "limit:" shows one of README.md's limits.

import ./src/evidence { Evidence }
import ./src/profile { Profile }
import ./src/scoring
import ./tests/helpers {
  doubted, fate, fate_by, merged, one_by_phone, partial_name, person, summary,
}

expect merged([]).groups.is_empty()
expect summary(merged([person("a", ""), person("b", "")])) == "a | b"
expect merged([person("a", ""), person("a", "")]) fails :duplicate_id("a")

test "one customer under a nickname, an old address and a typing error" {
  outcome = merged([
    Record { ..person("a", "Bob Smith", "Bob@example.com", address: "9 Oak Rd"), source: "shop" },
    person("b", "Robert Smith", "bob@example.com", address: "12 Elm St"),
    person("c", "Anna Smith", address: "12 Elm St"),
    person("d", "Robert Smiht", phone: "217-555-0134", address: "12 Elm Street"),
  ])

  expect summary(outcome) == "a b d | c"
  group = outcome.groups[0]
  expect group.contact.email?.record == "b" and group.contact.phone?.record == "d"
  expect group.matches.map(m => "{m.left}{m.right} {m.score}") == ["ab 125", "bd 75"]
  expect group.matches[1].evidence == [
    Evidence {
      field: :name,
      agreement: :typo,
      points: 40,
      left: "robert smith",
      right: "robert smiht",
    },
    Evidence {
      field: :address,
      agreement: :same,
      points: 35,
      left: "12 elm street",
      right: "12 elm street",
    },
  ]
}

const chain = [
  person("a", "Robert Smith", phone: "217-555-0134"),
  person("b", "Robert Smith", "bob@example.com", "217-555-0134"),
  person("c", "Robert Smith", "bob@example.com", address: "12 Elm St"),
  person("d", "Bob Smith", address: "12 Elm St"),
]

test "a known-different pair breaks a chain at its weakest link" {
  expect summary(merged(chain)) == "a b c d"
  expect summary(merged(chain, [Pair { left: "d", right: "a" }])) == "a b c | d"
  expect summary(merged(chain, [Pair { left: "b", right: "c" }])) == "a b | c d"
}

const family = [
  person("a", "Robert Smith", "smiths@example.com"),
  person("b", "R. Smith", "smiths@example.com"),
  person("c", "Rachel Smith", "smiths@example.com"),
]

test "a vague record doesn't tie two people together" {
  expect summary(merged(family)) == "a b | c"
  expect summary(merged(family.reversed())) == "c | b a"
}

test "a shared address merges nobody" {
  names = ["Robert Smith", "Anna Smith", "Roberta Smith", "R. Smith", "Smith", "Resident", "", ""]
  records = List.filled_by(names.size, at => person("{at}", names[at], address: "12 Elm St"))
  expect merged(records).groups.size == names.size
}

test "a weak match is returned for review, once for two groups" {
  outcome = merged([
    person("a", "Robert Smith", address: "12 Elm St"),
    person("b", "Bob Smith", address: "12 Elm St"),
    person("c", "R. Smith", address: "12 Elm St"),
  ])

  expect summary(outcome) == "a b | c"
  expect doubted(outcome) == [("a c", :too_weak)]
  expect outcome.doubts[0].pair.evidence.map(item => item.agreement) == [:partial, :same]
}

test "a match that was held back names the records that stopped it" {
  expect doubted(merged(family)) == [("b c", :contradicted(Pair { left: "a", right: "c" }))]
  expect doubted(merged(chain, [Pair { left: "d", right: "a" }]))
    == [("c d", :known_different(Pair { left: "a", right: "d" }))]
}

test "a doubtful pair that contradicts itself is named as its own reason" {
  outcome = merged([
    person("a", "Robert Smith", phone: "217-555-0134"),
    person("b", "Bob Smith", "smiths@example.com", "217-555-0134"),
    person("c", "Anna Smith", "smiths@example.com"),
  ])

  expect summary(outcome) == "a b | c"
  expect doubted(outcome) == [("b c", :contradicted(Pair { left: "b", right: "c" }))]
}

test "a pair that's known to be different isn't asked about again" {
  expect merged(chain, [Pair { left: "c", right: "b" }]).doubts.is_empty()

  twins = [
    person("a", "Mario Rossi", address: "1 Via Po"),
    person("b", "Maria Rossi", address: "1 Via Po"),
  ]
  pair = Pair { left: "a", right: "b" }
  expect doubted(merged(twins)) == [("a b", :contradicted(pair))]
  expect merged(twins, [pair]).doubts.is_empty()
}

test "full-width punctuation means what it does in ASCII" {
  expect fate_by(:name, "Robert ＆ Mary Smith", "Robert Smith") == partial_name
  expect fate(
    person("a", "山田太郎", phone: "＋８１ ３ ５５５０ １２３４"),
    person("b", "山田太郎", phone: "+81 3 5550 1234"),
  ) == one_by_phone
}

// An index of birth dates would find this pair, but would compare everyone who was born on one day.
test "limit: a doubtful pair is missed if only its birth date is spelled alike" {
  a = Record { ..person("a", "Robret Smith", address: "Dayton"), birth_date: "1980-03-14" }
  b = Record { ..person("b", "Robert Smiht", address: "Dayton, OH"), birth_date: "1980-03-14" }
  expect scoring.compare(Profile.of(a, 1), Profile.of(b, 1)).verdict() == :too_weak
  expect fate(a, b) == "apart"
}
