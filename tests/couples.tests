// A couple's record: how it compares with each partner's, and that it never ties them together.

import random
import ../src/input { Pair, Record }
import ../src/samples { Drawn, pairs_in, pairs_of }
import ./helpers {
  doubted, fate, fate_by, home, matched, merged, one_person, partial_name, person, robert, smiths,
  summary, told,
}

test "a couple and one of its partners are left for review" {
  expect fate_by(:name, "Mr. and Mrs. Robert Smith", each("Bob Smith", "Robert Smith"))
    == partial_name
  expect fate_by(:name, "Robert & Mary Smith", "Mary Smith") == partial_name
  expect fate_by(:name, "Mr & Mrs Smith", "Anna Smith") == partial_name
  expect fate_by(:name, "Robert & Mary Smith", "Anna Smith") == "apart"
}

test "a couple with a slash or a plus isn't merged with one partner" {
  couple = person("a", each("Robert/Mary Smith", "Robert + Mary Smith"), address: home)
  for partner in ["Robert Smith", "Mary Smith"] {
    expect fate(couple, person("b", partner, address: home)) == partial_name
  }

  expect fate(couple, person("b", "Robert & Mary Smith", address: home)) == one_person
}

test "a couple with commas in a partner's name is partial against that partner" {
  couple = each("Robert Smith, Jr. & Mary Smith", "Smith, Robert & Jones, Mary")
  expect fate_by(:name, couple, "Robert Smith Jr") == partial_name
}

expect fate_by(:name, "Smith, Robert Mr & Mrs", "Robert Smith") == partial_name

test "a couple's record joins only one of its partners" {
  outcome = merged([
    person("a", "Mary Smith", "smiths@example.com"),
    person("b", "Robert & Mary Smith", "smiths@example.com"),
    person("c", "Robert Smith", "smiths@example.com"),
  ])

  expect summary(outcome) == "a b | c" and outcome.groups[0].matches[0].score == 105
  expect doubted(outcome) == [("b c", :contradicted(Pair { left: "a", right: "c" }))]
  expect outcome.doubts[0].pair.score == 105
}

test "a couple's records do join two records with the very same full name" {
  outcome = merged([
    person("a", "Robert Smith", "one@example.com"),
    person("b", "Robert & Mary Smith", "one@example.com", address: home),
    person("c", "Robert & Mary Smith", "other@example.com", address: home),
    person("d", each("Robert Smith", "Smith, Robert"), "other@example.com"),
  ])

  expect summary(outcome) == "a b c d"
}

test "a couple's records don't join partners who have one initial" {
  outcome = merged([
    person("a", "R. Smith", "one@example.com"),
    person("b", "Robert & Rachel Smith", "one@example.com", address: home),
    person("c", "Robert & Rachel Smith", "other@example.com", address: home),
    person("d", "R. Smith", "other@example.com"),
  ])

  expect summary(outcome) == "a b | c d" and doubted(outcome) == [("b c", :too_weak)]
}

test "a couple with a comma before its and doesn't bring its partners together" {
  couple = "Robert Smith, Jr., and Mary Smith"
  outcome = merged([
    person("a", "Mr Smith", "one@example.com"),
    person("b", couple, "one@example.com", address: home),
    person("c", couple, "other@example.com", address: home),
    person("d", "", "other@example.com"),
  ])

  expect summary(outcome) == "a b c | d"
}

// The partners of most of these have names that don't contradict each other.
table Couple | joint: Str                  | one: Str       | other: Str {
  distinct   | "Robert & Mary Smith"       | "Robert Smith" | "Mary Smith"
  titled     | "Robert & Mary Smith"       | "Robert Smith" | "Mrs Smith"
  nameless   | "Robert & Mary Smith"       | "Robert Smith" | ""
  husband    | "Mr. and Mrs. Robert Smith" | "Robert Smith" | "Mrs. Robert Smith"
  close      | "Mario & Marco Rossi"       | "Mario Rossi"  | "Marco Rossi"
  nicknames  | "Kate and Kathy Lee"        | "Kate Lee"     | "Kathy Lee"
  namesakes  | "Mary Smith and Mary Jones" | "Mary Smith"   | "Mary Jones"
}

// The partners share nothing, but the couple's records have both of their e-mail addresses.
test "a couple's records never bring its partners together" (couple: Couple, seed: u64) {
  var ids = ["a", "b", "c", "d", "e", "f"], rng = random.new(seed)
  rng.shuffle(edit ids)

  (one, other) = (ids[0], ids[1])
  outcome = merged([
    person(one, couple.one, "one@example.com"),
    person(other, couple.other, "other@example.com"),
    person(ids[2], couple.joint, "one@example.com", address: home),
    person(ids[3], couple.joint, "other@example.com", address: home),
    person(ids[4], "", "one@example.com"),
    person(ids[5], "", "other@example.com"),
  ])

  expect not outcome.groups.any(group => group.members.has(one) and group.members.has(other))
  expect outcome.groups.size == 2 and outcome.doubts.size == 1
}

// Many of these are close enough that they don't contradict each other.
table Given | text: Str {
  robert    | "Robert"
  roberta   | "Roberta"
  mary      | "Mary"
  mario     | "Mario"
  marco     | "Marco"
  kate      | "Kate"
  kathy     | "Kathy"
  sam       | "Sam"
  samuel    | "Samuel"
}

// In these, 1 and 2 stand for the partners' given names, and * for the family name of the second.
table JointName | pattern: Str {
  plain         | "1 & 2 *"
  spelled_out   | "1 and 2 *"
  with_slash    | "1/2 *"
  with_plus     | "1 + 2 *"
  family_first  | "*, 1 & 2"
  whole_names   | "1 Smith and 2 *"
  titled        | "Mr 1 & Mrs 2 *"
  titles        | "Mr. and Mrs. 1 Smith"
  only_titles   | "Mr & Mrs Smith"
  only_given    | "1 & 2"
  with_commas   | "1 Smith, Jr., and 2 *"
  both_reversed | "Smith, 1 & *, 2"
  one_title     | "Dr. and 2 *"
}

type OwnName = full | family_first | titled | title_only | initial | given_only | stand_in | blank

// Whose e-mail address, phone or address a record has.
type Owner = nobody | one | other | both

type Writer = one(OwnName) | other(OwnName) | couple(JointName)
data Entered { writer: Writer, email: Owner, phone: Owner, address: Owner, has_birth_date: Bool }

fn own_name(style: OwnName, title: Str, given: Str, surname: Str) -> Text {
  match style {
    :full => "{given} {surname}"
    :family_first => "{surname}, {given}"
    :titled => "{title} {given} {surname}"
    :title_only => "{title} {surname}"
    :initial => "{given[..1]}. {surname}"
    :given_only => given
    :stand_in => "The Resident"
    :blank => ""
  }
}

// A partner's record may have what they share, but never what's the other's alone.
table owner_for(writer: Writer, drawn: Owner) -> Owner {
  :one(_)   | :other => :one
  :other(_) | :one   => :other
  _         | _      => drawn
}

fn Entered.record(self, id: Str, first: Given, second: Given, surname: Str) -> Record {
  name = match @writer {
    :one(style) => own_name(style, "Mr", first.text, "Smith")
    :other(style) => own_name(style, "Mrs", second.text, surname)
    :couple(joint) =>
      joint.pattern.replace("1", first.text).replace("2", second.text).replace("*", surname)
  }

  (email, phone) = (owner_for(@writer, @email), owner_for(@writer, @phone))
  address = owner_for(@writer, @address)

  // If both partners gave one e-mail address, that would merge them with no help from the couple.
  has_email = email != :nobody and (email != :both or @writer is not :other(_))
  Record {
    ..person(id, name),
    email: if has_email { "{email}@example.com" } else { "" },
    phone: if phone == :nobody { "" } else { "217-555-013{Int(phone)}" },
    address: if address == :nobody { "" } else { "{Int(address)} Elm St" },
    birth_date: if @has_birth_date { "1980-03-14" } else { "" },
  }
}

test "no records of a couple, in any arrangement, bring its partners together" (
  first: Given,
  second: Given,
  has_two_surnames: Bool,
  entered: [Entered; 10],
) {
  surname = if has_two_surnames or first == second { "Jones" } else { "Smith" }
  records = List.filled_by(entered.size, at => entered[at].record("{at}", first, second, surname))
  for group in merged(records).groups {
    writers = group.members.map(id => entered[id.to_int() else panic("an id is a position")].writer)
    expect not (writers.any(w => w is :one(_)) and writers.any(w => w is :other(_)))
  }
}

test "a couple's record that's confirmed with one partner doesn't bring in the other" {
  expect told(merged(smiths, confirmed: pairs_in("ab")))
    == "a b | c; ab 60 confirmed; doubt bc 60 contradicted by ac"

  // These two names don't contradict, so only the rule on couples keeps them apart.
  records = [
    person("a", "Mrs Smith"),
    person("b", "Robert & Mary Smith", "smiths@example.com"),
    person("c", "Robert Smith", "smiths@example.com"),
  ]

  expect matched(merged(records)) == ["bc 105"]
  expect told(merged(records, confirmed: pairs_in("ab")))
    == "a b | c; ab 25 confirmed; doubt bc 105 too weak"
}

test "a couple's record that's confirmed with each partner gets both of them a warning" {
  expect told(merged(smiths, confirmed: pairs_in("ab bc")))
    == "a b c; ab 60 confirmed; bc 60 confirmed; a name overruled; c name overruled"
}

test "a couple's records that are confirmed with one partner's never bring in the other" (
  first: Given,
  second: Given,
  entered: [Entered; 10],
  same: [(Drawn, Drawn); 4],
) {
  surname = if first == second { "Jones" } else { "Smith" }
  records = List.filled_by(entered.size, at => entered[at].record("r{at}", first, second, surname))
  writer_of = Map.of_pairs(List.filled_by(records.size, at => (records[at].id, entered[at].writer)))
  confirmed = pairs_of(same).filter(pair => {
    writer_of[pair.left] is not :other(_) and writer_of[pair.right] is not :other(_)
  })

  for group in merged(records, confirmed: confirmed).groups {
    writers = group.members.map(id => writer_of[id])
    expect not (writers.any(w => w is :one(_)) and writers.any(w => w is :other(_)))
  }
}

test "limit: a couple doesn't match a partner that it leaves out, or itself in another order" {
  expect fate_by(:name, "Mr & Mrs Robert Smith", "Mary Smith") == "apart"
  expect fate_by(:name, "Robert & Mary Smith", "Mary & Robert Smith") == "apart"
}

test "limit: a slash marks no couple after an initial, but does between two degrees" {
  expect fate_by(:name, "Robert J./Mary Smith", "Robert Smith") == one_person
  expect fate_by(:name, "Robert Smith, MD/PhD", "Robert Smith") == partial_name
}
