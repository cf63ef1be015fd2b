// Placeholders, which are no evidence: the built-in ones, and then the caller's.

import ../contacts { Outcome }
import ../src/input { Field, Placeholder, Record }
import ../src/samples { Sample }
import ./helpers {
  chosen_by, fate, fate_by, home, home_in_full, merged, one_person, person, robert, summary, told,
  values_of, warned,
}

test "values that are no evidence are reported" {
  outcome = merged(["a", "b"].map(id => person(id, "Ann Lee", "none@example.com", "12")))
  expect summary(outcome) == "a | b"
  expect warned(outcome)
    == ["a email placeholder", "a phone unreadable", "b email placeholder", "b phone unreadable"]
}

test "people with no name aren't merged by their address" {
  name = each("The Resident", "Postal Customer", "Our Neighbor", "Not Available")
  outcome = merged([
    person("a", name, "ann@example.com", address: home),
    person("b", name, "raj@example.org", address: home),
  ])

  expect summary(outcome) == "a | b" and outcome.doubts.is_empty()
  expect warned(outcome) == ["a name placeholder", "b name placeholder"]
}

test "a real name with a stand-in's word in it is still merged" {
  expect fate_by(:name, "Christopher Guest", "Christopher Guest") == one_person
  name = each("Christopher Guest", "Mr Guest")
  expect merged(["a", "b"].map(id => person(id, name, address: home))).warnings.is_empty()
}

type StandInWord = Int where 0 <= it < 20

const stand_in_words = """
  The Or Our Current Valued Postal Resident Occupant Occupier Homeowner Householder Customer
  Neighbor Neighbour Guest User Name Not Available Withheld
  """

test "no stand-in, however it's worded, merges the people at an address" (
  first: StandInWord,
  rest: [StandInWord],
) {
  vocabulary = stand_in_words.words().list()
  ending = rest.first_items(3).map(at => vocabulary[at])
  for separator in [" ", ", ", "/"] {
    name = [vocabulary[first], ending.join(" ")].join(separator)
    outcome = merged(["a", "b"].map(id => person(id, name, address: home)))
    expect summary(outcome) == "a | b" and outcome.doubts.is_empty()
    expect warned(outcome) == ["a name placeholder", "b name placeholder"]

    // A title doesn't make it somebody, but a real word does.
    expect not fate_by(:name, "Mr. {name}", "Mr. {name}").starts_with("merged")
    expect fate_by(:name, "Ann Lee {name}", "Ann Lee {name}") == one_person
  }
}

test "a placeholder with a title, or in each of a form's boxes, merges nobody" {
  name = each(
    "Mr Home Owner",
    "Ms First Last",
    "NULL NULL NULL",
    "Name Unknown",
    "Test User",
    "Test/User",
  )
  outcome = merged([
    person("a", name, "ann@example.com", address: home),
    person("b", name, "raj@example.org", address: home),
  ])

  expect summary(outcome) == "a | b"
  expect warned(outcome) == ["a name placeholder", "b name placeholder"]
}

test "a placeholder e-mail address with a label merges nobody" {
  email = each("Shop <noreply@example.com>", "mailto:none@example.com")
  expect fate(person("a", "Ann Lee", email), person("b", "Ann Jones", email))
    == "apart; a email placeholder; b email placeholder"
}

test "a placeholder with a stray mark is still a placeholder" {
  email = each("none@x.com;", "'none@x.com'", "<none@x.com")
  expect fate_by(:email, email, "bob@x.com") == "{one_person}; a email placeholder"
  expect chosen_by(:email, email, "bob@x.com") == "b"
}

test "a placeholder phone with an extension merges nobody" {
  phone = "999-999-9999 x1"
  expect fate(person("a", "Ann Lee", phone: phone), person("b", "Ann Lee", phone: phone))
    == "apart; a phone placeholder; b phone placeholder"
}

const vets_placeholders = [
  Placeholder { field: :name, text: "Pet Owner" },
  Placeholder { field: :email, text: "no@email.com" },
]

test "a name that the caller listed merges nobody" {
  records = [person("a", "Pet Owner", address: home), person("b", "Mr PET OWNER", address: home)]
  outcome = merged(records, placeholders: vets_placeholders)
  expect summary(outcome) == "a | b" and outcome.doubts.is_empty()
  expect warned(outcome) == ["a name placeholder", "b name placeholder"]
}

test "a name that the caller listed is covered with a title, but not with a Jr" {
  for (name, expected) in [
    ("Pet Owner Jr", "a b; ab 85"),
    ("Owner, Pet Mrs", "a | b; a name placeholder; b name placeholder"),
  ] {
    records = ["a", "b"].map(id => person(id, name, address: home))
    expect told(merged(records, placeholders: vets_placeholders)) == expected
  }
}

test "an e-mail address that the caller listed merges nobody" {
  records = [person("a", "Ann Lee", "no@email.com"), person("b", "Ann Jones", "NO@Email.com")]
  outcome = merged(records, placeholders: vets_placeholders)
  expect summary(outcome) == "a | b" and outcome.doubts.is_empty()
  expect warned(outcome) == ["a email placeholder", "b email placeholder"]
}

test "a mailbox that the caller listed still counts at another domain" {
  records = [person("a", "Ann Lee", "no@example.com"), person("b", "Ann Jones", "no@example.com")]
  outcome = merged(records, placeholders: vets_placeholders)
  expect summary(outcome) == "a b" and outcome.warnings.is_empty()
  expect outcome.groups[0].matches[0].score == 105
}

test "an address that the caller listed is a placeholder in every spelling" {
  (listed, address) = each(
    (home, home_in_full),
    (home_in_full, home),
    ("Fifth Avenue", "5th Ave"),
    ("5th Ave", "Fifth Avenue"),
  )

  records = ["a", "b"].map(id => robert(id, address: address))
  outcome = merged(records, placeholders: [Placeholder { field: :address, text: listed }])
  expect summary(outcome) == "a | b" and outcome.doubts.is_empty()
  expect warned(outcome) == ["a address placeholder", "b address placeholder"]
}

// Merges a Robert from the source that's trusted for phones with one from the other.
fn merged_by_phones(trusted: Str, other: Str, listed: [Text]) -> Outcome {
  merged(
    [
      Record { ..robert("a"), source: "shop", phone: trusted },
      Record { ..robert("b"), phone: other },
    ],
    placeholders: listed.map(text => Placeholder { field: :phone, text }),
  )
}

test "a damaged phone beats a trusted source's placeholder, whether it's built in or listed" {
  for outcome in [
    merged_by_phones("999-999-9999", "555-xxx-xxxx", []),
    merged_by_phones("217-555-0100", "555-xxx-xxxx", ["217-555-0100"]),
  ] {
    expect told(outcome) == "a b; ab 85; a phone placeholder; b phone unreadable"
    expect outcome.groups[0].contact.phone?.record == "b"
  }
}

test "a damaged phone is unreadable even if the caller lists it" {
  expect told(merged_by_phones("4.47912E+11", "", ["4.47912E+11"]))
    == "a b; ab 85; a phone unreadable"
}

// What a caller may list, and the drawn records' values that it covers, with a ; between them.
table Listing | field: Field | text: Str                      | covered: Str {
  name        | :name        | "SMITH, Dr. Robert"            | spellings_of_robert
  junior      | :name        | "Robert Smith, Junior"         | "Robert Smith Jr"
  couple      | :name        | "Mr Robert and Mrs Anna Smith" | "Robert & Anna Smith"
  email       | :email       | "Bob <ROBERT@example.com>"     | "robert@example.com"
  phone       | :phone       | "+1 (217) 555 0134"            | "217-555-0134"
  national    | :phone       | "2175550199"                   | "+1 217 555 0199"
  address     | :address     | "12 MAPLE STREET."             | "12 Maple St"
  birth_date  | :birth_date  | "14.03.1980"                   | "1980-03-14"
  domain      | :email       | "smiths@example.com"           | ""
  extension   | :phone       | "217-555-0134 x1"              | ""
  other_field | :address     | "Anna Smith"                   | ""
  unreadable  | :email       | "robert at home"               | ""
  blank       | :phone       | " "                            | ""
}

const spellings_of_robert =
  "Robert Smith;Robert Smith, M.D.;Mr & Mrs Robert Smith;Smith, Robert Mrs"

// Returns the field's text, or a built-in placeholder if one of the listings covers it.
fn as_built_in(record: Record, field: Field, listings: [Listing]) -> Text {
  text = record.text(field)
  is_covered = listings.any(listing => listing.covered.split(';').has(text))
  if is_covered and not text.is_empty() { "n/a" } else { text }
}

// Writes each group's members and matches, and the records that its values are from.
fn Outcome.decisions(self) -> List<Text> {
  @groups.map(group => {
    values = values_of(group.contact)
    "{group.members} {group.matches} {values.map(value => value?.record else "-")}"
  })
}

test "any records fare the same with a listed placeholder as with a built-in one" (
  drawn: [Sample; 10],
  listings: [Listing; 3],
) {
  records = samples.records(drawn)
  expected = merged(records.map(record => Record {
    ..record,
    name: as_built_in(record, :name, listings),
    email: as_built_in(record, :email, listings),
    phone: as_built_in(record, :phone, listings),
    address: as_built_in(record, :address, listings),
    birth_date: as_built_in(record, :birth_date, listings),
  }))

  entries = listings.map(listing => Placeholder { field: listing.field, text: listing.text })
  outcome = merged(records, placeholders: entries)
  expect outcome.decisions() == expected.decisions()
  expect outcome.doubts == expected.doubts and outcome.warnings == expected.warnings
}

test "limit: a stand-in with an unknown word passes for a full name" {
  for name in ["Pet Owner", "NULL Smith", "Resident and Occupant"] {
    expect fate_by(:name, name, name) == one_person
  }
}
