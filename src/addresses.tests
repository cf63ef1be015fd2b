fn agreement_of(a: Str, b: Str) -> Agreement {
  first = normalize(a) else panic("the tests' addresses are readable")
  second = normalize(b) else panic("the tests' addresses are readable")
  expect compare(first, second) == compare(second, first)
  compare(first, second)
}

test "postal addresses" {
  expect normalize("12 N. Elm St., Apt #4") == "12 north elm street unit 4"
  expect normalize("1 Post Office Rd, P.O. Box 2") == "1 post office road po box 2"
  expect normalize("--") is none
  expect agreement_of("12 Elm St #4", "12 ELM STREET, Apartment 4") == :same
  expect agreement_of("12 Maple St", each("12 Mapel St", "12 Maple Stret")) == :typo
  expect agreement_of("12 Elm St", "12 Elm St, Springfield") == :partial
}

test "neighbors have different addresses" {
  expect agreement_of("12 Elm St", each("21 Elm St", "12 Elm Rd", "12 Elk St")) == :different
  expect agreement_of("12 Elm St #4", "12 Elm St #41") == :different
  expect agreement_of("1204A Elm St", "1204B Elm St") == :different
}

test "a town or a postcode isn't a home" {
  expect agreement_of("London", each("London", "Lodnon")) == :partial
  expect agreement_of("62704", "62704") == :partial
  expect agreement_of("Box 62704", "Boxx 62704") == :partial
}

expect compare("\n62704", "62704") == :partial

test "any two texts compare alike both ways round" (a: Text, b: Text) {
  if normalize(a) is some(first) and normalize(b) is some(second) {
    expect compare(first, second) == compare(second, first)
  }
}

table BoxName | text: Str {
  plain       | "PO Box"
  dotted      | "P.O. Box"
  spaced      | "P O Box"
  both        | "p. o. box"
  run_on      | "P.O.Box"
  spelled_out | "POST OFFICE BOX"
}

test "two boxes are the same exactly if their numbers are" (
  a: BoxName,
  b: BoxName,
  n: u32,
  m: u32,
) {
  for (before, after) in [("", ""), ("", ", Dayton, OH 45402"), ("Acme Ltd, ", ", Leeds LS1 4AB")] {
    first = "{before}{a.text} {n}{after}"
    expect agreement_of(first, "{before}{b.text} {n}{after}") == :same
    if n != m {
      expect agreement_of(first, "{before}{b.text} {m}{after}") == :different
    }
  }
}

// Lists all that's left of an address when any of its words are dropped.
fn remnants(address: Str) -> List<Text> {
  var found: List<Text> = [""]
  for word in address.words() { found.append(found.map(start => "{start} {word}")) }
  found.map(remnant => "{remnant.trim()}")
}

fn is_shortened(address: Str, whole: Str) -> Bool {
  has_digit = not words.digits(address).is_empty()
  whole.starts_with("{address} ") or (has_digit and remnants(whole).has(address))
}

test "two addresses are partial exactly if one is the other shortened, for all of up to four words" {
  vocabulary: List<Text> = ["1", "12", "elm", "oak"]
  var all = copy vocabulary, longest = copy vocabulary
  for _ in 2..=4 {
    longest = longest.flat_map(start => vocabulary.map(word => "{start} {word}"))
    all.extend(longest)
  }

  for at, a in all {
    for b in all[..at] {
      is_partial = is_shortened(a, b) or is_shortened(b, a)
      expect agreement_of(a, b) == if is_partial { :partial } else { :different }
    }
  }
}

// Puts each spelling of each thing at the * in `pattern`, and compares every two such addresses.
fn expect_same_only_if_one_thing(pattern: Str, things: [(Text, Text)]) {
  written = things.map(((short, long)) => {
    ["{short}", "{short.lower_ascii()}.", "{long}", "{long.upper_ascii()}."].map(
      spelling => pattern.replace("*", spelling)
    )
  })

  for at, ones in written {
    for other_at, others in written[at..] {
      for one in ones {
        expected: Agreement = if other_at == 0 { :same } else { :different }
        for other in others { expect agreement_of(one, other) == expected }
      }
    }
  }
}

const street_words: List<(Text, Text)> = [
  ("Pkwy", "Parkway"),
  ("Cir", "Circle"),
  ("Ter", "Terrace"),
  ("Trl", "Trail"),
  ("Ct", "Court"),
]

const directions: List<(Text, Text)> = [
  ("NE", "Northeast"),
  ("NW", "Northwest"),
  ("SE", "Southeast"),
  ("SW", "Southwest"),
  ("N", "North"),
  ("S", "South"),
  ("E", "East"),
  ("W", "West"),
]

test "two street words or directions are the same exactly if they mean the same" {
  pattern = each("12 Elm *", "12 * Elm St", "12 Elm * 45402", "12 Elm *, Dayton, OH 45402")
  expect_same_only_if_one_thing(pattern, street_words + directions)
}

test "a typo may be in either spelling of a street word" {
  expect agreement_of(each("12 Elm Ter", "12 Elm Terrace"), each("12 Elm Terr", "12 Elm Terace"))
    == :typo
}

const numbered_streets: List<(Text, Text)> = [
  ("1st", "First"),
  ("2nd", "Second"),
  ("3rd", "Third"),
  ("4th", "Fourth"),
  ("5th", "Fifth"),
  ("6th", "Sixth"),
  ("7th", "Seventh"),
  ("8th", "Eighth"),
  ("9th", "Ninth"),
  ("10th", "Tenth"),
  ("11th", "Eleventh"),
  ("12th", "Twelfth"),
  ("13th", "Thirteenth"),
  ("14th", "Fourteenth"),
  ("15th", "Fifteenth"),
  ("16th", "Sixteenth"),
  ("17th", "Seventeenth"),
  ("18th", "Eighteenth"),
  ("19th", "Nineteenth"),
  ("20th", "Twentieth"),
]

test "two numbered streets are the same exactly if their numbers are" {
  pattern = each("1 * St", "1600 W *, Dayton, OH 45402", "12 Elm St B2, * Floor, OH 454021234")
  expect_same_only_if_one_thing(pattern, numbered_streets)
}

test "a street's number doesn't run into another number" {
  expect agreement_of("1 First St", each("11st St", "11 1st St", "1 11th St")) == :different
  expect agreement_of("12 Twenty-First St", each("12 20th St", "12 Twenty-Second St")) == :different
}

test "a typo or a missing part may be in either spelling of a numbered street" {
  home = each("12 5th Ave", "12 Fifth Ave")
  expect agreement_of(home, "12 Fifht Ave") == :typo
  expect agreement_of(home, each("5th Ave", "Fifth Ave", "12 Fifth Ave, Dayton")) == :partial
}

const us_states: List<(Text, Text)> = [
  ("AK", "Alaska"),
  ("AL", "Alabama"),
  ("AR", "Arkansas"),
  ("AZ", "Arizona"),
  ("CA", "California"),
  ("CO", "Colorado"),
  ("CT", "Connecticut"),
  ("DC", "District of Columbia"),
  ("DE", "Delaware"),
  ("FL", "Florida"),
  ("GA", "Georgia"),
  ("HI", "Hawaii"),
  ("IA", "Iowa"),
  ("ID", "Idaho"),
  ("IL", "Illinois"),
  ("IN", "Indiana"),
  ("KS", "Kansas"),
  ("KY", "Kentucky"),
  ("LA", "Louisiana"),
  ("MA", "Massachusetts"),
  ("MD", "Maryland"),
  ("ME", "Maine"),
  ("MI", "Michigan"),
  ("MN", "Minnesota"),
  ("MO", "Missouri"),
  ("MS", "Mississippi"),
  ("MT", "Montana"),
  ("NC", "North Carolina"),
  ("ND", "North Dakota"),
  ("NE", "Nebraska"),
  ("NH", "New Hampshire"),
  ("NJ", "New Jersey"),
  ("NM", "New Mexico"),
  ("NV", "Nevada"),
  ("NY", "New York"),
  ("OH", "Ohio"),
  ("OK", "Oklahoma"),
  ("OR", "Oregon"),
  ("PA", "Pennsylvania"),
  ("RI", "Rhode Island"),
  ("SC", "South Carolina"),
  ("SD", "South Dakota"),
  ("TN", "Tennessee"),
  ("TX", "Texas"),
  ("UT", "Utah"),
  ("VA", "Virginia"),
  ("VT", "Vermont"),
  ("WA", "Washington"),
  ("WI", "Wisconsin"),
  ("WV", "West Virginia"),
  ("WY", "Wyoming"),
]

expect us_states.size == 51

test "two states are the same exactly if their codes are" {
  pattern = each(
    "12 Elm St, Dayton, * 45402",
    "12 Elm St Dayton * 45402-1234 USA",
    "12 Elm St West, *, 454021234",
  )

  expect_same_only_if_one_thing(pattern, us_states)
}

test "a typo or a missing part may be in either spelling of a state" {
  (code, name) = each(us_states)
  for state in [code, name] {
    home = "12 5th St, Dayton, {state} 45402"
    expect agreement_of(home, "12 5th St, Dayton, {name}x 45402") == :typo
    for written in [code, name] {
      expect agreement_of(home, "12 5th St, Daytno, {written} 45402") == :typo
      for part in ["12 5th St, Dayton, *", "5th St, *", "12 5th St, * 45402", "Dayton, * 45402"] {
        expect agreement_of(home, part.replace("*", written)) == :partial
      }
    }
  }
}

test "a state's name is only its code just before a ZIP code" {
  pattern =
    each("12 * St, Dayton 45402", "12 Elm St, *", "12 Elm St, * 4540", "12 Elm St, * 454021")
  expect agreement_of(pattern.replace("*", "Ohio"), pattern.replace("*", "OH")) == :different
}

test "a town or a street that has a state's name may come just before the ZIP code" {
  expect agreement_of("12 Elm St, Washington 20001", "12 Elm St, Washington, DC 20001") == :partial
  expect agreement_of("12 Elm St, New York 10118", "12 Elm St, New York, NY 10118") == :partial
  expect agreement_of("12 Washington 45402", "12 Washington St 45402") == :partial
}

test "a state's direction may be abbreviated" {
  expect agreement_of("12 Elm St, W. Virginia 25301", "12 Elm St, WV 25301") == :same
  expect agreement_of("12 Elm St, N. Dakota 58102", "12 Elm St, ND 58102") == :same
}

test "a street's West doesn't turn Virginia into West Virginia" {
  virginia = "12 Elm St {each("W", "West")}, {each("VA", "Virginia")} 24001"
  expect agreement_of(virginia, "12 Elm St, {each("WV", "West Virginia")} 24001") == :different
}

expect agreement_of(
  "12 Elm St, Wset Virginia 25301",
  "12 Elm St, {each("WV", "West Virginia")} 25301",
) == :typo

test "CT and NE keep their other meanings before a ZIP code" {
  (short, long) = each(("Ct", "Court"), ("NE", "Northeast"))
  home = "12 Elm {each(short, long)} 45402"
  expect agreement_of(home, "12 Elm {long}x 45402") == :typo
  expect agreement_of(home, each("12 Elm {long}", "12 Elm {short}, Dayton, Ohio 45402")) == :partial
}

expect normalize("12 Elm Ct NE, Hartford, Connecticut 06103")
  == "12 elm court northeast hartford ct 06103"
