test "e-mail addresses" {
  typed = each(" Bob@Example.COM ", "mailto:bob@example.com", "Bob Smith <bob@example.com>")
  expect normalize_email(typed) == "bob@example.com"
  expect normalize_email("bob.s+news@example.com") == "bob.s+news@example.com"
}

test "what isn't one e-mail address is unreadable" {
  typed = each("bob", "@example.com", "bob@example", "bob@.com", "b ob@a.com", "a@b.com;c@d.com")
  expect normalize_email(typed) is none
}

test "an e-mail address may have a typo, but not in a digit" {
  expect compare_emails("bob@gmail.com", "bob@gmial.com") == :typo
  expect compare_emails("bob1@gmail.com", "bob2@gmail.com") == :different
}

test "a phone number at home is the same with and without its country" {
  american = each("(217) 555-0134", "1-217-555-0134", "+1 217 555 0134", "001 217 555 0134")
  expect normalize_phone(american, 1) == "2175550134"
}

test "a trunk prefix is dropped" {
  british = each("020 7946 0958", "+44 20 7946 0958", "+44 (0)20 7946 0958", "+44 020 7946 0958")
  expect normalize_phone(british, 44) == "2079460958"
}

test "other countries and extensions stay apart" {
  expect normalize_phone("+44 20 7946 0958", each(1, none)) == "+442079460958"
  expect normalize_phone(each("217-555-0134 ext. 12", "2175550134 #12"), 1) == "2175550134x12"
}

test "dots, an extension or a note don't make a phone a damaged one" {
  for note in ["", " (Exxon)", " TJ Maxx", " *", " **DO NOT CALL**"] {
    expect normalize_phone("{each("217.555.0134", "217555.0134")}{note}", 1) == "2175550134"
  }

  expect normalize_phone(each("2175550134 X 0", "2175550134 ext.0", "2175550134 ##0"), 1)
    == "2175550134x0"
}

expect normalize_email("*Bob* <bob@example.com>") == "bob@example.com"
expect normalize_phone(each("555-01", "call me", "000-000-0000"), none) is none

fn addresses(a: Str, b: Str) -> Agreement {
  first = normalize_address(a) else panic("the tests' addresses are readable")
  second = normalize_address(b) else panic("the tests' addresses are readable")
  expect compare_addresses(first, second) == compare_addresses(second, first)
  compare_addresses(first, second)
}

test "postal addresses" {
  expect normalize_address("12 N. Elm St., Apt #4") == "12 north elm street unit 4"
  expect normalize_address("1 Post Office Rd, P.O. Box 2") == "1 post office road po box 2"
  expect normalize_address("--") is none
  expect addresses("12 Elm St #4", "12 ELM STREET, Apartment 4") == :same
  expect addresses("12 Maple St", each("12 Mapel St", "12 Maple Stret")) == :typo
  expect addresses("12 Elm St", "12 Elm St, Springfield") == :partial
}

test "neighbors have different addresses" {
  expect addresses("12 Elm St", each("21 Elm St", "12 Elm Rd", "12 Elk St")) == :different
  expect addresses("12 Elm St #4", "12 Elm St #41") == :different
  expect addresses("1204A Elm St", "1204B Elm St") == :different
}

test "a town or a postcode isn't a home" {
  expect addresses("London", each("London", "Lodnon")) == :partial
  expect addresses("62704", "62704") == :partial
  expect addresses("Box 62704", "Boxx 62704") == :partial
}

expect compare_addresses("\n62704", "62704") == :partial

fn born(text: Str) -> time.Date? { time.Date.parse(text) }

test "birth dates" {
  expect normalize_birth_date(each("1980-03-04", "1980/3/4", " 1980.03.04")) == born("1980-03-04")
  expect normalize_birth_date(each("1980-03-04T00:00:00Z", "1980-03-04 00:00"))
    == born("1980-03-04")
  expect normalize_birth_date("03/04/1980") == born("1980-03-04")
  expect normalize_birth_date(each("80-03-04", "1981-02-29", "1980")) is none
}

test "a birth date may have a wrong digit, or its day and month swapped" {
  others = ["1980-04-03", "1980-03-05", "1908-03-04", "1952-11-20"].filter_map(text => born(text))
  expect born("1980-03-04") is some(date)
    and others.map(other => compare_birth_dates(date, other)) == [:typo, :typo, :typo, :different]
}

test "any text can be normalized and compared" (a: Text, b: Text, home: CallingCode?) {
  if normalize_address(a) is some(first) and normalize_address(b) is some(second) {
    expect compare_addresses(first, second) == compare_addresses(second, first)
  }

  if normalize_phone(a, home) is some(phone) { expect not phone.is_empty() }
  if normalize_email("{a}@{b}.com") is some(email) { expect email.count("@") == 1 }
}

test "a birth date is left as it is once it's normalized" (date: time.Date) {
  expect normalize_birth_date(date.text()) == date
  expect compare_birth_dates(date, date) == :same
}

table BoxName | text: Str {
  plain       | "PO Box"
  dotted      | "P.O. Box"
  spaced      | "P O Box"
  both        | "p. o. box"
  run_on      | "P.O.Box"
  spelled_out | "POST OFFICE BOX"
}

test "two boxes are the same exactly if their numbers are" (
  a: BoxName,
  b: BoxName,
  n: u32,
  m: u32,
) {
  for (before, after) in [("", ""), ("", ", Dayton, OH 45402"), ("Acme Ltd, ", ", Leeds LS1 4AB")] {
    first = "{before}{a.text} {n}{after}"
    expect addresses(first, "{before}{b.text} {n}{after}") == :same
    if n != m {
      expect addresses(first, "{before}{b.text} {m}{after}") == :different
    }
  }
}

// Lists all that's left of an address when any of its words are dropped.
fn remnants(address: Str) -> List<Text> {
  var found: List<Text> = [""]
  for word in address.words() { found.append(found.map(start => "{start} {word}")) }
  found.map(remnant => "{remnant.trim()}")
}

fn is_shortened(address: Str, whole: Str) -> Bool {
  has_digit = not words.digits(address).is_empty()
  whole.starts_with("{address} ") or (has_digit and remnants(whole).has(address))
}

test "two addresses are partial exactly if one is the other shortened, for all of up to four words" {
  vocabulary: List<Text> = ["1", "12", "elm", "oak"]
  var all = copy vocabulary, longest = copy vocabulary
  for _ in 2..=4 {
    longest = longest.flat_map(start => vocabulary.map(word => "{start} {word}"))
    all.extend(longest)
  }

  for at, a in all {
    for b in all[..at] {
      is_partial = is_shortened(a, b) or is_shortened(b, a)
      expect addresses(a, b) == if is_partial { :partial } else { :different }
    }
  }
}

// Puts each spelling of each thing at the * in `pattern`, and compares every two such addresses.
fn expect_same_only_if_one_thing(pattern: Str, things: [(Text, Text)]) {
  written = things.map(((short, long)) => {
    ["{short}", "{short.lower_ascii()}.", "{long}", "{long.upper_ascii()}."].map(
      spelling => pattern.replace("*", spelling)
    )
  })

  for at, ones in written {
    for other_at, others in written[at..] {
      for one in ones {
        expected: Agreement = if other_at == 0 { :same } else { :different }
        for other in others { expect addresses(one, other) == expected }
      }
    }
  }
}

const street_words: List<(Text, Text)> = [
  ("Pkwy", "Parkway"),
  ("Cir", "Circle"),
  ("Ter", "Terrace"),
  ("Trl", "Trail"),
  ("Ct", "Court"),
]

const directions: List<(Text, Text)> = [
  ("NE", "Northeast"),
  ("NW", "Northwest"),
  ("SE", "Southeast"),
  ("SW", "Southwest"),
  ("N", "North"),
  ("S", "South"),
  ("E", "East"),
  ("W", "West"),
]

test "two street words or directions are the same exactly if they mean the same" {
  pattern = each("12 Elm *", "12 * Elm St", "12 Elm * 45402", "12 Elm *, Dayton, OH 45402")
  expect_same_only_if_one_thing(pattern, street_words + directions)
}

test "a typo may be in either spelling of a street word" {
  expect addresses(each("12 Elm Ter", "12 Elm Terrace"), each("12 Elm Terr", "12 Elm Terace"))
    == :typo
}

const numbered_streets: List<(Text, Text)> = [
  ("1st", "First"),
  ("2nd", "Second"),
  ("3rd", "Third"),
  ("4th", "Fourth"),
  ("5th", "Fifth"),
  ("6th", "Sixth"),
  ("7th", "Seventh"),
  ("8th", "Eighth"),
  ("9th", "Ninth"),
  ("10th", "Tenth"),
  ("11th", "Eleventh"),
  ("12th", "Twelfth"),
  ("13th", "Thirteenth"),
  ("14th", "Fourteenth"),
  ("15th", "Fifteenth"),
  ("16th", "Sixteenth"),
  ("17th", "Seventeenth"),
  ("18th", "Eighteenth"),
  ("19th", "Nineteenth"),
  ("20th", "Twentieth"),
]

test "two numbered streets are the same exactly if their numbers are" {
  pattern = each("1 * St", "1600 W *, Dayton, OH 45402", "12 Elm St B2, * Floor, OH 454021234")
  expect_same_only_if_one_thing(pattern, numbered_streets)
}

test "a street's number doesn't run into another number" {
  expect addresses("1 First St", each("11st St", "11 1st St", "1 11th St")) == :different
  expect addresses("12 Twenty-First St", each("12 20th St", "12 Twenty-Second St")) == :different
}

test "a typo or a missing part may be in either spelling of a numbered street" {
  home = each("12 5th Ave", "12 Fifth Ave")
  expect addresses(home, "12 Fifht Ave") == :typo
  expect addresses(home, each("5th Ave", "Fifth Ave", "12 Fifth Ave, Dayton")) == :partial
}

const us_states: List<(Text, Text)> = [
  ("AK", "Alaska"),
  ("AL", "Alabama"),
  ("AR", "Arkansas"),
  ("AZ", "Arizona"),
  ("CA", "California"),
  ("CO", "Colorado"),
  ("CT", "Connecticut"),
  ("DC", "District of Columbia"),
  ("DE", "Delaware"),
  ("FL", "Florida"),
  ("GA", "Georgia"),
  ("HI", "Hawaii"),
  ("IA", "Iowa"),
  ("ID", "Idaho"),
  ("IL", "Illinois"),
  ("IN", "Indiana"),
  ("KS", "Kansas"),
  ("KY", "Kentucky"),
  ("LA", "Louisiana"),
  ("MA", "Massachusetts"),
  ("MD", "Maryland"),
  ("ME", "Maine"),
  ("MI", "Michigan"),
  ("MN", "Minnesota"),
  ("MO", "Missouri"),
  ("MS", "Mississippi"),
  ("MT", "Montana"),
  ("NC", "North Carolina"),
  ("ND", "North Dakota"),
  ("NE", "Nebraska"),
  ("NH", "New Hampshire"),
  ("NJ", "New Jersey"),
  ("NM", "New Mexico"),
  ("NV", "Nevada"),
  ("NY", "New York"),
  ("OH", "Ohio"),
  ("OK", "Oklahoma"),
  ("OR", "Oregon"),
  ("PA", "Pennsylvania"),
  ("RI", "Rhode Island"),
  ("SC", "South Carolina"),
  ("SD", "South Dakota"),
  ("TN", "Tennessee"),
  ("TX", "Texas"),
  ("UT", "Utah"),
  ("VA", "Virginia"),
  ("VT", "Vermont"),
  ("WA", "Washington"),
  ("WI", "Wisconsin"),
  ("WV", "West Virginia"),
  ("WY", "Wyoming"),
]

expect us_states.size == 51

test "two states are the same exactly if their codes are" {
  pattern = each(
    "12 Elm St, Dayton, * 45402",
    "12 Elm St Dayton * 45402-1234 USA",
    "12 Elm St West, *, 454021234",
  )

  expect_same_only_if_one_thing(pattern, us_states)
}

test "a typo or a missing part may be in either spelling of a state" {
  (code, name) = each(us_states)
  for state in [code, name] {
    home = "12 5th St, Dayton, {state} 45402"
    expect addresses(home, "12 5th St, Dayton, {name}x 45402") == :typo
    for written in [code, name] {
      expect addresses(home, "12 5th St, Daytno, {written} 45402") == :typo
      for part in ["12 5th St, Dayton, *", "5th St, *", "12 5th St, * 45402", "Dayton, * 45402"] {
        expect addresses(home, part.replace("*", written)) == :partial
      }
    }
  }
}

test "a state's name is only its code just before a ZIP code" {
  pattern =
    each("12 * St, Dayton 45402", "12 Elm St, *", "12 Elm St, * 4540", "12 Elm St, * 454021")
  expect addresses(pattern.replace("*", "Ohio"), pattern.replace("*", "OH")) == :different
}

test "a town or a street that has a state's name may come just before the ZIP code" {
  expect addresses("12 Elm St, Washington 20001", "12 Elm St, Washington, DC 20001") == :partial
  expect addresses("12 Elm St, New York 10118", "12 Elm St, New York, NY 10118") == :partial
  expect addresses("12 Washington 45402", "12 Washington St 45402") == :partial
}

test "a state's direction may be abbreviated" {
  expect addresses("12 Elm St, W. Virginia 25301", "12 Elm St, WV 25301") == :same
  expect addresses("12 Elm St, N. Dakota 58102", "12 Elm St, ND 58102") == :same
}

test "a street's West doesn't turn Virginia into West Virginia" {
  virginia = "12 Elm St {each("W", "West")}, {each("VA", "Virginia")} 24001"
  expect addresses(virginia, "12 Elm St, {each("WV", "West Virginia")} 24001") == :different
}

expect addresses("12 Elm St, Wset Virginia 25301", "12 Elm St, {each("WV", "West Virginia")} 25301")
  == :typo

test "CT and NE keep their other meanings before a ZIP code" {
  (short, long) = each(("Ct", "Court"), ("NE", "Northeast"))
  home = "12 Elm {each(short, long)} 45402"
  expect addresses(home, "12 Elm {long}x 45402") == :typo
  expect addresses(home, each("12 Elm {long}", "12 Elm {short}, Dayton, Ohio 45402")) == :partial
}

expect normalize_address("12 Elm Ct NE, Hartford, Connecticut 06103")
  == "12 elm court northeast hartford ct 06103"
