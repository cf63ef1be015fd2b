// Postal addresses: what's a home and what's a town, parts that are missing, and spellings.

import ../contacts { merge }
import ../src/input { Options, Record }
import ../src/samples
import ./helpers {
  Digit, Letter, fate, fate_by, fill, home, home_in_full, merged, one_person, options,
  partial_address, person, robert, summary, warned,
}

// Two records with nothing else may be copies, which take a path of their own. So this checks that
// they fare the same if each has its own e-mail address and phone.
fn namesakes_at(a: Str, b: Str) -> Text {
  found = fate_by(:address, a, b)
  expect found == fate(
    person("a", "John Smith", "js@example.com", "212-555-0101", a),
    person("b", "John Smith", "smithj@example.org", "212-555-0177", b),
  )

  found
}

test "namesakes in one postcode are left for review" {
  town =
    each("New York, NY 10001", "New York, NY 10001-1234, USA", "Leeds LS1 4AB", "Ottawa ON K1A 0B1")

  expect namesakes_at(town, town) == partial_address
}

test "a house or box number isn't taken for a postcode" {
  address = each(
    "12345 Elm St",
    "PO Box 12345",
    "PO Box #12345",
    "1 High St, Leeds LS1 4AB",
    "Hauptstraße 5, 10115 Berlin",
  )

  expect namesakes_at(address, address) == one_person
}

expect namesakes_at(home, "12 Elm St, Dayton, OH 45403") == "apart"

test "a home is the same with and without the gap in its postcode" {
  expect namesakes_at("1 High St, Leeds LS1 4AB", "1 High St, Leeds LS14AB") == one_person
  expect namesakes_at("{home}-1234", "{home}1234") == one_person
}

test "a street address beats a trusted source's town and postcode" {
  [group] = merged([
    person("a", "Robert Smith", "rs@example.com", address: "Dayton, OH 45402"),
    Record { ..person("b", "Robert Smith", "rs@example.com", address: home), source: "shop" },
  ]).groups else panic("there should be one group")

  expect group.contact.address?.text == home and group.contact.address?.record == "b"
}

// These are patterns for `fill`.
const postcode_patterns = [
  "99999", "99999-9999", "99999 9999", "999999999", "A9 9AA", "A99 9AA", "AA9 9AA", "AA99 9AA",
  "A9A 9AA", "AA9A 9AA", "A99AA", "A999AA", "AA99AA", "AA999AA", "A9A9AA", "AA9A9AA", "A9A 9A9",
  "A9A9A9",
]

test "namesakes in any postcode are only merged at a house or a box" (
  digits: [Digit; 10],
  letters: [Letter; 10],
  number: u16,
) {
  for pattern in postcode_patterns {
    code = fill(pattern, digits, letters)
    for town in ["Newtown {code}", "St. John's, NL, {code}, Canada", "D-{code} Köln"] {
      expect namesakes_at(town, town) == partial_address
      for street in ["{number} Elm St", "Hauptstraße {number}", "PO Box {number}"] {
        expect namesakes_at("{street}, {town}", "{street}, {town}") == one_person
      }
    }

    expect namesakes_at("Newtown {code}", "Newtwon {code}") == partial_address
  }
}

fn without_gap(code: Str) -> Text { code.replace(" ", "").replace("-", "") }

test "two homes are the same exactly if their postcodes are, gaps aside" (
  digits: [Digit; 10],
  letters: [Letter; 10],
  drawn: u8,
) {
  codes = postcode_patterns.map(pattern => fill(pattern, digits, letters))
  code = codes[drawn % codes.size]
  for other in codes + codes.map(spaced => without_gap(spaced)) {
    outcome = namesakes_at("1 High St, Newtown {code}, UK", "1 High St, Newtown {other}, UK")
    expect (outcome == one_person) == (without_gap(code) == without_gap(other))
  }
}

test "namesakes at a lone number with no street word are left for review" {
  town = each("10115 Berlin", "Sydney NSW 2000", "45402, USA", "45402-1234, USA", "1600 Broadway")
  expect namesakes_at(town, town) == partial_address
}

test "a street word or a second number makes it a home" {
  address = each(
    "12345 Elm St",
    "1600 Elm Pkwy",
    "PO Box 2000",
    "1600 Broadway, New York, NY 10019",
    "Hauptstraße 5, 10115 Berlin",
  )

  expect namesakes_at(address, address) == one_person
}

const street_words = """
  Street St. Str Road Rd Avenue Ave Av Boulevard Blvd Drive Dr Lane Ln Court Ct Place Pl Square Sq
  Highway Hwy Unit Apt Apartment Flat Suite Ste # Way Parkway Pkwy Circle Cir Terrace Ter Trail Trl Box
  """

test "any number that may be a postcode needs a street word, and no other does" (
  digits: [Digit; 12],
) {
  for pattern in ["9999", "99999", "99999-9999", "99999 9999", "999999999"] {
    number = fill(pattern, digits, [])
    for town in ["{number} Broadway", "Streetly {number}", "CH-{number} Boxberg, Switzerland"] {
      expect namesakes_at(town, town) == partial_address
    }

    for word in street_words.words() {
      expect namesakes_at("{number} Elm {word}", "{number} Elm {word}") == one_person
    }
  }

  for pattern in ["9", "999", "999999", "9999A", "9999-9999", "9999 99999", "99999 A 9999"] {
    house = "{fill(pattern, digits, ['B'; 12])} Broadway"
    expect namesakes_at(house, house) == one_person
  }
}

test "an address that lacks a part is partial" {
  other = each(
    "12 Elm St Apt 4, Dayton, OH 45402",
    "Flat 4, 12 Elm St, Dayton, OH 45402",
    "12 Elm Street, 45402",
    "Dayton, OH 45402",
  )

  expect namesakes_at(home, other) == partial_address
  expect fate_by(:address, home, other, robert("", "1980-03-14"))
    == "merged at 80: name same, address partial, birth_date same"
}

test "another unit, or a part with no digit, isn't partial" {
  expect namesakes_at("12 Elm St Apt 4, Dayton", "12 Elm St Apt 5, Dayton") == "apart"
  expect namesakes_at(home, "Dayton") == "apart"
}

test "a post office box is the same with and without its dots" {
  box = "PO Box 12, Dayton, OH 45402"
  written = each("P.O. Box 12, Dayton, OH 45402", "Post Office Box 12, Dayton, OH 45402")
  expect namesakes_at(box, written) == one_person
  expect namesakes_at(box, "P.O. Box 21, Dayton, OH 45402") == "apart"
}

test "a street word is the same abbreviated and written out" {
  (short, long) =
    each(("Pkwy", "Parkway"), ("Cir.", "Circle"), ("Ter", "Terrace"), ("Trl", "Trail"))
  house = each("12 Elm", "1600 Elm")
  expect namesakes_at("{house} {short}", "{house} {long}") == one_person
}

test "a typo may be in a street word, but not in every one's short form" {
  for (a, b) in [("Parkway", "Pkway"), ("Circle", "Circ"), ("Blvd", "Boulevrad")] {
    expect namesakes_at("12 Elm {a}", "12 Elm {b}") == "merged at 80: name same, address typo"
  }

  expect namesakes_at("12 Elm Blvd", "12 Elm Bvld") == "apart"
}

test "a direction is the same abbreviated and written out" {
  expect namesakes_at("12 Elm St NW", "12 Elm St Northwest") == one_person
  expect namesakes_at("12 Elm St NW", "12 Elm St Northeast") == "apart"
}

test "a numbered street is the same in words and in digits" {
  expect namesakes_at("12 W 11th St", "12 West Eleventh Street") == one_person
  expect namesakes_at("350 5th Ave", "350 Sixth Ave") == "apart"
}

test "a number in words doesn't make a home of a town, or of a whole street" {
  (in_words, in_digits) = each(
    ("Second Mesa, AZ 86043", "2nd Mesa, AZ 86043"),
    ("86043 Second Mesa", "86043 2nd Mesa"),
    ("Fifth Avenue, New York, NY 10118", "5th Avenue, New York, NY 10118"),
    ("1600 Fifth", "1600 5th"),
  )

  expect namesakes_at(in_words, in_words) == partial_address
  expect namesakes_at(in_words, in_digits) == partial_address
  expect namesakes_at(in_digits, in_digits) == one_person
}

test "a state is the same by its name and by its code" {
  (short, long) = each(
    (home, home_in_full),
    ("12 Elm St, Charleston, WV 25301-1234", "12 Elm St, Charleston, West Virginia 25301-1234"),
    ("12 Elm St, Washington, DC 20001", "12 Elm St, Washington, District of Columbia 20001"),
    ("350 5th Ave, New York, NY 10118", "350 Fifth Avenue, New York, New York 10118"),
    ("12 Elm Ct, Hartford, CT 06103", "12 Elm Court, Hartford, Connecticut 06103"),
    ("12 Elm St NE, Omaha, NE 68102", "12 Elm St Northeast, Omaha, Nebraska 68102"),
  )

  expect namesakes_at(short, long) == one_person
}

test "a typo or a missing part still shows when a state is written out" {
  expect namesakes_at("12 Washington St, Dayton, OH 45402", "12 Washingotn St, Dayton, Ohio 45402")
    == "merged at 80: name same, address typo"
  expect namesakes_at(home, "12 Elm St Apt 4, Dayton, Ohio 45402") == partial_address
}

test "every spelling of an address counts toward its being too common" {
  house = each("12 ", "")
  records = [
    person("a", "Robert Smith", address: "{house}5th Pkwy"),
    person("b", "Ann Lee", address: "{house}Fifth Pkwy"),
    person("c", "Raj Patel", address: "{house}5th Parkway"),
  ]

  outcome = merge(records, samples.sources, [], Options { ..options, max_sharing: 2 })
  expect summary(outcome) == "a | b | c" and outcome.doubts.is_empty()
  expect warned(outcome) == ["a", "b", "c"].map(id => "{id} address too_common")
}

test "records that only spell their address differently are copies, and no crowd" {
  records = [
    robert("a", address: "12 5th Pkwy NW, Dayton, OH 45402"),
    robert("b", address: "12 Fifth Parkway Northwest, Dayton, Ohio 45402"),
    robert("c", address: "12 Fifth Pkwy NW, Dayton, OH 45402"),
  ]

  outcome = merge(records, samples.sources, [], Options { ..options, max_sharing: 2 })
  expect summary(outcome) == "a b c" and outcome.warnings.is_empty()
}

test "limit: a town with a postcode that isn't recognized passes for a home" {
  for town in ["St Kilda VIC 3182", "Leeds LS1", "Dayton OH45402", "Mumbai 400001"] {
    expect namesakes_at(town, town) == one_person
  }
}

test "limit: a ZIP code that lost its zero or gained a digit isn't recognized" {
  for town in ["Hartford, CT 6103", "Dayton, OH 45402.0"] {
    expect namesakes_at(town, town) == one_person
  }

  expect namesakes_at("12 Elm St, Boston, MA 2101", "12 Elm St, Boston, MA 02101") == "apart"
}

test "limit: some houses pass for towns, and a bare unit for a home" {
  for house in ["1600 Broadway", "Elm Road 12345", "Rose Cottage, Leeds LS1 4AB"] {
    expect namesakes_at(house, house) == partial_address
  }

  expect namesakes_at("Apt 4", "Apt 4") == one_person
}

test "limit: an address is partial by its words and their order, whichever house it is" {
  for other in ["12 Elm St Apt 4, Dayton", "Dayton, 12 Elm St"] {
    expect namesakes_at(home, other) == "apart"
  }

  expect namesakes_at("4 Elm St", "Flat 4, 12 Elm St") == partial_address
}

test "limit: POB and a plain Box aren't PO Box" {
  expect namesakes_at("PO Box 12", "POB 12") == "apart"
  expect namesakes_at("PO Box 12", "Box 12") == partial_address
}

test "limit: some spellings of a state, a direction or a numbered street are misread" {
  for (a, b, expected) in [
    ("9561 Ter Apel", "9561 Ter Apel", one_person),
    ("12 Elm Court 06103", "12 Elm, Connecticut 06103", one_person),
    ("12 Elm St Northeast 68102", "12 Elm St, Nebraska 68102", one_person),
    ("12 Elm St, Dayton, OH", "12 Elm St, Dayton, Ohio", "apart"),
    ("12 Elm St West Virginia 24001", "12 Elm St West VA 24001", "apart"),
    ("12 Elm St, Washington, D.C. 20001", "12 Elm St, Washington, DC 20001", "apart"),
    ("12 Elm St N.W.", "12 Elm St NW", "apart"),
    ("12 Twenty-First St", "12 21st St", "apart"),
    ("12 Twenty-First St", "12 1st St", partial_address),
  ] {
    expect namesakes_at(a, b) == expected
  }
}

test "limit: a Ct before a ZIP code is measured as Connecticut, so it beats a short town" {
  records = [robert("a", address: "12 Elm Ct, Kent 44240"), robert("b", address: "12 Elm Ct 44240")]
  outcome = merged(records.map(record => Record { ..record, email: "rs@example.com" }))
  expect summary(outcome) == "a b" and outcome.groups[0].contact.address?.record == "b"
}
