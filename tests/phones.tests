// Phones, and the damage that makes one unreadable.

import ../contacts { merge }
import ../src/input { Options, Record, Source }
import ../src/samples
import ./helpers {
  Digit, expect_unreadable, fate, fate_by, fill, one_by_phone, options, person, robert,
  robert_with_no_address, told, warned,
}

test "with no calling code, a phone doesn't match the same one with its country" {
  for (phone, expected) in [("(217) 555 0134", "a b; ab 85"), ("+1 217 555 0134", "a | b")] {
    records = [
      person("a", "Robert Smith", phone: "217-555-0134"),
      person("b", "Robert Smith", "", phone),
    ]
    expect told(merge(records, samples.sources, [], Options {})) == expected
  }
}

test "a phone that has lost digits merges nobody" {
  for phone in [
    "4.47912E+11",
    "4,47912E+11",
    "2175550134.0",
    "2175550134.0 #12",
    "2175550134.0 x12",
    "+1 (217) 555-xxxx",
    "+1 217 555 01XX",
    "+1 217 555 ****",
  ] {
    expect fate_by(:phone, phone, phone, robert_with_no_address)
      == "apart; a phone unreadable; b phone unreadable"
  }

  for phone in ["217.555.0134", "217-555-0134 x12"] {
    expect fate_by(:phone, phone, phone, robert_with_no_address) == one_by_phone
  }
}

test "a phone that has lost digits is only chosen if there's no other" {
  a = Record { ..robert("a"), phone: "4.47912E+11" }
  for (phone, chosen) in [("217-555-0134", "217-555-0134"), ("", "4.47912E+11")] {
    b = Record { ..robert("b"), source: "shop", phone }
    sources = [Source { name: "crm", rank: 1 }, Source { name: "shop", rank: 2 }]
    outcome = merge([a, b], sources, [], options)
    expect outcome.groups[0].matches.map(found => found.score) == [85]
    expect outcome.groups[0].contact.phone?.text == chosen
    expect warned(outcome) == ["a phone unreadable"]
  }
}

fn digits_of(drawn: [Digit]) -> Text { drawn.map(digit => "{digit}").join("") }

test "no phone that a spreadsheet took for a number is evidence, or beats a whole one" (
  drawn: [Digit; 12],
  size: u8,
) {
  digits = digits_of(drawn[..2 + size % 11])
  for number in [
    "{digits}.0",
    "{digits[..1]}.{digits[1..]}E+11",
    "{digits[..1]},{digits[1..]}e+09",
    "{digits[..1]}.{digits[1..]}E9",
    "{digits}E-1",
    "{digits}．０",
  ] {
    for pattern in ["#", " +#\u{a0}", "'#", "# ext. 12"] {
      expect_unreadable(:phone, pattern.replace("#", number), "217-555-0134")
    }
  }
}

table Mask | text: Str {
  lower    | "x"
  upper    | "X"
  star     | "*"
  wide     | "＊"
}

test "no phone with masked digits is evidence, or beats a whole one" (
  drawn: [Digit; 24],
  masks: [Mask; 4],
  size: u8,
) {
  mask = masks[..2 + size % 3].map(one => one.text).join("")
  for pattern in ["+1 (999) 999-9999", "99999999999ext9999", "999.999.9999 x9999 home"] {
    phone = fill(pattern, drawn, [])
    for at in 0..=pattern.size - mask.char_count() {
      end = at + mask.char_count()
      if pattern[at..end].bytes.all(symbol => symbol == '9') {
        expect_unreadable(:phone, "{phone[..at]}{mask}{phone[end..]}", "217-555-0134")
      }
    }
  }
}

test "limit: a phone's country doesn't follow 011" {
  expect fate(
    person("a", "Ann Lee", phone: "011 44 20 7946 0958"),
    person("b", "Ann Lee", phone: "+44 20 7946 0958"),
  ) == "apart"
}

test "limit: other damage to a phone isn't recognized" {
  for phone in ["2175550134.00", "+1 217 555 01##", "+1 217 555 013x"] {
    expect fate_by(:phone, phone, phone, robert_with_no_address) == one_by_phone
  }
}
