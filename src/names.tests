pub fn name(text: Str) -> Name { parse(text) else panic("the tests' names are readable") }

test "titles, suffixes and commas are understood" {
  expect name("Dr. Robert J. Smith, Jr., PhD").text() == "robert j smith jr"
  expect name("SMITH Jr., Mr. Robert").text() == "mr robert smith jr"
  expect name("van der Berg, Anna").text() == "anna van der berg"
  expect name("Cher").text() == "cher" and not name("Cher").is_full()
  expect parse(each("", "Mr.", "12345", " , ")) is none
}

test "a degree's letters are kept where they may be part of the name" {
  expect name("Md Abdul Rahman").text() == "md abdul rahman"
  expect name("Robert M.D. Smith").text() == "robert m d smith"
  expect name("Dr. Smith, R.N., Ph.D.").text() == "r n smith"
  expect name(each("Smith, MD", "Smith PhD")).text() == "smith"
}

type Degree = md | phd | esq | dds | cpa | rn
type Spelling = plain | dotted | spaced

table spell(degree: Degree, spelling: Spelling) -> Text {
  :md  | :dotted => "M.D."
  :md  | :spaced => "M. D."
  :phd | :dotted => "Ph.D."
  :phd | :spaced => "Ph. D"
  :esq | :dotted => "Esq."
  :dds | :dotted => "D.D.S."
  :dds | :spaced => "D D S"
  :cpa | :dotted => "C.P.A."
  :rn  | :dotted => "R.N."
  _    | _       => degree.name.upper_ascii()
}

test "a name reads the same with any degrees after it" (degrees: [(Degree, Spelling, Bool)]) {
  letters = degrees.map(((degree, spelling, has_comma)) => {
    "{if has_comma { "," } else { "" }} {spell(degree, spelling)}"
  })

  // The degrees go where the * is.
  for written in [
    "Robert Smith*",
    "Smith, Robert*",
    "Dr. Mary D. Smith*",
    "R. N. Smith*",
    "Robert Smith, Jr.*",
    "Robert Smith*, Jr.",
    "Smith*, Robert J.",
    "山田 太郎*",
  ] {
    expect name(written.replace("*", letters.join(""))) == name(written.replace("*", ""))
  }
}

pub table Given | full: Str | short: Str {
  robert        | "Robert"  | "Bob"
  susan         | "Susan"   | "Sue"
  william       | "William" | "Bill"
  priya         | "Priya"   | "Priya"
}

test "a slash or a plus is an ampersand between words of two letters, and else a space" (
  first: Given,
  second: Given,
) {
  // Each text comes with whether its word beside the mark has two letters.
  (a, b) = (first.full, second.full)
  starts: List<(Text, Bool)> = [
    (a, true),
    ("Smith, {a}", true),
    ("{a} Smith, Jr.,", true),
    ("Mr.", true),
    ("Al", true),
    ("太郎", true),
    ("c/o {a}", true),
    ("{a} J.", false),
    ("{a} Smith c", false),
    ("Я", false),
    ("{a} 12", false),
    ("", false),
  ]
  ends: List<(Text, Bool)> = [
    ("{b} Smith", true),
    ("Mrs {b} Smith", true),
    ("Jo", true),
    ("D'Arcy Smith", true),
    ("{b}/Al Smith", true),
    ("o {b} Smith", false),
    ("É. Smith", false),
    ("44", false),
    ("", false),
  ]

  for (start, is_start_long) in starts {
    for (end, is_end_long) in ends {
      expected = parse("{start}{if is_start_long and is_end_long { " & " } else { " " }}{end}")
      for mark in ["/", "+", " / ", " + ", "/ ", "//", "\u{ff0f}", "＋"] {
        expect parse("{start}{mark}{end}") == expected
      }
    }
  }
}

table Title | text: Str {
  mr        | "Mr"
  mister    | "Mister"
  sir       | "Sir"
  mrs       | "MRS."
  ms        | "Ms"
  miss      | "Miss"
  dr        | "Dr."
  prof      | "Prof"
  rev       | "Rev"
  mx        | "Mx"
}

// Writes the titles at one of the pattern's stars, counting around from the first.
fn with_titles(pattern: Str, titles: Str, place: u8) -> Text {
  parts = pattern.split('*').list()
  at = 1 + place % (parts.size - 1)
  "{parts[..at].join("")} {titles} {parts[at..].join("")}"
}

test "a name reads the same wherever its titles stand among its given names" (
  first: Title,
  second: Title?,
  place: u8,
) {
  titles = "{first.text} {second?.text else ""}"
  for pattern in [
    "*Robert* Smith",
    "*Robert* J.* Lee* Smith, Jr.",
    "*Robert* Jr.* Smith M.D.",
    "*R.* Smith, Ph.D.",
    "*Smith, *Robert* J.*",
    "*van Berg Jr., *Robert* Lee*, CPA",
    "*Smith, *Robert* Jr.* M.D.*",
    "*Smith, *M.* D.*",
    "*山田, *太郎*",
    "*Robert* J.* & Mary Smith",
    "*Smith, *Robert* & Mrs Mary",
    "*Robert* Smith, Jr., and Mary Jones",
    "Mr Robert & *Mary* J.* Smith",
    "Smith, Robert & *Mary* J.*",
    "Smith, Robert & Jones, *Mary* J.*",
  ] {
    expect name(with_titles(pattern, titles, place)) == name(with_titles(pattern, titles, 0))
  }
}

test "a couple's two titles may follow the given name too" (
  first: Title,
  second: Title,
  place: u8,
) {
  for pattern in [
    "*Robert* Smith",
    "*Robert J.* Smith M.D., Jr.",
    "*van Berg, *Robert J.*",
    "*Smith, *Robert* Jr.",
    "*Smith, *Robert & Mary*",
  ] {
    for joiner in [" & ", " and ", "/"] {
      titles = "{first.text}{joiner}{second.text}"
      couple = name(with_titles(pattern, titles, place))
      expect couple.is_couple and couple == name(with_titles(pattern, titles, 0))
    }
  }
}

test "a family name isn't taken for a title" (title: Title) {
  for pattern in ["Mary *", "Mary J. *, Jr.", "Dr Mary * M.D.", "Tom & Mary *", "van *, Mary"] {
    expect name(pattern.replace("*", title.text)).family == words.split(title.text)[0]
  }
}

expect name("Smith, Robert Unknown").text() == "robert unknown smith"
