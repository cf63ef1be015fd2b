import ./names { Given, name, parse }

// Compares two names both ways round.
fn agreement_of(a: Str, b: Str) -> Agreement {
  expect compare(name(a), name(b)) == compare(name(b), name(a))
  compare(name(a), name(b))
}

test "the same name, written another way" {
  expect agreement_of("José O'Brien", "OBRIEN, JOSE") == :same
  expect agreement_of("Robert J. Smith", each("Robert Smith", "Mr Robert James Smith")) == :same
  expect agreement_of("山田 太郎", "山田太郎") == :same
  expect agreement_of("王伟", "王 伟") == :same
}

test "nicknames" {
  expect agreement_of("Bob Smith", each("Robert Smith", "Rob Smith")) == :nickname
  expect agreement_of("Sam Smith", "Samantha Smith") == :partial
  expect agreement_of("Samuel Smith", "Samantha Smith") == :different
}

test "typing errors" {
  expect agreement_of("Robert Smith", each("Robert Smyth", "Robret Smith", "Smith Robert")) == :typo
  expect agreement_of("Bob Smith", each("Robert Smiht", "Robret Smith")) == :typo
  expect agreement_of("Mary Ann De Witt", "Maryann DeWitt") == :typo
}

test "names that say too little" {
  others = ["R. Smith", "Robert", "Mr Smith", "Robert S", "Robert Jones", "Robert Smith Jr"]
  for other in others { expect agreement_of("Robert Smith", other) == :partial }

  expect agreement_of("R. Smith", each("R Smith", "Bob Smith")) == :partial
  expect agreement_of("Mario Rossi", "Marco Rossi") == :partial
}

test "relatives with close names" {
  expect agreement_of("Mario Rossi", "Maria Rossi") == :lookalike
  expect agreement_of("Francis Lee", "Frances Lee") == :lookalike
  expect agreement_of("John Smith Jr", "John Smith Sr") == :lookalike
  expect agreement_of("John A. Smith", "John B. Smith") == :lookalike
  expect agreement_of("Anna Maria van Berg", "Anna Sofia van Berg") == :lookalike
  expect agreement_of("Mr Chris Smith", "Mrs Chris Smith") == :lookalike
}

test "siblings whose family name comes first aren't taken for a typo" {
  expect agreement_of("Gonzalez Maria", "Gonzalez Mario") == :partial
  expect agreement_of("Wang Xiaoming", "Wang Xiaoping") == :partial
  expect agreement_of("Kim Min-jun", "Kim Min-jung") == :partial
  expect agreement_of("Robert Smith", "Robert Smit") == :typo
  expect agreement_of("Priya Sharma", "Priya Sharna") == :typo
}

test "a couple isn't one of its halves, and a missing given name isn't a name" {
  expect agreement_of("John & Mary Hill", "John and Mary Hill") == :same
  expect agreement_of("John & Mary Hill", "John Hill") == :partial
  expect agreement_of("Unknown Smith", "Unknown Smith") == :partial
}

test "a partner's relatives and other couples" {
  expect agreement_of("Robert & Mary Smith", "Roberta Smith") == :lookalike
  expect agreement_of("Robert J. & Mary Smith", "Robert K. Smith") == :lookalike
  expect agreement_of("Robert & Mary Smith Jr", "Robert Smith Sr") == :lookalike
  expect agreement_of("Mr Chris & Mrs Pat Smith", each("Mrs Chris Smith", "Mr Pat Smith"))
    == :lookalike
  expect agreement_of("Robert & Mary Smith", "Robert & Anna Smith") == :lookalike
  expect agreement_of("Robert & Mary Smith", "Mr & Mrs Robert Smith") == :partial
  expect agreement_of("Robert & Mary Smith", "R. Jones") == :different
  expect agreement_of("Robert & Mary", each("Robert Smith", "Mary Smith")) == :partial
  expect agreement_of("Mr & Mrs Smith", "Mr and Mrs Smith") == :partial
}

test "other people" {
  expect agreement_of("Robert Smith", each("Anna Smith", "A. Smith", "R. Jones", "Anna"))
    == :different
  expect agreement_of("Dan Lee", "Don Lee") == :different
  expect agreement_of("山田太郎", "山田花子") == :different
}

test "any two names compare alike both ways round" (a: Text, b: Text) {
  if parse(a) is some(first) and parse(b) is some(second) {
    expect compare(first, second) == compare(second, first)
    expect compare(first, first) is :same | :partial
  }
}

test "a couple is partial against those it names, and no one else" (
  first: Given,
  second: Given,
  has_ampersand: Bool,
) {
  (a, b) = (first.full, second.full)
  joiner = if has_ampersand { "&" } else { "and" }

  // Each couple's name comes with its partners' given and family names.
  both = [(first, "Smith"), (second, "Smith")]
  for (written, partners) in [
    ("{a} + {b} Smith", both),
    ("Smith, {a} + {b}", both),
    ("{a} J. + {b} K. Smith, M.D.", both),
    ("Mr {a} + Mrs {b} Smith", both),
    ("Mr. + Mrs. {a} + {b} Smith", both),
    ("{a} Smith + {b} Smith", both),
    ("Dr. {a} Jones + Dr. {b} Smith", [(first, "Jones"), (second, "Smith")]),
    ("Mr. + Mrs. {a} Smith", [(first, "Smith"), (first, "Smith")]),
    ("Smith, Rev. Dr. + Mrs. {a}", [(first, "Smith"), (first, "Smith")]),
  ] {
    couple = written.replace("+", joiner)
    expect agreement_of(couple, couple) == :same
    expect agreement_of(couple, "Anna Smith") == :different
    for (given, family) in partners {
      for partner in ["{given.full} {family}", "{family}, {given.short}"] {
        expect agreement_of(couple, partner) == :partial
      }
    }
  }

  for title in ["Mr", "Ms", ""] {
    expect agreement_of("Mr {joiner} Mrs Smith", "{title} {a} Smith") == :partial
  }
}

table Generation | text: Str {
  unmarked       | ""
  senior         | "Sr."
  junior         | "Junior"
  third          | "III"
  fourth         | "IV"
}

// Puts the generation after any one of the name's words.
fn with_generation(written: Str, generation: Generation, place: u8) -> Text {
  var parts = written.words().list()
  parts.insert(1 + place % parts.size, generation.text)
  parts.join(" ")
}

test "a generation counts the same wherever it's written" (
  a: Generation,
  b: Generation,
  places: (u8, u8),
) {
  expected: Agreement = if a == b {
    :same
  } else if a == :unmarked or b == :unmarked {
    :partial
  } else {
    :lookalike
  }

  for written in ["Robert Smith", "Robert J. van Berg", "Smith,Robert J.", "Robert & Mary Smith"] {
    expect agreement_of(
      with_generation(written, a, places.0),
      with_generation(written, b, places.1),
    ) == expected
  }
}

// Joins the parts, with a space after each one that's marked.
fn spaced(parts: [Str], has_space: [Bool]) -> Text {
  List.filled_by(parts.size, at => "{parts[at]}{if has_space[at] { " " } else { "" }}").join("")
}

test "a name matches itself however it's spaced, and with a comma" (a: [Bool; 3], b: [Bool; 3]) {
  for family in [["De", "La", "Cruz"], ["van", "der", "Berg"], ["Abd", "El", "Rahman"]] {
    (one, other) = (spaced(family, a), spaced(family, b))
    for written in ["Anna {other}", "{other}, Anna"] {
      expect agreement_of("Anna {one}", written) is :same | :typo
    }
  }

  for parts in [["山田", "太", "郎"], ["王", "小", "明"], ["김", "민", "준"]] {
    for written in [spaced(parts, b), "{parts[0]}, {spaced(parts[1..], b)}"] {
      expect agreement_of(spaced(parts, a), written) == :same
    }
  }
}

// In these, 1 stands for a title, 2 for a given name and 3 for a family name.
table Style     | pattern: Str {
  plain         | "2 3"
  titled        | "1 2 3"
  family_first  | "3, 2"
  title_inside  | "3, 1 2"
  junior        | "2 3, Jr."
  junior_last   | "3, 2, Jr."
  junior_inside | "3, Jr., 2"
  degrees       | "1 2 3, M.D., Ph.D."
}

fn Style.write(self, title: Str, given: Given, family: Str) -> Text {
  @pattern.replace("1", title).replace("2", given.full).replace("3", family)
}

test "any two names with an and between them are a couple of those two" (
  first: Given,
  second: Given,
  styles: (Style, Style),
) {
  for family in ["Smith", "Jones"] {
    (one, other) = (styles.0.write("Mr", first, "Smith"), styles.1.write("Mrs", second, family))
    for joiner in [" and ", " & ", "&", ", and ", ", & "] {
      couple = "{one}{joiner}{other}"
      expect name(couple).is_couple
      expect agreement_of(couple, one) == :partial and agreement_of(couple, other) == :partial
      expect agreement_of(couple, "Anna {family}") == :different
    }
  }
}

test "a title with an and after it stands for a partner" (given: Given) {
  for couple in ["Dr. and {given.full} Smith", "Smith, Mr. & {given.full}"] {
    expect name(couple).is_couple and agreement_of(couple, "Ms {given.full} Smith") == :partial
  }
}

expect agreement_of(each("MD & Mary Smith", "Smith, M.D. & Mary"), "Mary Smith") == :partial
expect agreement_of(each("R.N. & Mary Smith", "Smith, R.N. & Mary"), "Robert Smith") == :partial

// These are few, so that they repeat, and they spell no title or degree.
type Letter = u8 where 'a' <= it <= 'e'

fn word_of(letters: [Letter]) -> Text { letters.map(letter => "{Char(letter)}").join("") }

// In these, * stands for a given name, with any middle initial after it.
const around_a_given_name = [
  "* Smith",
  "Smith, *",
  "Jean-* Smith",
  "Dr * J. van Berg Jr",
  "* & Mary Smith",
  "Mary J. & * Smith",
  "Mr Tom & Dr * Smith",
]

test "a middle initial that would lengthen a given name counts as if it weren't there" (
  letters: [Letter; 5],
  size: u8,
  drawn: Letter,
) {
  for (given, initial) in [
    (word_of(letters[..2 + size % 4]), word_of([drawn])),
    ("Ann", "e"),
    ("Nat", "e"),
    ("Phil", "l"),
    ("Jo", "e"),
    ("José", "é"),
    ("Mary Ann", "e"),
  ] {
    longer = "{given.replace(" ", "")}{initial}"
    for written in around_a_given_name {
      other = written.replace("*", longer)
      without = agreement_of(written.replace("*", given), other)
      expect agreement_of(written.replace("*", "{given} {initial}."), other)
        == if without == :different { :lookalike } else { without }
    }
  }
}

// An initial stays if it may stand for one of the other name's words, as "N." does for "Nah".
fn without_initials(text: Str, other: Str) -> Text {
  text.words().filter(word => word.size > 1 or other.contains(" {word}")).join(" ")
}

test "no middle initial makes two given names match, wherever their spaces fall" (
  a: [Bool; 4],
  b: [Bool; 4],
) {
  for parts in [["Ji", "n", "a", "h"], ["Eri", "c", "a", "Jo"], ["Da", "n", "i", "el"]] {
    (one, other) = ("{spaced(parts, a)} Kim", "{spaced(parts, b)} Kim")
    if agreement_of(one, other) is :same | :nickname | :typo {
      expect agreement_of(without_initials(one, other), without_initials(other, one)) is :same
        | :nickname | :typo
    }
  }
}

test "an initial that isn't joined to a given name leaves its spaces free" {
  expect agreement_of("Mary Ann J. Smith", "Maryann J. Smith") == :typo
  expect agreement_of("Mary Ann O Brien", "Maryann O'Brien") == :typo
  expect agreement_of("Sean O Brien Smith", "Sean O'Brien Smith") == :same
  expect agreement_of("Maria De L Isle", "Maria DeLisle") == :typo
  expect agreement_of("Robert A. B. Smith", "Robert AB Smith") == :same
  expect agreement_of("J. A. Smith", "Ja Smith") == :partial
}

type Slip = replaced | added | dropped | swapped | doubled

fn with_slip(word: Str, slip: Slip, place: u8, letter: Letter) -> Text {
  at = place % (word.size - 1)
  (before, here, next, after) = (word[..at], word[at..at + 1], word[at + 1..at + 2], word[at + 2..])
  match slip {
    :replaced => "{before}{here}{Char(letter)}{after}"
    :added => "{before}{here}{Char(letter)}{next}{after}"
    :dropped => "{before}{next}{after}"
    :swapped => "{before}{next}{here}{after}"
    :doubled => "{before}{here}{here}{next}{after}"
  }
}

test "a slip in a middle word is trusted exactly as far as one in a given name" (
  slip: Slip,
  place: u8,
  letter: Letter,
) {
  for word in ["yeon", "marco", "michael", "garcia"] {
    mistyped = with_slip(word, slip, place, letter)
    as_given = agreement_of("{word} Kim", "{mistyped} Kim")
    expected: Agreement = if as_given is :same | :nickname | :typo { :same } else { as_given }

    // Another middle word may be in both names, in just one, or cut to its initial.
    for (one, other) in [("*", "*"), ("* Lu", "* Lu"), ("Lu *", "*"), ("* Lu", "* L.")] {
      for pattern in ["Seo-# Kim", "Kim, Seo #", "Seo & # Kim"] {
        written = [(one, word), (other, mistyped[..])].map(
          ((middle, text)) => pattern.replace("#", middle.replace("*", text))
        )

        expect agreement_of(written[0], written[1]) == expected
      }
    }

    // An initial that fits both words doesn't hide the slip.
    for (one, other) in [("* #", "* #"), ("* #", "*"), ("*", "* #")] {
      agreement = agreement_of(
        "Seo {one.replace("*", word).replace("#", word[..1])} Kim",
        "Seo {other.replace("*", mistyped).replace("#", word[..1])} Kim",
      )

      expect (agreement == :same) == (expected == :same)
    }
  }
}

test "middle names that fit in another way aren't taken for a slip" {
  expect agreement_of("Tom Sam Smith", each("Tom Samuel Smith", "Tom Samule Smith")) == :same
  expect agreement_of("Ana Maria Marta Ruiz", each("Ana Maria Ruiz", "Ana Maria M. Ruiz")) == :same
  expect agreement_of("Ana Maria Marta Ruiz", "Ana Marta Maria Ruiz") == :same
}

expect agreement_of("Ana Maria Marta Ruiz", "Ana Maria Elena Ruiz") == :partial
