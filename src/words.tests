test "case, accents, punctuation and spacing are dropped" {
  expect split("  José  O'BRIEN-Müller, Jr. ") == ["jose", "obrien", "muller", "jr"]
  expect split("Jose\u{301}\u{a0}O’Bri\u{200b}en") == ["jose", "obrien"]
  expect split("Ｆｌａｔ １２") == ["flat", "12"]
  expect split(" -?- ").is_empty()
}

expect split("सीता शर्मा") == ["सीता", "शर्मा"]

test "each kind of typo is told apart" {
  expect typo("john", "jhon") == :swapped
  expect typo("philip", "phillip") == :doubled
  expect typo("robert", "robrt") == :inner
  expect typo("mario", "maria") == :outer
  expect typo("jason", "mason") == :outer
  expect typo("paul", "paula") == :outer
  expect typo("иван", "ивн") == :inner
}

test "short words and numbers aren't misspellings" {
  expect misspelling("smith", "smyth") == :inner
  expect misspelling("li", "lu") is none
  expect misspelling("smith1", "smith2") is none
  expect misspelling("smith", "smith2") is none
}

// Lists all that one slip of the finger can make of a word in the letters a, b and c.
fn slips(word: Str) -> List<Text> {
  var found = List<Text>()
  for at in 0..=word.size {
    before = word[..at]
    for letter in ["a", "b", "c"] {
      found.push("{before}{letter}{word[at..]}")
      if at < word.size { found.push("{before}{letter}{word[at + 1..]}") }
    }

    if at < word.size { found.push("{before}{word[at + 1..]}") }
    if at + 1 < word.size {
      found.push("{before}{word[at + 1..at + 2]}{word[at..at + 1]}{word[at + 2..]}")
    }
  }

  found
}

test "a typo is exactly one slip, for all words of up to four letters" {
  var all: List<Text> = [""]
  for size in 0..4 {
    all.append(all.filter(w => w.size == size).flat_map(w => ["{w}a", "{w}b", "{w}c"]))
  }

  for a in all {
    near = slips(a)
    for b in all {
      expect (typo(a, b) is not none) == (a != b and near.has(b))
      expect typo(a, b) == typo(b, a)
    }
  }
}
