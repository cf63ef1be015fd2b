// Splits what people type into plain words, and recognizes typing errors in them.

import text_search
import unicode

// Returns the words of `text` in lower case, without accents or punctuation. An apostrophe doesn't
// end a word, so "O'Brien" and "OBrien" are the same.
pub fn split(text: Str) -> List<Text> {
  var found = List<Text>(), word = ""
  for c in fold(text).chars {
    if is_part_of_word(c) {
      word.push_char(c)
    } else if not is_skipped(c) and not word.is_empty() {
      found.push(replace(edit word, ""))
    }
  }

  if not word.is_empty() { found.push(word) }
  found
}

// Returns `text` in lower case, without accents, and with full-width characters as ASCII.
pub fn fold(text: Str) -> Text {
  if text.is_ascii() { text.lower_ascii() } else { text_search.fold(unicode.nfkc(text)) }
}

// Marks count, since they're the vowels of scripts such as Devanagari and Thai.
fn is_part_of_word(c: Char) -> Bool {
  unicode.is_letter(c)
    or unicode.is_digit(c)
    or unicode.category(c) is :nonspacing_mark | :spacing_mark
}

fn is_skipped(c: Char) -> Bool { c is '\'' | '’' | '`' or unicode.is_default_ignorable(c) }

// How two texts that are one typing error apart differ.
pub type Typo =
  | swapped  // Two neighbors have changed places.
  | doubled  // A character was typed twice, or a double one only once.
  | inner    // A character inside the text was added, dropped or replaced.
  | outer    // The same, for its first or last character.

// Returns the one error that turns `a` into `b`, or none if they're equal or further apart.
pub fn typo(a: Str, b: Str) -> Typo? {
  if a == b or (a.char_count() - b.char_count()).abs() > 1 { return none }

  first = a.char_list()
  second = b.char_list()
  if first.size >= second.size { typo_in(first, second) } else { typo_in(second, first) }
}

fn typo_in(longer: [Char], shorter: [Char]) -> Typo? {
  at = longer.common_prefix(shorter).size
  place: Typo = if at == 0 or at == longer.size - 1 { :outer } else { :inner }

  if longer.size > shorter.size {
    if longer[at + 1..] != shorter[at..] { return none }
    return if at > 0 and longer[at - 1] == longer[at] { :doubled } else { place }
  }

  if longer[at + 1..] == shorter[at + 1..] { return place }

  is_swap = longer[at] == shorter[at + 1] and longer[at + 1] == shorter[at]
  if is_swap and longer[at + 2..] == shorter[at + 2..] { :swapped } else { none }
}

// One letter is too much of a word that's shorter than this: Li isn't a slip for Lu.
const shortest_with_typo = 4

// As `typo`, for words. A changed digit makes another house or mailbox, so it isn't a typo.
pub fn misspelling(a: Str, b: Str) -> Typo? {
  if max(a.char_count(), b.char_count()) < shortest_with_typo { return none }

  kind = try typo(a, b)
  if digits(a) == digits(b) { kind } else { none }
}

// Returns just the digits of `text`, from any script, as 0 to 9.
pub fn digits(text: Str) -> Text {
  var found = ""
  for c in text.chars {
    if unicode.digit_value(c) is some(digit) { found.add_int(digit) }
  }

  found
}

pub proof fn typo_is_symmetric(a: Str, b: Str) {
  claim if typo(a, b) returns one and typo(b, a) returns other { one == other }
}

pub proof fn misspelling_is_symmetric(a: Str, b: Str) {
  claim if misspelling(a, b) returns one and misspelling(b, a) returns other { one == other }
}
