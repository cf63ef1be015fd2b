// The short and the long way to write the words of a normalized address.

import ./abbreviations
import ./ordinals
import ./postcodes
import ./states
import ./words

// Numbered streets are in digits, states are their codes, and some street words are abbreviated.
// A code that's also an abbreviation is read as that here, as "ct" is as "court", so that each of
// its meanings is tried in one of the two spellings.
pub fn short(parts: [Str]) -> List<Str> {
  parts.map(part => {
    abbreviations.short_form(part) else states.other_meaning_of(part) else ordinals.in_digits(part)
  })
}

// Everything is in words, a state's name included.
pub fn long(parts: [Str]) -> List<Str> {
  var written = List<Str>()
  for at, part in parts {
    if is_before_zip(parts, at) and states.name_of(part) is some(name) {
      written.append(name.words().list())
    } else {
      written.push(ordinals.in_words(part))
    }
  }

  written
}

// Written out, one of these states would pass for the other with a word missing.
pub fn are_in_the_two_virginias(a: [Str], b: [Str]) -> Bool {
  (is_in_virginia(a) and find_state(b, "wv") is not none)
    or (is_in_virginia(b) and find_state(a, "wv") is not none)
}

// "Wset Virginia" was read as VA, but it's a typo for WV.
fn is_in_virginia(parts: [Str]) -> Bool {
  at = find_state(parts, "va") else return false
  at == 0 or words.misspelling(parts[at - 1], "west") is none
}

fn find_state(parts: [Str], code: Str) -> Int? {
  at = try parts.find_last_where(part => part == code)
  if is_before_zip(parts, at) { at } else { none }
}

fn is_before_zip(parts: [Str], at: Int) -> Bool {
  parts.get(at + 1) is some(next) and postcodes.may_be_zip(next)
}
