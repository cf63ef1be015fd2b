// Normalizes and compares postal addresses, and tells a home from a town.

import unicode
import ./abbreviations
import ./agreement { Agreement }
import ./ordinals
import ./postcodes
import ./spellings
import ./states
import ./words

// Returns the address's words, with abbreviations spelled out, a numbered street in digits, a state
// as its code, and a gap in its postcode. Returns none if it has no words.
pub fn normalize(text: Str) -> Text? {
  var parts = List<Text>(), last_follows_comma = false
  for clause in words.fold(text).replace("#", " unit ").split(',') {
    for at, word in words.split(clause) {
      if postcodes.may_be_zip(word) { states.abbreviate_last(edit parts, last_follows_comma) }
      if word == "box" and parts is [.., "p", "o"] | [.., "post", "office"] {
        parts.truncate(parts.size - 2)
        parts.push("po")
      }

      part = abbreviations.spelled_out(word) else word
      if part != "unit" or parts.last() != "unit" { parts.push(part) }  // As in "Apt #4".
      last_follows_comma = at == 0
    }
  }

  if parts.is_empty() { return none }

  address = postcodes.join_with_gap(parts.map(part => part[..]))
  if not parts.any(part => ordinals.is_word(part)) { return address }

  // A digit mustn't make a home of a town, such as "Second Mesa, AZ 86043".
  numbered = postcodes.join_with_gap(parts.map(part => ordinals.in_digits(part)))
  if is_street_address(numbered) == is_street_address(address) { numbered } else { address }
}

// Returns one text for all spellings of a normalized address, even if only some pass for a home.
pub fn key_of(address: Str) -> Text {
  address.words().map(part => ordinals.in_digits(part)).join(" ")
}

// A normalized address has no digits, none but its postcode's, or a lone number and no street word.
pub spec fn is_just_a_town(address: Str) -> Bool {
  spec parts = address.words().list()
  (every part in parts { not postcodes.has_digit(part) })
    or postcodes.have_only_a_postcode(parts)
    or (postcodes.have_only_a_lone_number(parts) and have_no_street_word(parts))
}

// This has its own list, so that a word that's added to the code's breaks the proof.
spec fn have_no_street_word(parts: [Str]) -> Bool {
  every part in parts {
    part is not "street" | "road" | "avenue" | "boulevard" | "drive" | "lane" | "court" | "place"
      | "square" | "highway" | "unit" | "way" | "parkway" | "circle" | "terrace" | "trail" | "box"
  }
}

fn is_street_word(word: Str) -> Bool {
  word is "street" | "road" | "avenue" | "boulevard" | "drive" | "lane" | "court" | "place"
    | "square" | "highway" | "unit" | "way" | "parkway" | "circle" | "terrace" | "trail" | "box"
}

// Returns whether a normalized address could be one home's, and not just a town and a postcode.
pub fn is_street_address(address: Str) -> Bool {
  claim if is_just_a_town(address) { not result }

  all_parts = address.words().list()
  has_street_word = all_parts.any(part => is_street_word(part))
  if not has_street_word and postcodes.has_only_an_ambiguous_number(all_parts) { return false }

  parts = postcodes.set_aside(all_parts)
  parts.any(part => part.chars.any(unicode.is_digit))
    and parts.any(part => part.chars.any(unicode.is_letter))
}

pub fn compare(a: Str, b: Str) -> Agreement {
  claim if result is :same | :typo { is_street_address(a) and is_street_address(b) }
  claim if a == b and is_street_address(a) { result == :same }

  first = a.words().list()
  second = b.words().list()
  if first == second {
    return if is_street_address(a) { :same } else { :partial }
  }

  if have_other_numbers(first, second) { return :different }

  // A typo or a missing part may only show in one spelling, as in "Terr", "Fifht" or an "Ohio" that
  // has lost its ZIP code.
  agreement = compare_unequal(spellings.short(first), spellings.short(second))
    else compare_written_out(first, second)
    else return :different
  if agreement == :typo and is_street_address(a) and is_street_address(b) {
    :typo
  } else {
    :partial
  }
}

// Neither has all of the other's plain numbers, in order. That settles most pairs, in any spelling.
fn have_other_numbers(first: [Str], second: [Str]) -> Bool {
  ones = first.filter(word => word.bytes.all(byte => byte.is_digit()))
  others = second.filter(word => word.bytes.all(byte => byte.is_digit()))
  not is_subsequence(ones, others) and not is_subsequence(others, ones)
}

fn compare_written_out(first: [Str], second: [Str]) -> Agreement? {
  if spellings.are_in_the_two_virginias(first, second) { return none }
  compare_unequal(spellings.long(first), spellings.long(second))
}

// Returns :partial or :typo, or none if the two addresses are further apart than that.
fn compare_unequal(first: [Str], second: [Str]) -> Agreement? {
  at = first.common_prefix(second).size

  // One of them lacks its unit, town or postcode.
  if at == first.size or at == second.size { return :partial }
  if is_part_of(first, second) or is_part_of(second, first) { return :partial }

  is_typo = first.size == second.size
    and first[at + 1..] == second[at + 1..]
    and words.digits(first[at]).is_empty()  // 1204A isn't a slip for 1204B.
    and words.misspelling(first[at], second[at]) is not none
  if is_typo { :typo } else { none }
}

// Returns whether `parts` has a number, and is what's left of `whole` when some words are dropped.
fn is_part_of(parts: [Str], whole: [Str]) -> Bool {
  is_subsequence(parts, whole)
    and parts.any(part => part.chars.any(unicode.is_digit) or ordinals.is_word(part))
}

fn is_subsequence(parts: [Str], whole: [Str]) -> Bool {
  var found = 0
  for word in whole {
    if parts.get(found) == word { found += 1 }
  }

  found == parts.size
}
