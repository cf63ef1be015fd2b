// Normalizes and compares e-mail addresses, phone numbers, postal addresses and birth dates.
// Each `normalize_` function returns none for text that it can't read.

import time
import unicode
import ./agreement { Agreement }
import ./ordinals
import ./postcodes
import ./spellings
import ./states
import ./words

// Dots and "+tags" are kept, since at many providers they name another mailbox.
pub fn normalize_email(text: Str) -> Text? {
  (_, bracketed) = text.cut('<')  // As in "Bob <bob@example.com>".
  typed = if bracketed is some(inside) { try unicode.trim(inside).strip_suffix(">") } else { text }
  email = unicode.name_key(typed).trim_prefix("mailto:")
  (mailbox, rest) = email.cut('@')
  domain = try rest

  is_domain = domain.has('.') and not domain.has('@') and domain.split('.').all(part => part != "")
  if mailbox.is_empty() or not is_domain or email.chars.any(c => c.is_space()) { return none }
  if has_star(email) or has_stray_mark(email) { none } else { email }
}

// A list that was copied from a mail program leaves these, as in "bob@example.com;".
fn has_stray_mark(email: Str) -> Bool {
  first = email.chars.first() else return false
  (email.chars.last() is some(last) and unicode.is_punctuation_or_symbol(last))
    or first is '"' | '\'' | '`' | '<' | '>' | ',' | ';'
    or first is '\u{ff02}' | '＇' | '\u{ff40}' | '＜' | '＞' | '，' | '；' | '、' | '،' | '؛'
    or unicode.category(first) is :open_punctuation | :close_punctuation | :initial_punctuation
      | :final_punctuation
}

// Stars hide some of an e-mail address, so that it may be anyone's.
pub fn has_star(email: Str) -> Bool { email.chars.any(c => c is '*' | '＊') }

pub fn compare_emails(a: Str, b: Str) -> Agreement {
  if a == b { :same } else if words.misspelling(a, b) is none { :different } else { :typo }
}

// A country's calling code, such as 1 for the United States or 44 for the United Kingdom.
pub type CallingCode = Int where 1 <= it <= 999

// Shorter numbers are extensions or fragments, which strangers may share.
const fewest_phone_digits = 7

// Returns the digits without a trunk prefix, after a "+" if the number is in another country than
// `home`. An extension follows an "x", since it's what tells colleagues apart.
pub fn normalize_phone(text: Str, home: CallingCode?) -> Text? {
  plain = words.fold(text).replace("(0)", "").replace("#", "x")
  (number, rest) = plain.cut('x')
  digits = words.digits(number)
  if digits.trim_chars("0").is_empty() or digits.size < fewest_phone_digits { return none }
  if has_lost_digits(text) { return none }

  extension = words.digits(rest else "")
  suffix = if extension.is_empty() { "" } else { "x{extension}" }
  if not number.has('+') and not digits.starts_with("00") {
    // North America's trunk prefix is 1, and most others are 0.
    return "{digits.trim_prefix(if home == 1 { "1" } else { "0" })}{suffix}"
  }

  international = digits.trim_prefix("00")
  if home is some(code) and international.strip_prefix("{code}") is some(national) {
    return "{national.trim_prefix("0")}{suffix}"
  }

  "+{international}{suffix}"
}

const in_most_phones = ascii_set("0123456789 ()+-")

// Returns whether a phone was masked, or taken for a number by a spreadsheet.
pub fn has_lost_digits(phone: Str) -> Bool {
  if phone.skip(0, in_most_phones) == phone.size { return false }  // This only saves time.

  plain = words.fold(phone).replace("ext", "#")
  is_masked(plain) or is_from_a_spreadsheet(plain.cut('#').0.cut('x').0)
}

const masks = ascii_set("x*")
const around_masks = ascii_set_where(c => c is not 'a'..='z' | '0'..='9' | '*')

// Two x's or stars in a row stand for digits, unless they're part of a note, as in "(Exxon)".
fn is_masked(phone: Str) -> Bool {
  has_two_masks(phone) and phone.split_in(around_masks).any(part => {
    is_note = not part.bytes.any(byte => byte.is_digit())
      and not part.trim_chars(masks).is_empty()
      and not part.starts_with("xx")
    has_two_masks(part) and not is_note
  })
}

fn has_two_masks(text: Str) -> Bool {
  for at in 1..text.size {
    if masks.has(text[at - 1]) and masks.has(text[at]) { return true }
  }

  false
}

// As in "4.47912e+11" or "2175550134.0", whatever signs or quotes are around it.
fn is_from_a_spreadsheet(phone: Str) -> Bool {
  (number, rest) = unicode.trim_where(phone, c => not unicode.is_digit(c)).cut('e')
  exponent = rest else return number.strip_suffix(".0") is some(whole) and are_digits(whole)

  parts = number.replace(",", ".").split('.').map(part => are_digits(part))
  parts is [true] | [true, true] and are_digits(exponent.trim_chars(ascii_set("+-")))
}

fn are_digits(text: Str) -> Bool { text.chars.all(unicode.is_digit) }

pub fn compare_phones(a: Str, b: Str) -> Agreement {
  if a == b { :same } else { :different }
}

table spelled_out(word: Str) -> Str? {
  "st" or "str" => "street"
  "rd"          => "road"
  "ave" or "av" => "avenue"
  "blvd"        => "boulevard"
  "dr"          => "drive"
  "ln"          => "lane"
  "ct"          => "court"
  "pl"          => "place"
  "sq"          => "square"
  "hwy"         => "highway"
  "pkwy"        => "parkway"
  "cir"         => "circle"
  "ter"         => "terrace"
  "trl"         => "trail"
  "n"           => "north"
  "s"           => "south"
  "e"           => "east"
  "w"           => "west"
  "ne"          => "northeast"
  "nw"          => "northwest"
  "se"          => "southeast"
  "sw"          => "southwest"
  "apt" or "apartment" or "flat" or "suite" or "ste" => "unit"
  else          => none
}

// Returns the address's words, with abbreviations spelled out, a numbered street in digits, a state
// as its code, and a gap in its postcode.
pub fn normalize_address(text: Str) -> Text? {
  var parts = List<Text>(), last_follows_comma = false
  for clause in words.fold(text).replace("#", " unit ").split(',') {
    for at, word in words.split(clause) {
      if postcodes.may_be_zip(word) { states.abbreviate_last(edit parts, last_follows_comma) }
      if word == "box" and parts is [.., "p", "o"] | [.., "post", "office"] {
        parts.truncate(parts.size - 2)
        parts.push("po")
      }

      part = spelled_out(word) else word
      if part != "unit" or parts.last() != "unit" { parts.push(part) }  // As in "Apt #4".
      last_follows_comma = at == 0
    }
  }

  if parts.is_empty() { return none }

  address = postcodes.join_with_gap(parts.map(part => part[..]))
  if not parts.any(part => ordinals.is_word(part)) { return address }

  // A digit mustn't make a home of a town, such as "Second Mesa, AZ 86043".
  numbered = postcodes.join_with_gap(parts.map(part => ordinals.in_digits(part)))
  if is_street_address(numbered) == is_street_address(address) { numbered } else { address }
}

// Returns one text for all spellings of a normalized address, even if only some pass for a home.
pub fn address_key(address: Str) -> Text {
  address.words().map(part => ordinals.in_digits(part)).join(" ")
}

// A normalized address has no digits, none but its postcode's, or a lone number and no street word.
pub spec fn is_just_a_town(address: Str) -> Bool {
  spec parts = address.words().list()
  (every part in parts { not postcodes.has_digit(part) })
    or postcodes.have_only_a_postcode(parts)
    or (postcodes.have_only_a_lone_number(parts) and have_no_street_word(parts))
}

// This has its own list, so that a word that's added to the code's breaks the proof.
spec fn have_no_street_word(parts: [Str]) -> Bool {
  every part in parts {
    part is not "street" | "road" | "avenue" | "boulevard" | "drive" | "lane" | "court" | "place"
      | "square" | "highway" | "unit" | "way" | "parkway" | "circle" | "terrace" | "trail" | "box"
  }
}

fn is_street_word(word: Str) -> Bool {
  word is "street" | "road" | "avenue" | "boulevard" | "drive" | "lane" | "court" | "place"
    | "square" | "highway" | "unit" | "way" | "parkway" | "circle" | "terrace" | "trail" | "box"
}

// Returns whether a normalized address could be one home's, and not just a town and a postcode.
pub fn is_street_address(address: Str) -> Bool {
  claim if is_just_a_town(address) { not result }

  all_parts = address.words().list()
  has_street_word = all_parts.any(part => is_street_word(part))
  if not has_street_word and postcodes.has_only_an_ambiguous_number(all_parts) { return false }

  parts = postcodes.set_aside(all_parts)
  parts.any(part => part.chars.any(unicode.is_digit))
    and parts.any(part => part.chars.any(unicode.is_letter))
}

pub fn compare_addresses(a: Str, b: Str) -> Agreement {
  claim if result is :same | :typo { is_street_address(a) and is_street_address(b) }
  claim if a == b and is_street_address(a) { result == :same }

  first = a.words().list()
  second = b.words().list()
  if first == second {
    return if is_street_address(a) { :same } else { :partial }
  }

  if have_other_numbers(first, second) { return :different }

  // A typo or a missing part may only show in one spelling, as in "Terr", "Fifht" or an "Ohio" that
  // has lost its ZIP code.
  agreement = compare_unequal(spellings.short(first), spellings.short(second))
    else compare_written_out(first, second)
    else return :different
  if agreement == :typo and is_street_address(a) and is_street_address(b) {
    :typo
  } else {
    :partial
  }
}

// Neither has all of the other's plain numbers, in order. That settles most pairs, in any spelling.
fn have_other_numbers(first: [Str], second: [Str]) -> Bool {
  ones = first.filter(word => word.bytes.all(byte => byte.is_digit()))
  others = second.filter(word => word.bytes.all(byte => byte.is_digit()))
  not is_subsequence(ones, others) and not is_subsequence(others, ones)
}

fn compare_written_out(first: [Str], second: [Str]) -> Agreement? {
  if spellings.are_in_the_two_virginias(first, second) { return none }
  compare_unequal(spellings.long(first), spellings.long(second))
}

// Returns :partial or :typo, or none if the two addresses are further apart than that.
fn compare_unequal(first: [Str], second: [Str]) -> Agreement? {
  at = first.common_prefix(second).size

  // One of them lacks its unit, town or postcode.
  if at == first.size or at == second.size { return :partial }
  if is_part_of(first, second) or is_part_of(second, first) { return :partial }

  is_typo = first.size == second.size
    and first[at + 1..] == second[at + 1..]
    and words.digits(first[at]).is_empty()  // 1204A isn't a slip for 1204B.
    and words.misspelling(first[at], second[at]) is not none
  if is_typo { :typo } else { none }
}

// Returns whether `parts` has a number, and is what's left of `whole` when some words are dropped.
fn is_part_of(parts: [Str], whole: [Str]) -> Bool {
  is_subsequence(parts, whole)
    and parts.any(part => part.chars.any(unicode.is_digit) or ordinals.is_word(part))
}

fn is_subsequence(parts: [Str], whole: [Str]) -> Bool {
  var found = 0
  for word in whole {
    if parts.get(found) == word { found += 1 }
  }

  found == parts.size
}

// The year has four digits, and comes first or last. The month comes before the day, unless the
// date starts with a day that's over 12.
pub fn normalize_birth_date(text: Str) -> time.Date? {
  // A database may add a time, after a T or a space.
  parts = words.split(words.fold(text).cut('t').0)
  [first, second, third, ..] = parts else return none
  (a, b, c) = (try first.to_int(), try second.to_int(), try third.to_int())
  if first.size == 4 { return time.Date.of(a, b, c) }
  if third.size != 4 { return none }
  if a > 12 { time.Date.of(c, b, a) } else { time.Date.of(c, a, b) }
}

pub fn compare_birth_dates(a: time.Date, b: time.Date) -> Agreement {
  if a == b { return :same }

  has_day_for_month = a.year == b.year and a.month == b.day and a.day == b.month
  if has_day_for_month or words.typo(a.text(), b.text()) is not none { :typo } else { :different }
}

pub proof fn birth_dates_are_symmetric(a: time.Date, b: time.Date) {
  claim compare_birth_dates(a, b) == compare_birth_dates(b, a)
}
