// Normalizes and compares phone numbers.

import unicode
import ./agreement { Agreement }
import ./words

// A country's calling code, such as 1 for the United States or 44 for the United Kingdom.
pub type CallingCode = Int where 1 <= it <= 999

// Shorter numbers are extensions or fragments, which strangers may share.
const fewest_phone_digits = 7

// Returns the digits without a trunk prefix, after a "+" if the number is in another country than
// `home`. An extension follows an "x", since it's what tells colleagues apart. Returns none if
// the number is too short or is damaged.
pub fn normalize(text: Str, home: CallingCode?) -> Text? {
  plain = words.fold(text).replace("(0)", "")
  (number, rest) = split_off_extension(plain)
  digits = words.digits(number)
  if digits.trim_chars("0").is_empty() or digits.size < fewest_phone_digits { return none }
  if is_damaged(text) { return none }

  extension = words.digits(rest)
  suffix = if extension.is_empty() { "" } else { "x{extension}" }
  if not number.has('+') and not digits.starts_with("00") {
    // North America's trunk prefix is 1, and most others are 0.
    return "{digits.trim_prefix(if home == 1 { "1" } else { "0" })}{suffix}"
  }

  international = digits.trim_prefix("00")
  if home is some(code) and international.strip_prefix("{code}") is some(national) {
    return "{national.trim_prefix("0")}{suffix}"
  }

  "+{international}{suffix}"
}

// The x may be that of "ext".
const extension_marks = ascii_set("x#")

// Returns the text before the extension, and the rest. `plain` is in lower case.
fn split_off_extension(plain: Str) -> (Str, Str) {
  at = plain.find_in(extension_marks) else plain.size
  (plain[..at], plain[at..])
}

const in_most_phones = ascii_set("0123456789 ()+-")

// Returns whether a phone was masked, or taken for a number by a spreadsheet.
pub fn is_damaged(phone: Str) -> Bool {
  if phone.skip(0, in_most_phones) == phone.size { return false }  // This only saves time.

  plain = words.fold(phone)
  is_masked(plain) or is_from_a_spreadsheet(split_off_extension(plain).0)
}

const masks = ascii_set("x*")
const around_masks = ascii_set_where(c => c is not 'a'..='z' | '0'..='9' | '*')

// Two x's or stars in a row stand for digits, unless they're part of a note, as in "(Exxon)".
fn is_masked(phone: Str) -> Bool {
  // An "ext" ends a part, so that its letters don't make a note of the masks beside it.
  has_two_masks(phone) and phone.replace("ext", " ").split_in(around_masks).any(part => {
    is_note = not part.bytes.any(byte => byte.is_digit())
      and not part.trim_chars(masks).is_empty()
      and not part.starts_with("xx")
    has_two_masks(part) and not is_note
  })
}

fn has_two_masks(text: Str) -> Bool {
  for at in 1..text.size {
    if masks.has(text[at - 1]) and masks.has(text[at]) { return true }
  }

  false
}

// As in "4.47912e+11" or "2175550134.0", whatever signs or quotes are around it.
fn is_from_a_spreadsheet(phone: Str) -> Bool {
  (number, rest) = unicode.trim_where(phone, c => not unicode.is_digit(c)).cut('e')
  exponent = rest else return number.strip_suffix(".0") is some(whole) and are_digits(whole)

  parts = number.replace(",", ".").split('.').map(part => are_digits(part))
  parts is [true] | [true, true] and are_digits(exponent.trim_chars(ascii_set("+-")))
}

fn are_digits(text: Str) -> Bool { text.chars.all(unicode.is_digit) }

pub fn compare(a: Str, b: Str) -> Agreement {
  if a == b { :same } else { :different }
}
