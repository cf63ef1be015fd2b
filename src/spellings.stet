// The short and the long way to write the words of a normalized address.

import ./ordinals
import ./postcodes
import ./states

// CT and NE are read here as they would be with no ZIP code after them.
table short_word(word: Str) -> Str? {
  "parkway" => "pkwy"
  "circle"  => "cir"
  "terrace" => "ter"
  "trail"   => "trl"
  "ct"      => "court"
  "ne"      => "northeast"
  else      => none
}

pub fn short(parts: [Str]) -> List<Str> {
  parts.map(part => short_word(part) else ordinals.in_digits(part))
}

pub fn long(parts: [Str]) -> List<Str> {
  var written = List<Str>()
  for at, part in parts {
    if is_before_zip(parts, at) and states.name_of(part) is some(name) {
      written.append(name.words().list())
    } else {
      written.push(ordinals.in_words(part))
    }
  }

  written
}

// Written out, one of these states would pass for the other with a word missing.
pub fn are_in_the_two_virginias(a: [Str], b: [Str]) -> Bool {
  (is_in(a, "va") and is_in(b, "wv")) or (is_in(a, "wv") and is_in(b, "va"))
}

fn is_in(parts: [Str], state: Str) -> Bool {
  parts.find_last_where(part => part == state) is some(at) and is_before_zip(parts, at)
}

fn is_before_zip(parts: [Str], at: Int) -> Bool {
  parts.get(at + 1) is some(next) and postcodes.may_be_zip(next)
}
