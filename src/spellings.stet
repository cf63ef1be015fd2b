// The short and the long way to write the words of a normalized address.

import ./ordinals

table abbreviated(word: Str) -> Str? {
  "parkway" => "pkwy"
  "circle"  => "cir"
  "terrace" => "ter"
  "trail"   => "trl"
  else      => none
}

pub fn short(parts: [Str]) -> List<Str> {
  parts.map(part => abbreviated(part) else ordinals.in_digits(part))
}

pub fn long(parts: [Str]) -> List<Str> { parts.map(part => ordinals.in_words(part)) }
