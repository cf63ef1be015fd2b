// Recognizes the postcode among the words of a normalized address.

import unicode

// The only digits in these words are a postcode's, as in a town with its postcode.
pub spec fn have_only_a_postcode(parts: [Str]) -> Bool {
  opaque
  any start in 0..parts.size {
    any end in start + 1..=parts.size { is_only_postcode(parts, start, end) }
  }
}

spec fn is_only_postcode(parts: [Str], start: Int, end: Int) -> Bool {
  0 <= start < end <= parts.size
    and is_postcode(parts.map(part => outline(part))[start..end], parts[..start])
    and every at, part in parts { start <= at < end or not has_digit(part) }
}

// The only digits in these words are one number of four or five digits, or one ZIP+4.
pub spec fn have_only_a_lone_number(parts: [Str]) -> Bool {
  opaque
  any start in 0..parts.size {
    any end in start + 1..=parts.size { is_lone_number(parts, start, end) }
  }
}

spec fn is_lone_number(parts: [Str], start: Int, end: Int) -> Bool {
  spec shapes = parts.map(part => outline(part))
  0 <= start < end <= parts.size
    and (shapes[start..end] is ["9999"] or is_numeric(shapes[start..end]))
    and every at, part in parts { start <= at < end or not has_digit(part) }
}

// This repeats the shapes below, so that one that's dropped from there breaks the proof.
spec fn is_postcode(shapes: [[u8]], before: [Str]) -> Bool {
  is_lettered(shapes)
    or (is_numeric(shapes) and before is not [] | [.., "box"] | [.., "box", "unit"])
}

spec fn is_lettered(shapes: [[u8]]) -> Bool {
  shapes is ["a9" | "a99" | "aa9" | "aa99" | "a9a" | "aa9a", "9aa"]
    | ["a9a", "9a9"]
    | ["a99aa" | "a999aa" | "aa99aa" | "aa999aa" | "a9a9aa" | "aa9a9aa" | "a9a9a9"]
}

spec fn is_numeric(shapes: [[u8]]) -> Bool {
  shapes is ["99999"] | ["99999", "9999"] | ["999999999"]
}

spec fn outline(word: Str) -> [u8] {
  word.chars.remaining()
    .map(c => if c is 'a'..='z' { 'a' } else if unicode.is_digit(c) { '9' } else { '?' })
}

pub spec fn has_digit(word: Str) -> Bool { word.chars.any(unicode.is_digit) }

// Returns the words that are left when the postcode, if there is one, is set aside.
pub fn set_aside(take parts: List<Str>) -> List<Str> {
  claim every part in result { parts.has(part) }
  claim if have_only_a_postcode(parts) {
    every part in result { not has_digit(part) }
  }

  shapes = parts.map(part => shape_of(part))
  if find(parts, shapes) is some((start, end)) { parts.remove_range(start, end) }

  parts
}

// Returns whether the only digits are one number that may be a postcode, or may be a house's.
pub fn has_only_an_ambiguous_number(parts: [Str]) -> Bool {
  claim if have_only_a_lone_number(parts) { result }

  start = parts.find_where(part => part.chars.any(unicode.is_digit)) else return false
  last = parts.find_last_where(part => part.chars.any(unicode.is_digit)) else return false
  parts[start..=last].map(part => shape_of(part)) is ["9999" | "99999" | "999999999"]
    | ["99999", "9999"]
}

// Returns whether the word has the shape of a ZIP code, or of a ZIP+4 with no gap.
pub fn may_be_zip(word: Str) -> Bool {
  word.chars.all(unicode.is_digit) and word.char_count() is 5 | 9
}

// Joins the words, with a space between the postcode's two halves even if it was typed without one.
pub fn join_with_gap(take parts: List<Str>) -> Text {
  shapes = parts.map(part => shape_of(part))
  if find(parts, shapes) is some((start, end)) and end == start + 1 and shapes[start] != "99999" {
    code = parts[start]
    first_size = if shapes[start] == "999999999" { 5 } else { shapes[start].size - 3 }
    first = unicode.first_graphemes(code, first_size)
    parts[start] = first
    parts.insert(end, code[first.size..])
  }

  parts.join(" ")
}

// Returns where the postcode starts and ends.
fn find(parts: [Str], shapes: [Text]) -> (Int, Int)? {
  find_lettered(shapes) else find_numeric(parts, shapes)
}

// Writes each digit as 9 and each letter from a to z as a, so that "ls1" is "aa9".
fn shape_of(word: Str) -> Text {
  claim result == outline(word)
  claim if not has_digit(word) { not result.has('9') }

  var shape = ""
  for c in word.chars {
    shape.push(if c is 'a'..='z' { 'a' } else if unicode.is_digit(c) { '9' } else { '?' })
  }

  shape
}

// The shapes of the two halves of a British or a Canadian postcode.
table are_halves(first: Str, second: Str) -> Bool {
  "a9" or "a99" or "aa9" or "aa99" or "a9a" or "aa9a" | "9aa" => true
  "a9a" | "9a9" => true
  _     | _     => false
}

// Returns where the last British or Canadian postcode starts and ends. Its space is optional.
fn find_lettered(shapes: [Text]) -> (Int, Int)? {
  claim if result is some((start, end)) {
    0 <= start < end <= shapes.size and is_lettered(shapes[start..end])
  }

  claim if result is none {
    every start in 0..shapes.size {
      every end in start + 1..=shapes.size { not is_lettered(shapes[start..end]) }
    }
  }

  for at, shape in reverse shapes {
    second = shape.last_bytes(3)
    if are_halves(shape.trim_suffix(second), second) { return (at, at + 1) }
    if at > 0 and are_halves(shapes[at - 1], shape) { return (at - 1, at + 1) }
  }

  none
}

// The same for the last number of five digits, with any extension, unless it's a house's or a
// box's.
fn find_numeric(parts: [Str], shapes: [Text]) -> (Int, Int)? {
  at = try shapes.find_last_where(shape => shape is "99999" | "999999999")
  if parts[..at] is [] | [.., "box"] | [.., "box", "unit"] { return none }  // "#" became "unit".

  has_extension = shapes[at..] is ["99999", "9999", ..]
  (at, if has_extension { at + 2 } else { at + 1 })
}
