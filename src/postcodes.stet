// Recognizes the postcode among the words of a normalized address.

import unicode

// Returns the words that are left when the postcode, if there is one, is set aside.
pub fn set_aside(take parts: List<Str>) -> List<Str> {
  shapes = parts.map(part => shape_of(part))
  if (find_lettered(shapes) else find_numeric(parts, shapes)) is some((start, end)) {
    parts.remove_range(start, end)
  }

  parts
}

// Writes each digit as 9 and each letter from a to z as a, so that "ls1" is "aa9".
fn shape_of(word: Str) -> Text {
  var shape = ""
  for c in word.chars {
    shape.push(if c is 'a'..='z' { 'a' } else if unicode.is_digit(c) { '9' } else { '?' })
  }

  shape
}

// The shapes of the two halves of a British or a Canadian postcode.
table are_halves(first: Str, second: Str) -> Bool {
  "a9" or "a99" or "aa9" or "aa99" or "a9a" or "aa9a" | "9aa" => true
  "a9a" | "9a9" => true
  _     | _     => false
}

// Returns where the last British or Canadian postcode starts and ends. Its space is optional.
fn find_lettered(shapes: [Text]) -> (Int, Int)? {
  for at, shape in reverse shapes {
    second = shape.last_bytes(3)
    if are_halves(shape.trim_suffix(second), second) { return (at, at + 1) }
    if at > 0 and are_halves(shapes[at - 1], shape) { return (at - 1, at + 1) }
  }

  none
}

// The same for the last number of five digits, with any extension, unless it's a house's or a
// box's.
fn find_numeric(parts: [Str], shapes: [Text]) -> (Int, Int)? {
  at = try shapes.find_last_where(shape => shape is "99999" | "999999999")
  if parts[..at] is [] | [.., "box"] | [.., "box", "unit"] { return none }  // "#" became "unit".

  has_extension = shapes[at..] is ["99999", "9999", ..]
  (at, if has_extension { at + 2 } else { at + 1 })
}
