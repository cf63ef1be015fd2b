// The 50 US states and the District of Columbia, by name and by two-letter code.

import ./abbreviations

const listing = """
  al alabama, ak alaska, az arizona, ar arkansas, ca california, co colorado, ct connecticut,
  de delaware, dc district of columbia, fl florida, ga georgia, hi hawaii, id idaho, il illinois,
  in indiana, ia iowa, ks kansas, ky kentucky, la louisiana, me maine, md maryland,
  ma massachusetts, mi michigan, mn minnesota, ms mississippi, mo missouri, mt montana,
  ne nebraska, nv nevada, nh new hampshire, nj new jersey, nm new mexico, ny new york,
  nc north carolina, nd north dakota, oh ohio, ok oklahoma, or oregon, pa pennsylvania,
  ri rhode island, sc south carolina, sd south dakota, tn tennessee, tx texas, ut utah, vt vermont,
  va virginia, wa washington, wv west virginia, wi wisconsin, wy wyoming
  """

const names: Map<Text, Text> = Map.of(pairs(), pair => pair)

// These codes are abbreviations too: CT is also Court, and NE Northeast.
const other_meanings: List<(Text, Text)> =
  pairs().filter_map(((code, _)) => (code, "{try abbreviations.spelled_out(code)}"))

// An address can't always say which meaning it has, so both get the code.
const codes: Map<Text, Text> = Map.of(pairs() + other_meanings, ((code, name)) => (name, code))

fn pairs() -> List<(Text, Text)> {
  listing.split(',').map(entry => ("{entry.trim()[..2]}", "{entry.trim()[3..]}"))
}

// As in "district of columbia".
const most_words_in_a_name = 3

// If the words end with a state's name, replaces it with its code. The longest name wins, except in
// "Elm St West, Virginia", whose last word follows a comma.
pub fn abbreviate_last(edit parts: List<Text>, last_follows_comma: Bool) {
  most_words = if last_follows_comma and parts.last() == "virginia" {
    1
  } else {
    most_words_in_a_name
  }

  for start in max(0, parts.size - most_words)..parts.size {
    code = codes.get(parts[start..].join(" ")) else continue
    parts.truncate(start)
    parts.push(code)
    return
  }
}

pub fn name_of(code: Str) -> Str? { try names.get(code) }

pub fn other_meaning_of(code: Str) -> Str? {
  (try other_meanings.first_where(((ambiguous, _)) => ambiguous == code)).1
}
