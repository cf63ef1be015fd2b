// The abbreviations of an address's words. ordinals.stet and states.stet have its other spellings.

pub table spelled_out(word: Str) -> Str? {
  "st" or "str" => "street"
  "rd"          => "road"
  "ave" or "av" => "avenue"
  "blvd"        => "boulevard"
  "dr"          => "drive"
  "ln"          => "lane"
  "ct"          => "court"
  "pl"          => "place"
  "sq"          => "square"
  "hwy"         => "highway"
  "pkwy"        => "parkway"
  "cir"         => "circle"
  "ter"         => "terrace"
  "trl"         => "trail"
  "n"           => "north"
  "s"           => "south"
  "e"           => "east"
  "w"           => "west"
  "ne"          => "northeast"
  "nw"          => "northwest"
  "se"          => "southeast"
  "sw"          => "southwest"
  "apt" or "apartment" or "flat" or "suite" or "ste" => "unit"
  else          => none
}

// A typo is always looked for in a word as it's written out. It's looked for in these abbreviations
// too, since people write them with a letter more, as in "Pkway", "Circ" and "Terr". Adding another
// would merge more records: with "blvd" here, "Bvld" would be a typo.
const compared_short = ["pkwy", "cir", "ter", "trl"]

const short_forms: List<(Text, Text)> = compared_short.map(
  short => ("{spelled_out(short) else panic("each is in the table")}", "{short}")
)

// Returns the word's abbreviation, if a typo is looked for in that too.
pub fn short_form(word: Str) -> Str? {
  (try short_forms.first_where(((long, _)) => long == word)).1
}
