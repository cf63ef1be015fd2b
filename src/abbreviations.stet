// The abbreviations of an address's words. ordinals.stet and states.stet have its other spellings.

// A typo is always looked for in the word as it's written out. If `shows_typos` is set, it's looked
// for in the abbreviation too, since people write those four with a letter more, as in "Pkway",
// "Circ" and "Terr". Setting it for another would merge more: "Bvld" would be a typo for "Blvd".
table Abbreviation | word: Str   | shows_typos: Bool {
  st               | "street"    | false
  str              | "street"    | false
  rd               | "road"      | false
  ave              | "avenue"    | false
  av               | "avenue"    | false
  blvd             | "boulevard" | false
  dr               | "drive"     | false
  ln               | "lane"      | false
  ct               | "court"     | false
  pl               | "place"     | false
  sq               | "square"    | false
  hwy              | "highway"   | false
  pkwy             | "parkway"   | true
  cir              | "circle"    | true
  ter              | "terrace"   | true
  trl              | "trail"     | true
  n                | "north"     | false
  s                | "south"     | false
  e                | "east"      | false
  w                | "west"      | false
  ne               | "northeast" | false
  nw               | "northwest" | false
  se               | "southeast" | false
  sw               | "southwest" | false
  apt              | "unit"      | false
  apartment        | "unit"      | false
  flat             | "unit"      | false
  suite            | "unit"      | false
  ste              | "unit"      | false
}

// Returns the word that `part` stands for, or none if it's no abbreviation.
pub fn spelled_out(part: Str) -> Str? { Abbreviation.from_name(part)?.word }

const showing_typos = Abbreviation.all.filter(abbreviation => abbreviation.shows_typos)

// Returns the word's abbreviation, if a typo is looked for in that too.
pub fn short_form(word: Str) -> Str? {
  showing_typos.first_where(abbreviation => abbreviation.word == word)?.name
}
