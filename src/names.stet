// Reads people's names, and takes them apart. name_matching.stet compares them.

import unicode
import ./sections { Person, has_comma }
import ./suffixes
import ./titles { Untitled }
import ./words

// A name's words, as `words.split` gives them.
pub data Name {
  // "mr" or "ms", or empty if the name had no title that tells those apart.
  title: Text,
  // If the name is one word, it's here, though it may be a family name.
  given: Text,
  middle: List<Text>,
  // This is empty if the name is one word.
  family: Text,
  // "sr", "jr", "iii" or "iv", or empty.
  generation: Text,
  // The name has an "and" in it, or had one after a title.
  is_couple: Bool,
  // If it has an "and" in it, the names that its partners may have.
  partners: List<Name> = [],
} where not given.is_empty()

// Reads "Dr. Robert J. Smith, Jr." or "Smith, Robert". Returns none if there's no name in `text`.
pub fn parse(text: Str) -> Name? {
  claim if result is some(name) and name.middle.has("and") { name.is_couple }

  var name = try parse_whole(text)
  if name.middle.has("and") { name.partners = find_partners(name) }
  name
}

fn parse_whole(text: Str) -> Name? {
  plain = spell_out_and(words.fold(text))
  sections = plain.split(',').map(section => words.split(section))
  Untitled { people, titles: found } = titles.set_aside(sections)
  (spoken, last_generation) = put_in_order(people)

  var middle = split_unspaced(spoken)
  if not middle.any(word => word.chars.any(unicode.is_letter)) { return none }

  given = middle.remove(0)
  family = middle.pop() else ""
  generation = if last_generation.is_empty() {
    suffixes.remove_generation(edit middle)
  } else {
    last_generation
  }

  is_couple = found.has_unnamed_partner or middle.has("and")
  Name {
    title: if found.has_unnamed_partner { "" } else { found.meaning },
    given,
    middle,
    family,
    generation,
    is_couple,
  }
}

// These mean "and" in "Robert/Mary", but not in "c/o".
pub const couple_marks = ascii_set("/+")

// Writes "and" for each "&", and for a mark between two words of two letters or more.
fn spell_out_and(text: Str) -> Text {
  pieces = text.split_in(couple_marks).filter(piece => not piece.is_blank())
  var spelled = ""
  for at, piece in pieces {
    if at > 0 {
      (before, after) = (words.split(pieces[at - 1]), words.split(piece))
      is_and = has_two_letters(before.last() else "") and has_two_letters(after.first() else "")
      spelled.add(if is_and { "&" } else { " " })
    }

    spelled.add(piece)
  }

  spelled.replace("&", " and ")
}

fn has_two_letters(word: Str) -> Bool { word.char_list().count(unicode.is_letter) >= 2 }

// One person's words. `family` is what stood before a comma, if anything did.
data Written { family: List<Text>, rest: List<Text>, generation: Text }

// Returns the people's words in the order in which they're said, and the last one's generation.
fn put_in_order(take people: List<Person>) -> (List<Text>, Text) {
  has_several = people.size > 1
  var written = List<Written>(), word_count = 0
  for edit sections in people {
    word_count += sections.sum(section => section.size)
    is_lone_word = has_several and word_count == 1  // In "MD & Mary Smith" it's no suffix.
    generation: Text = if is_lone_word {
      ""
    } else {
      suffixes.remove(edit sections, edit word_count)
    }

    sections.retain(section => not section.is_empty())

    // In an unspaced script, the family name stays first.
    is_reversed = has_comma(sections) and not is_unspaced(sections.flatten())
    family = if is_reversed { sections.remove(0) } else { [] }
    written.push(Written { family, rest: sections.flatten(), generation })
  }

  var last = written.pop() else panic("a name has a person")
  var spoken = List<Text>()
  for edit partner in written {
    if last.family.is_empty() { last.family = partner.family.take() }  // "Smith, John & Mary"
    spoken.append(partner.rest + partner.family)
    if not partner.generation.is_empty() { spoken.push(partner.generation) }
    spoken.push("and")
  }

  (spoken + last.rest + last.family, last.generation)
}

// Returns the names that a couple's partners may have. The words before an "and" may be given names
// or a whole name, as in "Mary Ann & John Smith" and "Mary Jones & John Smith", so both are listed.
fn find_partners(couple: Name) -> List<Name> {
  all_words = couple.words()
  var named =
    all_words.split_where(word => word == "and").filter_map(part => parse_whole(part.join(" ")))
  if edit named.first() is some(first) { first.title = couple.title }
  for edit partner in named {
    if partner.generation.is_empty() { partner.generation = couple.generation }
  }

  last = named.pop() else return []
  var found: List<Name> = [last]
  for partner in named {
    has_family = not partner.family.is_empty() and not is_initial(partner.family)
    if has_family or last.family.is_empty() { found.push(partner) }
    if not last.family.is_empty() {
      found.push(Name { ..partner, middle: partner.words()[1..], family: last.family })
    }
  }

  found
}

// A Chinese, Japanese or Korean name starts with the family name, and its spaces are optional. The
// first character stands in for the family name, so that it's split alike however it was spaced.
fn split_unspaced(take parts: List<Text>) -> List<Text> {
  if not is_unspaced(parts) { return parts }

  joined = parts.join("")
  first = unicode.first_graphemes(joined, 1)
  if first == joined { parts } else { [joined[first.size..], first] }
}

fn is_unspaced(parts: [Text]) -> Bool { parts.all(part => part.chars.all(is_wide)) }

fn is_wide(c: Char) -> Bool { unicode.char_width(c) == 2 }

pub fn is_initial(word: Str) -> Bool { word.char_count() == 1 and not word.chars.any(is_wide) }

pub fn Name.text(self) -> Text {
  parts = [@title, @given, @middle.join(" "), @family, @generation]
  parts.filter(part => not part.is_empty()).join(" ")
}

// A second partner's titles are left out too, though they're among the name's words.
pub fn Name.text_without_titles(self) -> Text {
  var kept = List<Text>()
  for word in @words() {
    if kept.last() != "and" or not titles.is_dropped_before_a_name(word) { kept.push(word) }
  }

  if not @generation.is_empty() { kept.push(@generation) }
  kept.join(" ")
}

// The name's words in order, without its title and generation.
pub fn Name.words(self) -> List<Text> {
  [[@given], @middle, [@family]].flatten().filter(word => not word.is_empty())
}

// The name without its spaces, so that "Mary Ann De Witt" and "Maryann DeWitt" are equal.
pub fn Name.letters(self) -> Text { "{@given}{@middle.join("")}{@family}" }

// Returns whether both the given name and the family name are spelled out.
pub fn Name.is_full(self) -> Bool {
  not @family.is_empty() and not is_initial(@given) and not is_initial(@family)
}
