// Reads a name's titles, which may stand before the name or after a given name.

import ./sections { Person, Section, has_comma, split_at_and }
import ./suffixes

// A title means "mr" or "ms", or nothing if it doesn't tell those apart.
table meaning_of(word: Str) -> Str? {
  "mr" or "mister" or "sir"       => "mr"
  "mrs" or "ms" or "miss"         => "ms"
  "dr" or "prof" or "rev" or "mx" => ""
  else                            => none
}

fn is_title(word: Str) -> Bool { meaning_of(word) is not none }

// "Unknown" and "FNU" (first name unknown) stand where a given name is missing. So they're dropped
// before a name, as a title is, but after a given name they're ordinary words.
pub fn is_dropped_before_a_name(word: Str) -> Bool { is_title(word) or word is "unknown" | "fnu" }

// What the titles say of a name.
pub data Titles {
  // The meaning of the first person's last title that has one.
  meaning: Text = "",
  // A title was all of one partner's name, as in "Mr & Mrs Smith".
  has_unnamed_partner: Bool = false,
}

fn Titles.add(edit self, word: Str) {
  if meaning_of(word) is some(meaning) and not meaning.is_empty() { @meaning = meaning }
}

// A name's people, with the first one's titles taken out. Any other keeps theirs, in front of their
// given names, so that they're found when that partner's name is read by itself.
pub data Untitled { people: List<Person>, titles: Titles }

pub fn set_aside(take sections: List<Section>) -> Untitled {
  var titles = remove_leading_titles(edit sections)
  if not sections.any(section => section.any(word => is_title(word))) {
    return Untitled { people: split_at_and(sections), titles }
  }

  // A joint title's "and" has to go before the name is split into people.
  if remove_joint_title(edit sections) { titles.has_unnamed_partner = true }

  var people = split_at_and(sections), later = Titles {}
  for place in find_given_names(people) {
    edit section = people[place.person][place.section]
    found = remove_titles_before(edit section, place.end)
    if place.person == 0 {
      for word in found { later.add(word) }
    } else {
      section = found + section.take()
    }
  }

  // If the titles disagree, one that came first wins.
  if titles.meaning.is_empty() { titles.meaning = later.meaning }
  Untitled { people, titles }
}

// Removes the titles that begin the first person's sections.
fn remove_leading_titles(edit sections: [Section]) -> Titles {
  var titles = Titles {}
  for edit section in sections {
    var end = 0
    while section.get(end) is some(word) and is_dropped_before_a_name(word) {
      titles.add(word)
      end += 1
      if section[end..] is ["and", _, ..] {
        titles.has_unnamed_partner = true
        end += 1
      }
    }

    section.remove_range(0, end)
    if section.has("and") { break }
  }

  titles
}

// Removes a couple's titles that follow the last given name, as in "Smith, Robert Mr & Mrs", and
// returns whether it did. In "Smith, Robert Mr & Mrs Mary", each title is one partner's.
fn remove_joint_title(edit sections: [Section]) -> Bool {
  bare = suffixes.without(sections)
  last = bare.find_last_where(section => not section.is_empty()) else return false
  end = if has_comma(bare) { bare[last].size } else { bare[last].size - 1 }
  given = bare[last][..end].find_last_where(word => not is_title(word) and word != "and")
    else return false

  [first, .., second] = bare[last][given + 1..end] else return false
  is_joint = is_title(first) and is_title(second) and bare[last][given..end].has("and")
  if is_joint { sections[last].remove_range(given + 1, end) }
  is_joint
}

// The words of one person's section, up to `end`.
data Place { person: Int, section: Int, end: Int }

// Returns where the given and middle names stand, since a family name is never taken for a title.
// The family name is what comes before a person's comma, or if nobody has one, the last word.
fn find_given_names(people: [Person]) -> List<Place> {
  var places = List<Place>(), has_family = false
  for person, sections in people {
    bare = suffixes.without(sections)
    first = bare.find_where(section => not section.is_empty()) else continue
    is_reversed = has_comma(bare)
    if is_reversed { has_family = true }

    if person == people.size - 1 and not has_family {
      places.push(Place { person, section: first, end: bare[first].size - 1 })
    } else {
      start = if is_reversed { first + 1 } else { first }
      for section in start..sections.size {
        places.push(Place { person, section, end: sections[section].size })
      }
    }
  }

  places
}

// Removes the titles among the words before `end`, and returns them in order.
fn remove_titles_before(edit section: Section, end: Int) -> List<Text> {
  found = section[..end].filter(word => is_title(word))
  if found.is_empty() { return [] }

  rest = section.split_off(end)
  section.retain(word => not is_title(word))
  section.append(rest)
  found
}
