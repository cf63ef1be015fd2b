// Takes people's names apart, and compares them.

part proofs/names

import unicode
import ./agreement { Agreement }
import ./nicknames
import ./words

// A name's words, as `words.split` gives them.
pub data Name {
  // "mr" or "ms", or empty if the name had no title that tells those apart.
  title: Text,
  // If the name is one word, it's here, though it may be a family name.
  given: Text,
  middle: List<Text>,
  // This is empty if the name is one word.
  family: Text,
  // "sr", "jr", "iii" or "iv", or empty.
  generation: Text,
  // The name has an "and" in it, or had one after a title.
  is_couple: Bool,
  // If it has an "and" in it, the names that its partners may have.
  partners: List<Name> = [],
} where not given.is_empty()

table title_of(word: Str) -> Str? {
  "mr" or "mister" or "sir"       => "mr"
  "mrs" or "ms" or "miss"         => "ms"
  "unknown" or "fnu"              => ""  // These stand in for a given name.
  "dr" or "prof" or "rev" or "mx" => ""
  else                            => none
}

// After a given name, a word that stands in for one is no title.
fn is_title(word: Str) -> Bool { title_of(word) is not none and word is not "unknown" | "fnu" }

table generation_of(word: Str) -> Str? {
  "sr" or "senior"         => "sr"
  "jr" or "junior" or "ii" => "jr"
  "iii"                    => "iii"
  "iv"                     => "iv"
  "phd" or "md" or "esq"   => ""  // Without dots, these are dropped even after a lone name.
  else                     => none
}

// Reads "Dr. Robert J. Smith, Jr." or "Smith, Robert". Returns none if there's no name in `text`.
pub fn parse(text: Str) -> Name? {
  claim if result is some(name) and name.middle.has("and") { name.is_couple }

  var name = try parse_whole(text)
  if name.middle.has("and") { name.partners = find_partners(name) }
  name
}

fn parse_whole(text: Str) -> Name? {
  plain = spell_out_and(words.fold(text))
  sections = plain.split(',').map(section => words.split(section))
  (people, title, has_unnamed_partner) = split_off_titles(sections)
  (spoken, last_generation) = put_in_order(people)

  var middle = split_unspaced(spoken)
  if not middle.any(word => word.chars.any(unicode.is_letter)) { return none }

  given = middle.remove(0)
  family = middle.pop() else ""
  generation = if last_generation.is_empty() {
    remove_generation(edit middle)
  } else {
    last_generation
  }

  is_couple = has_unnamed_partner or middle.has("and")
  Name {
    title: if has_unnamed_partner { "" } else { title },
    given,
    middle,
    family,
    generation,
    is_couple,
  }
}

// These mean "and" in "Robert/Mary", but not in "c/o".
pub const couple_marks = ascii_set("/+")

// Writes "and" for each "&", and for a mark between two words of two letters or more.
fn spell_out_and(text: Str) -> Text {
  pieces = text.split_in(couple_marks).filter(piece => not piece.is_blank())
  var spelled = ""
  for at, piece in pieces {
    if at > 0 {
      (before, after) = (words.split(pieces[at - 1]), words.split(piece))
      is_and = has_two_letters(before.last() else "") and has_two_letters(after.first() else "")
      spelled.add(if is_and { "&" } else { " " })
    }

    spelled.add(piece)
  }

  spelled.replace("&", " and ")
}

fn has_two_letters(word: Str) -> Bool { word.char_list().count(unicode.is_letter) >= 2 }

// The words between a name's commas.
type Section = List<Text>

// Returns each person's sections, and what `remove_titles` does, wherever the titles stood.
fn split_off_titles(take sections: List<Section>) -> (List<List<Section>>, Text, Bool) {
  (title, has_unnamed_partner) = remove_titles(edit sections)
  if not sections.any(section => section.any(word => is_title(word))) {
    return (split_at_and(sections), title, has_unnamed_partner)
  }

  had_joint_title = remove_joint_title(edit sections)
  var people = split_at_and(sections)
  move_titles_first(edit people)
  (later_title, _) = remove_titles(edit people[0])
  (
    people,
    if title.is_empty() { later_title } else { title },
    has_unnamed_partner or had_joint_title,
  )
}

// Removes the titles that begin the first person's sections, and returns the last. Also returns
// whether a title was all of one partner's name, as in "Mr & Mrs Smith".
fn remove_titles(edit sections: [Section]) -> (Text, Bool) {
  var title = "", has_unnamed_partner = false
  for edit section in sections {
    var end = 0
    while section.get(end) is some(word) and title_of(word) is some(found) {
      if not found.is_empty() { title = found }
      end += 1
      if section[end..] is ["and", _, ..] {
        has_unnamed_partner = true
        end += 1
      }
    }

    section.remove_range(0, end)
    if section.has("and") { break }
  }

  (title, has_unnamed_partner)
}

// Removes a couple's titles that follow the last given name, as in "Smith, Robert Mr & Mrs", and
// returns whether it did. In "Smith, Robert Mr & Mrs Mary", each title is one partner's.
fn remove_joint_title(edit sections: [Section]) -> Bool {
  bare = without_suffixes(sections)
  last = bare.find_last_where(section => not section.is_empty()) else return false
  has_comma = bare[..last].any(section => not section.is_empty())
  end = if has_comma { bare[last].size } else { bare[last].size - 1 }
  given = bare[last][..end].find_last_where(word => not is_title(word) and word != "and")
    else return false

  [first, .., second] = bare[last][given + 1..end] else return false
  is_joint = is_title(first) and is_title(second) and bare[last][given..end].has("and")
  if is_joint { sections[last].remove_range(given + 1, end) }
  is_joint
}

// Moves each title that follows a given or middle name to the start of its section. A family name
// stays as it is: it's what comes before a person's comma, or if there's none, the last word.
fn move_titles_first(edit people: [List<Section>]) {
  var has_family = false
  last = people.size - 1
  for at, edit sections in people {
    bare = without_suffixes(sections)
    first = bare.find_where(section => not section.is_empty()) else continue
    has_comma = bare[first + 1..].any(section => not section.is_empty())
    if has_comma { has_family = true }

    if at == last and not has_family {
      sections[first][..bare[first].size - 1].sort_by(word => not is_title(word))
    } else {
      for edit section in sections[if has_comma { first + 1 } else { first }..] {
        section.sort_by(word => not is_title(word))
      }
    }
  }
}

fn without_suffixes(sections: [Section]) -> List<Section> {
  var bare = copy sections, word_count = sections.sum(section => section.size)
  _ = remove_suffixes(edit bare, edit word_count)
  bare
}

// Returns the sections of each person that's named.
fn split_at_and(take sections: List<Section>) -> List<List<Section>> {
  if not sections.any(section => section.has("and")) { return [sections] }

  var people = List<List<Section>>(), person = List<Section>()
  for section in sections {
    for at, part in section.split_where(word => word == "and") {
      if at > 0 { people.push(person.take()) }
      person.push(part)
    }
  }

  people + [person]
}

// One person's words. `family` is what stood before a comma, if anything did.
data Written { family: List<Text>, rest: List<Text>, generation: Text }

// Returns the people's words in the order in which they're said, and the last one's generation.
fn put_in_order(take people: List<List<Section>>) -> (List<Text>, Text) {
  has_several = people.size > 1
  var written = List<Written>(), word_count = 0
  for edit sections in people {
    word_count += sections.sum(section => section.size)
    is_lone_word = has_several and word_count == 1  // In "MD & Mary Smith" it's no suffix.
    generation: Text = if is_lone_word {
      ""
    } else {
      remove_suffixes(edit sections, edit word_count)
    }

    sections.retain(section => not section.is_empty())

    // In an unspaced script, the family name stays first.
    has_comma = sections.size > 1 and not is_unspaced(sections.flatten())
    family = if has_comma { sections.remove(0) } else { [] }
    written.push(Written { family, rest: sections.flatten(), generation })
  }

  var last = written.pop() else panic("a name has a person")
  var spoken = List<Text>()
  for edit partner in written {
    if last.family.is_empty() { last.family = partner.family.take() }  // "Smith, John & Mary"
    spoken.append(partner.rest + partner.family)
    if not partner.generation.is_empty() { spoken.push(partner.generation) }
    spoken.push("and")
  }

  (spoken + last.rest + last.family, last.generation)
}

// Removes the generations and degrees that end each section, and returns the generation.
// `word_count` is how many words the name has, up to the end of these.
fn remove_suffixes(edit sections: [Section], edit word_count: Int) -> Text {
  var generation = ""
  for edit section in reverse sections {
    var own_generation = ""
    while section.last() is some(word) {
      var size = 1
      if generation_of(word) is some(found) {
        if not found.is_empty() { own_generation = found }
      } else {
        size = degree_size(section) else break
        if word_count - size < 2 { break }  // In "Smith, M.D." they're initials.
      }

      section.truncate(section.size - size)
      word_count -= size
    }

    if generation.is_empty() { generation = own_generation }
  }

  generation
}

// Removes and returns the last generation among the middle words, as in "Robert Jr. Smith".
fn remove_generation(edit middle: List<Text>) -> Text {
  for at in reverse 0..middle.size {
    generation: Text = generation_of(middle[at]) else ""
    if not generation.is_empty() {
      middle.remove(at)
      return generation
    }
  }

  ""
}

// Returns how many of the last words spell a degree, since its dots split it into as many as three.
fn degree_size(parts: [Text]) -> Int? {
  for size in 1..=min(parts.size, 3) {
    if parts.last_items(size).join("") is "md" | "phd" | "esq" | "dds" | "cpa" | "rn" {
      return size
    }
  }

  none
}

// Returns the names that a couple's partners may have. The words before an "and" may be given names
// or a whole name, as in "Mary Ann & John Smith" and "Mary Jones & John Smith", so both are listed.
fn find_partners(couple: Name) -> List<Name> {
  all_words = couple.words()
  var named =
    all_words.split_where(word => word == "and").filter_map(part => parse_whole(part.join(" ")))
  if edit named.first() is some(first) { first.title = couple.title }
  for edit partner in named {
    if partner.generation.is_empty() { partner.generation = couple.generation }
  }

  last = named.pop() else return []
  var found: List<Name> = [last]
  for partner in named {
    has_family = not partner.family.is_empty() and not is_initial(partner.family)
    if has_family or last.family.is_empty() { found.push(partner) }
    if not last.family.is_empty() {
      found.push(Name { ..partner, middle: partner.words()[1..], family: last.family })
    }
  }

  found
}

// A Chinese, Japanese or Korean name starts with the family name, and its spaces are optional. The
// first character stands in for the family name, so that it's split alike however it was spaced.
fn split_unspaced(take parts: List<Text>) -> List<Text> {
  if not is_unspaced(parts) { return parts }

  joined = parts.join("")
  first = unicode.first_graphemes(joined, 1)
  if first == joined { parts } else { [joined[first.size..], first] }
}

fn is_unspaced(parts: [Text]) -> Bool { parts.all(part => part.chars.all(is_wide)) }

fn is_wide(c: Char) -> Bool { unicode.char_width(c) == 2 }

fn is_initial(word: Str) -> Bool { word.char_count() == 1 and not word.chars.any(is_wide) }

pub fn Name.text(self) -> Text {
  parts = [@title, @given, @middle.join(" "), @family, @generation]
  parts.filter(part => not part.is_empty()).join(" ")
}

// A second partner's titles are left out too, though they're among the name's words.
pub fn Name.text_without_titles(self) -> Text {
  var kept = List<Text>()
  for word in @words() {
    if kept.last() != "and" or title_of(word) is none { kept.push(word) }
  }

  if not @generation.is_empty() { kept.push(@generation) }
  kept.join(" ")
}

// The name's words in order, without its title and generation.
pub fn Name.words(self) -> List<Text> {
  [[@given], @middle, [@family]].flatten().filter(word => not word.is_empty())
}

// The name without its spaces, so that "Mary Ann De Witt" and "Maryann DeWitt" are equal.
pub fn Name.letters(self) -> Text { "{@given}{@middle.join("")}{@family}" }

// The sizes settle most pairs, without building a text.
fn have_same_letters(a: Name, b: Name) -> Bool {
  a.size() == b.size() and a.letters() == b.letters()
}

fn Name.size(self) -> Int { @given.size + @middle.sum(word => word.size) + @family.size }

// Returns whether both the given name and the family name are spelled out.
pub fn Name.is_full(self) -> Bool {
  not @family.is_empty() and not is_initial(@given) and not is_initial(@family)
}

pub fn compare(a: Name, b: Name) -> Agreement {
  // Only full names match, and a couple's never matches a person's.
  claim if result is :same | :nickname | :typo {
    a.is_full() and b.is_full() and a.is_couple == b.is_couple and a.generation == b.generation
  }

  claim if result == :same { a.given == b.given and a.family == b.family }
  claim if a == b and a.is_full() { result == :same }

  match (a.partners.is_empty(), b.partners.is_empty()) {
    (false, true) => compare_with_partners(a, b)
    (true, false) => compare_with_partners(b, a)
    else => compare_whole(a, b)
  }
}

// "John Smith" is only half of "John & Mary Smith", so they're partial at best.
fn compare_with_partners(couple: Name, person: Name) -> Agreement {
  agreements = couple.partners.map(partner => compare_whole(partner, person))
  if agreements.any(agreement => agreement is not :lookalike | :different) { return :partial }
  if agreements.has(:lookalike) { :lookalike } else { :different }
}

// "Paul A. Smith" has the letters of "Paula Smith", but is only as like her as "Paul Smith" is.
fn compare_whole(a: Name, b: Name) -> Agreement {
  is_respaced = a.middle != b.middle and have_same_letters(a, b) and a.is_full() and b.is_full()
  if not is_respaced { return compare_as_written(a, b) }

  agreement = compare_as_written(without_joined_initials(a, b), without_joined_initials(b, a))
  if agreement == :different { :lookalike } else { agreement }
}

// Leaves out each middle initial that `other`, which has the same letters, joins to the word before
// it. One that it makes part of its family name stays, as in "Maria De L Isle" and "Maria DeLisle".
fn without_joined_initials(name: Name, other: Name) -> Name {
  var family_start = other.given.size, word_starts = Set<Int>()
  for word in other.middle {
    word_starts.add(family_start)
    family_start += word.size
  }

  var middle = List<Text>(), at = name.given.size
  for word in name.middle {
    is_joined = at < family_start and not word_starts.has(at)
    if not (is_joined and is_initial(word)) { middle.push(word) }
    at += word.size
  }

  Name { ..name, middle }
}

fn compare_as_written(a: Name, b: Name) -> Agreement {
  agreement = compare_words(a, b)
  if agreement == :different { return :different }
  if clash(a.title, b.title) or clash(a.generation, b.generation) { return :lookalike }
  if agreement == :lookalike or middle_names_clash(a, b) { return :lookalike }
  if middle_names_slip(a, b) { return :partial }

  // A plain "John Smith" may be "John Smith Jr" or his father. "Mr & Mrs John Smith" are two.
  is_like_for_like = a.generation == b.generation and a.is_couple == b.is_couple
  if a.is_full() and b.is_full() and is_like_for_like { agreement } else { :partial }
}

fn clash(a: Str, b: Str) -> Bool { a != b and not a.is_empty() and not b.is_empty() }

// One record may leave out middle names that the other has, but they can't each have their own.
// "De La Cruz" and "Dela Cruz" only seem to.
fn middle_names_clash(a: Name, b: Name) -> Bool {
  has_extra(a.middle, b.middle) and has_extra(b.middle, a.middle) and not have_same_letters(a, b)
}

fn has_extra(names: [Text], others: [Text]) -> Bool {
  // Words that both have are set aside first, or a long text in a name would take quadratic time.
  without(names, others)
    .any(name => others.all(other => compare_given(name, other) is :lookalike | :different))
}

// A middle word may be part of the given name, and all that tells Seo-yeon from Seo-yoon.
fn middle_names_slip(a: Name, b: Name) -> Bool {
  a.middle != b.middle
    and (has_slip(a.middle, b.middle) or has_slip(b.middle, a.middle))
    and not have_same_letters(a, b)
}

// Returns whether each list has a word of its own, and one of `names` is only like one of `others`
// by a typo that doesn't count in full in a given name.
fn has_slip(names: [Text], others: [Text]) -> Bool {
  if names.is_empty() or others.is_empty() { return false }

  spare = without(others, names)
  not spare.is_empty() and without(names, others).any(name => {
    spare.all(other => compare_given(name, other, inner: :lookalike) is :lookalike | :different)
      and others.any(other => compare_given(name, other, inner: :lookalike) == :lookalike)
  })
}

fn without(names: [Text], others: [Text]) -> List<Text> {
  exact = Set.of(others)
  names.filter(name => not exact.has(name))
}

fn compare_words(a: Name, b: Name) -> Agreement {
  if a.family.is_empty() { return compare_lone_word(a.given, b) }
  if b.family.is_empty() { return compare_lone_word(b.given, a) }

  agreement = combine(compare_given(a.given, b.given), compare_family(a, b))
  if agreement is :same | :nickname { return agreement }

  is_reversed = a.given == b.family and a.family == b.given
  if is_reversed or have_same_letters(a, b) { :typo } else { agreement }
}

fn compare_lone_word(word: Str, name: Name) -> Agreement {
  if word == name.family { return :partial }

  agreement = compare_given(word, name.given)
  if agreement is :lookalike | :different { agreement } else { :partial }
}

table combine(given: Agreement, family: Agreement) -> Agreement {
  _                  | :same      => given
  :same or :nickname | :typo      => :typo
  :typo or :partial  | :typo      => :partial
  :same or :nickname | :partial   => :partial
  :lookalike         | :typo      => :lookalike
  :same or :nickname | :different => :partial  // A family name can change, as by marriage.
  _                  | _          => :different
}

// Family names that are usually written first, with no comma.
const leading_family_names: Set<Text> = Set.of([
  "chen", "choi", "huang", "kim", "lee", "li", "lin", "liu", "nguyen", "park", "pham", "tran",
  "wang", "wu", "yang", "zhang", "zhao", "zhou",
])

// If the names were written backwards, what looks like a typo is all that tells siblings apart, as
// in "Rossi Mario" and "Rossi Maria", or "Wang Xiaoming" and "Wang Xiaoping".
fn compare_family(a: Name, b: Name) -> Agreement {
  if a.family == b.family { return :same }

  typo = words.misspelling(a.family, b.family) else return :different
  may_be_backwards = a.given == b.given and match typo {
    :swapped | :doubled => false
    :inner => leading_family_names.has(a.given)
    :outer => leading_family_names.has(a.given) or not nicknames.is_listed(a.given)
  }

  if may_be_backwards { :partial } else { :typo }
}

// Given names are what tell a household apart, so a typo in one is trusted less. `inner` is the
// answer for a letter that's wrong inside the word: Jonathon is Jonathan, but Marco isn't Mario.
fn compare_given(a: Str, b: Str, inner: Agreement = :partial) -> Agreement {
  if a == b { return :same }
  if is_initial(a) and is_initial(b) { return :different }

  first = nicknames.full_names(a)
  second = nicknames.full_names(b)
  if is_initial(a) { return compare_initial(a, b, second) }
  if is_initial(b) { return compare_initial(b, a, first) }

  // Sam may be Samuel, or his wife Samantha.
  is_ambiguous = first.size != 1 or second.size != 1
  if first.any(name => second.has(name)) {
    return if is_ambiguous { :partial } else { :nickname }
  }

  direct = words.misspelling(a, b)
  typo = direct
    else misspelling_of_any(a, second)
    else misspelling_of_any(b, first)
    else return :different
  if nicknames.is_listed(a) and nicknames.is_listed(b) { return :lookalike }

  match typo {
    :swapped | :doubled => if is_ambiguous and direct is none { :partial } else { :typo }
    :inner => inner
    :outer => :lookalike
  }
}

fn compare_initial(initial: Str, given: Str, full_names: [Text]) -> Agreement {
  fits = given.starts_with(initial) or full_names.any(name => name.starts_with(initial))
  if fits { :partial } else { :different }
}

fn misspelling_of_any(word: Str, names: [Text]) -> words.Typo? {
  for name in names {
    if words.misspelling(word, name) is some(typo) { return typo }
  }

  none
}
