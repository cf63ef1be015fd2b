// Says how alike two people's names are. Each of these steps calls the next:
// - `compare` tries a person's name against each partner of a couple.
// - `compare_in_any_spacing` sets aside a middle initial that the other name joins to a word.
// - `compare_all_parts` lets the titles, generations and middle names lower the answer.
// - `compare_given_and_family` gives that answer, from those two words.

part proofs/name_matching

import ./agreement { Agreement }
import ./names { Name, is_initial }
import ./nicknames
import ./words

pub fn compare(a: Name, b: Name) -> Agreement {
  // Only full names match, and a couple's never matches a person's.
  claim if result is :same | :nickname | :typo {
    a.is_full() and b.is_full() and a.is_couple == b.is_couple and a.generation == b.generation
  }

  claim if result == :same { a.given == b.given and a.family == b.family }
  claim if a == b and a.is_full() { result == :same }

  match (a.partners.is_empty(), b.partners.is_empty()) {
    (false, true) => compare_with_partners(a, b)
    (true, false) => compare_with_partners(b, a)
    else => compare_in_any_spacing(a, b)
  }
}

// "John Smith" is only half of "John & Mary Smith", so they're partial at best.
fn compare_with_partners(couple: Name, person: Name) -> Agreement {
  agreements = couple.partners.map(partner => compare_in_any_spacing(partner, person))
  if agreements.any(agreement => agreement is not :lookalike | :different) { return :partial }
  if agreements.has(:lookalike) { :lookalike } else { :different }
}

// "Paul A. Smith" has the letters of "Paula Smith", but is only as like her as "Paul Smith" is.
fn compare_in_any_spacing(a: Name, b: Name) -> Agreement {
  is_respaced = a.middle != b.middle and have_same_letters(a, b) and a.is_full() and b.is_full()
  if not is_respaced { return compare_all_parts(a, b) }

  agreement = compare_all_parts(without_joined_initials(a, b), without_joined_initials(b, a))
  if agreement == :different { :lookalike } else { agreement }
}

// The sizes settle most pairs, without building a text.
fn have_same_letters(a: Name, b: Name) -> Bool {
  size_of(a) == size_of(b) and a.letters() == b.letters()
}

fn size_of(name: Name) -> Int {
  name.given.size + name.middle.sum(word => word.size) + name.family.size
}

// Leaves out each middle initial that `other`, which has the same letters, joins to the word before
// it. One that it makes part of its family name stays, as in "Maria De L Isle" and "Maria DeLisle".
fn without_joined_initials(name: Name, other: Name) -> Name {
  var family_start = other.given.size, word_starts = Set<Int>()
  for word in other.middle {
    word_starts.add(family_start)
    family_start += word.size
  }

  var middle = List<Text>(), at = name.given.size
  for word in name.middle {
    is_joined = at < family_start and not word_starts.has(at)
    if not (is_joined and is_initial(word)) { middle.push(word) }
    at += word.size
  }

  Name { ..name, middle }
}

fn compare_all_parts(a: Name, b: Name) -> Agreement {
  agreement = compare_given_and_family(a, b)
  if agreement == :different { return :different }
  if clash(a.title, b.title) or clash(a.generation, b.generation) { return :lookalike }
  if agreement == :lookalike { return :lookalike }

  middle = compare_middle_names(a, b)
  if middle is :lookalike | :partial { return middle }

  // A plain "John Smith" may be "John Smith Jr" or his father. "Mr & Mrs John Smith" are two.
  is_like_for_like = a.generation == b.generation and a.is_couple == b.is_couple
  if a.is_full() and b.is_full() and is_like_for_like { agreement } else { :partial }
}

fn clash(a: Str, b: Str) -> Bool { a != b and not a.is_empty() and not b.is_empty() }

// Returns :lookalike if the middle names clash, :partial if a slip may be all that tells them
// apart, and otherwise :same. One record may leave out middle names that the other has, so they
// only count if each has a word of its own.
fn compare_middle_names(a: Name, b: Name) -> Agreement {
  if a.middle == b.middle or a.middle.is_empty() or b.middle.is_empty() { return :same }

  // Words that both have are set aside first, or a long text in a name would take quadratic time.
  (own_a, own_b) = (without(a.middle, b.middle), without(b.middle, a.middle))
  if own_a.is_empty() or own_b.is_empty() { return :same }
  if have_same_letters(a, b) { return :same }  // As "De La Cruz" and "Dela Cruz" do.

  if own_a.any(word => is_extra(word, b.middle)) and own_b.any(word => is_extra(word, a.middle)) {
    return :lookalike
  }

  has_slip = own_a.any(word => is_slip(word, own_b, b.middle))
    or own_b.any(word => is_slip(word, own_a, a.middle))
  if has_slip { :partial } else { :same }
}

// Returns whether the word can't be any of the other name's middle words.
fn is_extra(word: Str, others: [Text]) -> Bool {
  others.all(other => compare_given(word, other) is :lookalike | :different)
}

// Returns whether the word is one doubtful letter from one of `others`, and none of those that are
// `unmatched` fits it better. It may be part of the given name, as in Seo-yeon and Seo-yoon.
fn is_slip(word: Str, unmatched: [Text], others: [Text]) -> Bool {
  unmatched.all(other => compare_given(word, other) is :slip | :lookalike | :different)
    and others.any(other => compare_given(word, other) is :slip | :lookalike)
}

fn without(names: [Text], others: [Text]) -> List<Text> {
  exact = Set.of(others)
  names.filter(name => not exact.has(name))
}

fn compare_given_and_family(a: Name, b: Name) -> Agreement {
  if a.family.is_empty() { return compare_lone_word(a.given, b) }
  if b.family.is_empty() { return compare_lone_word(b.given, a) }

  agreement = combine(compare_given(a.given, b.given).agreement, compare_family(a, b))
  if agreement is :same | :nickname { return agreement }

  is_reversed = a.given == b.family and a.family == b.given
  if is_reversed or have_same_letters(a, b) { :typo } else { agreement }
}

fn compare_lone_word(word: Str, name: Name) -> Agreement {
  if word == name.family { return :partial }

  agreement = compare_given(word, name.given).agreement
  if agreement is :lookalike | :different { agreement } else { :partial }
}

table combine(given: Agreement, family: Agreement) -> Agreement {
  _                  | :same      => given
  :same or :nickname | :typo      => :typo
  :typo or :partial  | :typo      => :partial
  :same or :nickname | :partial   => :partial
  :lookalike         | :typo      => :lookalike
  :same or :nickname | :different => :partial  // A family name can change, as by marriage.
  _                  | _          => :different
}

// Family names that are usually written first, with no comma.
const leading_family_names: Set<Text> = Set.of([
  "chen", "choi", "huang", "kim", "lee", "li", "lin", "liu", "nguyen", "park", "pham", "tran",
  "wang", "wu", "yang", "zhang", "zhao", "zhou",
])

// If the names were written backwards, what looks like a typo is all that tells siblings apart, as
// in "Rossi Mario" and "Rossi Maria", or "Wang Xiaoming" and "Wang Xiaoping".
fn compare_family(a: Name, b: Name) -> Agreement {
  if a.family == b.family { return :same }

  typo = words.misspelling(a.family, b.family) else return :different
  may_be_backwards = a.given == b.given and match typo {
    :swapped | :doubled => false
    :inner => leading_family_names.has(a.given)
    :outer => leading_family_names.has(a.given) or not nicknames.is_known(a.given)
  }

  if may_be_backwards { :partial } else { :typo }
}

// How alike two given or middle names are. A slip is a letter that's wrong inside the word, which
// leaves it open: Jonathon is Jonathan, but Marco isn't Mario.
table Likeness | agreement: Agreement {
  same         | :same
  nickname     | :nickname
  typo         | :typo
  partial      | :partial
  slip         | :partial
  lookalike    | :lookalike
  different    | :different
}

// Given names are what tell a household apart, so a typo in one is trusted less.
fn compare_given(a: Str, b: Str) -> Likeness {
  if a == b { return :same }
  if is_initial(a) and is_initial(b) { return :different }

  first = nicknames.full_names(a)
  second = nicknames.full_names(b)
  if is_initial(a) { return compare_initial(a, b, second) }
  if is_initial(b) { return compare_initial(b, a, first) }

  // Sam may be Samuel, or his wife Samantha.
  is_ambiguous = first.size != 1 or second.size != 1
  if first.any(name => second.has(name)) {
    return if is_ambiguous { :partial } else { :nickname }
  }

  direct = words.misspelling(a, b)
  typo = direct
    else misspelling_of_any(a, second)
    else misspelling_of_any(b, first)
    else return :different
  if nicknames.is_known(a) and nicknames.is_known(b) { return :lookalike }

  match typo {
    :swapped | :doubled => if is_ambiguous and direct is none { :partial } else { :typo }
    :inner => :slip
    :outer => :lookalike
  }
}

fn compare_initial(initial: Str, given: Str, full_names: [Text]) -> Likeness {
  fits = given.starts_with(initial) or full_names.any(name => name.starts_with(initial))
  if fits { :partial } else { :different }
}

fn misspelling_of_any(word: Str, names: [Text]) -> words.Typo? {
  for name in names {
    if words.misspelling(word, name) is some(typo) { return typo }
  }

  none
}
