// The words of a written name, as its commas and any "and" divide them.

// The words between a name's commas.
pub type Section = List<Text>

// The sections of one of the people in a name. A couple's name has two or more.
pub type Person = List<Section>

// Returns whether a comma has words on both sides, which says that the family name came first. The
// suffixes have to be removed before this is asked, since "Robert Smith, Jr." has no such comma.
pub fn has_comma(sections: [Section]) -> Bool {
  sections.count(section => not section.is_empty()) > 1
}

pub fn split_at_and(take sections: List<Section>) -> List<Person> {
  if not sections.any(section => section.has("and")) { return [sections] }

  var people = List<Person>(), person = List<Section>()
  for section in sections {
    for at, part in section.split_where(word => word == "and") {
      if at > 0 { people.push(person.take()) }
      person.push(part)
    }
  }

  people + [person]
}
