// Recognizes what may follow a name: a generation, which is kept, and degrees, which are dropped.

import ./sections { Section }

table generation_of(word: Str) -> Str? {
  "sr" or "senior"         => "sr"
  "jr" or "junior" or "ii" => "jr"
  "iii"                    => "iii"
  "iv"                     => "iv"
  else                     => none
}

// Removes the generations and degrees that end each section, and returns the generation.
// `word_count` is how many words the name has, up to the end of these.
pub fn remove(edit sections: [Section], edit word_count: Int) -> Text {
  var generation = ""
  for edit section in reverse sections {
    var own_generation = ""
    while section.last() is some(word) {
      var size = 1
      if generation_of(word) is some(found) {
        own_generation = found
      } else {
        size = degree_size(section, word_count) else break
      }

      section.truncate(section.size - size)
      word_count -= size
    }

    if generation.is_empty() { generation = own_generation }
  }

  generation
}

// Returns the sections as `remove` would leave them, if they were all of the name.
pub fn without(sections: [Section]) -> List<Section> {
  var bare = copy sections, word_count = sections.sum(section => section.size)
  _ = remove(edit bare, edit word_count)
  bare
}

// Returns how many of the last words spell a degree, since its dots split it into as many as three.
// `word_count` is how many words the name has, with those.
fn degree_size(section: [Text], word_count: Int) -> Int? {
  // Without dots, these three are dropped even after a lone name.
  if section is [.., "md" | "phd" | "esq"] { return 1 }

  // Any other needs two words besides, since in "Smith, M.D." the letters are initials.
  for size in 1..=min(section.size, 3) {
    if section.last_items(size).join("") is "md" | "phd" | "esq" | "dds" | "cpa" | "rn" {
      return if word_count - size >= 2 { size } else { none }
    }
  }

  none
}

// Removes and returns the last generation among the middle words, as in "Robert Jr. Smith".
pub fn remove_generation(edit middle: List<Text>) -> Text {
  for at in reverse 0..middle.size {
    generation: Text = generation_of(middle[at]) else continue
    middle.remove(at)
    return generation
  }

  ""
}
