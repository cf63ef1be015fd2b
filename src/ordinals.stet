// Numbered streets, from First to Twentieth, in words and in digits.

const listing = """
  first 1st  second 2nd  third 3rd  fourth 4th  fifth 5th  sixth 6th  seventh 7th  eighth 8th
  ninth 9th  tenth 10th  eleventh 11th  twelfth 12th  thirteenth 13th  fourteenth 14th
  fifteenth 15th  sixteenth 16th  seventeenth 17th  eighteenth 18th  nineteenth 19th
  twentieth 20th
  """

const digits_by_word: Map<Text, Text> = Map.of(pairs(), pair => pair)
const words_by_digits: Map<Text, Text> = Map.of(pairs(), ((word, digits)) => (digits, word))

fn pairs() -> List<(Text, Text)> {
  listing.words().list().chunks(2).map(two => ("{two[0]}", "{two[1]}"))
}

pub fn is_word(part: Str) -> Bool { digits_by_word.has(part) }

// Writes "fifth" as "5th", and leaves any other part of an address as it is.
pub fn in_digits(part: Str) -> Str { digits_by_word.get(part) else part }

// The other way round.
pub fn in_words(part: Str) -> Str { words_by_digits.get(part) else part }
