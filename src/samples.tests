// Generated records, drawn from few enough values that they often match, or nearly do.

import time
import ./input { Field, Pair, Record, Source }

table SampleName | text: Str {
  robert         | "Robert Smith"
  nickname       | "Smith, Bob"
  family_typo    | "Robert Smiht"
  given_typo     | "Robret Smith"
  reversed       | "Smith Robert"
  initial        | "R. Smith"
  junior         | "Robert Smith Jr"
  senior         | "Robert Smith Sr"
  doctor         | "Robert Smith, M.D."
  middle_initial | "Robert A. Smith"
  late_title     | "Smith, Robert Mrs"
  roberta        | "Roberta Smith"
  anna           | "Anna Smith"
  couple         | "Robert & Anna Smith"
  titled_couple  | "Mr & Mrs Robert Smith"
  married        | "Anna Jones"
  placeholder    | "unknown"
  blank          | ""
}

table SampleEmail | text: Str {
  blank           | ""
  robert          | "robert@example.com"
  typo            | "robert@exmaple.com"
  family          | "Smiths@example.org"
  unreadable      | "robert at home"
  stray_mark      | "robert@example.com;"
}

table SamplePhone | text: Str {
  blank           | " "
  home            | "217-555-0134"
  mobile          | "+1 217 555 0199"
  masked          | "+1 217 555 01XX"
}

table SampleAddress | text: Str {
  home              | "12 Maple St"
  typo              | "12 Mapel Street"
  longer            | "12 Maple St, Springfield"
  with_unit         | "12 Maple St Apt 4, Springfield, IL 62704"
  written_out       | "12 Maple Street Unit 4, Springfield, Illinois 62704"
  without_zip       | "12 Maple St Apt 4, Springfield, Illinois"
  numbered          | "12 5th Pkwy NE"
  numbered_typo     | "12 Fifht Parkway Northeast"
  previous          | "9 Oak Rd"
  town              | "Springfield"
  postcode          | "Springfield, IL 62704"
  blank             | ""
}

table SampleBirth | text: Str {
  blank           | ""
  son             | "1980-03-14"
  typo            | "1980-03-15"
  father          | "1952-11-20"
}

table SampleDate | date: time.Date? {
  undated        | none
  early          | time.Date.of(1969, 7, 20)
  recent         | time.Date.of(2026, 1, 1)
  future         | time.Date.of(9999, 12, 31)
}

pub type Sample {
  name: SampleName,
  email: SampleEmail,
  phone: SamplePhone,
  address: SampleAddress,
  birth: SampleBirth,
  is_trusted: Bool,
  updated: SampleDate,
}

// The shop is trusted most for a phone, and as much as the other for a birth date.
pub const sources = [
  Source { name: "crm", rank: 1 },
  Source {
    name: "shop",
    rank: 2,
    field_ranks: Map.of_pairs([(Field.phone, 0), (Field.birth_date, 1)]),
  },
]

// The records' ids are r0, r1 and so on.
pub fn records(samples: [Sample]) -> List<Record> {
  List.filled_by(samples.size, at => Record {
    id: "r{at}",
    source: if samples[at].is_trusted { "crm" } else { "shop" },
    updated: samples[at].updated.date,
    name: samples[at].name.text,
    email: samples[at].email.text,
    phone: samples[at].phone.text,
    address: samples[at].address.text,
    birth_date: samples[at].birth.text,
  })
}

// Reads pairs of one-letter ids, such as "ab cd".
pub fn pairs_in(text: Str) -> List<Pair> {
  text.words().map(word => Pair { left: word[..1], right: word[1..] })
}

// The number in a drawn record's id.
pub type Drawn = Int where 0 <= it < 10

const drawn_ids = List.filled_by(10, at => "r{at}")

// Pairs the ids at the drawn positions, counting around if there are fewer than ten. An id that's
// drawn with itself is left out.
pub fn pairs_of(drawn: [(Drawn, Drawn)], ids: [Text] = drawn_ids) -> List<Pair> {
  drawn
    .map(((a, b)) => Pair { left: ids[a % ids.size], right: ids[b % ids.size] })
    .filter(pair => pair.left != pair.right)
}

pub fn flipped(pair: Pair) -> Pair { Pair { left: pair.right, right: pair.left } }
