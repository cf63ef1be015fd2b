// What the caller passes in, and the checks that it has to pass.

import time
import ./phones { CallingCode }

// A part of a record that's compared and merged.
pub type Field = name | email | phone | address | birth_date

// One customer record, as its list holds it. A field that isn't known is left empty.
pub data Record {
  // Names the record in the outcome. No two records may have the same id.
  id: Text,
  // The name of the `Source` that the record came from.
  source: Text,
  // When the record was last known to be right.
  updated: time.Date? = none,
  // The whole name, as "Robert Smith" or "Smith, Robert".
  name: Text = "",
  email: Text = "",
  phone: Text = "",
  // The whole postal address. It's one field so that two addresses are never mixed.
  address: Text = "",
  // As in "1980-03-14" or "03/14/1980". The day is only read first if it's over 12.
  birth_date: Text = "",
}

pub fn Record.text(self, field: Field) -> Str {
  match field {
    :name => @name
    :email => @email
    :phone => @phone
    :address => @address
    :birth_date => @birth_date
  }
}

// A list that records come from, and how far it's trusted.
pub data Source {
  name: Text,
  // The lowest rank is the most trusted. Sources may share a rank, and then the newest value wins.
  rank: Int,
  // Replaces `rank` for these fields.
  field_ranks: Map<Field, Int> = Map(),
}

pub fn Source.rank_for(self, field: Field) -> Int { @field_ranks.get(field) else @rank }

// The ids of two records, in either order.
pub data Pair { left: Text, right: Text }

// Puts the id that sorts first on the left.
pub fn Pair.in_order(a: Str, b: Str) -> Pair {
  if a < b { Pair { left: a, right: b } } else { Pair { left: b, right: a } }
}

// What a list holds where it has no real value, such as the name "Pet Owner".
pub data Placeholder { field: Field, text: Text }

pub data Options {
  // The country of phone numbers that are written without one. If this is none, such a number
  // doesn't match the same one with its country.
  calling_code: CallingCode? = none,
  // An e-mail address, phone or address that more records have is too common to identify anyone.
  // Exact copies count once, here and below.
  max_sharing: Crowd = 25,
  // If more records have one name, they're only compared where they share something else too.
  max_namesakes: Crowd = 200,
  // Placeholders besides the built-in ones. A value is one if it equals an entry for its field once
  // both are normalized, a name's titles aside. An entry that's blank or unreadable has no effect.
  placeholders: List<Placeholder> = [],
  // Pairs that a reviewer says are one customer. They're joined whatever their records hold. Their
  // order, the order within a pair and repeats make no difference.
  confirmed: List<Pair> = [],
}

// A number of records. The work of comparing them grows with its square.
pub type Crowd = Int where 2 <= it

// A known-different pair that confirmed pairs connect, so one of those answers is wrong.
pub data Conflict {
  pair: Pair,
  // The ids from the pair's left to its right. Each was confirmed with the next.
  chain: List<Text>,
}

// Why the input was refused. Each case holds the id, the source's name or the answers at fault.
pub type Problem =
  | duplicate_id(Text)
  | duplicate_source(Text)
  | unknown_source(Text)
  | unknown_id(Text)
  | different_from_itself(Text)
  | unknown_confirmed_id(Text)
  | confirmed_with_itself(Text)
  | conflicting_answers(Conflict)

Problem is Shown {
  fn text(self) -> Text {
    match self {
      :duplicate_id(id) => "two records have the id \"{id}\""
      :duplicate_source(name) => "the source \"{name}\" is ranked twice"
      :unknown_source(name) => "the source \"{name}\" has no rank"
      :unknown_id(id) => "a known-different pair names \"{id}\", but no record has that id"
      :different_from_itself(id) => "the record \"{id}\" is said to be different from itself"
      :unknown_confirmed_id(id) => "a confirmed pair names \"{id}\", but no record has that id"
      :confirmed_with_itself(id) => "a confirmed pair names the record \"{id}\" twice"
      :conflicting_answers(Conflict { pair, chain }) =>
        "\"{pair.left}\" and \"{pair.right}\" are known to be different, but confirmed pairs "
          + "connect them: \"{chain.join("\", \"")}\""
    }
  }
}

pub spec fn have_unique_ids(records: [Record]) -> Bool {
  every at, record in records {
    every earlier in 0..at { records[earlier].id != record.id }
  }
}

pub spec fn are_ranked(records: [Record], sources: [Source]) -> Bool {
  (every at, source in sources {
    every earlier in 0..at { sources[earlier].name != source.name }
  })
    and every record in records {
      any source in sources { source.name == record.source }
    }
}

pub spec fn name_two_records(pairs: [Pair], records: [Record]) -> Bool {
  every pair in pairs {
    pair.left != pair.right
      and (any record in records { record.id == pair.left })
      and (any record in records { record.id == pair.right })
  }
}

// Each record has the caller's source of that name, with its ranks.
pub spec fn are_sources_of(found: [read Source], records: [Record], sources: [Source]) -> Bool {
  found.size == records.size and every at, record in records {
    any source in sources {
      source.name == record.source and identical(found[at], source)
    }
  }
}

// Returns each record's source.
pub fn locate_sources(records: [Record], sources: [Source]) -> List<read Source> fails Problem {
  claim succeeds == are_ranked(records, sources)
  claim if succeeds { are_sources_of(result, records, sources) }

  var positions = Map<Text, Size>()
  for at, source in sources {
    invariant every name, earlier in positions { earlier < at and sources[earlier].name == name }

    if positions.has(source.name) { fail :duplicate_source(source.name) }
    positions[source.name] = at
  }

  var found = List<read Source>()
  for record in records {
    found.push(sources[positions.get(record.source) else fail :unknown_source(record.source)])
  }

  found
}

// Returns the positions in `records` of each pair's two records.
pub fn locate_pairs(records: [Record], pairs: [Pair]) -> List<(Size, Size)> fails Problem {
  claim succeeds == (have_unique_ids(records) and name_two_records(pairs, records))
  claim if succeeds { result.size == pairs.size }
  claim if succeeds {
    every at, (left, right) in result {
      left < records.size
        and right < records.size
        and left != right
        and records[left].id == pairs[at].left
        and records[right].id == pairs[at].right
    }
  }

  positions = index_ids(records)

  var found = List<(Size, Size)>()
  for pair in pairs {
    left = positions.get(pair.left) else fail :unknown_id(pair.left)
    right = positions.get(pair.right) else fail :unknown_id(pair.right)
    if left == right { fail :different_from_itself(pair.left) }
    found.push((left, right))
  }

  found
}

// Returns each id's position in `records`.
pub fn index_ids(records: [Record]) -> Map<Text, Size> fails Problem {
  claim succeeds == have_unique_ids(records)
  claim if succeeds {
    every at, record in records { result.get(record.id) == at }
  }

  claim if succeeds {
    every id, at in result { at < records.size and records[at].id == id }
  }

  var positions = Map<Text, Size>()
  for at, record in records {
    invariant every id, earlier in positions { earlier < at and records[earlier].id == id }

    if positions.has(record.id) { fail :duplicate_id(record.id) }
    positions[record.id] = at
  }

  positions
}
