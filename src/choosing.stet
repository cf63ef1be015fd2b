// Builds a group's combined record, from the best value for each field.

import ./input { Field, Record, Source }
import ./placeholders { Listed }
import ./profile { Profile, Quality }
import ./spellings

// A merged field, and where it came from.
pub data Value {
  // Exactly what the record holds, with nothing normalized.
  text: Text,
  // The record's id.
  record: Text,
  // The name of the record's source.
  source: Text,
}

// A group's combined record. A field is none if it's blank in all of the group's records.
pub data Contact { name: Value?, email: Value?, phone: Value?, address: Value?, birth_date: Value? }

pub spec fn Contact.get(self, field: Field) -> Value? {
  match field {
    :name => @name
    :email => @email
    :phone => @phone
    :address => @address
    :birth_date => @birth_date
  }
}

// This repeats `Record.text`, so that a mix-up of fields there would break the proof.
pub spec fn original(record: Record, field: Field) -> Str {
  match field {
    :name => record.name
    :email => record.email
    :phone => record.phone
    :address => record.address
    :birth_date => record.birth_date
  }
}

pub spec fn Value.is_from(self, record: Record, field: Field) -> Bool {
  @record == record.id and @source == record.source and @text == original(record, field)
}

// The input records, with each one's profile and source at the same position, and the caller's
// placeholders.
pub data Batch {
  records: [Record],
  profiles: [Profile],
  sources: [read Source],
  listed: read Listed,
} where profiles.size == records.size and sources.size == records.size

// Combines the records at the positions in `members`.
pub fn Batch.combine(self, members: [Size]) -> Contact {
  proved require every member in members { member < @records.size }
  claim every field: Field { is_drawn_from(result.get(field), @records, members, field) }
  claim every field: Field { @is_best(result.get(field), members, field) }

  Contact {
    name: @best_value(members, :name),
    email: @best_value(members, :email),
    phone: @best_value(members, :phone),
    address: @best_value(members, :address),
    birth_date: @best_value(members, :birth_date),
  }
}

pub spec fn is_drawn_from(
  chosen: Value?,
  records: [Record],
  members: [Size],
  field: Field,
) -> Bool {
  if chosen is some(value) {
    not profile.is_blank(value.text)
      and any member in members { value.is_from(records[member], field) }
  } else {
    every member in members { profile.is_blank(original(records[member], field)) }
  }
}

// The value is from a member that beats each of the others in which the field isn't blank.
pub spec fn Batch.is_best(self, chosen: Value?, members: [Size], field: Field) -> Bool {
  require every member in members { member < @records.size }

  value = chosen else return true
  any best in members {
    @records[best].id == value.record and every other in members { @is_as_good(best, other, field) }
  }
}

// What a record's value is judged by.
spec data Merit { quality: Quality, rank: Int, day: Int?, fullness: Int, id: Text }

spec fn Batch.merit(self, at: Size, field: Field) -> Merit {
  opaque

  require at < @records.size

  Merit {
    quality: @profiles[at].quality(@records[at], field, @listed),
    rank: @sources[at].field_ranks.get(field) else @sources[at].rank,
    day: @records[at].updated?.day_number(),
    fullness: size_written_out(@profiles[at].text(field), field),
    id: @records[at].id,
  }
}

// This repeats `Profile.fullness`, so that a slip there breaks the proof.
spec fn size_written_out(value: Text?, field: Field) -> Int {
  text = value else return 0
  if field == :address { spellings.long(text.words().list()).join(" ").size } else { text.size }
}

// The first part in which two values differ decides between them.
spec fn Merit.is_as_good_as(self, other: Merit) -> Bool {
  opaque
  if @quality != other.quality { return standing(@quality) < standing(other.quality) }
  if @rank != other.rank { return @rank < other.rank }
  if @day != other.day { return is_newer(@day, other.day) }
  if @fullness != other.fullness { return @fullness > other.fullness }
  @id <= other.id
}

spec fn is_newer(a: Int?, b: Int?) -> Bool {
  day = a else return false
  other = b else return true
  day > other
}

// Any value is as good as a blank.
pub spec fn Batch.is_as_good(self, a: Size, b: Size, field: Field) -> Bool {
  opaque

  require a < @records.size and b < @records.size

  profile.is_blank(original(@records[b], field)) or @merit(a, field).is_as_good_as(@merit(b, field))
}

// This repeats the order of `Quality`'s cases, so that a change there breaks the proof.
spec fn standing(quality: Quality) -> Int {
  match quality {
    :complete => 1
    :incomplete => 2
    :unreadable => 3
    :placeholder => 4
    :blank => 5
  }
}

fn Batch.best_value(self, members: [Size], field: Field) -> Value? {
  proved require every member in members { member < @records.size }
  claim is_drawn_from(result, @records, members, field)
  claim @is_best(result, members, field)

  filled = members.filter(member => not profile.is_blank(@records[member].text(field)))
  best = try filled.min_by(member => @preference(member, field))
  prove every other in filled { @is_as_good(best, other, field) } by {
    a_lower_key_is_as_good(
      @merit(best, field),
      @merit(other, field),
      @preference(best, field),
      @preference(other, field),
    )
  }

  prove every other in members { @is_as_good(best, other, field) } by { cases filled.has(other) }
  prove members.has(best)

  record = @records[best]
  Value { text: record.text(field), record: record.id, source: record.source }
}

type Preference = (Int, Int, Int, Int, Str)

// The lowest wins: the best quality, and then the most trusted source, the newest record and the
// fullest text. The id settles a tie, so that the order of the input doesn't.
fn Batch.preference(self, member: Size, field: Field) -> Preference {
  proved require member < @records.size
  claim @merit(member, field).has_key(result)

  record = @records[member]
  quality = @profiles[member].quality(record, field, @listed)
  age = if record.updated is some(date) { -date.day_number() } else { Int.max_value() }
  fullness = @profiles[member].fullness(field)
  (Int(quality), @sources[member].rank_for(field), age, -fullness, record.id)
}

spec fn Merit.has_key(self, key: Preference) -> Bool {
  opaque
  key.0 == Int(@quality)
    and key.1 == @rank
    and (if @day is some(day) {
      -day == key.2 and key.2 < Int.max_value()
    } else {
      key.2 == Int.max_value()
    })
    and key.3 == -@fullness
    and key.4 == @id
}

proof fn a_lower_key_is_as_good(a: Merit, b: Merit, first: Preference, second: Preference) {
  require a.has_key(first) and b.has_key(second) and first <= second
  claim a.is_as_good_as(b)
}
