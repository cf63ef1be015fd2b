// Builds a group's combined record, from the best value for each field.

import ./input { Field, Record, Source }
import ./profile { Profile }

// A merged field, and where it came from.
pub data Value {
  // Exactly what the record holds, with nothing normalized.
  text: Text,
  // The record's id.
  record: Text,
  // The name of the record's source.
  source: Text,
}

// A group's combined record. A field is none if it's blank in all of the group's records.
pub data Contact { name: Value?, email: Value?, phone: Value?, address: Value?, birth_date: Value? }

pub spec fn Contact.get(self, field: Field) -> Value? {
  match field {
    :name => @name
    :email => @email
    :phone => @phone
    :address => @address
    :birth_date => @birth_date
  }
}

// This repeats `Record.text`, so that a mix-up of fields there would break the proof.
pub spec fn original(record: Record, field: Field) -> Str {
  match field {
    :name => record.name
    :email => record.email
    :phone => record.phone
    :address => record.address
    :birth_date => record.birth_date
  }
}

pub spec fn Value.is_from(self, record: Record, field: Field) -> Bool {
  @record == record.id and @source == record.source and @text == original(record, field)
}

// The input records, with each one's profile and source at the same position.
pub data Batch { records: [Record], profiles: [Profile], sources: [read Source] }
  where profiles.size == records.size and sources.size == records.size

// Combines the records at the positions in `members`.
pub fn Batch.combine(self, members: [Size]) -> Contact {
  proved require every member in members { member < @records.size }
  claim every field: Field { is_drawn_from(result.get(field), @records, members, field) }

  Contact {
    name: @best_value(members, :name),
    email: @best_value(members, :email),
    phone: @best_value(members, :phone),
    address: @best_value(members, :address),
    birth_date: @best_value(members, :birth_date),
  }
}

pub spec fn is_drawn_from(
  chosen: Value?,
  records: [Record],
  members: [Size],
  field: Field,
) -> Bool {
  if chosen is some(value) {
    not profile.is_blank(value.text)
      and any member in members { value.is_from(records[member], field) }
  } else {
    every member in members { profile.is_blank(original(records[member], field)) }
  }
}

fn Batch.best_value(self, members: [Size], field: Field) -> Value? {
  proved require every member in members { member < @records.size }
  claim is_drawn_from(result, @records, members, field)

  filled = members.filter(member => not profile.is_blank(@records[member].text(field)))
  record = @records[try filled.min_by(member => @preference(member, field))]
  Value { text: record.text(field), record: record.id, source: record.source }
}

// The lowest wins: the best quality, and then the most trusted source, the newest record and the
// fullest text. The id settles a tie, so that the order of the input doesn't.
fn Batch.preference(self, member: Size, field: Field) -> (Int, Int, Int, Int, Str) {
  record = @records[member]
  quality = @profiles[member].quality(record, field)
  age = if record.updated is some(date) { -date.day_number() } else { Int.max_value() }
  fullness = (@profiles[member].text(field) else "").size
  (Int(quality), @sources[member].rank_for(field), age, -fullness, record.id)
}
