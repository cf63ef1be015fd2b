// Finds the contradictions that confirmed pairs bring into a group, and that no reviewer has seen.
// Those are all within a circle, since a scored match never brings one in.

import ./confirming { Confirmed }
import ./input { Field }
import ./profile { Profile }
import ./scoring

// The record's field contradicts another record of its circle, and those two aren't a confirmed
// pair.
pub spec fn is_overruled(
  record: Size,
  field: Field,
  confirmed: Confirmed,
  profiles: [Profile],
) -> Bool {
  require record < profiles.size and confirmed.circles.size == profiles.size

  any other, profile in profiles {
    other != record
      and confirmed.circles[other] == confirmed.circles[record]
      and not confirmed.pairs.has((record, other))
      and not confirmed.pairs.has((other, record))
      and scoring.contradict_in(field, profiles[record], profile)
  }
}

// Returns each record that's overruled, with the field.
pub fn find(confirmed: Confirmed, profiles: [Profile]) -> Set<(Size, Field)> {
  proved require confirmed.circles.size == profiles.size
  claim every record in 0..profiles.size {
    every field: Field {
      result.has((record, field)) == is_overruled(record, field, confirmed, profiles)
    }
  }

  answered = Set.of(confirmed.pairs.flat_map(((a, b)) => [(a, b), (b, a)]))
  paired = Set.of(confirmed.pairs.flat_map(((a, b)) => [a, b])).keys()
  var found = Set<(Size, Field)>()
  for _, circle in paired.group_by(record => confirmed.circles[record]) {
    // Each value is compared once, so that a customer with thousands of records stays quick.
    names = circle.group_by(record => profiles[record].name).values()
    dates = circle.group_by(record => profiles[record].birth_date).values()
    for record in circle {
      if is_overruled_by(names, record, :name, answered, profiles) { found.add((record, :name)) }
      if is_overruled_by(dates, record, :birth_date, answered, profiles) {
        found.add((record, :birth_date))
      }
    }
  }

  found
}

// Each list in `by_value` has the records with one value of the field.
fn is_overruled_by(
  by_value: [List<Size>],
  record: Size,
  field: Field,
  answered: Set<(Size, Size)>,
  profiles: [Profile],
) -> Bool {
  by_value.any(alike => {
    scoring.compare(profiles[record], profiles[alike[0]]).is_contradicted_in(field)
      and alike.any(other => other != record and not answered.has((record, other)))
  })
}
