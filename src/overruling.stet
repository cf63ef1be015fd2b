// Finds the contradictions that confirmed pairs bring into a group, and that no reviewer has seen.
// Those are all within a circle, since a scored match never brings one in.

import ./confirming { Confirmed }
import ./groups { Group }
import ./input { Field, Pair, Record }
import ./linking
import ./profile { Profile }
import ./scoring
import ./warnings { Warning }

// The record's field contradicts another record of its circle, and those two aren't a confirmed
// pair.
pub spec fn is_overruled(
  record: Size,
  field: Field,
  confirmed: Confirmed,
  profiles: [Profile],
) -> Bool {
  opaque

  require record < profiles.size and confirmed.circles.size == profiles.size
  claim if result { field is :name | :birth_date }

  any other, profile in profiles {
    other != record
      and confirmed.circles[other] == confirmed.circles[record]
      and not confirmed.pairs.has((record, other))
      and not confirmed.pairs.has((other, record))
      and scoring.contradict_in(field, profiles[record], profile)
  }
}

// Returns each record that's overruled, with the field.
pub fn find(confirmed: Confirmed, profiles: [Profile]) -> Set<(Size, Field)> {
  proved require confirmed.circles.size == profiles.size
  claim every record in 0..profiles.size {
    every field: Field {
      result.has((record, field)) == is_overruled(record, field, confirmed, profiles)
    }
  }

  answered = Set.of(confirmed.pairs.flat_map(((a, b)) => [(a, b), (b, a)]))
  circles = confirmed.shared_circles()
  prove are_answers(answered, confirmed)

  var found = Set<(Size, Field)>()
  for at, circle in circles {
    invariant every (record, field) in found {
      record < profiles.size and is_overruled(record, field, confirmed, profiles)
    }

    invariant every done in circles[..at] {
      every record in done {
        every field: Field {
          if is_overruled(record, field, confirmed, profiles) { found.has((record, field)) }
        }
      }
    }

    names = find_in(circle, :name, answered, profiles)
    dates = find_in(circle, :birth_date, answered, profiles)
    prove confirmed.is_a_circle(circle)
    prove every record in circle {
      names.has(record) == is_overruled(record, :name, confirmed, profiles)
    }

    prove every record in circle {
      dates.has(record) == is_overruled(record, :birth_date, confirmed, profiles)
    }

    found.extend(names.map(record => (record, Field.name)))
    found.extend(dates.map(record => (record, Field.birth_date)))
  }

  found
}

spec fn are_answers(answered: Set<(Size, Size)>, confirmed: Confirmed) -> Bool {
  every a: Size {
    every b: Size {
      answered.has((a, b)) == (confirmed.pairs.has((a, b)) or confirmed.pairs.has((b, a)))
    }
  }
}

// Returns the circle's records whose field contradicts one that they weren't confirmed with.
fn find_in(
  circle: [Size],
  field: Field,
  answered: Set<(Size, Size)>,
  profiles: [Profile],
) -> List<Size> {
  proved require field is :name | :birth_date and every record in circle { record < profiles.size }
  claim every record in result { circle.has(record) }
  claim every record in circle {
    result.has(record) == any other in circle {
      other != record
        and not answered.has((record, other))
        and scoring.contradict_in(field, profiles[record], profiles[other])
    }
  }

  // A record is compared with each value once, so that thousands of one customer's stay quick.
  by_value = if field == :name {
    circle.group_by(record => profiles[record].name).values()
  } else {
    circle.group_by(record => profiles[record].birth_date).values()
  }

  prove every record in circle {
    any alike in by_value { alike.has(record) }
  }

  prove every alike in by_value {
    alike.size > 0 and every other in alike {
      circle.has(other) and every record in circle {
        scoring.contradict_in(field, profiles[record], profiles[other])
          == scoring.contradict_in(field, profiles[record], profiles[alike[0]])
      }
    }
  }

  circle.filter(record => by_value.any(alike => {
    scoring.compare(profiles[record], profiles[alike[0]]).is_contradicted_in(field)
      and alike.any(other => other != record and not answered.has((record, other)))
  }))
}

// Looking within the circles is as good as looking within the groups.
pub proof fn every_contradiction_is_reported(
  found: [Group],
  records: [Record],
  profiles: [Profile],
  confirmed_ids: [Pair],
  confirmed: Confirmed,
  labels: [Size],
  warned: [Warning],
) {
  require input.have_unique_ids(records) and profiles.size == records.size
  require confirmed.is_of(records, confirmed_ids) and groups.follow(found, records, labels)
  require every (a, b) in confirmed.pairs { labels[a] == labels[b] }
  require linking.hold_no_contradiction(labels, confirmed.circles, profiles)
  require every at, record in records {
    every field: Field {
      warnings.report_overruled(warned, record, field)
        == is_overruled(at, field, confirmed, profiles)
    }
  }

  claim groups.hide_no_contradiction(found, records, profiles, confirmed_ids, warned)

  // Each circle is inside one group.
  prove every a, circle in confirmed.circles {
    every b, other in confirmed.circles {
      if circle == other { labels[a] == labels[b] }
    }
  } by {
    confirming.a_chain_keeps_its_label(a, b, labels, confirmed.pairs, records, confirmed_ids)
  }

  prove every a, first in records {
    every b, second in records {
      confirming.include(confirmed_ids, first.id, second.id)
        == (confirmed.pairs.has((a, b)) or confirmed.pairs.has((b, a)))
    }
  }
}
