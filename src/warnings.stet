// Tells the caller about the values that matching couldn't make full use of, or had to overrule.

import ./input { Field, Record }
import ./placeholders { Listed }
import ./profile { Profile }

pub type Issue =
  // It isn't in a form that the library can read, so it's no evidence.
  | unreadable
  // It's something like "n/a", so it's no evidence.
  | placeholder
  // More than `Options.max_sharing` records have it, so it's little or no evidence.
  | too_common
  // More than `Options.max_namesakes` records have the name, or part of it with one birth date or
  // house number, so they weren't all compared.
  | many_namesakes
  // The name or birth date contradicts another record in its group. Confirmed pairs connect the
  // two, but they weren't confirmed as a pair themselves, so one of those answers may be wrong.
  | overruled

// `record` is an id.
pub data Warning { record: Text, field: Field, issue: Issue }

pub spec fn report_namesakes(warnings: [Warning], record: Record) -> Bool {
  any warning in warnings {
    warning.record == record.id and warning.issue == :many_namesakes
  }
}

pub spec fn report_overruled(warnings: [Warning], record: Record, field: Field) -> Bool {
  any warning in warnings {
    warning.record == record.id and warning.field == field and warning.issue == :overruled
  }
}

pub fn list(
  records: [Record],
  profiles: [Profile],
  listed: Listed,
  namesakes: Set<Size>,
  overruled: Set<(Size, Field)>,
) -> List<Warning> {
  claim every at, record in records {
    if namesakes.has(at) { report_namesakes(result, record) }
  }

  claim if input.have_unique_ids(records) {
    every at, record in records {
      every field: Field {
        report_overruled(result, record, field) == overruled.has((at, field))
      }
    }
  }

  var found = List<Warning>()
  for at, record in records {
    invariant every done in 0..at {
      every field: Field {
        if overruled.has((done, field)) { report_overruled(found, records[done], field) }
      }
    }

    if namesakes.has(at) {
      found.push(Warning { record: record.id, field: :name, issue: :many_namesakes })
    }

    for field in Field.all {
      invariant are_from(found, overruled, records)

      if overruled.has((at, field)) {
        found.push(Warning { record: record.id, field, issue: :overruled })
      }

      issue = issue_with(field, record, profiles[at], listed) else continue
      found.push(Warning { record: record.id, field, issue })
    }
  }

  found
}

spec fn are_from(warnings: [Warning], overruled: Set<(Size, Field)>, records: [Record]) -> Bool {
  every warning in warnings {
    warning.issue != :overruled or any at, record in records {
      record.id == warning.record and overruled.has((at, warning.field))
    }
  }
}

fn issue_with(field: Field, record: Record, profile: Profile, listed: Listed) -> Issue? {
  claim result != :overruled

  if profile.too_common.has(field) { return :too_common }

  match profile.quality(record, field, listed) {
    :unreadable => :unreadable
    :placeholder => :placeholder
    :complete | :incomplete | :blank => none
  }
}
