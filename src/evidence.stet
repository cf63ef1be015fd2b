// Explains a match in terms of the caller's records.

import ./agreement { Agreement }
import ./input { Field, Record }
import ./profile { Profile }
import ./scoring
import ./search { Candidate }

// What one field says about a pair of records.
pub data Evidence {
  field: Field,
  agreement: Agreement,
  // What this adds to the pair's score. It's negative if it counts against them.
  points: Int,
  // The two values as they were compared, which is after they were normalized.
  left: Text,
  right: Text,
}

// Two records that look like one person, and why.
pub data Match {
  // The two records' ids. `left` sorts before `right`.
  left: Text,
  right: Text,
  // The sum of the evidence's points.
  score: Int,
  // An item for each field that both records have.
  evidence: List<Evidence>,
}

pub spec fn Match.rests_on_a_name_or_email(self) -> Bool {
  any item in @evidence {
    (item.field == :name and item.agreement is :same | :nickname | :typo)
      or (item.field == :email and item.agreement == :same)
  }
}

pub fn explain(candidate: Candidate, records: [Record], profiles: [Profile]) -> Match {
  claim result.left == records[candidate.left].id and result.right == records[candidate.right].id
  claim if candidate.comparison.verdict() == :merge { result.rests_on_a_name_or_email() }

  Match {
    left: records[candidate.left].id,
    right: records[candidate.right].id,
    score: candidate.comparison.score(),
    evidence: Field.all.filter_map(field => evidence_of(field, candidate, profiles)),
  }
}

fn evidence_of(field: Field, candidate: Candidate, profiles: [Profile]) -> Evidence? {
  agreement = try candidate.comparison.get(field)
  Evidence {
    field,
    agreement,
    points: scoring.points(field, agreement),
    left: profiles[candidate.left].text(field) else panic("a compared field has a value"),
    right: profiles[candidate.right].text(field) else panic("a compared field has a value"),
  }
}
