// Explains a match in terms of the caller's records.

import ./agreement { Agreement }
import ./input { Field, Options, Record }
import ./placeholders
import ./profile { Profile }
import ./reading
import ./scoring { Comparison }
import ./search { Candidate }

// What one field says about a pair of records.
pub data Evidence {
  field: Field,
  agreement: Agreement,
  // What this adds to the pair's score. It's negative if it counts against them.
  points: Int,
  // The two values as they were compared, which is after they were normalized.
  left: Text,
  right: Text,
}

// Two records that look like one person, and why.
pub data Match {
  // The two records' ids. `left` sorts before `right`.
  left: Text,
  right: Text,
  // The sum of the evidence's points.
  score: Int,
  // An item for each field that both records have.
  evidence: List<Evidence>,
  // They were joined because the caller confirmed the pair, whatever the score.
  is_confirmed: Bool,
}

pub spec fn Match.rests_on_a_name_or_email(self) -> Bool {
  any item in @evidence {
    (item.field == :name and item.agreement is :same | :nickname | :typo)
      or (item.field == :email and item.agreement == :same)
  }
}

// No field is in the evidence if either record's text for it is one of the caller's placeholders.
pub spec fn Match.cites_nothing_listed(self, records: [Record], options: Options) -> Bool {
  opaque
  every item in @evidence {
    every record in records {
      if record.id == @left or record.id == @right {
        not placeholders.is_listed(item.field, record.text(item.field), options)
      }
    }
  }
}

// The match names two of the records, and its evidence is what comparing their own values gives.
pub spec fn Match.is_true_of(self, records: [Record], profiles: [Profile]) -> Bool {
  any comparison: Comparison { @reports(comparison, records, profiles) }
}

pub spec fn Match.reports(
  self,
  comparison: Comparison,
  records: [Record],
  profiles: [Profile],
) -> Bool {
  opaque
  any a, first in profiles {
    any b, second in profiles {
      a < records.size
        and b < records.size
        and records[a].id == @left
        and records[b].id == @right
        and comparison.is_of(first, second)
        and @lists(comparison, first, second)
    }
  }
}

// There's an item for each field that was compared, and the score is the sum of their points.
spec fn Match.lists(self, comparison: Comparison, left: Profile, right: Profile) -> Bool {
  opaque
  @score == comparison.score()
    and (every item in @evidence { item.is_true_of(comparison, left, right) })
    and (every field: Field {
      comparison.get(field) is none or any item in @evidence { item.field == field }
    })
}

spec fn Evidence.is_true_of(self, comparison: Comparison, left: Profile, right: Profile) -> Bool {
  comparison.get(@field) == @agreement
    and @points == scoring.points(@field, @agreement)
    and left.text(@field) == @left
    and right.text(@field) == @right
}

pub proof fn a_true_match_cites_nothing_listed(
  found: Match,
  records: [Record],
  profiles: [Profile],
  options: Options,
) {
  require input.have_unique_ids(records) and reading.are_read_from(profiles, records, options)
  require found.is_true_of(records, profiles)
  claim found.cites_nothing_listed(records, options)
}

pub fn explain(candidate: Candidate, records: [Record], profiles: [Profile]) -> Match {
  claim result.left == records[candidate.left].id and result.right == records[candidate.right].id
  claim result.is_confirmed == candidate.is_confirmed
  claim if candidate.comparison.verdict() == :merge { result.rests_on_a_name_or_email() }
  claim if candidate.is_true_of(profiles) {
    result.reports(candidate.comparison, records, profiles)
  }

  Match {
    left: records[candidate.left].id,
    right: records[candidate.right].id,
    score: candidate.comparison.score(),
    evidence: Field.all.filter_map(field => evidence_of(field, candidate, profiles)),
    is_confirmed: candidate.is_confirmed,
  }
}

fn evidence_of(field: Field, candidate: Candidate, profiles: [Profile]) -> Evidence? {
  agreement = try candidate.comparison.get(field)
  Evidence {
    field,
    agreement,
    points: scoring.points(field, agreement),
    left: profiles[candidate.left].text(field) else panic("a compared field has a value"),
    right: profiles[candidate.right].text(field) else panic("a compared field has a value"),
  }
}
