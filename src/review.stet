// Picks the pairs that a person should look at.

import ./evidence { Match }
import ./input { Pair, Record }
import ./linking { Linker }
import ./search { Candidate }

// Why a likely pair wasn't merged. A case's pair has a record from each of the two groups, and may
// be the doubtful pair itself.
pub type Reason =
  // There isn't enough evidence, or only a couple's record ties the two groups' people together.
  | too_weak
  // The names or birth dates of these two records say that they're two people.
  | contradicted(Pair)
  // The match is strong, but it would bring together two records that are known to be different.
  | known_different(Pair)

// Two records in separate groups that may be one person.
pub data Doubt { pair: Match, reason: Reason }

pub spec fn Doubt.is_about(self, pair: Candidate, records: [Record]) -> Bool {
  opaque
  records.get(pair.left)?.id == @pair.left and records.get(pair.right)?.id == @pair.right
}

// Returns a doubt for the first candidate between any two groups, since one answer settles the
// rest.
pub fn find_doubts(candidates: [Candidate], linker: Linker, records: [Record]) -> List<Doubt> {
  spec grouping = linker.grouping()
  proved require every pair in candidates {
    pair.is_true_of(linker.profiles) and pair.comparison.verdict() != :unrelated
  }

  claim every doubt in result { grouping.justifies(doubt, records) }
  claim if every pair in candidates { not pair.is_confirmed } {
    every doubt in result { not doubt.pair.is_confirmed }
  }

  claim every pair in candidates { grouping.has_asked(pair, records, result) }

  var doubts = List<Doubt>(), asked = Set<(Size, Size)>()
  for at, candidate in candidates {
    invariant every pair in candidates[..at] { grouping.has_asked(pair, records, doubts) }
    invariant every groups in asked {
      any doubt in doubts {
        any pair: Candidate {
          pair.is_true_of(linker.profiles)
            and doubt.is_about(pair, records)
            and groups_of(pair, linker) == groups
        }
      }
    }

    groups = groups_of(candidate, linker)
    if groups.0 == groups.1 or asked.has(groups) { continue }

    reason = reason_for(candidate, linker, records) else continue
    asked.add(groups)
    doubt = Doubt { pair: evidence.explain(candidate, records, linker.profiles), reason }
    prove doubt.is_about(candidate, records) and grouping.is_open(candidate)
    doubts.push(doubt)
  }

  doubts
}

// The labels of the candidate's two groups, lowest first.
fn groups_of(candidate: Candidate, linker: Linker) -> (Size, Size) {
  (first, second) = linker.labels_of(candidate)
  (min(first, second), max(first, second))
}

// Returns none if the caller has already answered the question.
fn reason_for(candidate: Candidate, linker: Linker, records: [Record]) -> Reason? {
  proved require candidate.is_true_of(linker.profiles)
  claim (result is none) == linker.grouping().is_answered(candidate)
  claim if result is some(reason) { linker.grouping().bears_out(reason, candidate, records) }

  if linker.partition.rivals[candidate.left].has(candidate.right) { return none }

  (first, second) = linker.labels_of(candidate)
  verdict = candidate.comparison.verdict()
  if linker.partition.obstacle(first, second) is some((a, b)) {
    return if verdict == :merge {
      :known_different(Pair.in_order(records[a].id, records[b].id))
    } else {
      none
    }
  }

  if verdict == :contradicted {
    return :contradicted(Pair.in_order(records[candidate.left].id, records[candidate.right].id))
  }

  if linker.contradiction(first, second) is some((a, b)) {
    return :contradicted(Pair.in_order(records[a].id, records[b].id))
  }

  :too_weak
}
