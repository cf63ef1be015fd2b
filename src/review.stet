// Picks the pairs that a person should look at.

import ./evidence { Match }
import ./input { Pair, Record }
import ./linking { Linker }
import ./profile { Profile }
import ./search { Candidate }

// Why a likely pair wasn't merged. A case's pair has a record from each of the two groups, and may
// be the doubtful pair itself.
pub type Reason =
  // There isn't enough evidence, or only a couple's record ties the two groups' people together.
  | too_weak
  // The names or birth dates of these two records say that they're two people.
  | contradicted(Pair)
  // The match is strong, but it would bring together two records that are known to be different.
  | known_different(Pair)

// Two records in separate groups that may be one person.
pub data Doubt { pair: Match, reason: Reason }

// Returns a doubt for the first candidate between any two groups, since one answer settles the
// rest.
pub fn find_doubts(
  candidates: [Candidate],
  linker: Linker,
  records: [Record],
  profiles: [Profile],
) -> List<Doubt> {
  partition = linker.partition
  var doubts = List<Doubt>(), asked = Set<(Size, Size)>()
  for candidate in candidates {
    (first, second) = (partition.labels[candidate.left], partition.labels[candidate.right])
    groups = (min(first, second), max(first, second))
    if first == second or asked.has(groups) { continue }

    reason = reason_for(candidate, linker, records) else continue
    asked.add(groups)
    doubts.push(Doubt { pair: evidence.explain(candidate, records, profiles), reason })
  }

  doubts
}

// Returns none if the caller has already answered the question.
fn reason_for(candidate: Candidate, linker: Linker, records: [Record]) -> Reason? {
  partition = linker.partition
  if partition.rivals[candidate.left].has(candidate.right) { return none }

  (first, second) = (partition.labels[candidate.left], partition.labels[candidate.right])
  verdict = candidate.comparison.verdict()
  if partition.obstacle(first, second) is some((a, b)) {
    return if verdict == :merge { :known_different(pair_of(records[a], records[b])) } else { none }
  }

  if verdict == :contradicted {
    return :contradicted(pair_of(records[candidate.left], records[candidate.right]))
  }

  if linker.contradiction(first, second) is some((a, b)) {
    return :contradicted(pair_of(records[a], records[b]))
  }

  :too_weak
}

fn pair_of(a: Record, b: Record) -> Pair {
  if a.id < b.id { Pair { left: a.id, right: b.id } } else { Pair { left: b.id, right: a.id } }
}
