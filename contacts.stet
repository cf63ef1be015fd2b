// Groups duplicate customer records, and builds one combined record for each group.

import ./src/choosing { Batch, Contact }
import ./src/copies
import ./src/crowds
import ./src/evidence { Match }
import ./src/input { Options, Pair, Problem, Record, Source }
import ./src/linking { Linker }
import ./src/profile { Profile }
import ./src/review { Doubt }
import ./src/search
import ./src/warnings { Warning }

// The records of one customer.
pub data Group {
  // The records' ids, in the order of the input.
  members: List<Text>,
  contact: Contact,
  // The matches that tie the members together, strongest first. There's one fewer than members.
  matches: List<Match>,
}

pub data Outcome {
  // In the order of their first records. A record that matches nothing is a group of one.
  groups: List<Group>,
  // The pairs to review, strongest first. There's at most one between any two groups.
  doubts: List<Doubt>,
  // In the order of their records.
  warnings: List<Warning>,
}

// Groups the records that are one person, and merges each group's fields.
export fn merge(
  records: [Record],
  sources: [Source],
  known_different: [Pair],
  options: Options,
) -> Outcome fails Problem {
  rivals = input.locate_pairs(records, known_different)
  record_sources = input.locate_sources(records, sources)
  var profiles = records.map(record => Profile.of(record, options.calling_code))

  // Ids settle every tie, so that the order of the input doesn't.
  by_id = positions(records.size).sorted_by(at => records[at].id[..])
  sifted = copies.sift(profiles, by_id, rivals)
  crowds.mark_too_common(edit profiles, sifted.originals, options.max_sharing)
  findings = search.find_candidates(profiles, sifted, options.max_namesakes)
  candidates = findings.candidates.sorted_by(
    c => (-c.comparison.score(), records[c.left].id[..], records[c.right].id[..])
  )

  linker = linking.link(profiles, rivals, candidates)
  Outcome {
    groups: build_groups(Batch { records, profiles, sources: record_sources }, linker),
    doubts: review.find_doubts(candidates, linker, records, profiles),
    warnings: warnings.list(records, profiles, findings.namesakes),
  }
}

fn positions(size: Size) -> List<Size> { List.filled_by(size, at => at) }

fn build_groups(batch: Batch, linker: Linker) -> List<Group> {
  labels = linker.partition.labels
  links = linker.links.group_by(link => labels[link.left])
  positions(labels.size).group_by(record => labels[record]).map((label, members) => Group {
    members: members.map(member => batch.records[member].id),
    contact: batch.combine(members),
    matches: (links.get(label) else []).map(
      link => evidence.explain(link, batch.records, batch.profiles)
    ),
  })
}
