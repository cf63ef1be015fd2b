// Groups duplicate customer records, and builds one combined record for each group.

import ./src/choosing { Batch, Contact }
import ./src/copies
import ./src/crowds
import ./src/evidence { Match }
import ./src/input { Field, Options, Pair, Problem, Record, Source }
import ./src/linking { Linker }
import ./src/profile { Profile }
import ./src/review { Doubt }
import ./src/search { Candidate }
import ./src/warnings { Warning }

// The records of one customer.
pub data Group {
  // The records' ids, in the order of the input.
  members: List<Text>,
  contact: Contact,
  // The matches that tie the members together, strongest first. There's one fewer than members.
  matches: List<Match>,
}

pub data Outcome {
  // In the order of their first records. A record that matches nothing is a group of one.
  groups: List<Group>,
  // The pairs to review, strongest first. There's at most one between any two groups.
  doubts: List<Doubt>,
  // In the order of their records.
  warnings: List<Warning>,
}

// Groups the records that are one person, and merges each group's fields.
export fn merge(
  records: [Record],
  sources: [Source],
  known_different: [Pair],
  options: Options,
) -> Outcome fails Problem uses nothing {
  claim succeeds
    == (input.have_unique_ids(records)
      and input.are_ranked(records, sources)
      and input.name_two_records(known_different, records))
  claim if succeeds { hold_each_record_once(result.groups, records) }
  claim if succeeds { keep_apart(result.groups, known_different) }
  claim if succeeds {
    every group in result.groups { group.takes_its_values_from(records) }
  }

  rivals = input.locate_pairs(records, known_different)
  record_sources = input.locate_sources(records, sources)
  var profiles = records.map(record => Profile.of(record, options.calling_code))

  // Ids settle every tie, so that the order of the input doesn't.
  by_id = positions(records.size).sorted_by(at => records[at].id[..])
  sifted = copies.sift(profiles, by_id, rivals)
  crowds.mark_too_common(edit profiles, sifted.originals, options.max_sharing)
  findings = search.find_candidates(profiles, sifted, options.max_namesakes)
  candidates = findings.candidates.sorted_by(
    c => (-c.comparison.score(), records[c.left].id[..], records[c.right].id[..])
  )

  linker = linking.link(profiles, rivals, candidates)
  Outcome {
    groups: build_groups(Batch { records, profiles, sources: record_sources }, linker),
    doubts: review.find_doubts(candidates, linker, records, profiles),
    warnings: warnings.list(records, profiles, findings.namesakes),
  }
}

spec fn hold_each_record_once(groups: [Group], records: [Record]) -> Bool {
  (every record in records {
    any group in groups { group.members.has(record.id) }
  })
    and (every group in groups { group.members.size > 0 })
    and (every group in groups {
      every id in group.members {
        any record in records { record.id == id }
      }
    })
    and every g, group in groups {
      every h, other in groups {
        every i, id in group.members {
          every j, other_id in other.members {
            if id == other_id { g == h and i == j }
          }
        }
      }
    }
}

spec fn keep_apart(groups: [Group], pairs: [Pair]) -> Bool {
  every group in groups {
    every pair in pairs {
      not (group.members.has(pair.left) and group.members.has(pair.right))
    }
  }
}

spec fn Group.takes_its_values_from(self, records: [Record]) -> Bool {
  every field: Field {
    if @contact.get(field) is some(value) {
      @members.has(value.record) and any record in records { value.is_from(record, field) }
    } else {
      every record in records {
        if @members.has(record.id) { profile.is_blank(record.text(field)) }
      }
    }
  }
}

fn positions(size: Size) -> List<Size> { List.filled_by(size, at => at) }

fn build_groups(batch: Batch, linker: Linker) -> List<Group> {
  spec records = batch.records
  proved require input.have_unique_ids(records) and linker.partition.labels.size == records.size
  claim hold_each_record_once(result, records)
  claim every group in result { group.takes_its_values_from(records) }
  claim every group in result {
    every a, first in records {
      every b, second in records {
        if group.members.has(first.id) and group.members.has(second.id) {
          linker.partition.labels[a] == linker.partition.labels[b]
        }
      }
    }
  }

  labels = linker.partition.labels
  links = linker.links.group_by(link => labels[link.left])
  linker.partition.groups()
    .map(members => build_group(batch, members, links.get(labels[members[0]]) else []))
}

fn build_group(batch: Batch, members: [Size], links: [Candidate]) -> Group {
  proved require input.have_unique_ids(batch.records)
  proved require every member in members { member < batch.records.size }
  claim result.members.size == members.size
  claim every at, member in members { result.members[at] == batch.records[member].id }
  claim result.takes_its_values_from(batch.records)

  Group {
    members: members.map(member => batch.records[member].id),
    contact: batch.combine(members),
    matches: links.map(link => evidence.explain(link, batch.records, batch.profiles)),
  }
}
