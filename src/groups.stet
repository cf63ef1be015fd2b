// Builds the groups that the caller gets, and defines what `merge` claims of them.

import ./choosing { Batch, Contact }
import ./confirming
import ./evidence { Match }
import ./grounds
import ./input { Field, Options, Pair, Record }
import ./linking { Linker }
import ./phones { CallingCode }
import ./profile { Profile }
import ./reading
import ./scoring { Comparison }
import ./search { Candidate }
import ./warnings { Warning }

// The records of one customer.
pub data Group {
  // The records' ids, in the order of the input.
  members: List<Text>,
  contact: Contact,
  // The matches that tie the members together: the confirmed ones in the order of their ids, and
  // then the rest, strongest first. There's one fewer than members.
  matches: List<Match>,
}

// No record is lost, repeated or made up, and no group is empty.
pub spec fn hold_each_record_once(groups: [Group], records: [Record]) -> Bool {
  (every record in records {
    any group in groups { group.members.has(record.id) }
  })
    and (every group in groups { group.members.size > 0 })
    and (every group in groups {
      every id in group.members {
        any record in records { record.id == id }
      }
    })
    and every g, group in groups {
      every h, other in groups {
        every i, id in group.members {
          every j, other_id in other.members {
            if id == other_id { g == h and i == j }
          }
        }
      }
    }
}

pub spec fn keep_apart(groups: [Group], pairs: [Pair]) -> Bool {
  every group in groups {
    every pair in pairs {
      not (group.members.has(pair.left) and group.members.has(pair.right))
    }
  }
}

pub spec fn keep_together(groups: [Group], pairs: [Pair]) -> Bool {
  every pair in pairs { are_together(groups, pair.left, pair.right) }
}

// No group holds two records whose names or birth dates say that they're two people, unless
// confirmed pairs alone connect them.
pub spec fn hold_no_contradiction(
  groups: [Group],
  records: [Record],
  profiles: [Profile],
  confirmed: [Pair],
) -> Bool {
  require profiles.size == records.size

  every a, first in records {
    every b, second in records {
      if a != b and are_together(groups, first.id, second.id) {
        not scoring.contradict(profiles[a], profiles[b])
          or confirming.connect(confirmed, first.id, second.id)
      }
    }
  }
}

// A record's field has an `overruled` warning exactly if it contradicts another record of its
// group, and those two weren't confirmed as a pair.
pub spec fn hide_no_contradiction(
  groups: [Group],
  records: [Record],
  profiles: [Profile],
  confirmed: [Pair],
  warned: [Warning],
) -> Bool {
  opaque

  require profiles.size == records.size

  every a, first in records {
    every field: Field {
      warnings.report_overruled(warned, first, field) == any b, second in records {
        a != b
          and are_together(groups, first.id, second.id)
          and not confirming.include(confirmed, first.id, second.id)
          and scoring.contradict_in(field, profiles[a], profiles[b])
      }
    }
  }
}

pub spec fn are_together(groups: [Group], a: Text, b: Text) -> Bool {
  any group in groups { group.members.has(a) and group.members.has(b) }
}

// Two records are in one group exactly if they have one label.
pub spec fn follow(groups: [Group], records: [Record], labels: [Size]) -> Bool {
  labels.size == records.size and every a, first in records {
    every b, second in records {
      are_together(groups, first.id, second.id) == (labels[a] == labels[b])
    }
  }
}

// Each value is a member's, and a field is only none if it's blank in every member.
pub spec fn Group.takes_its_values_from(self, records: [Record]) -> Bool {
  opaque
  every field: Field {
    if @contact.get(field) is some(value) {
      @members.has(value.record) and any record in records { value.is_from(record, field) }
    } else {
      every record in records {
        if @members.has(record.id) { profile.is_blank(choosing.original(record, field)) }
      }
    }
  }
}

// Each value is from the member that has the best one.
pub spec fn Group.takes_the_best_values(self, batch: Batch) -> Bool {
  opaque
  every field: Field {
    every a, chosen in batch.records {
      every b, other in batch.records {
        if @contact.get(field)?.record == chosen.id and @members.has(other.id) {
          batch.is_as_good(a, b, field)
        }
      }
    }
  }
}

// The matches connect all of the members, and only a confirmed one may rest on an address.
pub spec fn Group.is_justified(self) -> Bool {
  opaque
  (every found in @matches { found.is_confirmed or found.rests_on_a_name_or_email() })
    and (every found in @matches { @members.has(found.left) and @members.has(found.right) })
    and every side: List<Text> { @is_only_cut_at_a_match(side) }
}

// Each match is true of its two records, and is confirmed or strong enough to merge them.
pub spec fn Group.has_true_matches(self, records: [Record], profiles: [Profile]) -> Bool {
  opaque
  every found in @matches {
    any comparison: Comparison {
      (found.is_confirmed or comparison.verdict() == :merge)
        and found.reports(comparison, records, profiles)
    }
  }
}

// A match is only marked as confirmed if its pair is one of these.
pub spec fn Group.confirms_only(self, confirmed: [Pair]) -> Bool {
  opaque
  every found in @matches {
    if found.is_confirmed { confirming.include(confirmed, found.left, found.right) }
  }
}

// The two records of each match that isn't confirmed have enough in common, going by their own
// fields.
pub spec fn Group.has_grounds(self, records: [Record], home: CallingCode?) -> Bool {
  every found in @matches {
    found.is_confirmed or any a in records {
      any b in records {
        a.id == found.left and b.id == found.right and grounds.are_enough(a, b, home)
      }
    }
  }
}

pub proof fn true_matches_have_grounds(
  group: Group,
  records: [Record],
  profiles: [Profile],
  options: Options,
) {
  require reading.are_read_from(profiles, records, options)
    and group.has_true_matches(records, profiles)
  claim group.has_grounds(records, options.calling_code)

  prove every a, first in profiles {
    every b, second in profiles {
      every comparison: Comparison {
        if comparison.is_of(first, second) and comparison.verdict() == :merge {
          grounds.are_enough(records[a], records[b], options.calling_code)
        }
      }
    }
  } by {
    grounds.a_merge_has_enough(records[a], records[b], options, first, second, comparison)
  }
}

// If some members are in `side` and others aren't, a match crosses between them.
spec fn Group.is_only_cut_at_a_match(self, side: [Text]) -> Bool {
  every a in @members {
    every b in @members {
      if side.has(a) != side.has(b) {
        any found in @matches { side.has(found.left) != side.has(found.right) }
      }
    }
  }
}

pub fn build(batch: Batch, linker: Linker) -> List<Group> {
  spec records = batch.records
  proved require input.have_unique_ids(records) and linker.partition.labels.size == records.size
  proved require every link in linker.links { link.is_true_of(batch.profiles) }
  claim hold_each_record_once(result, records)
  claim follow(result, records, linker.partition.labels)
  claim every group in result { group.marks_only(linker.links, records) }
  claim every group in result { group.takes_the_best_values(batch) }
  claim every group in result { group.has_true_matches(records, batch.profiles) }
  claim every group in result {
    group.takes_its_values_from(records) and group.is_justified()
  }

  labels = linker.partition.labels
  links_by_label = linker.links.group_by(link => labels[link.left])
  member_lists = linker.partition.groups()
  var built = List<Group>()
  for at, members in member_lists {
    invariant built.size == at
    invariant every group in built { group.marks_only(linker.links, records) }
    invariant every group in built { group.takes_the_best_values(batch) }
    invariant every group in built { group.has_true_matches(records, batch.profiles) }
    invariant every done, group in built { group.lists(member_lists[done], records) }
    invariant every group in built {
      group.takes_its_values_from(records) and group.is_justified()
    }

    label = labels[members[0]]
    links = links_by_label.get(label) else []
    prove every record, other in labels { members.has(record) == (other == label) }
    prove every link in links { linker.links.has(link) and labels[link.left] == label }
    prove every link in linker.links {
      if labels[link.left] == label { links.has(link) }
    }

    built.push(build_group(batch, members, links))
  }

  built
}

// Each match that's marked as confirmed is one of the links that are.
pub spec fn Group.marks_only(self, links: [Candidate], records: [Record]) -> Bool {
  every found in @matches {
    not found.is_confirmed or any link in links {
      link.is_confirmed
        and records.get(link.left)?.id == found.left
        and records.get(link.right)?.id == found.right
    }
  }
}

spec fn Group.lists(self, members: [Size], records: [Record]) -> Bool {
  @members.size == members.size
    and every at, member in members { member < records.size and @members[at] == records[member].id }
}

fn build_group(batch: Batch, members: [Size], links: [Candidate]) -> Group {
  proved require input.have_unique_ids(batch.records)
  proved require every member in members { member < batch.records.size }
  proved require every link in links {
    link.is_fit_to_join() and members.has(link.left) and members.has(link.right)
  }

  proved require linking.connect(links, members)
  proved require every link in links { link.is_true_of(batch.profiles) }
  claim result.is_justified() and result.has_true_matches(batch.records, batch.profiles)
  claim result.lists(members, batch.records) and result.marks_only(links, batch.records)
  claim result.takes_its_values_from(batch.records) and result.takes_the_best_values(batch)

  group = Group {
    members: members.map(member => batch.records[member].id),
    contact: batch.combine(members),
    matches: links.map(link => evidence.explain(link, batch.records, batch.profiles)),
  }

  prove every side: List<Text> { group.is_only_cut_at_a_match(side) } by {
    spec by_position = batch.records.map(record => side.has(record.id))
    prove linking.is_only_cut_at_a_link(members, links, by_position)
  }

  group
}
