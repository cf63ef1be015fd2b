// Groups duplicate customer records, and builds one combined record for each group.

import ./src/choosing { Batch }
import ./src/confirming { Confirmed }
import ./src/couples
import ./src/crowds
import ./src/evidence
import ./src/groups { Group }
import ./src/input { Options, Pair, Problem, Record, Source }
import ./src/linking
import ./src/overruling
import ./src/reading { Reading }
import ./src/review { Doubt }
import ./src/search
import ./src/settling { Grouping }
import ./src/warnings { Warning }

pub data Outcome {
  // In the order of their first records. A record that matches nothing is a group of one.
  groups: List<Group>,
  // The pairs to review, strongest first. There's at most one between any two groups.
  doubts: List<Doubt>,
  // In the order of their records.
  warnings: List<Warning>,
}

// Groups the records that are one person, and merges each group's fields.
export fn merge(
  records: [Record],
  sources: [Source],
  known_different: [Pair],
  options: Options,
) -> Outcome fails Problem uses nothing {
  spec read = Reading.of(records, input.locate_pairs(records, known_different), options)
  spec batch = Batch {
    records,
    profiles: read.profiles,
    sources: input.locate_sources(records, sources),
    listed: read.listed,
  }

  claim succeeds
    == (input.have_unique_ids(records)
      and input.are_ranked(records, sources)
      and input.name_two_records(known_different, records)
      and input.name_two_records(options.confirmed, records)
      and confirming.connect_none_of(options.confirmed, known_different))
  claim if succeeds { groups.hold_each_record_once(result.groups, records) }
  claim if succeeds { groups.keep_apart(result.groups, known_different) }
  claim if succeeds { groups.keep_together(result.groups, options.confirmed) }
  claim if succeeds {
    every group in result.groups { group.confirms_only(options.confirmed) }
  }

  claim if succeeds {
    every doubt in result.doubts { not doubt.pair.is_confirmed }
  }

  claim if succeeds {
    every group in result.groups { group.takes_its_values_from(records) }
  }

  claim if succeeds {
    every group in result.groups { group.is_justified() }
  }

  claim if succeeds {
    every group in result.groups {
      every found in group.matches { found.cites_nothing_listed(records, options) }
    }
  }

  claim if succeeds {
    every doubt in result.doubts { doubt.pair.cites_nothing_listed(records, options) }
  }

  // The claims below are about each record's values as they were read.
  claim if succeeds { reading.are_read_from(read.profiles, records, options) }
  claim if succeeds { read.listed.is_of(options) }
  claim if succeeds {
    read.sifted.divides(range_list(0, records.size), read.profiles)
  }

  claim if succeeds {
    crowds.are_marked(read.profiles, read.sifted.originals, options.max_sharing)
  }

  claim if succeeds {
    groups.hold_no_contradiction(result.groups, records, read.profiles, options.confirmed)
  }

  claim if succeeds {
    groups.hide_no_contradiction(
      result.groups, records, read.profiles, options.confirmed, result.warnings,
    )
  }

  claim if succeeds {
    every group in result.groups { group.has_true_matches(records, read.profiles) }
  }

  claim if succeeds {
    every group in result.groups { group.has_grounds(records, options.calling_code) }
  }

  claim if succeeds { input.are_sources_of(batch.sources, records, sources) }
  claim if succeeds {
    every group in result.groups { group.takes_the_best_values(batch) }
  }

  claim if succeeds {
    couples.never_join_partners(
      result.groups, records, read.profiles, options.calling_code, options.confirmed,
    )
  }

  // No likely pair is dropped, and no doubt is made up. `grouping` is the result's groups as
  // labels.
  claim if succeeds {
    any grouping: Grouping {
      grouping.profiles == read.profiles
        and grouping.known_different == input.locate_pairs(records, known_different)
        and groups.follow(result.groups, records, grouping.labels)
        and grouping.misses_no_pair(records, read.sifted, result.doubts, result.warnings)
        and every doubt in result.doubts { grouping.justifies(doubt, records) }
    }
  }

  known_different_positions = input.locate_pairs(records, known_different)
  record_sources = input.locate_sources(records, sources)
  confirmed = Confirmed.of(records, options.confirmed)
  confirmed.check_against(known_different_positions, records)
  Reading { profiles, sifted, listed } = Reading.of(records, known_different_positions, options)
  findings = search.find_candidates(profiles, sifted, options.max_namesakes)
  spec unsorted = findings.candidates
  spec namesakes = findings.namesakes
  candidates = findings.candidates.sorted_by(
    c => (-c.comparison.score(), records[c.left].id[..], records[c.right].id[..])
  )

  linker = linking.link(profiles, known_different_positions, confirmed, candidates)
  built = groups.build(Batch { records, profiles, sources: record_sources, listed }, linker)
  prove every group in built { group.has_grounds(records, options.calling_code) } by {
    groups.true_matches_have_grounds(group, records, profiles, options)
  }

  proof couples.partners_stay_apart(
    built, records, profiles, options, linker.links, linker.partition.labels, confirmed.circles,
  )

  doubts = review.find_doubts(candidates, linker, records)
  overruled = overruling.find(confirmed, profiles)
  warned = warnings.list(records, profiles, listed, findings.namesakes, overruled)
  proof overruling.every_contradiction_is_reported(
    built, records, profiles, options.confirmed, confirmed, linker.partition.labels, warned,
  )
  spec settled = linker.grouping()
  prove every pair in unsorted {
    settled.has_tried(pair) and settled.has_asked(pair, records, doubts)
  }

  proof settling.no_sought_pair_is_missed(
    settled, records, sifted, namesakes, unsorted, doubts, warned,
  )

  // A match takes its evidence from the profiles, which hold nothing listed.
  prove every group in built {
    every found in group.matches { found.cites_nothing_listed(records, options) }
  } by {
    evidence.a_true_match_cites_nothing_listed(found, records, profiles, options)
  }

  // A doubt's pair is a match too.
  prove every doubt in doubts { doubt.pair.cites_nothing_listed(records, options) } by {
    evidence.a_true_match_cites_nothing_listed(doubt.pair, records, profiles, options)
  }

  Outcome { groups: built, doubts, warnings: warned }
}
