// Groups duplicate customer records, and builds one combined record for each group.

import ./src/choosing { Batch }
import ./src/confirming { Confirmed }
import ./src/couples
import ./src/crowds
import ./src/evidence
import ./src/groups { Group }
import ./src/input { Options, Pair, Problem, Record, Source }
import ./src/linking
import ./src/overruling
import ./src/reading { Reading }
import ./src/review { Doubt }
import ./src/search
import ./src/settling { Grouping }
import ./src/warnings { Warning }

pub data Outcome {
  // In the order of their first records. A record that matches nothing is a group of one.
  groups: List<Group>,
  // The pairs to review, strongest first. There's at most one between any two groups.
  doubts: List<Doubt>,
  // In the order of their records.
  warnings: List<Warning>,
}

// Groups the records that are one person, and merges each group's fields.
export fn merge(
  records: [Record],
  sources: [Source],
  known_different: [Pair],
  options: Options,
) -> Outcome fails Problem uses nothing {
  // The claims follow the numbered rules of NOTES.md, and then the rest of README.md's promises.
  // Some are about the values as they were read, and the last three claims say what those are.
  spec read = Reading.of(records, input.locate_pairs(records, known_different), options)
  spec batch = Batch {
    records,
    profiles: read.profiles,
    sources: input.locate_sources(records, sources),
    listed: read.listed,
  }

  // Rule 1: every record is in exactly one group.
  claim if succeeds { groups.hold_each_record_once(result.groups, records) }

  // Rule 2: records that are known to be different never end up together.
  claim if succeeds { groups.keep_apart(result.groups, known_different) }

  // Rule 3: every confirmed pair shares a group. The call is refused if that would break rule 2,
  // and otherwise only for a bad id or source.
  claim if succeeds { groups.keep_together(result.groups, options.confirmed) }
  claim succeeds
    == (input.have_unique_ids(records)
      and input.are_ranked(records, sources)
      and input.name_two_records(known_different, records)
      and input.name_two_records(options.confirmed, records)
      and confirming.connect_none_of(options.confirmed, known_different))

  // Rule 4: the two records of a match that isn't confirmed have enough in common.
  claim if succeeds {
    every group in result.groups { group.has_grounds(records, options.calling_code) }
  }

  // Rule 5: a group's matches connect its records, and each has its own two records' evidence.
  claim if succeeds {
    every group in result.groups { group.is_justified() }
  }

  claim if succeeds {
    every group in result.groups { group.has_true_matches(records, read.profiles) }
  }

  // Rule 5 too: only a pair that the caller confirmed is marked as confirmed, and a doubt never is.
  claim if succeeds {
    every group in result.groups { group.confirms_only(options.confirmed) }
  }

  claim if succeeds {
    every doubt in result.doubts { not doubt.pair.is_confirmed }
  }

  // Rule 6: only confirmed pairs bring a contradiction into a group. It then gets a warning, unless
  // its own two records were confirmed.
  claim if succeeds {
    groups.hold_no_contradiction(result.groups, records, read.profiles, options.confirmed)
  }

  claim if succeeds {
    groups.hide_no_contradiction(
      result.groups, records, read.profiles, options.confirmed, result.warnings,
    )
  }

  // Rule 7: a couple's record never brings its partners together.
  claim if succeeds {
    couples.never_join_partners(
      result.groups, records, read.profiles, options.calling_code, options.confirmed,
    )
  }

  // Rule 8: a placeholder that the caller listed is no evidence, in a match or in a doubt.
  claim if succeeds {
    every group in result.groups {
      every found in group.matches { found.cites_nothing_listed(records, options) }
    }
  }

  claim if succeeds {
    every doubt in result.doubts { doubt.pair.cites_nothing_listed(records, options) }
  }

  // Rule 9: every merged value is a member's, and a field is only empty if all of theirs are.
  claim if succeeds {
    every group in result.groups { group.takes_its_values_from(records) }
  }

  // Rule 10 is `uses nothing`, above. Rules 11 to 14 are about reading a field, and are only
  // tested.

  // Each merged value is the best in its group, going by the caller's ranks and placeholders.
  claim if succeeds {
    every group in result.groups { group.takes_the_best_values(batch) }
  }

  claim if succeeds { input.are_sources_of(batch.sources, records, sources) }
  claim if succeeds { read.listed.is_of(options) }

  // No likely pair is dropped, and no doubt is made up. `grouping` is the result's groups as
  // labels.
  claim if succeeds {
    any grouping: Grouping {
      grouping.profiles == read.profiles
        and grouping.known_different == input.locate_pairs(records, known_different)
        and groups.follow(result.groups, records, grouping.labels)
        and grouping.misses_no_pair(records, read.sifted, result.doubts, result.warnings)
        and every doubt in result.doubts { grouping.justifies(doubt, records) }
    }
  }

  // Each profile has its own record's values, only an exact copy is set aside, and a value is
  // marked as too common exactly if more than `max_sharing` records that aren't copies have it.
  claim if succeeds { reading.are_read_from(read.profiles, records, options) }
  claim if succeeds {
    read.sifted.divides(range_list(0, records.size), read.profiles)
  }

  claim if succeeds {
    crowds.are_marked(read.profiles, read.sifted.originals, options.max_sharing)
  }

  // Check the input. From here on, a record is its position in `records`.
  known_different_positions = input.locate_pairs(records, known_different)
  record_sources = input.locate_sources(records, sources)
  confirmed = Confirmed.of(records, options.confirmed)
  confirmed.check_against(known_different_positions, records)

  // Find the likely pairs, strongest first.
  Reading { profiles, sifted, listed } = Reading.of(records, known_different_positions, options)
  findings = search.find_candidates(profiles, sifted, options.max_namesakes)
  spec unsorted = findings.candidates
  spec namesakes = findings.namesakes
  candidates = findings.candidates.sorted_by(
    c => (-c.comparison.score(), records[c.left].id[..], records[c.right].id[..])
  )

  // Form the groups, and report what's left to look at.
  linker = linking.link(profiles, known_different_positions, confirmed, candidates)
  built = groups.build(Batch { records, profiles, sources: record_sources, listed }, linker)
  doubts = review.find_doubts(candidates, linker, records)
  overruled = overruling.find(confirmed, profiles)
  warned = warnings.list(records, profiles, listed, findings.namesakes, overruled)

  // The rest are steps for the prover, which never run. This one is for rule 4.
  prove every group in built { group.has_grounds(records, options.calling_code) } by {
    groups.true_matches_have_grounds(group, records, profiles, options)
  }

  // Rule 6.
  proof overruling.every_contradiction_is_reported(
    built, records, profiles, options.confirmed, confirmed, linker.partition.labels, warned,
  )

  // Rule 7.
  proof couples.partners_stay_apart(
    built, records, profiles, options, linker.links, linker.partition.labels, confirmed.circles,
  )

  // Rule 8. A match takes its evidence from the profiles, which hold nothing listed.
  prove every group in built {
    every found in group.matches { found.cites_nothing_listed(records, options) }
  } by {
    evidence.a_true_match_cites_nothing_listed(found, records, profiles, options)
  }

  // A doubt's pair is a match too.
  prove every doubt in doubts { doubt.pair.cites_nothing_listed(records, options) } by {
    evidence.a_true_match_cites_nothing_listed(doubt.pair, records, profiles, options)
  }

  // No likely pair is dropped.
  spec settled = linker.grouping()
  prove every pair in unsorted {
    settled.has_tried(pair) and settled.has_asked(pair, records, doubts)
  }

  proof settling.no_sought_pair_is_missed(
    settled, records, sifted, namesakes, unsorted, doubts, warned,
  )

  Outcome { groups: built, doubts, warnings: warned }
}
