// Says what has to become of a likely pair, so that `merge` can't meet its claims by doing nothing.
// A record is its position in the input, and two are in one group if they have one label.

import ./input { Pair, Record }
import ./profile { Profile }
import ./review { Doubt, Reason }
import ./copies { Sifted }
import ./scoring
import ./search { Candidate }
import ./warnings { Warning }

// How the records were grouped, and the pairs that are known to be different.
pub spec data Grouping {
  labels: List<Size>,
  profiles: List<Profile>,
  known_different: List<(Size, Size)>,
}

// Each pair that's sought was compared, and then merged or asked about as its verdict calls for.
pub spec fn Grouping.misses_no_pair(
  self,
  records: [Record],
  sifted: Sifted,
  doubts: [Doubt],
  warned: [Warning],
) -> Bool {
  @profiles.size == records.size and every a, record in records {
    every b in 0..records.size {
      if search.are_sought(a, b, @profiles, sifted, warnings.report_namesakes(warned, record)) {
        any pair: Candidate {
          pair.is_between(a, b)
            and pair.is_true_of(@profiles)
            and @has_tried(pair)
            and @has_asked(pair, records, doubts)
        }
      }
    }
  }
}

// A strong match is merged, unless its groups are known to be different or contradict each other,
// or it's with a couple's record and each of them has a person's.
pub spec fn Grouping.has_tried(self, pair: Candidate) -> Bool {
  opaque
  pair.comparison.verdict() != :merge
    or @are_together(pair.left, pair.right)
    or @has_known_different_across(pair)
    or any a, one in @profiles {
      any b, other in @profiles {
        @are_together(a, pair.left)
          and @are_together(b, pair.right)
          and (scoring.contradict(one, other)
            or (@is_by_couple(pair) and not one.is_couple() and not other.is_couple()))
      }
    }
}

// A likely pair that's left in two groups has a doubt between them, unless the caller has answered
// it.
pub spec fn Grouping.has_asked(self, pair: Candidate, records: [Record], doubts: [Doubt]) -> Bool {
  opaque
  not @is_open(pair) or any doubt in doubts {
    any asked: Candidate {
      doubt.is_about(asked, records) and @spans(asked.left, asked.right, pair)
    }
  }
}

pub spec fn Grouping.is_open(self, pair: Candidate) -> Bool {
  pair.comparison.verdict() != :unrelated
    and not @are_together(pair.left, pair.right)
    and not @is_answered(pair)
}

pub spec fn Grouping.is_answered(self, pair: Candidate) -> Bool {
  opaque
  (any (a, b) in @known_different { pair.is_between(a, b) })
    or (@has_known_different_across(pair) and pair.comparison.verdict() != :merge)
}

// The doubt is an open question about two records, with their own evidence and a true reason.
pub spec fn Grouping.justifies(self, doubt: Doubt, records: [Record]) -> Bool {
  opaque
  any pair: Candidate {
    doubt.is_about(pair, records)
      and doubt.pair.reports(pair.comparison, records, @profiles)
      and @is_open(pair)
      and @bears_out(doubt.reason, pair, records)
  }
}

pub spec fn Grouping.bears_out(self, reason: Reason, pair: Candidate, records: [Record]) -> Bool {
  opaque
  match reason {
    :known_different(named) => any (a, b) in @known_different {
      @spans(a, b, pair) and is_pair_of(named, a, b, records)
    }
    :contradicted(named) => any a, one in @profiles {
      any b, other in @profiles {
        @spans(a, b, pair) and is_pair_of(named, a, b, records) and scoring.contradict(one, other)
      }
    }
    :too_weak => not @has_known_different_across(pair) and every a, one in @profiles {
      every b, other in @profiles { not (@spans(a, b, pair) and scoring.contradict(one, other)) }
    }
  }
}

spec fn is_pair_of(named: Pair, a: Int, b: Int, records: [Record]) -> Bool {
  (one, other) = (records.get(a)?.id, records.get(b)?.id)
  (one == named.left and other == named.right) or (one == named.right and other == named.left)
}

pub spec fn Grouping.are_together(self, a: Int, b: Int) -> Bool { @labels.get(a) == @labels.get(b) }

// `a` and `b` are in the two groups of the pair's records, either way round.
pub spec fn Grouping.spans(self, a: Int, b: Int, pair: Candidate) -> Bool {
  (@are_together(a, pair.left) and @are_together(b, pair.right))
    or (@are_together(b, pair.left) and @are_together(a, pair.right))
}

pub spec fn Grouping.has_known_different_across(self, pair: Candidate) -> Bool {
  any (a, b) in @known_different { @spans(a, b, pair) }
}

spec fn Grouping.is_by_couple(self, pair: Candidate) -> Bool {
  @profiles.get(pair.left)?.is_couple() == true or @profiles.get(pair.right)?.is_couple() == true
}

// A match that's merged or held back stays so as the groups grow.
pub proof fn tried_matches_stay_tried(before: Grouping, after: Grouping, pair: Candidate) {
  require after.profiles == before.profiles and after.known_different == before.known_different
  require after.labels.size == before.labels.size and every a, label in before.labels {
    every b, other in before.labels {
      if label == other { after.labels[a] == after.labels[b] }
    }
  }

  require before.has_tried(pair)
  claim after.has_tried(pair)
}

pub proof fn no_sought_pair_is_missed(
  grouping: Grouping,
  records: [Record],
  sifted: Sifted,
  namesakes: Set<Size>,
  candidates: [Candidate],
  doubts: [Doubt],
  warned: [Warning],
) {
  require grouping.profiles.size == records.size
  require every a in 0..records.size {
    every b in 0..records.size {
      if search.are_sought(a, b, grouping.profiles, sifted, namesakes.has(a)) {
        search.were_considered(a, b, grouping.profiles, candidates)
      }
    }
  }

  require every at, record in records {
    if namesakes.has(at) { warnings.report_namesakes(warned, record) }
  }

  require every pair in candidates {
    grouping.has_tried(pair) and grouping.has_asked(pair, records, doubts)
  }

  claim grouping.misses_no_pair(records, sifted, doubts, warned)
}
