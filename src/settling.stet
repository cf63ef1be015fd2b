// Says what has to become of a likely pair, so that `merge` can't meet its claims by doing nothing.
// A record is its position in the input, and two are in one group if they have one label.

import ./profile { Profile }
import ./copies { Sifted }
import ./scoring
import ./search { Candidate }

// How the records were grouped, and the pairs that are known to be different.
pub spec data Grouping { labels: List<Size>, profiles: List<Profile>, rivals: List<(Size, Size)> }

// Each pair that's sought was compared. If it's strong enough, it's merged or has to be held back.
pub spec fn Grouping.misses_no_match(self, sifted: Sifted, has_namesakes: [Bool]) -> Bool {
  every a in 0..@profiles.size {
    every b in 0..@profiles.size {
      if search.are_sought(a, b, @profiles, sifted, has_namesakes.get(a) == true) {
        any pair: Candidate {
          pair.is_between(a, b) and pair.is_true_of(@profiles) and @has_tried(pair)
        }
      }
    }
  }
}

pub spec fn Grouping.has_tried(self, pair: Candidate) -> Bool {
  opaque
  pair.comparison.verdict() != :merge
    or @are_together(pair.left, pair.right)
    or @has_rivals_across(pair)
    or any a, one in @profiles {
      any b, other in @profiles {
        @are_together(a, pair.left)
          and @are_together(b, pair.right)
          and (scoring.contradict(one, other)
            or (@is_by_couple(pair) and not one.is_couple() and not other.is_couple()))
      }
    }
}

pub spec fn Grouping.are_together(self, a: Int, b: Int) -> Bool { @labels.get(a) == @labels.get(b) }

// `a` and `b` are in the two groups of the pair's records, either way round.
pub spec fn Grouping.spans(self, a: Int, b: Int, pair: Candidate) -> Bool {
  (@are_together(a, pair.left) and @are_together(b, pair.right))
    or (@are_together(b, pair.left) and @are_together(a, pair.right))
}

pub spec fn Grouping.has_rivals_across(self, pair: Candidate) -> Bool {
  any (a, b) in @rivals { @spans(a, b, pair) }
}

spec fn Grouping.is_by_couple(self, pair: Candidate) -> Bool {
  @profiles.get(pair.left)?.is_couple() == true or @profiles.get(pair.right)?.is_couple() == true
}

// A match that's merged or held back stays so as the groups grow.
pub proof fn tried_matches_stay_tried(before: Grouping, after: Grouping, pair: Candidate) {
  require after.profiles == before.profiles and after.rivals == before.rivals
  require after.labels.size == before.labels.size and every a, label in before.labels {
    every b, other in before.labels {
      if label == other { after.labels[a] == after.labels[b] }
    }
  }

  require before.has_tried(pair)
  claim after.has_tried(pair)

  prove every a: Int {
    every b: Int {
      if before.are_together(a, b) { after.are_together(a, b) }
    }
  }
}
