// Sets exact copies aside, so that a customer with n of them costs n comparisons and not n squared.

import ./profile { Profile }

pub data Sifted {
  // The records that have to be searched.
  originals: List<Size>,
  // Each of the others, after its original. It's only compared with that one.
  copies: List<(Size, Size)>,
}

// Each record is either an original, listed once, or an exact copy of just one original.
pub spec fn Sifted.divides(self, records: [Size], profiles: [Profile]) -> Bool {
  (every record in records {
    @originals.has(record) or any (_, duplicate) in @copies { duplicate == record }
  })
    and (every record in @originals { records.has(record) and record < profiles.size })
    and @originals.all_distinct(record => record)
    and (every (original, duplicate) in @copies {
      @originals.has(original)
        and records.has(duplicate)
        and not @originals.has(duplicate)
        and duplicate < profiles.size
        and profiles[duplicate] == profiles[original]
    })
    and every (original, duplicate) in @copies {
      every (other, again) in @copies {
        if again == duplicate { other == original }
      }
    }
}

pub spec fn Sifted.has_no_copy_in(self, pairs: [(Size, Size)]) -> Bool {
  every (_, duplicate) in @copies {
    every (a, b) in pairs { a != duplicate and b != duplicate }
  }
}

// A record in a known-different pair is neither a copy nor given any, since it may have to go to
// another group than its equals. Both lists keep the order of `records`.
pub fn sift(profiles: [Profile], records: [Size], known_different: [(Size, Size)]) -> Sifted {
  proved require records.all_distinct(record => record)
    and every record in records { record < profiles.size }
  claim result.divides(records, profiles)
  claim result.has_no_copy_in(known_different)

  paired = Set.of(known_different.flat_map(((a, b)) => [a, b]))
  var sifted = Sifted { originals: [], copies: [] }, first_seen = Map<Profile, Size>()
  for at, record in records {
    invariant sifted.divides(records[..at], profiles)
    invariant every profile, first in first_seen {
      sifted.originals.has(first) and profiles[first] == profile
    }

    original = if paired.has(record) {
      record
    } else {
      first_seen.get_or_insert(profiles[record], record)
    }

    if original == record {
      sifted.originals.push(record)
    } else {
      sifted.copies.push((original, record))
    }
  }

  sifted
}
