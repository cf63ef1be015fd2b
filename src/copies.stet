// Sets exact copies aside, so that a customer with n of them costs n comparisons and not n squared.

import ./profile { Profile }

pub data Sifted {
  // The records that have to be searched.
  originals: List<Size>,
  // Each of the others, after its original. It's only compared with that one.
  copies: List<(Size, Size)>,
}

// A record in a known-different pair is neither a copy nor given any, since it may have to go to
// another group than its equals. Both lists keep the order of `records`.
pub fn sift(profiles: [Profile], records: [Size], known_different: [(Size, Size)]) -> Sifted {
  claim every record in result.originals { records.has(record) }
  claim every (original, duplicate) in result.copies {
    records.has(original) and records.has(duplicate)
  }

  paired = Set.of(known_different.flat_map(((a, b)) => [a, b]))
  var sifted = Sifted { originals: [], copies: [] }, first_seen = Map<Profile, Size>()
  for record in records {
    original = if paired.has(record) {
      record
    } else {
      first_seen.get_or_insert(profiles[record], record)
    }

    if original == record {
      sifted.originals.push(record)
    } else {
      sifted.copies.push((original, record))
    }
  }

  sifted
}
