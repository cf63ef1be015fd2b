// Reads all of the records, before any two of them are compared.

import ./copies { Sifted }
import ./crowds
import ./input { Options, Record }
import ./placeholders { Listed }
import ./profile { Profile }

// Each profile is at its record's position, and was read without the placeholders in `listed`.
pub data Reading { profiles: List<Profile>, sifted: Sifted, listed: Listed }

pub fn Reading.of(records: [Record], known_different: [(Size, Size)], options: Options) -> Reading {
  claim are_read_from(result.profiles, records, options)
  claim result.listed.is_of(options)
  claim result.sifted.divides(range_list(0, records.size), result.profiles)
  claim result.sifted.has_no_copy_in(known_different)
  claim crowds.are_marked(result.profiles, result.sifted.originals, options.max_sharing)

  listed = Listed.of(options)
  var profiles = records.map(record => Profile.of(record, options.calling_code, listed))

  // Ids settle every tie, so that the order of the input doesn't.
  by_id = List<Size>.filled_by(records.size, at => at).sorted_by(at => records[at].id[..])
  sifted = copies.sift(profiles, by_id, known_different)
  crowds.mark_too_common(edit profiles, sifted.originals, options.max_sharing)
  Reading { profiles, sifted, listed }
}

// Each profile has its own record's values.
pub spec fn are_read_from(profiles: [Profile], records: [Record], options: Options) -> Bool {
  profiles.size == records.size
    and every at, record in records { profiles[at].is_read_from(record, options) }
}
