// Finds the values that too many records share to say who anyone is, such as a switchboard, an
// office block, or the address that a shop types for customers who give none.

import ./input { Field }
import ./profile { Profile }

// Marks each e-mail address, phone and address that more than `limit` of the `originals` have.
pub fn mark_too_common(edit profiles: [Profile], originals: [Size], limit: Int) {
  claim every at, profile in profiles {
    profile == Profile { ..(old profiles)[at], too_common: profile.too_common }
  }

  for field in [Field.email, Field.phone, Field.address] {
    var counts = Map<Text, Int>()
    for record in originals { counts.increment(profiles[record].text(field) else continue) }

    for edit profile in profiles {
      text = profile.text(field) else continue
      count = counts.get(text) else panic("a copy has its original's values")
      if count > limit { profile.too_common.push(field) }
    }
  }
}
