// Finds the values that too many records share to say who anyone is, such as a switchboard, an
// office block, or the address that a shop types for customers who give none.

import ./input { Field }
import ./profile { Profile }

// A value is marked as too common exactly if more than `limit` of the `originals` have it.
pub spec fn are_marked(profiles: [Profile], originals: [Size], limit: Int) -> Bool {
  every field: Field {
    spec values = profiles.map(profile => profile.crowd_key(field))
    every at, profile in profiles {
      profile.too_common.has(field) == is_crowded(values[at], values, originals, limit)
    }
  }
}

spec fn is_crowded(value: Text?, values: [Text?], originals: [Size], limit: Int) -> Bool {
  value is some(text) and count_with(text, values, originals) > limit
}

spec fn count_with(text: Text, values: [Text?], originals: [Size]) -> Int {
  originals.count(at => at < values.size and values[at] == text)
}

// Marks each e-mail address, phone and address that more than `limit` of the `originals` have.
pub fn mark_too_common(edit profiles: [Profile], originals: [Size], limit: Int) {
  proved require every profile in profiles { profile.too_common.is_empty() }
  claim every at, profile in profiles {
    profile == Profile { ..(old profiles)[at], too_common: profile.too_common }
  }

  claim are_marked(profiles, originals, limit)

  // Copies stay copies.
  claim every a, first in old profiles {
    every b, second in old profiles {
      if first == second { profiles[a] == profiles[b] }
    }
  }

  mark(edit profiles, :email, originals, limit)
  mark(edit profiles, :phone, originals, limit)
  mark(edit profiles, :address, originals, limit)
}

fn mark(edit profiles: [Profile], field: Field, originals: [Size], limit: Int) {
  spec before = old profiles
  spec values = before.map(profile => profile.crowd_key(field))
  proved require field is :email | :phone | :address
  claim every at, profile in profiles {
    is_marked_from(profile, before[at], field, is_crowded(values[at], values, originals, limit))
  }

  claim every other: Field {
    profiles.map(profile => profile.crowd_key(other))
      == before.map(profile => profile.crowd_key(other))
  }

  var counts = Map<Text, Int>()
  for done, record in originals {
    invariant every text: Text {
      (counts.get(text) else 0) == count_with(text, values, originals[..done])
    }

    counts.increment(profiles[record].crowd_key(field) else continue)
  }

  for done, edit profile in profiles {
    invariant every at in 0..done {
      is_marked_from(
        profiles[at],
        before[at],
        field,
        is_crowded(values[at], values, originals, limit),
      )
    }

    text = profile.crowd_key(field) else continue
    count = counts.get(text) else panic("a copy has its original's values")
    if count > limit { profile.too_common.push(field) }
  }
}

spec fn is_marked_from(after: Profile, before: Profile, field: Field, is_marked: Bool) -> Bool {
  after == Profile { ..before, too_common: after.too_common }
    and after.too_common == if is_marked { before.too_common + [field] } else { before.too_common }
}
