// Says what two records need to have in common to be merged, in terms of their own fields.
// It doesn't mention points or the evidence's labels, so that a slip in those breaks the proof.

import ./details { CallingCode }
import ./input { Options, Record }
import ./name_matching
import ./names
import ./profile { Profile }
import ./scoring { Comparison }

// They have one e-mail address, or else matching full names and something more than a town.
pub spec fn are_enough(a: Record, b: Record, home: CallingCode?) -> Bool {
  opaque
  share_an_email(a.email, b.email)
    or (share_a_name(a.name, b.name)
      and (share_a_phone(a.phone, b.phone, home)
        or share_a_home(a.address, b.address)
        or share_a_birth_date(a.birth_date, b.birth_date)))
}

spec fn are_filled(a: Str, b: Str) -> Bool { not profile.is_blank(a) and not profile.is_blank(b) }

spec fn share_an_email(a: Str, b: Str) -> Bool {
  are_filled(a, b)
    and details.normalize_email(a) is some(email)
    and details.normalize_email(b) == email
}

spec fn share_a_name(a: Str, b: Str) -> Bool {
  are_filled(a, b)
    and not profile.is_made_of_stand_ins(a)
    and not profile.is_made_of_stand_ins(b)
    and names.parse(a) is some(one)
    and names.parse(b) is some(other)
    and one.is_full()
    and other.is_full()
    and one.is_couple == other.is_couple
    and name_matching.compare(one, other) is :same | :nickname | :typo
}

spec fn share_a_phone(a: Str, b: Str, home: CallingCode?) -> Bool {
  are_filled(a, b)
    and details.normalize_phone(a, home) is some(phone)
    and details.normalize_phone(b, home) == phone
}

spec fn share_a_home(a: Str, b: Str) -> Bool {
  are_filled(a, b)
    and details.normalize_address(a) is some(one)
    and details.normalize_address(b) is some(other)
    and not details.is_just_a_town(one)
    and not details.is_just_a_town(other)
    and details.is_street_address(one)
    and details.is_street_address(other)
    and details.compare_addresses(one, other) is :same | :typo
}

spec fn share_a_birth_date(a: Str, b: Str) -> Bool {
  are_filled(a, b)
    and details.normalize_birth_date(a) is some(date)
    and details.normalize_birth_date(b) == date
}

pub proof fn a_merge_has_enough(
  a: Record,
  b: Record,
  options: Options,
  first: Profile,
  second: Profile,
  comparison: Comparison,
) {
  require first.is_read_from(a, options) and second.is_read_from(b, options)
  require comparison.is_of(first, second) and comparison.verdict() == :merge
  claim are_enough(a, b, options.calling_code)

  prove if comparison.name is some(:same | :nickname | :typo) { share_a_name(a.name, b.name) }
  prove if comparison.email == :same { share_an_email(a.email, b.email) }
  prove if comparison.phone == :same { share_a_phone(a.phone, b.phone, options.calling_code) }
  prove if comparison.address is some(:same | :typo) { share_a_home(a.address, b.address) }
  prove if comparison.birth_date == :same { share_a_birth_date(a.birth_date, b.birth_date) }
}
