// Says what two records need to have in common to be merged, in terms of their own fields.
// It doesn't mention points or the evidence's labels, so that a slip in those breaks the proof.

import ./addresses
import ./birth_dates
import ./emails
import ./input { Options, Record }
import ./name_matching
import ./names
import ./phones { CallingCode }
import ./placeholders
import ./profile { Profile }
import ./scoring { Comparison }

// They have one e-mail address, or else matching full names and something more than a town.
pub spec fn are_enough(a: Record, b: Record, home: CallingCode?) -> Bool {
  opaque
  share_an_email(a.email, b.email)
    or (share_a_name(a.name, b.name)
      and (share_a_phone(a.phone, b.phone, home)
        or share_a_home(a.address, b.address)
        or share_a_birth_date(a.birth_date, b.birth_date)))
}

spec fn are_filled(a: Str, b: Str) -> Bool { not profile.is_blank(a) and not profile.is_blank(b) }

spec fn share_an_email(a: Str, b: Str) -> Bool {
  are_filled(a, b) and emails.normalize(a) is some(email) and emails.normalize(b) == email
}

spec fn share_a_name(a: Str, b: Str) -> Bool {
  are_filled(a, b)
    and not placeholders.is_made_of_stand_ins(a)
    and not placeholders.is_made_of_stand_ins(b)
    and names.parse(a) is some(one)
    and names.parse(b) is some(other)
    and one.is_full()
    and other.is_full()
    and one.is_couple == other.is_couple
    and name_matching.compare(one, other) is :same | :nickname | :typo
}

spec fn share_a_phone(a: Str, b: Str, home: CallingCode?) -> Bool {
  are_filled(a, b)
    and phones.normalize(a, home) is some(phone)
    and phones.normalize(b, home) == phone
}

spec fn share_a_home(a: Str, b: Str) -> Bool {
  are_filled(a, b)
    and addresses.normalize(a) is some(one)
    and addresses.normalize(b) is some(other)
    and not addresses.is_just_a_town(one)
    and not addresses.is_just_a_town(other)
    and addresses.is_street_address(one)
    and addresses.is_street_address(other)
    and addresses.compare(one, other) is :same | :typo
}

spec fn share_a_birth_date(a: Str, b: Str) -> Bool {
  are_filled(a, b) and birth_dates.normalize(a) is some(date) and birth_dates.normalize(b) == date
}

pub proof fn a_merge_has_enough(
  a: Record,
  b: Record,
  options: Options,
  first: Profile,
  second: Profile,
  comparison: Comparison,
) {
  require first.is_read_from(a, options) and second.is_read_from(b, options)
  require comparison.is_of(first, second) and comparison.verdict() == :merge
  claim are_enough(a, b, options.calling_code)

  prove if comparison.name is some(:same | :nickname | :typo) { share_a_name(a.name, b.name) }
  prove if comparison.email == :same { share_an_email(a.email, b.email) }
  prove if comparison.phone == :same { share_a_phone(a.phone, b.phone, options.calling_code) }
  prove if comparison.address is some(:same | :typo) { share_a_home(a.address, b.address) }
  prove if comparison.birth_date == :same { share_a_birth_date(a.birth_date, b.birth_date) }
}
