// Finds the pairs of records that may be one person, without comparing every pair.
// Records are filed under several keys, and only those that share a key are compared.

import ./copies { Sifted }
import ./input { Field }
import ./names { Name }
import ./nicknames
import ./ordinals
import ./profile { Profile }
import ./scoring { Comparison }
import ./words

// Two records, by their positions in the input, that are worth merging or reviewing.
pub data Candidate {
  left: Size,
  right: Size,
  comparison: Comparison,
  // A reviewer said that they're one customer. The search never sets this.
  is_confirmed: Bool = false,
}

pub spec fn Candidate.is_true_of(self, profiles: [Profile]) -> Bool {
  @left < profiles.size
    and @right < profiles.size
    and @comparison.is_of(profiles[@left], profiles[@right])
}

pub spec fn Candidate.is_fit_to_join(self) -> Bool {
  @is_confirmed or @comparison.verdict() == :merge
}

pub data Findings {
  // A pair's left record is the one that's earlier in the sifted records.
  candidates: List<Candidate>,
  // The records that weren't compared with all that have their name, since there are too many.
  namesakes: Set<Size>,
}

// A record and its copy have to be compared. So do two originals with one e-mail address, phone or
// address that isn't too common, or with one name, unless `a` has too many namesakes.
pub spec fn are_sought(
  a: Size,
  b: Size,
  profiles: [Profile],
  sifted: Sifted,
  has_namesakes: Bool,
) -> Bool {
  require a < profiles.size and b < profiles.size

  sifted.copies.has((a, b))
    or (a != b
      and sifted.originals.has(a)
      and sifted.originals.has(b)
      and (profiles[a].shares(profiles[b], :email)
        or profiles[a].shares(profiles[b], :phone)
        or profiles[a].shares(profiles[b], :address)
        or (profiles[a].name is not none
          and profiles[a].name == profiles[b].name
          and not has_namesakes)))
}

pub spec fn Candidate.is_between(self, a: Size, b: Size) -> Bool {
  (@left == a and @right == b) or (@left == b and @right == a)
}

// The two records were compared, and are among the candidates unless they proved to be unrelated.
pub spec fn were_considered(
  a: Size,
  b: Size,
  profiles: [Profile],
  candidates: [Candidate],
) -> Bool {
  any pair: Candidate {
    pair.is_between(a, b)
      and pair.is_true_of(profiles)
      and (pair.comparison.verdict() == :unrelated or candidates.has(pair))
  }
}

pub fn find_candidates(profiles: [Profile], sifted: Sifted, max_namesakes: Int) -> Findings {
  claim every candidate in result.candidates { candidate.is_true_of(profiles) }
  claim every candidate in result.candidates { candidate.comparison.verdict() != :unrelated }
  claim every candidate in result.candidates { not candidate.is_confirmed }
  claim every a in 0..profiles.size {
    every b in 0..profiles.size {
      if are_sought(a, b, profiles, sifted, result.namesakes.has(a)) {
        were_considered(a, b, profiles, result.candidates)
      }
    }
  }

  var search = Search { profiles }, namesakes = Set<Size>()
  for at, (original, duplicate) in sifted.copies {
    invariant search.profiles == profiles
    invariant every (a, b) in sifted.copies[..at] { search.has_considered(a, b) }

    search.consider(original, duplicate)
  }

  for at, index in Index.all {
    invariant search.profiles == profiles
    invariant every (a, b) in sifted.copies { search.has_considered(a, b) }
    invariant every done in Index.all[..at] {
      search.has_covered(done, sifted.originals, namesakes)
    }

    search.look_in(index, sifted.originals, max_namesakes, edit namesakes)
  }

  prove search.has_covered(:email, sifted.originals, namesakes)
  prove search.has_covered(:phone, sifted.originals, namesakes)
  prove search.has_covered(:address, sifted.originals, namesakes)
  prove search.has_covered(:name, sifted.originals, namesakes)
  Findings { candidates: search.candidates, namesakes }
}

type Search {
  profiles: [Profile],
  candidates: List<Candidate> = [],
  // The candidates' records, so that a pair that shares several keys is only listed once.
  found: Set<(Size, Size)> = Set(),
}
  claim every candidate in @candidates {
    candidate.is_true_of(@profiles) and candidate.comparison.verdict() != :unrelated
  }
  claim every candidate in @candidates { not candidate.is_confirmed }
  claim every (a, b) in @found { were_considered(a, b, @profiles, @candidates) }

spec fn Search.has_considered(self, a: Size, b: Size) -> Bool {
  opaque
  were_considered(a, b, @profiles, @candidates)
}

spec fn Search.extends(self, earlier: Search) -> Bool {
  @profiles == earlier.profiles and every a: Size {
    every b: Size {
      if earlier.has_considered(a, b) { @has_considered(a, b) }
    }
  }
}

spec fn Search.has_covered(self, index: Index, searched: [Size], namesakes: Set<Size>) -> Bool {
  every a in searched {
    every b in searched {
      if a != b and are_alike(index, a, b, @profiles) {
        @has_considered(a, b) or (index.is_by_name and namesakes.has(a))
      }
    }
  }
}

// Considers each pair that shares a key in the index, or else adds its records to `namesakes`.
fn Search.look_in(
  edit self,
  index: Index,
  searched: [Size],
  max_namesakes: Int,
  edit namesakes: Set<Size>,
) {
  claim @extends(old self) and @has_covered(index, searched, namesakes)
  claim every record in old namesakes { namesakes.has(record) }

  blocks = file_under(index, @profiles, searched)
  for _, block in blocks {
    invariant every key, done in blocks {
      _rest.has(key) or every a in done {
        every b in done {
          a == b or @has_considered(a, b) or (index.is_by_name and namesakes.has(a))
        }
      }
    }

    if index.is_by_name and block.size > max_namesakes {
      namesakes.extend(block)
    } else {
      @consider_all(block)
    }
  }
}

fn Search.consider_all(edit self, block: [Size]) {
  claim @extends(old self)
  claim every a in block {
    every b in block { a == b or @has_considered(a, b) }
  }

  for at, right in block {
    invariant every a in block[..at] {
      every b in block[..at] { a == b or @has_considered(a, b) }
    }

    for done, left in block[..at] {
      invariant every a in block[..done] { @has_considered(a, right) and @has_considered(right, a) }

      @consider(left, right)
    }
  }
}

fn Search.consider(edit self, left: Size, right: Size) {
  claim @extends(old self) and @has_considered(left, right) and @has_considered(right, left)

  if @found.has((left, right)) { return }

  candidate = Candidate {
    left,
    right,
    comparison: scoring.compare(@profiles[left], @profiles[right]),
  }

  if candidate.comparison.verdict() == :unrelated { return }

  @candidates.push(candidate)
  @found.add((left, right))
}

// Each pair that `scoring` would merge has to share a key in one of these. The last two find a
// misspelled name, by the part of it that's right.
table Index           | is_by_name: Bool {
  email               | false
  phone               | false
  address             | false
  name                | true
  name_and_birth_date | true
  name_and_house      | true
}

// Two records have the very same value, of the kind that the index is for.
spec fn are_alike(index: Index, a: Size, b: Size, profiles: [Profile]) -> Bool {
  a < profiles.size
    and b < profiles.size
    and main_key(index, profiles[a]) is some(key)
    and main_key(index, profiles[b]) == key
}

spec fn main_key(index: Index, profile: Profile) -> Text? {
  opaque
  match index {
    :email => profile.own_detail(:email)
    :phone => profile.own_detail(:phone)
    :address => profile.own_detail(:address)
    :name => profile.name?.letters()
    :name_and_birth_date | :name_and_house => none
  }
}

spec fn are_filed(
  index: Index,
  profiles: [Profile],
  records: [Size],
  blocks: Map<Text, List<Size>>,
) -> Bool {
  every record in records {
    if record < profiles.size and main_key(index, profiles[record]) is some(key) {
      blocks.get(key) is some(block) and block.has(record)
    }
  }
}

fn file_under(index: Index, profiles: [Profile], searched: [Size]) -> Map<Text, List<Size>> {
  claim are_filed(index, profiles, searched, result)

  var blocks = Map<Text, List<Size>>()
  for at, record in searched {
    invariant are_filed(index, profiles, searched[..at], blocks)

    own_keys = keys(index, profiles[record]) else []
    for done, key in own_keys {
      invariant are_filed(index, profiles, searched[..at], blocks)
      invariant every filed in own_keys[..done] {
        blocks.get(filed) is some(block) and block.has(record)
      }

      blocks.get_or_insert(key, []).push(record)
    }
  }

  blocks
}

fn keys(index: Index, profile: Profile) -> List<Text>? {
  claim if main_key(index, profile) is some(key) { result is some(found) and found.has(key) }

  match index {
    :email => exact_keys(profile, :email)
    :phone => exact_keys(profile, :phone)
    :address => exact_keys(profile, :address)
    :name => whole_name_keys(try profile.name)
    :name_and_birth_date => name_part_keys(try profile.name, try profile.text(:birth_date))
    :name_and_house => name_part_keys(try profile.name, try house_numbers(try profile.address))
  }
}

fn exact_keys(profile: Profile, field: Field) -> List<Text>? {
  if profile.too_common.has(field) { none } else { [try profile.text(field)] }
}

fn whole_name_keys(name: Name) -> List<Text> {
  var found = nicknames.full_names(name.given).map(given => "{given}{name.family}")
  found.push_unique(name.letters())
  found
}

fn name_part_keys(name: Name, detail: Str) -> List<Text> {
  var parts = nicknames.full_names(name.given)
  parts.push_unique(name.given)
  if not name.family.is_empty() { parts.push_unique(name.family) }
  parts.map(part => "{part} {detail}")
}

// A typo in an address is never in its digits, but it may be in a numbered street's word.
fn house_numbers(address: Str) -> Text? {
  if words.digits(address).is_empty() { return none }
  words.digits(address.words().map(part => ordinals.in_words(part)).join(""))
}
