// Finds the pairs of records that may be one person, without comparing every pair.
// Records are filed under several keys, and only those that share a key are compared.

import ./copies { Sifted }
import ./input { Field }
import ./names { Name }
import ./nicknames
import ./profile { Profile }
import ./scoring { Comparison }
import ./words

// Two records, by their positions in the input, that are worth merging or reviewing.
pub data Candidate { left: Size, right: Size, comparison: Comparison }

pub spec fn Candidate.is_true_of(self, profiles: [Profile]) -> Bool {
  @left < profiles.size
    and @right < profiles.size
    and @comparison.is_of(profiles[@left], profiles[@right])
}

pub data Findings {
  // A pair's left record is the one that's earlier in the sifted records.
  candidates: List<Candidate>,
  // The records that weren't compared with all that have their name, since there are too many.
  namesakes: Set<Size>,
}

pub fn find_candidates(profiles: [Profile], sifted: Sifted, max_namesakes: Int) -> Findings {
  claim every candidate in result.candidates { candidate.is_true_of(profiles) }

  var candidates = sifted.copies.filter_map(((left, right)) => consider(profiles, left, right))
  var found = Set<(Size, Size)>(), namesakes = Set<Size>()
  for index in Index.all {
    for _, block in file_under(index, profiles, sifted.originals) {
      if index.is_by_name and block.size > max_namesakes {
        namesakes.extend(block)
        continue
      }

      for at, right in block {
        for left in block[..at] {
          if found.has((left, right)) { continue }
          candidates.push(consider(profiles, left, right) else continue)
          found.add((left, right))
        }
      }
    }
  }

  Findings { candidates, namesakes }
}

fn consider(profiles: [Profile], left: Size, right: Size) -> Candidate? {
  claim if result is some(candidate) {
    candidate.left == left and candidate.right == right and candidate.is_true_of(profiles)
  }

  comparison = scoring.compare(profiles[left], profiles[right])
  if comparison.verdict() == :unrelated { none } else { Candidate { left, right, comparison } }
}

// Each pair that `scoring` would merge has to share a key in one of these. The last two find a
// misspelled name, by the part of it that's right.
table Index           | is_by_name: Bool {
  email               | false
  phone               | false
  address             | false
  name                | true
  name_and_birth_date | true
  name_and_house      | true
}

fn file_under(index: Index, profiles: [Profile], searched: [Size]) -> Map<Text, List<Size>> {
  var blocks = Map<Text, List<Size>>()
  for record in searched {
    for key in keys(index, profiles[record]) else [] { blocks.get_or_insert(key, []).push(record) }
  }

  blocks
}

fn keys(index: Index, profile: Profile) -> List<Text>? {
  match index {
    :email => exact_keys(profile, :email)
    :phone => exact_keys(profile, :phone)
    :address => exact_keys(profile, :address)
    :name => whole_name_keys(try profile.name)
    :name_and_birth_date => name_part_keys(try profile.name, try profile.text(:birth_date))
    :name_and_house => name_part_keys(try profile.name, try house_numbers(try profile.address))
  }
}

fn exact_keys(profile: Profile, field: Field) -> List<Text>? {
  if profile.too_common.has(field) { none } else { [try profile.text(field)] }
}

fn whole_name_keys(name: Name) -> List<Text> {
  var found = nicknames.full_names(name.given).map(given => "{given}{name.family}")
  found.push_unique(name.letters())
  found
}

fn name_part_keys(name: Name, detail: Str) -> List<Text> {
  var parts = nicknames.full_names(name.given)
  parts.push_unique(name.given)
  if not name.family.is_empty() { parts.push_unique(name.family) }
  parts.map(part => "{part} {detail}")
}

// A typo in an address is never in its digits.
fn house_numbers(address: Str) -> Text? {
  digits = words.digits(address)
  if digits.is_empty() { none } else { digits }
}
