// A slow, plain version of `merge`, written from README.md and NOTES.md. It compares every pair,
// and keeps no index or summary of a group. Reading and scoring two records are the library's own.

import ./input { Field, Options, Pair, Record, Source }
import ./ordinals
import ./profile { Profile }
import ./scoring { Comparison }
import ./spellings

// A record, with all that's needed to judge it.
pub data Entry { record: Record, profile: Profile, copy_of: Text? }

pub data Scored { left: Entry, right: Entry, comparison: Comparison, is_confirmed: Bool = false }

pub fn Scored.text(self) -> Text {
  "{@left.record.id} {@right.record.id} {@comparison.score()} {@is_confirmed}"
}

// Returns the entries in the order of their ids.
pub fn read(records: [Record], known_different: [Pair], options: Options) -> List<Entry> {
  paired = known_different.flat_map(pair => [pair.left, pair.right])
  var entries = List<Entry>()
  for record in records.sorted_by(record => record.id[..]) {
    profile = Profile.of(record, options.calling_code)
    original = entries.first_where(entry => {
      entry.profile == profile and not paired.has(entry.record.id) and not paired.has(record.id)
    })

    entries.push(Entry { record, profile, copy_of: original?.record.id })
  }

  originals = entries.filter(entry => entry.copy_of is none)
  for edit entry in entries {
    for field in [Field.email, Field.phone, Field.address] {
      if entry.profile.text(field) is none { continue }

      text = in_digits(entry.profile, field)
      sharing = originals.count(other => in_digits(other.profile, field) == text)
      if sharing > options.max_sharing { entry.profile.too_common.push(field) }
    }
  }

  entries
}

fn in_digits(profile: Profile, field: Field) -> Text {
  text = profile.text(field) else ""
  if field == :address {
    text.words().map(word => ordinals.in_digits(word)).join(" ")
  } else {
    text
  }
}

// Scores each pair that's to be compared, strongest first.
pub fn score_pairs(entries: [Entry]) -> List<Scored> {
  var pairs = List<Scored>()
  for at, left in entries {
    for right in entries[at + 1..] {
      are_originals = left.copy_of is none and right.copy_of is none
      if are_originals or right.copy_of == left.record.id {
        pairs.push(Scored { left, right, comparison: scoring.compare(left.profile, right.profile) })
      }
    }
  }

  pairs.sorted_by(pair => -pair.comparison.score())
}

pub data Cluster { entries: List<Entry> }

pub fn Cluster.ids(self) -> List<Text> { @entries.map(entry => entry.record.id).sorted() }

pub fn Cluster.is_known_different_from(self, other: Cluster, known_different: [Pair]) -> Bool {
  both = @ids() + other.ids()
  known_different.any(pair => both.has(pair.left) and both.has(pair.right))
}

pub fn Cluster.contradicts(self, other: Cluster) -> Bool {
  @entries.any(a => other.entries.any(b => scoring.compare(a.profile, b.profile).is_contradicted()))
}

fn Entry.is_couple(self) -> Bool { @profile.name?.is_couple == true }

fn Cluster.may_be_partner_of(self, other: Cluster) -> Bool {
  ones = @entries.filter(entry => not entry.is_couple()).map(entry => entry.profile.name)
  others = other.entries.filter(entry => not entry.is_couple()).map(entry => entry.profile.name)
  has_namesakes = ones.any(one => one is some(name) and name.is_full() and others.has(one))
  not ones.is_empty() and not others.is_empty() and not has_namesakes
}

pub fn position_of(entry: Entry, clusters: [Cluster]) -> Size {
  clusters.find_where(cluster => cluster.entries.has(entry)) else panic("no entry is lost")
}

pub fn are_paired(a: Entry, b: Entry, pairs: [Pair]) -> Bool {
  pairs.any(pair => Set.of([pair.left, pair.right]) == Set.of([a.record.id, b.record.id]))
}

// Returns the groups that the confirmed pairs alone make, and the pairs that joined them.
pub fn join_confirmed(entries: [Entry], confirmed: [Pair]) -> (List<Cluster>, List<Scored>) {
  var clusters = entries.map(entry => Cluster { entries: [entry] }), links = List<Scored>()
  for at, left in entries {
    for right in entries[at + 1..].filter(right => are_paired(left, right, confirmed)) {
      (a, b) = (position_of(left, clusters), position_of(right, clusters))
      if a == b { continue }

      moved = clusters[b].entries
      clusters[a].entries.extend(moved)
      clusters.remove(b)
      comparison = scoring.compare(left.profile, right.profile)
      links.push(Scored { left, right, comparison, is_confirmed: true })
    }
  }

  (clusters, links)
}

// Returns the groups, and the pairs that joined them.
pub fn cluster(
  entries: [Entry],
  known_different: [Pair],
  confirmed: [Pair],
) -> (List<Cluster>, List<Scored>) {
  var (clusters, links) = join_confirmed(entries, confirmed)
  for pair in score_pairs(entries) {
    (a, b) = (position_of(pair.left, clusters), position_of(pair.right, clusters))
    if a == b or pair.comparison.verdict() != :merge { continue }

    (first, second) = (clusters[a], clusters[b])
    if first.is_known_different_from(second, known_different) or first.contradicts(second) {
      continue
    }

    is_by_couple = pair.left.is_couple() or pair.right.is_couple()
    if is_by_couple and first.may_be_partner_of(second) { continue }

    clusters[a].entries.extend(second.entries)
    clusters.remove(b)
    links.push(pair)
  }

  (clusters, links)
}

// Returns the fields in which an entry contradicts another that it wasn't confirmed with.
pub fn Cluster.overruled(self, entry: Entry, confirmed: [Pair]) -> List<Field> {
  comparisons = @entries
    .filter(other => other != entry and not are_paired(entry, other, confirmed))
    .map(other => scoring.compare(entry.profile, other.profile))

  var fields = List<Field>()
  if comparisons.any(found => found.name is some(:lookalike | :different)) { fields.push(:name) }
  if comparisons.any(found => found.birth_date == :different) { fields.push(:birth_date) }
  fields
}

// Returns the id of the record with the best value. Each sort is stable, so the last counts most.
pub fn Cluster.best(self, field: Field, sources: [Source]) -> Text? {
  var ranked = @entries.filter(entry => entry.profile.quality(entry.record, field) != :blank)
  ranked.sort_by(entry => entry.record.id[..])
  ranked.sort_by(entry => -written_out(entry.profile, field).size)
  ranked.sort_by(entry => -(entry.record.updated?.day_number() else 0))
  ranked.sort_by(entry => entry.record.updated is none)
  ranked.sort_by(entry => rank_of(entry.record, field, sources))
  ranked.sort_by(entry => Int(entry.profile.quality(entry.record, field)))
  ranked.first()?.record.id
}

fn written_out(profile: Profile, field: Field) -> Text {
  text = profile.text(field) else ""
  if field == :address { spellings.long(text.words().list()).join(" ") } else { text }
}

fn rank_of(record: Record, field: Field, sources: [Source]) -> Int {
  source = sources.first_where(s => s.name == record.source) else panic("each source is ranked")
  source.field_ranks.get(field) else source.rank
}
