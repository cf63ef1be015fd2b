// What has to hold of any records, tried on drawn ones, and against the plain version of `merge`.

import random
import ../contacts { Outcome, merge }
import ../src/evidence { Match }
import ../src/groups { Group }
import ../src/input { Field, Options, Pair, Record }
import ../src/plain
import ../src/samples { Drawn, Sample, flipped, pairs_of }
import ../src/scoring
import ./helpers { merged, options, person, values_of }

// Returns the ids that the group's matches lead to from its first member.
fn reachable(group: Group) -> Set<Text> {
  var reached = Set.of(group.members[..1])
  for _ in group.matches {
    for found in group.matches {
      if reached.has(found.left) or reached.has(found.right) {
        reached.extend([found.left, found.right])
      }
    }
  }

  reached
}

test "the rules hold of any records" (
  drawn: [Sample; 10],
  apart: [(Drawn, Drawn)],
  is_crowded: Bool,
) {
  records = samples.records(drawn)
  known_different = pairs_of(apart.first_items(4))
  outcome = merge(records, samples.sources, known_different, Options {
    ..options,
    max_sharing: if is_crowded { 2 } else { 25 },
  })

  expect outcome.groups.flat_map(group => group.members).sorted()
    == records.map(record => record.id)

  for group in outcome.groups {
    expect not known_different.any(
      pair => group.members.has(pair.left) and group.members.has(pair.right)
    )
    expect reachable(group) == Set.of(group.members)
      and group.matches.size == group.members.size - 1

    members = records.filter(record => group.members.has(record.id))
    for (a, b) in [
      ("Robert Smith", "Anna Smith"),
      ("Robert Smith", "Roberta Smith"),
      ("Robert A. Smith", "Roberta Smith"),
      ("Robert Smith Jr", "Robert Smith Sr"),
    ] {
      expect not (members.any(member => member.name == a)
        and members.any(member => member.name == b))
    }

    expect not (members.any(m => m.birth_date.starts_with("1952"))
      and members.any(m => m.birth_date.starts_with("1980")))
    for found in group.matches {
      expect found.left < found.right and found.score == found.evidence.sum(item => item.points)
      expect found.evidence.any(item => item.field != :address and item.points > 0)
    }
  }

  for doubt in outcome.doubts {
    expect not outcome.groups.any(
      g => g.members.has(doubt.pair.left) and g.members.has(doubt.pair.right)
    )
  }
}

test "a strong match is merged, or else someone is asked" (drawn: [Sample; 10]) {
  records = samples.records(drawn)
  outcome = merged(records)
  group_of =
    Map.of(records, r => (r.id, outcome.groups.find_where(group => group.members.has(r.id))))
  asked =
    outcome.doubts.map(doubt => Set.of([group_of[doubt.pair.left], group_of[doubt.pair.right]]))

  for at, a in records {
    for b in records[..at] {
      groups = Set.of([group_of[a.id], group_of[b.id]])
      if merged([a, b]).groups.size == 1 { expect groups.size == 1 or asked.has(groups) }
    }
  }
}

test "the order of the records changes only the order of the groups" (
  drawn: [Sample; 10],
  apart: [(Drawn, Drawn)],
  seed: u64,
) {
  records = samples.records(drawn)
  var shuffled = copy records, rng = random.new(seed)
  rng.shuffle(edit shuffled)

  first = merged(records, pairs_of(apart.first_items(4)))
  second = merged(shuffled, pairs_of(apart.first_items(4)))
  expect second.doubts == first.doubts
  expect second.groups
      .map(group => Group { ..group, members: group.members.sorted() })
      .sorted_by(group => group.members[0][..])
    == first.groups
}

// The pieces that reading a field treats specially, and some that take several bytes.
const pieces = [
  " ",
  ",",
  "&",
  " and ",
  " Mr ",
  " Jr ",
  " M.D. ",
  "MD",
  "Ann",
  "n/a",
  "山",
  "\u{301}",
  "٤٥٤٠٢",
  "1234",
  "45402",
  "LS1",
  "4AB",
  " Box ",
  "#",
  "x",
  "+",
  "<",
  "@",
  ".",
  "1980-03-14",
  "T",
]

test "a record with any text in its fields is merged with its copy" (
  drawn: [u8; 8],
  size: u8,
  text: Text,
) {
  pieced = drawn.first_items(size % 9).map(at => pieces[at % pieces.size]).join("")
  for typed in [pieced, text, pieced + text] {
    records = ["a", "b"].map(id => Record {
      ..person(id, typed, "ann@example.com", typed, typed),
      birth_date: typed,
    })

    expect merged(records + [person("c", "", typed)]).groups[0].members[..2] == ["a", "b"]
  }
}

// Some of the drawn records are repeated, since exact copies take a path of their own.
data Job {
  drawn: [Sample; 9],
  repeated: [Drawn; 3],
  apart: List<(Drawn, Drawn)>,
  same: [(Drawn, Drawn); 4],
  is_crowded: Bool,
}

fn Job.records(self) -> List<Record> {
  samples.records(@repeated.map(at => @drawn[at % 9]) + @drawn).reversed()
}

fn Job.known_different(self) -> List<Pair> { pairs_of(@apart.first_items(4)) }

fn Job.options(self) -> Options {
  Options { ..options, max_sharing: if @is_crowded { 2 } else { 25 } }
}

// Leaves out each pair that would get the call refused, which confirming.tests draws instead.
fn Job.confirmed(self) -> List<Pair> {
  entries = @entries()
  var kept = List<Pair>()
  for pair in pairs_of(@same) {
    (circles, _) = plain.join_confirmed(entries, kept + [pair])
    if not circles.any(circle => circle.is_known_different_from(circle, @known_different())) {
      kept.push(pair)
    }
  }

  kept
}

fn Job.outcome(self, confirmed: [Pair]) -> Outcome {
  merge(@records(), samples.sources, @known_different(), Options { ..@options(), confirmed })
}

fn Job.entries(self) -> List<plain.Entry> { plain.read(@records(), @known_different(), @options()) }

fn Match.text(self) -> Text { "{@left} {@right} {@score} {@is_confirmed}" }

test "the groups, matches and values are those of a plain version" (job: Job) {
  confirmed = job.confirmed().first_items(each(0, 4))
  outcome = job.outcome(confirmed)
  (clusters, links) = plain.cluster(job.entries(), job.known_different(), confirmed)
  expect outcome.groups.size == clusters.size

  for group in outcome.groups {
    cluster = clusters.first_where(cluster => cluster.ids() == group.members.sorted())
      else panic("the plain version has no such group")
    expect group.matches.map(found => found.text())
      == links.filter(link => cluster.entries.has(link.left)).map(link => link.text())

    values = values_of(group.contact)
    expect values.map(value => value?.record)
      == Field.all.map(field => cluster.best(field, samples.sources))
  }

  for entry in job.entries() {
    crowded = outcome.warnings.filter(w => w.record == entry.record.id and w.issue == :too_common)
    expect crowded.map(warning => warning.field) == entry.profile.too_common
  }
}

// Returns whether the pair has a record from each of two groups.
fn spans(pair: Pair, first: plain.Cluster, second: plain.Cluster) -> Bool {
  [pair, flipped(pair)].any(p => first.ids().has(p.left) and second.ids().has(p.right))
}

test "the doubts are those of a plain version" (job: Job) {
  (entries, known_different) = (job.entries(), job.known_different())
  confirmed = job.confirmed().first_items(each(0, 4))
  (clusters, _) = plain.cluster(entries, known_different, confirmed)
  var doubts = job.outcome(confirmed).doubts, asked = List<Set<Size>>()
  for pair in plain.score_pairs(entries) {
    (a, b) = (plain.position_of(pair.left, clusters), plain.position_of(pair.right, clusters))
    comparison = pair.comparison
    if a == b or comparison.score() < 55 or asked.has(Set.of([a, b])) { continue }

    (first, second) = (clusters[a], clusters[b])
    is_known = first.is_known_different_from(second, known_different)
    ids = Set.of([pair.left.record.id, pair.right.record.id])
    if is_known and comparison.verdict() != :merge { continue }
    if known_different.any(known => Set.of([known.left, known.right]) == ids) { continue }

    // Only a doubtful pair that has nothing alike but a birth date may be missed.
    if doubts.first()?.pair.text() != pair.text() {
      expect comparison.verdict() != :merge
      expect not [comparison.name, comparison.email, comparison.phone, comparison.address].has(
        :same
      )
      continue
    }

    asked.push(Set.of([a, b]))
    match doubts.remove(0).reason {
      :known_different(known) => {
        expect is_known and (known_different.has(known) or known_different.has(flipped(known)))
        expect spans(known, first, second)
      }
      :contradicted(clash) => {
        [left, right] = entries.filter(entry => [clash.left, clash.right].has(entry.record.id))
          else panic("a pair has two records")
        expect not is_known and scoring.compare(left.profile, right.profile).is_contradicted()
        expect spans(clash, first, second)
      }
      :too_weak => expect not is_known and not first.contradicts(second)
    }
  }

  expect doubts.is_empty()
}

test "confirmed pairs add the overruled warnings of a plain version, and change no others" (
  job: Job,
) {
  (entries, confirmed) = (job.entries(), job.confirmed())
  (clusters, _) = plain.cluster(entries, job.known_different(), confirmed)
  reported = job.outcome(confirmed).warnings
  expect reported.filter(warning => warning.issue != :overruled) == job.outcome([]).warnings

  for entry in entries {
    own = reported.filter(w => w.record == entry.record.id and w.issue == :overruled)
    expect own.map(warning => warning.field)
      == clusters[plain.position_of(entry, clusters)].overruled(entry, confirmed)
  }
}

test "no order of the records or the confirmed pairs, and no repeat, changes an answer" (
  job: Job,
  seed: u64,
) {
  confirmed = job.confirmed()
  var relisted = confirmed.map(flipped) + confirmed.first_items(2), records = job.records()
  var rng = random.new(seed)
  rng.shuffle(edit relisted)
  first = job.outcome(confirmed)
  expect job.outcome(relisted) == first

  rng.shuffle(edit records)
  second =
    merge(records, samples.sources, job.known_different(), Options { ..job.options(), confirmed })
  expect second.doubts == first.doubts
  expect Set.of(second.groups.map(group => group.matches))
    == Set.of(first.groups.map(group => group.matches))
}
