// Forms groups from the confirmed pairs, and then from the candidates, strongest first.

import ./confirming { Confirmed }
import ./couples
import ./partition { Partition }
import ./profile { Profile }
import ./scoring
import ./search { Candidate }
import ./settling { Grouping }

pub type Linker {
  pub readonly partition: Partition,
  // The candidates that joined two groups.
  pub readonly links: List<Candidate>,
  pub readonly profiles: [Profile],
  // For each label, one record for each name and birth date in its group. A check against these
  // stays quick when a customer has thousands of records.
  identities: List<List<Size>>,
  known_different: ProofOnly<List<(Size, Size)>>,
  // For each record, the label of its circle: the records that confirmed pairs alone connect it to.
  circles: ProofOnly<List<Size>>,
}
  claim partition.lists_just(@partition.rivals, @known_different)
  claim every link in @links { link.is_fit_to_join() }
  claim are_inside_groups(@links, @partition.labels)
  claim connect_groups(@links, @partition.labels)
  claim @profiles.size == @partition.labels.size and @identities.size == @partition.labels.size
  claim stand_for_groups(@identities, @partition.labels, @profiles)
  claim hold_no_contradiction(@partition.labels, @circles, @profiles)
  claim couples.people_hold_together(@links, @partition.labels, @circles, @profiles)

// A group's identities are records of its own, and each of its records has one's name and birth
// date.
spec fn stand_for_groups(identities: [List<Size>], labels: [Size], profiles: [Profile]) -> Bool {
  require identities.size == labels.size and profiles.size == labels.size

  (every label, group in identities {
    every record in group { record < labels.size and labels[record] == label }
  })
    and every record, label in labels {
      label < labels.size
        and any other in identities[label] { has_same_identity(profiles[record], profiles[other]) }
    }
}

// Two records in one group only contradict each other if they're in one circle.
pub spec fn hold_no_contradiction(labels: [Size], circles: [Size], profiles: [Profile]) -> Bool {
  every a, first in profiles {
    every b, second in profiles {
      if labels.get(a) == labels.get(b) and circles.get(a) != circles.get(b) {
        not scoring.contradict(first, second)
      }
    }
  }
}

pub spec fn are_inside_groups(links: [Candidate], labels: [Size]) -> Bool {
  every link in links {
    link.left < labels.size and link.right < labels.size and labels[link.left] == labels[link.right]
  }
}

// However the records are divided in two, a group is only cut if one of its own links is.
pub spec fn connect_groups(links: [Candidate], labels: [Size]) -> Bool {
  every side: List<Bool> {
    every a, label in labels {
      every b, other in labels {
        if label == other and side.get(a) != side.get(b) {
          any link in links {
            labels.get(link.left) == label and side.get(link.left) != side.get(link.right)
          }
        }
      }
    }
  }
}

pub spec fn connect(links: [Candidate], members: [Size]) -> Bool {
  every side: List<Bool> { is_only_cut_at_a_link(members, links, side) }
}

pub spec fn is_only_cut_at_a_link(members: [Size], links: [Candidate], side: [Bool]) -> Bool {
  every a in members {
    every b in members {
      if side.get(a) != side.get(b) {
        any link in links { side.get(link.left) != side.get(link.right) }
      }
    }
  }
}

// The labels of the groups that the candidate's two records are in.
pub fn Linker.labels_of(self, candidate: Candidate) -> (Size, Size) {
  (@partition.labels[candidate.left], @partition.labels[candidate.right])
}

pub spec fn Linker.grouping(self) -> Grouping {
  Grouping { labels: @partition.labels, profiles: @profiles, known_different: @known_different }
}

// Joins the confirmed pairs. Then it joins the groups of each candidate in turn that's strong
// enough, unless that would bring together two records that are known to be different, that
// contradict each other, or that may be the two partners of a couple whose record is the link.
pub fn link(
  profiles: [Profile],
  known_different: [(Size, Size)],
  confirmed: Confirmed,
  candidates: [Candidate],
) -> Linker {
  proved require confirmed.circles.size == profiles.size and confirmed.keeps_apart(known_different)
  claim result.profiles == profiles and result.circles == confirmed.circles
  claim result.grouping().known_different == known_different
  claim every candidate in candidates { result.grouping().has_tried(candidate) }
  claim every link in result.links { candidates.has(link) or is_one_of(link, confirmed, profiles) }
  claim every (a, b) in known_different { result.partition.labels[a] != result.partition.labels[b] }
  claim every (a, b) in confirmed.pairs { result.partition.labels[a] == result.partition.labels[b] }

  var linker = link_confirmed(profiles, known_different, confirmed)
  for at, candidate in candidates {
    // One pass is enough, since whatever held a match back is still there when the groups grow.
    invariant every done in candidates[..at] { linker.grouping().has_tried(done) }

    spec before = linker.grouping()
    if candidate.comparison.verdict() == :merge { linker.try_link(candidate) }
    spec after = linker.grouping()
    prove every done in candidates[..at] { after.has_tried(done) } by {
      settling.tried_matches_stay_tried(before, after, done)
    }
  }

  linker
}

// The link is a confirmed pair, with what comparing its two records gives.
pub spec fn is_one_of(link: Candidate, confirmed: Confirmed, profiles: [Profile]) -> Bool {
  link.is_confirmed and link.is_true_of(profiles) and confirmed.pairs.has((link.left, link.right))
}

fn link_confirmed(
  profiles: [Profile],
  known_different: [(Size, Size)],
  confirmed: Confirmed,
) -> Linker {
  proved require confirmed.circles.size == profiles.size and confirmed.keeps_apart(known_different)
  claim result.profiles == profiles and result.circles == confirmed.circles
  claim result.known_different == known_different
  claim every link in result.links { is_one_of(link, confirmed, profiles) }
  claim every (a, b) in confirmed.pairs { result.partition.labels[a] == result.partition.labels[b] }

  var linker = Linker {
    partition: Partition.new(profiles.size, known_different),
    links: [],
    profiles,
    identities: List.filled_by(profiles.size, record => [record]),
    known_different: proof_only(known_different),
    circles: proof_only(confirmed.circles),
  }

  for (left, right) in confirmed.pairs {
    // So far no group goes beyond a circle, so nothing can hold a pair back.
    invariant every a, label in linker.partition.labels {
      every b, other in linker.partition.labels {
        if label == other { confirmed.circles[a] == confirmed.circles[b] }
      }
    }

    (first, second) = (linker.partition.labels[left], linker.partition.labels[right])
    if first == second { continue }

    comparison = scoring.compare(profiles[left], profiles[right])
    linker.join(first, second, Candidate { left, right, comparison, is_confirmed: true })
  }

  linker
}

fn Linker.try_link(edit self, candidate: Candidate) {
  proved require candidate.comparison.verdict() == :merge
  claim @known_different == old @known_different and @circles == old @circles
  claim @profiles == old @profiles
  claim @links == old @links or @links == old @links + [candidate]
  claim every a, label in old @partition.labels {
    every b, other in old @partition.labels {
      if label == other { @partition.labels[a] == @partition.labels[b] }
    }
  }

  claim @grouping().has_tried(candidate)

  (first, second) = @labels_of(candidate)
  if first == second or @partition.obstacle(first, second) is not none { return }
  if @contradiction(first, second) is not none { return }

  is_by_couple = @profiles[candidate.left].is_couple() or @profiles[candidate.right].is_couple()
  if is_by_couple and @may_hold_two_partners(first, second) { return }

  prove couples.can_bridge(
    first,
    second,
    @links + [candidate],
    @partition.labels,
    @circles,
    @profiles,
  ) by {
    // Between two people the link is the bridge. With a couple's record, it's their namesakes.
    cases is_by_couple
  }

  @join(first, second, candidate)
}

// Makes the candidate's two groups one.
fn Linker.join(edit self, first: Size, second: Size, candidate: Candidate) {
  spec labels = (old @partition).labels
  proved require labels.get(candidate.left) == first and labels.get(candidate.right) == second
  proved require first != second and candidate.is_fit_to_join()
  proved require @partition.can_join(first, second)
  proved require every a, one in @profiles {
    every b, other in @profiles {
      if labels[a] == first and labels[b] == second and @circles.get(a) != @circles.get(b) {
        not scoring.contradict(one, other)
      }
    }
  }

  proved require couples.can_bridge(
    first,
    second,
    @links + [candidate],
    labels,
    @circles,
    @profiles,
  )

  claim @known_different == old @known_different and @circles == old @circles
  claim @profiles == old @profiles and @links == old @links + [candidate]
  claim @partition.labels[candidate.left] == first or @partition.labels[candidate.left] == second
  claim every record, label in old @partition.labels {
    @partition.labels[record]
      == if label == first or label == second { @partition.labels[candidate.left] } else { label }
  }

  label = @partition.join(first, second)
  @links.push(candidate)
  proof couples.a_bridge_keeps_people_together(
    first,
    second,
    label,
    old @links,
    @links,
    old @partition.labels,
    @partition.labels,
    @circles,
    @profiles,
  )
  moved = @identities[if label == first { second } else { first }].take()
  add_identities(edit @identities[label], moved, @profiles)
}

fn add_identities(edit kept: List<Size>, moved: [Size], profiles: [Profile]) {
  proved require every record in kept + moved { record < profiles.size }
  claim every record in kept { (old kept).has(record) or moved.has(record) }
  claim every record in old kept { kept.has(record) }
  claim every record in moved {
    any other in kept { has_same_identity(profiles[record], profiles[other]) }
  }

  for record in moved {
    is_known = kept.any(other => has_same_identity(profiles[record], profiles[other]))
    if not is_known { kept.push(record) }
  }
}

fn has_same_identity(a: Profile, b: Profile) -> Bool {
  a.name == b.name and a.birth_date == b.birth_date
}

// Returns whether each of two groups has a person's record, with no full name in common. Partners'
// names needn't contradict each other, as "Robert Smith" and "Mrs Smith" don't.
fn Linker.may_hold_two_partners(self, first: Size, second: Size) -> Bool {
  claim result or couples.can_bridge(first, second, [], @partition.labels, @circles, @profiles)
  claim if result { @holds_a_person(first) and @holds_a_person(second) }

  ones = @identities[first].filter(record => not @profiles[record].is_couple())
  others = @identities[second].filter(record => not @profiles[record].is_couple())
  for a in ones {
    name = @profiles[a].name else continue
    if name.is_full() and others.any(b => @profiles[b].name == name) { return false }
  }

  not ones.is_empty() and not others.is_empty()
}

spec fn Linker.holds_a_person(self, label: Size) -> Bool {
  any at, profile in @profiles { @partition.labels[at] == label and not profile.is_couple() }
}

// Returns a record from each of two groups, if their names or birth dates say they're two people.
// Without this, "R. Smith" would tie Robert to Rachel.
pub fn Linker.contradiction(self, first: Size, second: Size) -> (Size, Size)? {
  claim if result is some((a, b)) {
    @partition.labels.get(a) == first
      and @partition.labels.get(b) == second
      and scoring.contradict(@profiles[a], @profiles[b])
  }

  claim if result is none {
    every a, one in @profiles {
      every b, other in @profiles {
        if @partition.labels[a] == first and @partition.labels[b] == second {
          not scoring.contradict(one, other)
        }
      }
    }
  }

  for i, a in @identities[first] {
    invariant every x in @identities[first][..i] {
      every y in @identities[second] { not scoring.contradict(@profiles[x], @profiles[y]) }
    }

    for j, b in @identities[second] {
      invariant every y in @identities[second][..j] {
        not scoring.contradict(@profiles[a], @profiles[y])
      }

      if scoring.compare(@profiles[a], @profiles[b]).is_contradicted() { return (a, b) }
    }
  }

  none
}
