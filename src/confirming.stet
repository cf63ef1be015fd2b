// Checks the pairs that a reviewer confirmed, and finds the records that they connect.

import graph { Graph }
import ./input { Conflict, Pair, Problem, Record }
import ./partition { Partition }

// The confirmed pairs. A record is its position in the input.
pub type Confirmed {
  // In the order that they're joined, each with the id that sorts first on its left.
  pub readonly pairs: List<(Size, Size)>,
  // For each record, the label of its circle: the records that confirmed pairs alone connect it to.
  pub readonly circles: List<Size>,
}
  claim every (a, b) in @pairs {
    a < @circles.size and b < @circles.size and @circles[a] == @circles[b]
  }
  claim leave_the_rest_alone(@pairs, @circles)

// A record that's in no pair has a circle to itself.
spec fn leave_the_rest_alone(pairs: [(Size, Size)], circles: [Size]) -> Bool {
  every record, circle in circles {
    every other, same in circles {
      if record != other and circle == same {
        any (a, b) in pairs { a == record or b == record }
      }
    }
  }
}

// The two ids are one of the pairs, either way round.
pub spec fn include(pairs: [Pair], a: Text, b: Text) -> Bool {
  any pair in pairs {
    (pair.left == a and pair.right == b) or (pair.left == b and pair.right == a)
  }
}

// A chain of the pairs leads from one id to the other: no division parts the two without parting a
// pair.
pub spec fn connect(pairs: [Pair], a: Text, b: Text) -> Bool {
  opaque
  every side: List<Text> {
    if parts_no_pair(side, pairs) { side.has(a) == side.has(b) }
  }
}

spec fn parts_no_pair(side: [Text], pairs: [Pair]) -> Bool {
  every pair in pairs { side.has(pair.left) == side.has(pair.right) }
}

pub spec fn connect_none_of(pairs: [Pair], others: [Pair]) -> Bool {
  every other in others { not connect(pairs, other.left, other.right) }
}

// It has just the pairs of ids, and two records are in one circle exactly if those connect them.
pub spec fn Confirmed.is_of(self, records: [Record], confirmed_ids: [Pair]) -> Bool {
  are_positions_of(@pairs, records, confirmed_ids)
    and are_circles_of(@circles, records, confirmed_ids)
}

pub spec fn are_positions_of(
  pairs: [(Size, Size)],
  records: [Record],
  confirmed_ids: [Pair],
) -> Bool {
  (every (a, b) in pairs {
    a < records.size and b < records.size and include(confirmed_ids, records[a].id, records[b].id)
  })
    and every pair in confirmed_ids {
      any (a, b) in pairs { include([pair], records[a].id, records[b].id) }
    }
}

pub spec fn are_circles_of(circles: [Size], records: [Record], confirmed_ids: [Pair]) -> Bool {
  circles.size == records.size and every a, first in records {
    every b, second in records {
      (circles[a] == circles[b]) == connect(confirmed_ids, first.id, second.id)
    }
  }
}

pub fn Confirmed.of(records: [Record], confirmed_ids: [Pair]) -> Confirmed fails Problem {
  proved require input.have_unique_ids(records)
  claim succeeds == input.name_two_records(confirmed_ids, records)
  claim if succeeds { result.is_of(records, confirmed_ids) }

  pairs = locate(records, confirmed_ids)
  var circles = Partition.new(records.size, [])
  for (a, b) in pairs {
    invariant every x, first in records {
      every y, second in records {
        if circles.labels[x] == circles.labels[y] { connect(confirmed_ids, first.id, second.id) }
      }
    }

    prove connect(confirmed_ids, records[a].id, records[b].id)
    (first, second) = (circles.labels[a], circles.labels[b])
    if first != second { _ = circles.join(first, second) }
  }

  prove every a, first in records {
    every b, second in records {
      if connect(confirmed_ids, first.id, second.id) { circles.labels[a] == circles.labels[b] }
    }
  } by {
    a_chain_keeps_its_label(a, b, circles.labels, pairs, records, confirmed_ids)
  }

  Confirmed { pairs, circles: circles.labels }
}

// If each pair has one label, so has a chain, since the ids with a label are a side that parts no
// pair.
pub proof fn a_chain_keeps_its_label(
  from: Size,
  to: Size,
  labels: [Size],
  pairs: [(Size, Size)],
  records: [Record],
  confirmed_ids: [Pair],
) {
  require input.have_unique_ids(records) and labels.size == records.size
  require from < records.size
    and to < records.size
    and are_positions_of(pairs, records, confirmed_ids)
  require every (a, b) in pairs { labels[a] == labels[b] }
  require connect(confirmed_ids, records[from].id, records[to].id)
  claim labels[from] == labels[to]

  spec side =
    range_list(0, records.size).filter(at => labels[at] == labels[from]).map(at => records[at].id)
  prove every at, record in records { side.has(record.id) == (labels[at] == labels[from]) }
  prove parts_no_pair(side, confirmed_ids)
}

fn locate(records: [Record], confirmed_ids: [Pair]) -> List<(Size, Size)> fails Problem {
  proved require input.have_unique_ids(records)
  claim succeeds == input.name_two_records(confirmed_ids, records)
  claim if succeeds { are_positions_of(result, records, confirmed_ids) }

  if confirmed_ids.is_empty() { return [] }  // This saves indexing the ids.

  positions = input.index_ids(records)

  // They're sorted first, so that not even a refusal depends on how they were listed.
  sorted = confirmed_ids
    .map(pair => Pair.in_order(pair.left, pair.right))
    .sorted_by(pair => (pair.left[..], pair.right[..]))
  var found = List<(Size, Size)>()
  for pair in sorted {
    left = positions.get(pair.left) else fail :unknown_confirmed_id(pair.left)
    right = positions.get(pair.right) else fail :unknown_confirmed_id(pair.right)
    if left == right { fail :confirmed_with_itself(pair.left) }
    found.push((left, right))
  }

  found
}

// These are all of the records in one circle.
pub spec fn Confirmed.is_a_circle(self, members: [Size]) -> Bool {
  every record in members {
    record < @circles.size
      and every other, label in @circles { members.has(other) == (label == @circles[record]) }
  }
}

// Lists the records of each circle that has more than one.
pub fn Confirmed.shared_circles(self) -> List<List<Size>> {
  claim every members in result { @is_a_circle(members) }
  claim every record, label in @circles {
    every other, same in @circles {
      if record != other and label == same {
        any members in result { members.has(record) }
      }
    }
  }

  var paired = Set<Size>()
  for (a, b) in @pairs {
    paired.add(a)
    paired.add(b)
  }

  prove every (a, b) in @pairs { paired.has(a) and paired.has(b) }
  prove every record in paired { record < @circles.size }
  by_label = paired.keys().group_by(record => @circles[record])
  prove every label, members in by_label {
    every record in members { paired.has(record) and @circles[record] == label }
  }

  prove every record in paired {
    by_label.get(@circles[record]) is some(members) and members.has(record)
  }

  prove every _, members in by_label { @is_a_circle(members) }
  by_label.values()
}

pub spec fn Confirmed.keeps_apart(self, pairs: [(Size, Size)]) -> Bool {
  every (a, b) in pairs {
    a < @circles.size and b < @circles.size and @circles[a] != @circles[b]
  }
}

// Fails with the first known-different pair that's within one circle.
pub fn Confirmed.check_against(self, known_different: [(Size, Size)], records: [Record])
    fails Problem {
  proved require every (a, b) in known_different { a < @circles.size and b < @circles.size }
  claim succeeds == @keeps_apart(known_different)

  for (a, b) in known_different {
    if @circles[a] == @circles[b] {
      fail :conflicting_answers(Conflict {
        pair: Pair { left: records[a].id, right: records[b].id },
        chain: @shortest_chain(a, b).map(at => records[at].id),
      })
    }
  }
}

fn Confirmed.shortest_chain(self, from: Size, to: Size) -> List<Int> {
  edges = @pairs.flat_map(((a, b)) => [(Int(a), Int(b)), (Int(b), Int(a))])
  both_ways = Graph.from_edges(@circles.size, edges) else panic("a pair has two of the records")
  both_ways.shortest_path(from, at => at == to) else panic("a circle is connected")
}
