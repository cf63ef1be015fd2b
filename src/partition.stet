// Divides the records into groups, and never lets a known-different pair into one.
// A record is its position in the input. A group is labeled by one of its records.

pub type Partition {
  // For each record, its group's label.
  pub readonly labels: List<Size>,
  // The known-different pairs, by record: each one's rivals are those that it's paired with.
  pub readonly rivals: List<List<Size>>,
  // For each label, its group's records. This is empty if the label isn't in use.
  members: List<List<Size>>,
}
  claim @rivals.size == @labels.size and @members.size == @labels.size
  claim every record, label in @labels { label < @members.size and @members[label].has(record) }
  claim every label, group in @members {
    every record in group { record < @labels.size and @labels[record] == label }
  }
  claim every record, others in @rivals {
    every other in others {
      other < @labels.size and @rivals[other].has(record) and @labels[other] != @labels[record]
    }
  }

// Starts with each record in a group of its own.
pub fn Partition.new(size: Size, known_different: [(Size, Size)]) -> Partition {
  proved require every (a, b) in known_different { a < size and b < size and a != b }
  claim result.labels.size == size
  claim every record, label in result.labels { label == record }
  claim lists_just(result.rivals, known_different)

  var rivals = List.filled(size, List<Size>())
  for (a, b) in known_different {
    rivals[a].push(b)
    rivals[b].push(a)
  }

  Partition {
    labels: List.filled_by(size, record => record),
    rivals,
    members: List.filled_by(size, record => [record]),
  }
}

// A record's rivals are just those that it's paired with.
pub spec fn lists_just(rivals: [List<Size>], pairs: [(Size, Size)]) -> Bool {
  (every (a, b) in pairs { a < rivals.size and rivals[a].has(b) })
    and every record, others in rivals {
      every other in others {
        any (a, b) in pairs { (a == record and b == other) or (b == record and a == other) }
      }
    }
}

// Returns a known-different pair that has a record in each of two groups.
pub fn Partition.obstacle(self, first: Size, second: Size) -> (Size, Size)? {
  proved require first < @labels.size and second < @labels.size
  claim (result is none) == @can_join(first, second)
  claim if result is some((a, b)) {
    a < @labels.size
      and @rivals[a].has(b)
      and [(first, second), (second, first)].has((@labels[a], @labels[b]))
  }

  (smaller, larger) = @by_size(first, second)
  for record in @members[smaller] {
    if @rivals[record].first_where(rival => @labels[rival] == larger) is some(rival) {
      return (record, rival)
    }
  }

  none
}

pub spec fn Partition.can_join(self, first: Size, second: Size) -> Bool {
  every record, others in @rivals {
    every other in others { not (@labels[record] == first and @labels[other] == second) }
  }
}

// Makes two groups one, and returns its label.
pub fn Partition.join(edit self, first: Size, second: Size) -> Size {
  proved require first < @labels.size and second < @labels.size and first != second
  proved require @can_join(first, second)
  claim result == first or result == second
  claim @rivals == old @rivals
  claim every record, label in old @labels {
    @labels[record] == if label == first or label == second { result } else { label }
  }

  // Moving the smaller group means that no record moves more than log n times.
  (smaller, larger) = @by_size(first, second)
  moved = @members[smaller].take()
  for record in moved { @labels[record] = larger }
  @members[larger].append(moved)
  larger
}

// Lists each group's records in order, and the groups in the order of their first records.
pub fn Partition.groups(self) -> List<List<Size>> {
  claim are_groups_of(result, @labels)

  var groups = List<List<Size>>(), places = List<Size?>.filled(@labels.size, none)
  for record, label in @labels {
    invariant are_groups_of(groups, @labels[..record])
    invariant every at, group in groups {
      every member in group { places[@labels[member]] == at }
    }

    invariant every used, place in places {
      if place is some(at) { at < groups.size and @labels[groups[at][0]] == used }
    }

    if places[label] is some(at) {
      groups[at].push(record)
    } else {
      places[label] = groups.size
      groups.push([record])
    }
  }

  groups
}

pub spec fn are_groups_of(groups: [List<Size>], labels: [Size]) -> Bool {
  (every group in groups {
    group.size > 0 and every member in group { member < labels.size }
  })
    and (every record in 0..labels.size {
      any group in groups { group.has(record) }
    })
    and (every group in groups {
      every j in 0..group.size {
        every i in 0..j { group[i] < group[j] }
      }
    })
    and every g, group in groups {
      every h, other in groups {
        every a in group {
          every b in other { (labels[a] == labels[b]) == (g == h) }
        }
      }
    }
}

fn Partition.by_size(self, first: Size, second: Size) -> (Size, Size) {
  if @members[first].size < @members[second].size { (first, second) } else { (second, first) }
}
