test "a known-different pair stops a chain" {
  var partition = Partition.new(4, [(0, 3)])
  left = partition.join(0, 1)
  right = partition.join(2, 3)
  expect partition.labels == [left, left, right, right]
  expect partition.obstacle(left, right) is some((0, 3) | (3, 0))
}

type Small = Int where 0 <= it < 6

test "agrees with relabeling a plain list" (apart: [(Small, Small)], joins: [(Small, Small)]) {
  known_different: List<(Size, Size)> =
    apart.first_items(3).filter(((a, b)) => a != b).map(((a, b)) => (Size(a), Size(b)))
  var partition = Partition.new(6, known_different), model = List.filled_by(6, record => record)

  for (a, b) in joins {
    if model[a] == model[b] { continue }

    joined = model.map(label => if label == model[a] { model[b] } else { label })
    is_allowed = known_different.all(((x, y)) => joined[x] != joined[y])
    (first, second) = (partition.labels[a], partition.labels[b])
    expect (partition.obstacle(first, second) is none) == is_allowed
    if is_allowed {
      _ = partition.join(first, second)
      model = joined
    }
  }

  for a in 0..6 {
    for b in 0..6 {
      expect (partition.labels[a] == partition.labels[b]) == (model[a] == model[b])
    }
  }
}
