import ./samples { Drawn, flipped, pairs_in, pairs_of }

const ids: List<Text> = ["e", "d", "c", "b", "a"]
const five = ids.map(id => Record { id, source: "crm" })

fn check(confirmed: [Pair], known_different: [Pair] = []) {
  Confirmed.of(five, confirmed).check_against(input.locate_pairs(five, known_different), five)
}

test "pairs are taken in the order of their ids" {
  expect Confirmed.of(five, pairs_in("cb ea ab")).pairs == [(4, 3), (4, 0), (3, 2)]
}

test "the id that's refused doesn't depend on how the pairs are listed" {
  expect check(pairs_in(each("yz", "zy", "bz ya", "cc ay"))) fails :unknown_confirmed_id("y")
  expect check(pairs_in(each("aa", "bb aa", "az aa"))) fails :confirmed_with_itself("a")
}

fn conflict_between(confirmed: [Pair], known_different: [Pair]) -> Conflict? {
  check(confirmed, known_different) catch :conflicting_answers(conflict) { return conflict }
  none
}

test "a conflict has the caller's first such pair as it was written, and a shortest chain" {
  expect conflict_between(pairs_in("ab bc cd db"), pairs_in("ae da ab"))
    == Conflict { pair: Pair { left: "d", right: "a" }, chain: ["d", "b", "a"] }
}

// Returns the fewest steps that lead from one of the ends to the other.
fn distance(ends: Pair, steps: [Pair]) -> Int? {
  var reached = Set.of([ends.left])
  for count in 0..five.size {
    if reached.has(ends.right) { return count }
    reached.extend(steps.filter(step => reached.has(step.left)).map(step => step.right))
  }

  none
}

test "any answers conflict just where a plain search says so" (
  same: [(Drawn, Drawn); 5],
  apart: [(Drawn, Drawn); 2],
) {
  (confirmed, known_different) = (pairs_of(same, ids), pairs_of(apart, ids))
  steps = confirmed + confirmed.map(flipped)
  found = conflict_between(confirmed, known_different)
  expect found?.pair == known_different.first_where(pair => distance(pair, steps) is not none)
  expect found == conflict_between(steps.reversed(), known_different)

  Conflict { pair, chain } = found else return
  expect chain.first() == pair.left and chain.last() == pair.right
  expect distance(pair, steps) == chain.size - 1
  for at in 1..chain.size {
    expect steps.has(Pair { left: chain[at - 1], right: chain[at] })
  }
}
