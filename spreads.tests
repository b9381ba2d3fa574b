test "a value on an edge is in the lower bin, and the outer bins have no limit" {
  found = number_bins(try Spread.of([4, 1, 3, 2], 2), [-99, 2, 2, 3, 99], :whole)
  edge = Number { scale: :whole, key: 2 }
  expect found == [
    Bin { kind: :numbers(none, edge), reference: 2, current: 3 },
    Bin { kind: :numbers(edge, none), reference: 2, current: 2 },
  ]
}

test "a spread has the numbers' ends, their edges and how many are between those" {
  expect Spread.of([9, 1, 3, 2, 3], 2)
    == Spread { smallest: 1, largest: 9, edges: [3], counts: [4, 1], size: 5 }
  expect Spread.of([7, 7], 2) == Spread { smallest: 7, largest: 7, edges: [], counts: [2], size: 2 }
  expect Spread.of([], 2) is none
}

test "each flaw in a spread is named" {
  expect Spread.restore(1, 4, [2], [4], 4) fails :wrong_bin_count
  expect Spread.restore(1, 4, [2], [4, 0], 4) fails :empty_bin
  expect Spread.restore(1, 4, [2], [2, each(3, Int.max_value())], 4) fails :wrong_total
  expect Spread.restore(1, 4, [2, each(1, 2, 4)], [2, 1, 1], 4) fails :not_rising
}

fn one_digit() -> Rounding? { Rounding.of(:whole, 1) }

// The edges and counts, with an edge for each number but the largest before they're rounded.
fn rounded_bins(keys: List<Key>) -> (List<Key>, List<Int>) {
  spread = Spread.of(keys, 10, one_digit()) else panic("there are numbers")
  (spread.edges, spread.counts)
}

test "numbers are counted by the rounded edges, and the ends stay exact" {
  expect Spread.of([11, 20, 21, 39], 2, one_digit())
    == Spread { smallest: 11, largest: 39, edges: [20], counts: [2, 2], size: 4 }
  expect Spread.of([11, 21, 22, 39], 2, one_digit())
    == Spread { smallest: 11, largest: 39, edges: [20], counts: [1, 3], size: 4 }
}

test "edges that would round to the same number take more digits" {
  expect rounded_bins([18, 19, 21, 35]) == ([18, 20, 21], [1, 1, 1, 1])
}

test "an edge takes more digits if a bin would lose its middle number" {
  expect rounded_bins([11, 28, 35]) == ([11, 30], [1, 1, 1])
  expect rounded_bins([10, 21, 38, 55]) == ([10, 21, 40], [1, 1, 1, 1])
  expect rounded_bins([10, 28, each(29, 30)]) == ([10, 28], [1, 1, 1])
  expect rounded_bins([i128.min_value(), 0, i128.max_value() - 1, i128.max_value()])
    == (
      [-170_000_000_000_000_000_000_000_000_000_000_000_000, 0, i128.max_value() - 1],
      [1, 1, 1, 1],
    )
}

test "a bin's middle number is the lower of two" {
  expect Spread.of([10, 20, 21, 22, 31, 32, 33, 34], 2, one_digit())?.edges == [20]
  expect Spread.of([10, 11, 12, 28, 30, 30, 31, 32], 2, one_digit())?.edges == [28]
}

test "numbers that are too close together for the digits keep their exact edges" {
  expect rounded_bins([11, 12, 13]) == ([11, 12], [1, 1, 1])
  expect rounded_bins([11, 18, 19]) == ([11, 18], [1, 1, 1])
}
