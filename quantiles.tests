fn counting_to(last: Int) -> List<Key> { List.filled_by(last, at => i128(at + 1)) }

fn repeated(key: Key, count: Int) -> List<Key> { List.filled(count, key) }

expect quantile_edges(counting_to(100), 4) == [25, 50, 75]
expect quantile_edges(counting_to(10), 3) == [4, 7]
expect quantile_edges(counting_to(10), 1).is_empty()
expect quantile_edges(counting_to(3), Int.max_value()) == [1, 2]

test "tied quantiles are merged" {
  expect quantile_edges(repeated(0, 75) + counting_to(25), 10) == [0, 5, 15]
}

test "a constant has no edges" {
  expect quantile_edges(repeated(7, each(1, 50)), 10).is_empty()
}

test "a few values on either side of a common one get their own bin" {
  expect quantile_edges(repeated(0, 97) + counting_to(3), 10) == [0]
  expect quantile_edges(counting_to(3) + repeated(100, 97), 10) == [3]
  expect quantile_edges(counting_to(3) + repeated(50, 96) + [99], 10) == [3, 50]
}
