fn category(name: Str, reference: Int, current: Int) -> Bin {
  Bin { kind: :category(name), reference, current }
}

fn other(reference: Int, current: Int) -> Bin { Bin { kind: :other, reference, current } }

test "categories are in order of reference frequency, and then of name" {
  found = category_bins(["c", "b", "a", "b"], ["c", "c"], 4, 0.0)
  expect found == [category("b", 2, 0), category("a", 1, 0), category("c", 1, 2)]
}

test "rare and new categories are pooled, however common they've become" {
  found = category_bins(["a", "a", "a", "b", "c"], ["b", "b", "b", "new"], 5, 0.25)
  expect found == [category("a", 3, 0), other(2, 4)]
}

test "a category that's exactly at the threshold isn't rare" {
  sevens: List<Str> = List.filled(7, "a")
  expect category_bins(sevens, [], 100, 0.07) == [category("a", 7, 0)]
  expect category_bins(sevens, [], 101, 0.07) == [other(7, 0)]
}

test "a new category isn't hidden in an old one when none was rare" {
  found = category_bins(["a"], ["new"], 1, each(0.0, 0.01, 1.0))
  expect found == [category("a", 1, 0), other(0, 1)]
}

test "a category that's named other stays out of the pool" {
  expect category_bins(["other"], ["x"], 1, 0.0) == [category("other", 1, 0), other(0, 1)]
}

expect category_bins([], [], 1, 0.01).is_empty()
