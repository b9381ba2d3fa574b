fn category(name: Str, reference: Int, current: Int) -> Bin {
  Bin { kind: :category(name), reference, current }
}

fn other(reference: Int, current: Int) -> Bin { Bin { kind: :other, reference, current } }

fn bins_for(
  reference: [Str],
  current: [Str],
  size: bins.BatchSize,
  rare_below: Share,
) -> List<Bin> {
  category_bins(Tally.of(reference, size, rare_below), current)
}

test "a tally counts the rare categories, and doesn't name them" {
  tally = Tally.of(["b", "a", "c", "a"], 5, 0.25)
  expect tally.common == [Category { name: "a", count: 2 }] and tally.rare() == 2
}

test "categories are in order of reference frequency, and then of name" {
  found = bins_for(["c", "b", "a", "b"], ["c", "c"], 4, 0.0)
  expect found == [category("b", 2, 0), category("a", 1, 0), category("c", 1, 2)]
}

test "rare and new categories are pooled, however common they've become" {
  found = bins_for(["a", "a", "a", "b", "c"], ["b", "b", "b", "new"], 5, 0.25)
  expect found == [category("a", 3, 0), other(2, 4)]
}

test "a category that's exactly at the threshold isn't rare" {
  sevens: List<Str> = List.filled(7, "a")
  expect bins_for(sevens, [], 100, 0.07) == [category("a", 7, 0)]
  expect bins_for(sevens, [], 101, 0.07) == [other(7, 0)]
}

test "a new category isn't hidden in an old one when none was rare" {
  found = bins_for(["a"], ["new"], 1, each(0.0, 0.01, 1.0))
  expect found == [category("a", 1, 0), other(0, 1)]
}

test "a category that's named other stays out of the pool" {
  expect bins_for(["other"], ["x"], 1, 0.0) == [category("other", 1, 0), other(0, 1)]
}

expect bins_for([], [], 1, 0.01).is_empty()

type Letter = a | b | c | d

test "any tally is restored from its parts, in any order" (letters: List<Letter>, share: Share) {
  size = letters.size + 1
  tally = Tally.of(letters.map(letter => letter.name), size, share)
  expect Tally.restore(tally.common.reversed(), tally.rare(), tally.size, size, share) == tally
}

test "each flaw in a tally is named" {
  twice = Category { name: "a", count: 2 }
  expect Tally.restore([twice], each(0, 2), 3, 4, 0.5) fails :wrong_total
  expect Tally.restore(
    [twice, Category { name: "a", count: 1 }],
    0,
    3,
    4,
    0.0,
  ) fails :repeated_category
  expect Tally.restore([twice], 1, 3, 4, each(0.25, 0.51)) fails :wrongly_pooled
}
