import ./intervals
import ./number { Key }
import ./rounding { Rounding }

// Every list of up to `longest` items from `choices`.
fn lists_of<T: Copy>(choices: [T], longest: Int) -> List<List<T>> {
  if longest == 0 { return [[]] }
  longer = lists_of(choices, longest - 1).flat_map(rest => choices.map(item => rest + [item]))
  [List<T>()] + longer
}

// What a release that put no edge below a tie made of these numbers. Its texts still have to load.
fn earlier_spread(sorted: [Key], max_bins: Int) -> Spread {
  largest = sorted[sorted.size - 1]
  var edges = List<Key>()
  for step in 1..max_bins {
    up_to_quantile = sorted[..(step * sorted.size).ceil_div(max_bins)]
    if up_to_quantile.last_where(key => key < largest) is some(edge) { edges.push_unique(edge) }
  }

  counts = intervals.count_between(edges, sorted)
  Spread.restore(sorted[0], largest, edges, counts, sorted.size)
}

test "a spread is restored just if some numbers would give it, or once did" {
  max_bins = each(1, 2, 3, 4, 5, 7)
  numbers: List<Key> = [1, 2, 3, 4]
  var possible = List<Spread>()
  for keys in lists_of(numbers, 6) {
    if keys.is_sorted() and Spread.of(keys, max_bins) is some(spread) {
      earlier = earlier_spread(keys, max_bins)
      expect spread.edges.is_empty()
        or fits_todays_rule(spread, quantiles_in_each_bin(spread, max_bins), max_bins)
      expect earlier.edges.is_empty()
        or fits_earlier_rule(earlier, quantiles_in_each_bin(earlier, max_bins), max_bins)
      possible.push_unique(spread)
      possible.push_unique(earlier)
    }
  }

  var restored = 0
  all_edges = lists_of(numbers, 3)
  for counts in lists_of([0, 1, 2, 3, 4, 5, 6], 4).filter(counts => counts.sum() <= 6) {
    for edges in all_edges.filter(edges => edges.size + 1 == counts.size) {
      for ends in 0..16 {
        spread = Spread.restore(1 + ends / 4, 1 + ends % 4, edges, counts, counts.sum()) catch _ {
          continue
        }

        check(spread, max_bins, is_rounded: false) catch _ { continue }
        expect possible.has(spread)
        restored += 1
      }
    }
  }

  expect restored == possible.size
}

fn spread_of(smallest: Key, largest: Key, edges: List<Key>, counts: List<Int>) -> Spread {
  Spread.restore(smallest, largest, edges, counts, counts.sum()) catch flaw {
    panic("{flaw.reason}")
  }
}

test "a spread is refused if it has more bins than max_bins" {
  expect check(spread_of(1, 4, [2, 3], [2, 1, 1]), 2, is_rounded: false) fails :not_quantiles
}

test "a spread is refused if it has an edge below one tie and not below another" {
  apart = spread_of(2, 5, [2, 3, 4], [30, 1, 60, 9])
  shared = spread_of(1, 5, [2, 3, 4], [30, 1, 60, 9])
  expect apart.size == 100
  expect check(apart, 10, is_rounded: false) succeeds
  expect check(shared, 10, is_rounded: false) fails :not_quantiles
}

test "a spread with rounded edges is restored" {
  max_bins = each(1, 2, 3, 7)
  for keys in lists_of<Key>([-15, 9, 11, 14, 15, 20, 26], 5) {
    if keys.is_sorted() and Spread.of(keys, max_bins, Rounding.of(:whole, 1)) is some(made) {
      expect Spread.restore(made.smallest, made.largest, made.edges, made.counts, made.size) == made
      expect check(made, max_bins, is_rounded: true) succeeds
    }
  }
}

test "a spread with rounded edges is refused if it has too many or none, whatever their digits" {
  one = spread_of(11, 39, [21], [2, 2])
  two = spread_of(11, 39, [12, 20], [1, 1, 1])
  expect one.edges == [21] and two.edges == [12, 20]
  expect check(one, 2, is_rounded: true) succeeds
  expect check(two, 3, is_rounded: true) succeeds
  expect check(spread_of(11, 39, [20, 30], [1, 1, 1]), 2, is_rounded: true) fails :not_quantiles
  expect check(spread_of(11, 39, [], [4]), 2, is_rounded: true) fails :not_quantiles
}
