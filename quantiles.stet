// Bins numbers at the reference batch's quantiles.

import ./bins { Bin }
import ./flaws { Flaw }
import ./number { Key, Number, Scale }
import ./rounding { Rounding }

pub type BinCount = Int where it >= 1

// All that a report needs to know of a reference's numbers.
pub type Spread {
  pub readonly smallest: Key,
  pub readonly largest: Key,
  pub readonly edges: List<Key>,
  // How many of the numbers are in each of the intervals that the edges make.
  pub readonly counts: List<Int>,
  pub readonly size: Size,
}
  claim @smallest <= @largest
  claim is_rising(@edges)
  claim every edge in @edges { @smallest <= edge < @largest }
  claim @counts.size == @edges.size + 1 and @counts.sum() == @size
  claim every count in @counts { count >= 1 }

// Returns none if there are no numbers.
pub fn Spread.of(
  take reference: List<Key>,
  max_bins: BinCount,
  rounding: Rounding? = none,
) -> Spread? {
  claim describes(result, old reference)
  claim if result is some(spread) { spread.has_edges_for(old reference, max_bins, rounding) }

  if reference.is_empty() { return none }
  reference.sort()
  edges = round_edges(quantile_edges(reference, max_bins), reference, rounding)
  Spread {
    smallest: reference[0],
    largest: reference[reference.size - 1],
    counts: count_between(edges, reference),
    edges,
    size: reference.size,
  }
}

// Rebuilds a spread from saved parts, unless no numbers could have given them.
pub fn Spread.restore(
  smallest: Key,
  largest: Key,
  take edges: List<Key>,
  take counts: List<Int>,
  size: Size,
  max_bins: BinCount,
  rounding: Rounding? = none,
) -> Spread fails Flaw {
  if counts.size != edges.size + 1 { fail :wrong_bin_count }
  if counts.any(count => count < 1) { fail :empty_bin }
  if counts.sum(count => i128(count)) != size { fail :wrong_total }
  if smallest > largest or edges.any(edge => edge < smallest or edge >= largest) {
    fail :not_rising
  }

  for at in 1..edges.size {
    if edges[at - 1] >= edges[at] { fail :not_rising }
  }

  spread = Spread { smallest, largest, edges, counts, size }
  if rounding is not none and not spread.edges.is_empty() {
    // Rounding moves numbers between bins, so the counts needn't be those of quantiles.
    if spread.edges.size >= max_bins { fail :not_quantiles }
  } else if not spread.could_be_at_quantiles(max_bins) {
    fail :not_quantiles
  }

  spread
}

// Whether some numbers that have these counts would get these edges from `quantile_edges`, or from
// an earlier release, which put no edge below a tie unless that was on the largest number.
fn Spread.could_be_at_quantiles(self, max_bins: BinCount) -> Bool {
  if @is_constant() { return true }
  if @edges.is_empty() { return max_bins == 1 and @size >= 2 }

  // Each bin holds a quantile, unless the bin above holds a tie.
  bin_count = min(max_bins, @size)
  held = @quantiles_in_each_bin(bin_count)
  for at in 1..held.size {
    if held[at - 1] == 0 and held[at] < 2 { return false }
  }

  // If the smallest number isn't an edge, it shares its bin, and isn't a quantile itself. Only an
  // earlier release let it share with a tie.
  could_be_earlier = not held[..@edges.size - 1].has(0)
  @smallest == @edges[0]
    or (@counts[0] >= 2 and bin_count < @size and (held[0] < 2 or could_be_earlier))
}

// The largest number counts as the last quantile.
fn Spread.quantiles_in_each_bin(self, bin_count: Size) -> List<Int> {
  claim result.size == @counts.size

  var held = List<Int>(), ranks = 0, steps = 0
  for at, count in @counts {
    invariant ranks == @counts[..at].sum() and held.size == at

    prove @counts[..at + 1].sum() <= @size
    ranks += count
    steps_so_far = Int(i128(ranks) * bin_count / @size)
    held.push(steps_so_far - steps)
    steps = steps_so_far
  }

  held
}

pub fn Spread.is_constant(self) -> Bool { @smallest == @largest }

// Whether the ends and the counts are those of these numbers.
pub spec fn describes(kept: Spread?, reference: [Key]) -> Bool {
  spread = kept else return reference.is_empty()
  spread.size == reference.size
    and reference.has(spread.smallest)
    and reference.has(spread.largest)
    and (every key in reference { spread.smallest <= key <= spread.largest })
    and every at, count in spread.counts {
      count == reference.count(key => is_between(spread.edges, at, key))
    }
}

pub spec fn is_within(kept: Spread?, key: Key) -> Bool {
  kept is some(spread) and spread.smallest <= key <= spread.largest
}

// Whether the edges make as many bins as they should and, unless they're rounded, are at the
// quantiles of these numbers and below their ties.
pub spec fn Spread.has_edges_for(
  self,
  reference: [Key],
  max_bins: BinCount,
  rounding: Rounding?,
) -> Bool {
  sorted = reference.sorted()
  @edges.size < max_bins
    and @edges.size == exact_edge_count(reference, max_bins)
    and (if max_bins >= 2 and varies(reference) { not @edges.is_empty() })
    and (every step in 1..max_bins {
      quantile = nearest_rank(sorted, step, max_bins)
      rounding is not none or quantile == @largest or @edges.has(quantile)
    })
    and every at in 1..sorted.size {
      if rounding is none and starts_a_tie(sorted, at, max_bins) { @edges.has(sorted[at - 1]) }
    }
}

// Returns the bins of numbers, from lowest to highest.
pub fn number_bins(spread: Spread, current: [Key], scale: Scale) -> List<Bin> {
  claim result.size == spread.edges.size + 1
  claim result.sum(bin => bin.reference) == spread.size
  claim result.sum(bin => bin.current) == current.size
  claim every bin in result {
    bin.kind is :numbers(_, _) and bin.reference >= 1 and bin.current >= 0
  }

  claim bins.has_rising_edges(result)
  claim every bin in result { bin.current == current.count(key => holds(bin.kind, key)) }
  claim every reference: [Key] {
    if describes(spread, reference) {
      every bin in result {
        bin.reference == reference.count(key => holds(bin.kind, key))
      }
    }
  }

  claim every key: Key { result.count(bin => holds(bin.kind, key)) == 1 }
  claim every edge in spread.edges { ends_a_bin(result, edge) }

  edges = spread.edges
  in_current = count_between(edges, current)
  found = List.filled_by(edges.size + 1, at => Bin {
    kind: :numbers(
      above: if at > 0 { Number { scale, key: edges[at - 1] } } else { none },
      up_to: if at < edges.size { Number { scale, key: edges[at] } } else { none },
    ),
    reference: spread.counts[at],
    current: in_current[at],
  })

  prove every key: Key { found.count(bin => holds(bin.kind, key)) == 1 } by {
    spec at = edges.find_where(edge => key <= edge) else edges.size
    bins.just_one(found, at, bin => holds(bin.kind, key))
  }

  found
}

// Each of the reference's quantiles is an edge, apart from its largest value.
pub spec fn splits_at_quantiles(among: [Bin], reference: [Key], max_bins: BinCount) -> Bool {
  sorted = reference.sorted()
  sorted.is_empty() or every step in 1..max_bins {
    quantile = nearest_rank(sorted, step, max_bins)
    quantile == sorted[sorted.size - 1] or ends_a_bin(among, quantile)
  }
}

// A number that two quantiles tie on has no lower number of the reference in its bin.
pub spec fn sets_ties_apart(among: [Bin], reference: [Key], max_bins: BinCount) -> Bool {
  sorted = reference.sorted()
  every at in 1..sorted.size {
    if starts_a_tie(sorted, at, max_bins) { ends_a_bin(among, sorted[at - 1]) }
  }
}

// Whether two quantiles are the number at this position, and the number before it is lower.
spec fn starts_a_tie(sorted: [Key], at: Int, max_bins: BinCount) -> Bool {
  1 <= at < sorted.size and sorted[at - 1] < sorted[at] and any step in 2..max_bins {
    nearest_rank(sorted, step - 1, max_bins) == sorted[at]
      and nearest_rank(sorted, step, max_bins) == sorted[at]
  }
}

// How many edges these numbers get if nothing is rounded.
pub spec fn exact_edge_count(reference: [Key], max_bins: BinCount) -> Int {
  if reference.is_empty() { 0 } else { quantile_edges(reference.sorted(), max_bins).size }
}

pub spec fn varies(keys: [Key]) -> Bool {
  any key in keys { key != keys[0] }
}

pub spec fn ends_a_bin(among: [Bin], key: Key) -> Bool {
  any bin in among { bin.kind is :numbers(_, some(up_to)) and up_to.key == key }
}

// Whether a bin's own limits say that it holds a number.
pub spec fn holds(kind: bins.BinKind, key: Key) -> Bool {
  kind is :numbers(above, up_to)
    and (if above is some(edge) { edge.key < key })
    and (if up_to is some(edge) { key <= edge.key })
}

spec fn is_rising(edges: [Key]) -> Bool {
  every j in 0..edges.size {
    every i in 0..j { edges[i] < edges[j] }
  }
}

// Returns the nearest-rank quantiles, with those that tie merged, and the value below each tie.
// Each is a reference value, so the bin that it ends isn't empty.
fn quantile_edges(sorted: [Key], max_bins: BinCount) -> List<Key> {
  proved require not sorted.is_empty() and sorted.is_sorted()

  claim result.size < max_bins
  claim is_rising(result)
  claim every edge in result { sorted.has(edge) and edge < sorted[sorted.size - 1] }
  claim every step in 1..max_bins {
    quantile = nearest_rank(sorted, step, max_bins)
    quantile == sorted[sorted.size - 1] or result.has(quantile)
  } by {
    spec rank = (step * sorted.size + max_bins - 1) / max_bins
    prove 1 <= rank <= sorted.size
    prove nearest_rank(sorted, rank, sorted.size) == nearest_rank(sorted, step, max_bins)
  }

  claim every at in 1..sorted.size {
    if starts_a_tie(sorted, at, max_bins) { result.has(sorted[at - 1]) }
  } by {
    prove nearest_rank(sorted, at, sorted.size) == sorted[at - 1]
  }

  claim if max_bins >= 2 and sorted[0] != sorted[sorted.size - 1] { not result.is_empty() }

  // With a bin for each value every rank is an edge, so asking for more changes nothing.
  bin_count = min(max_bins, sorted.size)
  var edges = List<Key>()
  for step in 1..bin_count {
    // This is why no bin is empty.
    invariant every edge in edges {
      sorted.has(edge) and edge < nearest_rank(sorted, step, bin_count)
    }

    invariant every done in 1..step {
      nearest_rank(sorted, done, bin_count) == nearest_rank(sorted, step, bin_count)
        or edges.has(nearest_rank(sorted, done, bin_count))
    }

    invariant every done in 1..step {
      every at in 1..sorted.size {
        if sorted[at - 1] < sorted[at]
            and nearest_rank(sorted, done, bin_count) == sorted[at]
            and nearest_rank(sorted, done + 1, bin_count) == sorted[at] {
          edges.has(sorted[at - 1])
        }
      }
    }

    invariant not edges.is_empty()
      or step == 1
      or nearest_rank(sorted, step, bin_count) == sorted[0]

    // A quantile that ties with the next moves down to the value before, which gives the tie a bin
    // of its own. The largest value counts as the last quantile, so the last bin isn't empty.
    next = sorted[rank_at(step + 1, bin_count, sorted.size) - 1]
    below = sorted[..rank_at(step, bin_count, sorted.size)].partition_point(key => key < next)
    prove next == nearest_rank(sorted, step + 1, bin_count)
    prove every at in below..sorted.size { sorted[at] >= nearest_rank(sorted, step, bin_count) }
    prove every edge in edges { below >= 1 and edge <= sorted[below - 1] }
    if below >= 1 and edges.last() != sorted[below - 1] { edges.push(sorted[below - 1]) }
  }

  edges
}

// Counts from 1.
fn rank_at(step: Size, steps: BinCount, size: Size) -> Int {
  Int((i128(step) * size + steps - 1) / steps)
}

// Each bin keeps its middle number, so rounding can't empty one.
fn round_edges(take exact: List<Key>, sorted: [Key], rounding: Rounding?) -> List<Key> {
  proved require not sorted.is_empty() and sorted.is_sorted() and is_rising(exact)
  proved require every edge in exact { sorted.has(edge) and edge < sorted[sorted.size - 1] }

  claim if rounding is none { result == old exact }
  claim result.size == (old exact).size
  claim is_rising(result) and leaves_no_bin_empty(result, sorted)

  asked = rounding else return exact
  middles = List.filled_by(exact.size + 1, at => middle_of_bin(exact, at, sorted))
  rounded =
    List.filled_by(exact.size, at => asked.apply_within(exact[at], middles[at], middles[at + 1]))

  // This is why the edges still rise, and no bin is empty.
  proof each_bin_has_its_middle(rounded, middles, sorted)
  rounded
}

proof fn each_bin_has_its_middle(edges: [Key], middles: [Key], sorted: [Key]) {
  require middles.size == edges.size + 1, is_rising(middles)
  require every middle in middles { sorted.has(middle) }
  require every at, edge in edges { middles[at] <= edge < middles[at + 1] }

  claim is_rising(edges) and leaves_no_bin_empty(edges, sorted)

  // These are the numbers that the bins are sure to have.
  prove every at in 0..edges.size {
    is_between(edges, at, middles[at]) and sorted.has(middles[at]) and sorted.has(middles[at + 1])
  }
}

// Returns the median of the numbers in one of the edges' intervals, or the lower of the middle two.
fn middle_of_bin(edges: [Key], at: Int, sorted: [Key]) -> Key {
  proved require sorted.is_sorted() and any key in sorted { is_between(edges, at, key) }

  claim sorted.has(result) and is_between(edges, at, result)

  start = if at > 0 { sorted.partition_point(key => key <= edges[at - 1]) } else { 0 }
  end = if at < edges.size { sorted.partition_point(key => key <= edges[at]) } else { sorted.size }
  sorted[(start + end - 1) / 2]
}

// Each edge ends a bin that has a number, and has a number above it.
spec fn leaves_no_bin_empty(edges: [Key], sorted: [Key]) -> Bool {
  every at, edge in edges {
    (any key in sorted { is_between(edges, at, key) }) and any key in sorted { edge < key }
  }
}

// The quantile at `step / steps`: the smallest value with at least that share at or below it.
spec fn nearest_rank(sorted: [Key], step: Int, steps: BinCount) -> Key {
  sorted.get((step * sorted.size + steps - 1) / steps - 1) else 0
}

// Counts the keys in each of the intervals that the edges make.
fn count_between(edges: [Key], keys: [Key]) -> List<Int> {
  proved require is_rising(edges)

  claim result.size == edges.size + 1 and result.sum() == keys.size
  claim every at in 0..result.size { result[at] == keys.count(key => is_between(edges, at, key)) }
  claim if not keys.is_empty() and leaves_no_bin_empty(edges, keys) {
    every count in result { count >= 1 }
  }

  var counts = List.filled(edges.size + 1, 0)
  for key in keys { counts[edges.partition_point(edge => edge < key)] += 1 }
  counts
}

spec fn is_between(edges: [Key], at: Int, key: Key) -> Bool {
  0 <= at <= edges.size
    and (at == 0 or edges[at - 1] < key)
    and (at == edges.size or key <= edges[at])
}
