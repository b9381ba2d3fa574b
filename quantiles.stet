// Finds a field's exact edges, which are at the reference's quantiles and below its ties.

import ./bins { Bin }
import ./intervals { is_rising }
import ./number { Key }

pub type BinCount = Int where it >= 1

// Each of the reference's quantiles is an edge, apart from its largest value.
pub spec fn splits_at_quantiles(among: [Bin], reference: [Key], max_bins: BinCount) -> Bool {
  sorted = reference.sorted()
  sorted.is_empty() or every step in 1..max_bins {
    quantile = nearest_rank(sorted, step, max_bins)
    quantile == sorted[sorted.size - 1] or ends_a_bin(among, quantile)
  }
}

// A number that two quantiles tie on has no lower number of the reference in its bin.
pub spec fn sets_ties_apart(among: [Bin], reference: [Key], max_bins: BinCount) -> Bool {
  sorted = reference.sorted()
  every at in 1..sorted.size {
    if starts_a_tie(sorted, at, max_bins) { ends_a_bin(among, sorted[at - 1]) }
  }
}

// Whether two quantiles are the number at this position, and the number before it is lower.
pub spec fn starts_a_tie(sorted: [Key], at: Int, max_bins: BinCount) -> Bool {
  1 <= at < sorted.size and sorted[at - 1] < sorted[at] and any step in 2..max_bins {
    nearest_rank(sorted, step - 1, max_bins) == sorted[at]
      and nearest_rank(sorted, step, max_bins) == sorted[at]
  }
}

// How many edges these numbers get if nothing is rounded.
pub spec fn exact_edge_count(reference: [Key], max_bins: BinCount) -> Int {
  if reference.is_empty() { 0 } else { quantile_edges(reference.sorted(), max_bins).size }
}

pub spec fn varies(keys: [Key]) -> Bool {
  any key in keys { key != keys[0] }
}

pub spec fn ends_a_bin(among: [Bin], key: Key) -> Bool {
  any bin in among { bin.kind is :numbers(_, some(up_to)) and up_to.key == key }
}

// Returns the nearest-rank quantiles, with those that tie merged, and the value below each tie.
// Each is a reference value, so the bin that it ends isn't empty.
pub fn quantile_edges(sorted: [Key], max_bins: BinCount) -> List<Key> {
  proved require not sorted.is_empty() and sorted.is_sorted()

  claim result.size < max_bins
  claim is_rising(result)
  claim every edge in result { sorted.has(edge) and edge < sorted[sorted.size - 1] }
  claim every step in 1..max_bins {
    quantile = nearest_rank(sorted, step, max_bins)
    quantile == sorted[sorted.size - 1] or result.has(quantile)
  } by {
    spec rank = (step * sorted.size + max_bins - 1) / max_bins
    prove 1 <= rank <= sorted.size
    prove nearest_rank(sorted, rank, sorted.size) == nearest_rank(sorted, step, max_bins)
  }

  claim every at in 1..sorted.size {
    if starts_a_tie(sorted, at, max_bins) { result.has(sorted[at - 1]) }
  } by {
    prove nearest_rank(sorted, at, sorted.size) == sorted[at - 1]
  }

  claim if max_bins >= 2 and sorted[0] != sorted[sorted.size - 1] { not result.is_empty() }

  // With a bin for each value every rank is an edge, so asking for more changes nothing.
  bin_count = min(max_bins, sorted.size)
  var edges = List<Key>()
  for step in 1..bin_count {
    // This is why no bin is empty.
    invariant every edge in edges {
      sorted.has(edge) and edge < nearest_rank(sorted, step, bin_count)
    }

    invariant every done in 1..step {
      nearest_rank(sorted, done, bin_count) == nearest_rank(sorted, step, bin_count)
        or edges.has(nearest_rank(sorted, done, bin_count))
    }

    invariant every done in 1..step {
      every at in 1..sorted.size {
        if sorted[at - 1] < sorted[at]
            and nearest_rank(sorted, done, bin_count) == sorted[at]
            and nearest_rank(sorted, done + 1, bin_count) == sorted[at] {
          edges.has(sorted[at - 1])
        }
      }
    }

    invariant not edges.is_empty()
      or step == 1
      or nearest_rank(sorted, step, bin_count) == sorted[0]

    // A quantile that ties with the next moves down to the value before, which gives the tie a bin
    // of its own. The largest value counts as the last quantile, so the last bin isn't empty.
    next = sorted[rank_at(step + 1, bin_count, sorted.size) - 1]
    below = sorted[..rank_at(step, bin_count, sorted.size)].partition_point(key => key < next)
    prove next == nearest_rank(sorted, step + 1, bin_count)
    prove every at in below..sorted.size { sorted[at] >= nearest_rank(sorted, step, bin_count) }
    prove every edge in edges { below >= 1 and edge <= sorted[below - 1] }
    if below >= 1 and edges.last() != sorted[below - 1] { edges.push(sorted[below - 1]) }
  }

  edges
}

// Counts from 1.
fn rank_at(step: Size, steps: BinCount, size: Size) -> Int {
  Int((i128(step) * size + steps - 1) / steps)
}

// The quantile at `step / steps`: the smallest value with at least that share at or below it.
pub spec fn nearest_rank(sorted: [Key], step: Int, steps: BinCount) -> Key {
  sorted.get((step * sorted.size + steps - 1) / steps - 1) else 0
}
