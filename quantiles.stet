// Bins numbers at the reference batch's quantiles.

import ./bins { Bin }
import ./number { Key, Number, Scale }

pub type BinCount = Int where it >= 1

// Returns the bins of numbers, from lowest to highest.
pub fn number_bins(
  reference: [Key],
  current: [Key],
  scale: Scale,
  max_bins: BinCount,
) -> List<Bin> {
  proved require not reference.is_empty()

  claim 1 <= result.size <= max_bins
  claim result.sum(bin => bin.reference) == reference.size
  claim result.sum(bin => bin.current) == current.size
  claim every bin in result {
    bin.kind is :numbers(_, _) and bin.reference >= 1 and bin.current >= 0
  }

  claim bins.has_rising_edges(result)
  claim every bin in result {
    bin.reference == reference.count(key => holds(bin.kind, key))
      and bin.current == current.count(key => holds(bin.kind, key))
  }

  claim every key: Key { result.count(bin => holds(bin.kind, key)) == 1 }

  claim splits_at_quantiles(result, reference, max_bins)
  claim if max_bins >= 2 and varies(reference) { result.size >= 2 }

  edges = quantile_edges(reference.sorted(), max_bins)
  in_reference = count_between(edges, reference)
  in_current = count_between(edges, current)
  found = List.filled_by(edges.size + 1, at => Bin {
    kind: :numbers(
      above: if at > 0 { Number { scale, key: edges[at - 1] } } else { none },
      up_to: if at < edges.size { Number { scale, key: edges[at] } } else { none },
    ),
    reference: in_reference[at],
    current: in_current[at],
  })

  prove every key: Key { found.count(bin => holds(bin.kind, key)) == 1 } by {
    spec at = edges.find_where(edge => key <= edge) else edges.size
    bins.just_one(found, at, bin => holds(bin.kind, key))
  }

  prove every edge in edges { ends_a_bin(found, edge) }

  found
}

// Each of the reference's quantiles is an edge, apart from its largest value.
pub spec fn splits_at_quantiles(among: [Bin], reference: [Key], max_bins: BinCount) -> Bool {
  sorted = reference.sorted()
  sorted.is_empty() or every step in 1..max_bins {
    quantile = nearest_rank(sorted, step, max_bins)
    quantile == sorted[sorted.size - 1] or ends_a_bin(among, quantile)
  }
}

pub spec fn varies(keys: [Key]) -> Bool {
  any key in keys { key != keys[0] }
}

spec fn ends_a_bin(among: [Bin], key: Key) -> Bool {
  any bin in among { bin.kind is :numbers(_, some(up_to)) and up_to.key == key }
}

// Whether a bin's own limits say that it holds a number.
pub spec fn holds(kind: bins.BinKind, key: Key) -> Bool {
  kind is :numbers(above, up_to)
    and (if above is some(edge) { edge.key < key })
    and (if up_to is some(edge) { key <= edge.key })
}

spec fn is_rising(edges: [Key]) -> Bool {
  every j in 0..edges.size {
    every i in 0..j { edges[i] < edges[j] }
  }
}

// Returns the nearest-rank quantiles, with those that tie merged. Each is a reference value, so the
// bin that it ends isn't empty.
fn quantile_edges(sorted: [Key], max_bins: BinCount) -> List<Key> {
  proved require not sorted.is_empty() and sorted.is_sorted()

  claim result.size < max_bins
  claim is_rising(result)
  claim every edge in result { sorted.has(edge) and edge < sorted[sorted.size - 1] }
  claim every step in 1..max_bins {
    quantile = nearest_rank(sorted, step, max_bins)
    quantile == sorted[sorted.size - 1] or result.has(quantile)
  } by {
    spec rank = (step * sorted.size + max_bins - 1) / max_bins
    prove 1 <= rank <= sorted.size
    prove nearest_rank(sorted, rank, sorted.size) == nearest_rank(sorted, step, max_bins)
  }

  claim if max_bins >= 2 and sorted[0] != sorted[sorted.size - 1] { not result.is_empty() }

  // An edge at the largest value would leave the last bin empty, so it moves down to the value
  // before. Dropping it would leave a field that's nearly always at its maximum with a single bin.
  largest = sorted[sorted.size - 1]
  below_largest = sorted.partition_point(key => key < largest)
  if below_largest == 0 { return [] }

  // With a bin for each value every rank is an edge, so asking for more changes nothing.
  bin_count = min(max_bins, sorted.size)
  var edges = List<Key>()
  for step in 1..bin_count {
    // This is why no bin is empty.
    invariant every edge in edges { sorted.has(edge) and edge < largest }
    invariant every edge in edges { edge <= nearest_rank(sorted, step, bin_count) }
    invariant every done in 1..step {
      nearest_rank(sorted, done, bin_count) == largest
        or edges.has(nearest_rank(sorted, done, bin_count))
    }

    invariant step == 1 or not edges.is_empty()

    rank = Int((i128(step) * sorted.size + bin_count - 1) / bin_count)
    edge = sorted[min(rank, below_largest) - 1]
    prove sorted[rank - 1] == nearest_rank(sorted, step, bin_count)
    prove nearest_rank(sorted, step, bin_count) == largest
      or edge == nearest_rank(sorted, step, bin_count)
    if edges.last() is some(last) and edge <= last { continue }
    edges.push(edge)
  }

  edges
}

// The quantile at `step / steps`: the smallest value with at least that share at or below it.
spec fn nearest_rank(sorted: [Key], step: Int, steps: BinCount) -> Key {
  sorted.get((step * sorted.size + steps - 1) / steps - 1) else 0
}

// Counts the keys in each of the intervals that the edges make.
fn count_between(edges: [Key], keys: [Key]) -> List<Int> {
  proved require is_rising(edges)

  claim result.size == edges.size + 1 and result.sum() == keys.size
  claim every at in 0..result.size { result[at] == keys.count(key => is_between(edges, at, key)) }

  var counts = List.filled(edges.size + 1, 0)
  for key in keys { counts[edges.partition_point(edge => edge < key)] += 1 }
  counts
}

spec fn is_between(edges: [Key], at: Int, key: Key) -> Bool {
  0 <= at <= edges.size
    and (at == 0 or edges[at - 1] < key)
    and (at == edges.size or key <= edges[at])
}
