// What's kept of a reference's numbers, and the bins that it gives a current batch.

import ./bins { Bin }
import ./flaws { Flaw }
import ./intervals { count_between, is_between, is_rising }
import ./number { Key, Number, Scale }
import ./quantiles {
  BinCount, ends_a_bin, exact_edge_count, nearest_rank, quantile_edges, starts_a_tie, varies,
}
import ./rounding { Rounding, round_edges }

// All that a report needs to know of a reference's numbers.
pub type Spread {
  pub readonly smallest: Key,
  pub readonly largest: Key,
  pub readonly edges: List<Key>,
  // How many of the numbers are in each of the intervals that the edges make.
  pub readonly counts: List<Int>,
  pub readonly size: Size,
}
  claim @smallest <= @largest
  claim is_rising(@edges)
  claim every edge in @edges { @smallest <= edge < @largest }
  claim @counts.size == @edges.size + 1 and @counts.sum() == @size
  claim every count in @counts { count >= 1 }

// Returns none if there are no numbers.
pub fn Spread.of(
  take reference: List<Key>,
  max_bins: BinCount,
  rounding: Rounding? = none,
) -> Spread? {
  claim describes(result, old reference)
  claim if result is some(spread) { spread.has_edges_for(old reference, max_bins, rounding) }

  if reference.is_empty() { return none }
  reference.sort()
  edges = round_edges(quantile_edges(reference, max_bins), reference, rounding)
  Spread {
    smallest: reference[0],
    largest: reference[reference.size - 1],
    counts: count_between(edges, reference),
    edges,
    size: reference.size,
  }
}

// Rebuilds a spread from saved parts, unless they contradict each other. saved_edges.stet checks it
// against the baseline's options.
pub fn Spread.restore(
  smallest: Key,
  largest: Key,
  take edges: List<Key>,
  take counts: List<Int>,
  size: Size,
) -> Spread fails Flaw {
  if counts.size != edges.size + 1 { fail :wrong_bin_count }
  if counts.any(count => count < 1) { fail :empty_bin }
  if counts.sum(count => i128(count)) != size { fail :wrong_total }
  if smallest > largest or edges.any(edge => edge < smallest or edge >= largest) {
    fail :not_rising
  }

  for at in 1..edges.size {
    if edges[at - 1] >= edges[at] { fail :not_rising }
  }

  Spread { smallest, largest, edges, counts, size }
}

pub fn Spread.is_constant(self) -> Bool { @smallest == @largest }

// Whether the ends and the counts are those of these numbers.
pub spec fn describes(kept: Spread?, reference: [Key]) -> Bool {
  spread = kept else return reference.is_empty()
  spread.size == reference.size
    and reference.has(spread.smallest)
    and reference.has(spread.largest)
    and (every key in reference { spread.smallest <= key <= spread.largest })
    and every at, count in spread.counts {
      count == reference.count(key => is_between(spread.edges, at, key))
    }
}

pub spec fn is_within(kept: Spread?, key: Key) -> Bool {
  kept is some(spread) and spread.smallest <= key <= spread.largest
}

// Whether the edges make as many bins as they should and, unless they're rounded, are at the
// quantiles of these numbers and below their ties.
pub spec fn Spread.has_edges_for(
  self,
  reference: [Key],
  max_bins: BinCount,
  rounding: Rounding?,
) -> Bool {
  sorted = reference.sorted()
  @edges.size < max_bins
    and @edges.size == exact_edge_count(reference, max_bins)
    and (if max_bins >= 2 and varies(reference) { not @edges.is_empty() })
    and (every step in 1..max_bins {
      quantile = nearest_rank(sorted, step, max_bins)
      rounding is not none or quantile == @largest or @edges.has(quantile)
    })
    and every at in 1..sorted.size {
      if rounding is none and starts_a_tie(sorted, at, max_bins) { @edges.has(sorted[at - 1]) }
    }
}

// Returns the bins of numbers, from lowest to highest.
pub fn number_bins(spread: Spread, current: [Key], scale: Scale) -> List<Bin> {
  claim result.size == spread.edges.size + 1
  claim result.sum(bin => bin.reference) == spread.size
  claim result.sum(bin => bin.current) == current.size
  claim every bin in result {
    bin.kind is :numbers(_, _) and bin.reference >= 1 and bin.current >= 0
  }

  claim bins.has_rising_edges(result)
  claim every bin in result { bin.current == current.count(key => holds(bin.kind, key)) }
  claim every reference: [Key] {
    if describes(spread, reference) {
      every bin in result {
        bin.reference == reference.count(key => holds(bin.kind, key))
      }
    }
  }

  claim every key: Key { result.count(bin => holds(bin.kind, key)) == 1 }
  claim every edge in spread.edges { ends_a_bin(result, edge) }

  edges = spread.edges
  in_current = count_between(edges, current)
  found = List.filled_by(edges.size + 1, at => Bin {
    kind: :numbers(
      above: if at > 0 { Number { scale, key: edges[at - 1] } } else { none },
      up_to: if at < edges.size { Number { scale, key: edges[at] } } else { none },
    ),
    reference: spread.counts[at],
    current: in_current[at],
  })

  prove every key: Key { found.count(bin => holds(bin.kind, key)) == 1 } by {
    spec at = edges.find_where(edge => key <= edge) else edges.size
    bins.just_one(found, at, bin => holds(bin.kind, key))
  }

  found
}

// Whether a bin's own limits say that it holds a number.
pub spec fn holds(kind: bins.BinKind, key: Key) -> Bool {
  kind is :numbers(above, up_to)
    and (if above is some(edge) { edge.key < key })
    and (if up_to is some(edge) { key <= edge.key })
}
