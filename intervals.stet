// The intervals that a list of edges makes. A number on an edge is in the lower one.

import ./number { Key }

// Counts the keys in each of the intervals that the edges make.
pub fn count_between(edges: [Key], keys: [Key]) -> List<Int> {
  proved require is_rising(edges)

  claim result.size == edges.size + 1 and result.sum() == keys.size
  claim every at in 0..result.size { result[at] == keys.count(key => is_between(edges, at, key)) }
  claim if not keys.is_empty() and leaves_no_bin_empty(edges, keys) {
    every count in result { count >= 1 }
  }

  var counts = List.filled(edges.size + 1, 0)
  for key in keys { counts[edges.partition_point(edge => edge < key)] += 1 }
  counts
}

pub spec fn is_between(edges: [Key], at: Int, key: Key) -> Bool {
  0 <= at <= edges.size
    and (at == 0 or edges[at - 1] < key)
    and (at == edges.size or key <= edges[at])
}

pub spec fn is_rising(edges: [Key]) -> Bool {
  every j in 0..edges.size {
    every i in 0..j { edges[i] < edges[j] }
  }
}

// Each edge ends a bin that has a number, and has a number above it.
pub spec fn leaves_no_bin_empty(edges: [Key], sorted: [Key]) -> Bool {
  every at, edge in edges {
    (any key in sorted { is_between(edges, at, key) }) and any key in sorted { edge < key }
  }
}
