// A field's bins, and the population stability index that they give.

import ./number { Number }

// Which records a bin holds.
pub type BinKind =
  // The numbers over `above`, up to and including `up_to`. None means no limit on that side.
  | numbers(above: Number?, up_to: Number?)
  // Just this number, which is the only one that the reference has apart from violations.
  | constant(Number)
  | category(Text)
  // The categories that were rare in the reference or absent from it. If the reference had a
  // constant or no numbers, it's the current batch's numbers that the reference didn't have.
  | other
  // The records that have no value for the field, or a NaN.
  | missing
  // The numbers that are outside the field's declared range.
  | violations

// How many records of each batch a bin holds.
pub data Bin { kind: BinKind, reference: Int, current: Int }

pub type BatchSize = Size where it >= 1

// How many records each batch has.
pub data Sizes { reference: BatchSize, current: BatchSize }

// A bin holds a reference record, unless it's a catch-all that only the current batch needed.
pub spec fn is_occupied(bin: Bin) -> Bool {
  bin.reference >= 0 and bin.current >= 0 and match bin.kind {
    :numbers(_, _) | :constant(_) | :category(_) => bin.reference >= 1
    :other | :missing | :violations => bin.reference + bin.current >= 1
  }
}

// The edges of the bins of numbers are strictly increasing, so no two of those bins overlap.
pub spec fn has_rising_edges(bins: [Bin]) -> Bool {
  (every bin in bins {
    if bin.kind is :numbers(some(above), some(up_to)) { above.key < up_to.key }
  })
    and every j in 0..bins.size {
      every i in 0..j { is_below(bins[i].kind, bins[j].kind) }
    }
}

spec fn is_below(first: BinKind, second: BinKind) -> Bool {
  if first is :numbers(_, up_to) and second is :numbers(above, _) {
    up_to is some(end) and above is some(start) and end.key <= start.key
  }
}

internal proof fn just_one(bins: [Bin], at: Int, takes: fn(Bin) -> Bool) {
  require 0 <= at < bins.size
  require every i, bin in bins { takes(bin) == (i == at) }

  claim bins.count(takes) == 1
}

// Returns a bin for the other, missing or violating records, if either batch has any.
pub fn catch_all(take kind: BinKind, reference: Size, current: Size) -> List<Bin> {
  if reference == 0 and current == 0 { [] } else { [Bin { kind, reference, current }] }
}

// What the index has to be. The code never calls this, so a slip in one shows against the other.
pub spec fn psi_of(bins: [Bin], sizes: Sizes) -> F64 { bins.sum(bin => term_of(bin, sizes)) }

pub spec fn term_of(bin: Bin, sizes: Sizes) -> F64 {
  if not has_moved(bin, sizes) { return 0.0 }
  half_record = 0.5 / F64(max(sizes.reference, sizes.current))
  before = if bin.reference <= 0 { half_record } else { F64(bin.reference) / F64(sizes.reference) }
  after = if bin.current <= 0 { half_record } else { F64(bin.current) / F64(sizes.current) }
  (after - before) * (after / before).ln()
}

// Whether a bin has a different share of each batch.
pub spec fn has_moved(bin: Bin, sizes: Sizes) -> Bool {
  bin.reference * sizes.current != bin.current * sizes.reference
}

// Returns the population stability index, which is the sum of the bins' terms.
pub fn stability_index(bins: [Bin], sizes: Sizes) -> F64 {
  claim identical(result, psi_of(bins, sizes))
  claim if not bins.any(bin => has_moved(bin, sizes)) { result == 0.0 }

  var index = 0.0
  for bin in bins { index += index_term(bin, sizes) }
  index
}

// Returns (c - r) * ln(c / r), where r and c are the bin's shares of the two batches.
pub fn index_term(bin: Bin, sizes: Sizes) -> F64 {
  claim identical(result, term_of(bin, sizes))

  // Equal shares are found without floats, so that rounding can't make them score.
  if i128(bin.reference) * sizes.current == i128(bin.current) * sizes.reference { return 0.0 }

  reference = nonzero_share(bin.reference, sizes.reference, sizes)
  current = nonzero_share(bin.current, sizes.current, sizes)
  (current - reference) * (current / reference).ln()
}

// An empty side of a bin would make its term infinite, so it counts as half a record of the larger
// batch. That's less than any real share of either batch, so the empty side is always the smaller.
fn nonzero_share(count: Int, size: BatchSize, sizes: Sizes) -> F64 {
  claim result > 0.0

  if count >= 1 { F64(count) / F64(size) } else { 0.5 / F64(max(sizes.reference, sizes.current)) }
}
