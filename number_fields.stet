// Profiles a field of numbers.

import ./batches { Batches }
import ./bins { Bin, Sizes }
import ./fields { Field, is_unchanged, missing_bin }
import ./number { Key, Number, Scale }
import ./places { Place }
import ./quantiles { BinCount }
import ./ranges { Allowed }
import ./rounding { DigitCount, Rounding }
import ./spreads { Spread, is_within }
import ./summaries { Numbers }

// Each record gives at most one value, and the records that give none are the missing ones.
internal fn of_numbers(
  place: Place,
  keys: Batches<Key>,
  scale: Scale,
  allowed: Allowed,
  sizes: Sizes,
  max_bins: BinCount,
  edge_digits: DigitCount? = none,
) -> Field {
  require keys.reference.size <= sizes.reference, keys.current.size <= sizes.current

  spec valid = allowed.among(keys.reference)
  spec constant = constant_of(valid)

  claim result.sizes == sizes
  claim if is_unchanged(keys, sizes) { result.psi == 0.0 }
  claim counts_reference(result, keys.reference, allowed, constant)
  claim counts_current(result, keys.current, allowed, constant)
  claim every key in keys.reference + keys.current {
    bins_taking(result.bins, key, allowed, constant) == 1
  }

  claim has_right_bin_count(result.bins, valid, max_bins)
  claim if edge_digits is none or scale is :duration | :moment | :timestamp | :date {
    has_exact_edges(result.bins, valid, max_bins)
  }

  claim sets_constant_apart(result.bins, constant, scale)
  claim shows_constant_moving(result, keys.current, allowed, constant)

  kept = Numbers.of(keys.reference, scale, allowed, max_bins, edge_digits)
  field = against_numbers(place, kept, keys.current, sizes)
  proof same_numbers_count_alike(field, keys, allowed, constant)
  spec rounding = Rounding.of(scale, edge_digits)
  proof bins_keep_exact_edges(field.bins, kept.spread, scale, valid, max_bins, rounding)
  field
}

// Bins the current batch's numbers by what was kept of the reference's.
internal fn against_numbers(place: Place, kept: Numbers, current: [Key], sizes: Sizes) -> Field {
  require kept.size() <= sizes.reference, current.size <= sizes.current

  spec allowed = kept.allowed
  spec constant = constant_in(kept.spread)

  claim result.path == place.path and result.sizes == sizes
  claim counts_current(result, current, allowed, constant)
  claim every key in current { bins_taking(result.bins, key, allowed, constant) == 1 }

  // The reference's side is right for any numbers that would have been kept as these were.
  claim every reference: [Key] {
    if kept.describes(reference) { counts_reference(result, reference, allowed, constant) }
  }

  claim every key: Key {
    if kept.may_have_had(key) { bins_taking(result.bins, key, allowed, constant) == 1 }
  }

  claim has_bins_for(result.bins, kept.spread, kept.scale)
  claim shows_constant_moving(result, current, allowed, constant)

  valid = current.filter(key => kept.allowed.has(key))
  binned = valid_bins(kept.spread, valid, kept.scale)
  violations = bins.catch_all(:violations, kept.violations, current.size - valid.size)
  missing = missing_bin(kept.size(), current.size, sizes)
  prove every key: Key {
    if current.has(key) or kept.may_have_had(key) {
      bins_taking(binned, key, allowed, constant) == Int(allowed.has(key))
    }
  } by {
    prove if allowed.has(key) { valid.has(key) or is_within(kept.spread, key) }
    prove if allowed.has(key) {
      bins_taking(binned, key, allowed, constant)
        == binned.count(bin => takes_valid(bin.kind, key, constant))
    }
  }

  prove every key: Key {
    if current.has(key) or kept.may_have_had(key) {
      bins_taking(violations, key, allowed, constant) == Int(not allowed.has(key))
    }
  }

  prove every key: Key { bins_taking(missing, key, allowed, constant) == 0 }

  Field.of(place, binned + violations + missing, sizes, count_beyond_reference(kept.spread, valid))
}

// Bins the numbers that aren't violations.
fn valid_bins(kept: Spread?, current: [Key], scale: Scale) -> List<Bin> {
  spec constant = constant_in(kept)

  claim result.sum(bin => bin.reference) == (kept?.size else 0)
  claim result.sum(bin => bin.current) == current.size
  claim bins.has_rising_edges(result)
  claim every bin in result {
    bins.is_occupied(bin)
      and bin.current == current.count(key => takes_valid(bin.kind, key, constant))
  }

  claim every reference: [Key] {
    if spreads.describes(kept, reference) {
      every bin in result {
        bin.reference == reference.count(key => takes_valid(bin.kind, key, constant))
      }
    }
  }

  claim every key: Key {
    if current.has(key) or is_within(kept, key) {
      result.count(bin => takes_valid(bin.kind, key, constant)) == 1
    }
  } by {
    prove if kept is not none and constant is none {
      result.count(bin => takes_valid(bin.kind, key, constant))
        == result.count(bin => spreads.holds(bin.kind, key))
    }
  }

  claim every bin in result { bin.kind is :constant(_) | :numbers(_, _) | :other }
  claim has_bins_for(result, kept, scale)
  claim if constant is some(only) and current.any(key => key != only) {
    any bin in result { bin.reference == 0 and bin.current >= 1 }
  }

  match kept {
    none => bins.catch_all(:other, 0, current.size)
    some(spread) if spread.is_constant() =>
      constant_bins(Number { scale, key: spread.smallest }, spread.size, current)
    some(spread) => spreads.number_bins(spread, current, scale)
  }
}

// A constant has no quantiles to split at, and one bin for all numbers could never show it moving.
fn constant_bins(constant: Number, in_reference: Size, current: [Key]) -> List<Bin> {
  unmoved = current.count(key => key == constant.key)
  own = Bin { kind: :constant(constant), reference: in_reference, current: unmoved }
  [own] + bins.catch_all(:other, 0, current.size - unmoved)
}

fn count_beyond_reference(reference: Spread?, current: [Key]) -> Int {
  spread = reference else return 0
  current.count(key => key < spread.smallest or key > spread.largest)
}

// The rest of this file has the terms that the claims above are made in.

// A constant has one bin of its own, and numbers that vary have a bin on each side of every edge.
spec fn has_bins_for(among: [Bin], kept: Spread?, scale: Scale) -> Bool {
  constant = constant_in(kept)
  sets_constant_apart(among, constant, scale)
    and if kept is some(spread) and constant is none {
      count_number_bins(among) == spread.edges.size + 1
        and every edge in spread.edges { quantiles.ends_a_bin(among, edge) }
    } else {
      count_number_bins(among) == 0
    }
}

spec fn count_number_bins(among: [Bin]) -> Int { among.count(bin => bin.kind is :numbers(_, _)) }

// Rounding never costs a bin, since this count doesn't depend on `edge_digits`. With all its
// numbers in one bin, a field could never show that they had drifted.
spec fn has_right_bin_count(among: [Bin], reference: [Key], max_bins: BinCount) -> Bool {
  count = count_number_bins(among)
  count <= max_bins
    and if quantiles.varies(reference) {
      count == 1 + quantiles.exact_edge_count(reference, max_bins) and count >= min(max_bins, 2)
    }
}

// Without an edge below a tie, a common number could turn into a lower one, and stay in its bin.
spec fn has_exact_edges(among: [Bin], reference: [Key], max_bins: BinCount) -> Bool {
  quantiles.splits_at_quantiles(among, reference, max_bins)
    and quantiles.sets_ties_apart(among, reference, max_bins)
}

proof fn bins_keep_exact_edges(
  among: [Bin],
  kept: Spread?,
  scale: Scale,
  reference: [Key],
  max_bins: BinCount,
  rounding: Rounding?,
) {
  require reference.size <= Size.max_items()
  require has_bins_for(among, kept, scale), spreads.describes(kept, reference)
  require if kept is some(spread) { spread.has_edges_for(reference, max_bins, rounding) }

  claim if rounding is none { has_exact_edges(among, reference, max_bins) }
}

// A constant has one bin of its own and no edges, and no other field has such a bin.
spec fn sets_constant_apart(among: [Bin], constant: Key?, scale: Scale) -> Bool {
  among.count(bin => bin.kind is :constant(_)) == Int(constant is not none) and every bin in among {
    match bin.kind {
      :constant(own) => constant == own.key and own.scale == scale
      :numbers(_, _) => constant is none
      :category(_) | :other | :violations | :missing => true
    }
  }
}

// If the reference's numbers are all the same, a different one never passes for no change.
spec fn shows_constant_moving(
  field: Field,
  current: [Key],
  allowed: Allowed,
  constant: Key?,
) -> Bool {
  every key in current {
    if constant is some(only) and key != only and allowed.low <= key <= allowed.high {
      field.bins.any(bin => bins.has_moved(bin, field.sizes))
    }
  }
}

// The number that all of these are, if there's at least one.
spec fn constant_of(keys: [Key]) -> Key? {
  if quantiles.varies(keys) { none } else { keys.first() }
}

spec fn constant_in(kept: Spread?) -> Key? {
  if kept is some(spread) and spread.smallest == spread.largest { spread.smallest } else { none }
}

spec fn counts_reference(field: Field, keys: [Key], allowed: Allowed, constant: Key?) -> Bool {
  every bin in field.bins {
    bin.reference == numbers_belonging(bin.kind, keys, field.sizes.reference, allowed, constant)
  }
}

spec fn counts_current(field: Field, keys: [Key], allowed: Allowed, constant: Key?) -> Bool {
  every bin in field.bins {
    bin.current == numbers_belonging(bin.kind, keys, field.sizes.current, allowed, constant)
  }
}

proof fn same_numbers_count_alike(
  field: Field,
  keys: Batches<Key>,
  allowed: Allowed,
  constant: Key?,
) {
  require counts_reference(field, keys.reference, allowed, constant)
  require counts_current(field, keys.current, allowed, constant)

  claim if is_unchanged(keys, field.sizes) {
    every bin in field.bins { bin.reference == bin.current }
  }
}

// How many of a batch's records belong in a bin of a numeric field.
spec fn numbers_belonging(
  kind: bins.BinKind,
  keys: [Key],
  size: Int,
  allowed: Allowed,
  constant: Key?,
) -> Int {
  valid = allowed.among(keys)
  match kind {
    :numbers(_, _) | :constant(_) | :other => valid.count(key => takes_valid(kind, key, constant))
    :category(_) => 0
    :violations => keys.size - valid.size
    :missing => size - keys.size
  }
}

spec fn bins_taking(among: [Bin], key: Key, allowed: Allowed, constant: Key?) -> Int {
  among.count(bin => takes_number(bin.kind, key, allowed, constant))
}

spec fn takes_number(kind: bins.BinKind, key: Key, allowed: Allowed, constant: Key?) -> Bool {
  if allowed.low <= key <= allowed.high {
    takes_valid(kind, key, constant)
  } else {
    kind is :violations
  }
}

// Whether a bin holds a number that isn't a violation.
spec fn takes_valid(kind: bins.BinKind, key: Key, constant: Key?) -> Bool {
  match kind {
    :numbers(_, _) => spreads.holds(kind, key)
    :constant(own) => key == own.key
    :other => constant != key
    :category(_) | :violations | :missing => false
  }
}
