// Bins categories by how common they are in the reference batch.

import ./bins { Bin }

pub type Share = F64 where 0.0 <= it <= 1.0

data Counts { reference: Int = 0, current: Int = 0 }

// Returns a bin for each common category, from most common to least, and then one for the rest. A
// category is rare if it's in less than `rare_below` of the reference's `batch_size` records.
pub fn category_bins(
  reference: [Str],
  current: [Str],
  batch_size: bins.BatchSize,
  rare_below: Share,
) -> List<Bin> {
  claim result.sum(bin => bin.reference) == reference.size
  claim result.sum(bin => bin.current) == current.size
  claim every bin in result {
    bins.is_occupied(bin) and (bin.kind is :other or counts_its_name(bin, reference, current))
  }

  // A common category has just one bin, and the other bin has just the records of the rest.
  claim result.all_distinct(bin => bin.kind)
  claim every name: Str {
    has_own_bin(result, name) == deserves_a_bin(name, reference, batch_size, rare_below)
  }

  claim every bin in result {
    if bin.kind is :other {
      bin.reference == pooled(result, reference) and bin.current == pooled(result, current)
    }
  }

  claim if pooled(result, reference) + pooled(result, current) >= 1 {
    any bin in result { bin.kind is :other }
  }

  claim if reference == current {
    every bin in result { bin.reference == bin.current }
  }

  all = count_names(reference, current).entry_list().map(entry => Bin {
    kind: :category(entry.key),
    reference: entry.value.reference,
    current: entry.value.current,
  })

  prove every bin in all { counts_its_name(bin, reference, current) }
  prove all.all_distinct(bin => bin.kind)
  prove every name: Str {
    if reference.count_of(name) >= 1 { has_own_bin(all, name) }
  }

  var common = List<Bin>(), rare = Counts {}
  for at, bin in all {
    invariant common.sum(kept => kept.reference) + rare.reference
      == all[..at].sum(seen => seen.reference)
    invariant common.sum(kept => kept.current) + rare.current == all[..at].sum(seen => seen.current)
    invariant every kept in common {
      kept.reference >= 1 and counts_its_name(kept, reference, current)
    }

    invariant identical(
      common,
      all[..at].filter(seen => is_common(seen.reference, batch_size, rare_below)),
    )
    invariant common.all_distinct(kept => kept.kind)
    invariant if reference == current { rare.reference == rare.current }

    if is_common(bin.reference, batch_size, rare_below) {
      common.push(bin)
    } else {
      rare.reference += bin.reference
      rare.current += bin.current
    }
  }

  prove every name: Str {
    has_own_bin(common, name) == deserves_a_bin(name, reference, batch_size, rare_below)
  }

  // Ties go by name, so that the order of the records doesn't show in the report.
  common.sort_by(bin => (-bin.reference, name_of(bin)))
  prove common.all_distinct(kept => kept.kind)
  prove every name: Str {
    has_own_bin(common, name) == deserves_a_bin(name, reference, batch_size, rare_below)
  }

  proof the_rest_are_pooled(common, reference, current)
  spec named = common
  found = common + bins.catch_all(:other, rare.reference, rare.current)
  prove every name: Str { has_own_bin(found, name) == has_own_bin(named, name) }
  prove pooled(found, reference) == pooled(named, reference)
  prove pooled(found, current) == pooled(named, current)
  found
}

pub spec fn has_own_bin(among: [Bin], name: Str) -> Bool {
  any bin in among { bin.kind is :category(own) and own == name }
}

// Whether a category is in the reference, and isn't rare there.
pub spec fn deserves_a_bin(
  name: Str,
  reference: [Str],
  batch_size: bins.BatchSize,
  rare_below: Share,
) -> Bool {
  count = reference.count_of(name)
  count >= 1 and F64(count) / F64(batch_size) >= rare_below
}

// How many of a batch's values have no bin of their own.
pub spec fn pooled(among: [Bin], names: [Str]) -> Int {
  names.count(name => not has_own_bin(among, name))
}

// The named bins leave over just the records that have no bin of their own.
proof fn the_rest_are_pooled(named: [Bin], reference: [Str], current: [Str]) {
  require named.all_distinct(bin => bin.kind)
  require every bin in named { counts_its_name(bin, reference, current) }

  claim named.sum(bin => bin.reference) + pooled(named, reference) == reference.size
  claim named.sum(bin => bin.current) + pooled(named, current) == current.size

  if named.last() is some(last) and last.kind is :category(own) {
    before = named[..named.size - 1]
    the_rest_are_pooled(before, reference, current)
    prove not has_own_bin(before, own)

    // The last bin takes its category's records out of the pool, and no others.
    prove pooled(before, reference) == pooled(named, reference) + reference.count_of(own)
    prove pooled(before, current) == pooled(named, current) + current.count_of(own)
  }
}

pub spec fn counts_its_name(bin: Bin, reference: [Str], current: [Str]) -> Bool {
  bin.kind is :category(name)
    and bin.reference == reference.count_of(name)
    and bin.current == current.count_of(name)
}

fn is_common(count: Int, batch_size: bins.BatchSize, rare_below: Share) -> Bool {
  count >= 1 and F64(count) / F64(batch_size) >= rare_below
}

fn name_of(bin: Bin) -> Str {
  if bin.kind is :category(name) { name } else { "" }
}

fn count_names(reference: [Str], current: [Str]) -> Map<Str, Counts> {
  claim result.values().sum(counts => counts.reference) == reference.size
  claim result.values().sum(counts => counts.current) == current.size
  claim every name: Str {
    if reference.count_of(name) >= 1 { result.has(name) }
  }

  claim every name, counts in result {
    counts.reference == reference.count_of(name) and counts.current == current.count_of(name)
  }

  var names = Map<Str, Counts>()
  for at, name in reference {
    invariant every other: Str {
      counts_of(names, other).reference == reference[..at].count_of(other)
        and counts_of(names, other).current == 0
    }

    names.get_or_insert(name, Counts {}).reference += 1
  }

  for at, name in current {
    invariant every other: Str {
      counts_of(names, other).reference == reference.count_of(other)
        and counts_of(names, other).current == current[..at].count_of(other)
    }

    names.get_or_insert(name, Counts {}).current += 1
  }

  names
}

spec fn counts_of(names: Map<Str, Counts>, name: Str) -> Counts { names.get(name) else Counts {} }
