// Bins categories by how common they are in the reference batch.

import ./bins { Bin }
import ./flaws { Flaw }

pub type Share = F64 where 0.0 <= it <= 1.0

pub data Category { name: Text, count: bins.BatchSize }

// All that a report needs to know of a reference's categories. The rare ones aren't named.
pub type Tally {
  // From most common to least.
  pub readonly common: List<Category>,
  // How many records have a category, whether it's common or rare.
  pub readonly size: Size,
}
  claim @common.all_distinct(category => category.name)
  claim @common.sum(category => category.count) <= @size

// A category is rare if it's in less than `rare_below` of the reference's `batch_size` records.
pub fn Tally.of(reference: [Str], batch_size: bins.BatchSize, rare_below: Share) -> Tally {
  claim result.describes(reference)
  claim every name: Str {
    is_named(result.common, name) == deserves_a_bin(name, reference, batch_size, rare_below)
  }

  all = count_names(reference).entry_list()
  var common = all
    .filter(entry => is_common(entry.value, batch_size, rare_below))
    .map(entry => Category { name: entry.key, count: entry.value })

  prove every category in common {
    category.count == reference.count_of(category.name)
      and is_common(category.count, batch_size, rare_below)
  }

  prove every name: Str {
    is_named(common, name) == deserves_a_bin(name, reference, batch_size, rare_below)
  }

  put_in_order(edit common)
  prove common.all_distinct(category => category.name)
  prove every category in common { category.count == reference.count_of(category.name) }
  proof the_rest_are_pooled(common, reference)
  prove common.sum(category => category.count)
    == common.sum(category => reference.count_of(category.name))
  Tally { common, size: reference.size }
}

// Ties go by name, so that the order of the records doesn't show in the report.
fn put_in_order(edit common: List<Category>) {
  common.sort_by(category => (-category.count, category.name[..]))
}

// Rebuilds a tally from saved parts, unless no categories could have given them.
pub fn Tally.restore(
  take common: List<Category>,
  rare: Size,
  size: Size,
  batch_size: bins.BatchSize,
  rare_below: Share,
) -> Tally fails Flaw {
  put_in_order(edit common)
  if common.sum(category => i128(category.count)) + rare != size { fail :wrong_total }

  var names = Set<Str>()
  for category in common {
    if not names.add(category.name) { fail :repeated_category }
    if not is_common(category.count, batch_size, rare_below) { fail :wrongly_pooled }
  }

  // If one record makes a category common, none can be rare.
  if rare >= 1 and is_common(1, batch_size, rare_below) { fail :wrongly_pooled }

  prove common.sum(category => category.count) == common.sum(category => i128(category.count))
  Tally { common, size }
}

pub fn Tally.empty() -> Tally { Tally { common: [], size: 0 } }

// How many records have a rare category.
pub fn Tally.rare(self) -> Size { @size - @common.sum(category => category.count) }

pub spec fn Tally.describes(self, reference: [Str]) -> Bool {
  @size == reference.size
    and every category in @common { category.count == reference.count_of(category.name) }
}

pub spec fn is_named(among: [Category], name: Str) -> Bool {
  any category in among { category.name == name }
}

// Returns a bin for each common category, and then one for the rest.
pub fn category_bins(kept: Tally, current: [Str]) -> List<Bin> {
  claim result.sum(bin => bin.reference) == kept.size
  claim result.sum(bin => bin.current) == current.size
  claim every bin in result { bins.is_occupied(bin) and bin.kind is :category(_) | :other }

  // A common category has just one bin, and the other bin has just the records of the rest.
  claim result.all_distinct(bin => bin.kind)
  claim every name: Str { has_own_bin(result, name) == is_named(kept.common, name) }
  claim every bin in result { bin.current == count_for(bin.kind, current, result) }
  claim every reference: [Str] {
    if kept.describes(reference) {
      every bin in result { bin.reference == count_for(bin.kind, reference, result) }
    }
  }

  claim if pooled(result, current) >= 1 {
    any bin in result { bin.kind is :other }
  }

  claim every reference: [Str] {
    if kept.describes(reference) and pooled(result, reference) >= 1 {
      any bin in result { bin.kind is :other }
    }
  }

  counts = count_names(current)
  named = kept.common.map(category => Bin {
    kind: :category(category.name),
    reference: category.count,
    current: counts.get(category.name) else 0,
  })

  proof the_rest_are_pooled(kept.common, current)
  prove named.sum(bin => bin.current)
    == kept.common.sum(category => current.count_of(category.name))
  prove named.all_distinct(bin => bin.kind)
  prove every name: Str { has_own_bin(named, name) == is_named(kept.common, name) }
  spec without_other = named

  found = named + bins.catch_all(:other, kept.rare(), current.size - named.sum(bin => bin.current))
  prove every name: Str { has_own_bin(found, name) == has_own_bin(without_other, name) }
  prove pooled(found, current) == unnamed(kept.common, current)
  prove every reference: [Str] {
    if kept.describes(reference) { pooled(found, reference) == kept.rare() }
  } by {
    the_rest_are_pooled(kept.common, reference)
    prove pooled(found, reference) == unnamed(kept.common, reference)
    prove if kept.describes(reference) {
      kept.common.sum(category => category.count)
        == kept.common.sum(category => reference.count_of(category.name))
    }
  }

  found
}

// How many of a batch's values belong in a category's bin or the other bin.
pub spec fn count_for(kind: bins.BinKind, names: [Str], among: [Bin]) -> Int {
  if kind is :category(name) { names.count_of(name) } else { pooled(among, names) }
}

pub spec fn has_own_bin(among: [Bin], name: Str) -> Bool {
  any bin in among { bin.kind is :category(own) and own == name }
}

// Whether a category is in the reference, and isn't rare there.
pub spec fn deserves_a_bin(
  name: Str,
  reference: [Str],
  batch_size: bins.BatchSize,
  rare_below: Share,
) -> Bool {
  count = reference.count_of(name)
  count >= 1 and F64(count) / F64(batch_size) >= rare_below
}

// How many of a batch's values have no bin of their own.
pub spec fn pooled(among: [Bin], names: [Str]) -> Int {
  names.count(name => not has_own_bin(among, name))
}

spec fn unnamed(among: [Category], names: [Str]) -> Int {
  names.count(name => not is_named(among, name))
}

// The common categories leave over just the records that have none of their names.
proof fn the_rest_are_pooled(common: [Category], names: [Str]) {
  require common.all_distinct(category => category.name)

  claim common.sum(category => names.count_of(category.name)) + unnamed(common, names) == names.size

  if common.last() is some(last) {
    before = common[..common.size - 1]
    the_rest_are_pooled(before, names)

    // The last category takes its records out of the pool, and no others.
    prove unnamed(before, names) == unnamed(common, names) + names.count_of(last.name)
  }
}

fn is_common(count: Int, batch_size: bins.BatchSize, rare_below: Share) -> Bool {
  count >= 1 and F64(count) / F64(batch_size) >= rare_below
}

fn count_names(names: [Str]) -> Map<Str, Int> {
  claim result.values().sum() == names.size
  claim every name: Str { (result.get(name) else 0) == names.count_of(name) }

  var counts = Map<Str, Int>()
  for at, name in names {
    invariant every other: Str { (counts.get(other) else 0) == names[..at].count_of(other) }

    counts.increment(name)
  }

  counts
}
