// Profiles a field of categories.

import ./batches { Batches }
import ./bins { Bin, Sizes }
import ./categories { Share, Tally }
import ./fields { Field, is_unchanged, missing_bin }
import ./places { Place }

internal fn of_categories(
  place: Place,
  names: Batches<Str>,
  sizes: Sizes,
  rare_below: Share,
) -> Field {
  require names.reference.size <= sizes.reference, names.current.size <= sizes.current

  claim result.sizes == sizes
  claim if is_unchanged(names, sizes) { result.psi == 0.0 }
  claim every bin in result.bins { bin.kind is :category(_) | :other | :missing }
  claim every bin in result.bins {
    bin.reference == names_belonging(bin.kind, names.reference, sizes.reference, result.bins)
      and bin.current == names_belonging(bin.kind, names.current, sizes.current, result.bins)
  }

  claim result.bins.all_distinct(bin => bin.kind)
  claim every name: Str {
    categories.has_own_bin(result.bins, name)
      == categories.deserves_a_bin(name, names.reference, sizes.reference, rare_below)
  }

  claim every name in names.reference + names.current {
    result.bins.count(bin => takes_name(bin.kind, name, result.bins)) == 1
  }

  kept = Tally.of(names.reference, sizes.reference, rare_below)
  field = against_categories(place, kept, names.current, sizes)
  proof each_is_in_one_bin(field.bins, names.reference)
  field
}

// Bins the current batch's categories by what was kept of the reference's.
internal fn against_categories(place: Place, kept: Tally, current: [Str], sizes: Sizes) -> Field {
  require kept.size <= sizes.reference, current.size <= sizes.current

  claim result.path == place.path and result.sizes == sizes
  claim every bin in result.bins { bin.kind is :category(_) | :other | :missing }
  claim result.bins.all_distinct(bin => bin.kind)
  claim every name: Str {
    categories.has_own_bin(result.bins, name) == categories.is_named(kept.common, name)
  }

  claim every bin in result.bins {
    bin.current == names_belonging(bin.kind, current, sizes.current, result.bins)
  }

  claim every name in current {
    result.bins.count(bin => takes_name(bin.kind, name, result.bins)) == 1
  }

  // The reference's side is right for any categories that would have been kept as these were.
  claim every reference: [Str] {
    if kept.describes(reference) {
      every bin in result.bins {
        bin.reference == names_belonging(bin.kind, reference, sizes.reference, result.bins)
      }
    }
  }

  claim every reference: [Str] {
    if kept.describes(reference) { has_a_bin_for_each(result.bins, reference) }
  }

  present = categories.category_bins(kept, current)
  all = present + missing_bin(kept.size, current.size, sizes)
  proof each_is_in_one_bin(all, current)
  Field.of(place, all, sizes)
}

// How many of a batch's records belong in a bin of a field of categories.
spec fn names_belonging(kind: bins.BinKind, names: [Str], size: Int, among: [Bin]) -> Int {
  if kind is :missing { size - names.size } else { categories.count_for(kind, names, among) }
}

spec fn has_a_bin_for_each(among: [Bin], names: [Str]) -> Bool {
  categories.pooled(among, names) == 0 or any bin in among { bin.kind is :other }
}

proof fn each_is_in_one_bin(among: [Bin], names: [Str]) {
  require among.all_distinct(bin => bin.kind), has_a_bin_for_each(among, names)

  claim every name in names { among.count(bin => takes_name(bin.kind, name, among)) == 1 }
}

spec fn takes_name(kind: bins.BinKind, name: Str, among: [Bin]) -> Bool {
  match kind {
    :category(own) => own == name
    :other => not categories.has_own_bin(among, name)
    :numbers(_, _) | :constant(_) | :missing | :violations => false
  }
}
