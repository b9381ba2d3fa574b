// One field's profile. number_fields.stet and category_fields.stet work out its bins.

import ./batches { Batches }
import ./bins { Bin, Sizes }
import ./number { Number }
import ./places { Place }
import ./printing
import ./ranges { Range }

pub type Field {
  // Such as `age`, `address.city`, `tags.size` or `tags[0]`.
  pub readonly path: Text,
  // The population stability index. By custom, under 0.1 is stable and over 0.25 is a large shift.
  pub readonly psi: F64,
  // The numbers or categories come first, and then other, violations and missing.
  pub readonly bins: List<Bin>,
  pub readonly sizes: Sizes,
  // Every range that the record's type declares for the field.
  pub readonly ranges: List<Range>,
  // How many of the current batch's binned numbers are below or above all of the reference's. The
  // index can't tell those from the rest of the outer bins.
  pub readonly beyond_reference: Int,
}
  // This is checked and not claimed, since the prover can't follow a logarithm.
  where psi.is_finite() and psi >= 0.0
  claim @bins.sum(bin => bin.reference) == @sizes.reference
  claim @bins.sum(bin => bin.current) == @sizes.current
  claim every bin in @bins { bins.is_occupied(bin) }
  claim bins.has_rising_edges(@bins)
  claim identical(@psi, bins.psi_of(@bins, @sizes))
  claim if not @bins.any(bin => bins.has_moved(bin, @sizes)) { @psi == 0.0 }

// Scores the bins.
internal fn Field.of(
  place: Place,
  take all: List<Bin>,
  sizes: Sizes,
  beyond_reference: Int = 0,
) -> Field {
  proved require all.sum(bin => bin.reference) == sizes.reference
  proved require all.sum(bin => bin.current) == sizes.current
  proved require every bin in all { bins.is_occupied(bin) }
  proved require bins.has_rising_edges(all)

  psi = bins.stability_index(all, sizes)
  Field { path: place.path, ranges: place.ranges(), psi, bins: all, sizes, beyond_reference }
}

Field is Equal

// A table of the field's bins.
Field is Shown {
  fn text(self) -> Text { printing.breakdown(self) }
}

// The numbers at which one bin ends and the next begins, in increasing order.
pub fn Field.edges(self) -> List<Number> {
  @bins.filter_map(bin => if bin.kind is :numbers(_, up_to) { up_to } else { none })
}

// How many of the current batch's records are outside the field's declared range.
pub fn Field.violations(self) -> Int {
  @bins.sum(bin => if bin.kind is :violations { bin.current } else { 0 })
}

// What one of the field's bins adds to its index.
pub fn Field.term(self, bin: Bin) -> F64 {
  claim identical(result, bins.term_of(bin, @sizes))

  bins.index_term(bin, @sizes)
}

// Whether the two batches have the same values, in any order.
internal spec fn is_unchanged<T: Equal>(values: Batches<T>, sizes: Sizes) -> Bool {
  sizes.reference == sizes.current and is_permutation(values.reference, values.current)
}

// The counts are of the records that have a value.
internal fn missing_bin(in_reference: Int, in_current: Int, sizes: Sizes) -> List<Bin> {
  require 0 <= in_reference <= sizes.reference, 0 <= in_current <= sizes.current

  bins.catch_all(:missing, sizes.reference - in_reference, sizes.current - in_current)
}
