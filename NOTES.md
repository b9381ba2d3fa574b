# Notes

## Open questions about the spec

1. **What happens to a kind of value that only the current batch has?** SPEC.md says that every bin
   holds a reference record, that each record is in exactly one bin, and that missing values, rare
   categories and violations are kept apart. These can't all hold when, say, the reference has no
   missing value and the current batch has some. Folding those into another bin would hide the very
   shift that the analyst is looking for. So they keep their own bin, and it has no reference
   record. Only the missing, other and violations bins can be like that, and the index still never
   divides by zero.
2. **How can a value be outside a declared range?** Stet never lets a value break its type's
   `where`, so those ranges are reported and have no violations. For data that may be out of range,
   a type declares the range in its `Profiled` line, and violations are counted against that.
3. **Should a number that was constant in the reference be able to drift?** The spec's rules leave
   it one bin of numbers, so a move from all 0 to all 5 scores zero. We keep to the spec, and count
   such values in `beyond_reference`, which the printed report shows.

## Rules that must always hold

1. No record is lost or counted twice: a field's bins add up to the size of each batch, and each
   record is in exactly one of them.
2. A numeric field's edges are strictly increasing, however many of its quantiles tie.
3. Every bin of numbers and every category holds a reference record, and no score is infinite, NaN
   or negative.
4. A field that's the same in both batches scores zero.
5. A missing value or a violation is never counted as an ordinary value.
6. The report has every field, under its path, with the most drifted first.
