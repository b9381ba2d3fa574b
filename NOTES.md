# Notes

## Open questions about the spec

1. **What happens to a kind of value that only the current batch has?** SPEC.md says that every bin
   holds a reference record, that each record is in exactly one bin, and that missing values, rare
   categories and violations are kept apart. These can't all hold when, say, the reference has no
   missing value and the current batch has some. Folding those into another bin would hide the very
   shift that the analyst is looking for. So they keep their own bin, and it has no reference
   record. Only the missing, other and violations bins can be like that, and the index still never
   divides by zero.
2. **How can a value be outside a declared range?** Stet never lets a value break its type's
   `where`, so those ranges are reported and have no violations. For data that may be out of range,
   a type declares the range in its `Profiled` line, and violations are counted against that.
3. **Should a number that was constant in the reference be able to drift?** The spec's rules leave
   it one bin of numbers, so a move from all 0 to all 5 scores zero. We keep to the spec, and count
   such values in `beyond_reference`, which the printed report shows.
4. **Should an optional record have a field for whether it's there?** Today its absence only shows
   as missing values in the fields that it holds. If those are all optional, a move from no record
   to a record of nones scores zero. A field for its presence would show that, and would add a line
   to the report for each optional record.

## Rules that must always hold

1. No record is lost or counted twice: a field's bins add up to the size of each batch, and each
   record is in exactly one of them.
2. A numeric field's edges are strictly increasing, however many of its quantiles tie.
3. Every bin of numbers and every category holds a reference record, and no score is infinite, NaN
   or negative.
4. A field that's the same in both batches scores zero.
5. A missing value or a violation is never counted as an ordinary value.
6. The report has every field, under its path, with the most drifted first. Only what no record
   reaches may be left out: a collection's items, and the fields of a type that contains itself.
7. A field's score is the index of the bins that it shows.
8. A batch is only refused if it's empty, or for a range that doesn't suit its field.
9. A number outside any range that a line declares for it is a violation.

## Other rules

- A side of a bin that has no records counts as half a record of the larger batch.
- Edges are nearest-rank quantiles of the reference's numbers, without its violations. A number on
  an edge is in the lower bin.
- A quantile at the reference's largest value moves down to the value before, so that the last bin
  isn't empty.
- A NaN is missing, -0.0 is 0.0, and an infinity is an ordinary number. An empty text is a category,
  and an empty list has a size of 0 and isn't missing.
- The other, missing and violations bins are left out when neither batch has a record for them.
- A category that the reference never had is in the other bin. So are the current batch's numbers,
  if the reference had none to make edges from.
- Fields that tie are ranked by path, and categories that tie by name, so the order of the records
  never changes a report.
- A list has a field for each position that either batch uses, with no limit, so the order of its
  items matters. A type that contains itself is followed as deep as the data goes, and its paths
  then take memory by the square of that depth.
- In a path, each `]` of a Map's key or a Set's member is doubled, so the key `a]` gives
  `marks[a]]]`. Two fields only share a path if a type of the caller's prints two keys alike.
- A range in a line includes its ends, and covers every number inside its field, apart from a
  collection's size.
- A range is refused if it covers anything but numbers, if it's on a case that holds nothing, if its
  ends are the wrong way around, if it has nothing in common with a number's other ranges, or if the
  field's kind of number can't express an end, such as 2.5 for an Int. For a float, an end is
  rounded to the nearest one.
- An end counts as the one number that it holds, however its type prints. It can also be a text,
  such as "2026-01-01".
- A range on a list, a Map or a Set is only refused once a batch has an item for it to cover.
- A `where` condition is only reported if it puts constant bounds on one value, or on one of its
  record's own fields. So `a >= 0, b <= 3` is, and `a >= 0 and b <= 3` and `point.x >= 0` aren't.
- The normalizer is asked once for each different text of a field. It doesn't see a variant's cases,
  a Bool, a Char, a Map's keys or a Set's members.
- A type that hides its fields is profiled as its text if it's FromText, and else as its stand-in.
  A library's record with public fields, such as a TimeOfDay or a big.Integer, is profiled by those.
