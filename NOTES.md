# Notes

## Open questions

- What should become of a text that an earlier release saved with a skipped field in a path? By rule
  16 it loads, and by rule 13 nothing should show that value, but the text doesn't say what was
  skipped. For now it loads as it is, and README.md says to make such a baseline again.

## Rules that must always hold

1. No record is lost or counted twice: a field's bins add up to the size of each batch, and each
   record is in exactly one of them.
2. A numeric field's edges are strictly increasing, however many of its quantiles tie.
3. Every bin of numbers, constant's bin and category holds a reference record, and no score is
   infinite, NaN or negative.
4. A field that's the same in both batches scores zero.
5. A missing value or a violation is never counted as an ordinary value.
6. The report has every field, under its path, with the most drifted first. Only what no record
   reaches may be left out: a collection's items, and a type that contains itself, with its fields.
7. A field's score is the index of the bins that it shows.
8. A batch is only refused if it's empty, or for a range that doesn't suit its field. With a
   baseline, it's also refused if two of its fields share a path, or if a field has changed.
9. A number outside any range that a line declares for it is a violation.
10. A constant's bin holds just the records with that number.
11. Every baseline that's saved loads again. With the same record type and normalizer, a baseline
    gives exactly the report that its reference would, also after saving and loading.
12. Rules 1 and 2 hold whatever text a baseline was loaded from, and no text crashes loading,
    comparing or printing.
13. No report or saved text shows the value of a skipped field. A baseline holds no name of a pooled
    category, apart from what a path spells. Its size goes by its fields and bins, and not by its
    records.
14. The same records in any order save as the same text, and so does the baseline that it loads as.
15. Each bin of numbers counts just the numbers between the edges that it shows, rounded or not.
16. A text that an earlier release saved still loads, and keeps its edges and counts.
17. A field has as many bins of numbers with `edge_digits` as without it, and never more than
    `max_bins`.

## Other rules

- The other, missing and violations bins may hold only current records, though SPEC.md says that
  every bin holds a reference record. Folding those records into another bin would hide the very
  shift that the analyst is looking for.
- A `where` range is only reported, since Stet never lets a value break it. Violations are counted
  against the ranges in a type's `Profiled` line.
- A side of a bin that has no records counts as half a record of the larger batch.
- Edges are nearest-rank quantiles of the reference's numbers, without its violations. A number on
  an edge is in the lower bin.
- A quantile at the reference's largest value moves down to the value before, so that the last bin
  isn't empty.
- Where two or more quantiles are the same number, the reference's next lower number is an edge too,
  if there is one. Violations don't count.
- With `edge_digits`, each of those edges of an integer, a decimal or a float is then rounded by
  itself, as README.md says. Each try starts from the exact edge as it prints, and goes to the
  nearest. Zero and the infinities stay, and a whole float prints without `.0`.
- A float's rounded edge is the nearest float of its own width. If the rounded number is too large
  for a float, that's the largest finite one, and not an infinity.
- A number is a constant if the reference has one or more that aren't violations, and they're all
  equal. That goes for every kind of number, for a collection's size, and for any `max_bins`. The
  field then has no edges, and the constant has a bin of its own, which prints as in `= 0`.
- The current batch's numbers that differ from a constant are in the other bin, unless they're
  violations. The ranking's notes give those records once, as "beyond the reference".
- A NaN is missing, -0.0 is 0.0, and an infinity is an ordinary number. An empty text is a category,
  and an empty list has a size of 0 and isn't missing.
- The other, missing and violations bins are left out when neither batch has a record for them.
- A category that the reference never had is in the other bin. So are the current batch's numbers,
  if the reference had none to make edges from.
- Fields that tie are ranked by path, and categories that tie by name, so the order of the records
  never changes a report.
- An optional record, tuple or array has a field under its own path, however it's wrapped, and even
  as another type's stand-in. It's binned as a Set's member is: "present", which is pooled if it's
  rare, or else missing. Other optionals have no such field.
- An optional of an optional has one such field, which is present only where the record itself is.
- An optional of a type that contains itself is left out if no record has one.
- A list has a field for each position that either batch uses, with no limit, so the order of its
  items matters. A type that contains itself is followed as deep as the data goes, and its paths
  then take memory by the square of that depth.
- In a path, each `]` of a Map's key or a Set's member is doubled, so the key `a]` gives
  `marks[a]]]`. Two fields only share a path if a type of the caller's prints two keys alike.
- A Set or a Map whose keys have a skipped field is refused by its type, so even if it's always
  empty or its keys' own text leaves that field out.
- A range in a line includes its ends, and covers every number inside its field, apart from a
  collection's size. The field for whether an optional is there neither shows it nor has it refused.
- A range is refused if it covers anything but numbers, if it's on a case that holds nothing, if its
  ends are the wrong way around, if it has nothing in common with a number's other ranges, or if the
  field's kind of number can't express an end, such as 2.5 for an Int, 1500ns for a Duration, a leap
  second, or a number beyond a Decimal's largest. For a float, an end is rounded to the nearest one.
- A text that an earlier release saved with such an end still loads. Its counts go by the end as it
  was read then, so 1500ns is compared with today's range as 1us.
- An end counts as the one number that it holds, however its type prints. It can also be a text,
  such as "2026-01-01", but not a list, a Map or a Set.
- A range on a list, a Map or a Set is only refused once a batch has an item for it to cover.
- A `where` condition is only reported if it puts constant bounds on one value, or on one of its
  record's own fields. So `a >= 0, b <= 3` is, and `a >= 0 and b <= 3` and `point.x >= 0` aren't.
- The normalizer is asked once for each different text of a field. It doesn't see a variant's cases,
  a Bool, a Char, a Map's keys, a Set's members or the field for whether an optional is there.
- A type that hides its fields is profiled as its text if it's FromText, and else as its stand-in.
  A library's record with public fields, such as a TimeOfDay or a big.Integer, is profiled by those.
- If a comparison with a baseline could be refused for several reasons, the first of these is given:
  an empty batch, an unsuitable range, a shared path, a changed field. Of several shared paths, the
  first in the order of paths is named.
- A field's ranges are compared with a baseline's by the numbers of its kind that they allow,
  however they're written. So `at_least(-F64.infinity())` is the same as no range. All integers are
  one kind, so adding `at_least(0)` to a u8 is a change.
- A field counts as one that both sides have even if no record has a value for it.
- Loading takes any spacing, and members, fields and categories in any order. It refuses a member
  that it doesn't know, and a number that isn't written just as a report prints it.
- A text that has no edge below a tie still loads, and keeps the bins that it was saved with.
- A text has `edge_digits` only if it's set, and is of version 1 either way. Loading doesn't check
  an edge's digits. Rounding moves records between bins, so the counts of rounded edges needn't be
  those of quantiles.
- A printed table isn't lined up if that would make its first column over 100 MB. Otherwise one very
  long path or category in a loaded text could fill the memory.
