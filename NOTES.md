# Notes

## Rules that must always hold

1. No record is lost or counted twice: a field's bins add up to the size of each batch, and each
   record is in exactly one of them.
2. A numeric field's edges are strictly increasing, however many of its quantiles tie.
3. Every bin of numbers, constant's bin and category holds a reference record, and no score is
   infinite, NaN or negative.
4. A field that's the same in both batches scores zero.
5. A missing value or a violation is never counted as an ordinary value.
6. The report has every field, under its path, with the most drifted first. Only what no record
   reaches may be left out: a collection's items, and a type that contains itself, with its fields.
7. A field's score is the index of the bins that it shows.
8. A batch is only refused if it's empty, or for a range that doesn't suit its field. With a
   baseline, it's also refused if two of its fields share a path, or if a field has changed.
9. A number outside any range that a line declares for it is a violation.
10. A constant's bin holds just the records with that number.
11. Every baseline that's saved loads again. With the same record type and normalizer, a baseline
    gives exactly the report that its reference would, also after saving and loading.
12. Rules 1 and 2 hold whatever text a baseline was loaded from, and no text crashes loading,
    comparing or printing.
13. No report or saved text shows the value of a skipped field, with two exceptions:
    - An older text loads as it is, even with a skipped field in a path.
    - Two kinds of key can't be looked into, and show whatever they print. One hides its fields, and
      is FromText or has no stand-in. The other is a record that skips a field for another trait.
      Neither is an exception once it has a line for Profiled that lends its fields.

    A baseline holds no name of a pooled category, apart from what a path spells. Its size goes by
    its fields and bins, and not by its records.
14. The same records in any order save as the same text, and so does the baseline that it loads as.
15. Each bin of numbers counts just the numbers between the edges that it shows, rounded or not.
16. A text that an earlier release saved still loads, and keeps its edges and counts. That includes
    one with no edge below a tie, and one with a range's end that's now refused. Such an end is read
    as it was then, so 1500ns is compared with today's range as 1us.
17. A field has as many bins of numbers with `edge_digits` as without it, and never more than
    `max_bins`.

## Other rules

### Bins

- The other, missing and violations bins are left out when neither batch has a record for them. They
  may hold only current records, though SPEC.md says that every bin holds a reference record.
  Folding those records into another bin would hide the very shift that the analyst is looking for.
- Edges are nearest-rank quantiles of the reference's numbers, without its violations. A quantile at
  the largest number moves down to the number before, so that the last bin isn't empty.
- With `edge_digits`, each try at rounding an edge starts from the exact one. Zero and the
  infinities stay. A float's rounded edge is the nearest finite float of its own width, and a whole
  one prints without `.0`.
- Any kind of number can be a constant, and so can a collection's size, whatever `max_bins` is. The
  ranking's notes give the records that differ from it once, as "beyond the reference".
- If the reference has no numbers apart from violations, the current batch's are in the other bin.
- A NaN is missing, -0.0 is 0.0, and an infinity is an ordinary number. An empty text is a category,
  and an empty list has a size of 0 and isn't missing.
- Categories that are equally common go by name, so the order of the records never changes a report.

### Fields and paths

- An optional record, tuple or array has its own field however it's wrapped, and even as another
  type's stand-in. An optional of an optional has one such field, which is present only where the
  record itself is. "present" is pooled if it's rare, there and for a Set's member.
- A list has a field for each position that either batch uses, with no limit.
- A type that contains itself is followed as deep as the data goes, and its paths take memory by the
  square of that depth. An optional of such a type is left out if no record has one.
- A type that hides its fields is profiled as its text if it's FromText, and else as its stand-in.
  A library's record with public fields, such as a TimeOfDay or a big.Integer, is profiled by those.
- In a path, each `]` of a Map's key or a Set's member is doubled, so the key `a]` gives
  `marks[a]]]`. Two fields only share a path if a type of the caller's prints two keys alike.
- A Set or a Map whose keys have a skipped field is refused by its type, so even if it's always
  empty or its keys' own text leaves that field out.
- The normalizer is asked once for each different text of a field. It doesn't see a variant's cases,
  a Bool, a Char, a Map's keys, a Set's members or the field for whether an optional is there.
- A printed table isn't lined up if that would make its first column over 100 MB. Otherwise one very
  long path or category in a loaded text could fill the memory.

### Ranges

- A range in a line covers every number inside its field, apart from a collection's size. The field
  for whether an optional is there neither shows it nor has it refused.
- A range is refused if it covers anything but numbers, if it's on a case that holds nothing, if its
  ends are the wrong way around, or if it has nothing in common with a number's other ranges. One on
  a list, a Map or a Set is only refused once a batch has an item for it to cover.
- An end is the one number or text that it holds, whatever a type around that prints as. That value
  is written out as a report would print it, and read as its field's kind of number, so a float end
  on a field of another kind goes by how it prints. An end is refused if it's a list, a Map or a
  Set, or if its field has no such value, such as a leap second or more than a Decimal's largest.
- A `where` condition is only shown if it puts constant bounds on one value, or on one of its
  record's own fields. So `a >= 0, b <= 3` is, and `a >= 0 and b <= 3` and `point.x >= 0` aren't.

### Baselines

- If a comparison could be refused for several reasons, the first of these is given: an empty batch,
  an unsuitable range, a shared path, a changed field. Of several shared paths, the first in the
  order of paths is named.
- A field's ranges are compared with a baseline's by the numbers of its kind that they allow,
  however they're written. So `at_least(-F64.infinity())` is the same as no range. All integers are
  one kind, so adding `at_least(0)` to a u8 is a change.
- A field counts as one that both sides have even if no record has a value for it.
- Loading takes any spacing, and members, fields and categories in any order. It refuses a member
  that it doesn't know, and a number that isn't written just as a report prints it.
