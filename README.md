# stability

This Stet package tells you which of a model's inputs have shifted. You give it two batches of your
own record type: a reference batch, such as the one that the model was trained on, and a current
one. It sorts each field's values into bins, measures how far the bins' shares have moved, and ranks
the fields by that score. The score is the population stability index (PSI). There's no schema to
write.

Much of the counting is proved, and reading the values from your records is only tested. "What's
proved" and "What's only tested" say which is which. Before you trust a score, read "Limits".

## Comparing two batches

Make a program with `stet new drift tool empty`. In its folder, add this package with
`stet add PATH/TO/THIS/FOLDER local/stability`. Put the example below in src/main.stet, and run it
with `stet run src/main.stet`. Each example on this page is a whole program, and is followed by what
it prints.

```stet
import local/stability { Profiled }

data Address { country: Text }
data Loan { id: Int, age: Int, income: F64?, address: Address }

// This line is optional. It leaves out the id, and says which ages are plausible.
Loan is Profiled {
  skip id
  age as stability.between(18, 120)
}

fn loan(id: Int, age: Int, income: F64?, country: Str) -> Loan {
  Loan { id, age, income, address: Address { country } }
}

fn main() {
  reference = [loan(1, 25, 31e3, "NO"), loan(2, 40, 58e3, "SE"), loan(3, 40, none, "NO")]
  current = [loan(4, 22, none, "no"), loan(5, 999, none, "se"), loan(6, 51, none, "no")]

  report = stability.profile(reference, current, normalize: (_, raw) => raw.upper_ascii())
  Console.print("{report}")
  if report.field("age") is some(age) { Console.print("\n{age}") }
}
```
```
field               psi  notes
income           0.9635
age              0.3466  1 violation; 2 beyond the reference
address.country  0.0000

age  psi 0.3466  18 <= value <= 120
bin         reference         current           term
<= 25               1  33.3%        1  33.3%  0.0000
> 25                2  66.7%        1  33.3%  0.2310
violations          0   0.0%        1  33.3%  0.1155
```

The first table ranks the fields, and the second shows the bins behind one of them. By custom, a
score under 0.1 is stable and one over 0.25 is a large shift, though that takes batches of hundreds
of records or more. For a larger example, run `stet run demo/main.stet` in this folder.

`profile(reference, current, options, normalize)` returns a `Report`, and its last two arguments are
optional. It fails if a batch is empty, or if a declared range doesn't suit its field.

- `report.fields` has the most drifted field first. Each has its `path`, `psi`, `bins`, `ranges`,
  `edges()`, `violations()` and `beyond_reference`.
- The default options are `Options { max_bins: 10, rare_below: 0.01, edge_digits: none }`. A field
  of numbers gets at most `max_bins` bins of them. A category is pooled into the other bin if it's
  in less than `rare_below` of the reference's records, or in none.
- `normalize` gets a text field's path and a raw value. It returns the value's category, or none to
  count the value as missing.
- A record's line for `Profiled` can `skip` a field, or declare its range with `between`, `at_least`
  or `at_most`. A range includes its ends, and numbers outside it are counted in a violations bin.
- A record with private fields lends them with `T is Profiled { may read }`.

Each field is profiled according to its type.

| A field that is | Is profiled as |
|-|-|
| An integer, float, Decimal, Duration, Moment, Timestamp or Date | Numbers, binned at the reference's quantiles |
| A number that's constant in the reference | A bin for that number, such as `= 0`, and the other bin for the rest |
| Text, a Char or a Bool | Categories, binned by frequency |
| Optional | What it holds, with a bin for the missing |
| An optional record, tuple or array | What it holds, and a field such as `home` that's "present" or missing |
| A Box, a Frozen, a borrow or a distinct type | What it holds |
| A record or a tuple | `address.country`, `position.0` |
| A variant | Its case as a category, and what the cases hold, as in `channel.broker.fee` |
| A list or an array | `debts[0]`, `debts[1]` and so on, and for a list, `debts.size` |
| A Map or a Set | `marks.size`, and a field for each key, as in `marks[math]` |

A field of another type, such as a Path, a Url or a function, doesn't compile until it's skipped.

## Saving a baseline

A baseline keeps only what a report needs of the reference, so later checks don't need its records.
Its size goes by its fields and bins. It does hold some real values, so read "What a baseline
reveals" before you share one.

```stet
import local/stability { Baseline }

data Loan { age: Int, country: Text }

fn loan(age: Int, country: Str) -> Loan { Loan { age, country } }

fn upper(_path: Str, raw: Str) -> Text? { raw.upper_ascii() }

fn main() {
  // Do this where the model is trained, and store the text wherever you like.
  reference = [loan(25, "NO"), loan(40, "SE"), loan(40, "NO")]
  stored = Baseline.of(reference, normalize: upper).save()

  // Do this where the model runs.
  current = [loan(22, "no"), loan(24, "se"), loan(51, "no")]
  Console.print("{Baseline.load(stored).compare(current, normalize: upper)}")
}
```
```
field       psi  notes
age      0.4621  3 beyond the reference
country  0.0000
```

- `Baseline.of(reference, options, normalize)` fails as `profile` does.
- `compare(current, normalize)` gives the report that `profile` would, with the baseline's options,
  for any number of batches. It also refuses the batches that `profile` would.
- **Give `compare` the same normalizer again.** A normalizer can't be saved, and a different one, or
  none, shows as drift.
- `Baseline.load(text)` fails with a `LoadProblem` that says why, if the text is cut short, isn't a
  baseline, has an unknown version, or has a field that no reference could give.

## Rounding the edges

An edge is where one bin of numbers ends and the next begins. It's some record's exact number, as in
`(23563.14, 27622.01]`. If you set `edge_digits` to 1 or more, each edge is rounded to that many
significant digits, or to more where it needs them.

```stet
import local/stability { Options }

data Pay { income: F64 }

fn pay(income: F64) -> Pay { Pay { income } }

fn main() {
  reference = [18250.75, 23563.14, 25104.5, 27622.01, 31870.2, 44015.9].map(pay)
  current = [23800.45, 27950.1, 28000.0, 28000.5, 35400.6, 39120.3].map(pay)

  report = stability.profile(reference, current, Options { max_bins: 3, edge_digits: 2 })
  Console.print("{report.fields[0]}")
}
```
```
income  psi 0.1831
bin             reference         current           term
<= 24000                2  33.3%        1  16.7%  0.1155
(24000, 28000]          2  33.3%        2  33.3%  0.0000
> 28000                 2  33.3%        3  50.0%  0.0676
```

## Limits

**A real shift can score zero** in three ways.

- Most of the reference may be pooled. If it's spread evenly over 200 postal codes, they're all in
  the other bin, and so is a current batch that's all "UNKNOWN". Lower `rare_below`, or have the
  normalizer group the codes into regions.
- A field may usually be missing. A category's share is of all the records, so five reasons that are
  given in 4% of them are all pooled. Lower `rare_below`.
- The shift may be within one bin. If a field is 95% zero, the rest share a bin, and can grow
  without moving the score. Raise `max_bins`, and watch for the note "beyond the reference".

**A score can be high when nothing has shifted.**

- Small batches score high by chance, and more so with many categories and a large reference. Use a
  larger batch, or get fewer bins by raising `rare_below` or lowering `max_bins`.
- Making a record optional shows as drift against an older baseline, which has no field for whether
  it's there. Make the baseline again.
- Lists go by position, so sorting them shows as drift too. Keep the same order in both batches, or
  use a Set if the order means nothing.

**Some values and limits aren't seen as you might expect.**

- A Map's key isn't seen if it holds no value, such as a none. Put the keys in a Set as well.
- A U128 or a BitSet goes by its 64-bit words, so a range on a U128 covers each half by itself. Use
  an i128 or a Set in its place.
- Some `where` limits aren't shown, such as one on a Date or a Moment, `it <= 2.0 / 3.0` and
  `it is 1..=9`. No count depends on them. To have one shown, declare it in the record's line too.
- A float end on a field of another kind goes by how it prints. On an F64, `at_most(F32(0.1))` means
  0.1, which is a little less than that F32. Write the end in the field's own type.

**Some messages can mislead.**

- If several fields have unsuitable ranges, the one that's named may depend on the records' order,
  and may differ between `compare` and `profile`. Mend that one, and run it again to find the next.
- Categories that differ only in a control character print alike, though they're counted apart. Read
  their exact names from the field's `bins`, or have the normalizer spell those characters out.

## What's proved

The proofs cover what's done with a field's values once they've been read. Reading them from your
records, which is called the walk below, is only tested. So is reading a range's ends.

These hold for each field, given its values, its range and its options. For a text field, the values
are the categories that the normalizer gave.

- Its bins add up to the size of each batch, and each value is in exactly one of them. Violations
  and missing values are counted apart.
- Its edges are strictly increasing, and each bin of numbers counts just the numbers between its
  edges, whether or not they're rounded.
- If `edge_digits` is unset, or the field is a duration, a moment, a timestamp or a date, each
  quantile of the reference is an edge, unless it's the largest value. Where two quantiles are the
  same number, the reference's next lower number is an edge too.
- It has at most `max_bins` bins of numbers. If that allows two, and the reference has two different
  numbers that aren't violations, it has at least two. It has as many with `edge_digits` as without.
- Violations aside, it has a constant's bin when the reference has just one number, however often,
  and never otherwise. It then has no edges. That bin counts that number, and the other bin counts
  the rest. If there are any of those, some bin's share has changed.
- A category has one bin if it's in the reference and isn't rare there, and otherwise none. That bin
  counts just that category, and the other bin counts just the categories that have none.
- Each bin of numbers, constant's bin and category's bin holds a reference record. The other,
  missing and violations bins may hold only current records (NOTES.md says why).
- Its `psi` is the sum of (c - r) ln(c / r) over its bins, as floats work that out, where r and c
  are a bin's shares of the two batches. An empty side counts as half a record of the larger batch.
- It scores zero if the two batches have the same values, in any order, or if no bin's share has
  changed.
- If it has several ranges, a number is allowed when it's in all of them, and never otherwise.

These hold for `profile`. They're proved only for this package's own sample records and normalizers.
To have one proved for yours, put a claim on your own function that calls `profile`.

- The walk is given your batches and options.
- The report has just the fields that the walk found, with the most drifted first and ties in the
  order of their paths.
- It fails when a batch is empty or the walk found a range that doesn't suit its field, and never
  otherwise. It says which.
- For the sample `Loan` in proved.stet, any two batches that aren't empty are accepted, the report
  has just that record's six fields, and identical batches score zero. Even there, it isn't proved
  that the right values are read, or that a change is noticed.
- Another sample record there has a range on a text. Any batches of it that aren't empty are refused
  for that range, and `compare` refuses them too.

These hold for baselines. That a saved text loads again is only tested.

- No text makes `load` panic, and no baseline has two fields with one path.
- Whatever text was loaded, each field of a report has bins that add up to the sizes that the report
  gives, and each value that was read from the current batch is in exactly one. Its edges are
  strictly increasing, and each bin of numbers, constant's bin and category's bin holds a reference
  record.
- From the same values, a baseline that hasn't been through saving and loading gives a field the
  same bins and score as `profile` does. For text fields, that's only tested.
- A field counts as changed when it's of another kind, or its ranges allow different numbers of its
  kind, and never otherwise.

## What's checked on every call

A field has no more values than its batch has records, it's measured against the same batch sizes as
the rest of its report, and its score is finite and not negative. If a bug broke one of these,
`profile`, `Baseline.of` or `compare` would panic.

## What's only tested

The tests cover the rest, and compare much of it with a slow model, in tests/model.tests. To run
every check, run `stet prove --thorough` and then `stet test --thorough --scripts` in this folder.

- The walk: reading each field's values, path and ranges from a record, and handing them on with the
  options to be binned. That includes which optionals get a field for whether they're there, and
  which records count as present.
- Putting each kind of number in order, reading a range's ends, and which ranges are unsuitable.
- Applying the normalizer.
- That a skipped field shows nowhere, and which Sets and Maps are refused for one.
- Where a lone quantile at the largest value moves to, and that there are no other edges.
- What an edge is rounded to, and that each bin keeps its middle number.
- That a field scores above zero if a bin's share has changed.
- The order of a field's bins, `edges()`, `violations()`, `beyond_reference`, the options' defaults
  and the printing.
- That a baseline's whole report is the one that `profile` gives, also after saving and loading.
  That includes the batches' sizes, fields that only one side has, and when and why it's refused.
- What the saved text holds, that the order of the records doesn't show in it, and which texts are
  refused.
- Each kind's lowest and highest number, and that no loaded text crashes comparing or printing.

## Fine print

NOTES.md has the remaining rules, such as those for NaNs and for types that contain themselves.

### Bins of numbers

A number that's on an edge is in the lower bin. A constant's bin has the kind `:constant(number)`.

A number that two quantiles tie on gets a bin that no other number of the reference shares, unless
rounding moves its edges. So if nearly every record is 0 and a few are -1, the bins start with
`<= -1` and `(-1, 0]`. A lower number that the reference never had can still fall in that bin.

### Ranges

A field's `ranges` has those from its record's line, and those in its type's `where`. Stet never
lets a value break a `where`, so those are only shown, and violations go by the lines alone. If a
field's own type declares a range too, both hold.

An end has to be a value of its field's kind, so 2.5 doesn't suit an integer, nor "1500ns" a
Duration. It can be written as a text, such as "2026-01-01". On a float, it goes to the nearest one.

A `where`'s limit may be shown only approximately if it names a constant that isn't an integer,
since Stet gives that to the package by way of an F64. So 0.333333333333333333 shows as
0.3333333333333333. No count depends on it, and loading a baseline doesn't check numbers against it.

### Rounded edges

- The rounded edges are the real ones. Both batches are counted by them, so the score may change.
- Rounding starts from the number as it prints, and a half goes away from zero.
- It's for the edges of integers, decimals and floats. Durations, moments, timestamps and dates keep
  theirs. Constants, ranges, violations and "beyond the reference" go by exact numbers.
- **Rounding never costs a field a bin.** Each exact bin has a middle number, which is the median of
  its reference records, or the lower of the two middle ones. An edge takes the fewest digits, from
  `edge_digits` up, that leave the middle numbers beside it on their own sides.
- So one field's edges may have different counts of digits, and some may stay exact. With two
  digits, the years 2021 to 2026 keep all four.

### Skipped fields in keys

A Set's member or a Map's key is printed whole in its path. So if it has a skipped field anywhere
inside it, the program doesn't build until the Set or Map is skipped too. The error names the field.

- **Two kinds of type can't be looked into,** so a skipped field inside one shows if it prints it.
  One hides its fields, and is FromText or has no stand-in. The other is a record that skips a field
  for another trait, such as Json. Give either a line for Profiled, with `may read` if it hides its
  fields, and it's looked into.
- A key's type needn't be Profiled, unless it has a stand-in or is FromText. As for a field, the
  calling code has to be able to see the type and its lines.
- Code that's generic in a key's type asks that it's Profiled or `stability.Searchable`, which every
  type meets.

### Comparing with a baseline

- **Fields are matched by path alone.** So two keys that print alike are one field if they're in
  different batches. If two fields of one batch share a path, making or comparing fails with
  `:shared_path`.
- **The current batch may be of any type.** A field that only one side has, such as one that was
  added, removed or renamed, is missing in every record of the other. One that only the baseline has
  shows the ranges that it had then, and the rest show today's.
- **The saved counts can't be redone.** So `compare` fails with `:changed_field` if a field is now
  another kind of value, or if the ranges in its lines allow different numbers. All integers are one
  kind, and so are all categories. Each other sort of number is its own kind, as is each count of
  decimal places. A field isn't refused for becoming optional, or for a change to its `where`.

### What a baseline reveals

Anyone who has the text can read these things from it.

- How many records there were, the options, and each field's path, kind, ranges and counts.
- Each numeric field's edges, and its smallest and largest numbers that aren't violations. These are
  real records' exact values, and in a small batch they may be all of them. `edge_digits` rounds
  only the edges, and not always those, so don't rely on it to hide a number.
- The names of the common categories. With the default `rare_below`, that's every category of a
  batch of up to 100 records.
- Every Map key and Set member, even if only one record has it, since it's in a path. Paths also
  show the longest list's size, and the names of a variant's cases that hold values.

It has nothing of a skipped field, and doesn't list the categories that were pooled into the other
bin. So skip a field whose numbers or keys are personal, and mind the limits under "Skipped fields
in keys". A field that was saved stays in the text and its reports, even if it's skipped later. That
includes keys with a skipped field, which earlier releases saved, so make such a baseline again.

### The format

The text is one line of JSON, and the same records in any order give the same bytes. Here it's
spaced out, and has two of the three fields of the first example's reference.

```json
{"format":"stability baseline","version":1,"records":3,"max_bins":10,"rare_below":0.01,"fields":[
  {"path":"address.country","where_ranges":[],"line_ranges":[],
    "values":{"categories":{"common":[{"name":"NO","count":2},{"name":"SE","count":1}],"other":0}},
    "missing":0},
  {"path":"age","where_ranges":[],"line_ranges":[{"low":"18","high":"120"}],
    "values":{"numbers":{"kind":"whole",
      "bins":{"smallest":"25","largest":"40","edges":["25"],"counts":[1,2]},"violations":0}},
    "missing":0}]}
```

| Member | What it holds |
|-|-|
| `edge_digits` | That option, which comes after `rare_below`. It's left out if it's unset, and the version is 1 either way |
| `fields` | The fields, in the order of their paths. Each one's counts add up to `records` |
| `where_ranges` | Each has a `unit` (`number`, `bytes`, `characters` or `items`), and a `low` and a `high` such as `{"value":"0","is_open":false}`. An end with no limit is left out |
| `line_ranges` | The ranges from `between`, `at_least` and `at_most`. An end with no limit is left out |
| `categories` | The `common` ones, from most common to least, and how many records have an `other` one |
| `kind` | `"whole"`, `{"decimal":PLACES}`, `"float32"`, `"float64"`, `"duration"`, `"moment"`, `"timestamp"` or `"date"` |
| `bins` | The numbers that aren't violations, or left out if there are none. There's a count for each side of each edge, from low to high. A constant has the same `smallest` and `largest` |

A field's numbers are strings, written just as a report prints them, so no digit is lost. Loading
checks each field by itself. It can't tell that a text was changed into another plausible one, and
where edges were rounded, it doesn't check their digits, or that the counts could have come from
quantiles.
