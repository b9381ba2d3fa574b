# Reviews

## 2027-01-07, at 44e22db

### What I tried

All of it was done from a separate project that imports the package.

- 165,000 pairs of batches of i128, Decimal, F32 and F64, with and without `edge_digits`, against a
  model in exact arithmetic. They had ties, halves, subnormals, NaNs and each type's limits. Edges,
  counts and scores all agreed, and each baseline loaded and gave the same report.
- The extreme times and dates, odd text as categories and keys, keys that are tuples, lists and
  variants, and generated nested and self-containing records, each also through a saved baseline.
- About 100 forms of `where`, and range ends of another kind than their field. The bugs are there.
- A million keys, categories or bins, five million tied numbers, and a chain 5,000 deep. No call
  took two seconds. README.md's two programs print what it shows.

### Bugs

**1. A saved baseline won't load, if a `where` names a constant that a float can't give exactly and
a reference record is on that limit.**

```stet
type Rate = Decimal(18)
const cap: Rate = 0.333333333333333333
data Stake { part: Rate where it <= cap }

_ = Baseline.load(Baseline.of([Stake { part: 0.1 }, Stake { part: cap }]).save())
```

It should load, by rule 11. `of` and `save` succeed with no warning, but `load` fails with "the
baseline's field part is impossible: it has a number that's outside its ranges". So the whole
baseline is lost, and that only shows later, where the reference's records may be gone. The report
also shows the wrong limit, `value <= 0.3333333333333333`, which the record is above.

The same happens with these, each with a record on the limit.

- `const top: F32 = 1.0 - 0.9` and `F32 where it <= top`. It shows `value <= 0.09999999999999998`,
  and the limit is 0.100000024. `0.3 * 3.0` fails too.
- `const floor: Usd = 12345678901234567.89` and `Usd where it >= floor`, with two decimal places.

**2. A number that's exactly on a range's end is a violation, if the end is a float and the field is
of another kind.** This one is minor. NOTES.md says that a range includes its ends, and that an end
counts as the number that it holds, however it prints. So neither of these is a violation, but each
was counted as one.

- An F64 with `x as at_most(F32(0.1))`, and the value `F64(F32(0.1))`.
- An Int with `n as at_least(1152921504606846976.0)`, which is exactly 2^60, and the value
  `1 << 60`. It shows `value >= 1152921504606847000`.

**3. An end that's finer than a Duration or a Timestamp is accepted, and a violation is missed.**
This one is minor too. With `d as at_least("1500ns")` on a Duration, the value `1us` was counted as
an ordinary number, under the heading `value >= 1500ns`. NOTES.md says that an end which the field
can't express is refused, and by rule 9 that value is otherwise a violation. The same goes for the
start of 1970 in a Timestamp with `at_least("1970-01-01T00:00:00.0000000005Z")`.

### For the owner to decide

These follow the written rules, or fall in a gap that they name, but could mislead an analyst.

1. **With `edge_digits`, one stray record can hide a field's drift.** The reference has 100 records
   of each year from 2021 to 2026, and the current batch has 600 of 2026. With two digits that
   scores 5.8863, since the exact edges are kept. Add one reference record of 1999, and the only
   edge is 2000, and it scores 0.0006 with no note. Unrounded, it scores 5.8914. Should a field keep
   more digits when rounding merges most of its bins, or should the report say that it did?
2. **A field of many small categories can't drift.** The reference has 10,000 records spread evenly
   over 200 postal codes, and every current one is "UNKNOWN". With the defaults, both batches are
   all in the other bin, and it scores zero with no note. Should the report say when most of a
   reference is pooled, or count the categories that are new?
3. **A larger reference makes the same small batch score higher.** An empty side counts as half a
   record of the larger batch. With 80 equally common categories, one random batch of 200 scored
   0.48 against 800 records, and 1.03 against a million. Nothing had drifted.
4. **Making a record optional shows as a large drift against a baseline.** Change `home: Address` to
   `Address?`, and compare the same 1,000 records, each with an address. `home` ranks first, with
   15.19 and "1000 never seen before". README.md says only that a field may become optional.
5. **A range on a U128 covers each half by itself.** With `at_most(100)`, 2^64 + 5 isn't a
   violation, since its `high` is 1 and its `low` is 5. Should it be one number, or be refused?
6. **Some constant limits in a `where` are left out of `ranges`,** though NOTES.md doesn't list
   them. These were: a limit on a Date or a Moment, `it <= 2.0 / 3.0`, `it >= Usd(5)`,
   `it is 1..=9`, and a constant such as `24h * 30`. No count is affected.

## 2027-01-07, at 07e2746, second review

The code is as it was for the review above, so its three bugs are still open. They aren't repeated.

### What I tried

All of it was done from a separate project that imports the package.

- Loading, exhaustively: all 47,982 texts for an Int from 0 to 4, with up to 10 records and 11 bins,
  written by another JSON tool. It took just the 25,167 that some reference gives.
- 100,000 random batches of times and dates through saved baselines, 200 comparisons that shared one
  baseline on several cores, and a saved text as a category. All agreed with `profile`.
- Library types as fields: F16, BF16, SortedMap, Heap, BitSet, Uuid, Addr and big.Integer. Also
  `skip`, ranges and `where` on distinct types, stand-ins, variants, collections and keys.
- About 100 range ends, most of them texts, on eight kinds of number.
- A baseline of six million keys and 1.2 GB, which saved in 10 s and loaded in 5 s. A chain 20,000
  deep took 2 s.
- A caller's own claims about `profile`, as README.md suggests, and `stet prove deps`. Both passed.

### Bugs

**1. A skipped field is saved in a baseline, if its record is a Set's member or a Map's key.**

```stet
data Person { role: Text, ssn: Text }
Person is Profiled { skip ssn }
data Deed { owners: Set<Person> }

text = Baseline.of([Deed { owners: Set.of([Person { role: "buyer", ssn: "078-05-1120" }]) }]).save()
```

The text shouldn't have the number. README.md says that a baseline "has nothing of a skipped field",
and gives `skip` as the way to keep personal data out. But the text has it, in the path
`owners[Person { role: "buyer", ssn: "078-05-1120" }]`, and so does a printed report. The skipped
field also counts as drift: a current deed that differs only in `ssn` gives two fields of 0.6931.

Rule 13's "apart from what a path spells" may be meant to allow this, and README.md does say that
members are revealed. If the owner wants it so, then it's README.md's sentence that's wrong.

**2. A baseline can give another refusal than `profile` does.** This one is minor. The field is
`m: Map<Text, List<Text>>`, declared `at_least(0)`. The reference is one record of {b: [], a: []},
and the current batch is one of {a: ["x"], b: ["x"]}, with the keys inserted in those orders.
README.md says that `compare` gives the refusal that `profile` would. But `profile` names `m[a][0]`
as unsuitable, and `compare` names `m[b][0]`.

**3. Some ends that aren't numbers are taken as zero.** This one is minor too. Each should be
refused as an unsuitable range, as `at_most("-")` is on an Int, and as `at_most((1, 2))` is.

- A `Decimal(2)` with `at_most("-")` is accepted, shows `value <= -`, and counts 5.00 as a
  violation. "+" and "-." are accepted too.
- An Int with `at_most(List<Int>())` is accepted, shows `value <= 0`, and counts 5 as a violation.

### For the owner to decide

These follow the written rules, but in each a large change scores 0.0000.

1. **A very common number shares its bin with the few below it.** Days late is -1 for "unknown" in
   20 reference records, 0 in 900, and 1 to 80 in the rest. In the current batch, all 900 zeros have
   become -1. With the defaults, the bins are `<= 0` 920/920 and `> 0` 80/80, with no note. With
   every number negated, the same change scores 5.7008. Should a number that several quantiles tie
   on get an edge below it too, as the largest value does?
2. **A field that's usually missing has all its categories pooled.** A `Text?` is set in 400 of
   10,000 records, evenly over five reasons, and in the current batch all 400 are one reason. Its
   bins are other 400/400 and missing 9600/9600, with no note. This is like question 2 above, but
   takes only five categories. Should `rare_below` go by the records that have a value?
3. **A Map's key isn't seen if it holds no value.** With `Map<Text, Moment?>`, 1,000 records of
   {email: none} against 1,000 of {sms: none} score zero in every field. The same goes for a value
   that's a record of nones. A `Map<Text, ()>` has no field for its keys at all, though README.md
   says that each key has one. Should a key have a field for whether it's there?
4. **A BitSet is binned by its 64-bit words, and not by its members,** since those are its stand-in.
   For 1,000 different sets, adding the member 0 to every one gives only "1 beyond the reference".
   A Heap has the opposite trouble: 1, 2 and 3 pushed in another order show as drift. Should these
   be profiled as a Set is, or be refused?
