# Reviews

## 2027-01-07, at 44e22db

### What I tried

All of it was done from a separate project that imports the package.

- 165,000 pairs of batches of i128, Decimal, F32 and F64, with and without `edge_digits`, against a
  model in exact arithmetic. They had ties, halves, subnormals, NaNs and each type's limits. Edges,
  counts and scores all agreed, and each baseline loaded and gave the same report.
- The extreme times and dates, odd text as categories and keys, keys that are tuples, lists and
  variants, and generated nested and self-containing records, each also through a saved baseline.
- About 100 forms of `where`, and range ends of another kind than their field. The bugs are there.
- A million keys, categories or bins, five million tied numbers, and a chain 5,000 deep. No call
  took two seconds. README.md's two programs print what it shows.

### Bugs

**1. A saved baseline won't load, if a `where` names a constant that a float can't give exactly and
a reference record is on that limit.**

```stet
type Rate = Decimal(18)
const cap: Rate = 0.333333333333333333
data Stake { part: Rate where it <= cap }

_ = Baseline.load(Baseline.of([Stake { part: 0.1 }, Stake { part: cap }]).save())
```

It should load, by rule 11. `of` and `save` succeed with no warning, but `load` fails with "the
baseline's field part is impossible: it has a number that's outside its ranges". So the whole
baseline is lost, and that only shows later, where the reference's records may be gone. The report
also shows the wrong limit, `value <= 0.3333333333333333`, which the record is above.

The same happens with these, each with a record on the limit.

- `const top: F32 = 1.0 - 0.9` and `F32 where it <= top`. It shows `value <= 0.09999999999999998`,
  and the limit is 0.100000024. `0.3 * 3.0` fails too.
- `const floor: Usd = 12345678901234567.89` and `Usd where it >= floor`, with two decimal places.

**2. A number that's exactly on a range's end is a violation, if the end is a float and the field is
of another kind.** This one is minor. NOTES.md says that a range includes its ends, and that an end
counts as the number that it holds, however it prints. So neither of these is a violation, but each
was counted as one.

- An F64 with `x as at_most(F32(0.1))`, and the value `F64(F32(0.1))`.
- An Int with `n as at_least(1152921504606846976.0)`, which is exactly 2^60, and the value
  `1 << 60`. It shows `value >= 1152921504606847000`.

**3. An end that's finer than a Duration or a Timestamp is accepted, and a violation is missed.**
This one is minor too. With `d as at_least("1500ns")` on a Duration, the value `1us` was counted as
an ordinary number, under the heading `value >= 1500ns`. NOTES.md says that an end which the field
can't express is refused, and by rule 9 that value is otherwise a violation. The same goes for the
start of 1970 in a Timestamp with `at_least("1970-01-01T00:00:00.0000000005Z")`.

### For the owner to decide

These follow the written rules, or fall in a gap that they name, but could mislead an analyst.

1. **With `edge_digits`, one stray record can hide a field's drift.** The reference has 100 records
   of each year from 2021 to 2026, and the current batch has 600 of 2026. With two digits that
   scores 5.8863, since the exact edges are kept. Add one reference record of 1999, and the only
   edge is 2000, and it scores 0.0006 with no note. Unrounded, it scores 5.8914. Should a field keep
   more digits when rounding merges most of its bins, or should the report say that it did?
2. **A field of many small categories can't drift.** The reference has 10,000 records spread evenly
   over 200 postal codes, and every current one is "UNKNOWN". With the defaults, both batches are
   all in the other bin, and it scores zero with no note. Should the report say when most of a
   reference is pooled, or count the categories that are new?
3. **A larger reference makes the same small batch score higher.** An empty side counts as half a
   record of the larger batch. With 80 equally common categories, one random batch of 200 scored
   0.48 against 800 records, and 1.03 against a million. Nothing had drifted.
4. **Making a record optional shows as a large drift against a baseline.** Change `home: Address` to
   `Address?`, and compare the same 1,000 records, each with an address. `home` ranks first, with
   15.19 and "1000 never seen before". README.md says only that a field may become optional.
5. **A range on a U128 covers each half by itself.** With `at_most(100)`, 2^64 + 5 isn't a
   violation, since its `high` is 1 and its `low` is 5. Should it be one number, or be refused?
6. **Some constant limits in a `where` are left out of `ranges`,** though NOTES.md doesn't list
   them. These were: a limit on a Date or a Moment, `it <= 2.0 / 3.0`, `it >= Usd(5)`,
   `it is 1..=9`, and a constant such as `24h * 30`. No count is affected.
