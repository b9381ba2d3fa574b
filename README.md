# stability

A Stet package that says which inputs shifted. Give it a reference batch and a current batch of your
own record type. It bins every field, scores it by the population stability index (PSI), and ranks
the fields by drift. There's no schema to write.

Add it to a program with `stet add PATH/TO/THIS/FOLDER local/stability`.

```stet
import local/stability { Profiled }

data Address { country: Text }
data Loan { id: Int, age: Int, income: F64?, address: Address }

// This line is optional. It leaves out the id, and says which ages are plausible.
Loan is Profiled {
  skip id
  age as stability.between(18, 120)
}

fn loan(id: Int, age: Int, income: F64?, country: Str) -> Loan {
  Loan { id, age, income, address: Address { country } }
}

fn main() {
  reference = [loan(1, 25, 31e3, "NO"), loan(2, 40, 58e3, "SE"), loan(3, 40, none, "NO")]
  current = [loan(4, 22, none, "no"), loan(5, 999, none, "se"), loan(6, 51, none, "no")]

  report = stability.profile(reference, current, normalize: (_, raw) => raw.upper_ascii())
  Console.print("{report}")
  if report.field("age") is some(age) { Console.print("\n{age}") }
}
```
```
field               psi  notes
income           0.9635
age              0.3466  1 violation; 2 beyond the reference
address.country  0.0000

age  psi 0.3466  18 <= value <= 120
bin         reference         current           term
<= 25               1  33.3%        1  33.3%  0.0000
> 25                2  66.7%        1  33.3%  0.2310
violations          0   0.0%        1  33.3%  0.1155
```

By custom, under 0.1 is stable and over 0.25 is a large shift, though that takes batches of hundreds
of records or more. demo/main.stet is a larger example. Build it with
`stet build demo/main.stet -o tmp/demo`, and run `tmp/demo`.

## Using it

`profile(reference, current, options, normalize)` returns a `Report`, and the last two arguments are
optional. It fails if a batch is empty, or if a declared range doesn't suit its field.

- `report.fields` has the most drifted first. Each has its `path`, `psi`, `bins`, `ranges`,
  `edges()`, `violations()` and `beyond_reference`.
- `Options { max_bins: 10, rare_below: 0.01 }` are the defaults. A category that's in less than
  `rare_below` of the reference's records is pooled into the other bin.
- `normalize` gets a text field's path and a raw value. It returns the category, or none to count
  the value as missing.
- A record with private fields lends them with `T is Profiled { may read }`.

| A field that is | Is profiled as |
|-|-|
| An integer, float, Decimal, Duration, Moment, Timestamp or Date | Numbers, binned at the reference's quantiles |
| Text, a Char or a Bool | Categories, binned by frequency |
| Optional | What it holds, with a bin for the missing |
| A record or a tuple | `address.country`, `position.0` |
| A variant | Its case as a category, and what the cases hold, as in `channel.broker.fee` |
| A list or an array | `debts[0]`, `debts[1]` and so on, and for a list, `debts.size` |
| A Map or a Set | `marks.size`, and a field for each key, as in `marks[math]` |

A field's `ranges` has those in its type's `where`, which Stet never lets a value break. For data
that can be out of range, declare `between`, `at_least` or `at_most` in the record's line, as above.
Numbers outside that are counted in a violations bin.

## What's proved

These hold for each field, given the values that were read from the records for it.

- Its bins add up to the size of each batch.
- Its edges are strictly increasing. Each bin of numbers counts just the numbers between its edges,
  and each category's bin just that category. Violations and missing values are counted apart.
- Each bin of numbers and each category's bin holds a reference record. The other, missing and
  violations bins may hold only current records (NOTES.md says why).
- It scores zero if the two batches have the same values in the same order.

It's checked on every call that a field has no more values than its batch has records, and that it's
measured against the real batches' sizes.

The rest is only tested, partly against a slow model: reading the values, paths and ranges from a
record, putting each kind of number in order, applying the normalizer, which quantiles become edges,
which categories are rare, the index's value and that it's always finite, the ranking and the
printing.
