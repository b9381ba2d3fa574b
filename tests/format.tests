// Checks what a saved baseline's text holds, and what it doesn't.

import stability { Baseline, Options, Profiled, between }
import time

type Usd = Decimal(2)
type Rate = F32 where 0.0 <= it < 1.0

data Sale { age: Int?, city: Text, price: Usd, rate: Rate }
Sale is Profiled { age as between(18, 120) }

const sales = [
  Sale { age: 30, city: "Oslo", price: 5, rate: 0.1 },
  Sale { age: 20, city: "Oslo", price: 5, rate: 0.1 },
  Sale { age: 999, city: "Oslo", price: 5, rate: 0.1 },
  Sale { age: none, city: "Rome", price: 5, rate: 0.1 },
]

// Callers have stored texts like this one, so a change to it needs a new version.
const version_1 = `
  {"format":"stability baseline","version":1,"records":4,"max_bins":2,"rare_below":0.5,"fields":[
    {"path":"age","where_ranges":[],"line_ranges":[{"low":"18","high":"120"}],
      "values":{"numbers":{"kind":"whole",
        "bins":{"smallest":"20","largest":"30","edges":["20"],"counts":[1,1]},"violations":1}},
      "missing":1},
    {"path":"city","where_ranges":[],"line_ranges":[],
      "values":{"categories":{"common":[{"name":"Oslo","count":3}],"other":1}},
      "missing":0},
    {"path":"price","where_ranges":[],"line_ranges":[],
      "values":{"numbers":{"kind":{"decimal":2},
        "bins":{"smallest":"5.00","largest":"5.00","edges":[],"counts":[4]},"violations":0}},
      "missing":0},
    {"path":"rate","where_ranges":[{"unit":"number",
        "low":{"value":"0.0","is_open":false},"high":{"value":"1.0","is_open":true}}],
      "line_ranges":[],
      "values":{"numbers":{"kind":"float32",
        "bins":{"smallest":"0.1","largest":"0.1","edges":[],"counts":[4]},"violations":0}},
      "missing":0}]}
  `

test "the text has the format that README.md describes" {
  expect Baseline.of(sales, Options { max_bins: 2, rare_below: 0.5 }).save()
    == version_1.lines().map(line => line.trim()).join("")
}

test "a text of version 1 loads, however it's spaced" {
  expect Baseline.load(version_1).compare(sales[1..])
    == stability.profile(sales, sales[1..], Options { max_bins: 2, rare_below: 0.5 })
}

data Signup { country: Text, referrer: Text }

test "a text loads with its fields and members in any order, and saves in the usual one" {
  reversed = `
    {"fields":[
      {"missing":0,"values":{"categories":{"other":0,"common":[{"count":2,"name":"Ad"}]}},
        "line_ranges":[],"where_ranges":[],"path":"referrer"},
      {"missing":0,"values":{"categories":{"other":0,"common":[{"count":2,"name":"NO"}]}},
        "line_ranges":[],"where_ranges":[],"path":"country"}],
      "rare_below":0.01,"max_bins":10,"records":2,"version":1,"format":"stability baseline"}
    `
  signups = [Signup { country: "no", referrer: "Ad" }, Signup { country: "NO", referrer: "Ad" }]
  original = Baseline.of(signups, normalize: upper_country)
  expect Baseline.load(reversed).save() == original.save()
}

fn upper_country(path: Str, raw: Str) -> Text? {
  if path == "country" { raw.upper_ascii() } else { raw }
}

data Customer { secret: Text, email: Text, city: Text, n: Int }
Customer is Profiled { skip secret }

test "the text has nothing of a skipped field or a rare category, or of the records' order" {
  customers =
    List.filled_by(1000, i => Customer { secret: "hidden", email: "user{i}", city: "Oslo", n: i })
  text = Baseline.of(customers).save()
  expect text.contains("Oslo")
  expect not text.contains(each("hidden", "secret", "user"))
  expect Baseline.of(customers.reversed()).save() == text
}

data Moments { day: time.Date, at: Moment, stamp: time.Timestamp, wait: Duration, far: F64 }

test "each kind of number is written as a report prints it" {
  text = Baseline.of([
    Moments {
      day: time.Date.from_day_number(1),
      at: Moment.epoch() + 1us,
      stamp: time.Timestamp.from_nanos(1),
      wait: 90m,
      far: -1e21,
    },
  ]).save()

  (kind, number) = each(
    ("date", "1970-01-02"),
    ("moment", "1970-01-01T00:00:00.000001Z"),
    ("timestamp", "1970-01-01T00:00:00.000000001Z"),
    ("duration", "5400s"),
    ("float64", "-1e+21"),
  )
  expect text.contains(`"kind":"` + kind + `","bins":{"smallest":"` + number + `",`)
}
