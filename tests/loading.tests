// Loads texts that have been cut short or changed.

import stability { Baseline, Options, Profiled, between, profile }
import ./helpers { baseline_of }

data Count { n: Int }

fn four_counts() -> Text {
  Baseline.of([1, 2, 3, 4].map(n => Count { n }), Options { max_bins: 2 }).save()
}

fn edited(text: Str, before: Str, after: Str) -> Text {
  expect text.count(before) == 1
  text.replace(before, after)
}

test "a text that isn't a baseline is refused" {
  expect Baseline.load(
    each("", "\{}", "[]", "null", `{"format":"other","version":1}`)
  ) fails :malformed(_)
  expect Baseline.load(four_counts() + "x") fails :malformed(_)
  expect Baseline.load(edited(four_counts(), `"missing"`, `"extra":1,"missing"`)) fails :malformed(
    _
  )
  expect Baseline.load(`{"a":` + "[".repeat(1_000_000)) fails :malformed(_)
}

test "a text that's cut short anywhere is refused" {
  text = four_counts()
  for end in 0..text.size { expect Baseline.load(text[..end]) fails :malformed(_) }
}

test "a count that has been raised is refused" {
  expect Baseline.load(edited(four_counts(), "[2,2]", each("[3,2]", "[2,3]"))) fails :impossible(
    "n",
    "its counts don't add up",
  )
}

test "an unknown version is refused, however it's laid out" {
  expect Baseline.load(edited(four_counts(), `"version":1`, `"version":2`)) fails :unknown_version(
    2
  )
  expect Baseline.load(`{"format":"stability baseline","version":0}`) fails :unknown_version(0)
}

test "options and sizes that couldn't have been given are refused" {
  (before, after) = each(
    (`"records":4`, `"records":0`),
    (`"max_bins":2`, `"max_bins":0`),
    (`"rare_below":0.01`, `"rare_below":"NaN"`),
    (`"missing":0`, `"missing":-1`),
    (`"whole"`, `{"decimal":19}`),
  )
  expect Baseline.load(edited(four_counts(), before, after)) fails :malformed(_)
}

type Level = Int where 0 <= it <= 50
type Rate = F32 where 0.0 < it < 1.0
data Visit { age: Int, city: Text, level: Level?, rate: Rate }
Visit is Profiled { age as between(18, 120) }

const visits = [
  Visit { age: 20, city: "Oslo", level: 1, rate: 0.25 },
  Visit { age: 30, city: "Oslo", level: none, rate: 0.25 },
  Visit { age: 40, city: "Rome", level: none, rate: 0.25 },
  Visit { age: 40, city: "Rome", level: 2, rate: 0.75 },
  Visit { age: 999, city: "Bern", level: 2, rate: 0.75 },
]

fn saved_visits() -> Text { Baseline.of(visits, Options { rare_below: 0.4 }).save() }

test "a field that no reference could give is refused, with its path and the reason" {
  (before, after, path, reason) = each(
    (`"violations":1`, `"violations":9`, "age", "don't add up"),
    (`"missing":2`, `"missing":6`, "level", "don't add up"),
    (`"other":1`, `"other":0`, "city", "don't add up"),
    (`"bins":{"smallest":"1","largest":"2","edges":["1"],"counts":[1,2]},`, "", "level", "add up"),
    (`["20","30"]`, `["30","20"]`, "age", "don't rise"),
    (`["20","30"]`, `["20","20"]`, "age", "don't rise"),
    (`[1,1,2]`, `[2,0,2]`, "age", "no reference record"),
    (`[1,1,2]`, `[2,2]`, "age", "don't match"),
    (`"max_bins":10`, `"max_bins":2`, "age", "can't be quantiles"),
    (`"path":"level"`, `"path":"age"`, "age", "it's repeated"),
    (`"Rome"`, `"Oslo"`, "city", "a category is repeated"),
    (`"rare_below":0.4`, `"rare_below":0.5`, "city", "rare_below"),
    (`"largest":"40"`, `"largest":"40.5"`, "age", "isn't of its kind"),
    (`"0.75"`, `"0.7500000001"`, "rate", "isn't of its kind"),
    (`"largest":"40"`, `"largest":"121"`, "age", "outside its ranges"),
    (`"low":"18"`, `"low":"21"`, "age", "outside its ranges"),
    (`"largest":"2"`, `"largest":"51"`, "level", "outside its ranges"),
    (`"0.75"`, `"1"`, "rate", "outside its ranges"),
    (`"value":"0.0"`, `"value":"0.25"`, "rate", "outside its ranges"),
    (`"low":"18"`, `"low":"121"`, "age", "doesn't suit"),
    (`[],"values":{"categories"`, `[{"low":"1"}],"values":{"categories"`, "city", "doesn't suit"),
    (`[{"low":"18","high":"120"}]`, "[]", "age", "allow every number"),
  )
  expect Baseline.load(edited(saved_visits(), before, after)) fails :impossible(named, why)
    and named == path
    and why.contains(reason)
}

const narrow_tenth: F32 = 0.1
const wide_end: F64 = 0.7
data Mixed { wide: F64 where it <= narrow_tenth, narrow: F32 where it < wide_end }

test "a float still loads if its where has an end of the other width" {
  batch = [Mixed { wide: narrow_tenth, narrow: 0.7 }]
  expect baseline_of(batch).compare(batch) == profile(batch, batch)
}

expect "{stability.LoadProblem.malformed("why")}" == "the text isn't a baseline: why"
expect "{stability.LoadProblem.unknown_version(7)}" == "the baseline has the unknown version 7"

expect "{stability.LoadProblem.impossible("a", "why")}"
  == "the baseline's field a is impossible: why"
