// Loads texts that have been cut short or changed.

import stability { Baseline, Options, Profiled, between }

data Count { n: Int }

fn four_counts() -> Text {
  Baseline.of([1, 2, 3, 4].map(n => Count { n }), Options { max_bins: 2 }).save()
}

fn edited(text: Str, before: Str, after: Str) -> Text {
  expect text.count(before) == 1
  text.replace(before, after)
}

test "a text that isn't a baseline is refused" {
  expect Baseline.load(
    each("", "\{}", "[]", "null", `{"format":"other","version":1}`)
  ) fails :malformed(_)
  expect Baseline.load(four_counts() + "x") fails :malformed(_)
  expect Baseline.load(edited(four_counts(), `"missing"`, `"extra":1,"missing"`)) fails :malformed(
    _
  )
  expect Baseline.load(`{"a":` + "[".repeat(1_000_000)) fails :malformed(_)
}

test "a text that's cut short anywhere is refused" {
  text = four_counts()
  for end in 0..text.size { expect Baseline.load(text[..end]) fails :malformed(_) }
}

test "a count that has been raised is refused" {
  expect Baseline.load(edited(four_counts(), "[2,2]", each("[3,2]", "[2,3]"))) fails :impossible(
    "n",
    "its counts don't add up",
  )
}

test "an unknown version is refused, however it's laid out" {
  expect Baseline.load(edited(four_counts(), `"version":1`, `"version":2`)) fails :unknown_version(
    2
  )
  expect Baseline.load(`{"format":"stability baseline","version":0}`) fails :unknown_version(0)
}

test "options and sizes that couldn't have been given are refused" {
  (before, after) = each(
    (`"records":4`, `"records":0`),
    (`"max_bins":2`, `"max_bins":0`),
    (`"rare_below":0.01`, `"rare_below":"NaN"`),
    (`"rare_below":0.01`, `"rare_below":0.01,"edge_digits":0`),
    (`"missing":0`, `"missing":-1`),
    (`"whole"`, `{"decimal":19}`),
  )
  expect Baseline.load(edited(four_counts(), before, after)) fails :malformed(_)
}

type Level = Int where 0 <= it <= 50
type Rate = F32 where 0.0 < it < 1.0
data Visit { age: Int, city: Text, level: Level?, rate: Rate }
Visit is Profiled { age as between(18, 120) }

const visits = [
  Visit { age: 20, city: "Oslo", level: 1, rate: 0.25 },
  Visit { age: 30, city: "Oslo", level: none, rate: 0.25 },
  Visit { age: 40, city: "Rome", level: none, rate: 0.25 },
  Visit { age: 40, city: "Rome", level: 2, rate: 0.75 },
  Visit { age: 999, city: "Bern", level: 2, rate: 0.75 },
]

fn saved_visits() -> Text { Baseline.of(visits, Options { rare_below: 0.4 }).save() }

test "a field that no reference could give is refused, with its path and the reason" {
  (before, after, path, reason) = each(
    (`"violations":1`, `"violations":9`, "age", "don't add up"),
    (`"missing":2`, `"missing":6`, "level", "don't add up"),
    (`"other":1`, `"other":0`, "city", "don't add up"),
    (`"bins":{"smallest":"1","largest":"2","edges":["1"],"counts":[1,2]},`, "", "level", "add up"),
    (`["20","30"]`, `["30","20"]`, "age", "don't rise"),
    (`["20","30"]`, `["20","20"]`, "age", "don't rise"),
    (`[1,1,2]`, `[2,0,2]`, "age", "no reference record"),
    (`[1,1,2]`, `[2,2]`, "age", "don't match"),
    (`"max_bins":10`, `"max_bins":2`, "age", "can't be quantiles"),
    (`"path":"level"`, `"path":"age"`, "age", "it's repeated"),
    (`"Rome"`, `"Oslo"`, "city", "a category is repeated"),
    (`"rare_below":0.4`, `"rare_below":0.5`, "city", "rare_below"),
    (`"largest":"40"`, `"largest":"40.5"`, "age", "isn't of its kind"),
    (`"0.75"`, `"0.7500000001"`, "rate", "isn't of its kind"),
    (`"largest":"40"`, `"largest":"121"`, "age", "outside its ranges"),
    (`"low":"18"`, `"low":"21"`, "age", "outside its ranges"),
    (`"low":"18"`, `"low":"121"`, "age", "doesn't suit"),
    (`[],"values":{"categories"`, `[{"low":"1"}],"values":{"categories"`, "city", "doesn't suit"),
    (`[{"low":"18","high":"120"}]`, "[]", "age", "allow every number"),
  )
  expect Baseline.load(edited(saved_visits(), before, after)) fails :impossible(named, why)
    and named == path
    and why.contains(reason)
}

fn rounded_visits() -> Text {
  Baseline.of(visits, Options { rare_below: 0.4, edge_digits: 1 }).save()
}

test "rounded edges are refused if there are too many, or if the text says that they're exact" {
  (before, after, path, reason) = each(
    (`"max_bins":10`, `"max_bins":2`, "age", "can't be quantiles"),
    (`"edge_digits":1,`, "", "rate", "can't be quantiles"),
  )
  expect Baseline.load(edited(rounded_visits(), before, after)) fails :impossible(named, why)
    and named == path
    and why.contains(reason)
}

expect "{stability.LoadProblem.malformed("why")}" == "the text isn't a baseline: why"
expect "{stability.LoadProblem.unknown_version(7)}" == "the baseline has the unknown version 7"

expect "{stability.LoadProblem.impossible("a", "why")}"
  == "the baseline's field a is impossible: why"

// Whatever was loaded has to give a sound report, which prints.
fn expect_sound<R: Profiled>(baseline: Baseline, current: [R]) {
  report = baseline.compare(current) catch :changed_field(_) { return }
  expect "{report}".lines().size == report.fields.size + 1
  for field in report.fields {
    expect field.bins.sum(bin => bin.reference) == report.sizes.reference
    expect field.bins.sum(bin => bin.current) == current.size
    edges = field.edges().map(edge => edge.to_float())
    expect edges.is_sorted() and Set.of(field.edges().map(edge => "{edge}")).size == edges.size
    expect "{field}".lines().size == field.bins.size + 2
  }
}

// Values at and beyond the limits of each part of the format.
const odd_values: List<Text> = [
  "0",
  "1",
  "2",
  "-1",
  "0.5",
  "1e999",
  "72057594037927936",
  "9223372036854775807",
  "null",
  "true",
  `""`,
  `"0"`,
  `"25"`,
  `"-Infinity"`,
  `"NaN"`,
  `"1e32767"`,
  `"\u001b\n"`,
  `"\ud83d"`,
  `"age"`,
  `"-170141183460469231731687303715884105728"`,
  `"9999-12-31"`,
  `"99999999999999999999s"`,
  `"whole"`,
  `"float32"`,
  `"float64"`,
  `"duration"`,
  `"moment"`,
  `"timestamp"`,
  `"date"`,
  `{"decimal":0}`,
  `{"decimal":18}`,
  `"items"`,
]

// Returns where each string, number and Bool is, apart from the names of members.
fn value_spans(text: Str) -> List<(Int, Int)> {
  var spans = List<(Int, Int)>(), start = 0
  for at, byte in text.bytes {
    if not `{}[],:`.has(byte) { continue }
    if at > start and byte != ':' { spans.push((start, at)) }
    start = at + 1
  }

  spans
}

fn expect_refused_or_sound(text: Str) {
  baseline = Baseline.load(text) catch problem {
    expect not "{problem}".is_empty()
    return
  }

  expect_sound(baseline, visits[..])
  expect_sound(baseline, [true])
  expect Baseline.load(baseline.save()).save() == baseline.save()
}

test "a text with any one value changed is refused or sound" {
  text = each(saved_visits(), rounded_visits())
  for (start, end) in value_spans(text) {
    for value in odd_values { expect_refused_or_sound(text[..start] + value + text[end..]) }
  }
}

test "a text with several values changed is refused or sound" (changes: [(u8, u8); 3]) {
  var text = each(saved_visits(), rounded_visits())
  for (place, choice) in changes {
    spans = value_spans(text)
    (start, end) = spans[place % spans.size]
    text = text[..start] + odd_values[choice % odd_values.size] + text[end..]
  }

  expect_refused_or_sound(text)
}

test "any value is refused or sound as any kind's number, or as the end of its range" {
  template = `
    {"format":"stability baseline","version":1,"records":1,"max_bins":1,"rare_below":0,"fields":[
      {"path":"n","where_ranges":[{"unit":"number","high":{"value":END}}],"line_ranges":[LINE],
        "values":{"numbers":{"kind":KIND,
          "bins":{"smallest":END,"largest":END,"edges":[],"counts":[1]},"violations":0}},
        "missing":0}]}
    `
  ranged = template.replace("LINE", each("", `{"low":END}`))
  for kind in odd_values {
    for end in odd_values {
      expect_refused_or_sound(ranged.replace("KIND", kind).replace("END", end))
    }
  }
}

test "a baseline of the most records that a batch could have is compared and printed" {
  half = 1 << 55
  text = edited(four_counts(), `"records":4`, "\"records\":{2 * half}")
  baseline = Baseline.load(edited(text, "[2,2]", each("[{half},{half}]", "[{2 * half - 1},1]")))
  expect_sound(baseline, [1, 3, 3].map(n => Count { n }))
  expect_sound(baseline, [1, 3].map(n => Count { n }))
}
