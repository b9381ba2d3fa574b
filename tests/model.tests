// Compares whole reports with a slow model, which is written from SPEC.md and NOTES.md and calls
// nothing of the package's.

import stability { Options, Profiled, Report, profile }
import ./helpers { bins_of, paths }

// There are few values, so that ties and repeats are common.
type Small = Int where -2 <= it <= 9
type Word = a | b | c | d
type Few<T> = List<T> where it.size <= 3
type Rows = List<Row> where 1 <= it.size <= 40
type MaxBins = Int where 1 <= it <= 12
type Percent = Int where 0 <= it <= 100

data Inner { word: Word, marks: Few<Small> }
data Row { score: Small?, inner: Inner? }
Row is Profiled { score as stability.between(0, 7) }

data Settings { max_bins: MaxBins, rare_percent: Percent }

// Each function below gives the name of the one bin that a value belongs in.

fn edges(reference: [Int], max_bins: Int) -> List<Int> {
  largest = reference.max() else return []
  var found = List<Int>()
  for step in 1..max_bins {
    is_enough =
      reference.filter(x => reference.count(y => y <= x) * max_bins >= step * reference.size)
    quantile = is_enough.min() else panic("the largest value always is")
    edge = if quantile < largest {
      some(quantile)
    } else {
      reference.filter(x => x < largest).max()
    }

    if edge is some(value) { found.push_unique(value) }
  }

  found
}

fn number_bin(value: Int?, reference: [Int?], range: (Int, Int), max_bins: Int) -> Text {
  number = value else return "missing"
  if number < range.0 or number > range.1 { return "violations" }
  valid = reference.filter_map(x => x).filter(x => range.0 <= x <= range.1)
  if valid.is_empty() { return "other" }
  if edges(valid, max_bins).filter(edge => number <= edge).min() is some(edge) {
    "to {edge}"
  } else {
    "rest"
  }
}

fn category_bin(value: Word?, reference: [Word?], rare_percent: Int) -> Text {
  word = value else return "missing"
  count = reference.count(other => other == word)
  if count == 0 or count * 100 < rare_percent * reference.size { "other" } else { "'{word.name}'" }
}

// Checks a field, given the bin of each record of each batch.
fn expect_field(report: Report, path: Str, reference: [Text], current: [Text]) {
  var expected = List<Text>(), psi = 0.0
  half_record = 0.5 / F64(max(reference.size, current.size))
  for name in Set.of(reference + current) {
    before = reference.count(bin => bin == name)
    after = current.count(bin => bin == name)
    expected.push("{name} {before}/{after}")

    share_before = max(F64(before) / F64(reference.size), half_record)
    share_after = max(F64(after) / F64(current.size), half_record)
    psi += (share_after - share_before) * (share_after.ln() - share_before.ln())
  }

  found = bins_of(report, path).split_text(", ").map(bin => Text(bin))
  expect found.sorted() == expected.sorted()
  expect report.field(path) is some(field) and (field.psi - psi).abs() < 1e-9
}

fn expect_agreement(reference: [Row], current: [Row], settings: Settings) {
  options = Options { max_bins: settings.max_bins, rare_below: F64(settings.rare_percent) / 100.0 }
  report = profile(reference, current, options)

  words = reference.map(row => row.inner?.word)
  expect_field(
    report,
    "inner.word",
    reference.map(row => category_bin(row.inner?.word, words, settings.rare_percent)),
    current.map(row => category_bin(row.inner?.word, words, settings.rare_percent)),
  )

  var numeric: List<Text> = ["score", "inner.marks.size"]
  for at in 0..3 {
    path = "inner.marks[{at}]"
    if (reference + current).any(row => number_at(row, path) is not none) { numeric.push(path) }
  }

  for path in numeric {
    range = if path == "score" { (0, 7) } else { (Int.min_value(), Int.max_value()) }
    numbers = reference.map(row => number_at(row, path))
    expect_field(
      report,
      path,
      reference.map(row => number_bin(number_at(row, path), numbers, range, settings.max_bins)),
      current.map(row => number_bin(number_at(row, path), numbers, range, settings.max_bins)),
    )
  }

  expect paths(report) == (numeric + ["inner.word"]).sorted()
  expect report.fields.map(field => -field.psi).is_sorted()
}

fn number_at(row: Row, path: Str) -> Int? {
  if path == "score" { return row.score }
  marks = (try row.inner).marks
  match path {
    "inner.marks.size" => marks.size
    "inner.marks[0]" => marks.get(0)
    "inner.marks[1]" => marks.get(1)
    else => marks.get(2)
  }
}

test "a report agrees with the model" (reference: Rows, current: Rows, settings: Settings) {
  expect_agreement(reference, current, settings)
}

// The tests below use any values at all, and don't look at how they're binned.

type Shape = dot | line(F32) | named(name: Text, tags: Set<u8>)
data Wild { a: i128, b: F64?, c: List<(u64, Text)>, d: Shape, e: Map<Char, Moment>, f: Duration }
type Wilds = List<Wild> where it.size >= 1

test "the same records score zero, in any order and any number of times" (
  batch: Wilds,
  options: Options,
) {
  report = profile(batch, each(copy batch, batch.reversed(), batch + batch + batch), options)
  expect report.fields.all(field => field.psi == 0.0 and field.beyond_reference == 0)
}

test "the order of the records doesn't matter" (reference: Wilds, current: Wilds) {
  expect profile(reference, current) == profile(reference.reversed(), current.reversed())
}

test "every report is sound, and prints" (reference: Wilds, current: Wilds, options: Options) {
  report = profile(reference, current, options)
  expect Set.of(paths(report)).size == report.fields.size
  expect "{report}".lines().size == report.fields.size + 1
  for field in report.fields {
    expect field.psi.is_finite() and field.psi >= 0.0
    expect field.bins.sum(bin => bin.reference) == reference.size
    expect field.bins.sum(bin => bin.current) == current.size
    expect field.edges().map(edge => edge.to_float()).is_sorted()
    expect "{field}".lines().size == field.bins.size + 2

    // A bin whose share has changed is never passed over.
    has_moved = field.bins.any(bin => bin.reference * current.size != bin.current * reference.size)
    expect (field.psi > 0.0) == has_moved
  }
}
