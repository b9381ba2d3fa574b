// Compares whole reports with a slow model, which is written from SPEC.md and NOTES.md and calls
// nothing of the package's.

import stability { Options, Profiled, Report, profile }
import ./helpers { baseline_of, bins_of, paths, profile_both_ways }

// There are few values, so that ties and repeats are common.
type Small = Int where -2 <= it <= 9
type Amount = Int where -300 <= it <= 1200
type Word = a | b | c | d
type Few<T> = List<T> where it.size <= 3
type Rows = List<Row> where 1 <= it.size <= 40
type MaxBins = Int where 1 <= it <= 12
type Digits = Int where 1 <= it <= 4
type Percent = Int where 0 <= it <= 100

type Choice = plain | single(Small) | pair(left: Small, right: Bool)

data Inner { word: Word, marks: Few<Small> }

// It has a field for each way that a type is taken apart.
data Row {
  score: Small?,
  amount: Amount?,
  inner: Inner?,
  text: Text?,
  axes: [Small; 3],
  tuple: (Small, Word),
  choice: Choice,
  counts: Map<Word, Small?>,
  members: Set<Word>,
  span: Box<(Small, Small)?>?,
  corners: Few<[Small; 1]?>,
}

Row is Profiled { score as stability.between(0, 7) }

data Settings { max_bins: MaxBins, rare_percent: Percent, edge_digits: Digits? }

type Cell = number(Int?) | name(Text?)

// Texts fall into few categories, and one in four has none.
fn normalized(raw: Str) -> Text? {
  if raw.size % 4 == 3 { none } else { "kind {raw.size % 4}" }
}

// A record's value for each of its fields, written out by hand.
fn cells(row: Row) -> Map<Text, Cell> {
  var found = Map<Text, Cell>()
  found["score"] = :number(row.score)
  found["amount"] = :number(row.amount)
  found["inner"] = presence(row.inner is not none)
  found["inner.word"] = :name(row.inner.map(inner => Text(inner.word.name)))
  found["inner.marks.size"] = :number(row.inner?.marks.size)
  if row.inner is some(inner) {
    for at, mark in inner.marks { found["inner.marks[{at}]"] = :number(mark) }
  }

  found["text"] = :name(if row.text is some(raw) { normalized(raw) } else { none })
  for at, axis in row.axes { found["axes[{at}]"] = :number(axis) }
  found["tuple.0"] = :number(row.tuple.0)
  found["tuple.1"] = :name(Text(row.tuple.1.name))

  found["choice.single"] = :number(none)
  found["choice.pair.left"] = :number(none)
  found["choice.pair.right"] = :name(none)
  match row.choice {
    :plain => found["choice"] = :name("plain")
    :single(value) => {
      found["choice"] = :name("single")
      found["choice.single"] = :number(value)
    }
    :pair(left, right) => {
      found["choice"] = :name("pair")
      found["choice.pair.left"] = :number(left)
      found["choice.pair.right"] = :name("{right}")
    }
  }

  found["counts.size"] = :number(row.counts.size)
  for word, count in row.counts { found["counts[{word.name}]"] = :number(count) }
  found["members.size"] = :number(row.members.size)
  for word in row.members { found["members[{word.name}]"] = :name("present") }

  span: (Small, Small)? = if row.span is some(boxed) { boxed.value } else { none }
  found["span"] = presence(span is not none)
  found["span.0"] = :number(span.map(ends => ends.0))
  found["span.1"] = :number(span.map(ends => ends.1))

  found["corners.size"] = :number(row.corners.size)
  for at, corner in row.corners {
    found["corners[{at}]"] = presence(corner is not none)
    found["corners[{at}][0]"] = :number(corner.map(array => array[0]))
  }

  found
}

fn presence(is_there: Bool) -> Cell {
  :name(if is_there { "present" } else { none })
}

fn numbers_at(batch: [Map<Text, Cell>], path: Str) -> List<Int?> {
  batch.map(row => if row.get(path) is some(:number(value)) { value } else { none })
}

fn names_at(batch: [Map<Text, Cell>], path: Str) -> List<Text?> {
  batch.map(row => if row.get(path) is some(:name(value)) { value } else { none })
}

fn exact_edges(reference: [Int], max_bins: Int) -> List<Int> {
  largest = reference.max() else return []
  var found = List<Int>(), quantiles = List<Int>()
  for step in 1..max_bins {
    is_enough =
      reference.filter(x => reference.count(y => y <= x) * max_bins >= step * reference.size)
    quantile = is_enough.min() else panic("the largest value always is")
    edge = if quantile < largest {
      some(quantile)
    } else {
      reference.filter(x => x < largest).max()
    }

    if edge is some(value) { found.push_unique(value) }
    if quantiles.has(quantile) and reference.filter(x => x < quantile).max() is some(lower) {
      found.push_unique(lower)
    }

    quantiles.push(quantile)
  }

  found.sorted()
}

// Steps outward until it meets a number with few enough digits, trying away from zero first.
fn round(number: Int, digits: Int) -> Int {
  var distance = 0
  loop {
    for near in [number + number.sign() * distance, number - number.sign() * distance] {
      if "{near.abs()}".trim_end_chars("0").size <= digits { return near }
    }

    distance += 1
  }
}

fn edges(reference: [Int], settings: Settings) -> List<Int> {
  exact = exact_edges(reference, settings.max_bins)
  digits = settings.edge_digits else return exact
  var found = List<Int>()
  for at, edge in exact {
    below = middle(reference.filter(x => exact.count(other => other < x) == at))
    above = middle(reference.filter(x => exact.count(other => other < x) == at + 1))
    var enough = digits
    while not (below <= round(edge, enough) < above) { enough += 1 }
    found.push(round(edge, enough))
  }

  found
}

fn middle(bin: [Int]) -> Int {
  bin.filter(x => 2 * bin.count(y => y <= x) >= bin.size).min() else panic("no bin is empty")
}

// Each function below gives the name of the one bin that a value belongs in.

fn number_bin(value: Int?, reference: [Int?], range: (Int, Int), settings: Settings) -> Text {
  number = value else return "missing"
  if number < range.0 or number > range.1 { return "violations" }
  valid = reference.filter_map(x => x).filter(x => range.0 <= x <= range.1)
  if Set.of(valid).size <= 1 {
    return if valid.has(number) { "= {number}" } else { "other" }
  }

  if edges(valid, settings).filter(edge => number <= edge).min() is some(edge) {
    "to {edge}"
  } else {
    "rest"
  }
}

fn category_bin(value: Text?, reference: [Text?], rare_percent: Int) -> Text {
  name = value else return "missing"
  count = reference.count(other => other == name)
  if count == 0 or count * 100 < rare_percent * reference.size { "other" } else { "'{name}'" }
}

// Checks a field, given the bin of each record of each batch.
fn expect_field(report: Report, path: Str, reference: [Text], current: [Text]) {
  var expected = List<Text>(), psi = 0.0
  half_record = 0.5 / F64(max(reference.size, current.size))
  for name in Set.of(reference + current) {
    before = reference.count(bin => bin == name)
    after = current.count(bin => bin == name)
    expected.push("{name} {before}/{after}")

    share_before = max(F64(before) / F64(reference.size), half_record)
    share_after = max(F64(after) / F64(current.size), half_record)
    psi += (share_after - share_before) * (share_after.ln() - share_before.ln())
  }

  found = bins_of(report, path).split_text(", ").map(bin => Text(bin))
  expect found.sorted() == expected.sorted()

  field = report.field(path) else panic("its bins were just found")
  expect (field.psi - psi).abs() < 1e-9
  expect field.violations() == current.count(bin => bin == "violations")

  places = field.bins.map(bin => place_in_order(bin))
  expect places == places.sorted()
}

// Numbers go from low to high, and categories from common to rare. The catch-alls come after them.
fn place_in_order(bin: stability.Bin) -> (Int, Int, Text) {
  match bin.kind {
    :numbers(_, some(up_to)) => (0, "{up_to}".to_int() else panic("it's whole"), "")
    :numbers(_, none) | :constant(_) => (1, 0, "")
    :category(name) => (2, -bin.reference, name)
    :other => (3, 0, "")
    :violations => (4, 0, "")
    :missing => (5, 0, "")
  }
}

fn expect_numbers(
  report: Report,
  path: Str,
  reference: [Int?],
  current: [Int?],
  settings: Settings,
) {
  range = if path == "score" { (0, 7) } else { (Int.min_value(), Int.max_value()) }
  expect_field(
    report,
    path,
    reference.map(value => number_bin(value, reference, range, settings)),
    current.map(value => number_bin(value, reference, range, settings)),
  )

  field = report.field(path) else panic("its bins were just found")
  before = reference.filter_map(x => x).filter(x => range.0 <= x <= range.1)
  after = current.filter_map(x => x).filter(x => range.0 <= x <= range.1)
  expect field.edges().map(edge => "{edge}") == edges(before, settings).map(edge => "{edge}")
  expect field.beyond_reference == after.count(
    x => not before.is_empty() and (before.all(y => x < y) or before.all(y => x > y))
  )
}

fn expect_names(
  report: Report,
  path: Str,
  reference: [Text?],
  current: [Text?],
  rare_percent: Int,
) {
  expect_field(
    report,
    path,
    reference.map(value => category_bin(value, reference, rare_percent)),
    current.map(value => category_bin(value, reference, rare_percent)),
  )
  expect report.field(path)?.beyond_reference == 0
}

fn expect_agreement(reference: [Row], current: [Row], settings: Settings) {
  options = Options {
    max_bins: settings.max_bins,
    rare_below: F64(settings.rare_percent) / 100.0,
    edge_digits: settings.edge_digits,
  }

  report = profile_both_ways(reference, current, options, (_, raw) => normalized(raw))

  before = reference.map(cells)
  after = current.map(cells)

  var is_numeric = Map<Text, Bool>()
  for row in before + after {
    for path, cell in row { is_numeric[path] = cell is :number(_) }
  }

  expect paths(report) == is_numeric.keys().sorted()
  for path, has_numbers in is_numeric {
    if has_numbers {
      expect_numbers(report, path, numbers_at(before, path), numbers_at(after, path), settings)
    } else {
      expect_names(
        report,
        path,
        names_at(before, path),
        names_at(after, path),
        settings.rare_percent,
      )
    }
  }

  expect report.fields.map(field => (-field.psi, field.path)).is_sorted()
}

test "a report agrees with the model" (reference: Rows, current: Rows, settings: Settings) {
  expect_agreement(reference, current, settings)
}

type Amounts = List<Amount> where 1 <= it.size <= 12

// Few records have few edges, so that an edge often needs more digits.
test "rounded edges agree with the model" (
  reference: Amounts,
  current: Amounts,
  max_bins: MaxBins,
) {
  settings = Settings { max_bins, rare_percent: 0, edge_digits: each(1, 2) }
  options = Options { max_bins, edge_digits: settings.edge_digits }
  report = profile_both_ways(reference, current, options)
  expect_numbers(
    report,
    "",
    reference.map(x => some(Int(x))),
    current.map(x => some(Int(x))),
    settings,
  )
}

data Owner { row: Row, spare: Row?, more: List<Row> }
data Borrower { row: read Row, spare: read Row?, more: List<read Row> }

fn owner(row: Row) -> Owner { Owner { row, spare: row, more: [row] } }
fn borrower(row: Row) -> Borrower { Borrower { row, spare: row, more: [row] } }

test "borrowed values give the same report as owned ones" (reference: Rows, current: Rows) {
  expect profile(reference.map(borrower), current.map(borrower))
    == profile(reference.map(owner), current.map(owner))
}

// The tests below use any values at all, and don't look at how they're binned.

type Shape = dot | line(F32) | named(name: Text, tags: Set<u8>)
data Wild { a: i128, b: F64?, c: List<(u64, Text)>, d: Shape, e: Map<Char, Moment>, f: Duration }
type Wilds = List<Wild> where it.size >= 1

test "the same records score zero, in any order and any number of times" (
  batch: Wilds,
  options: Options,
) {
  report = profile(batch, each(copy batch, batch.reversed(), batch + batch + batch), options)
  expect report.fields.all(field => field.psi == 0.0 and field.beyond_reference == 0)
}

test "the order of the records doesn't matter" (reference: Wilds, current: Wilds) {
  expect profile(reference, current) == profile(reference.reversed(), current.reversed())
}

test "a baseline gives the report that its reference would" (
  reference: Wilds,
  current: Wilds,
  options: Options,
) {
  report = profile_both_ways(reference, current, options)
  expect stability.Baseline.of(reference, options).compare(current) == report
}

test "the order of the records doesn't show in a saved baseline" (batch: Wilds, options: Options) {
  expect baseline_of(batch, options).save() == baseline_of(batch.reversed(), options).save()
}

test "every report is sound, and prints" (reference: Wilds, current: Wilds, options: Options) {
  report = profile(reference, current, options)
  expect Set.of(paths(report)).size == report.fields.size
  expect "{report}".lines().size == report.fields.size + 1
  for field in report.fields {
    expect field.psi.is_finite() and field.psi >= 0.0
    expect field.bins.sum(bin => bin.reference) == reference.size
    expect field.bins.sum(bin => bin.current) == current.size
    expect field.edges().map(edge => edge.to_float()).is_sorted()
    expect "{field}".lines().size == field.bins.size + 2

    // A bin whose share has changed is never passed over.
    has_moved = field.bins.any(bin => bin.reference * current.size != bin.current * reference.size)
    expect (field.psi > 0.0) == has_moved
  }
}
