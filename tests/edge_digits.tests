// Rounds the edges with `edge_digits`.

import stability { Baseline, BinCount, DigitCount, Options, Profiled, Report, between, profile }
import time
import ./helpers { bins_of, profile_both_ways, ranges_of, ranking_of }

fn rounded<R: Profiled>(
  reference: [R],
  current: [R],
  edge_digits: DigitCount?,
  max_bins: BinCount = 10,
) -> Report {
  profile_both_ways(reference, current, Options { max_bins, edge_digits })
}

// The bins of a batch of bare numbers that's compared with itself.
fn own_bins<N: Profiled>(batch: [N], edge_digits: DigitCount, max_bins: BinCount = 10) -> Text {
  report = rounded(batch, batch, edge_digits, max_bins)
  expect report.fields[0].psi == 0.0
  bins_of(report, "")
}

const before: List<Int> = [1234, 2345, 3456, 4567, 5678, 6789]
const after: List<Int> = [1230, 2300, 2301, 4600, 4601, 6790]

test "both batches are counted by the rounded edges" {
  report = rounded(before, after, 2, max_bins: 3)
  expect bins_of(report, "") == "to 2300 1/2, to 4600 3/2, rest 2/2"
  expect ranking_of(report) == ["0.1831 2 beyond the reference"]
  expect "{report.fields[0]}".contains(each("<= 2300 ", "(2300, 4600] ", "> 4600 "))
}

test "the edges are exact if the option is unset, or allows all of their digits" {
  report = rounded(before, after, each(none, some(1000)), max_bins: 3)
  expect bins_of(report, "") == "to 2345 2/3, to 4567 2/0, rest 2/3"
  expect report.fields[0].psi.to_fixed(4) == "0.4817"
  expect Options {}.edge_digits is none
}

test "a baseline's text has the option and the rounded edges" {
  text = Baseline.of(before, Options { max_bins: 3, edge_digits: 2 }).save()
  expect text.contains(`"version":1,"records":6,"max_bins":3,"rare_below":0.01,"edge_digits":2,`)
  expect text.contains(`"smallest":"1234","largest":"6789","edges":["2300","4600"]`)
  expect not text.contains(each("2345", "4567"))
}

test "a float's half goes away from zero, as it prints" {
  batch = [-3.5, -1.25, 0.5, 2.675, 9.0, 10.0]
  expect own_bins(batch, 2, max_bins: 3) == "to -1.3 1/1, to 2.7 3/3, rest 2/2"
  expect own_bins(batch, 3, max_bins: 3) == "to -1.25 2/2, to 2.68 2/2, rest 2/2"
}

type Usd = Decimal(2)

test "a decimal keeps its places" {
  batch: List<Usd> = [5.00, 99.96, 250.00, 300.00]
  expect own_bins(batch, 3, max_bins: 2) == "to 100.00 2/2, rest 2/2"
}

test "an F32's edge is an F32, so a record that prints as it does is on it" {
  batch: List<F32> = [0.1, 0.123456, 0.5, 0.9]
  expect own_bins(batch, 3, max_bins: 2) == "to 0.123 1/1, rest 3/3"

  on_edge: List<F32> = [0.123]
  expect bins_of(rounded(batch, on_edge, 3, max_bins: 2), "") == "to 0.123 1/1, rest 3/0"
}

test "an integer that no float holds is rounded exactly" {
  batch = [0, 9007199254740993, 9100000000000000, 9200000000000000]
  expect own_bins(batch, 15, max_bins: 2) == "to 9007199254740990 1/1, rest 3/3"
  expect own_bins(batch, 16, max_bins: 2) == "to 9007199254740993 2/2, rest 2/2"
}

test "zero, an infinity and times keep their edges" {
  expect own_bins([-F64.infinity(), 0.0, 1.0], 1) == "to -Infinity 1/1, to 0 1/1, rest 1/1"
  expect own_bins([1234s, 5678s], 1) == "to 1234s 1/1, rest 1/1"

  days = [try time.Date.of(2026, 3, 17), try time.Date.of(2026, 3, 18)]
  expect own_bins(days, 1) == "to 2026-03-17 1/1, rest 1/1"
}

test "times keep their edges even where a rounded one would fit" {
  expect own_bins([1s, 1234s, 5678s], 1) == "to 1s 1/1, to 1234s 1/1, rest 1/1"

  days = [1, 1234, 5678].map(day => time.Date.from_day_number(day))
  moments = [1s, 1234s, 5678s].map(since => Moment.epoch() + since)
  stamps = moments.map(moment => time.Timestamp.of(moment))
  expect rounded(days, days, 1) == profile(days, days)
  expect rounded(moments, moments, 1) == profile(moments, moments)
  expect rounded(stamps, stamps, 1) == profile(stamps, stamps)
}

data Reading { n: Int }
Reading is Profiled { n as between(0, 4567) }

fn readings(numbers: [Int]) -> List<Reading> { numbers.map(n => Reading { n }) }

test "a constant, a range and its violations aren't rounded" {
  report = rounded(readings([1234, 1234]), readings([1234, 4568]), 1)
  expect bins_of(report, "n") == "= 1234 2/1, violations 0/1"
  expect ranges_of(report, "n") == "0 <= value <= 4567"
}

test "an edge never rounds to a number that its field can't hold" {
  report = rounded(readings([10, 4500, 4567, 9000]), readings([4567]), 1)
  expect bins_of(report, "n") == "to 10 1/0, to 4500 1/0, rest 1/1, violations 1/0"

  bytes: List<u8> = [10, 250, 255]
  expect own_bins(bytes, 1) == "to 10 1/1, to 250 1/1, rest 1/1"

  cents = [Int.min_value(), 100, Int.max_value() - 1, Int.max_value()].map(n => Usd.units(n))
  expect own_bins(cents, 5)
    == "to -92233700000000000.00 1/1, to 1.00 1/1, to 92233720368547758.06 1/1, rest 1/1"
}

test "numbers that are too close together for the digits still show their drift" {
  report = rounded([2021, 2022, 2023, 2024], [2024, 2024, 2024, 2024], 2, max_bins: 2)
  expect bins_of(report, "") == "to 2022 2/0, rest 2/4"
}

test "one stray record doesn't hide a large drift" {
  years = [1999] + List.filled_by(600, at => 2021 + at / 100)
  latest = List.filled(600, 2026)
  field = rounded(years, latest, 2).fields[0]
  expect field.edges().map(edge => "{edge}") == ["2021", "2022", "2023", "2024", "2025"]
  expect field.psi.to_fixed(4) == "5.8914"

  halves = rounded(years, latest, 2, max_bins: 2)
  expect bins_of(halves, "") == "to 2023 301/0, rest 300/600"
  expect halves.fields[0].psi.to_fixed(4) == "3.5481"
}

fn mostly(usual: Int) -> List<Int> {
  List.filled(20, 100) + List.filled(900, usual) + List.filled_by(80, at => 187 + at)
}

test "a common number that turns into a rare lower one is drift when the edges are rounded" {
  report = rounded(mostly(186), mostly(100), 1)
  expect bins_of(report, "") == "to 100 20/920, to 200 914/14, rest 66/66"
  expect report.fields[0].psi.to_fixed(4) == "7.2067"
}

test "an edge takes no more digits if it has room, as in README.md" {
  reference = [18250.75, 23563.14, 25104.5, 27622.01, 31870.2, 44015.9]
  current = [23800.45, 27950.1, 28000.0, 28000.5, 35400.6, 39120.3]
  report = rounded(reference, current, 2, max_bins: 3)
  expect bins_of(report, "") == "to 24000 2/1, to 28000 2/2, rest 2/3"
  expect report.fields[0].psi.to_fixed(4) == "0.1831"
}

test "each edge takes the digits that it needs" {
  batch = [1234, 2345, 2351, 2362, 5678, 6789]
  expect own_bins(batch, 1, max_bins: 3) == "to 2000 1/1, to 2400 3/3, rest 2/2"
}

// Counts each bin's records again, by its edges as they print.
fn expect_counts_as_shown<N: Profiled + Owned + Copy + Ordered>(
  reference: [N],
  current: [N],
  edge_digits: DigitCount,
  parse: fn(Str) -> N,
) {
  if reference.is_empty() or current.is_empty() { return }
  field = rounded(reference, current, edge_digits).fields[0]
  for bin in field.bins {
    :numbers(above, up_to) = bin.kind else continue
    low = above.map(edge => parse("{edge}"))
    high = up_to.map(edge => parse("{edge}"))
    for (batch, count) in [(reference, bin.reference), (current, bin.current)] {
      expect count == batch.count(
        x => (low is none or (low is some(edge) and edge < x))
          and (high is none or (high is some(edge) and x <= edge))
      )
    }

    expect bin.reference >= 1 and field.bins.size >= 2
  }
}

fn parse_float(text: Str) -> F64 {
  text.to_inf_or_nan() else text.to_float() else panic("{text}")
}

type FewDigits = Int where 1 <= it <= 20

test "each bin counts just the numbers between the edges that it shows" (
  wholes: (List<i128>, List<i128>),
  cents: (List<Usd>, List<Usd>),
  singles: (List<F32>, List<F32>),
  doubles: (List<F64>, List<F64>),
  drawn: FewDigits,
) {
  digits = each(1, drawn)
  expect_counts_as_shown(wholes.0, wholes.1, digits, text => i128.parse(text) catch e {
    panic("{e}")
  })

  expect_counts_as_shown(cents.0, cents.1, digits, text => Usd.read(text) else panic("{text}"))
  expect_counts_as_shown(
    singles.0,
    singles.1,
    digits,
    text => text.to_f32() else F32(parse_float(text)),
  )
  expect_counts_as_shown(doubles.0, doubles.1, digits, parse_float)
}

// The numbers are close together, apart from a few strays.
fn expect_no_bin_lost<N: Profiled + Copy>(
  offsets: [i8],
  strays: [i32],
  max_bins: BinCount,
  convert: fn(Int) -> N,
) {
  batch =
    (offsets.map(offset => 20_000 + Int(offset)) + strays.map(stray => Int(stray))).map(convert)
  exact = rounded(batch, batch, none, max_bins).fields[0].bins
  bins = rounded(batch, batch, each(1, 2, 4), max_bins).fields[0].bins
  expect bins.size == exact.size and bins.size <= max_bins
  expect bins.all(bin => bin.reference >= 1)
}

type Offsets = List<i8> where it.size >= 1
type Strays = List<i32> where it.size <= 3

test "rounding never costs a field a bin" (offsets: Offsets, strays: Strays, max_bins: BinCount) {
  match each(0..4) {
    0 => expect_no_bin_lost(offsets, strays, max_bins, n => n)
    1 => expect_no_bin_lost(offsets, strays, max_bins, n => Usd.units(n))
    2 => expect_no_bin_lost(offsets, strays, max_bins, n => F32(n) / 7.0)
    else => expect_no_bin_lost(offsets, strays, max_bins, n => F64(n) / 7.0)
  }
}
