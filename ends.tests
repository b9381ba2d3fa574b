// A range in a line has to be a constant. These tests put one on a column by hand, so that its ends
// can be drawn.

import ./bins { Sizes }
import ./columns { Column }
import ./normalizer { Answers }
import ./reports { profile_column }
import ./stability { Options, at_least, at_most, between }

// Checks that a range from one of `ends` to the other holds just the values between them.
fn expect_exact_range<N: Profiled + Copy + Shown + Ordered>(ends: (N, N), value: N) {
  (low, high) = if ends.0 <= ends.1 { ends } else { (ends.1, ends.0) }
  var violations = List<Int?>()
  walk.through_batches([low], [low, high, value], (trail, values) => {
    ranged = trail.expecting(between(low, high)).place
    field = allowed_in(values, ranged.expected).map(allowed => {
      column = Column.of(values, allowed, Answers())
      profile_column(ranged, column, Sizes { reference: 1, current: 3 }, Options {})
    })

    violations.push(field?.violations())
  })

  expect violations == [some(Int(value < low or value > high))]
}

test "a range holds just the numbers between its ends" (
  wholes: ((i128, i128), i128),
  lengths: ((Duration, Duration), Duration),
  moments: ((Moment, Moment), Moment),
  floats: ((F64, F64), F64),
) {
  expect_exact_range(wholes.0, wholes.1)
  expect_exact_range(lengths.0, lengths.1)
  expect_exact_range(moments.0, moments.1)
  if not floats.0.0.is_nan() and not floats.0.1.is_nan() { expect_exact_range(floats.0, floats.1) }
}

test "a range of Timestamps is exact to the nanosecond" (start: Int, ends: (i8, i8), value: i8) {
  expect_exact_range((stamp(start, ends.0), stamp(start, ends.1)), stamp(start, value))
}

fn stamp(start: Int, nanos: i8) -> time.Timestamp { time.Timestamp.from_nanos(start / 2 + nanos) }

// Each of these prints as something other than the number that it's binned by.
type Grams = distinct Int
type Dollars = Decimal(2)
type Ratio = F64 where 0.0 <= it <= 1.0
data Distance { meters: Int }
type Score { points: Int }

Grams is Shown {
  fn text(self) -> Text { "{Int(self) / 1000}" }
}

Dollars is Shown {
  fn text(self) -> Text { "${F64(self)}" }
}

Ratio is Shown {
  fn text(self) -> Text { (self * 100.0).to_fixed(0) }
}

Distance is Ordered

Distance is Shown {
  fn text(self) -> Text { "{@meters / 1000}" }
}

Score is Ordered

Score is Shown, StandIn {
  fn text(self) -> Text { "{@points} points" }
  fn stand_in(self) -> Int { @points }
  fn from_stand_in(take points: Int) -> Score? { Score { points } }
}

test "a range doesn't depend on how its ends print" (
  grams: ((Grams, Grams), Grams),
  dollars: ((Dollars, Dollars), Dollars),
  ratios: ((Ratio, Ratio), Ratio),
  distances: ((Distance, Distance), Distance),
  scores: ((Score, Score), Score),
) {
  expect_exact_range(grams.0, grams.1)
  expect_exact_range(dollars.0, dollars.1)
  expect_exact_range(ratios.0, ratios.1)
  expect_exact_range(distances.0, distances.1)
  expect_exact_range(scores.0, scores.1)
}

// Returns the key that an end is taken for in a field like `sample`, or none if it's refused.
fn key_of_end<E: Profiled, N: Profiled>(end: E, sample: N) -> i128? {
  var found = List<i128?>()
  walk.through_value(sample, (_, values) => {
    key = allowed_in(values, [at_least(end)])?.low
    expect allowed_in(values, [at_most(end)])?.high == key
    found.push(key)
  })

  found[0]
}

fn exact_quotient(dividend: i128, divisor: i128) -> i128? {
  if dividend % divisor == 0 { dividend / divisor } else { none }
}

// Writes `digits` with that many of them after the point.
fn with_places(digits: u16, places: Int) -> Text {
  padded = "{digits}".pad_start(places + 1, '0')
  "{padded[..padded.size - places]}.{padded[padded.size - places..]}"
}

test "a Duration's end is taken just if it's a whole number of microseconds" (drawn: u8) {
  digits = u16(drawn) * each<u16>(1, 125)
  (before, after, unit, rest) = each(
    ("", "ns", 1, 0),
    ("", "µs", 1000, 0),
    ("-", "ms", -1_000_000, 0),
    ("1h", "m", 60_000_000_000, 3_600_000_000_000),
    ("2 days ", " hours", 3_600_000_000_000, 172_800_000_000_000),
    ("P1DT", "S", 1_000_000_000, 86_400_000_000_000),
    ("", "y", 31_536_000_000_000_000, 0),
  )
  for places in 0..=22 {
    scale = i128.parse("1" + "0".repeat(places))
    expect key_of_end("{before}{with_places(digits, places)}{after}", 1s)
      == exact_quotient(i128(digits) * unit + rest * scale, 1000 * scale)
  }
}

test "a time's end is taken just if its field has that fraction of a second" (digits: u16) {
  for zeros in 0..=12 {
    fraction = "0".repeat(zeros) + digits.zero_pad(5)
    scale = i128(10.pow(fraction.size))
    stamp = "1970-01-01T01:00:00.{fraction}+01:00"
    expect key_of_end(stamp, time.Timestamp.from_nanos(0))
      == exact_quotient(i128(digits) * 1_000_000_000, scale)

    for moment in [stamp, "+00{stamp}"] {
      expect key_of_end(moment, Moment.epoch()) == exact_quotient(i128(digits) * 1_000_000, scale)
    }
  }
}

type Figure = Int where 0 <= it < 6

test "a decimal's end is only taken for the number that it spells" (figures: [Figure; 4]) {
  for size in 0..=4 {
    text = figures[..size].map(at => Text("+-.e09"[at..at + 1])).join("")
    if key_of_end(text, Dollars(1)) is some(key) {
      expect text.to_float() == F64(key) / 100.0 and Int.of(key) is not none
    }
  }
}

test "an end is refused if its field has no such value" {
  expect key_of_end(each("92233720368547758.08", "-92233720368547758.09"), Dollars(1)) is none
  expect key_of_end("92233720368547758.07", Dollars(1)) == Int.max_value()
  expect key_of_end("2016-12-31T23:59:60Z", Moment.epoch()) is none
  expect key_of_end("2016-12-31T23:59:60Z", time.Timestamp.from_nanos(0)) is none
}

test "a collection is never an end" (numbers: List<Int?>, set: Set<Int>, map: Map<Int, Int?>) {
  expect key_of_end(numbers, 1) is none
  expect key_of_end(set, 1) is none
  expect key_of_end(map, 1) is none
}

test "zero needs no unit, and a Duration's parts may add up to a microsecond" {
  expect key_of_end(each("0", "-0"), 1s) == 0
  expect key_of_end("0.5us500ns", 1s) == 1
}

test "a time is only read as a Moment if it's a whole number of microseconds" (nanos: Int) {
  micros: Key? = if nanos % 1000 == 0 { i128(nanos / 1000) } else { none }
  text = "{time.Timestamp.from_nanos(nanos)}"
  expect read_end(:moment, text) == micros
  expect read_saved_end(:moment, text) == micros
}
