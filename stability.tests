// A range in a line has to be a constant. These tests put one on a column by hand, so that its ends
// can be drawn.

import time

// Checks that a range from one of `ends` to the other holds just the values between them.
fn expect_exact_range<N: Profiled + Copy + Shown + Ordered>(ends: (N, N), value: N) {
  (low, high) = if ends.0 <= ends.1 { ends } else { (ends.1, ends.0) }
  var violations = List<Int?>()
  columns.each_column([low], [low, high, value], (place, values) => {
    ranged = place.expecting(between(low, high))
    field =
      profile_column(ranged, values, Sizes { reference: 1, current: 3 }, Options {}, as_written)
    violations.push(field?.violations())
  })

  expect violations == [some(Int(value < low or value > high))]
}

test "a range holds just the numbers between its ends" (
  wholes: ((i128, i128), i128),
  lengths: ((Duration, Duration), Duration),
  moments: ((Moment, Moment), Moment),
  floats: ((F64, F64), F64),
) {
  expect_exact_range(wholes.0, wholes.1)
  expect_exact_range(lengths.0, lengths.1)
  expect_exact_range(moments.0, moments.1)
  if not floats.0.0.is_nan() and not floats.0.1.is_nan() { expect_exact_range(floats.0, floats.1) }
}

test "a range of Timestamps is exact to the nanosecond" (start: Int, ends: (i8, i8), value: i8) {
  expect_exact_range((stamp(start, ends.0), stamp(start, ends.1)), stamp(start, value))
}

fn stamp(start: Int, nanos: i8) -> time.Timestamp { time.Timestamp.from_nanos(start / 2 + nanos) }

// Each of these prints as something other than the number that it's binned by.
type Grams = distinct Int
type Dollars = Decimal(2)
type Ratio = F64 where 0.0 <= it <= 1.0
data Distance { meters: Int }
type Score { points: Int }

Grams is Shown {
  fn text(self) -> Text { "{Int(self) / 1000}" }
}

Dollars is Shown {
  fn text(self) -> Text { "${F64(self)}" }
}

Ratio is Shown {
  fn text(self) -> Text { (self * 100.0).to_fixed(0) }
}

Distance is Ordered

Distance is Shown {
  fn text(self) -> Text { "{@meters / 1000}" }
}

Score is Ordered

Score is Shown, StandIn {
  fn text(self) -> Text { "{@points} points" }
  fn stand_in(self) -> Int { @points }
  fn from_stand_in(take points: Int) -> Score? { Score { points } }
}

test "a range doesn't depend on how its ends print" (
  grams: ((Grams, Grams), Grams),
  dollars: ((Dollars, Dollars), Dollars),
  ratios: ((Ratio, Ratio), Ratio),
  distances: ((Distance, Distance), Distance),
  scores: ((Score, Score), Score),
) {
  expect_exact_range(grams.0, grams.1)
  expect_exact_range(dollars.0, dollars.1)
  expect_exact_range(ratios.0, ratios.1)
  expect_exact_range(distances.0, distances.1)
  expect_exact_range(scores.0, scores.1)
}
