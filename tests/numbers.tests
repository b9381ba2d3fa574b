// Checks that each kind of number is binned by its exact value, over all of its type's range.

import stability { Profiled, profile }
import time
import ./helpers { bins_of }

// Two different values are split at the smaller one, which prints as it does in its own type. If
// the reference has just one of them, its bin doesn't take the other.
fn expect_split<N: Profiled + Copy + Shown>(low: N, high: N) {
  report = profile([high, low], [high]) catch e { panic("{e}") }
  expect bins_of(report, "") == "to {low} 1/0, rest 1/1"

  for (constant, moved) in [(low, high), (high, low)] {
    drifted = profile([constant, constant], [moved, constant]) catch e { panic("{e}") }
    expect bins_of(drifted, "") == "= {constant} 2/1, other 0/1"
  }
}

fn expect_in_order<N: Profiled + Copy + Shown + Ordered>(a: N, b: N) {
  if a < b { expect_split(a, b) }
  if b < a { expect_split(b, a) }
}

test "signed integers keep their order" (
  tiny: (i8, i8),
  short: (i16, i16),
  medium: (i32, i32),
  usual: (Int, Int),
  wide: (i128, i128),
) {
  expect_in_order(tiny.0, tiny.1)
  expect_in_order(short.0, short.1)
  expect_in_order(medium.0, medium.1)
  expect_in_order(usual.0, usual.1)
  expect_in_order(wide.0, wide.1)
}

test "unsigned integers keep their order" (
  tiny: (u8, u8),
  short: (u16, u16),
  medium: (u32, u32),
  wide: (u64, u64),
) {
  expect_in_order(tiny.0, tiny.1)
  expect_in_order(short.0, short.1)
  expect_in_order(medium.0, medium.1)
  expect_in_order(wide.0, wide.1)
}

test "floats keep their order" (single: (F32, F32), double: (F64, F64)) {
  // Adding zero turns -0.0 into 0.0, as the package does.
  expect_in_order(single.0 + 0.0, single.1 + 0.0)
  expect_in_order(double.0 + 0.0, double.1 + 0.0)
}

type Yen = Decimal(0)
type Bitcoin = Decimal(8)

test "decimals and times keep their order" (
  yen: (Yen, Yen),
  coins: (Bitcoin, Bitcoin),
  lengths: (Duration, Duration),
  moments: (Moment, Moment),
) {
  expect_in_order(yen.0, yen.1)
  expect_in_order(coins.0, coins.1)
  expect_in_order(lengths.0, lengths.1)
  expect_in_order(moments.0, moments.1)
}

test "the ends of the widest integer are ordinary numbers" {
  expect_split(i128.min_value(), i128.min_value() + 1)
  expect_split(i128.max_value() - 1, i128.max_value())
}

test "neighboring floats are told apart" {
  expect_split(1.0, 1.0 + F64.epsilon())
  expect_split(0.0, 5e-324)
}

test "timestamps are told apart to the microsecond" {
  first = Moment.epoch() + each(-1_000_001us, 1us, 24h * 365 * 7000)
  stamps = [time.Timestamp.of(first), time.Timestamp.of(first + 1us)]
  expect bins_of(profile(stamps, stamps), "") == "to {stamps[0]} 1/1, rest 1/1"
}

type Second = Int where time.min_millis / 1000 <= it <= time.max_millis / 1000
type Nanos = Int where 0 <= it < 1_000_000_000

fn stamp(second: Second, nanos: Nanos) -> time.Timestamp {
  time.Timestamp.from_stand_in((second, nanos)) else panic("both are in range")
}

test "timestamps keep their order, even within a second" (
  seconds: (Second, Second),
  nanos: (Nanos, Nanos),
) {
  expect_in_order(stamp(seconds.0, nanos.0), stamp(each(seconds.0, seconds.1), nanos.1))
}
