// Compares batches with baselines that were made from records of another type.

import stability { Profiled, Report, at_least, at_most, between }
import time
import ./helpers { baseline_of, bins_of, ranges_of, ranking_of }

data Before { age: Int, fee: Int }
data After<Age> { age: Age, city: Text = "Oslo" }
data Adult { age: Int }
Adult is Profiled { age as at_least(18) }

const before = [Before { age: 20, fee: 0 }, Before { age: 30, fee: 0 }]

test "a field that was added or removed is missing on the other side" {
  report = baseline_of(before).compare([After<i32?> { age: 20 }, After<i32?> { age: 30 }])
  expect ranking_of(report)
    == ["city 2.0794 2 never seen before", "fee 2.0794 2 newly missing", "age 0.0000"]
}

data Aged { age: Int }
data Charged { age: Int, fee: Int }
Charged is Profiled { fee as at_least(0) }

test "a field that was added has its violations counted" {
  report = baseline_of([Aged { age: 20 }, Aged { age: 30 }])
    .compare([Charged { age: 20, fee: 5 }, Charged { age: 30, fee: -1 }])
  expect bins_of(report, "fee") == "other 0/1, violations 0/1, missing 2/0"
  expect ranking_of(report) == ["fee 1.3863 1 violation; 1 never seen before", "age 0.0000"]
}

test "a field of another kind, or with another range, is refused" {
  baseline = baseline_of(before)
  expect baseline.compare([After { age: 20.0 }]) fails :changed_field("age")
  expect baseline.compare([After<F64?> { age: none }]) fails :changed_field("age")
  expect baseline.compare([Adult { age: 20 }]) fails :changed_field("age")
  expect baseline_of([Adult { age: 20 }]).compare(before) fails :changed_field("age")
}

fn compare<A: Profiled + Copy, B: Profiled + Copy>(reference: A, current: B) -> Report {
  baseline_of([reference]).compare([current])
}

type Usd = Decimal(2)
type Euro = Decimal(2)
type Rate = Decimal(4)
type Units = Decimal(0)
type Plan = free | paid
data Point {}

// Calls `visit` with a baseline for each type, and a name for its kind.
fn each_kind(visit: fn(Str, stability.Baseline)) {
  visit("integer", baseline_of([1]))
  visit("integer", baseline_of([u8(1)]))
  visit("integer", baseline_of([i128(1)]))
  visit("F32", baseline_of([F32(1.0)]))
  visit("F64", baseline_of([1.0]))
  visit("no places", baseline_of([Units(1)]))
  visit("two places", baseline_of([Usd(1)]))
  visit("two places", baseline_of([Euro(1)]))
  visit("four places", baseline_of([Rate(1)]))
  visit("Duration", baseline_of([1s]))
  visit("Moment", baseline_of([Moment.epoch()]))
  visit("Timestamp", baseline_of([time.Timestamp.from_nanos(0)]))
  visit("Date", baseline_of([time.Date.from_day_number(0)]))
  visit("category", baseline_of([Text("a")]))
  visit("category", baseline_of([true]))
  visit("category", baseline_of([Plan.free]))
  visit("category", baseline_of([some(Point {})]))
}

fn expect_kind<T: Profiled + Copy>(value: T, kind: Str) {
  each_kind((kept, baseline) => {
    if kept == kind {
      expect baseline.compare([value]).fields.size == 1
    } else {
      expect baseline.compare([value]) fails :changed_field("")
    }
  })
}

test "all integers are one kind, and so are all categories, but each other number has its own" {
  expect_kind(i16(1), "integer")
  expect_kind(F32(1.0), "F32")
  expect_kind(1.0, "F64")
  expect_kind(Units(1), "no places")
  expect_kind(Usd(1), "two places")
  expect_kind(1s, "Duration")
  expect_kind(Moment.epoch(), "Moment")
  expect_kind(time.Timestamp.from_nanos(0), "Timestamp")
  expect_kind(time.Date.from_day_number(0), "Date")
  expect_kind(Text("a"), "category")
  expect_kind(Char('a'), "category")
}

data Three<T> { b: T, a: T, c: T }

test "the first changed field in the order of paths is named" {
  expect compare(
    Three { b: 1, a: 1, c: 1 },
    Three { b: true, a: true, c: true },
  ) fails :changed_field("a")
}

data Mistaken { age: F64, name: Text }
Mistaken is Profiled { name as at_least(0) }

test "an unsuitable range is given before a changed field" {
  expect compare(before[0], Mistaken { age: 1.0, name: "" }) fails :unsuitable_range("name")
}

data Free<T> { n: T }
data Percent { n: Int }
data Spelled { n: Int }
data Endless { n: F64 }
data Finite { n: F64 }
Percent is Profiled { n as between(0, 100) }
Spelled is Profiled { n as between("0", "1e2") }
Endless is Profiled { n as between(-F64.infinity(), F64.infinity()) }
Finite is Profiled { n as at_most(F64.max_value()) }

test "ranges are compared by the numbers that they allow, and today's are shown" {
  expect ranges_of(compare(Percent { n: 1 }, Spelled { n: 1 }), "n") == "0 <= value <= 1e2"
  expect ranges_of(compare(Endless { n: 1.0 }, Free { n: 1.0 }), "n") == ""
  expect compare(Endless { n: 1.0 }, Finite { n: 1.0 }) fails :changed_field("n")
}

type Digit = Int where 0 <= it <= 9
type Large = Int where it >= 100

test "a where range may change, and a field that's gone shows the ranges that it had" {
  report = compare(Free<Digit> { n: 1 }, Free<Large> { n: 100 })
  expect bins_of(report, "n") == "= 1 1/0, other 0/1"
  expect ranges_of(report, "n") == "value >= 100"
  expect ranges_of(compare(Free<Digit> { n: 1 }, true), "n") == "0 <= value <= 9"
}

test "a record may become optional" {
  report = compare(Free { n: Free { n: 1 } }, Free { n: some(Free { n: 1 }) })
  expect bins_of(report, "n") == "other 0/1, missing 1/0"
  expect bins_of(report, "n.n") == "= 1 1/1"
}

expect "{stability.Problem.changed_field("a")}"
  == "a has changed its kind or its range since the baseline was made"
