import stability { Profiled, profile }
import ./helpers { ranges_of }

type Age = Int where 0 <= it <= 150
type Adult = Age where it >= 18
type Tag = Text where it.char_count() <= 8
type Tags = List<Tag> where it.size <= 3

data Member {
  age: Adult? = none,
  rate: F64 where 0.0 < it < 1.0 = 0.5,
  weight: F64 where it > 0.0 = 1.0,
  tags: Tags = ["new"],
  visits: Int = 1,
  spent: Int = 0,
} where visits > 0, spent >= visits - 1

test "the ranges in a field's type and in its record's where are reported" {
  report = profile([Member {}], [Member {}])
  expect ranges_of(report, "age") == "value >= 18, 0 <= value <= 150"
  expect ranges_of(report, "rate") == "0.0 < value < 1.0"
  expect ranges_of(report, "weight") == "value > 0.0"
  expect ranges_of(report, "visits") == "value >= 1"
  expect ranges_of(report, "spent") == ""
}

test "a list's range is on its size, and its items have their own" {
  report = profile([Member {}], [Member {}])
  expect ranges_of(report, "tags.size") == "items <= 3"
  expect ranges_of(report, "tags[0]") == "characters <= 8"
}

data Offer {
  rate: F64 where 0.0 <= it < 1.0 = 0.5,
  change: F64 where it < 0.0 = -1.0,
  code: Text where it.size <= 4 = "a",
  age: Age = 30,
  floor: Int = 1,
  ceiling: Int = 1,
}

Offer is Profiled {
  age as stability.between(18, 65)
  floor as stability.at_least(1)
  ceiling as stability.at_most(9)
}

test "each end of a range is reported as it was declared" {
  report = profile([Offer {}], [Offer {}])
  expect ranges_of(report, "rate") == "0.0 <= value < 1.0"
  expect ranges_of(report, "change") == "value < 0.0"
  expect ranges_of(report, "code") == "bytes <= 4"
  expect ranges_of(report, "floor") == "value >= 1"
  expect ranges_of(report, "ceiling") == "value <= 9"
}

test "a field has both its type's range and its line's" {
  report = profile([Offer {}], [Offer {}])
  expect ranges_of(report, "age") == "0 <= value <= 150, 18 <= value <= 65"
  expect "{try report.field("age")}".lines()[0]
    == "age  psi 0.0000  0 <= value <= 150  18 <= value <= 65"
}

type Fraction = Decimal(18)
const third: Fraction = 0.333333333333333333
const most = 9007199254740993

data Limits {
  named: Fraction where it <= third = 0,
  written: Fraction where it <= 0.333333333333333333 = 0,
  whole: Int where it <= most = 0,
}

// type_parts gives a named constant that isn't an integer by way of a float.
test "a limit is exact if it's written out or is an integer" {
  report = profile([Limits {}], [Limits {}])
  expect ranges_of(report, "named") == "value <= 0.3333333333333333"
  expect ranges_of(report, "written") == "value <= 0.333333333333333333"
  expect ranges_of(report, "whole") == "value <= 9007199254740993"
}

data Point { x: Int, y: Int }
type RightHalf = Point where it.x >= 0

// type_parts only gives a range for a condition on `it`, or on a field of the record itself.
test "a refined record is profiled, though its condition isn't a range" {
  batch: List<RightHalf> = [Point { x: 1, y: 1 }]
  report = profile(batch, batch)
  expect ranges_of(report, "x") == ""
  expect ranges_of(report, "y") == ""
}
