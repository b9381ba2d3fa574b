// Checks numbers that several lines declare a range for, one inside another.

import stability { Profiled, at_least, at_most, between, profile }
import ./helpers { ranges_of }

type Small = Int where -12 <= it <= 12

// Sometimes it's the inner range that's tighter, and sometimes the outer.
data Inner { wide: Small, narrow: Small, open: Small, bare: Small }
data Middle { items: List<Inner> }
type Outer = nothing | reading(Middle?)

Inner is Profiled {
  wide as between(-10, 10)
  narrow as between(-2, 2)
  open as at_least(-4)
}

Middle is Profiled { items as at_most(6) }
Outer is Profiled { reading as between(-8, 8) }

fn holding(value: Small) -> Outer {
  :reading(Middle { items: [Inner { wide: value, narrow: value, open: value, bare: value }] })
}

test "a number outside any range that's declared around it is a violation" (values: List<Small>) {
  (name, low, high) = each(("wide", -8, 6), ("narrow", -2, 2), ("open", -4, 6), ("bare", -8, 6))
  report = profile([holding(0)], values.map(holding) + [holding(0)])
  expect report.field("reading.items[0].{name}")?.violations()
    == values.count(value => value < low or value > high)
}

test "every range that's declared around a number is reported, from the outside in" {
  report = profile([holding(0)], [holding(0)])
  expect ranges_of(report, "reading.items[0].open")
    == "-12 <= value <= 12, -8 <= value <= 8, value <= 6, value >= -4"
}

data Clashing { inner: Inner }
Clashing is Profiled { inner as at_least(3) }

test "ranges that no number could meet together are refused" {
  batch = [Clashing { inner: Inner { wide: 3, narrow: 3, open: 3, bare: 3 } }]
  expect profile(batch, batch) fails :unsuitable_range("inner.narrow")
}

data Chain { weight: Int, next: Box<Chain>? }
Chain is Profiled { next as at_most(5) }

test "a range that a type repeats at each of its levels is reported once" {
  var chain = Chain { weight: 9, next: none }
  for _ in 0..2 { chain = Chain { weight: 9, next: Box.of(chain) } }
  batch = [chain]
  report = profile(batch, batch)
  expect report.field("next.next.weight")?.ranges.size == 1
}
