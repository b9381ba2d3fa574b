// Rounds a field's edges to a count of significant digits.

import ./intervals { is_between, is_rising, leaves_no_bin_empty }
import ./number { Key, Number, Scale }
import ./parsing

pub type DigitCount = Int where it >= 1

// How the edges of one field are rounded.
pub type Rounding { scale: Scale, digits: DigitCount }

// Returns none if the edges stay as they are. A time's digits aren't those of its key.
pub fn Rounding.of(scale: Scale, digits: DigitCount?) -> Rounding? {
  match scale {
    :whole | :decimal(_) | :float32 | :float64 => Rounding { scale, digits: try digits }
    :duration | :moment | :timestamp | :date => none
  }
}

// Each bin keeps its middle number, so rounding can't empty one.
pub fn round_edges(take exact: List<Key>, sorted: [Key], rounding: Rounding?) -> List<Key> {
  proved require not sorted.is_empty() and sorted.is_sorted() and is_rising(exact)
  proved require every edge in exact { sorted.has(edge) and edge < sorted[sorted.size - 1] }

  claim if rounding is none { result == old exact }
  claim result.size == (old exact).size
  claim is_rising(result) and leaves_no_bin_empty(result, sorted)

  asked = rounding else return exact
  middles = List.filled_by(exact.size + 1, at => middle_of_bin(exact, at, sorted))
  rounded =
    List.filled_by(exact.size, at => asked.apply_within(exact[at], middles[at], middles[at + 1]))

  // This is why the edges still rise, and no bin is empty.
  proof each_bin_has_its_middle(rounded, middles, sorted)
  rounded
}

proof fn each_bin_has_its_middle(edges: [Key], middles: [Key], sorted: [Key]) {
  require middles.size == edges.size + 1, is_rising(middles)
  require every middle in middles { sorted.has(middle) }
  require every at, edge in edges { middles[at] <= edge < middles[at + 1] }

  claim is_rising(edges) and leaves_no_bin_empty(edges, sorted)

  // These are the numbers that the bins are sure to have.
  prove every at in 0..edges.size {
    is_between(edges, at, middles[at]) and sorted.has(middles[at]) and sorted.has(middles[at + 1])
  }
}

// Returns the median of the numbers in one of the edges' intervals, or the lower of the middle two.
fn middle_of_bin(edges: [Key], at: Int, sorted: [Key]) -> Key {
  proved require sorted.is_sorted() and any key in sorted { is_between(edges, at, key) }

  claim sorted.has(result) and is_between(edges, at, result)

  start = if at > 0 { sorted.partition_point(key => key <= edges[at - 1]) } else { 0 }
  end = if at < edges.size { sorted.partition_point(key => key <= edges[at]) } else { sorted.size }
  sorted[(start + end - 1) / 2]
}

// Rounds with as few more digits as it takes to be at least `low` and under `high`.
fn Rounding.apply_within(self, key: Key, low: Key, high: Key) -> Key {
  claim if low <= key < high { low <= result < high }

  for digits in @digits..powers_of_ten.size {
    finer = Rounding { scale: @scale, digits }
    if finer.apply(key) is some(rounded) and low <= rounded < high { return rounded }
  }

  // No number has more digits than that, so there's nothing left to round.
  key
}

// Returns none if the rounded number is beyond every key.
fn Rounding.apply(self, key: Key) -> Key? {
  // A decimal's key has the same digits as it does.
  if @scale is not :float32 | :float64 { return round_whole(key, @digits) }

  // This starts from the printed digits, so 2.675 is a half, though its float is a little less.
  value = Number { scale: @scale, key }.to_float()
  printed = if @scale is :float32 { F32(value).shortest_f64() } else { value }
  (significand, exponent) = printed.decimal_digits() else return key
  rounded = try round_whole(significand, @digits)

  // A number that's too large to read as a float is nearest to the largest one.
  largest = if @scale is :float32 { F64(F32.max_value()) } else { F64.max_value() }
  parsing.loosely(@scale, "{rounded}e{exponent}") else number.float_key(largest.copysign(value))
}

// Goes to the nearest, and takes a half away from zero. Returns none if that doesn't fit.
fn round_whole(whole: i128, digits: DigitCount) -> i128? {
  size = powers_of_ten.count(power => whole / power != 0)
  if size <= digits { return whole }
  unit = powers_of_ten[size - digits]
  (try whole.div_round(unit, :half_up)).checked_mul(unit)
}

// Each one that an i128 can hold.
const powers_of_ten: List<i128> = list_powers()

fn list_powers() -> List<i128> {
  var powers: List<i128> = [1]
  while powers[powers.size - 1].checked_mul(10) is some(next) { powers.push(next) }
  powers
}
