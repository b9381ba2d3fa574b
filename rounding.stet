// Rounds a number to a count of significant digits.

import ./number { Key, Number, Scale }

pub type DigitCount = Int where it >= 1

// How the edges of one field are rounded.
pub type Rounding { scale: Scale, digits: DigitCount }

// Returns none if the edges stay as they are. A time's digits aren't those of its key.
pub fn Rounding.of(scale: Scale, digits: DigitCount?) -> Rounding? {
  match scale {
    :whole | :decimal(_) | :float32 | :float64 => Rounding { scale, digits: try digits }
    :duration | :moment | :timestamp | :date => none
  }
}

// Rounds with as few more digits as it takes to be at least `low` and under `high`.
pub fn Rounding.apply_within(self, key: Key, low: Key, high: Key) -> Key {
  claim if low <= key < high { low <= result < high }

  for digits in @digits..powers_of_ten.size {
    finer = Rounding { scale: @scale, digits }
    if finer.apply(key) is some(rounded) and low <= rounded < high { return rounded }
  }

  // No number has more digits than that, so there's nothing left to round.
  key
}

// Returns none if the rounded number is beyond every key.
fn Rounding.apply(self, key: Key) -> Key? {
  // A decimal's key has the same digits as it does.
  if @scale is not :float32 | :float64 { return round_whole(key, @digits) }

  // This starts from the printed digits, so 2.675 is a half, though its float is a little less.
  value = Number { scale: @scale, key }.to_float()
  printed = if @scale is :float32 { F32(value).shortest_f64() } else { value }
  (significand, exponent) = printed.decimal_digits() else return key
  rounded = try round_whole(significand, @digits)

  // A number that's too large to read as a float is nearest to the largest one.
  largest = if @scale is :float32 { F64(F32.max_value()) } else { F64.max_value() }
  @scale.read("{rounded}e{exponent}") else number.float_key(largest.copysign(value))
}

// Goes to the nearest, and takes a half away from zero. Returns none if that doesn't fit.
fn round_whole(whole: i128, digits: DigitCount) -> i128? {
  size = powers_of_ten.count(power => whole / power != 0)
  if size <= digits { return whole }
  unit = powers_of_ten[size - digits]
  (try whole.div_round(unit, :half_up)).checked_mul(unit)
}

// Each one that an i128 can hold.
const powers_of_ten: List<i128> = list_powers()

fn list_powers() -> List<i128> {
  var powers: List<i128> = [1]
  while powers[powers.size - 1].checked_mul(10) is some(next) { powers.push(next) }
  powers
}
