type Usd = Decimal(2)

test "floats' keys are in the order of the floats" (a: F64, b: F64) {
  expect (float_key(a) is none) == a.is_nan()
  if float_key(a) is some(first) and float_key(b) is some(second) {
    expect (first < second) == (a < b)
    expect (first == second) == (a == b)
  }
}

test "a float comes back from its key" {
  value = each(0.0, 0.1, -2.5, 5e-324, F64.max_value(), F64.infinity(), -F64.infinity())
  number = Number { scale: :float64, key: float_key(value) else panic("it isn't a NaN") }
  expect number.to_float() == value
  expect "{number}" == "{value}"
}

expect float_key(-0.0) == float_key(0.0)

test "an F32 prints without the digits that widening adds" {
  key = float_key(F64(F32(0.1))) else panic("it isn't a NaN")
  expect "{Number { scale: :float32, key }}" == "0.1"
}

test "a decimal prints as its own type does" (price: Usd) {
  expect "{Number { scale: :decimal(2), key: price.units }}" == "{price}"
}

expect decimal_text(i128.min_value(), 1) == "-17014118346046923173168730371588410572.8"
expect "{Number { scale: :decimal(0), key: -12 }}" == "-12"
expect Number { scale: :decimal(2), key: -1250 }.to_float() == -12.5
expect Number { scale: :decimal(3), key: 1250 }.to_float() == 1.25
expect Number { scale: :moment, key: 2_500_000 }.to_float() == 2.5
expect Number { scale: :timestamp, key: 2_500_000_000 }.to_float() == 2.5
expect Number { scale: :whole, key: 7 }.to_float() == 7.0
expect "{Number { scale: :whole, key: u64.max_value() }}" == "18446744073709551615"
expect Number { scale: :duration, key: 1_500_000 }.to_float() == 1.5
expect Number { scale: :date, key: 3 }.to_float() == 3.0
expect "{Number { scale: :date, key: 0 }}" == "1970-01-01"

test "any Moment or Duration prints as itself" (moment: Moment, length: Duration) {
  expect "{Number { scale: :moment, key: moment.micros() }}" == "{moment}"
  expect "{Number { scale: :duration, key: length.micros() }}" == "{length}"
}

fn expect_limits<N: Numeric>(lowest: N, highest: N) {
  (low, high) = N.scale.limits()
  expect lowest.key() == low and highest.key() == high
}

test "a scale's limits are its lowest and highest numbers" {
  longest = Duration.from_ms(Int.max_value())
  expect_limits(i128.min_value(), i128.max_value())
  expect_limits(-F32.infinity(), F32.infinity())
  expect_limits(-F64.infinity(), F64.infinity())
  expect_limits(-longest, longest)
  expect_limits(Moment.epoch() - longest, Moment.epoch() + longest)
  expect_limits(try time.Date.of(0, 1, 1), try time.Date.of(9999, 12, 31))
  expect_limits(
    time.Timestamp.parse("0000-01-01T00:00:00Z"),
    time.Timestamp.parse("9999-12-31T23:59:59.999999999Z"),
  )
}
