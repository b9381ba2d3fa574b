type Usd = Decimal(2)

test "floats' keys are in the order of the floats" (a: F64, b: F64) {
  expect (float_key(a) is none) == a.is_nan()
  if float_key(a) is some(first) and float_key(b) is some(second) {
    expect (first < second) == (a < b)
    expect (first == second) == (a == b)
  }
}

test "a float comes back from its key" {
  value = each(0.0, 0.1, -2.5, 5e-324, F64.max_value(), F64.infinity(), -F64.infinity())
  number = Number { scale: :float64, key: float_key(value) else panic("it isn't a NaN") }
  expect number.to_float() == value
  expect "{number}" == "{value}"
}

expect float_key(-0.0) == float_key(0.0)

test "an F32 prints without the digits that widening adds" {
  key = float_key(F64(F32(0.1))) else panic("it isn't a NaN")
  expect "{Number { scale: :float32, key }}" == "0.1"
}

test "a decimal prints as its own type does" (price: Usd) {
  expect "{Number { scale: :decimal(2), key: price.units }}" == "{price}"
}

expect "{Number { scale: :decimal(0), key: -12 }}" == "-12"
expect Number { scale: :decimal(2), key: -1250 }.to_float() == -12.5
expect Number { scale: :decimal(3), key: 1250 }.to_float() == 1.25
expect Number { scale: :moment, key: 2_500_000 }.to_float() == 2.5
expect Number { scale: :timestamp, key: 2_500_000_000 }.to_float() == 2.5
expect Number { scale: :whole, key: 7 }.to_float() == 7.0
expect "{Number { scale: :whole, key: u64.max_value() }}" == "18446744073709551615"
expect Number { scale: :duration, key: 1_500_000 }.to_float() == 1.5
expect Number { scale: :date, key: 3 }.to_float() == 3.0
expect "{Number { scale: :date, key: 0 }}" == "1970-01-01"

test "any Moment or Duration prints as itself" (moment: Moment, length: Duration) {
  expect "{Number { scale: :moment, key: moment.micros() }}" == "{moment}"
  expect "{Number { scale: :duration, key: length.micros() }}" == "{length}"
}

test "a number that's written out is read back exactly" (
  key: Key,
  places: Places,
  value: F64,
  length: Duration,
) {
  expect Scale.whole.read("{key}") == key
  expect Scale.decimal(places).read(decimal_text(key, places)) == key
  expect Scale.float64.read("{value}") == float_key(value)
  expect Scale.duration.read("{length}") == length.key()
}

expect Scale.moment.read("{Moment.epoch() + 1_234_567us}") == 1_234_567
expect Scale.float32.read("{F32.infinity()}") == float_key(F64.infinity())
expect Scale.float64.read("{-F64.infinity()}") == float_key(-F64.infinity())
expect Scale.float32.read("{-F32.infinity()}") == float_key(-F64.infinity())
expect Scale.float64.read("{F64.infinity()}") == float_key(F64.infinity())
expect decimal_text(i128.min_value(), 1) == "-17014118346046923173168730371588410572.8"
expect Scale.date.read("1970-01-03") == 2
expect Scale.whole.read("10.00") == 10
expect Scale.whole.read("10.5") is none
expect Scale.decimal(2).read("-0.5") == -50
expect Scale.decimal(2).read("0.005") is none
expect Scale.decimal(2).read("") is none
expect Scale.decimal(2).read("5s") is none
expect Scale.decimal(8).read("-1e-7") == -10
expect Scale.decimal(6).read("1e-7") is none
expect Scale.whole.read("1e+39") is none
expect Scale.whole.read("1e9223372036854775807") is none
expect Scale.whole.read("1e") is none

test "a time is only read as a Moment if it's a whole number of microseconds" (nanos: Int) {
  micros: Key? = if nanos % 1000 == 0 { i128(nanos / 1000) } else { none }
  expect Scale.moment.read("{time.Timestamp.from_nanos(nanos)}") == micros
}

fn expect_limits<N: Numeric>(lowest: N, highest: N) {
  (low, high) = N.scale.limits()
  expect lowest.key() == low and highest.key() == high
}

test "a scale's limits are its lowest and highest numbers" {
  longest = Duration.from_ms(Int.max_value())
  expect_limits(i128.min_value(), i128.max_value())
  expect_limits(-F32.infinity(), F32.infinity())
  expect_limits(-F64.infinity(), F64.infinity())
  expect_limits(-longest, longest)
  expect_limits(Moment.epoch() - longest, Moment.epoch() + longest)
  expect_limits(try time.Date.of(0, 1, 1), try time.Date.of(9999, 12, 31))
  expect_limits(
    time.Timestamp.parse("0000-01-01T00:00:00Z"),
    time.Timestamp.parse("9999-12-31T23:59:59.999999999Z"),
  )
}

test "every number is read back exactly from the way that it prints" (
  drawn: Key,
  scale: Scale,
  floats: (F32, F64),
) {
  (lowest, highest) = scale.limits()
  inside = match scale {
    :whole => drawn
    :float32 => float_key(floats.0) else 0
    :float64 => float_key(floats.1) else 0
    else => lowest + drawn.floor_mod(highest - lowest + 1)
  }

  for key in [lowest, 0, inside, highest] {
    expect scale.read_exactly("{Number { scale, key }}") == key
  }
}

expect Scale.float32.read_exactly(each("0.123456789", "1e+39", "NaN", "-0")) is none
expect Scale.decimal(2).read_exactly(each("92233720368547758.08", "1.005", "1")) is none
expect Scale.duration.read_exactly(each("0.0000001s", "1152921504606.846977s")) is none
expect Scale.timestamp.read_exactly("2026-01-01T00:00:00.0000000001Z") is none
