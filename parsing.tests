test "a number that's written out is read back exactly" (
  key: Key,
  places: number.Places,
  value: F64,
  length: Duration,
) {
  expect loosely(:whole, "{key}") == key
  expect loosely(:decimal(places), "{Number { scale: :decimal(places), key }}") == key
  expect loosely(:float64, "{value}") == float_key(value)
  expect loosely(:duration, "{length}") == length.key()
}

expect loosely(:moment, "{Moment.epoch() + 1_234_567us}") == 1_234_567
expect loosely(:float32, "{F32.infinity()}") == float_key(F64.infinity())
expect loosely(:float64, "{-F64.infinity()}") == float_key(-F64.infinity())
expect loosely(:float32, "{-F32.infinity()}") == float_key(-F64.infinity())
expect loosely(:float64, "{F64.infinity()}") == float_key(F64.infinity())
expect loosely(:date, "1970-01-03") == 2
expect loosely(:whole, "10.00") == 10
expect loosely(:whole, "10.5") is none
expect loosely(:decimal(2), "-0.5") == -50
expect loosely(:decimal(2), "0.005") is none
expect loosely(:decimal(2), "") is none
expect loosely(:decimal(2), "5s") is none
expect loosely(:decimal(8), "-1e-7") == -10
expect loosely(:decimal(6), "1e-7") is none
expect loosely(:whole, "1e+39") is none
expect loosely(:whole, "1e9223372036854775807") is none
expect loosely(:whole, "1e") is none

test "every number is read back exactly from the way that it prints" (
  drawn: Key,
  scale: Scale,
  floats: (F32, F64),
) {
  (lowest, highest) = scale.limits()
  inside = match scale {
    :whole => drawn
    :float32 => float_key(floats.0) else 0
    :float64 => float_key(floats.1) else 0
    else => lowest + drawn.floor_mod(highest - lowest + 1)
  }

  for key in [lowest, 0, inside, highest] {
    expect as_printed(scale, "{Number { scale, key }}") == key
  }
}

expect as_printed(:float32, each("0.123456789", "1e+39", "NaN", "-0")) is none
expect as_printed(:decimal(2), each("92233720368547758.08", "1.005", "1")) is none
expect as_printed(:duration, each("0.0000001s", "1152921504606.846977s")) is none
expect as_printed(:timestamp, "2026-01-01T00:00:00.0000000001Z") is none
