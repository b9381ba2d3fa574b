fn rounded(scale: Scale, text: Str, digits: DigitCount) -> Text? {
  key = parsing.loosely(scale, text) else panic("{text} isn't of that kind")
  "{Number { scale, key: try Rounding { scale, digits }.apply(key) }}"
}

expect rounded(:whole, "2345", 2) == "2300"
expect rounded(:whole, "2350", 2) == "2400"
expect rounded(:whole, "-2350", 2) == "-2400"
expect rounded(:whole, "1449", 1) == "1000"
expect rounded(:whole, "995", 2) == "1000"
expect rounded(:whole, "2345", each(4, 5, Int.max_value())) == "2345"
expect rounded(each(Scale.whole, Scale.float32, Scale.float64), "0", 1) == "0"
expect rounded(:decimal(2), "99.96", 3) == "100.00"
expect rounded(:decimal(4), "-0.0125", 2) == "-0.0130"

test "a number takes more digits until it's within its limits" {
  rounding = Rounding { scale: :whole, digits: 2 }
  expect rounding.apply_within(2362, 0, 2401) == 2400
  expect rounding.apply_within(2362, 2360, 2400) == 2360
  expect rounding.apply_within(2362, 2361, 2400) == 2362

  widest = i128.max_value()
  expect rounding.apply_within(widest - 3, widest - 7, widest) == widest - 7
  expect rounding.apply_within(widest - 3, widest - 6, widest) == widest - 3
}

test "an integer that would round past the widest one has no key" {
  widest = "{each(i128.min_value(), i128.max_value())}"
  expect rounded(:whole, widest, each(1, 38)) is none
  expect rounded(:whole, widest, 2) == widest.replace(widest.last_bytes(37), "0".repeat(37))
  expect rounded(:whole, widest, 39) == widest
}

test "a float is rounded from the digits that it prints as" {
  scale = each(Scale.float32, Scale.float64)
  expect rounded(scale, "2.675", 3) == "2.68"
  expect rounded(scale, "0.35", 1) == "0.4"
  expect rounded(scale, "-1.25", 2) == "-1.3"
  expect rounded(scale, "9.5e-30", 1) == "1e-29"
  expect rounded(scale, "0.1", 12) == "0.1"
  expect rounded(scale, "Infinity", 1) == "Infinity"
  expect rounded(scale, "-Infinity", 1) == "-Infinity"
}

expect rounded(:float64, "5e-324", 1) == "5e-324"
expect rounded(:float64, "0.30000000000000004", 16) == "0.3"
expect rounded(:float64, "1.6e308", 1) == "{F64.max_value()}"
expect rounded(:float64, "-1.6e308", 1) == "{-F64.max_value()}"
expect rounded(:float32, "3.4026e38", 4) == "{F32.max_value()}"
expect rounded(:float32, "-3.4026e38", 4) == "{-F32.max_value()}"

test "only integers, decimals and floats are rounded, and only if that's asked for" (scale: Scale) {
  expect Rounding.of(scale, none) is none
  expect (Rounding.of(scale, 1) is none) == (scale is :duration | :moment | :timestamp | :date)
}

// Rounds a printed number a character at a time, as one would on paper.
fn round_on_paper(printed: Str, digits: Int) -> Text {
  if printed.starts_with("-") { return "-" + round_on_paper(printed[1..], digits) }
  (figures, exponent) = printed.cut('e')

  var written = copy "0{figures}".bytes, seen = 0, carries = false, last_kept = 0
  for at, byte in copy written {
    if byte == '.' or (byte == '0' and seen == 0) { continue }
    seen += 1
    if seen <= digits { last_kept = at } else { written[at] = '0' }
    if seen == digits + 1 { carries = byte >= '5' }
  }

  for at in reverse 0..=last_kept {
    if not carries or written[at] == '.' { continue }
    carries = written[at] == '9'
    written[at] = if carries { '0' } else { written[at] + 1 }
  }

  "{written.utf8_lossy()}e{exponent else "0"}"
}

fn expect_as_on_paper(scale: Scale, key: Key) {
  printed = "{Number { scale, key }}"
  if printed.contains("Infinity") { return }
  for digits in 1..=40 {
    rounding = Rounding { scale, digits }
    found = rounding.apply(key)
    on_paper = parsing.loosely(scale, round_on_paper(printed, digits))
    if on_paper is none and scale is :float32 | :float64 {
      largest = if scale is :float32 { "{F32.max_value()}" } else { "{F64.max_value()}" }
      expect found == parsing.loosely(scale, if key < 0 { "-{largest}" } else { largest })
    } else {
      expect found == on_paper
    }

    if found is some(edge) { expect rounding.apply(edge) == edge }
  }
}

test "any number is rounded as it would be on paper" (
  whole: i128,
  units: Int,
  places: number.Places,
  floats: (F32, F64),
  bits: (u32, u64),
) {
  expect_as_on_paper(:whole, whole)
  expect_as_on_paper(:decimal(places), units)
  for value in [floats.0, F32.from_bits(bits.0)] {
    if number.float_key(value) is some(key) { expect_as_on_paper(:float32, key) }
  }

  for value in [floats.1, F64.from_bits(bits.1)] {
    if number.float_key(value) is some(key) { expect_as_on_paper(:float64, key) }
  }
}

// Read by way of an F64, these digits would give the F32 next to the nearest one.
test "an F32 is the nearest one, even where rounding twice would miss it" {
  nearest = try "7.038531e-26".to_f32()
  value = F32.from_bits(each(nearest.bits() - 1, nearest.bits(), nearest.bits() + 1))
  expect_as_on_paper(:float32, try number.float_key(value))
}
