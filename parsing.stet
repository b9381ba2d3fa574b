// Reads a number that's written out, as its key on a scale.

import time
import ./number { Key, Number, Numeric, Places, Scale, float_key }

// Takes any way of writing a number. For one that the scale doesn't have, it may return none, round
// it, or give a key that's beyond the scale's limits.
pub fn loosely(scale: Scale, text: Str) -> Key? {
  match scale {
    :whole => read_decimal(text, 0)
    :decimal(places) => read_decimal(text, places)
    :float32 | :float64 if text == "Infinity" => float_key(F64.infinity())
    :float32 | :float64 if text == "-Infinity" => float_key(-F64.infinity())
    :float32 => float_key(try text.to_f32())
    :float64 => float_key(try text.to_float())
    :duration => (try time.parse_duration(text)).key()
    :moment => (try time.parse_moment(text)).key()
    :timestamp => read_timestamp(text)
    :date => (try time.Date.parse(text)).key()
  }
}

// Takes only the text that a number prints as, which is how a baseline saves it.
pub fn as_printed(scale: Scale, text: Str) -> Key? {
  key = try loosely(scale, text)
  if scale.spans(key) and "{Number { scale, key }}" == text { key } else { none }
}

fn read_timestamp(text: Str) -> Key? {
  stamp = time.Timestamp.parse(text) catch _ { return none }
  stamp.key()
}

// A range's end may be a very small or large float, which prints as in `2.5e-7`.
fn read_decimal(text: Str, places: Places) -> Key? {
  (digits, after_e) = text.cut('e')
  exponent = try i16.of(try (after_e else "0").to_int())
  shift = places + Int(exponent)

  (whole, after_point) = digits.cut('.')
  fraction = (after_point else "").trim_end_chars("0")
  if whole.is_empty() or fraction.size > shift { return none }
  i128.parse("{whole}{fraction.pad_end(shift, '0')}") catch _ { none }
}
