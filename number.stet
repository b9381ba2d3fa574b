// Puts every kind of number on one integer line, so that they're all binned by the same exact code.
// Going through F64 would merge neighboring ids or timestamps above 2^53.

import time

// An integer that's in the same order as the number that it stands for.
pub type Key = i128

// What a key stands for.
pub type Scale =
  | whole
  | decimal(places: Places)
  | float32
  | float64
  | duration
  | moment
  | timestamp
  | date

const nanos_per_second = 1_000_000_000
const millis_per_day = 86_400_000

pub type Places = Int where 0 <= it <= 18

// A value of a numeric field, which prints as the field's own type does.
pub type Number { internal scale: Scale, internal key: Key }

Number is Equal

Number is Shown {
  fn text(self) -> Text {
    match @scale {
      :whole => "{@key}"
      :decimal(places) => decimal_text(@key, places)
      :float32 => "{F32(float_of(@key))}"
      :float64 => "{float_of(@key)}"
      :duration => "{Int(@key) * 1us}"
      :moment => "{Moment.epoch() + Int(@key) * 1us}"
      :timestamp => "{timestamp_of(@key)}"
      :date => "{time.Date.from_day_number(Int(@key))}"
    }
  }
}

// The value as a float, which may be rounded. A Duration is in seconds, a Moment or a Timestamp in
// seconds since 1970, and a Date in days since 1970.
pub fn Number.to_float(self) -> F64 {
  match @scale {
    :whole | :date => F64(@key)
    :duration | :moment => F64(@key) / 1e6
    :timestamp => F64(@key) / 1e9
    :decimal(places) => F64(@key) / F64(10.pow(places))
    :float32 | :float64 => float_of(@key)
  }
}

// Returns the keys of the scale's lowest and highest numbers.
pub fn Scale.limits(self) -> (Key, Key) {
  match self {
    :whole => (i128.min_value(), i128.max_value())
    :decimal(_) => (Int.min_value(), Int.max_value())
    :float32 | :float64 => (-i128(F64.infinity().bits()), F64.infinity().bits())
    :duration => (-(1 << 60), 1 << 60)
    :moment => (-(1 << 59), 1 << 59)
    :timestamp => (i128(time.min_millis) * 1_000_000, i128(time.max_millis) * 1_000_000 + 999_999)
    :date => (time.min_millis / millis_per_day, time.max_millis / millis_per_day)
  }
}

// Whether a key is from the scale's lowest number to its highest.
pub fn Scale.spans(self, key: Key) -> Bool {
  (lowest, highest) = @limits()
  lowest <= key <= highest
}

// Both zeros get the same key, since no edge may fall between them. A NaN has no place in the
// order, so it has no key.
pub fn float_key(value: F64) -> Key? {
  if value.is_nan() { return none }
  magnitude = i128(value.abs().bits())
  if value < 0.0 { -magnitude } else { magnitude }
}

fn float_of(key: Key) -> F64 {
  magnitude = F64.from_bits(u64(key.abs()))
  if key < 0 { -magnitude } else { magnitude }
}

fn timestamp_of(key: Key) -> time.Timestamp {
  parts = (Int(key.floor_div(nanos_per_second)), Int(key.floor_mod(nanos_per_second)))
  time.Timestamp.from_stand_in(parts) else panic("the key came from a Timestamp")
}

fn decimal_text(units: Key, places: Places) -> Text {
  if places == 0 { return "{units}" }
  digits = "{units}".trim_prefix("-").pad_start(places + 1, '0')
  point = digits.size - places
  sign = if units < 0 { "-" } else { "" }
  "{sign}{digits[..point]}.{digits[point..]}"
}

// A type that's binned as a number. Decimals are too, without a line.
pub trait Numeric {
  const scale: Scale = :whole

  // Returns none for a value that counts as missing.
  key(self) -> Key?
}

Int is Numeric {
  fn key(self) -> Key? { i128(self) }
}

i8 is Numeric {
  fn key(self) -> Key? { i128(self) }
}

i16 is Numeric {
  fn key(self) -> Key? { i128(self) }
}

i32 is Numeric {
  fn key(self) -> Key? { i128(self) }
}

i128 is Numeric {
  fn key(self) -> Key? { self }
}

u8 is Numeric {
  fn key(self) -> Key? { i128(self) }
}

u16 is Numeric {
  fn key(self) -> Key? { i128(self) }
}

u32 is Numeric {
  fn key(self) -> Key? { i128(self) }
}

u64 is Numeric {
  fn key(self) -> Key? { i128(self) }
}

F32 is Numeric {
  scale = :float32
  fn key(self) -> Key? { float_key(self) }
}

F64 is Numeric {
  scale = :float64
  fn key(self) -> Key? { float_key(self) }
}

Duration is Numeric {
  scale = :duration
  fn key(self) -> Key? { i128(@micros()) }
}

Moment is Numeric {
  scale = :moment
  fn key(self) -> Key? { i128(@micros()) }
}

time.Timestamp is Numeric {
  scale = :timestamp

  fn key(self) -> Key? {
    (seconds, nanos) = @to_parts()
    i128(seconds) * nanos_per_second + nanos
  }
}

time.Date is Numeric {
  scale = :date
  fn key(self) -> Key? { i128(@day_number()) }
}
