// The ranges that lines declare, and whether their ends suit a field.

import time
import ./number { Key, Number, Scale }
import ./parsing
import ./ranges { Allowed, End, Range }
import ./walk { Profiled, Values }

// The range that a field's numbers should be in, for a type that has to be able to hold others too.
pub type Expected { internal low: LineEnd, internal high: LineEnd }

internal fn Expected.new(take low: LineEnd, take high: LineEnd) -> Expected {
  Expected { low, high }
}

internal fn Expected.range(self) -> Range {
  Range {
    low: @low.written().map(value => End { value }),
    high: @high.written().map(value => End { value }),
  }
}

pub type LineEnd =
  | unlimited
  // It's kept as text, so that `between(0, 100)` suits an Int, a float or a Decimal alike.
  | at(Text)
  // A collection, or something that doesn't hold exactly one value. It suits no field, so it's
  // never shown or saved.
  | not_one_value

// An end is taken apart as a field's values are, since its type may print as some other number.
pub fn LineEnd.of<N: Profiled>(end: N) -> LineEnd {
  var held = List<Text>(), is_collection = false
  walk.through_value(end, (trail, values) => match trail.role {
    :held => held.append(written_out(values))
    :size => is_collection = true
    :presence => {}
  })

  if held is [only] and not is_collection { :at(only) } else { :not_one_value }
}

fn written_out(values: Values) -> List<Text> {
  match values {
    :numbers(scale, keys) => keys.reference.map(key => "{Number { scale, key }}")
    :texts(names) | :labels(names) => names.reference.map(name => Text(name))
  }
}

pub fn LineEnd.written(self) -> Text? {
  if self is :at(text) { text } else { none }
}

pub fn LineEnd.from_written(written: Text?) -> LineEnd {
  if written is some(text) { :at(text) } else { :unlimited }
}

// Returns the numbers that aren't violations, or none if the ranges don't suit the column.
pub fn allowed_in(values: Values, declared: [Expected]) -> Allowed? {
  claim (result is not none) == suits(declared, values)

  // This is the usual case, and keeps a proof about a whole report from looking any further.
  claim if declared.is_empty() { result == Allowed {} }

  if values is :numbers(scale, _) { return overlap(declared, scale, :line) }
  if declared.is_empty() { Allowed {} } else { none }
}

// Ranges suit only numbers, and only if their ends are of that kind and some number is in them all.
pub spec fn suits(declared: [Expected], values: Values) -> Bool {
  declared.is_empty()
    or (values is :numbers(scale, _) and overlap(declared, scale, :line) is not none)
}

// Returns the numbers that a saved field didn't count as violations, or none if no release would
// have taken its ranges.
pub fn allowed_when_saved(scale: Scale, declared: [Expected]) -> Allowed? {
  overlap(declared, scale, :saved_text)
}

// Returns the keys that are in all of the ranges, or none if there aren't any. A range with an end
// that can't be read has none.
fn overlap(declared: [Expected], scale: Scale, source: Source) -> Allowed? {
  claim every key: Key {
    (result is some(allowed) and allowed.has(key)) == all_allow(declared, scale, source, key)
  }

  claim if result is some(allowed) { allowed.low <= allowed.high }

  var allowed = Allowed {}
  for expected in declared {
    own = try expected.keys(scale, source)
    allowed = Allowed { low: max(allowed.low, own.low), high: min(allowed.high, own.high) }
  }

  if allowed.low > allowed.high { none } else { allowed }
}

spec fn all_allow(declared: [Expected], scale: Scale, source: Source, key: Key) -> Bool {
  every expected in declared {
    expected.keys(scale, source) is some(own) and own.low <= key <= own.high
  }
}

// Returns none if an end can't be read.
fn Expected.keys(self, scale: Scale, source: Source) -> Allowed? {
  if @low is :not_one_value or @high is :not_one_value { return none }

  var allowed = Allowed {}
  if @low is :at(text) { allowed.low = try source.read(scale, text) }
  if @high is :at(text) { allowed.high = try source.read(scale, text) }
  allowed
}

// Where a range came from. More ends are taken from a saved text, since old ones have to load.
type Source = line | saved_text

fn Source.read(self, scale: Scale, text: Str) -> Key? {
  match self {
    :line => read_end(scale, text)
    :saved_text => read_saved_end(scale, text)
  }
}

// An earlier release took ends such as 1500ns, and counted by what they're rounded to. It only
// refused to round a Timestamp's nanoseconds to a Moment.
fn read_saved_end(scale: Scale, text: Str) -> Key? {
  if scale is :moment and parsing.loosely(:timestamp, text) is some(nanos) and nanos % 1000 != 0 {
    return none
  }

  parsing.loosely(scale, text)
}

// Returns none unless the text spells one of the scale's numbers. Any number does for a float,
// which is rounded.
fn read_end(scale: Scale, text: Str) -> Key? {
  key = try parsing.loosely(scale, text)
  is_exact = scale.spans(key) and match scale {
    // Parsing takes a bare sign for zero.
    :whole | :decimal(_) => text.cut('e').0.find_in(numerals) is not none
    :duration => count_nanos(text) == key.abs() * 1000
    :moment => is_exact_time(text, 6)
    :timestamp => is_exact_time(text, 9)
    :float32 | :float64 | :date => true
  }

  if is_exact { key } else { none }
}

const numerals = ascii_set("0123456789")
const figures = ascii_set("0123456789.")

// Parsing drops a second's further places, and takes a leap second for the one after it.
fn is_exact_time(text: Str, places: Int) -> Bool {
  fraction = text.cut('.').1 else ""
  fraction[..fraction.skip(0, numerals)].trim_end_chars("0").size <= places
    and not text.contains(":60")
}

// Adds up the terms of a text that parses as a Duration, such as `1h 2.5ms`, without its sign.
// Returns none if one of them isn't a whole number of nanoseconds.
fn count_nanos(text: Str) -> i128? {
  var nanos: i128 = 0, start = text.find_in(figures) else text.size
  while start < text.size {
    end = text.skip(start, figures)
    next = end + (text[end..].find_in(figures) else text.size - end)
    nanos += try nanos_of_term(text[start..end], text[end..next])
    start = next
  }

  nanos
}

fn nanos_of_term(amount: Str, unit: Str) -> i128? {
  if amount == "0" { return 0 }  // It needs no unit.

  per_unit = try nanos_in(unit)
  (whole, fraction) = amount.cut('.')
  one = i128(10.pow(18))
  part = (try parsing.loosely(:decimal(18), "0.{fraction else ""}")) * per_unit
  if part % one != 0 { return none }
  (try parsing.loosely(:whole, "0{whole}")) * per_unit + part / one
}

fn nanos_in(unit: Str) -> i128? {
  // ISO 8601's units are the same in capitals, and a T comes between its days and its hours.
  name = unit.trim().trim_suffix("T").lower_ascii()

  // A Duration has only whole microseconds, so 1ns would parse as zero. A thousand of a unit have
  // as many microseconds as one has nanoseconds.
  i128((try time.parse_duration("1000{name}")).micros())
}
