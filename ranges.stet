// The ranges that a type declares for its fields.

import type_parts
import ./number { Key, Scale }

// One end of a range. If it's open, its own value is outside the range. One from a `where` may be
// approximate, so it's only for showing.
pub data End { value: Text, is_open: Bool = false }

// Limits on a number, or on a count of bytes, characters or items. None means no limit.
pub data Range { unit: type_parts.Unit = :number, low: End?, high: End? }

Range is Shown {
  fn text(self) -> Text {
    measure = if @unit is :number { "value" } else { @unit.name }
    match (@low, @high) {
      (some(low), some(high)) => "{low.value} {less(low)} {measure} {less(high)} {high.value}"
      (some(low), none) => "{measure} {if low.is_open { ">" } else { ">=" }} {low.value}"
      (none, some(high)) => "{measure} {less(high)} {high.value}"
      (none, none) => "any {measure}"
    }
  }
}

fn less(end: End) -> Str {
  if end.is_open { "<" } else { "<=" }
}

// Returns the ranges that a type's `where` puts on one of its fields, or for "", on its own value.
pub fn in_rules(rules: [type_parts.Rule], part: Str) -> List<Range> {
  rules.filter_map(rule => {
    range = try rule.range
    if range.part != part { return none }
    Range { unit: range.unit, low: range.low.map(end_of), high: range.high.map(end_of) }
  })
}

fn end_of(end: type_parts.End) -> End { End { value: end.words, is_open: end.is_open } }

// The range that a field's numbers should be in, for a type that has to be able to hold others too.
// Its ends are kept as text, so that `between(0, 100)` suits an Int, a float or a Decimal alike.
pub type Expected { internal low: Text?, internal high: Text? }

internal fn Expected.new(take low: Text?, take high: Text?) -> Expected { Expected { low, high } }

internal fn Expected.range(self) -> Range {
  Range { low: @low.map(value => End { value }), high: @high.map(value => End { value }) }
}

// Whether each end is a value on the scale. Loading doesn't ask, since an earlier release took ends
// such as 1500ns, and counted by what they're rounded to.
internal fn Expected.is_on(self, scale: Scale) -> Bool {
  [@low, @high].all(end => if end is some(text) { scale.has(text) } else { true })
}

// Returns none if an end can't be read on the scale, or if the ends are the wrong way around.
internal fn Expected.keys(self, scale: Scale) -> Allowed? {
  var allowed = Allowed {}
  if @low is some(text) { allowed.low = try scale.read(text) }
  if @high is some(text) { allowed.high = try scale.read(text) }
  if allowed.low > allowed.high { none } else { allowed }
}

// Returns the keys that are in all of the ranges, or none if there aren't any. A range that doesn't
// suit the scale has none.
internal fn allowed_by(declared: [Expected], scale: Scale) -> Allowed? {
  claim every key: Key {
    (result is some(allowed) and allowed.has(key)) == all_allow(declared, scale, key)
  }

  claim if result is some(allowed) { allowed.low <= allowed.high }

  var allowed = Allowed {}
  for expected in declared {
    own = try expected.keys(scale)
    allowed = Allowed { low: max(allowed.low, own.low), high: min(allowed.high, own.high) }
  }

  if allowed.low > allowed.high { none } else { allowed }
}

spec fn all_allow(declared: [Expected], scale: Scale, key: Key) -> Bool {
  every expected in declared {
    expected.keys(scale) is some(own) and own.low <= key <= own.high
  }
}

// The keys that aren't violations.
pub data Allowed { low: Key = i128.min_value(), high: Key = i128.max_value() }

pub fn Allowed.has(self, key: Key) -> Bool { @low <= key <= @high }

// Leaves out the violations. The code goes by `has`, so a slip in one shows against the other.
pub spec fn Allowed.among(self, keys: [Key]) -> [Key] { keys.filter(key => @low <= key <= @high) }

// Leaves out the keys that no number of the scale has, and returns none if that's all of them. So
// ranges that allow the same numbers give the same answer.
pub fn Allowed.on(self, scale: Scale) -> Allowed? {
  (lowest, highest) = scale.limits()
  held = Allowed { low: max(@low, lowest), high: min(@high, highest) }
  if held.low > held.high { none } else { held }
}
