// The ranges that a type declares for its fields.

import type_parts
import ./number { Key, Scale }

// One end of a range. If it's open, its own value is outside the range. One from a `where` may be
// approximate, so it's only for showing.
pub data End { value: Text, is_open: Bool = false }

// Limits on a number, or on a count of bytes, characters or items. None means no limit.
pub data Range { unit: type_parts.Unit = :number, low: End?, high: End? }

Range is Shown {
  fn text(self) -> Text {
    measure = if @unit is :number { "value" } else { @unit.name }
    match (@low, @high) {
      (some(low), some(high)) => "{low.value} {less(low)} {measure} {less(high)} {high.value}"
      (some(low), none) => "{measure} {if low.is_open { ">" } else { ">=" }} {low.value}"
      (none, some(high)) => "{measure} {less(high)} {high.value}"
      (none, none) => "any {measure}"
    }
  }
}

fn less(end: End) -> Str {
  if end.is_open { "<" } else { "<=" }
}

// Returns the ranges that a type's `where` puts on one of its fields, or for "", on its own value.
pub fn in_rules(rules: [type_parts.Rule], part: Str) -> List<Range> {
  rules.filter_map(rule => {
    range = try rule.range
    if range.part != part { return none }
    Range { unit: range.unit, low: range.low.map(end_of), high: range.high.map(end_of) }
  })
}

fn end_of(end: type_parts.End) -> End { End { value: end.words, is_open: end.is_open } }

// The keys that aren't violations.
pub data Allowed { low: Key = i128.min_value(), high: Key = i128.max_value() }

pub fn Allowed.has(self, key: Key) -> Bool { @low <= key <= @high }

// Leaves out the violations. The code goes by `has`, so a slip in one shows against the other.
pub spec fn Allowed.among(self, keys: [Key]) -> [Key] { keys.filter(key => @low <= key <= @high) }

// Leaves out the keys that no number of the scale has, and returns none if that's all of them. So
// ranges that allow the same numbers give the same answer.
pub fn Allowed.on(self, scale: Scale) -> Allowed? {
  (lowest, highest) = scale.limits()
  held = Allowed { low: max(@low, lowest), high: min(@high, highest) }
  if held.low > held.high { none } else { held }
}
