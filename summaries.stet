// What's kept of one field of the reference batch. A report needs nothing else of those records.

import ./categories { Tally }
import ./number { Key, Scale }
import ./quantiles { BinCount }
import ./ranges { Allowed }
import ./rounding { DigitCount, Rounding }
import ./spreads { Spread }

pub type Summary = numbers(Numbers) | categories(Tally)

// How many records have a value.
pub fn Summary.size(self) -> Int {
  match self {
    :numbers(numbers) => numbers.size()
    :categories(tally) => tally.size
  }
}

pub data Numbers {
  scale: Scale,
  allowed: Allowed,
  // The numbers that aren't violations, if there are any.
  spread: Spread? = none,
  violations: Size = 0,
}

pub fn Numbers.of(
  keys: [Key],
  scale: Scale,
  allowed: Allowed,
  max_bins: BinCount,
  edge_digits: DigitCount?,
) -> Numbers {
  claim result.scale == scale and result.allowed == allowed and result.describes(keys)
  claim every key in keys { result.may_have_had(key) }
  claim if result.spread is some(spread) {
    spread.has_edges_for(allowed.among(keys), max_bins, Rounding.of(scale, edge_digits))
  }

  // Violations are set aside first, so that they can't move the edges either.
  valid = keys.filter(key => allowed.has(key))
  violations = keys.size - valid.size
  spread = Spread.of(valid, max_bins, Rounding.of(scale, edge_digits))
  Numbers { scale, allowed, spread, violations }
}

// How many records have a number.
pub fn Numbers.size(self) -> Int { (@spread?.size else 0) + @violations }

pub spec fn Numbers.describes(self, keys: [Key]) -> Bool {
  valid = @allowed.among(keys)
  spreads.describes(@spread, valid) and @violations == keys.size - valid.size
}

pub spec fn Numbers.may_have_had(self, key: Key) -> Bool {
  if @allowed.low <= key <= @allowed.high {
    spreads.is_within(@spread, key)
  } else {
    @violations >= 1
  }
}

// Whether these were counted as numbers of that kind and range would be.
pub fn Numbers.suits(self, scale: Scale, allowed: Allowed) -> Bool {
  claim result == (@scale == scale and allow_the_same(@allowed, allowed, scale))

  @scale == scale and @allowed.on(scale) == allowed.on(scale)
}

pub spec fn allow_the_same(a: Allowed, b: Allowed, scale: Scale) -> Bool {
  (lowest, highest) = scale.limits()
  every key: Key {
    if lowest <= key <= highest { a.has(key) == b.has(key) }
  }
}
