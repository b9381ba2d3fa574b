// Generic code is proved for the types that it's given, so this gives `profile` a record with each
// kind of field.

import ./stability { Options, Report }

pub type Choice = plain | holding(Char)

pub data Sample {
  whole: Int,
  optional: F64?,
  name: Text,
  pair: (Bool, Size),
  choice: Choice,
  list: List<u8>,
  array: [Int; 2],
  map: Map<Text, Int>,
  set: Set<Int>,
}

pub fn profile_samples(reference: [Sample], current: [Sample], options: Options) -> Report {
  stability.profile(reference, current, options)
}
