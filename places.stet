// Where in a record a field is, and what the types around it declare about it.

import ./ends { Expected }
import ./ranges { Range }

pub data Place {
  path: Text = "",
  // The ranges from `where` conditions. No value can be outside them.
  enforced: List<Range> = [],
  // The ranges from notes in lines for Profiled. Each holds for every number inside.
  expected: List<Expected> = [],
}

pub fn Place.ranges(self) -> List<Range> { @enforced + @expected.map(expected => expected.range()) }
