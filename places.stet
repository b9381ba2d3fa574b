// Where in a record a value is, and what the types around it declare about it.

import ./ranges { Expected, Range }

pub data Place {
  path: Text = "",
  // The ranges from `where` conditions. No value can be outside them.
  enforced: List<Range> = [],
  // The ranges from notes in lines for Profiled. Each holds for every number inside.
  expected: List<Expected> = [],
  // The types around this place that have stand-ins, and that no record has a value of.
  absent_types: List<Text> = [],
  // Whether an optional has this same path. That doesn't hold for the places inside.
  is_optional: Bool = false,
  // Whether this is a collection's size, and not a value that it holds.
  is_size: Bool = false,
}

pub fn Place.field(self, name: Str) -> Place {
  @inside(if @path.is_empty() { name } else { "{@path}.{name}" })
}

// A part that has no name, such as a tuple's, goes by its position.
pub fn Place.part(self, name: Str, index: Int) -> Place {
  if name.is_empty() { @field("{index}") } else { @field(name) }
}

// A key comes from the data, so its own closing brackets are doubled. Otherwise it could spell the
// path of another field.
pub fn Place.item(self, key: Str) -> Place { @inside("{@path}[{key.replace("]", "]]")}]") }

fn Place.inside(self, take path: Text) -> Place {
  Place { path, expected: @expected, absent_types: @absent_types }
}

// A collection's own ranges are limits on its size, but what's expected of it is about its items.
pub fn Place.size(self) -> Place {
  Place { path: @field("size").path, enforced: @enforced, is_size: true }
}

pub fn Place.within(self, enforced: [Range]) -> Place {
  Place { ..self, enforced: @enforced + enforced }
}

// A type that contains itself repeats its notes at each level, so a repeated one is left out.
pub fn Place.expecting(take self, note: Expected?) -> Place {
  var inner = self
  if note is some(expected) { inner.expected.push_unique(expected) }
  inner
}

// Leaves out what only the walk needs.
pub fn Place.declared(self) -> Place {
  Place { path: @path, enforced: @enforced, expected: @expected }
}

pub fn Place.ranges(self) -> List<Range> { @enforced + @expected.map(expected => expected.range()) }
