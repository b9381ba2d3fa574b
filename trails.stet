// Where the walk has got to in a type. A field keeps just the place.

import ./ends { Expected }
import ./places { Place }
import ./ranges { Range }

pub data Trail {
  place: Place = Place {},
  role: Role = :held,
  // The types around this place that have stand-ins, and that no record has a value of.
  absent_types: List<Text> = [],
  // Whether an optional has this same path. That doesn't hold for the places inside.
  is_optional: Bool = false,
}

// What a column's values are.
pub type Role =
  // The records hold them.
  | held
  // They're a collection's sizes.
  | size
  // They mark the records in which an optional record, tuple or array is there.
  | presence

pub fn Trail.field(self, name: Str) -> Trail { @inside(@path_to(name)) }

fn Trail.path_to(self, name: Str) -> Text {
  if @place.path.is_empty() { name } else { "{@place.path}.{name}" }
}

// A part that has no name, such as a tuple's, goes by its position.
pub fn Trail.part(self, name: Str, index: Int) -> Trail {
  if name.is_empty() { @field("{index}") } else { @field(name) }
}

// A key comes from the data, so its own closing brackets are doubled. Otherwise it could spell the
// path of another field.
pub fn Trail.item(self, key: Str) -> Trail { @inside("{@place.path}[{key.replace("]", "]]")}]") }

fn Trail.inside(self, take path: Text) -> Trail {
  Trail { place: Place { path, expected: @place.expected }, absent_types: @absent_types }
}

// A collection's own ranges are limits on its size, but what's expected of it is about its items.
pub fn Trail.size(self) -> Trail {
  Trail { place: Place { path: @path_to("size"), enforced: @place.enforced }, role: :size }
}

// The ranges around an optional are for the values inside it.
pub fn Trail.presence(self) -> Trail {
  Trail { place: Place { path: @place.path }, role: :presence }
}

pub fn Trail.within(self, enforced: [Range]) -> Trail {
  Trail { ..self, place: Place { ..@place, enforced: @place.enforced + enforced } }
}

// A type that contains itself repeats its notes at each level, so a repeated one is left out.
pub fn Trail.expecting(take self, note: Expected?) -> Trail {
  var inner = self
  if note is some(expected) { inner.place.expected.push_unique(expected) }
  inner
}
