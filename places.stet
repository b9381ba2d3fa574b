// Where in a record a value is, and what the types around it declare about it.

import ./ranges { Range }

pub data Place {
  path: Text = "",
  // The ranges from `where` conditions. No value can be outside them.
  enforced: List<Range> = [],
}

pub fn Place.field(self, name: Str) -> Place {
  Place { path: if @path.is_empty() { name } else { "{@path}.{name}" } }
}

// A part that has no name, such as a tuple's, goes by its position.
pub fn Place.part(self, name: Str, index: Int) -> Place {
  if name.is_empty() { @field("{index}") } else { @field(name) }
}

pub fn Place.item(self, key: Str) -> Place { Place { path: "{@path}[{key}]" } }

// A collection's own ranges are limits on its size.
pub fn Place.size(self) -> Place { @field("size").within(@enforced) }

pub fn Place.within(self, enforced: [Range]) -> Place {
  Place { ..self, enforced: @enforced + enforced }
}
