// Takes batches of any type apart into columns, one for each field.
//
// A column has at most one value from each record, and leaves out the records that have none. So
// the work is in proportion to the data, however sparse a field is.

import type_parts { Optional }
import ./batches { Batches }
import ./number { Key, Numeric, Scale }

pub type Values =
  | numbers(Scale, Batches<Key>)
  // Raw text, as the records have it.
  | texts(Batches<Str>)
  // Categories that the type itself names, such as a variant's cases.
  | labels(Batches<Str>)

// Where in a record a value is.
pub data Place { path: Text = "" }

fn Place.field(self, name: Str) -> Place {
  Place { path: if @path.is_empty() { name } else { "{@path}.{name}" } }
}

// A type whose fields can be profiled. A `data` record or a variant needs no line for it.
pub trait Profiled reads {
  else "A record's line for Profiled can lend its private fields with `may read`, or `skip` one."

  internal columns(values: Batches<read Self>, place: Place, visit: fn(Place, Values))
}

internal fn each_column<R: Profiled>(reference: [R], current: [R], visit: fn(Place, Values)) {
  var records = Batches<read R> { reference: [], current: [] }
  for record in reference { records.reference.push(record) }
  for record in current { records.current.push(record) }
  R.columns(records, Place {}, visit)
}

Text is Profiled {
  fn columns(values: Batches<read Self>, place: Place, visit: fn(Place, Values)) {
    visit(place, :texts(values.map(text => text[..])))
  }
}

Str is Profiled {
  fn columns(values: Batches<read Self>, place: Place, visit: fn(Place, Values)) {
    visit(place, :texts(values.map(text => text[..])))
  }
}

Bool is Profiled {
  fn columns(values: Batches<read Self>, place: Place, visit: fn(Place, Values)) {
    visit(place, :labels(values.map(is_true => if is_true { "true" } else { "false" })))
  }
}

Optional<T: Profiled> is Profiled {
  fn columns(values: Batches<read Self>, place: Place, visit: fn(Place, Values)) {
    present = values.filter_map<read T>(value => if value is some(inner) { inner } else { none })
    T.columns(present, place, visit)
  }
}

// The first of these blocks that fits a type is the one that's used.

every Numeric is Profiled {
  fn columns(values: Batches<read Self>, place: Place, visit: fn(Place, Values)) {
    visit(place, :numbers(Self.scale, values.filter_map(value => value.key())))
  }
}

every Decimal is Profiled {
  fn columns(values: Batches<read Self>, place: Place, visit: fn(Place, Values)) {
    visit(place, :numbers(:decimal(Self.places), values.map(value => i128(value.units))))
  }
}

every record of Profiled is Profiled {
  fn columns(values: Batches<read Self>, place: Place, visit: fn(Place, Values)) {
    // A type that contains itself is followed only as deep as the data goes.
    if Self.facts.nests and values.is_empty() { return }

    for part<F> in Self {
      name = if Self.facts.is_tuple { "{part.index}" } else { part.name }
      F.columns(values.map<read F>(record => record[part]), place.field(name), visit)
    }
  }
}

// A refined or distinct type, a Box or a Frozen is profiled as what it holds.
every wrapper of Profiled is Profiled {
  fn columns(values: Batches<read Self>, place: Place, visit: fn(Place, Values)) {
    for part<F> in Self {
      F.columns(values.map<read F>(wrapper => wrapper[part]), place, visit)
    }
  }
}
