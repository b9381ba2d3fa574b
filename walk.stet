// Takes batches of any type apart into columns, one for each field.
//
// A column has at most one value from each record, and leaves out the records that have none. So
// the work is in proportion to the data, however sparse a field is.

import type_parts { Array, Optional, Read, Slice }
import ./batches { Batches }
import ./ends
import ./number { Numeric, Scale }
import ./ranges
import ./skips { Search, Searchable, printed_key }
import ./trails { Trail }

pub type Values =
  | numbers(Scale, Batches<number.Key>)
  // Raw text, for the caller's normalizer to map to categories.
  | texts(Batches<Str>)
  // Categories that the type itself names, such as a variant's cases or "present".
  | labels(Batches<Str>)

// A type whose fields can be profiled. A `data` record or a variant needs no line for it.
pub trait Profiled: Searchable reads {
  else "A record's line for Profiled can lend its private fields with `may read`, or `skip` one."

  note ends.Expected

  // One more type that `facts.nests` passes through. Only an array needs it, for ArrayLink below.
  type Link: Profiled = Bool

  internal columns(values: Batches<read Self>, trail: Trail, visit: fn(Trail, take Values))

  // Searches a type's parts with the rights that its line gives this trait.
  internal search_by_line(edit _found: Search) {}
}

internal fn through_batches<R: Profiled>(
  reference: [R],
  current: [R],
  visit: fn(Trail, take Values),
) {
  var records = Batches<read R> {}
  for record in reference { records.reference.push(record) }
  for record in current { records.current.push(record) }
  R.columns(records, Trail {}, visit)
}

// The value is the reference batch, and the current one is empty.
internal fn through_value<T: Profiled>(value: T, visit: fn(Trail, take Values)) {
  var alone = Batches<read T> {}
  alone.reference.push(value)
  T.columns(alone, Trail {}, visit)
}

Text is Profiled {
  fn columns(values: Batches<read Self>, trail: Trail, visit: fn(Trail, take Values)) {
    visit(trail, :texts(values.map(text => text[..])))
  }
}

Str is Profiled {
  fn columns(values: Batches<read Self>, trail: Trail, visit: fn(Trail, take Values)) {
    visit(trail, :texts(values.map(text => text[..])))
  }
}

Bool is Profiled {
  fn columns(values: Batches<read Self>, trail: Trail, visit: fn(Trail, take Values)) {
    visit(trail, :labels(values.map(is_true => if is_true { "true" } else { "false" })))
  }
}

Char is Profiled {
  fn columns(values: Batches<read Self>, trail: Trail, visit: fn(Trail, take Values)) {
    printed = values.map(character => "{character}")
    visit(trail, :labels(printed.map(text => text[..])))
  }
}

Optional<T: Profiled> is Profiled {
  fn columns(values: Batches<read Self>, trail: Trail, visit: fn(Trail, take Values)) {
    present = values.filter_map<read T>(value => if value is some(inner) { inner } else { none })
    T.columns(present, Trail { ..trail, is_optional: true }, visit)
  }
}

// A record, a tuple or an array has no column of its own to be missing from, so an optional one is
// given this.
fn presence_column<T>(values: Batches<T>, trail: Trail, visit: fn(Trail, take Values)) {
  if trail.is_optional { visit(trail.presence(), :labels(values.map(_ => "present"))) }
}

Read<T: Profiled> is Profiled {
  fn columns(values: Batches<read Self>, trail: Trail, visit: fn(Trail, take Values)) {
    T.columns(values.map<read T>(value => value), trail, visit)
  }
}

List<T: Profiled> is Profiled {
  fn columns(values: Batches<read Self>, trail: Trail, visit: fn(Trail, take Values)) {
    list_columns(values.map(list => list[..]), trail, visit)
  }
}

Slice<T: Profiled> is Profiled {
  fn columns(values: Batches<read Self>, trail: Trail, visit: fn(Trail, take Values)) {
    list_columns(values.map(list => list[..]), trail, visit)
  }
}

// Pooling a list's items would put one record in several bins, so each position is a field.
fn list_columns<T: Profiled>(lists: Batches<[T]>, trail: Trail, visit: fn(Trail, take Values)) {
  sizes = lists.map(list => list.size)
  size_column(sizes, trail, visit)

  var longer = copy lists
  for at in 0..max(sizes.reference.max() else 0, sizes.current.max() else 0) {
    longer.retain(list => list.size > at)
    T.columns(longer.map<read T>(list => list[at]), trail.item("{at}"), visit)
  }
}

fn size_column(sizes: Batches<Int>, trail: Trail, visit: fn(Trail, take Values)) {
  visit(trail.size(), :numbers(:whole, sizes.map(size => i128(size))))
}

// An array has no `facts`. This record links it to its items, so it nests just if the array does.
data ArrayLink<T, n> { item: T }

fn nests<R: record of Profiled>() -> Bool { R.facts.nests }

Array<T: Profiled, n> is Profiled {
  Link = ArrayLink<T, n>

  fn columns(values: Batches<read Self>, trail: Trail, visit: fn(Trail, take Values)) {
    is_left_out = nests<ArrayLink<T, n>>() and values.is_empty()
    if not is_left_out { presence_column(values, trail, visit) }

    for at in 0..n {
      T.columns(values.map<read T>(array => array[at]), trail.item("{at}"), visit)
    }
  }
}

// Each key is a field, which is missing in the maps that lack it.
Map<K: Key + Copy + Shown + Searchable, V: Profiled> is Profiled {
  fn columns(values: Batches<read Self>, trail: Trail, visit: fn(Trail, take Values)) {
    size_column(values.map(map => map.size), trail, visit)

    var by_key = Map<K, Batches<read V>>()
    for map in values.reference {
      for key, value in map { by_key.get_or_insert(key, Batches {}).reference.push(value) }
    }

    for map in values.current {
      for key, value in map { by_key.get_or_insert(key, Batches {}).current.push(value) }
    }

    for key, held in by_key { V.columns(held, trail.item(printed_key(key)), visit) }
  }
}

// Each member is a field, which is either present or missing.
Set<K: Key + Copy + Shown + Searchable> is Profiled {
  fn columns(values: Batches<read Self>, trail: Trail, visit: fn(Trail, take Values)) {
    size_column(values.map(set => set.size), trail, visit)

    var by_member = Map<K, Batches<Str>>()
    for set in values.reference {
      for member in set {
        by_member.get_or_insert(member, Batches {}).reference.push("present")
      }
    }

    for set in values.current {
      for member in set {
        by_member.get_or_insert(member, Batches {}).current.push("present")
      }
    }

    for member, marks in by_member { visit(trail.item(printed_key(member)), :labels(marks)) }
  }
}

// The first of these blocks that fits a type is the one that's used.

every Numeric is Profiled {
  fn columns(values: Batches<read Self>, trail: Trail, visit: fn(Trail, take Values)) {
    visit(trail, :numbers(Self.scale, values.filter_map(value => value.key())))
  }
}

every Decimal is Profiled {
  fn columns(values: Batches<read Self>, trail: Trail, visit: fn(Trail, take Values)) {
    visit(trail, :numbers(:decimal(Self.places), values.map(value => i128(value.units))))
  }
}

every record of Profiled is Profiled {
  fn columns(values: Batches<read Self>, trail: Trail, visit: fn(Trail, take Values)) {
    // A type that contains itself is followed only as deep as the data goes.
    if Self.facts.nests and values.is_empty() { return }

    presence_column(values, trail, visit)
    for part<F> in Self {
      enforced = ranges.in_rules(Self.facts.rules, part.name)
      inner = trail.part(part.name, part.index).within(enforced).expecting(part.note)
      F.columns(values.map<read F>(record => record[part]), inner, visit)
    }
  }

  fn search_by_line(edit found: Search) {
    for name in Self.facts.skipped { found.skipped.push("{Self.facts.name}.{name}") }
    for part<F> in Self { F.search(edit found) }
  }
}

// The case is a category, and each value that a case holds is a field that the other cases lack.
every variant of Profiled is Profiled {
  fn columns(values: Batches<read Self>, trail: Trail, visit: fn(Trail, take Values)) {
    if Self.facts.nests and values.is_empty() { return }

    visit(trail, :labels(values.map(value => case_name(value))))
    for case in Self {
      in_case = trail.field(case.name).expecting(case.note)

      // A case that holds nothing has no column, so a range on it would be dropped and not refused.
      if case.size == 0 and case.note is not none { visit(in_case, :labels(Batches {})) }

      for part<F> in case {
        is_lone = case.size == 1 and part.name.is_empty()
        inner = if is_lone { copy in_case } else { in_case.part(part.name, part.index) }
        held =
          values.filter_map<read F>(value => if value is case(parts) { parts[part] } else { none })
        F.columns(held, inner, visit)
      }
    }
  }

  fn search_by_line(edit found: Search) {
    for case in Self {
      for part<F> in case { F.search(edit found) }
    }
  }

  fn case_name(value: Self) -> Str {
    match value {
      for case(_) => case.name
    }
  }
}

// A refined or distinct type, a Box or a Frozen is profiled as what it holds.
every wrapper of Profiled is Profiled {
  fn columns(values: Batches<read Self>, trail: Trail, visit: fn(Trail, take Values)) {
    if Self.facts.nests and values.is_empty() { return }

    inner = trail.within(ranges.in_rules(Self.facts.rules, ""))
    for part<F> in Self {
      F.columns(values.map<read F>(wrapper => wrapper[part]), inner, visit)
    }
  }

  fn search_by_line(edit found: Search) {
    for part<F> in Self { F.search(edit found) }
  }
}

// A type that hides its fields, such as a Deque, is profiled as what a format would write for it.

every FromText is Profiled {
  fn columns(values: Batches<read Self>, trail: Trail, visit: fn(Trail, take Values)) {
    printed = values.map(value => "{value}")
    visit(trail, :texts(printed.map(text => text[..])))
  }
}

every StandIn of Profiled is Profiled {
  fn columns(values: Batches<read Self>, trail: Trail, visit: fn(Trail, take Values)) {
    // There's no `facts.nests` here, so a type that contains itself is known by coming up again.
    var inner = trail
    if values.is_empty() {
      if trail.absent_types.has(Self.facts.full_name) { return }
      inner.absent_types.push(Self.facts.full_name)
    }

    stand_ins = values.map(value => value.stand_in())
    Self.As.columns(stand_ins.map<read Self.As>(stand_in => stand_in), inner, visit)
  }

  fn search_by_line(edit found: Search) { Self.As.search(edit found) }
}
