// Keeps skipped fields out of paths.
//
// A Set's member or a Map's key is printed whole in its path, and printing knows nothing of `skip`.
// So a key's type is searched when the program is built. A key needn't be Profiled, so the search
// has a trait of its own, which every type meets.

import type_parts { Array, Optional, Read, Refused, Slice }
import ./walk { Profiled }

// The types that have been entered, and the skipped fields that they have.
pub data Search { seen: Set<Text> = Set(), skipped: List<Text> = [] }

// Returns false if the type has been entered before, as one that contains itself will have been.
fn Search.enter(edit self, full_name: Str) -> Bool { @seen.add(full_name) }

pub trait Searchable reads {
  internal search(edit _found: Search) {}
}

// Prints a key for a path. A call doesn't build if K has a skipped field anywhere inside it.
pub fn printed_key<K: Shown + Searchable>(key: K) -> Text {
  // Naming the constant makes the compiler work it out for K, which is what runs the search.
  checked_at_build_time<K>
  "{key}"
}

const checked_at_build_time<K: Searchable>: () = refuse_skipped<K>()

fn refuse_skipped<K: Searchable>() fails Refused {
  var found = Search {}
  K.search(edit found)
  if found.skipped.first() is some(field) {
    fail Refused {
      message: "A Set or a Map can't be profiled, since its path would show the skipped field "
        + "{field}, which is inside its members or keys. Skip the Set or the Map too.",
    }
  }
}

Optional<T: Searchable> is Searchable {
  fn search(edit found: Search) { T.search(edit found) }
}

Read<T: Searchable> is Searchable {
  fn search(edit found: Search) { T.search(edit found) }
}

List<T: Searchable> is Searchable {
  fn search(edit found: Search) { T.search(edit found) }
}

Slice<T: Searchable> is Searchable {
  fn search(edit found: Search) { T.search(edit found) }
}

Array<T: Searchable, n> is Searchable {
  fn search(edit found: Search) { T.search(edit found) }
}

// A key can't hold a Map or a Set, but its stand-in can.

Map<K: Key + Searchable, V: Searchable> is Searchable {
  fn search(edit found: Search) {
    K.search(edit found)
    V.search(edit found)
  }
}

Set<K: Key + Searchable> is Searchable {
  fn search(edit found: Search) { K.search(edit found) }
}

// The first of these blocks that fits a type is the one that's used.

// What a line skips or lends is only told to Profiled. This fits a type with a stand-in too.
every Profiled is Searchable {
  fn search(edit found: Search) {
    if found.enter(Self.facts.full_name) { Self.search_by_line(edit found) }
  }
}

every record of Searchable is Searchable {
  fn search(edit found: Search) {
    if not found.enter(Self.facts.full_name) { return }
    for part<F> in Self { F.search(edit found) }
  }
}

every variant of Searchable is Searchable {
  fn search(edit found: Search) {
    if not found.enter(Self.facts.full_name) { return }
    for case in Self {
      for part<F> in case { F.search(edit found) }
    }
  }
}

every wrapper of Searchable is Searchable {
  fn search(edit found: Search) {
    if not found.enter(Self.facts.full_name) { return }
    for part<F> in Self { F.search(edit found) }
  }
}

// This has no parts, or hides them.
every other type is Searchable {}
