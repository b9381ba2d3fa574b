// Makes what the walk finds ready to be binned, for a report or a baseline alike.

import ./batches { Batches }
import ./ends
import ./normalizer { Answers }
import ./number { Key, Scale }
import ./places { Place }
import ./ranges { Allowed }
import ./stability { Problem }
import ./walk { Profiled, Values }

// A field's values, once its ranges have been read and its texts have been normalized.
pub type Column = numbers(Scale, Allowed, Batches<Key>) | categories(Batches<Str>)

// Visits each column whose ranges suit it, and then fails if there were others, naming the last.
//
// This has no claims, since callers would have to prove them for their own records, and the prover
// can't follow the walk through a type that contains itself.
pub fn each_column<R: Profiled>(
  reference: [R],
  current: [R],
  normalize: readonly fn(path: Str, raw: Str) -> Text?,
  visit: fn(Place, Column),
) fails Problem {
  var misfit: Text? = none
  walk.through_batches(reference, current, (trail, values) => {
    place = trail.place
    allowed = ends.allowed_in(values, place.expected) else {
      misfit = place.path
      return
    }

    answers = if values is :texts(raw) {
      normalizer.ask(place.path, raw, normalize)
    } else {
      Answers()
    }

    visit(place, Column.of(values, allowed, answers))
  })

  if misfit is some(path) { fail :unsuitable_range(path) }
}

// The categories of texts are borrowed from `answers`.
pub fn Column.of(take values: Values, allowed: Allowed, answers: Answers) -> Column {
  claim if are_alike(old values) { result.is_alike() }

  match take values {
    :numbers(scale, keys) => :numbers(scale, allowed, keys)
    :texts(raw) => :categories(normalizer.apply(raw, answers))
    :labels(names) => :categories(names)
  }
}

// Whether the two batches have the same values, in any order.
pub spec fn are_alike(values: Values) -> Bool {
  match values {
    :numbers(_, keys) => is_permutation(keys.reference, keys.current)
    :texts(names) | :labels(names) => is_permutation(names.reference, names.current)
  }
}

pub spec fn Column.is_alike(self) -> Bool {
  match self {
    :numbers(_, _, keys) => is_permutation(keys.reference, keys.current)
    :categories(names) => is_permutation(names.reference, names.current)
  }
}
