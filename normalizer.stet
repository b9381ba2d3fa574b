// Turns a field's raw texts into categories, with the caller's normalizer.

import ./batches { Batches }

// Each raw text's category, or none if it counts as missing.
pub type Answers = Map<Str, Text?>

// Asking once for each text saves work, and keeps equal texts in one category even if the
// normalizer's answers vary.
pub fn ask(
  path: Str,
  raw: Batches<Str>,
  normalize: readonly fn(path: Str, raw: Str) -> Text?,
) -> Answers {
  var category_of = Answers()
  for text in raw.reference {
    _ = category_of.get_or_insert_by(text, () => normalize(path, text))
  }

  for text in raw.current {
    _ = category_of.get_or_insert_by(text, () => normalize(path, text))
  }

  category_of
}

// Leaves out the texts that have no category. The rest borrow their names from `category_of`.
pub fn apply(raw: Batches<Str>, category_of: Answers) -> Batches<Str> {
  claim if is_permutation(raw.reference, raw.current) {
    is_permutation(result.reference, result.current)
  }

  proof filter_map_keeps_permutation<Str>(
    raw.reference,
    raw.current,
    text => if category_of.get(text) is some(some(name)) { name[..] } else { none },
  )
  raw.filter_map<Str>(text => if category_of[text] is some(name) { name[..] } else { none })
}

proof fn filter_map_keeps_permutation<T: Exact>(a: [T], b: [T], convert: fn(T) -> T?) {
  claim if is_permutation(a, b) { is_permutation(a.filter_map(convert), b.filter_map(convert)) }

  prove every x in a.filter_map(convert) + b.filter_map(convert) {
    if is_permutation(a, b) {
      a.filter_map(convert).count_of(x) == b.filter_map(convert).count_of(x)
    }
  } by {
    // Each side is then a count over its own list, and order doesn't change a count.
    count_converted(a, convert, x)
    count_converted(b, convert, x)
  }
}

proof fn count_converted<T: Exact>(items: [T], convert: fn(T) -> T?, wanted: T) {
  claim items.filter_map(convert).count_of(wanted)
    == items.count(item => convert(item) is some(found) and identical(found, wanted))
}
