// A reference batch that has been boiled down, so that later batches can be compared without it.

import ./bins { BatchSize, Sizes }
import ./categories { Tally }
import ./category_fields
import ./ends
import ./fields { Field }
import ./normalizer
import ./number_fields
import ./places { Place }
import ./ranges { Allowed }
import ./saving { LoadProblem }
import ./stability { Options, Problem, Report }
import ./summaries { Numbers, Summary }
import ./walk { Profiled, Values }

pub type Baseline {
  // How many records the reference had.
  internal readonly records: BatchSize,
  internal readonly options: Options,
  internal readonly kept: List<Kept>,
} where every field in kept { field.summary.size() <= records }
  // The fields are in the order of their paths, and no two share one.
  claim every j in 0..@kept.size {
    every i in 0..j { @kept[i].place.path < @kept[j].place.path }
  }

// One field of the reference.
internal data Kept { place: Place, summary: Summary }

// Makes a baseline from a reference batch. The options and the normalizer are as for `profile`.
pub fn Baseline.of<R: Profiled>(
  reference: [R],
  options: Options = Options {},
  normalize: readonly fn(path: Str, raw: Str) -> Text? = stability.as_written,
) -> Baseline fails Problem {
  if reference.is_empty() { fail :empty_reference }

  var kept = List<Kept>(), misfit: Text? = none
  walk.each_column<R>(reference, [], (trail, values) => {
    place = trail.place
    match summarize(place, values, reference.size, options, normalize) {
      some(summary) => kept.push(Kept { place, summary })
      none => misfit = place.path
    }
  })

  if misfit is some(path) { fail :unsuitable_range(path) }
  Baseline.assemble(reference.size, options, kept) catch shared { fail :shared_path(shared.path) }
}

internal data Shared { path: Text }

internal fn Baseline.assemble(
  records: BatchSize,
  options: Options,
  take kept: List<Kept>,
) -> Baseline fails Shared {
  kept.sort_by(field => field.place.path[..])
  if first_repeated(kept.map(field => field.place.path[..])) is some(path) { fail Shared { path } }
  Baseline { records, options, kept }
}

fn first_repeated(sorted: [Str]) -> Text? {
  claim (result is none) == every at in 1..sorted.size { sorted[at - 1] != sorted[at] }

  for at in 1..sorted.size {
    if sorted[at - 1] == sorted[at] { return sorted[at] }
  }

  none
}

// Returns none if the column's expected ranges don't suit it.
internal fn summarize(
  place: Place,
  values: Values,
  records: BatchSize,
  options: Options,
  normalize: readonly fn(path: Str, raw: Str) -> Text?,
) -> Summary? {
  allowed = try ends.allowed_in(values, place.expected)
  match values {
    :numbers(scale, keys) =>
      :numbers(Numbers.of(keys.reference, scale, allowed, options.max_bins, options.edge_digits))
    :texts(raw) => {
      category_of = normalizer.ask(place.path, raw, normalize)
      names = normalizer.apply(raw, category_of)
      :categories(Tally.of(names.reference, records, options.rare_below))
    }
    :labels(names) => :categories(Tally.of(names.reference, records, options.rare_below))
  }
}

// Returns JSON text for the caller to store. README.md describes it, and says what it reveals.
pub fn Baseline.save(self) -> Text { saving.save(self) }

// Reads the text that `save` gave. Any other text is safe to try.
pub fn Baseline.load(text: Str) -> Baseline fails LoadProblem { saving.load(text) }

// Gives the report that `profile` would give for the baseline's reference and options.
//
// The current batch may be of another type. A normalizer isn't kept, so give the same one again.
pub fn Baseline.compare<R: Profiled>(
  self,
  current: [R],
  normalize: readonly fn(path: Str, raw: Str) -> Text? = stability.as_written,
) -> Report fails Problem {
  if current.is_empty() { fail :empty_current }

  sizes = Sizes { reference: @records, current: current.size }
  var found = Comparison {}
  walk.each_column<R>([], current, (trail, values) => {
    place = trail.place
    allowed = ends.allowed_in(values, place.expected) else {
      found.misfit = place.path
      return
    }

    match compare_column(@summary_at(place.path), place, values, allowed, sizes, normalize) {
      some(field) => found.fields.push(field)
      none => found.changed.push(place.path)
    }
  })

  @finish(found, sizes)
}

// The current batch's fields, the paths of those that have changed, and the path of one whose range
// doesn't suit it.
data Comparison { fields: List<Field> = [], changed: List<Text> = [], misfit: Text? = none }

fn Baseline.summary_at(self, path: Str) -> read Summary? {
  claim (result is none) == every field in @kept { field.place.path != path }
  claim every field in @kept {
    if field.place.path == path { result is some(found) and identical(found, field.summary) }
  }

  field = try @kept.get(@kept.partition_point(field => field.place.path < path))
  if field.place.path == path { field.summary } else { none }
}

// Returns none if the field has changed. One that the baseline lacks had no values in the
// reference.
internal fn compare_column(
  kept: read Summary?,
  place: Place,
  values: Values,
  allowed: Allowed,
  sizes: Sizes,
  normalize: readonly fn(path: Str, raw: Str) -> Text?,
) -> Field? {
  claim (result is none) == (kept is some(summary) and has_changed(summary, values, allowed))
  claim if result is some(field) { field.path == place.path and field.sizes == sizes }

  match values {
    :numbers(scale, keys) => match kept {
      none => number_fields.against_numbers(place, Numbers { scale, allowed }, keys.current, sizes)
      some(:numbers(numbers)) if numbers.suits(scale, allowed) =>
        number_fields.against_numbers(place, numbers, keys.current, sizes)
      some(_) => none
    }
    :texts(raw) => {
      category_of = normalizer.ask(place.path, raw, normalize)
      compare_names(kept, place, normalizer.apply(raw, category_of).current, sizes)
    }
    :labels(names) => compare_names(kept, place, names.current, sizes)
  }
}

// Whether a field is now another kind of value, or its ranges allow different numbers.
spec fn has_changed(kept: Summary, values: Values, allowed: Allowed) -> Bool {
  match kept {
    :categories(_) => values is :numbers(_, _)
    :numbers(numbers) => not (values is :numbers(scale, _)
      and scale == numbers.scale
      and summaries.allow_the_same(numbers.allowed, allowed, scale))
  }
}

fn compare_names(kept: read Summary?, place: Place, current: [Str], sizes: Sizes) -> Field? {
  match kept {
    none => category_fields.against_categories(place, Tally.empty(), current, sizes)
    some(:categories(tally)) => category_fields.against_categories(place, tally, current, sizes)
    some(:numbers(_)) => none
  }
}

fn Baseline.finish(self, take found: Comparison, sizes: Sizes) -> Report fails Problem {
  claim if (old found).misfit is not none or not (old found).changed.is_empty() { fails }
  claim if succeeds {
    every field in (old found).fields { result.fields.has(field) }
  }

  claim if succeeds {
    every kept in @kept { result.fields.any(field => field.path == kept.place.path) }
  }

  if found.misfit is some(path) { fail :unsuitable_range(path) }

  paths = found.fields.map(field => field.path[..]) + found.changed.map(path => path[..])
  if first_repeated(paths.sorted()) is some(path) { fail :shared_path(path) }
  if found.changed.min() is some(path) { fail :changed_field(path) }

  in_current = Set.of(paths)
  var gone = List<Field>()
  for at, kept in @kept {
    invariant every done in @kept[..at] {
      in_current.has(done.place.path) or gone.any(field => field.path == done.place.path)
    }

    if not in_current.has(kept.place.path) { gone.push(kept.with_no_values(sizes)) }
  }

  prove every kept in @kept {
    (found.fields + gone).any(field => field.path == kept.place.path)
  }

  stability.report_of(take found.fields + gone, sizes)
}

// A field that the current batch lacks is missing in all of its records.
fn Kept.with_no_values(self, sizes: Sizes) -> Field {
  claim result.path == @place.path
  claim every bin in result.bins { bin.current == 0 or bin.kind is :missing }

  match @summary {
    :numbers(numbers) => number_fields.against_numbers(@place, numbers, [], sizes)
    :categories(tally) => category_fields.against_categories(@place, tally, [], sizes)
  }
}
