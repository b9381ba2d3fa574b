// A reference batch that has been boiled down, so that later batches can be compared without it.

import ./bins { BatchSize, Sizes }
import ./categories { Tally }
import ./columns { Profiled, Values }
import ./fields { Field }
import ./places { Place }
import ./ranges { Allowed }
import ./saving { LoadProblem }
import ./stability { Options, Problem, Report }
import ./summaries { Numbers, Summary }

pub type Baseline {
  // How many records the reference had.
  internal records: BatchSize,
  internal options: Options,
  // In the order of their paths.
  internal kept: List<Kept>,
} where every field in kept { field.summary.size() <= records }

// One field of the reference. Its place has just its path and its ranges.
internal data Kept { place: Place, summary: Summary }

// Makes a baseline from a reference batch. The options and the normalizer are as for `profile`.
pub fn Baseline.of<R: Profiled>(
  reference: [R],
  options: Options = Options {},
  normalize: readonly fn(path: Str, raw: Str) -> Text? = stability.as_written,
) -> Baseline fails Problem {
  if reference.is_empty() { fail :empty_reference }

  var kept = List<Kept>(), misfit: Text? = none
  columns.each_column<R>(reference, [], (place, values) => {
    match summarize(place, values, reference.size, options, normalize) {
      some(summary) => kept.push(Kept { place: place.declared(), summary })
      none => misfit = place.path
    }
  })

  if misfit is some(path) { fail :unsuitable_range(path) }
  Baseline.assemble(reference.size, options, kept) catch shared { fail :shared_path(shared.path) }
}

internal data Shared { path: Text }

internal fn Baseline.assemble(
  records: BatchSize,
  options: Options,
  take kept: List<Kept>,
) -> Baseline fails Shared {
  kept.sort_by(field => field.place.path[..])
  if first_repeated(kept.map(field => field.place.path[..])) is some(path) { fail Shared { path } }
  Baseline { records, options, kept }
}

fn first_repeated(sorted: [Str]) -> Text? {
  for at in 1..sorted.size {
    if sorted[at - 1] == sorted[at] { return sorted[at] }
  }

  none
}

// Returns none if the column's expected ranges don't suit it.
fn summarize(
  place: Place,
  values: Values,
  records: BatchSize,
  options: Options,
  normalize: readonly fn(path: Str, raw: Str) -> Text?,
) -> Summary? {
  allowed = try values.allowed_by(place.expected)
  match values {
    :numbers(scale, keys) => :numbers(Numbers.of(keys.reference, scale, allowed, options.max_bins))
    :texts(raw) => {
      category_of = fields.ask_normalizer(place.path, raw, normalize)
      names = fields.normalized(raw, category_of)
      :categories(Tally.of(names.reference, records, options.rare_below))
    }
    :labels(names) | :presence(names) =>
      :categories(Tally.of(names.reference, records, options.rare_below))
  }
}

// Returns JSON text for the caller to store. README.md describes it, and says what it reveals.
pub fn Baseline.save(self) -> Text { saving.save(self) }

// Reads the text that `save` gave. Any other text is safe to try.
pub fn Baseline.load(text: Str) -> Baseline fails LoadProblem { saving.load(text) }

// Gives the report that `profile` would give for the baseline's reference and options.
//
// The current batch may be of another type. A normalizer isn't kept, so give the same one again.
pub fn Baseline.compare<R: Profiled>(
  self,
  current: [R],
  normalize: readonly fn(path: Str, raw: Str) -> Text? = stability.as_written,
) -> Report fails Problem {
  if current.is_empty() { fail :empty_current }

  sizes = Sizes { reference: @records, current: current.size }
  var found = Comparison {}
  columns.each_column<R>([], current, (place, values) => {
    allowed = values.allowed_by(place.expected) else {
      found.misfit = place.path
      return
    }

    match compare_column(@summary_at(place.path), place, values, allowed, sizes, normalize) {
      some(field) => found.fields.push(field)
      none => found.changed.push(place.path)
    }
  })

  @finish(found, sizes)
}

// The current batch's fields, the paths of those that have changed, and the path of one whose range
// doesn't suit it.
data Comparison { fields: List<Field> = [], changed: List<Text> = [], misfit: Text? = none }

fn Baseline.summary_at(self, path: Str) -> read Summary? {
  field = try @kept.get(@kept.partition_point(field => field.place.path < path))
  if field.place.path == path { field.summary } else { none }
}

// Returns none if the field has changed. One that the baseline lacks had no values in the
// reference.
fn compare_column(
  kept: read Summary?,
  place: Place,
  values: Values,
  allowed: Allowed,
  sizes: Sizes,
  normalize: readonly fn(path: Str, raw: Str) -> Text?,
) -> Field? {
  match values {
    :numbers(scale, keys) => match kept {
      none => fields.against_numbers(place, Numbers { scale, allowed }, keys.current, sizes)
      some(:numbers(numbers)) if numbers.suits(scale, allowed) =>
        fields.against_numbers(place, numbers, keys.current, sizes)
      some(_) => none
    }
    :texts(raw) => {
      category_of = fields.ask_normalizer(place.path, raw, normalize)
      compare_names(kept, place, fields.normalized(raw, category_of).current, sizes)
    }
    :labels(names) | :presence(names) => compare_names(kept, place, names.current, sizes)
  }
}

fn compare_names(kept: read Summary?, place: Place, current: [Str], sizes: Sizes) -> Field? {
  match kept {
    none => fields.against_categories(place, Tally.empty(), current, sizes)
    some(:categories(tally)) => fields.against_categories(place, tally, current, sizes)
    some(:numbers(_)) => none
  }
}

fn Baseline.finish(self, take found: Comparison, sizes: Sizes) -> Report fails Problem {
  if found.misfit is some(path) { fail :unsuitable_range(path) }

  paths = found.fields.map(field => field.path[..]) + found.changed.map(path => path[..])
  if first_repeated(paths.sorted()) is some(path) { fail :shared_path(path) }
  if found.changed.min() is some(path) { fail :changed_field(path) }

  in_current = Set.of(paths)
  var gone = List<Field>()
  for field in @kept {
    if not in_current.has(field.place.path) { gone.push(field.with_no_values(sizes)) }
  }

  stability.report_of(take found.fields + gone, sizes)
}

// A field that the current batch lacks is missing in all of its records.
fn Kept.with_no_values(self, sizes: Sizes) -> Field {
  match @summary {
    :numbers(numbers) => fields.against_numbers(@place, numbers, [], sizes)
    :categories(tally) => fields.against_categories(@place, tally, [], sizes)
  }
}
