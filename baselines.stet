// A reference batch that has been boiled down, so that later batches can be compared without it.

import ./bins { BatchSize, Sizes }
import ./categories { Tally }
import ./category_fields { against_categories }
import ./columns { Column }
import ./fields { Field }
import ./number_fields { against_numbers }
import ./places { Place }
import ./reports { Report }
import ./saving { LoadProblem }
import ./stability { Options, Problem }
import ./summaries { Numbers, Summary }
import ./walk { Profiled }

pub type Baseline {
  // How many records the reference had.
  internal readonly records: BatchSize,
  internal readonly options: Options,
  internal readonly kept: List<Kept>,
} where every field in kept { field.summary.size() <= records }
  // The fields are in the order of their paths, and no two share one.
  claim every j in 0..@kept.size {
    every i in 0..j { @kept[i].place.path < @kept[j].place.path }
  }

// One field of the reference.
internal data Kept { place: Place, summary: Summary }

// Makes a baseline from a reference batch. The options and the normalizer are as for `profile`.
pub fn Baseline.of<R: Profiled>(
  reference: [R],
  options: Options = Options {},
  normalize: readonly fn(path: Str, raw: Str) -> Text? = stability.as_written,
) -> Baseline fails Problem {
  if reference.is_empty() { fail :empty_reference }

  var kept = List<Kept>()
  columns.each_column<R>(reference, [], normalize, (place, column) => {
    kept.push(Kept { place, summary: summarize(column, reference.size, options) })
  })

  Baseline.assemble(reference.size, options, kept) catch shared { fail :shared_path(shared.path) }
}

internal data Shared { path: Text }

internal fn Baseline.assemble(
  records: BatchSize,
  options: Options,
  take kept: List<Kept>,
) -> Baseline fails Shared {
  kept.sort_by(field => field.place.path[..])
  if first_repeated(kept.map(field => field.place.path[..])) is some(path) { fail Shared { path } }
  Baseline { records, options, kept }
}

fn first_repeated(sorted: [Str]) -> Text? {
  claim (result is none) == every at in 1..sorted.size { sorted[at - 1] != sorted[at] }

  for at in 1..sorted.size {
    if sorted[at - 1] == sorted[at] { return sorted[at] }
  }

  none
}

internal fn summarize(column: Column, records: BatchSize, options: Options) -> Summary {
  match column {
    :numbers(scale, allowed, keys) =>
      :numbers(Numbers.of(keys.reference, scale, allowed, options.max_bins, options.edge_digits))
    :categories(names) => :categories(Tally.of(names.reference, records, options.rare_below))
  }
}

// Returns JSON text for the caller to store. README.md describes it, and says what it reveals.
pub fn Baseline.save(self) -> Text { saving.save(self) }

// Reads the text that `save` gave. Any other text is safe to try.
pub fn Baseline.load(text: Str) -> Baseline fails LoadProblem { saving.load(text) }

// Gives the report that `profile` would give for the baseline's reference and options.
//
// The current batch may be of another type. A normalizer isn't kept, so give the same one again.
pub fn Baseline.compare<R: Profiled>(
  self,
  current: [R],
  normalize: readonly fn(path: Str, raw: Str) -> Text? = stability.as_written,
) -> Report fails Problem {
  if current.is_empty() { fail :empty_current }

  sizes = Sizes { reference: @records, current: current.size }
  var found = Comparison {}
  columns.each_column<R>([], current, normalize, (place, column) => {
    match compare_column(@summary_at(place.path), place, column, sizes) {
      some(field) => found.fields.push(field)
      none => found.changed.push(place.path)
    }
  })

  @finish(found, sizes)
}

// The current batch's fields, and the paths of those that have changed.
data Comparison { fields: List<Field> = [], changed: List<Text> = [] }

fn Baseline.summary_at(self, path: Str) -> read Summary? {
  claim (result is none) == every field in @kept { field.place.path != path }
  claim every field in @kept {
    if field.place.path == path { result is some(found) and identical(found, field.summary) }
  }

  field = try @kept.get(@kept.partition_point(field => field.place.path < path))
  if field.place.path == path { field.summary } else { none }
}

// Returns none if the field has changed. One that the baseline lacks had no values in the
// reference.
internal fn compare_column(
  kept: read Summary?,
  place: Place,
  column: Column,
  sizes: Sizes,
) -> Field? {
  claim (result is none) == (kept is some(summary) and has_changed(summary, column))
  claim if result is some(field) { field.path == place.path and field.sizes == sizes }

  match column {
    :numbers(scale, allowed, keys) => match kept {
      none => against_numbers(place, Numbers { scale, allowed }, keys.current, sizes)
      some(:numbers(numbers)) if numbers.suits(scale, allowed) =>
        against_numbers(place, numbers, keys.current, sizes)
      some(_) => none
    }
    :categories(names) => match kept {
      none => against_categories(place, Tally.empty(), names.current, sizes)
      some(:categories(tally)) => against_categories(place, tally, names.current, sizes)
      some(:numbers(_)) => none
    }
  }
}

// Whether a field is now another kind of value, or its ranges allow different numbers.
spec fn has_changed(kept: Summary, column: Column) -> Bool {
  match kept {
    :categories(_) => column is :numbers(_, _, _)
    :numbers(numbers) => not (column is :numbers(scale, allowed, _)
      and scale == numbers.scale
      and summaries.allow_the_same(numbers.allowed, allowed, scale))
  }
}

fn Baseline.finish(self, take found: Comparison, sizes: Sizes) -> Report fails Problem {
  claim if not (old found).changed.is_empty() { fails }
  claim if succeeds {
    every field in (old found).fields { result.fields.has(field) }
  }

  claim if succeeds {
    every kept in @kept { result.fields.any(field => field.path == kept.place.path) }
  }

  paths = found.fields.map(field => field.path[..]) + found.changed.map(path => path[..])
  if first_repeated(paths.sorted()) is some(path) { fail :shared_path(path) }
  if found.changed.min() is some(path) { fail :changed_field(path) }

  in_current = Set.of(paths)
  var gone = List<Field>()
  for at, kept in @kept {
    invariant every done in @kept[..at] {
      in_current.has(done.place.path) or gone.any(field => field.path == done.place.path)
    }

    if not in_current.has(kept.place.path) { gone.push(kept.with_no_values(sizes)) }
  }

  prove every kept in @kept {
    (found.fields + gone).any(field => field.path == kept.place.path)
  }

  Report.of(take found.fields + gone, sizes)
}

// A field that the current batch lacks is missing in all of its records.
fn Kept.with_no_values(self, sizes: Sizes) -> Field {
  claim result.path == @place.path
  claim every bin in result.bins { bin.current == 0 or bin.kind is :missing }

  match @summary {
    :numbers(numbers) => against_numbers(@place, numbers, [], sizes)
    :categories(tally) => against_categories(@place, tally, [], sizes)
  }
}
