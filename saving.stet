// Writes a baseline as JSON text, and reads it back. README.md describes the format.

import json { Json }
import type_parts
import ./baselines { Baseline, Kept }
import ./bins { BatchSize }
import ./categories { Category, Share, Tally }
import ./ends { Expected, LineEnd }
import ./flaws { Flaw }
import ./number { Key, Number, Scale }
import ./parsing
import ./places { Place }
import ./quantiles { BinCount }
import ./ranges { Allowed, End, Range }
import ./rounding { DigitCount, Rounding }
import ./saved_edges
import ./spreads { Spread }
import ./stability { Options }
import ./summaries { Numbers }

const format_name = "stability baseline"
const format_version = 1

data Saved {
  format: Text,
  version: Int,
  records: BatchSize,
  max_bins: BinCount,
  rare_below: Share,
  edge_digits: DigitCount?,
  fields: List<SavedField>,
}

Saved is Json { is_saved = true }

data SavedField {
  path: Text,
  where_ranges: List<WhereRange>,
  line_ranges: List<LineRange>,
  values: SavedValues,
  // The other counts imply this, so it shows if one of them has been changed.
  missing: Size,
}

data WhereRange { unit: type_parts.Unit, low: End?, high: End? }
data LineRange { low: Text?, high: Text? }

type SavedValues = numbers(SavedNumbers) | categories(SavedCategories)

data SavedNumbers { kind: Scale, bins: SavedSpread?, violations: Size }

// The numbers are texts, since JSON has no infinity or dates, and many tools round a long number.
data SavedSpread { smallest: Text, largest: Text, edges: List<Text>, counts: List<Int> }

data SavedCategories { common: List<Category>, other: Size }

pub fn save(baseline: Baseline) -> Text {
  json.encode(Saved {
    format: format_name,
    version: format_version,
    records: baseline.records,
    max_bins: baseline.options.max_bins,
    rare_below: baseline.options.rare_below,
    edge_digits: baseline.options.edge_digits,
    fields: baseline.kept.map(field => save_field(field, baseline.records)),
  })
}

fn save_field(field: Kept, records: BatchSize) -> SavedField {
  SavedField {
    path: field.place.path,
    where_ranges: field.place.enforced.map(range => WhereRange {
      unit: range.unit,
      low: range.low,
      high: range.high,
    }),
    line_ranges: field.place.expected.map(range => LineRange {
      low: range.low.written(),
      high: range.high.written(),
    }),
    values: match field.summary {
      :numbers(numbers) => :numbers(SavedNumbers {
        kind: numbers.scale,
        bins: numbers.spread.map(spread => save_spread(spread, numbers.scale)),
        violations: numbers.violations,
      })
      :categories(tally) =>
        :categories(SavedCategories { common: tally.common, other: tally.rare() })
    },
    missing: records - field.summary.size(),
  }
}

fn save_spread(spread: Spread, scale: Scale) -> SavedSpread {
  SavedSpread {
    smallest: save_number(spread.smallest, scale),
    largest: save_number(spread.largest, scale),
    edges: spread.edges.map(edge => save_number(edge, scale)),
    counts: spread.counts,
  }
}

fn save_number(key: Key, scale: Scale) -> Text { "{Number { scale, key }}" }

pub type LoadProblem =
  // The text is cut short, isn't JSON, or isn't laid out as a baseline is.
  | malformed(reason: Text)
  | unknown_version(Int)
  // A field says what no reference batch could give.
  | impossible(path: Text, reason: Text)

LoadProblem is Shown {
  fn text(self) -> Text {
    match self {
      :malformed(reason) => "the text isn't a baseline: {reason}"
      :unknown_version(version) => "the baseline has the unknown version {version}"
      :impossible(path, reason) => "the baseline's field {path} is impossible: {reason}"
    }
  }
}

// This is read first, since another version may be laid out in any way.
data Header is Json { format: Text, version: Int }

pub fn load(text: Str) -> Baseline fails LoadProblem {
  claim never panics

  header = json.decode<Header>(text) catch e { fail :malformed("{e}") }
  if header.format != format_name { fail :malformed("its format isn't \"{format_name}\"") }
  if header.version != format_version { fail :unknown_version(header.version) }

  saved = json.decode_strict<Saved>(text) catch e { fail :malformed("{e}") }
  options = Options {
    max_bins: saved.max_bins,
    rare_below: saved.rare_below,
    edge_digits: saved.edge_digits,
  }

  var kept = List<Kept>()
  for field in saved.fields {
    invariant every done in kept { done.summary.size() <= saved.records }

    loaded = load_field(field, saved.records, options) catch flaw {
      fail :impossible(field.path, flaw.reason)
    }

    kept.push(loaded)
  }

  Baseline.assemble(saved.records, options, kept) catch shared {
    fail :impossible(shared.path, Flaw.repeated_path.reason)
  }
}

fn load_field(field: SavedField, records: BatchSize, options: Options) -> Kept fails Flaw {
  claim if succeeds { result.summary.size() <= records }

  place = Place {
    path: field.path,
    enforced: field.where_ranges.map(range => Range {
      unit: range.unit,
      low: range.low,
      high: range.high,
    }),
    expected: field.line_ranges.map(
      range => Expected(LineEnd.from_written(range.low), LineEnd.from_written(range.high))
    ),
  }

  size = Size.of(records - field.missing) else fail :wrong_total
  summary: summaries.Summary = match field.values {
    :numbers(saved) => :numbers(load_numbers(saved, place, size, options))
    :categories(_) if not place.expected.is_empty() => fail :unsuitable_range
    :categories(saved) =>
      :categories(Tally.restore(saved.common, saved.other, size, records, options.rare_below))
  }

  Kept { place, summary }
}

// `size` is how many records have a number.
fn load_numbers(saved: SavedNumbers, place: Place, size: Size, options: Options) -> Numbers
    fails Flaw {
  claim if succeeds { result.size() == size }

  scale = saved.kind
  allowed = ends.allowed_when_saved(scale, place.expected) else fail :unsuitable_range
  if saved.violations >= 1 and allowed.on(scale) == Allowed {}.on(scale) {
    fail :no_limit_to_violate
  }

  valid = Size.of(size - saved.violations) else fail :wrong_total
  binned = saved.bins else {
    if valid != 0 { fail :wrong_total }
    return Numbers { scale, allowed, violations: saved.violations }
  }

  spread = load_spread(binned, scale, valid, options)
  if not allowed.has(spread.smallest) or not allowed.has(spread.largest) { fail :out_of_range }
  Numbers { scale, allowed, spread, violations: saved.violations }
}

fn load_spread(saved: SavedSpread, scale: Scale, size: Size, options: Options) -> Spread
    fails Flaw {
  claim if succeeds { result.size == size }

  var edges = List<Key>()
  for edge in saved.edges { edges.push(load_number(edge, scale)) }

  smallest = load_number(saved.smallest, scale)
  largest = load_number(saved.largest, scale)
  spread = Spread.restore(smallest, largest, edges, saved.counts, size)
  is_rounded = Rounding.of(scale, options.edge_digits) is not none
  saved_edges.check(spread, options.max_bins, is_rounded)
  spread
}

fn load_number(text: Str, scale: Scale) -> Key fails Flaw {
  parsing.as_printed(scale, text) else fail :wrong_kind
}
