// Compares two batches of records, and says which of their fields have drifted.

pub module

import ./baselines
import ./bins
import ./categories
import ./ends { LineEnd }
import ./fields
import ./number
import ./quantiles
import ./ranges
import ./reports { survey }
import ./rounding
import ./saving
import ./skips
import ./walk

pub trait Profiled = walk.Profiled

// Every type meets this. Generic code asks for it of a Set's members or a Map's keys.
pub trait Searchable = skips.Searchable

pub type Report = reports.Report
pub type Baseline = baselines.Baseline
pub type LoadProblem = saving.LoadProblem
pub type Field = fields.Field
pub type Bin = bins.Bin
pub type BinKind = bins.BinKind
pub type Number = number.Number
pub type Range = ranges.Range
pub type Expected = ends.Expected
pub type End = ranges.End
pub type Sizes = bins.Sizes
pub type BatchSize = bins.BatchSize
pub type BinCount = quantiles.BinCount
pub type DigitCount = rounding.DigitCount
pub type Share = categories.Share

pub data Options {
  // The most bins of numbers that a field gets. Their edges are the reference's quantiles. Those
  // that tie on a number are merged, and that number also gets an edge below it.
  max_bins: BinCount = 10,
  // A category is pooled into the other bin if its share of the reference batch is less than this.
  rare_below: Share = 0.01,
  // The fewest significant digits that the edges of integers, decimals and floats are rounded to.
  edge_digits: DigitCount? = none,
}

// These declare a field's range in its record's line, as in `age as stability.between(18, 120)`.
// Each includes its ends, and a number outside it is a violation.
pub fn between<N: Profiled>(low: N, high: N) -> Expected {
  Expected(LineEnd.of(low), LineEnd.of(high))
}

pub fn at_least<N: Profiled>(low: N) -> Expected { Expected(LineEnd.of(low), :unlimited) }
pub fn at_most<N: Profiled>(high: N) -> Expected { Expected(:unlimited, LineEnd.of(high)) }

pub type Problem =
  // An empty batch has no shares to compare.
  | empty_reference
  | empty_current
  // A range is declared for a field that isn't a number, its ends aren't values of the field's
  // kind, they're the wrong way around, or it has nothing in common with the field's other ranges.
  // Ignoring it would hide the field's violations.
  | unsuitable_range(path: Text)
  // A baseline matches fields by path alone, so it can't tell apart two that share one.
  | shared_path(path: Text)
  // A field is another kind of value than in the baseline, or its ranges allow other numbers. The
  // baseline's counts can't be redone to suit it.
  | changed_field(path: Text)

Problem is Shown {
  fn text(self) -> Text {
    match self {
      :empty_reference => "the reference batch is empty"
      :empty_current => "the current batch is empty"
      :unsuitable_range(path) => "the range that's declared for {path} doesn't suit that field"
      :shared_path(path) => "two fields of one batch have the path {path}"
      :changed_field(path) => "{path} has changed its kind or its range since the baseline was made"
    }
  }
}

// Profiles every field of the current batch against the reference batch.
//
// `normalize` gets a text field's path and a raw value, and returns the value's category, or none
// to count it as missing. It's called once for each different value of a field.
pub fn profile<R: Profiled>(
  reference: [R],
  current: [R],
  options: Options = Options {},
  normalize: readonly fn(path: Str, raw: Str) -> Text? = as_written,
) -> Report fails Problem {
  claim if reference.is_empty() {
    fails :empty_reference
  } else if current.is_empty() {
    fails :empty_current
  } else {
    // Only an unsuitable range is refused, and otherwise the report has each field that was found.
    (last survey returned found and succeeds and is_permutation(result.fields, found))
      or any survey failed problem {
        problem is :unsuitable_range(path) and fails :unsuitable_range(path)
      }
  }

  claim if succeeds {
    result.sizes.reference == reference.size and result.sizes.current == current.size
  }

  claim before survey<R>(walked_reference, walked_current, _, used_options, _) {
    identical(walked_reference, reference)
      and identical(walked_current, current)
      and used_options == options
  }

  if reference.is_empty() { fail :empty_reference }
  if current.is_empty() { fail :empty_current }

  sizes = Sizes { reference: reference.size, current: current.size }
  Report.of(survey(reference, current, sizes, options, normalize), sizes)
}

// The default normalizer, which makes each text its own category.
pub fn as_written(_path: Str, raw: Str) -> Text? { raw }
