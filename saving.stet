// Writes a baseline as JSON text. README.md describes the format.

import json { Json }
import type_parts
import ./baselines { Baseline, Kept }
import ./bins { BatchSize }
import ./categories { Category, Share }
import ./number { Key, Number, Scale }
import ./quantiles { BinCount, Spread }
import ./ranges { End }

const format_name = "stability baseline"
const format_version = 1

data Saved {
  format: Text,
  version: Int,
  records: BatchSize,
  max_bins: BinCount,
  rare_below: Share,
  fields: List<SavedField>,
}

Saved is Json { is_saved = true }

data SavedField {
  path: Text,
  where_ranges: List<WhereRange>,
  line_ranges: List<LineRange>,
  values: SavedValues,
  // The other counts imply this, so it shows if one of them has been changed.
  missing: Size,
}

data WhereRange { unit: type_parts.Unit, low: End?, high: End? }
data LineRange { low: Text?, high: Text? }

type SavedValues = numbers(SavedNumbers) | categories(SavedCategories)

data SavedNumbers { kind: Scale, bins: SavedSpread?, violations: Size }

// The numbers are texts, since JSON has no infinity or dates, and many tools round a long number.
data SavedSpread { smallest: Text, largest: Text, edges: List<Text>, counts: List<Size> }

data SavedCategories { common: List<Category>, other: Size }

pub fn save(baseline: Baseline) -> Text {
  json.encode(Saved {
    format: format_name,
    version: format_version,
    records: baseline.records,
    max_bins: baseline.options.max_bins,
    rare_below: baseline.options.rare_below,
    fields: baseline.kept.map(field => save_field(field, baseline.records)),
  })
}

fn save_field(field: Kept, records: BatchSize) -> SavedField {
  SavedField {
    path: field.place.path,
    where_ranges: field.place.enforced.map(range => WhereRange {
      unit: range.unit,
      low: range.low,
      high: range.high,
    }),
    line_ranges: field.place.expected.map(range => LineRange { low: range.low, high: range.high }),
    values: match field.summary {
      :numbers(numbers) => :numbers(SavedNumbers {
        kind: numbers.scale,
        bins: numbers.spread.map(spread => save_spread(spread, numbers.scale)),
        violations: numbers.violations,
      })
      :categories(tally) =>
        :categories(SavedCategories { common: tally.common, other: tally.rare() })
    },
    missing: records - field.summary.size(),
  }
}

fn save_spread(spread: Spread, scale: Scale) -> SavedSpread {
  SavedSpread {
    smallest: save_number(spread.smallest, scale),
    largest: save_number(spread.largest, scale),
    edges: spread.edges.map(edge => save_number(edge, scale)),
    counts: spread.counts.map(count => Size(count)),
  }
}

fn save_number(key: Key, scale: Scale) -> Text { "{Number { scale, key }}" }
