// A report, and how one is made from two batches.

import ./bins { Sizes }
import ./category_fields { of_categories }
import ./columns { Column }
import ./fields { Field }
import ./number_fields { of_numbers }
import ./places { Place }
import ./printing
import ./stability { Options, Problem }
import ./walk { Profiled }

// The `where` isn't a claim, since callers would have to prove that for their own records, and the
// prover can't follow the walk through a type that contains itself.
pub type Report {
  // The most drifted come first, and those that tie are in the order of their paths.
  pub readonly fields: List<Field>,
  pub readonly sizes: Sizes,
} where every field in fields { field.sizes == sizes }
  claim is_ranked(@fields)

// No field comes after one that has drifted less, or that ties with it and has a later path.
spec fn is_ranked(ranked: [Field]) -> Bool {
  every j in 0..ranked.size {
    every i in 0..j {
      ranked[i].psi > ranked[j].psi
        or (ranked[i].psi == ranked[j].psi and ranked[i].path <= ranked[j].path)
    }
  }
}

Report is Equal

// A table of the fields and their scores.
Report is Shown {
  fn text(self) -> Text { printing.ranking(@fields) }
}

pub fn Report.field(self, path: Str) -> read Field? {
  @fields.first_where(field => field.path == path)
}

// Ranks the fields.
internal fn Report.of(take found: List<Field>, sizes: Sizes) -> Report {
  claim every path: Str {
    result.fields.any(field => field.path == path) == (old found).any(field => field.path == path)
  }

  claim if (old found).all(field => field.psi == 0.0) {
    every field in result.fields { field.psi == 0.0 }
  }

  found.sort_by(field => (-field.psi, field.path[..]))
  Report { fields: found, sizes }
}

// Profiles each field. This has no claims, for the same reason as `each_column`.
internal fn survey<R: Profiled>(
  reference: [R],
  current: [R],
  sizes: Sizes,
  options: Options,
  normalize: readonly fn(path: Str, raw: Str) -> Text?,
) -> List<Field> fails Problem {
  var found = List<Field>()
  columns.each_column(reference, current, normalize, (place, column) => {
    found.push(profile_column(place, column, sizes, options))
  })

  found
}

internal fn profile_column(place: Place, column: Column, sizes: Sizes, options: Options) -> Field {
  claim result.path == place.path and result.sizes == sizes
  claim if sizes.reference == sizes.current and column.is_alike() { result.psi == 0.0 }

  match column {
    :numbers(scale, allowed, keys) =>
      of_numbers(place, keys, scale, allowed, sizes, options.max_bins, options.edge_digits)
    :categories(names) => of_categories(place, names, sizes, options.rare_below)
  }
}
