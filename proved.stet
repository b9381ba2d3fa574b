// The walk over a type can only be proved for a particular type, so this proves whole reports for a
// sample record. Without it, `profile` is tried on an unknown type, whose calls can't be followed.

import ./baselines { Baseline }
import ./batches { Batches }
import ./bins { Sizes }
import ./columns { Column }
import ./ends
import ./normalizer { Answers }
import ./places { Place }
import ./reports
import ./stability { Options, Report, at_least }
import ./walk { Profiled, Values }

pub data Address { country: Text }
pub data Loan { age: Int, income: F64?, is_new: Bool, address: Address, previous: Address? }

pub fn profile_loans(reference: [Loan], current: [Loan], options: Options) -> Report {
  claim succeeds == (not reference.is_empty() and not current.is_empty())
  claim if succeeds { result.fields.size == 6 }
  claim if succeeds { has_field(result, "age") }
  claim if succeeds { has_field(result, "income") }
  claim if succeeds { has_field(result, "is_new") }
  claim if succeeds { has_field(result, "address.country") }
  claim if succeeds { has_field(result, "previous") }
  claim if succeeds { has_field(result, "previous.country") }
  claim if succeeds and identical(reference, current) {
    every field in result.fields { field.psi == 0.0 }
  }

  stability.profile(reference, current, options)
}

pub data Mistaken { age: Int, country: Text }
Mistaken is Profiled { country as at_least(0) }

// A range that doesn't suit its field is never passed over, with a baseline or without.
pub fn profile_mistaken(reference: [Mistaken], current: [Mistaken]) -> Report {
  claim if not reference.is_empty() and not current.is_empty() {
    fails :unsuitable_range("country")
  }

  stability.profile(reference, current)
}

pub fn compare_mistaken(baseline: Baseline, current: [Mistaken]) -> Report {
  claim if not current.is_empty() { fails :unsuitable_range("country") }

  baseline.compare(current)
}

spec fn has_field(report: Report, path: Str) -> Bool {
  report.fields.any(field => field.path == path)
}

// Summing up a column's reference alone, and then comparing its current values alone, gives the
// field that profiling both together does. That takes the same answers from the normalizer.
pub fn summary_is_enough(
  place: Place,
  both: Values,
  answers: Answers,
  sizes: Sizes,
  options: Options,
) -> ProofOnly<Bool> {
  claim result

  (reference, current): (Values, Values) = match both {
    :numbers(scale, keys) =>
      (:numbers(scale, reference_of(keys)), :numbers(scale, current_of(keys)))
    :texts(raw) => (:texts(reference_of(raw)), :texts(current_of(raw)))
    :labels(names) => (:labels(reference_of(names)), :labels(current_of(names)))
  }

  found = ends.allowed_in(both, place.expected)
  if ends.allowed_in(reference, place.expected) != found
      or ends.allowed_in(current, place.expected) != found {
    return proof_only(false)
  }

  allowed = found else return proof_only(true)
  direct = reports.profile_column(place, Column.of(both, allowed, answers), sizes, options)
  summary = baselines.summarize(Column.of(reference, allowed, answers), sizes.reference, options)
  compared = baselines.compare_column(summary, place, Column.of(current, allowed, answers), sizes)
  proof_only(identical(compared, some(direct)))
}

fn reference_of<T: Copy>(both: Batches<T>) -> Batches<T> { Batches { reference: both.reference } }
fn current_of<T: Copy>(both: Batches<T>) -> Batches<T> { Batches { current: both.current } }
