// The walk over a type can only be proved for a particular type, so this proves whole reports for a
// sample record. Without it, `profile` is tried on an unknown type, whose calls can't be followed.

import ./baselines
import ./batches { Batches }
import ./bins { Sizes }
import ./ends
import ./places { Place }
import ./stability { Options, Report, as_written }
import ./walk { Values }

pub data Address { country: Text }
pub data Loan { age: Int, income: F64?, is_new: Bool, address: Address, previous: Address? }

pub fn profile_loans(reference: [Loan], current: [Loan], options: Options) -> Report {
  claim succeeds == (not reference.is_empty() and not current.is_empty())
  claim if succeeds { result.fields.size == 6 }
  claim if succeeds { has_field(result, "age") }
  claim if succeeds { has_field(result, "income") }
  claim if succeeds { has_field(result, "is_new") }
  claim if succeeds { has_field(result, "address.country") }
  claim if succeeds { has_field(result, "previous") }
  claim if succeeds { has_field(result, "previous.country") }
  claim if succeeds and identical(reference, current) {
    every field in result.fields { field.psi == 0.0 }
  }

  stability.profile(reference, current, options)
}

spec fn has_field(report: Report, path: Str) -> Bool {
  report.fields.any(field => field.path == path)
}

// Summing up a column's reference alone, and then comparing its current values alone, gives the
// field that profiling both together does. Texts are left out, since a normalizer may answer each
// call differently.
pub fn summary_is_enough(
  place: Place,
  both: Values,
  sizes: Sizes,
  options: Options,
) -> ProofOnly<Bool> {
  claim result

  (reference, current): (Values, Values) = match both {
    :numbers(scale, keys) =>
      (:numbers(scale, reference_of(keys)), :numbers(scale, current_of(keys)))
    :labels(names) => (:labels(reference_of(names)), :labels(current_of(names)))
    :texts(_) => return proof_only(true)
  }

  direct = stability.profile_column(place, both, sizes, options, as_written)
  summary = baselines.summarize(place, reference, sizes.reference, options, as_written)
    else return proof_only(direct is none)
  allowed = ends.allowed_in(current, place.expected) else return proof_only(false)
  compared = baselines.compare_column(summary, place, current, allowed, sizes, as_written)
  proof_only(identical(compared, direct))
}

fn reference_of<T: Copy>(both: Batches<T>) -> Batches<T> { Batches { reference: both.reference } }
fn current_of<T: Copy>(both: Batches<T>) -> Batches<T> { Batches { current: both.current } }
