// The walk over a type can only be proved for a particular type, so this proves whole reports for a
// sample record. Without it, `profile` is tried on an unknown type, whose calls can't be followed.

import ./stability { Options, Report }

pub data Address { country: Text }
pub data Loan { age: Int, income: F64?, is_new: Bool, address: Address, previous: Address? }

pub fn profile_loans(reference: [Loan], current: [Loan], options: Options) -> Report {
  claim succeeds == (not reference.is_empty() and not current.is_empty())
  claim if succeeds { result.fields.size == 6 }
  claim if succeeds { has_field(result, "age") }
  claim if succeeds { has_field(result, "income") }
  claim if succeeds { has_field(result, "is_new") }
  claim if succeeds { has_field(result, "address.country") }
  claim if succeeds { has_field(result, "previous") }
  claim if succeeds { has_field(result, "previous.country") }
  claim if succeeds and identical(reference, current) {
    every field in result.fields { field.psi == 0.0 }
  }

  stability.profile(reference, current, options)
}

spec fn has_field(report: Report, path: Str) -> Bool {
  report.fields.any(field => field.path == path)
}
