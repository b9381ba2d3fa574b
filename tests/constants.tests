// Checks numbers that have just one value in the reference.

import stability { Options, Profiled, profile }
import ./helpers { bins_of }

data Loan { fee: Int }

fn loans(fee: Int) -> List<Loan> { List.filled(1000, Loan { fee }) }

test "a constant that moves has drifted" {
  report = profile(loans(0), loans(5))
  expect bins_of(report, "fee") == "= 0 1000/0, other 0/1000"
  expect "{report}" == """
    field      psi  notes
    fee    15.1942  1000 beyond the reference
    """

  fee = try report.field("fee")
  expect fee.edges().is_empty() and fee.beyond_reference == 1000
  expect "{fee}" == """
    fee  psi 15.1942
    bin    reference          current            term
    = 0         1000  100.0%        0    0.0%  7.5971
    other          0    0.0%     1000  100.0%  7.5971
    """
}

test "a constant that stays has one bin, and scores zero" {
  report = profile(loans(0), loans(0))
  expect bins_of(report, "fee") == "= 0 1000/1000"
  expect report.fields[0].psi == 0.0
}

test "a caller can read a constant's number" {
  report = profile([2.5], [1.0])
  expect report.fields[0].bins[0].kind is :constant(number) and number.to_float() == 2.5
}

data Charge { fee: F64? }
Charge is Profiled { fee as stability.at_least(0) }

fn charges(fees: List<F64?>) -> List<Charge> { fees.map(fee => Charge { fee }) }

test "violations and missing values don't keep a number from being a constant" {
  reference = charges([0.0, -0.0, 0.0, -1.0, none])
  current = charges([0.0, 7.0, 7.0, -3.0, none])
  report = profile(reference, current, each(Options {}, Options { max_bins: 1 }))
  expect bins_of(report, "fee") == "= 0 3/1, other 0/2, violations 1/1, missing 1/1"
  expect "{report}".lines()[1] == "fee    0.8553  1 violation; 2 beyond the reference"
}

test "with no number in the reference, new ones are noted as never seen before" {
  report = profile(charges([none, -1.0]), charges([7.0, 7.0]))
  expect bins_of(report, "fee") == "other 0/2, violations 1/0, missing 1/0"
  expect "{report}".lines()[1].ends_with("  2 never seen before")
}

test "a constant that goes missing is noted as newly missing" {
  report = profile(charges([0.0, 0.0]), charges([none, 7.0]))
  expect "{report}".lines()[1].ends_with("  1 newly missing; 1 beyond the reference")
}

data Post { tags: List<Text> }

fn posts(sizes: [Size]) -> List<Post> { sizes.map(size => Post { tags: List.filled(size, "a") }) }

test "a collection's size can be a constant" {
  report = profile(posts([1, 1, 1, 1]), posts([1, 1, 2, 0]))
  expect bins_of(report, "tags.size") == "= 1 4/2, other 0/2"
  expect report.field("tags.size")?.psi.to_fixed(4) == "0.8664"
}
