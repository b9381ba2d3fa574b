// Checks that a number that's common enough for quantiles to tie on it has a bin of its own.

import stability { Options, Profiled, at_least }
import ./helpers { bins_of, profile_both_ways }

fn days_late(usual: Int) -> List<Int> {
  List.filled(20, -1) + List.filled(900, usual) + List.filled_by(80, at => at + 1)
}

test "a common number that turns into a rare lower one is drift" {
  report = profile_both_ways(days_late(0), days_late(-1))
  expect bins_of(report, "") == "to -1 20/920, to 0 900/0, rest 80/80"
  expect report.fields[0].psi.to_fixed(4) == "10.1880"
}

test "it takes two quantiles to give a number its own bin" {
  batch = [1, 2, 5, 5, 5, 5, 5, 5, 8, 9]
  (max_bins, expected) = each((3, "to 2 2/2, to 5 6/6, rest 2/2"), (2, "to 5 8/8, rest 2/2"))
  report = profile_both_ways(batch, batch, Options { max_bins })
  expect bins_of(report, "") == expected
  expect report.fields[0].psi == 0.0
}

data Invoice { days_late: Int }
Invoice is Profiled { days_late as at_least(0) }

test "a violation isn't the number below a common one" {
  batch = days_late(0).map(days_late => Invoice { days_late })
  expect bins_of(profile_both_ways(batch, batch), "days_late")
    == "to 0 900/900, rest 80/80, violations 20/20"
}

type Others = List<i8> where 1 <= it.size <= 30
type MaxBins = Int where 3 <= it <= 40

test "a number that would fill two bins can't turn into another of the reference's unseen" (
  others: Others,
  common: i8,
  max_bins: MaxBins,
) {
  var reference = others + [common]
  while reference.count(number => number == common) * max_bins < 2 * reference.size {
    reference.push(common)
  }

  for other in others.filter(other => other != common) {
    current = reference.map(number => if number == common { other } else { number })
    expect profile_both_ways(reference, current, Options { max_bins }).fields[0].psi > 0.0
  }
}
