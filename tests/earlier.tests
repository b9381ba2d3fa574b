// Loads texts that earlier releases saved.

import stability { Baseline, Profiled, Report, at_least }
import ./helpers { bins_of }

fn compare<R: Profiled>(text: Str, current: [R]) -> Report {
  baseline = Baseline.load(text) catch e { panic("{e}") }
  expect baseline.save() == text.lines().map(line => line.trim()).join("")
  baseline.compare(current)
}

test "a text with no edge below a tie keeps its bins" {
  text = `
    {"format":"stability baseline","version":1,"records":1000,"max_bins":10,"rare_below":0.01,
      "fields":[{"path":"","where_ranges":[],"line_ranges":[],
        "values":{"numbers":{"kind":"whole",
          "bins":{"smallest":"-1","largest":"80","edges":["0"],"counts":[920,80]},"violations":0}},
        "missing":0}]}
    `
  current = List.filled(920, -1) + List.filled_by(80, at => at + 1)
  expect bins_of(compare(text, current), "") == "to 0 920/920, rest 80/80"
}

test "a text that lost its edges to rounding keeps its bins" {
  text = `
    {"format":"stability baseline","version":1,"records":601,"max_bins":10,"rare_below":0.01,
      "edge_digits":2,"fields":[{"path":"","where_ranges":[],"line_ranges":[],
        "values":{"numbers":{"kind":"whole",
          "bins":{"smallest":"1999","largest":"2026","edges":["2000"],"counts":[1,600]},
          "violations":0}},
        "missing":0}]}
    `
  expect bins_of(compare(text, List.filled(600, 2026)), "") == "to 2000 1/0, rest 600/600"
}

type Fraction = Decimal(18)
type Usd = Decimal(2)
data Stake { part: Fraction }
data Dose { level: F32 }
data Fund { worth: Usd }

test "a text with a record on a limit that's only approximate loads" {
  stakes = `
    {"format":"stability baseline","version":1,"records":2,"max_bins":10,"rare_below":0.01,
      "fields":[{"path":"part",
        "where_ranges":[{"unit":"number","high":{"value":"0.3333333333333333","is_open":false}}],
        "line_ranges":[],"values":{"numbers":{"kind":{"decimal":18},
          "bins":{"smallest":"0.100000000000000000","largest":"0.333333333333333333",
            "edges":["0.100000000000000000"],"counts":[1,1]},"violations":0}},
        "missing":0}]}
    `
  expect bins_of(compare(stakes, [Stake { part: 0.1 }]), "part")
    == "to 0.100000000000000000 1/1, rest 1/0"

  doses = `
    {"format":"stability baseline","version":1,"records":2,"max_bins":10,"rare_below":0.01,
      "fields":[{"path":"level",
        "where_ranges":[{"unit":"number","high":{"value":"0.09999999999999998","is_open":false}}],
        "line_ranges":[],"values":{"numbers":{"kind":"float32",
          "bins":{"smallest":"0","largest":"0.100000024","edges":["0"],"counts":[1,1]},
          "violations":0}},
        "missing":0}]}
    `
  expect bins_of(compare(doses, [Dose { level: 0.0 }]), "level") == "to 0 1/1, rest 1/0"

  funds = `
    {"format":"stability baseline","version":1,"records":1,"max_bins":10,"rare_below":0.01,
      "fields":[{"path":"worth",
        "where_ranges":[{"unit":"number","low":{"value":"12345678901234568","is_open":false}}],
        "line_ranges":[],"values":{"numbers":{"kind":{"decimal":2},
          "bins":{"smallest":"12345678901234567.89","largest":"12345678901234567.89",
            "edges":[],"counts":[1]},"violations":0}},
        "missing":0}]}
    `
  expect bins_of(compare(funds, [Fund { worth: 12345678901234567.89 }]), "worth")
    == "= 12345678901234567.89 1/1"
}

data Call { wait: Duration }
data Amended { wait: Duration }
Call is Profiled { wait as at_least("1500ns") }
Amended is Profiled { wait as at_least(1us) }

test "a text with an end that's now refused keeps the counts that it was given" {
  text = `
    {"format":"stability baseline","version":1,"records":3,"max_bins":10,"rare_below":0.01,
      "fields":[{"path":"wait","where_ranges":[],"line_ranges":[{"low":"1500ns"}],
        "values":{"numbers":{"kind":"duration",
          "bins":{"smallest":"0.001ms","largest":"0.002ms","edges":["0.001ms"],"counts":[1,1]},
          "violations":1}},
        "missing":0}]}
    `
  expect bins_of(compare(text, [Amended { wait: 1us }]), "wait")
    == "to 0.001ms 1/1, rest 1/0, violations 1/0"
  expect compare(text, [Call { wait: 1us }]) fails :unsuitable_range("wait")
}
