// Loads texts that earlier releases saved, and that today's wouldn't.

import stability { Baseline, Profiled, Report }
import ./helpers { bins_of }

fn compare<R: Profiled>(text: Str, current: [R]) -> Report {
  baseline = Baseline.load(text) catch e { panic("{e}") }
  expect baseline.save() == text.lines().map(line => line.trim()).join("")
  baseline.compare(current)
}

test "a text with no edge below a tie keeps its bins" {
  text = `
    {"format":"stability baseline","version":1,"records":1000,"max_bins":10,"rare_below":0.01,
      "fields":[{"path":"","where_ranges":[],"line_ranges":[],
        "values":{"numbers":{"kind":"whole",
          "bins":{"smallest":"-1","largest":"80","edges":["0"],"counts":[920,80]},"violations":0}},
        "missing":0}]}
    `
  current = List.filled(920, -1) + List.filled_by(80, at => at + 1)
  expect bins_of(compare(text, current), "") == "to 0 920/920, rest 80/80"
}

test "a text that lost its edges to rounding keeps its bins" {
  text = `
    {"format":"stability baseline","version":1,"records":601,"max_bins":10,"rare_below":0.01,
      "edge_digits":2,"fields":[{"path":"","where_ranges":[],"line_ranges":[],
        "values":{"numbers":{"kind":"whole",
          "bins":{"smallest":"1999","largest":"2026","edges":["2000"],"counts":[1,600]},
          "violations":0}},
        "missing":0}]}
    `
  expect bins_of(compare(text, List.filled(600, 2026)), "") == "to 2000 1/0, rest 600/600"
}
