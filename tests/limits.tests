// Shows the limits that README.md lists, and the ways round them that it gives.

import bitset { BitSet }
import stability { Baseline, Options, Profiled, Report, at_least, at_most, profile }
import u128 { U128 }
import ./helpers { baseline_of, bins_of, paths, profile_both_ways, ranges_of, ranking_of }

fn has_drifted(report: Report) -> Bool { report.fields.any(field => field.psi > 0.0) }

test "a shift among pooled categories is only seen with a lower rare_below" {
  codes = List.filled_by(10_000, at => "{at % 200}")
  unknown: List<Text> = List.filled(10_000, "UNKNOWN")
  pooled = profile_both_ways(codes, unknown)
  expect bins_of(pooled, "") == "other 10000/10000" and not has_drifted(pooled)

  named = profile_both_ways(codes, unknown, Options { rare_below: 0.001 })
  expect bins_of(named, "")
    == codes[..200].sorted().map(code => "'{code}' 50/0, ").join("") + "other 0/10000"
  expect named.fields[0].psi.to_fixed(4) == "14.4621"
}

fn reasons(count: Int) -> List<Text?> {
  List.filled_by(10_000, at => if at < 400 { some("{at % count}") } else { none })
}

test "a field that's usually missing has its categories pooled" {
  expect bins_of(profile(reasons(5), reasons(1)), "") == "other 400/400, missing 9600/9600"
  expect has_drifted(profile(reasons(5), reasons(1), Options { rare_below: 0.001 }))
}

fn mostly_zero(step: Int) -> List<Int> {
  List.filled(950, 0) + List.filled_by(50, at => (at + 1) * step)
}

test "a shift within one bin is only scored with more bins" {
  expect ranking_of(profile(mostly_zero(1), mostly_zero(1000)))
    == ["0.0000 50 beyond the reference"]
  expect has_drifted(profile(mostly_zero(1), mostly_zero(1000), Options { max_bins: 100 }))
}

test "a small batch that lacks some categories scores higher against a larger reference" {
  current = List.filled_by(60, at => "{at}")
  [small, large] = [800, 80_000].map(size => {
    profile(List.filled_by(size, at => "{at % 80}"), current).fields[0].psi
  }) else panic("there are two sizes")

  expect 0.25 < small < large
}

test "sorting a list is drift" {
  unsorted: List<List<Int>> = [[2, 1]]
  expect has_drifted(baseline_of(unsorted).compare(unsorted.map(list => list.sorted())))
}

fn only_key(key: Text) -> Map<Text, Int?> { Map.of_pairs([(key, none)]) }

test "a Map's key isn't seen if it holds no value, but a Set's member is" {
  expect not has_drifted(profile([only_key("email")], [only_key("sms")]))
  expect has_drifted(profile([Set.of(["email"])], [Set.of(["sms"])]))
}

data Wide { n: U128, bits: BitSet }
Wide is Profiled { n as at_most(100) }

test "a U128 or a BitSet goes by its words" {
  batch = [Wide { n: U128 { high: 1, low: 5 }, bits: BitSet.of([0, 1, 64]) }]
  report = profile(batch, batch)
  expect paths(report) == ["bits.size", "bits[0]", "bits[1]", "n.high", "n.low"]
  expect report.fields.all(field => field.violations() == 0)
}

data Unshown {
  digit: Int where it is 1..=9 = 1,
  share: F64 where it <= 2.0 / 3.0 = 0.5,
  at: Moment where it >= Moment.epoch() = Moment.epoch(),
}

test "some limits in a where aren't shown" {
  expect ranges_of(profile([Unshown {}], [Unshown {}]), each("digit", "share", "at")) == ""
}

data Floated { rate: F64, n: Int }

Floated is Profiled {
  rate as at_most(F32(0.1))
  n as at_least(1152921504606846976.0)
}

test "a float end on a field of another kind goes by how it prints" {
  batch = [Floated { rate: F32(0.1), n: 1 << 60 }]
  report = profile(batch, batch)
  expect ranges_of(report, "rate") == "value <= 0.1"
  expect ranges_of(report, "n") == "value >= 1152921504606847000"
  expect bins_of(report, each("rate", "n")) == "violations 1/1"
}

data Tagged { tags: Map<Text, List<Text>> }
Tagged is Profiled { tags as at_least(0) }

fn tagged(keys: [Text], items: List<Text>) -> Tagged {
  Tagged { tags: Map.of(keys, key => (key, items)) }
}

test "of several fields with unsuitable ranges, compare may name another than profile does" {
  reference = [tagged(["b", "a"], [])]
  current = [tagged(["a", "b"], ["x"])]
  expect profile(reference, current) fails :unsuitable_range("tags[a][0]")
  expect Baseline.of(reference).compare(current) fails :unsuitable_range("tags[b][0]")
}

test "categories that differ only in a control character print alike, and are counted apart" {
  batch: List<Text> = ["a\t", "a\n"]
  report = profile(batch, batch)
  lines = "{report.fields[0]}".lines().map(line => Text(line))
  expect lines[2] == lines[3]
  expect bins_of(report, "") == "'a\t' 1/1, 'a\n' 1/1"
}
