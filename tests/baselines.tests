// Compares batches with baselines that were made from records of the same type.

import stability { Baseline, Options, Profiled, at_least, between, profile }
import time
import ./helpers { baseline_of, bins_of, profile_both_ways, ranges_of, ranking_of }

data Address { country: Text }
data Loan { id: Int, age: Int, income: F64?, address: Address }

Loan is Profiled {
  skip id
  age as between(18, 120)
}

fn loan(id: Int, age: Int, income: F64?, country: Str) -> Loan {
  Loan { id, age, income, address: Address { country } }
}

fn upper(_path: Str, raw: Str) -> Text? { raw.upper_ascii() }

test "one baseline serves any number of batches" {
  reference = [loan(1, 25, 31e3, "NO"), loan(2, 40, 58e3, "SE"), loan(3, 40, none, "NO")]
  current = [loan(4, 22, none, "no"), loan(5, 999, none, "se"), loan(6, 51, none, "no")]
  baseline = baseline_of(reference, normalize: upper)

  expect baseline.compare(current, upper) == profile(reference, current, normalize: upper)
  expect ranking_of(baseline.compare(current, upper))
    == ["income 0.9635", "age 0.3466 1 violation; 2 beyond the reference", "address.country 0.0000"]
  expect baseline.compare(reference, upper).fields.map(field => field.psi) == [0.0, 0.0, 0.0]
}

test "a different normalizer shows as drift" {
  batch = [Address { country: "no" }]
  report = baseline_of(batch, normalize: upper).compare(batch)
  expect bins_of(report, "country") == "'NO' 1/0, other 0/1"
}

data Student { debts: List<Int>, marks: Map<Text, Int> }
Student is Profiled { debts as at_least(0) }

fn student(debts: List<Int>, subject: Text, mark: Int) -> Student {
  Student { debts, marks: Map.of_pairs([(subject, mark)]) }
}

test "a position or a key that only one side has is missing in the other" {
  reference = [student([5, 7], "art", 1), student([5], "art", 1)]
  current = [student([5], "math", 2), student([-1], "art", 1)]
  report = profile_both_ways(reference, current)

  expect bins_of(report, "debts.size") == "to 1 1/2, rest 1/0"
  expect bins_of(report, "debts[0]") == "= 5 2/1, violations 0/1"
  expect bins_of(report, "debts[1]") == "= 7 1/0, missing 1/2"
  expect bins_of(report, "marks[art]") == "= 1 2/1, missing 0/1"
  expect bins_of(report, "marks[math]") == "other 0/1, missing 2/1"
  expect ranges_of(report, "debts[1]") == "value >= 0"
  expect report.fields.map(field => "{field.path} {field.psi.to_fixed(4)}") == [
    "debts.size 0.5199", "debts[0] 0.5199", "debts[1] 0.5199", "marks[art] 0.5199",
    "marks[math] 0.5199", "marks.size 0.0000",
  ]
}

data Exact { whole: Int, float: F64, at: time.Timestamp, text: Text }

test "numbers and categories are kept exactly" {
  first = Exact {
    whole: 9007199254740992,
    float: -F64.infinity(),
    at: time.Timestamp.parse("2026-01-01T00:00:00Z"),
    text: `a"b`,
  }

  second = Exact {
    whole: 9007199254740993,
    float: F64.infinity(),
    at: time.Timestamp.parse("2026-01-01T00:00:00.000000001Z"),
    text: "a\nb",
  }

  report = profile_both_ways([first, second], [second, second])
  expect bins_of(report, "whole") == "to 9007199254740992 1/0, rest 1/2"
  expect bins_of(report, "float") == "to -Infinity 1/0, rest 1/2"
  expect bins_of(report, "at") == "to 2026-01-01T00:00:00Z 1/0, rest 1/2"
  expect bins_of(report, "text") == "'a\nb' 1/2, 'a\"b' 1/0"
  expect report.fields.map(field => field.psi.to_fixed(4)) == List.filled(4, Text("0.5199"))
}

fn expect_reloaded<R: Profiled>(batch: [R]) {
  expect profile_both_ways(batch, batch).fields[0].psi == 0.0
}

const narrow_tenth: F32 = 0.1
const wide_end: F64 = 0.7
data Mixed { wide: F64 where it <= narrow_tenth, narrow: F32 where it < wide_end }

test "a float still loads if its where has an end of the other width" {
  batch = [Mixed { wide: narrow_tenth, narrow: 0.7 }]
  expect_reloaded(batch)
}

type Fraction = Decimal(18)
type Usd = Decimal(2)
const cap: Fraction = 0.333333333333333333
const top: F32 = 1.0 - 0.9
const floor: Usd = 12345678901234567.89
data Stake { part: Fraction where it <= cap }
data Dose { level: F32 where it <= top }
data Fund { worth: Usd where it >= floor }

test "a baseline loads if a record is on a where's limit that no float gives exactly" {
  match each(0..3) {
    0 => expect_reloaded([Stake { part: 0.1 }, Stake { part: cap }])
    1 => expect_reloaded([Dose { level: 0.0 }, Dose { level: top }])
    else => expect_reloaded([Fund { worth: floor }])
  }
}

data Count { n: Int }

fn counts(numbers: [Int]) -> List<Count> { numbers.map(n => Count { n }) }

test "the options are those that the baseline was made with" {
  report = baseline_of(counts([1, 2, 3, 4]), Options { max_bins: 2 }).compare(counts([0, 3, 4, 9]))
  expect bins_of(report, "n") == "to 2 2/1, rest 2/3"
  expect ranking_of(report) == ["n 0.2747 2 beyond the reference"]
}

data Post { tags: List<Text> }
Post is Profiled { tags as at_least(0) }

test "an empty batch and an unsuitable range are refused, as they are without a baseline" {
  baseline = baseline_of([Post { tags: [] }])
  expect baseline.compare([Post { tags: ["a"] }]) fails :unsuitable_range("tags[0]")
  expect baseline.compare<Post>([]) fails :empty_current
  expect Baseline.of<Post>([]) fails :empty_reference
  expect Baseline.of([Post { tags: ["a"] }]) fails :unsuitable_range("tags[0]")
}

type Tens = distinct Int

Tens is Shown {
  fn text(self) -> Text { "{Int(self) / 10}" }
}

fn members(numbers: [Int]) -> Set<Tens> { Set.of(numbers.map(number => Tens(number))) }

test "two fields of one batch that share a path are refused, and the first such path is named" {
  shared = [members([20, 21, 10]), members([11])]
  expect Baseline.of(shared) fails :shared_path("[1]")
  expect baseline_of([members([10])]).compare(shared) fails :shared_path("[1]")
  expect profile(shared, shared).fields.size == 5
}

test "a shared path is given before a changed field" {
  baseline = baseline_of([Map.of_pairs([(1, 5)])])
  texts: List<(Tens, Text)> = [(Tens(10), "a"), (Tens(11), "b")]
  expect baseline.compare([Map.of_pairs(texts)]) fails :shared_path("[1]")
  expect baseline.compare([Map.of_pairs([texts[0]])]) fails :changed_field("[1]")
}

test "keys that print alike are one field if they're in different batches" {
  report = baseline_of([members([10])]).compare([members([11])])
  expect bins_of(report, "[1]") == "'present' 1/1"
}

expect "{stability.Problem.shared_path("a")}" == "two fields of one batch have the path a"
