import stability { Options, Profiled, at_least, at_most, between, profile }
import time
import ./helpers { bins_of, ranges_of }

data Patient { age: Int? }
Patient is Profiled { age as between(0, 120) }

fn patients(ages: List<Int?>) -> List<Patient> { ages.map(age => Patient { age }) }

test "a number outside its range is a violation, and one on an end isn't" {
  report = profile(patients([20, 60]), patients([-1, 0, 120, 121, 999, none]))
  expect bins_of(report, "age") == "to 20 1/1, rest 1/1, violations 0/3, missing 0/1"

  age = try report.field("age")
  expect age.violations() == 3 and age.beyond_reference == 2
  expect ranges_of(report, "age") == "0 <= value <= 120"
}

test "the reference's violations don't move the edges" {
  batch = patients([10, 20, 999, 999, 999])
  report = profile(batch, batch, Options { max_bins: 2 })
  expect bins_of(report, "age") == "to 10 1/1, rest 1/1, violations 3/3"
  expect report.fields[0].psi == 0.0
}

test "only the current batch's violations are reported as the field's" {
  broken = patients([10, 999, 999, 999])
  expect profile(broken, patients([10, -1])).fields[0].violations() == 1
  expect profile(broken, patients([10])).fields[0].violations() == 0
}

test "a reference that has only violations gives no edges" {
  expect bins_of(profile(patients([-1]), patients([5])), "age") == "other 0/1, violations 1/0"
}

type Usd = Decimal(2)
type Fee = waived | charged(Int)
Fee is Profiled { charged as at_least(1) }

data Sale {
  price: Usd = 1,
  rate: F32 = 0.1,
  wait: Duration = 90m,
  marks: List<Int> = [5],
  fee: Fee = :charged(1),
}

Sale is Profiled {
  price as at_least(1)
  rate as at_most(0.1)
  wait as between(0s, 90m)
  marks as between(2, 5)
}

test "an end is read as a value of the field's own kind" {
  bad = Sale { price: 0.99, rate: 0.10000001, wait: 90m + 1us, marks: [6], fee: :charged(0) }
  report = profile([Sale {}], [Sale {}, bad])
  expect bins_of(report, "price") == "= 1.00 1/1, violations 0/1"
  expect bins_of(report, "rate") == "= 0.1 1/1, violations 0/1"
  expect bins_of(report, "wait") == "= {90m} 1/1, violations 0/1"
  expect bins_of(report, "marks[0]") == "= 5 1/1, violations 0/1"
  expect bins_of(report, "fee.charged") == "= 1 1/1, violations 0/1"

  // A list's range is for its items.
  expect bins_of(report, "marks.size") == "= 1 1/2"
}

data Holders {
  array: [Int; 1],
  map: Map<Text, Int>,
  queue: Deque<Int>,
  boxed: Box<Int>,
  tuple: (Int, Int),
}

Holders is Profiled {
  array as at_most(0)
  map as at_most(0)
  queue as at_most(0)
  boxed as at_most(0)
  tuple as at_most(0)
}

fn holding(value: Int) -> Holders {
  var queue = Deque<Int>()
  queue.push_back(value)
  map = Map.of_pairs([(Text("key"), value)])
  Holders { array: [value], map, queue, boxed: Box.of(value), tuple: (0, value) }
}

test "a range reaches the numbers in each kind of container, and not their sizes" {
  report = profile([holding(0)], [holding(0), holding(1)])
  expect report.fields.filter(field => field.violations() == 1).map(field => field.path)
    == ["array[0]", "boxed", "map[key]", "queue[0]", "tuple.1"]
  expect bins_of(report, each("map.size", "queue.size")) == "= 1 1/2"
}

data Versioned { version: Int }
Versioned is Profiled { version as between(2, 2) }

test "a range can have just one value" {
  current = [1, 2, 3].map(version => Versioned { version })
  expect bins_of(profile([Versioned { version: 2 }], current), "version")
    == "= 2 1/1, violations 0/2"
}

type Bitcoin = Decimal(8)
data Transfer { amount: Bitcoin, wei: i128 }

Transfer is Profiled {
  amount as at_least(0.00000025)
  wei as at_most(1.5e21)
}

test "an end can be a float that prints with an exponent" {
  on_the_ends = Transfer { amount: 0.00000025, wei: 1_500_000_000_000_000_000_000 }
  beyond = Transfer { amount: 0.00000024, wei: on_the_ends.wei + 1 }
  report = profile([on_the_ends], [on_the_ends, beyond])
  expect bins_of(report, "amount") == "= 0.00000025 1/1, violations 0/1"
  expect bins_of(report, "wei") == "= 1500000000000000000000 1/1, violations 0/1"
}

data Named { name: Text }
Named is Profiled { name as between(1, 5) }

data Halved { count: Int }
Halved is Profiled { count as at_most(2.5) }

data HalvedBelow { count: Int }
HalvedBelow is Profiled { count as at_least(2.5) }

data Backward { count: Int }
Backward is Profiled { count as between(5, 1) }

test "a range that doesn't suit its field is refused" {
  expect profile([Named { name: "a" }], [Named { name: "a" }]) fails :unsuitable_range("name")
  expect profile([Halved { count: 1 }], [Halved { count: 1 }]) fails :unsuitable_range("count")
  expect profile_one(HalvedBelow { count: 3 }) fails :unsuitable_range("count")
  expect profile([Backward { count: 1 }], [Backward { count: 1 }]) fails :unsuitable_range("count")
}

data Flagged { is_new: Bool }
Flagged is Profiled { is_new as between(0, 1) }

data Graded { grade: Char }
Graded is Profiled { grade as between('a', 'f') }

// The range would cover the name of the case as well as the number that it holds.
data Billed { fee: Fee }
Billed is Profiled { fee as at_most(100) }

type Answer = skipped | given(Bool)
Answer is Profiled { given as at_most(1) }

data Tagged { tags: Set<Int> }
Tagged is Profiled { tags as at_most(9) }

fn profile_one<R: Profiled + Copy>(record: R) -> stability.Report { profile([record], [record]) }

test "a range is refused for a Bool, a Char, a variant's case or a Set's members" {
  expect profile_one(Flagged { is_new: true }) fails :unsuitable_range("is_new")
  expect profile_one(Graded { grade: 'b' }) fails :unsuitable_range("grade")
  expect profile_one(Billed { fee: :charged(5) }) fails :unsuitable_range("fee")
  expect profile_one(each(Answer.skipped, :given(true))) fails :unsuitable_range("given")
  expect profile_one(Tagged { tags: Set.of([3]) }) fails :unsuitable_range("tags[3]")
}

type Discount = nothing | percent(Int)
Discount is Profiled { nothing as at_most(100) }

test "a range is refused for a case that holds nothing" {
  expect profile_one(each(Discount.nothing, :percent(500))) fails :unsuitable_range("nothing")
}

data Limits { low: Int, high: Int }
Limits is Profiled { high as at_most(50) }

data Sensor { limits: Limits }
Sensor is Profiled { limits as between(0, 10) }

test "a range covers the numbers inside a field, even if they have their own" {
  batch = [Sensor { limits: Limits { low: 20, high: 20 } }]
  report = profile(batch, batch)
  expect bins_of(report, "limits.low") == "violations 1/1"
  expect bins_of(report, "limits.high") == "violations 1/1"
}

type Cents = distinct Int

Cents is Shown {
  fn text(self) -> Text { "{Int(self) / 100}.{(Int(self) % 100).zero_pad(2)}" }
}

data Ticket { price: Cents }
Ticket is Profiled { price as at_most(Cents(10_000)) }

test "an end means its value, and not the number that it prints as" {
  current = [500, 10_000, 10_001].map(cents => Ticket { price: Cents(cents) })
  expect bins_of(profile([Ticket { price: 50 }], current), "price")
    == "= 50 1/0, other 0/2, violations 0/1"
}

data Dated { day: time.Date }
Dated is Profiled { day as at_least("2026-01-01") }

test "an end can be written out as a text" {
  new_year = Dated { day: time.Date { year: 2026, month: 1, day: 1 } }
  eve = Dated { day: time.Date { year: 2025, month: 12, day: 31 } }
  expect bins_of(profile([new_year], [new_year, eve]), "day") == "= 2026-01-01 1/1, violations 0/1"
}

data Paired { wait: Duration }
Paired is Profiled { wait as at_most((1m, 30s)) }

data Unset { rate: F64 }
Unset is Profiled { rate as at_most(F64.nan()) }

test "an end that isn't exactly one number is refused" {
  expect profile_one(Paired { wait: 1s }) fails :unsuitable_range("wait")
  expect profile_one(Unset { rate: 1.0 }) fails :unsuitable_range("rate")
}

data Digits { n: Int }
Digits is Profiled { n as at_most((1, 2)) }

test "an end's two numbers aren't run together into one" {
  expect profile([Digits { n: 5 }], [Digits { n: 13 }]) fails :unsuitable_range("n")
}

data TooFine { wait: Duration }
data FineEnough { wait: Duration }
data Instant { at: time.Timestamp }
TooFine is Profiled { wait as at_least("1500ns") }
FineEnough is Profiled { wait as at_least("2000ns") }
Instant is Profiled { at as at_least("1970-01-01T00:00:00.0000000005Z") }

test "an end that's finer than its field is refused" {
  expect profile([TooFine { wait: 2us }], [TooFine { wait: 1us }]) fails :unsuitable_range("wait")
  expect profile([FineEnough { wait: 2us }], [FineEnough { wait: 1us }]).fields[0].violations() == 1
  expect profile_one(Instant { at: time.Timestamp.from_nanos(0) }) fails :unsuitable_range("at")
}

data Signed { price: Usd }
data Listed { n: Int }
Signed is Profiled { price as at_most("-") }
Listed is Profiled { n as at_most(List<Int>()) }

test "an end with no number in it isn't taken for zero" {
  match each(0..2) {
    0 => expect profile_one(Signed { price: 5 }) fails :unsuitable_range("price")
    else => expect profile_one(Listed { n: 5 }) fails :unsuitable_range("n")
  }
}

const far_future = Moment.epoch() + 24h * 365 * 9000

data Lease { ends: Moment }
Lease is Profiled { ends as at_most(far_future) }

test "an end can be a Moment after the year 9999" {
  last = Lease { ends: far_future }
  report = profile([last], [last, Lease { ends: far_future + 1us }])
  expect bins_of(report, "ends") == "= {far_future} 1/1, violations 0/1"
}

data Trade { at: time.Timestamp }
Trade is Profiled { at as at_most(Moment.epoch()) }

test "a Timestamp that's a nanosecond past its range is a violation" {
  trades = [0, 1].map(nanos => Trade { at: time.Timestamp.from_nanos(nanos) })
  expect bins_of(profile(trades[..1], trades), "at") == "= 1970-01-01T00:00:00Z 1/1, violations 0/1"
}

data Money { cents: Int }
Money is Profiled { cents as at_least(0) }

data Meal { tip: Money }
Meal is Profiled { tip as at_most(1000) }

test "a range on a field still holds if the field's type declares one too" {
  meals = [500, -1, 5000].map(cents => Meal { tip: Money { cents } })
  expect bins_of(profile(meals[..1], meals), "tip.cents") == "= 500 1/1, violations 0/2"
}
