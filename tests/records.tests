import stability { Options, Profiled, profile }
import time
import ./helpers { bins_of, paths }

data One<T> { x: T }

// The bins of a record's only field.
fn bins_for<T: Profiled + Copy>(reference: [T], current: [T]) -> Text {
  report = profile(reference.map(x => One { x }), current.map(x => One { x })) catch e {
    panic("{e}")
  }

  bins_of(report, "x")
}

type Usd = Decimal(2)
type Age = Int where 0 <= it <= 150
type Code = distinct Text

expect bins_for<i8>([-128, 127], [0]) == "to -128 1/0, rest 1/1"
expect bins_for<i16>([-9, 9], [0]) == "to -9 1/0, rest 1/1"
expect bins_for<i32>([-9, 9], [0]) == "to -9 1/0, rest 1/1"
expect bins_for<u8>([1, 255], [0]) == "to 1 1/1, rest 1/0"
expect bins_for<u16>([1, 9], [0]) == "to 1 1/1, rest 1/0"
expect bins_for<u32>([1, 9], [0]) == "to 1 1/1, rest 1/0"
expect bins_for<Age>([30, 40], [30]) == "to 30 1/1, rest 1/0"
expect bins_for<F32>([0.1, 0.2], [0.1]) == "to 0.1 1/1, rest 1/0"
expect bins_for<Usd>([0.05, 9], [0.06]) == "to 0.05 1/0, rest 1/1"
expect bins_for<Bool>([true, false, true], [false]) == "'true' 2/0, 'false' 1/1"
expect bins_for<Char>(['é'], ['é']) == "'é' 1/1"
expect bins_for<Text>(["a", ""], [""]) == "'' 1/1, 'a' 1/0"
expect bins_for<Str>(["a"], ["b"]) == "'a' 1/0, other 0/1"
expect bins_for<Code>([Code("a")], [Code("a")]) == "'a' 1/1"
expect bins_for([Box.of(1), Box.of(2)], [Box.of(2)]) == "to 1 1/0, rest 1/1"
expect bins_for<Int?>([1, none], [none]) == "= 1 1/0, missing 1/1"
expect bins_for<Int?>([none], [none]) == "missing 1/1"

test "integers that are the same as floats are told apart" {
  top = u64.max_value()
  expect bins_for<u64>([top - 1, top], [top]) == "to 18446744073709551614 1/0, rest 1/1"
}

test "a NaN is missing, the zeros are one value, and infinity is a number" {
  found = bins_for([-0.0, 0.0, F64.infinity(), F64.nan()], [-F64.infinity(), F64.nan()])
  expect found == "to 0 2/1, rest 1/0, missing 1/1"
}

test "times and dates are numbers" {
  expect bins_for([1.5s, 2m], [0s]) == "to 1.5s 1/1, rest 1/0"

  noon = time.parse("2026-03-01T12:00:00Z") else panic("it's a valid time")
  later = noon + 24h
  expect bins_for([noon, later], [later]) == "to 2026-03-01T12:00:00.000Z 1/0, rest 1/1"
  expect bins_for([time.date(noon), time.date(later)], [time.date(noon)])
    == "to 2026-03-01 1/1, rest 1/0"

  stamps = [time.Timestamp.of(noon), time.Timestamp.of(later)]
  expect bins_for(stamps, stamps) == "to 2026-03-01T12:00:00Z 1/1, rest 1/1"
}

type Postcode { digits: Text }

Postcode is Shown {
  fn text(self) -> Text { "NO-{@digits}" }
}

Postcode is FromText {
  fn read(text: Str) -> Postcode? { Postcode { digits: try text.strip_prefix("NO-") } }
}

test "a type that hides its fields and is written as text is a category" {
  oslo = Postcode { digits: "0150" }
  expect bins_for([oslo], [oslo]) == "'NO-0150' 1/1"

  by_region = profile([oslo], [oslo], normalize: (_, raw) => Text(raw.first_bytes(5)))
  expect bins_of(by_region, "") == "'NO-01' 1/1"
}

data Address { city: Text, position: (F64, F64) }
data Person { age: Int, home: Address? }

const ann = Person { age: 30, home: Address { city: "Oslo", position: (59.9, 10.7) } }
const bo = Person { age: 40, home: none }

test "nested fields are named by their paths, even if no record has them" {
  report = profile([each(ann, bo)], [bo])
  expect paths(report) == ["age", "home", "home.city", "home.position.0", "home.position.1"]
  expect report.field(each("home.position", "city", "")) is none
}

test "the fields of a record that's absent are missing" {
  expect bins_of(profile([ann, bo], [bo]), "home.city") == "'Oslo' 1/0, missing 1/1"
}

test "fields are ranked by drift, and then by path" {
  report = profile([ann, bo], [Person { ..ann, age: 40 }, bo])
  expect report.fields.map(field => field.path)
    == ["age", "home", "home.city", "home.position.0", "home.position.1"]

  moved = profile(
    [ann, bo],
    [Person { ..ann, home: Address { city: "Rome", position: (59.9, 10.7) } }, bo],
  )
  expect moved.fields.map(field => field.path)
    == ["home.city", "age", "home", "home.position.0", "home.position.1"]
  expect moved.fields.map(field => field.psi > 0.0) == [true, false, false, false, false]
}

test "the options set the number of bins and what's rare" {
  batch = List.filled_by(10, at => (at, if at < 9 { "a" } else { "b" }))
  usual = profile(batch, batch)
  expect usual.field("0")?.bins.size == 10
  expect bins_of(usual, "1") == "'a' 9/9, 'b' 1/1"

  coarse = profile(batch, batch, Options { max_bins: 2, rare_below: 0.2 })
  expect bins_of(coarse, "0") == "to 4 5/5, rest 5/5"
  expect bins_of(coarse, "1") == "'a' 9/9, other 1/1"
}

expect Options {} == Options { max_bins: 10, rare_below: 0.01 }

test "by default, a category is rare if it's in under one record in a hundred" {
  batch: List<Text> = List.filled(981, "usual") + List.filled(10, "few") + List.filled(9, "fewer")
  expect bins_for(batch, batch) == "'usual' 981/981, 'few' 10/10, other 9/9"
}

test "an empty batch is refused" {
  expect profile([], [ann]) fails :empty_reference
  expect profile([ann], []) fails :empty_current
  expect profile<Person>([], []) fails :empty_reference
}

test "a refusal says what's wrong" {
  expect "{stability.Problem.empty_reference}" == "the reference batch is empty"
  expect "{stability.Problem.empty_current}" == "the current batch is empty"
  expect "{stability.Problem.unsuitable_range("age")}"
    == "the range that's declared for age doesn't suit that field"
}

type Account { id: Int = 0, balance: Int }

Account is Profiled {
  may read
  skip id
}

test "a line lends private fields, and skips some" {
  batch = [Account { id: 1, balance: 5 }]
  expect paths(profile(batch, batch)) == ["balance"]
}

data Chain { weight: Int, next: Box<Chain>? }

test "a type that contains itself is followed as deep as either batch goes" {
  end = Chain { weight: 1, next: none }
  longer = Chain { weight: 1, next: Box.of(end) }
  expect paths(profile([end], [longer])) == ["next", "next.weight", "weight"]
  expect paths(profile([longer], [end])) == ["next", "next.weight", "weight"]
}

data Referral { person: read Person, score: Int }

test "a field that borrows its value is profiled as that value" {
  person = ann
  batch = [Referral { person, score: 1 }]
  expect bins_of(profile(batch, batch), "person.home.city") == "'Oslo' 1/1"
}
