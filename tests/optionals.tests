// Checks the field that says whether an optional record, tuple or array is there.

import stability { Options, Profiled, at_least, at_most, profile }
import ./helpers { bins_of, paths, ranking_of }

data Point { x: Int, y: Int }

const point = Point { x: 1, y: 1 }

data Bureau { score: Int?, debts: Int? }
data Applicant { bureau: Bureau? }

test "a record that appears has drifted, even if it holds only nones" {
  reference = List.filled(10, Applicant { bureau: none })
  current = List.filled(10, Applicant { bureau: Bureau { score: none, debts: none } })
  report = profile(reference, current)
  expect ranking_of(report)
    == ["bureau 5.6919 10 never seen before", "bureau.debts 0.0000", "bureau.score 0.0000"]
  expect bins_of(report, "bureau") == "other 0/10, missing 10/0"
}

data Person { home: Point? }
Person is Profiled { home as at_least(0) }

fn people(housed: Size, others: Size) -> List<Person> {
  List.filled(housed, Person { home: point }) + List.filled(others, Person { home: none })
}

test "neither the normalizer nor a range applies to whether a record is there" {
  report = profile(people(9, 1), people(6, 4), normalize: (_, _) => none)
  expect ranking_of(report) == ["home 0.5375", "home.x 0.5375", "home.y 0.5375"]
  expect bins_of(report, "home") == "'present' 9/6, missing 1/4"
  expect report.field("home")?.ranges.size == 0
}

test "a range on an optional record still covers its numbers" {
  report = profile(people(1, 0), [Person { home: Point { x: -1, y: 1 } }])
  expect bins_of(report, "home") == "'present' 1/1"
  expect bins_of(report, "home.x") == "= 1 1/0, violations 0/1"
  expect report.field("home.x")?.ranges.size == 1
}

test "a record that's rarely there is pooled, as a Set's member is" {
  report = profile(people(1, 9), people(5, 5), Options { rare_below: 0.2 })
  expect bins_of(report, "home") == "other 1/5, missing 9/5"
}

data Trip { marks: List<Int>?, stops: List<Point?>, twice: Point?? }

test "an optional of an optional has one field, and an optional list has no new one" {
  batch = [Trip { marks: none, stops: [none], twice: some(none) }]
  report = profile(batch, batch)
  expect paths(report) == [
    "marks.size", "stops.size", "stops[0]", "stops[0].x", "stops[0].y", "twice", "twice.x",
    "twice.y",
  ]
  expect report.fields.all(field => field.psi == 0.0)
  expect bins_of(report, "twice") == "missing 1/1"
}

type Site = distinct Point
type RightHalf = Point where it.x >= 0
type Hidden { point: Point }
data Nothing {}

Hidden is StandIn {
  fn stand_in(self) -> Point { @point }
  fn from_stand_in(take held: Point) -> Hidden? { Hidden { point: held } }
}

// The reference has the value in one of its two records, and the current batch in both.
fn profile_optional<T: Profiled + Copy>(value: T) -> stability.Report {
  profile<T?>([some(value), none], [some(value), some(value)]) catch e { panic("{e}") }
}

fn expect_presence<T: Profiled + Copy>(value: T, inside: List<Text>) {
  report = profile_optional(value)
  expect paths(report) == [Text("")] + inside
  expect bins_of(report, "") == "'present' 1/2, missing 1/0"
}

test "an optional record has its field however it's wrapped" {
  expect_presence(Box.of(point), ["x", "y"])
  expect_presence(Frozen.of(point), ["x", "y"])
  expect_presence(Site(point), ["x", "y"])
  expect_presence<RightHalf>(point, ["x", "y"])
  expect_presence(Hidden { point }, ["x", "y"])
  expect_presence(Box.of(some(Frozen.of(point))), ["x", "y"])
}

test "a tuple, an array and an empty record have the field too, and those inside them don't" {
  expect_presence((1, point), ["0", "1.x", "1.y"])
  expect_presence([[1], [2]], ["[0][0]", "[1][0]"])
  expect_presence(Nothing {}, [])
}

type Shape = dot(Point) | maybe(Point?)

test "other optionals get no new field, and nor do the records inside them" {
  expect paths(profile_optional(1)) == [""]
  expect paths(profile_optional<List<Point>>([point])) == ["[0].x", "[0].y", "size"]
  expect paths(profile_optional(Map.of_pairs([(1, point)]))) == ["[1].x", "[1].y", "size"]
  expect paths(profile_optional(Set.of([1]))) == ["[1]", "size"]
  expect paths(profile_optional(Shape.dot(point)))
    == ["", "dot.x", "dot.y", "maybe", "maybe.x", "maybe.y"]
}

data Distance { meters: Int }
data Walk { meters: Int }
Walk is Profiled { meters as at_most(some(Distance { meters: 10 })) }

test "an end that's an optional record still counts as the one number that it holds" {
  report = profile([Walk { meters: 10 }], [Walk { meters: 10 }, Walk { meters: 11 }])
  expect bins_of(report, "meters") == "= 10 1/1, violations 0/1"
}
