// Profiles types that contain themselves, which can only be followed as deep as the data goes.

import stability { Profiled, profile }
import ./helpers { bins_of, paths, profile_both_ways }

type Retries = distinct Box<Retries>?
data Job { size: Int, retries: Retries }

test "a distinct type that contains itself doesn't keep the other fields from being profiled" {
  batch = [Job { size: 1, retries: Retries(none) }]
  expect paths(profile(batch, batch)) == ["size"]
}

// Below is a type for each way to contain itself, and a function that makes one of a given depth.

type Depth = Int where 1 <= it <= 6

data Record { weight: Int, next: Box<Record>? }
type Variant = end | link(Variant)
type Pair = distinct (Int, Frozen<Pair>?)
type Lists = distinct List<Lists>
type Forks = distinct [Box<Forks>?; 2]

fn record(depth: Int) -> Record {
  Record { weight: depth, next: if depth > 1 { Box.of(record(depth - 1)) } else { none } }
}

fn variant(depth: Int) -> Variant {
  if depth > 1 { :link(variant(depth - 1)) } else { :end }
}

fn pair(depth: Int) -> Pair {
  Pair((depth, if depth > 1 { Frozen.of(pair(depth - 1)) } else { none }))
}

fn lists(depth: Int) -> Lists {
  Lists(if depth > 1 { [lists(depth - 1)] } else { [] })
}

fn retries(depth: Int) -> Retries {
  Retries(if depth > 1 { Box.of(retries(depth - 1)) } else { none })
}

fn forks(depth: Int) -> Forks {
  Forks([none, if depth > 1 { Box.of(forks(depth - 1)) } else { none }])
}

// These hide their fields, and it's their stand-ins that contain them.
type Countdown { depth: Int }
type Halves { depth: Int }
type Numbered { depth: Int }

Countdown is StandIn {
  fn stand_in(self) -> Countdown? {
    if @depth > 1 { Countdown { depth: @depth - 1 } } else { none }
  }

  fn from_stand_in(take _rest: Countdown?) -> Countdown? { none }
}

Halves is StandIn {
  fn stand_in(self) -> [Halves?; 2] {
    [none, if @depth > 1 { Halves { depth: @depth - 1 } } else { none }]
  }

  fn from_stand_in(take _halves: [Halves?; 2]) -> Halves? { none }
}

Numbered is StandIn {
  fn stand_in(self) -> (Int, Numbered?) {
    (@depth, if @depth > 1 { Numbered { depth: @depth - 1 } } else { none })
  }

  fn from_stand_in(take _parts: (Int, Numbered?)) -> Numbered? { none }
}

fn count_fields<T: Profiled>(make: fn(Int) -> T, reference: Depth, current: Depth) -> Int {
  profile_both_ways([make(reference)], [make(current)]).fields.size
}

test "each level has its field, however the type contains itself" (before: Depth, after: Depth) {
  levels = max(before, after)
  expect count_fields(variant, before, after) == levels
  expect count_fields(lists, before, after) == levels

  // Below the first level, these are optional records or tuples, which have one more field.
  expect count_fields(record, before, after) == 2 * levels - 1
  expect count_fields(pair, before, after) == 2 * levels - 1
  expect count_fields(depth => Numbered { depth }, before, after) == 2 * levels - 1
}

test "a type that holds only an optional of itself has no fields" (before: Depth, after: Depth) {
  expect count_fields(retries, before, after) == 0
  expect count_fields(depth => Countdown { depth }, before, after) == 0
}

test "an array that holds only itself has a field for each optional that's there" (
  before: Depth,
  after: Depth,
) {
  expect count_fields(forks, before, after) == max(before, after) - 1
  expect count_fields(depth => Halves { depth }, before, after) == max(before, after) - 1
}

data Node { children: [Box<Node>; 2]? }
type Tree = leaf | fork(List<[Tree; 2]>)

fn paths_without<T: Profiled>() -> List<Text> {
  batch: List<T?> = [none]
  paths(profile(batch, batch))
}

test "an optional of a type that contains itself is left out if no record has one" {
  expect paths_without<Record>().is_empty()
  expect paths_without<Pair>().is_empty()
  expect paths_without<Forks>().is_empty()
  expect paths_without<Halves>().is_empty()
  expect paths_without<Numbered>().is_empty()
  expect paths_without<[Box<Node>; 2]>().is_empty()
  expect paths_without<[Tree; 2]>().is_empty()
}

test "an optional that only holds such a type keeps its own field" {
  expect paths_without<(Record, Record)>() == [""]
  expect paths_without<[Record; 2]>() == [""]
}

test "a stand-in that doesn't contain itself has its fields, even if no record has one" {
  batch: List<[Deque<Int>?; 2]> = [[none, none]]
  expect paths(profile(batch, batch)) == ["[0].size", "[1].size"]
}

type Outer { inner: Inner }
type Inner { number: Int }
data Coded { code: Outer? }

Outer is StandIn {
  fn stand_in(self) -> Inner { @inner }
  fn from_stand_in(take inner: Inner) -> Outer? { Outer { inner } }
}

Inner is StandIn {
  fn stand_in(self) -> Int { @number }
  fn from_stand_in(take number: Int) -> Inner? { Inner { number } }
}

test "one stand-in inside another has its field, even if no record has one" {
  batch = [Coded { code: none }]
  report = profile(batch, batch)
  expect paths(report) == ["code"]
  expect bins_of(report, "code") == "missing 1/1"
}
