import stability { profile }
import ./helpers { bins_of, paths }

data Post { tags: List<Text> }

test "a list has a field for its size, and one for each position" {
  reference = [Post { tags: [] }, Post { tags: ["a"] }, Post { tags: ["a", "b"] }]
  report = profile(reference, [Post { tags: ["b", "b", "c"] }])
  expect paths(report) == ["tags.size", "tags[0]", "tags[1]", "tags[2]"]
  expect bins_of(report, "tags.size") == "to 0 1/0, to 1 1/0, rest 1/1"
  expect bins_of(report, "tags[0]") == "'a' 2/0, other 0/1, missing 1/0"
  expect bins_of(report, "tags[1]") == "'b' 1/1, missing 2/0"
  expect bins_of(report, "tags[2]") == "other 0/1, missing 3/0"
}

data Survey { answers: List<Int>? }

test "an empty list isn't a missing one" {
  report = profile([Survey { answers: some([]) }], [Survey { answers: none }])
  expect bins_of(report, "answers.size") == "= 0 1/0, missing 0/1"
}

data Tree { name: Text, children: List<Tree> }

test "records in lists are named by their paths" {
  batch = [Tree { name: "root", children: [Tree { name: "leaf", children: [] }] }]
  expect paths(profile(batch, batch))
    == ["children.size", "children[0].children.size", "children[0].name", "name"]
}

data Reading { axes: [Int; 2], recent: [Int] }

test "an array has no field for its size, and a slice has" {
  recent = [7]
  batch = [Reading { axes: [1, 2], recent }]
  expect paths(profile(batch, batch)) == ["axes[0]", "axes[1]", "recent.size", "recent[0]"]
}

test "a slice has a field for each of its items" {
  before = [7, 8]
  after = [7, 9, 10]
  report =
    profile([Reading { axes: [0, 0], recent: before }], [Reading { axes: [0, 0], recent: after }])
  expect bins_of(report, "recent[1]") == "= 8 1/0, other 0/1"
  expect bins_of(report, "recent[2]") == "other 0/1, missing 1/0"
}

test "long lists are told apart by their sizes" {
  batch = [List.filled(1000, true), List.filled(1001, true)]
  expect bins_of(profile(batch, batch), "size") == "to 1000 1/1, rest 1/1"
}

test "each position of an array has its own items" {
  report = profile([[1, 10, 100], [2, 20, 200]], [[1, 20, 100], [1, 20, 200]])
  expect bins_of(report, "[0]") == "to 1 1/2, rest 1/0"
  expect bins_of(report, "[1]") == "to 10 1/0, rest 1/2"
  expect bins_of(report, "[2]") == "to 100 1/1, rest 1/1"
}

data Student { marks: Map<Text, Int>, clubs: Set<Text> }

test "each key of a map and each member of a set is a field" {
  ann = Student { marks: Map.of_pairs([("art", 4), ("math", 5)]), clubs: Set.of(["chess"]) }
  bo = Student { marks: Map.of_pairs([("math", 3)]), clubs: Set.of(["choir"]) }
  report = profile([ann, ann], [ann, bo])
  expect paths(report)
    == ["clubs.size", "clubs[chess]", "clubs[choir]", "marks.size", "marks[art]", "marks[math]"]
  expect bins_of(report, "marks[art]") == "= 4 2/1, missing 0/1"
  expect bins_of(report, "clubs[chess]") == "'present' 2/1, missing 0/1"
  expect bins_of(report, "clubs[choir]") == "other 0/1, missing 2/1"
}

fn student(subjects: Size, clubs: Size) -> Student {
  Student {
    marks: Map.of_pairs(List.filled_by(subjects, at => ("subject {at}", at))),
    clubs: Set.of(List.filled_by(clubs, at => "club {at}")),
  }
}

test "a map's size and a set's count all that they hold" {
  report = profile([student(0, 3), student(2, 40), student(30, 41)], [student(30, 4)])
  expect bins_of(report, "marks.size") == "to 0 1/0, to 2 1/0, rest 1/1"
  expect bins_of(report, "clubs.size") == "to 3 1/0, to 40 1/1, rest 1/0"
}

fn nested(outer: Str, inner: Str, value: Int) -> Map<Text, Map<Text, Int>> {
  Map.of_pairs([(Text(outer), Map.of_pairs([(Text(inner), value)]))])
}

test "a bracket in a key is doubled, so that it can't give two fields one path" {
  report = profile([nested("a][b", "c", 1)], [nested("a", "b][c", 2)])
  expect bins_of(report, "[a]][b][c]") == "= 1 1/0, missing 0/1"
  expect bins_of(report, "[a][b]][c]") == "other 0/1, missing 1/0"
}

test "every field has a path of its own, whatever punctuation its keys have" {
  marks: List<Text> = ["", "[", "]", "][", "].", ".size", "a"]
  keys = marks.flat_map(first => marks.map(second => first + second))
  batch = keys.flat_map(outer => keys.map(inner => nested(outer, inner, 0)))
  found = paths(profile(batch, batch))

  // There's a size for the outer map and for each inner one, and a field for each pair of keys.
  key_count = Set.of(keys).size
  expect Set.of(found).size == 1 + key_count + key_count * key_count
}

data Session { clicks: Deque<Int> }

test "a collection that hides its fields is profiled as its stand-in" {
  var clicks = Deque<Int>()
  clicks.push_back(3)
  batch = [Session { clicks }]
  expect paths(profile(batch, batch)) == ["clicks.size", "clicks[0]"]
}
