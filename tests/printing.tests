import stability { Profiled, profile }

data Visit { age: Int?, city: Text, pets: Int = 0 }
Visit is Profiled { age as stability.between(0, 120) }

const before = [
  Visit { age: 20, city: "Oslo" },
  Visit { age: 30, city: "Oslo" },
  Visit { age: 40, city: "other" },
]

const after = [Visit { age: 999, city: "Oslo", pets: 1 }, Visit { age: none, city: "Rome" }]

test "a report prints as a ranking, with what the scores leave out" {
  expect "{profile(before, after)}" == """
    field     psi  notes
    age    1.0790  1 violation; 1 newly missing
    pets   0.7128  1 beyond the reference
    city   0.5297  1 never seen before
    """
}

test "the notes count the records" {
  expect "{profile(before, after[..] + after)}".lines()[1..].map(line => line[15..])
    == ["2 violations; 2 newly missing", "2 beyond the reference", "2 never seen before"]
}

test "a bin that the reference had too isn't noted as new" {
  batch = [Visit { age: none, city: "Oslo" }, Visit { age: 20, city: "Rome" }]
  expect "{profile(batch, batch, stability.Options { rare_below: 1.0 })}" == """
    field     psi  notes
    age    0.0000
    city   0.0000
    pets   0.0000
    """
}

test "a bin with no edges prints as any number" {
  report = profile(before, after, stability.Options { max_bins: 1 })
  expect "{try report.field("age")}".lines()[2].starts_with("any number ")
}

test "a field prints as its bins" {
  report = profile(before, after)
  expect "{try report.field("age")}" == """
    age  psi 1.0790  0 <= value <= 120
    bin         reference         current           term
    <= 20               1  33.3%        0   0.0%  0.1155
    (20, 30]            1  33.3%        0   0.0%  0.1155
    > 30                1  33.3%        0   0.0%  0.1155
    violations          0   0.0%        1  50.0%  0.3662
    missing             0   0.0%        1  50.0%  0.3662
    """
  expect "{try report.field("city")}" == """
    city  psi 0.5297
    bin      reference         current           term
    "Oslo"           2  66.7%        1  50.0%  0.0479
    "other"          1  33.3%        0   0.0%  0.1155
    other            0   0.0%        1  50.0%  0.3662
    """
}

test "the data can't send escapes to a terminal" {
  batch = [Map.of_pairs([("\u{1b}[2J", "\u{1b}[2J")])]
  report = profile(batch, batch)
  expect not "{report}".contains("\u{1b}")
  expect report.fields.all(field => not "{field}".contains("\u{1b}"))
}

test "a table that's too large to line up still has each row, and no escapes" {
  batch = [Set.of(List.filled_by(200, at => "\u{1b}{at}") + ["x".repeat(500_000)])]
  lines = "{profile(batch, batch)}".lines().map(line => Text(line))
  expect lines.size == 203
  expect lines[..2] == ["field  psi  notes", "[\u{fffd}0]  0.0000"]
}
