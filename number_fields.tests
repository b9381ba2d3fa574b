fn numbers(reference: List<Key>, current: List<Key>, size: bins.BatchSize) -> Field {
  sizes = Sizes { reference: size, current: size }
  of_numbers(Place { path: "x" }, Batches { reference, current }, :whole, Allowed {}, sizes, 2)
}

fn counts(field: Field) -> List<(Int, Int)> { field.bins.map(bin => (bin.reference, bin.current)) }

test "records with no value get a bin of their own" {
  field = numbers([1, 2, 3, 4], [1, 4], 5)
  expect counts(field) == [(2, 1), (2, 1), (1, 3)]
  expect field.bins[2].kind == :missing
  expect field.edges().map(edge => "{edge}") == ["2"]
  expect field.psi == field.bins.sum(bin => field.term(bin))
}

test "values that only go missing in the current batch are drift" {
  field = numbers([1, 1, 2, 2], [1, 2], 4)
  expect counts(field) == [(2, 1), (2, 1), (0, 2)]
  expect field.psi > 0.25 and field.psi.is_finite()
}

test "numbers that the reference never had are in the other bin" {
  field = numbers([], [1, 2], 3)
  expect field.bins.map(bin => bin.kind) == [:other, :missing]
  expect counts(field) == [(0, 2), (3, 1)]
}

test "a constant that moves is in the other bin, and is counted as beyond the reference" {
  field = numbers([0, 0, 0], [5, 0, -1], 3)
  expect counts(field) == [(3, 1), (0, 2)]
  expect field.beyond_reference == 2
}
