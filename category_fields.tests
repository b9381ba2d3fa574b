test "a category's share is of the whole batch, missing records included" {
  names = Batches<Str> { reference: ["a", "a", "b"], current: ["b"] }
  field = of_categories(Place { path: "x" }, names, Sizes { reference: 10, current: 1 }, 0.2)
  expect field.bins.map(bin => bin.kind) == [:category("a"), :other, :missing]
  expect field.bins.map(bin => (bin.reference, bin.current)) == [(2, 0), (1, 1), (7, 0)]
}
