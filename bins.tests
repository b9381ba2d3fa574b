fn counted(reference: Int, current: Int) -> Bin { Bin { kind: :other, reference, current } }

const hundreds = Sizes { reference: 100, current: 100 }

test "the index matches one worked out by hand" {
  // 0.3 ln(0.8 / 0.5) - 0.3 ln(0.2 / 0.5) = 0.3 ln 4
  index = stability_index([counted(50, 80), counted(50, 20)], hundreds)
  expect index.is_near(0.4158883083359672, 1e-12)
}

test "equal shares score zero, whatever the batches' sizes" {
  sizes = Sizes { reference: 3, current: 21 }
  expect stability_index([counted(1, 7), counted(2, 14)], sizes) == 0.0
}

test "an empty side counts as half a record of the larger batch" {
  // 0.0995 ln(0.1 / 0.0005)
  term = index_term(counted(0, 100), Sizes { reference: 10, current: 1000 })
  expect term.is_near(0.5271825779715296, 1e-12)
}

test "a term is finite and never negative" (sizes: Sizes, reference: Size, current: Size) {
  term = index_term(counted(min(reference, sizes.reference), min(current, sizes.current)), sizes)
  expect term.is_finite() and term >= 0.0
}

test "a shift of one record is never rounded away" {
  size = each(2, 1000, 1_000_000, 1_000_000_000)
  count = each(0, 1, size / 2, size - 1)
  sizes = Sizes { reference: size, current: size }
  expect index_term(counted(count, count + 1), sizes) > 0.0
  expect index_term(counted(count + 1, count), sizes) > 0.0
}

test "the more records a new bin gets, the more it scores" {
  sizes = Sizes { reference: each(1, 10, 5000), current: 200 }
  for count in 0..200 {
    expect index_term(counted(0, count), sizes) < index_term(counted(0, count + 1), sizes)
  }
}

expect catch_all(:missing, 0, 0).is_empty()
expect catch_all(:missing, 0, 2) == [Bin { kind: :missing, reference: 0, current: 2 }]
