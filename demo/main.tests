test "the three fields that changed come first, and the rest are stable" {
  report = compare_quarters(5000)
  expect report.fields[..3].map(field => field.path) == ["address.country", "income", "age"]
  expect report.fields[3..].all(field => field.psi < 0.02)
}
