import stability { profile }
import ./helpers { bins_of, paths }

type Payment = cash | voucher(Int) | card(network: Text) | split(Int, Int)
data Order { payment: Payment }

fn orders(payments: List<Payment>) -> List<Order> { payments.map(payment => Order { payment }) }

test "a variant's case is a category" {
  report = profile(orders([:cash, :voucher(5), :voucher(9)]), orders([:cash, :split(1, 2)]))
  expect bins_of(report, "payment") == "'voucher' 2/0, 'cash' 1/1, other 0/1"
}

test "what a case holds is a field, which is missing in the other cases" {
  report = profile(orders([:cash, :card("visa")]), orders([:card("visa"), :split(1, 2)]))
  expect paths(report)
    == ["payment", "payment.card.network", "payment.split.0", "payment.split.1", "payment.voucher"]
  expect bins_of(report, "payment.card.network") == "'visa' 1/1, missing 1/1"
  expect bins_of(report, "payment.split.1") == "other 0/1, missing 2/1"
}

type Formula = constant(Int) | negated(Formula)

test "a variant that contains itself is followed as deep as the data goes" {
  batch = [Formula.negated(:constant(1))]
  expect paths(profile(batch, batch)) == ["", "constant", "negated", "negated.constant"]
}

test "a variant is followed further if just one batch goes deeper" {
  shallow = [Formula.constant(1)]
  deep = [Formula.negated(:constant(1))]
  expect bins_of(profile(shallow, deep), "negated.constant") == "other 0/1, missing 1/0"
  expect bins_of(profile(deep, shallow), "negated.constant") == "= 1 1/0, missing 0/1"
}
