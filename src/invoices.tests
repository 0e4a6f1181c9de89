import ./samples { contract_for, date, market, signal_head }

fn heads(due: Str, delivered: Str) -> Delivery {
  Delivery { product_id: "head", quantity: 3, due: date(due), delivered: date(delivered) }
}

// From January to April 2024, a head costs 1,000, 1,020, 1,050 and 1,010.
fn total(delivery: Delivery) -> Price {
  invoice(contract_for(signal_head()), market("100 104 110 102", "100 100 100 100"), delivery).total
}

test "a punctual or early delivery is priced on its own date" {
  expect total(heads(each("2024-02-10", "2024-03-10", "2030-01-01"), "2024-02-10")) == 3060
}

test "a supplier who is a day late doesn't get the next month's rise" {
  expect total(heads("2024-02-29", "2024-03-01")) == 3060
}

test "a late supplier passes on a fall" { expect total(heads("2024-02-29", "2024-04-01")) == 3030 }

test "an excused delay is priced on the delivery date" {
  expect total(Delivery { ..heads("2024-02-29", "2024-03-01"), is_delay_excused: true }) == 3150
}

test "a late delivery needs a price for both dates" {
  expect total(heads("2024-02-29", "2024-05-01")) fails Refusal.missing_value("wages", 2015, _)
  expect total(heads("2023-12-31", "2024-02-01")) fails Refusal.before_contract(_, _)
}

test "an unknown product and an overflowing total are refused" {
  delivery = heads("2024-02-10", "2024-02-10")
  expect total(Delivery { ..delivery, product_id: "pole" }) fails Refusal.unknown_product("pole")
  expect total(Delivery { ..delivery, quantity: Int.max_value() }) fails Refusal.too_large
}
