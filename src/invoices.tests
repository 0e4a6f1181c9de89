import ./contracts { Product, Share }
import ./coverage { formula_days, is_formula_price_covered }
import ./limits { Limits }
import ./ordinary { is_formula_price_ordinary }
import ./samples {
  contract_for, date, demo_contract, demo_indexes, market, month, novembers, signal_head,
  tables_with, wage_chain, wage_head, wages, yearly_contract,
}
import ./steps { ReviewLimits }

fn heads(due: Str, delivered: Str) -> Delivery {
  Delivery { product_id: "head", quantity: 3, due: date(due), delivered: date(delivered) }
}

// From January to April 2024, a head costs 1,000, 1,020, 1,050 and 1,010.
fn total(delivery: Delivery) -> Price {
  invoice(contract_for(signal_head()), market("100 104 110 102", "100 100 100 100"), delivery).total
}

test "a punctual or early delivery is priced on its own date" {
  expect total(heads(each("2024-02-10", "2024-03-10", "2030-01-01"), "2024-02-10")) == 3060
}

test "a supplier who is a day late doesn't get the next month's rise" {
  expect total(heads("2024-02-29", "2024-03-01")) == 3060
}

test "a late supplier passes on a fall" { expect total(heads("2024-02-29", "2024-04-01")) == 3030 }

test "an excused delay is priced on the delivery date" {
  expect total(Delivery { ..heads("2024-02-29", "2024-03-01"), is_delay_excused: true }) == 3150
}

test "a corrected value corrects a late delivery's on-time price" {
  corrected = market("100 104.4 110", "100 100 100")
  late = heads("2024-02-29", "2024-03-01")
  expect invoice(contract_for(signal_head()), corrected, late).unit_price == 1022
}

test "a late delivery needs a price for both dates" {
  expect total(heads("2024-02-29", "2024-05-01")) fails Refusal.missing_value("wages", 2015, _)
  expect total(heads("2023-12-31", "2024-02-01")) fails Refusal.before_contract(_, _)
}

test "a capped price is rounded as usual, even past its cap" {
  product = Product {
    id: "head",
    price: 10.05,
    fixed_percent: 0,
    shares: [Share { percent: 100, index: "wages", base_year: 2020 }],
    limits: Limits { max_rise: 10 },
  }

  tables = tables_with([wages(2020, "2024-01", "100"), wages(2020, "2024-06", "120")])
  delivery = Delivery { ..heads("2024-06-10", "2024-06-10"), quantity: 24 }
  bill = invoice(contract_for(product), tables, delivery)
  expect bill.unit_price == 11.06 and bill.total == 265.44
}

test "an unknown product and an overflowing total are refused" {
  delivery = heads("2024-02-10", "2024-02-10")
  expect total(Delivery { ..delivery, product_id: "pole" }) fails Refusal.unknown_product("pole")
  expect total(Delivery { ..delivery, quantity: Int.max_value() }) fails Refusal.too_large
}

test "a late order may have a total where the dearer on-time one would overflow" {
  late = Delivery { ..heads("2024-03-01", "2024-04-01"), quantity: Int.max_value() / 101_000 }
  expect total(late).units == 101_000 * late.quantity
  expect total(Delivery { ..late, delivered: late.due }) fails Refusal.too_large
}

fn reviewed(limits: ReviewLimits, values: Str, delivery: Delivery) -> Invoice {
  invoice(
    yearly_contract([wage_head(review_limits: limits)]),
    tables_with([novembers(values)]),
    delivery,
  )
}

test "a late supplier gets the lower of the two prices in force" {
  late = Delivery { ..heads("2025-12-20", "2026-01-08"), quantity: 24 }
  excused = Delivery { ..late, is_delay_excused: true }
  expect reviewed(ReviewLimits { max_rise: 3 }, "110 110", late).total == 24_720
  expect reviewed(ReviewLimits { max_rise: 3 }, "110 110", excused).total == 25_461.60
  expect reviewed(ReviewLimits { max_fall: 1 }, "110 105", late).total == 25_660.80
}

test "a late delivery's total is its rounded unit price times the quantity" {
  contract = yearly_contract([wage_head()], round_to: 1)
  published = tables_with([novembers("104.3 105.1")])
  late = Delivery { ..heads("2025-12-20", "2026-01-08"), quantity: 24 }
  expect invoice(contract, published, late).total == 24_816
  expect invoice(contract, published, Delivery { ..late, is_delay_excused: true }).total == 24_984
}

test "an invoice has one history, and the review that each date falls under" {
  bill = reviewed(ReviewLimits {}, "110 105 120", heads("2025-12-20", "2026-01-08"))
  history = bill.history else panic("the contract has reviews")
  expect history.reviews.map(review => review.step.after) == [1080, 1040]
  expect history.next_month == month("2027-01")
  expect bill.as_delivered.basis == :review(month("2026-01"))
  expect bill.as_due?.basis == :review(month("2025-01"))
}

test "a supplier who is late for the first review gets no rise from it" {
  expect reviewed(ReviewLimits {}, "110", heads("2024-12-31", "2025-01-01")).unit_price == 1000
  expect reviewed(
    ReviewLimits {},
    "110",
    heads("2023-12-31", "2025-01-01"),
  ) fails Refusal.before_contract(_, _)
}

test "an early delivery needs no review that comes after it" {
  expect reviewed(ReviewLimits {}, "110", heads("2026-01-08", "2025-12-20")).unit_price == 1080
}

// A claim says nothing of tables that don't meet its condition. These tests show that real ones do.

test "the demo's data counts as covered and ordinary, until its tables end" {
  contract = Contract.from_json(demo_contract)
  published = Tables.from_csv(demo_indexes)
  product = contract.products[each(0, 1)]
  claim is_formula_price_covered(contract, published, product, date("2026-04-30"))
  claim is_formula_price_ordinary(contract, published, product, date("2026-04-30"))
  claim not is_formula_price_covered(contract, published, product, date("2026-05-01"))
}

test "under reviews, a date rests on each review so far, and takes the indexes as of the latest" {
  contract = yearly_contract([wage_head()])
  head = contract.products[0]
  published = tables_with([novembers("110 100")])
  claim formula_days(contract, date("2026-12-31")) == [date("2025-01-01"), date("2026-01-01")]
  claim is_price_in_force_covered(contract, published, head, date("2026-12-31"))
  claim is_price_in_force_ordinary(contract, published, head, date("2026-12-31"))
  claim not is_price_in_force_covered(contract, published, head, date("2027-01-01"))
  claim not has_unchanged_indexes(contract, published, head, as_of(contract, date("2025-12-31")))
  claim has_unchanged_indexes(contract, published, head, as_of(contract, date("2026-12-31")))
}

test "rows count as repeated once the index is back at its base value" {
  rows = [("2024-01", Points(120)), ("2024-02", Points(126)), ("2024-03", Points(120))].map(
    ((at, value)) => Row { index: "wages", base_year: 2015, month: month(at), value }
  )
  share = signal_head().shares[0]
  claim not are_repeated(rows, share, [month("2024-01")], [month("2024-02")])
  claim are_repeated(rows, share, [month("2024-01")], [month("2024-03")])
}

test "series stand still for as long as they're only rebased" {
  newer = each(
    wages(2020, "2020-10", "98.7 100.1 100.1 100.1 100.2"),
    wages(2020, "2021-01", "100 100.1"),
  )
  chain = wage_chain([wages(2015, "2020-01", "137.2 137.4 " + "137.3 ".repeat(10)), newer])
  claim stands_still(chain, month("2020-11"), month("2021-01"))
  claim not stands_still(chain, month("2020-11"), month("2021-02"))
}
