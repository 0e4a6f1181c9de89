import ./contracts { Contract, Share }
import ./invoices { Delivery }
import ./samples {
  contract_for, date, demo_contract, demo_indexes, demo_statement, market, month, novembers,
  reviewed_contract, reviewed_indexes, reviewed_statement, rows, signal_head, tables_with,
  unreviewed_contract, wage_head, wages, yearly_contract,
}
import ./rounding { Increment }
import ./schedules { Schedule }
import ./tables { Row, Tables }

fn written(contract: Contract, tables: Tables, delivery: Delivery) -> Text {
  statement(invoices.invoice(contract, tables, delivery))
}

fn one_head(on: Str) -> Delivery {
  Delivery { product_id: "head", quantity: 1, due: date(on), delivered: date(on) }
}

test "a late delivery shows both prices, both kinds of link, and the limits" {
  delivery = Delivery {
    product_id: "signal-head",
    quantity: 24,
    due: date("2026-02-27"),
    delivered: date("2026-04-14"),
  }

  expect written(Contract.from_json(demo_contract), Tables.from_csv(demo_indexes), delivery)
    == demo_statement
}

test "a late delivery under reviews works out each review once" {
  delivery = Delivery {
    product_id: "signal-head",
    quantity: 24,
    due: date("2026-12-18"),
    delivered: date("2027-01-08"),
  }

  expect written(Contract.from_json(reviewed_contract), Tables.from_csv(reviewed_indexes), delivery)
    == reviewed_statement
}

fn reviewed_on(day: Str, limits: ReviewLimits, values: Str) -> Text {
  written(
    yearly_contract([wage_head(review_limits: limits)]),
    tables_with([novembers(values)]),
    one_head(day),
  )
}

test "the history has a line for each review so far, with its limit's amount" {
  text = reviewed_on("2027-06-10", ReviewLimits { threshold_percent: 2 }, "102.5 105 107.6 107.7")
  expect text.contains("Reviews      every 12 months from 2025-01\nNext review  2028-01\n")
  expect text.count("Formula price at the review of") == 3
  expect text.replace("\n  ", "\n").contains("""
    Review    Before  Formula    After  Step                   Threshold 2%
    2025-01  1000.00  1020.00  1000.00  held by the threshold         20.00
    2026-01  1000.00  1040.00  1040.00  to the formula price          20.00
    2027-01  1040.00  1060.80  1040.00  held by the threshold         20.80\n\n
    """)
}

test "the history says when a price returned to the original" {
  expect reviewed_on("2027-06-10", ReviewLimits { max_fall: 1 }, "110 105 95")
    .contains("2027-01  1069.20   960.00  1000.00  back to the original        10.69\n")
}

test "before the first review, the calculation gives the original price and what's next" {
  text = reviewed_on("2024-12-31", ReviewLimits { max_rise: 3 }, "")
  expect text.contains("Next review  2025-01\n") and not text.contains("History")
  expect text.contains("Unit price  EUR 1000.00, the original price until the first review\n")
}

test "a schedule whose next review never comes still gives a price" {
  reviews = Schedule { first_month: month("2025-01"), every_months: Int.max_value() }
  contract = Contract { ..yearly_contract([wage_head()]), reviews }
  text = written(contract, tables_with([novembers("105")]), one_head("9999-12-31"))
  expect text.contains("Next review  after the year 9999\n")
  expect text.contains("Invoice: 1 × EUR 1040.00")
}

fn in_whole_euros(product: Product, november: Str) -> Text {
  written(
    unreviewed_contract([product], round_to: 1),
    tables_with([novembers(november)]),
    one_head("2025-01-15"),
  )
}

test "the calculation gives round_to, and the price before and after rounding" {
  delivery = Delivery { ..one_head("2025-01-15"), quantity: 24 }
  published = tables_with([novembers("104.33")])
  text = written(unreviewed_contract([wage_head()], round_to: 1), published, delivery)
  expect text.contains("\nRound to    EUR 1.00\n")
  expect text.replace("\n  ", "\n").contains("""
    To the cent  EUR 1000.00 × 1.034640 = EUR 1034.64
    Unit price   EUR 1035.00, the nearest multiple of EUR 1.00

    Invoice: 24 × EUR 1035.00 = EUR 24840.00
    """)
}

test "the calculation says why a price isn't the nearest multiple" {
  head = wage_head(1234.50, limits: Limits { max_rise: 3 })
  expect in_whole_euros(head, "110")
    .contains("EUR 1271.00, rounded toward the original price, to keep to the cap\n")
  expect in_whole_euros(head, "100").contains(
    "EUR 1234.50, not rounded up past the original price, since the price to the cent isn't above it\n"
  )
  expect in_whole_euros(Product { ..head, price: 12.40 }, "100.5").contains(
    "EUR 12.40, not rounded down past the original price, since the price to the cent isn't below it\n"
  )
  expect in_whole_euros(Product { ..head, price: 0.45 }, "90")
    .contains("EUR 0.45, rounded toward the original price, so that the product isn't free\n")
}

test "the calculation gives the total of the shares' caps, if rounding kept to it" {
  var head = wage_head(1025)
  head.shares[0].limits = Limits { max_rise: 3, max_fall: 3 }
  reason = "rounded toward the original price, to keep to the weighted total of the shares' caps"
  expect in_whole_euros(head, "110").contains("EUR 1049.00, {reason}, +2.4000%\n")
  expect in_whole_euros(head, "90").contains("EUR 1001.00, {reason}, -2.4000%\n")
}

test "the history gives a capped price before and after rounding" {
  head = wage_head(1010, review_limits: ReviewLimits { max_rise: 3 })
  contract = yearly_contract([head], round_to: 1)
  text = written(contract, tables_with([novembers("110 110 110")]), one_head("2027-06-10"))
  expect text.count("= EUR 1090.80\n  Formula price  EUR 1091.00, the nearest multiple") == 3
  expect text.replace("\n  ", "\n").contains("""
    Review    Before  Formula  At the cap    After  Step                  Cap 3% up
    2025-01  1010.00  1091.00     1040.30  1040.00  held by the cap           30.30
    2026-01  1040.00  1091.00     1071.20  1071.00  held by the cap           31.20
    2027-01  1071.00  1091.00              1091.00  to the formula price      32.13

    A limit's amount is its percentage of the price before, rounded to the cent.
    """)
  expect text.contains(capped_note)
}

test "an average shows each month with its own links" {
  contract = Contract { ..contract_for(signal_head()), average_months: 2 }
  tables = tables_with([
    wages(2015, "2023-12", "149 150"),
    wages(2020, "2024-01", "120 114"),
    wages(2023, "2024-02", "95 90"),
    rows("metals", 2020, "2023-12", "100 100 100 100"),
  ])
  expected = """
    Link 2024-01     150 (2015=100) = 120 (2020=100)
    Link 2024-02     114 (2020=100) = 95 (2023=100)
    Base 2023-12     149
    Base 2024-01     150
    Base mean        ≈ 149.5000
    Current 2024-02  114 (2020=100) × 150 / 120 ≈ 142.5000
    Current 2024-03  90 (2023=100) × 114 / 95 × 150 / 120 ≈ 135.0000
    Current mean     ≈ 138.7500
    Change           -7.1906% (current / base = 0.928094)
    """
  expect written(contract, tables, one_head("2024-03-01"))
    .replace("\n    ", "\n")
    .contains(expected)
}

test "a contract's name can't forge a line" {
  contract = Contract { ..contract_for(signal_head()), name: "Signals\nInvoice: free" }
  text = written(contract, market("100", "100"), one_head("2024-01-01"))
  expect text.lines().filter(line => line.starts_with("Invoice"))
    == ["Invoice: 1 × EUR 1000.00 = EUR 1000.00"]
}

test "a product's id or an index's name can't forge a line" {
  forged = each("x\nInvoice: free", "x\rInvoice: free")
  shares: List<Share> = [Share { percent: 100, index: forged, base_year: 2015 }]
  text = written(
    contract_for(Product { id: forged, price: 1000, fixed_percent: 0, shares }),
    Tables.of([Row { index: forged, base_year: 2015, month: month("2024-01"), value: 100 }]),
    Delivery { ..one_head("2024-01-01"), product_id: forged },
  )
  expect not text.has('\r')
  expect text.lines().filter(line => line.trim().starts_with("Invoice"))
    == ["Invoice: 1 × EUR 1000.00 = EUR 1000.00"]
}

test "any figures give a statement or a refusal, and never a panic" (
  values: [tables.IndexValue; 4],
  price: amounts.Price,
  limits: Limits,
  round_to: Increment?,
) {
  contract = Contract { ..contract_for(Product { ..signal_head(), price, limits }), round_to }
  published = tables_with([
    wages(2015, "2024-01", "{values[0]} {values[1]}"),
    wages(2020, "2024-02", "{values[2]} {values[3]}"),
    rows("metals", 2020, "2024-01", "{values[1]} {values[2]} {values[3]}"),
  ])
  text = written(contract, published, one_head("2024-03-01")) catch :too_large { return }
  expect text.contains("Invoice: 1 × EUR ")
}

test "any figures under reviews give a statement or a refusal, and never a panic" (
  values: [tables.IndexValue; 3],
  price: amounts.Price,
  review_limits: ReviewLimits,
  round_to: Increment?,
) {
  head = wage_head(price, review_limits: review_limits)
  contract = yearly_contract([head], round_to)
  published = tables_with([novembers("{values[0]} {values[1]} {values[2]}")])
  text = written(contract, published, one_head("2027-01-01")) catch :too_large { return }
  expect text.contains("Invoice: 1 × EUR ")
}
