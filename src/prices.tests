import ./samples {
  date, month, novembers, tables_with, unreviewed_contract, wage_head, yearly_contract,
}

fn head_on(day: Str, rows: Str) -> PriceInForce {
  price_in_force(yearly_contract([wage_head()]), tables_with([rows]), wage_head(), date(day))
}

test "until the first review, the original price is in force and needs no index values" {
  price = head_on(each("2024-01-01", "2024-12-31"), each("", novembers("105")))
  expect price.unit_price == 1000 and price.basis is :original
}

test "the original price isn't rounded before the first review" {
  head = wage_head(1234.50)
  contract = yearly_contract([head], round_to: 1)
  expect price_in_force(contract, tables_with([]), head, date("2024-12-31")).unit_price == 1234.50
}

test "a date before the base month is refused under reviews too" {
  expect head_on("2023-12-31", novembers("105")) fails Refusal.before_contract(_, _)
}

test "a price stands from one review to the next" {
  price = head_on(each("2025-01-01", "2025-12-31"), novembers("105"))
  expect price.unit_price == 1040 and price.basis == :review(month("2025-01"))
}

test "the next review needs its own values" {
  expect head_on("2026-01-01", novembers("105")) fails Refusal.missing_value(
    "wages",
    2020,
    YearMonth { year: 2025, month: 11 },
  )
}

test "without reviews, the price in force is the day's formula price" {
  contract = unreviewed_contract([wage_head()])
  published = tables_with([novembers("105")])
  price = price_in_force(contract, published, wage_head(), date("2025-01-15"))
  expect price.unit_price == 1040
  expect price.basis == :formula(quote(contract, published, wage_head(), date("2025-01-15")))
}
