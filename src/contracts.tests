fn product_json(fixed: Str, wages: Str, metals: Str) -> Text {
  """
    \{"id": "head", "price": 1250.00, "fixed_percent": {fixed}, "shares": [
      \{"percent": {wages}, "index": "wages", "base_year": 2016},
      \{"percent": {metals}, "index": "metals", "base_year": 2020}
    ]}
    """
}

fn contract_json(products: Str) -> Text {
  `{"name": "Signals", "base_month": "2024-01", "lag_months": 2, "products": [` + products + "]}"
}

fn complaint(text: Str) -> Text {
  _ = Contract.from_json(text) catch e { return "{e}" }
  "accepted"
}

test "a contract is read exactly" {
  contract = Contract.from_json(contract_json(product_json("33.3334", "33.3333", "33.3333")))
  expect "{contract.base_month}" == "2024-01"
  expect contract.products[0].price == 1250
  expect contract.products[0].shares[1]
    == Share { percent: 33.3333, index: "metals", base_year: 2020 }
}

test "shares that miss 100% by the least amount are refused" {
  expect complaint(contract_json(product_json(each("19.9999", "20.0001"), "50", "30")))
    == `"products[0]": must have a fixed share and indexed shares that total exactly 100%`
}

test "a negative share can't make up the total" {
  expect complaint(contract_json(product_json("20", "90", "-10")))
    == `"products[0].shares[1].percent": must be 0 to 100`
}

test "a product can't be listed twice" {
  product = product_json("20", "50", "30")
  expect complaint(contract_json("{product}, {product}"))
    == "can't have two products with the same id"
}

test "an unknown term, a negative lag and a fraction of a cent are refused" {
  (good, bad) = each(
    (`"price"`, `"discount": 5, "price"`),
    (`"lag_months": 2`, `"lag_months": -1`),
    ("1250.00", "1250.001"),
  )
  text = contract_json(product_json("20", "50", "30"))
  expect Contract.from_json(text.replace(good, bad)) fails json.Error { .. }
}

test "limits are read, and a misspelled one is refused" {
  terms = `"limits": {"threshold": {"percent": 2, "counts": "excess"}, "max_rise": 12.5}, "price"`
  text = contract_json(product_json("20", "50", "30")).replace(`"price"`, terms)
  expect Contract.from_json(text).products[0].limits
    == Limits { threshold: limits.Threshold { percent: 2, counts: :excess }, max_rise: 12.5 }
  expect Contract.from_json(text.replace("max_rise", "max_raise")) fails json.Error { .. }
}

const yearly: Str = `"reviews": {"first_month": "2025-01", "every_months": 12},`

fn reviewed_json(reviews: Str, review_limits: Str) -> Text {
  contract_json(product_json("20", "50", "30"))
    .replace(`"products"`, reviews + `"products"`)
    .replace(`"price"`, `"review_limits": ` + review_limits + `, "price"`)
}

test "reviews and their limits are read" {
  terms = `{"threshold_percent": 0, "max_rise": 250.5, "max_fall": 100}`
  contract = Contract.from_json(reviewed_json(yearly, terms))
  expect contract.reviews
    == Schedule { first_month: YearMonth { year: 2025, month: 1 }, every_months: 12 }
  expect contract.products[0].review_limits
    == ReviewLimits { threshold_percent: 0, max_rise: 250.5, max_fall: 100 }
  expect complaint(reviewed_json(yearly.replace("2025-01", "2024-02"), "\{}")) == "accepted"
}

test "a bad schedule is refused" {
  expect complaint(reviewed_json(yearly.replace("2025-01", each("2024-01", "2023-12")), "\{}"))
    == "must have its first review after its base month"
  expect complaint(reviewed_json(yearly.replace("12", "0"), "\{}"))
    == `"reviews.every_months": must be at least 1`
}

test "a schedule needs both of its fields, and has no others" {
  reviews = each(
    `{"first_month": "2025-01"}`,
    `{"every_months": 12}`,
    `{"first_month": "2025-01", "every_months": 12, "day": 15}`,
    "null",
  )
  text = contract_json("").replace(`"products"`, `"reviews": ` + reviews + `, "products"`)
  expect complaint(text).starts_with(`"reviews`)
}

test "bad review limits are refused" {
  terms = each(
    `{"max_fall": 101}`,
    `{"max_fall": -1}`,
    `{"max_rise": -1}`,
    `{"threshold_percent": -1}`,
    `{"threshold": 2}`,
    `{"max_rise": null}`,
    "null",
  )
  expect complaint(reviewed_json(yearly, terms)).starts_with(`"products[0].review_limits`)
}

test "review limits need reviews, even if they're empty" {
  expect complaint(reviewed_json("", each(`{"max_rise": 3}`, "\{}")))
    == "can't have review_limits without reviews"
}

test "a null inside a product's limits means no limit" {
  product =
    product_json("20", "50", "30").replace(`"price"`, `"limits": {"max_rise": null}, "price"`)
  expect Contract.from_json(contract_json(product)).products[0].limits == Limits {}
}

fn rounded_json(round_to: Str) -> Text {
  contract_json("").replace(`"products"`, `"round_to": ` + round_to + `, "products"`)
}

test "round_to is written like a price" {
  (written, cents) = each(("0.01", 1), ("0.10", 10), ("0.250", 25), ("1", 100))
  expect Contract.from_json(rounded_json(written)).round_to?.units == cents
  expect Contract.from_json(contract_json("")).round_to is none
}

test "a round_to that isn't a positive number of whole cents is refused" {
  written = each("0", "-1", "0.005", "0.015", "null", "true", `"ten cents"`, "[1]", "1e30")
  expect complaint(rounded_json(written)).starts_with(`"round_to": `)
}
