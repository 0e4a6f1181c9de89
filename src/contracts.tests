fn product_json(fixed: Str, wages: Str, metals: Str) -> Text {
  """
    \{"id": "head", "price": 1250.00, "fixed_percent": {fixed}, "shares": [
      \{"percent": {wages}, "index": "wages", "base_year": 2016},
      \{"percent": {metals}, "index": "metals", "base_year": 2020}
    ]}
    """
}

fn contract_json(products: Str) -> Text {
  `{"name": "Signals", "base_month": "2024-01", "lag_months": 2, "products": [` + products + "]}"
}

fn complaint(text: Str) -> Text {
  _ = Contract.from_json(text) catch e { return "{e}" }
  "accepted"
}

test "a contract is read exactly" {
  contract = Contract.from_json(contract_json(product_json("33.3334", "33.3333", "33.3333")))
  expect "{contract.base_month}" == "2024-01"
  expect contract.products[0].price == 1250
  expect contract.products[0].shares[1]
    == Share { percent: 33.3333, index: "metals", base_year: 2020 }
}

test "shares that miss 100% by the least amount are refused" {
  expect complaint(contract_json(product_json(each("19.9999", "20.0001"), "50", "30")))
    == `"products[0]": must have a fixed share and indexed shares that total exactly 100%`
}

test "a negative share can't make up the total" {
  expect complaint(contract_json(product_json("20", "90", "-10")))
    == `"products[0].shares[1].percent": must be 0 to 100`
}

test "a product can't be listed twice" {
  product = product_json("20", "50", "30")
  expect complaint(contract_json("{product}, {product}"))
    == "can't have two products with the same id"
}

test "an unknown term, a negative lag and a fraction of a cent are refused" {
  (good, bad) = each(
    (`"price"`, `"discount": 5, "price"`),
    (`"lag_months": 2`, `"lag_months": -1`),
    ("1250.00", "1250.001"),
  )
  text = contract_json(product_json("20", "50", "30"))
  expect Contract.from_json(text.replace(good, bad)) fails json.Error { .. }
}

test "limits are read, and a misspelled one is refused" {
  terms = `"limits": {"threshold": {"percent": 2, "counts": "excess"}, "max_rise": 12.5}, "price"`
  text = contract_json(product_json("20", "50", "30")).replace(`"price"`, terms)
  expect Contract.from_json(text).products[0].limits
    == Limits { threshold: limits.Threshold { percent: 2, counts: :excess }, max_rise: 12.5 }
  expect Contract.from_json(text.replace("max_rise", "max_raise")) fails json.Error { .. }
}
