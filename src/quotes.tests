import ./limits { Limits, Threshold }
import ./samples { contract_for, date, market, rows, signal_head, tables_with, wages }

fn february_price(product: Product, tables: Tables) -> Price {
  quote(contract_for(product), tables, product, date("2024-02-15")).unit_price
}

test "each share follows its own index" {
  // 200.00 + 500.00 × 1.1 + 300.00 × 0.9
  expect february_price(signal_head(), market("120 132", "150 135")) == 1020
}

test "unchanged indexes return any price exactly" (price: Price, limits: Limits) {
  product = Product { ..signal_head(), price, limits }
  expect february_price(product, market("123.7 123.7", "99.1 99.1")) == price
}

test "two series that drifted apart before the contract don't move its price" {
  // Since 2020, the old series has risen by 20% and the new one by 25%. Neither moves any more.
  older = wages(2015, "2020-01", "110 ".repeat(12)) + wages(2015, "2024-01", "132")
  newer = wages(2020, "2024-02", "125")
  metals = rows("metals", 2020, "2024-01", "100 100")
  expect february_price(
    signal_head(),
    tables_with([older, newer, metals]),
  ) fails Refusal.missing_link_value("wages", 2020, YearMonth { year: 2024, month: 1 })

  in_common = wages(2020, "2024-01", "125")
  expect february_price(signal_head(), tables_with([older, in_common, newer, metals])) == 1000
}

test "a share's limits apply to its index, before it's weighted" {
  var product = signal_head()
  product.shares[0].limits = Limits { threshold: Threshold { percent: 2, counts: :whole } }
  product.shares[1].limits = Limits { max_rise: 10 }
  expect february_price(product, market("100 102", "100 150")) == 1030
}

test "a product's limits apply to the weighted total" {
  limits = Limits { threshold: Threshold { percent: 2, counts: :whole }, max_rise: 8, max_fall: 5 }
  product = Product { ..signal_head(), limits }
  expect february_price(product, market("100 104", "100 100")) == 1000
  expect february_price(product, market("100 104.1", "100 100")) == 1020.50
  expect february_price(product, market("100 130", "100 100")) == 1080
  expect february_price(product, market("100 100", "100 50")) == 950
}

test "half a cent is rounded up" {
  product = Product { ..signal_head(), price: 10 }
  expect february_price(product, market("100 100.1", "100 100")) == 10.01
  expect february_price(product, market("100 99.9", "100 100")) == 10
}

test "only a fixed price needs no tables" {
  fixed = Product { id: "pole", price: 80, fixed_percent: 100, shares: [] }
  expect february_price(fixed, tables_with([])) == 80
  expect february_price(signal_head(), tables_with([])) fails Refusal.unknown_series("wages", 2015)
}

test "not even a fixed price applies before the contract" {
  fixed = Product { id: "pole", price: 80, fixed_percent: 100, shares: [] }
  expect quote(
    contract_for(fixed),
    tables_with([]),
    fixed,
    date("2023-12-31"),
  ) fails Refusal.before_contract(_, _)
}

test "a price that outgrows its type is refused" {
  product = Product { ..signal_head(), price: Euros.units(Int.max_value()) }
  expect february_price(product, market("100 101", "100 100")) fails Refusal.too_large
}
