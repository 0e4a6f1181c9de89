import time { YearMonth }
import ./amounts { Euros, Percent }
import ./contracts { Share }
import ./limits { Limits, Threshold }
import ./refusals { Refusal }
import ./rounding { Increment }
import ./samples {
  contract_for, date, market, november_market, novembers, rows, signal_head, tables_with,
  unreviewed_contract, wage_head, wages,
}

fn february_price(product: Product, tables: Tables) -> Price {
  quote(contract_for(product), tables, product, date("2024-02-15")).unit_price
}

test "each share follows its own index" {
  // 200.00 + 500.00 × 1.1 + 300.00 × 0.9
  expect february_price(signal_head(), market("120 132", "150 135")) == 1020
}

test "unchanged indexes return any price exactly" (price: Price, limits: Limits) {
  product = Product { ..signal_head(), price, limits }
  expect february_price(product, market("123.7 123.7", "99.1 99.1")) == price
}

test "two series that drifted apart before the contract don't move its price" {
  // Since 2020, the old series has risen by 20% and the new one by 25%. Neither moves any more.
  older = wages(2015, "2020-01", "110 ".repeat(12)) + wages(2015, "2024-01", "132")
  newer = wages(2020, "2024-02", "125")
  metals = rows("metals", 2020, "2024-01", "100 100")
  expect february_price(
    signal_head(),
    tables_with([older, newer, metals]),
  ) fails Refusal.missing_link_value("wages", 2020, YearMonth { year: 2024, month: 1 })

  in_common = wages(2020, "2024-01", "125")
  expect february_price(signal_head(), tables_with([older, in_common, newer, metals])) == 1000
}

test "a share's limits apply to its index, before it's weighted" {
  var product = signal_head()
  product.shares[0].limits = Limits { threshold: Threshold { percent: 2, counts: :whole } }
  product.shares[1].limits = Limits { max_rise: 10 }
  expect february_price(product, market("100 102", "100 150")) == 1030
}

test "two shares may follow one index, each with its own limits" {
  share = Share { percent: 40, index: "wages", base_year: 2020 }
  product = Product {
    ..wage_head(),
    shares: [Share { ..share, limits: Limits { max_rise: 2 } }, share],
  }

  published = tables_with([novembers("110")])
  expect quote(unreviewed_contract([product]), published, product, date("2025-01-15")).unit_price
    == 1048
}

test "a product's limits apply to the weighted total" {
  limits = Limits { threshold: Threshold { percent: 2, counts: :whole }, max_rise: 8, max_fall: 5 }
  product = Product { ..signal_head(), limits }
  expect february_price(product, market("100 104", "100 100")) == 1000
  expect february_price(product, market("100 104.1", "100 100")) == 1020.50
  expect february_price(product, market("100 130", "100 100")) == 1080
  expect february_price(product, market("100 100", "100 50")) == 950
}

test "half a cent is rounded up" {
  product = Product { ..signal_head(), price: 10 }
  expect february_price(product, market("100 100.1", "100 100")) == 10.01
  expect february_price(product, market("100 99.9", "100 100")) == 10
}

test "only a fixed price needs no tables" {
  fixed = Product { id: "pole", price: 80, fixed_percent: 100, shares: [] }
  expect february_price(fixed, tables_with([])) == 80
  expect february_price(signal_head(), tables_with([])) fails Refusal.unknown_series("wages", 2015)
}

test "not even a fixed price applies before the contract" {
  fixed = Product { id: "pole", price: 80, fixed_percent: 100, shares: [] }
  expect quote(
    contract_for(fixed),
    tables_with([]),
    fixed,
    date("2023-12-31"),
  ) fails Refusal.before_contract(_, _)
}

test "a price that outgrows its type is refused" {
  product = Product { ..signal_head(), price: Euros.units(Int.max_value()) }
  expect february_price(product, market("100 101", "100 100")) fails Refusal.too_large
}

// The price to the cent, the rounded price, and what kept that from the nearest multiple.
fn rounded(
  product: Product,
  wages_in_november: Str,
  metals: Str = "100",
  round_to: Increment? = 1,
) -> (Price, Price, Obstacle?) {
  published = november_market(wages_in_november, metals)
  found = quote(unreviewed_contract([product], round_to), published, product, date("2025-01-15"))
  (found.to_the_cent, found.unit_price, found.obstacle)
}

test "the price is rounded to the nearest multiple of round_to" {
  expect rounded(wage_head(1000), "104.33", round_to: none) == (1034.64, 1034.64, none)
  expect rounded(wage_head(1000), "104.33", round_to: 0.01) == (1034.64, 1034.64, none)
  expect rounded(wage_head(1000), "104.33", round_to: 0.05) == (1034.64, 1034.65, none)
  expect rounded(wage_head(1000), "104.33", round_to: 0.10) == (1034.64, 1034.60, none)
  expect rounded(wage_head(1000), "104.33", round_to: 1) == (1034.64, 1035, none)
  expect rounded(wage_head(1000), "104.33", round_to: 10) == (1034.64, 1030, none)
}

test "a price is rounded to the cent and then to round_to, and a half goes up both times" {
  expect rounded(wage_head(1000), "105.0619") == (1040.50, 1041, none)
  expect rounded(wage_head(1000), "105.06") == (1040.48, 1040, none)
  expect rounded(wage_head(1000), "95.5625") == (964.50, 965, none)
}

test "unchanged indexes return the original price, though it isn't round" {
  expect rounded(wage_head(1234.50), "100") == (1234.50, 1234.50, :no_rise)
  expect rounded(wage_head(1234.49), "100") == (1234.49, 1234.49, :no_fall)

  fixed = Product { id: "pole", price: 80.50, fixed_percent: 100, shares: [] }
  expect rounded(fixed, "110") == (80.50, 80.50, :no_rise)
}

test "rounding doesn't move a price within its threshold, or within its index's" {
  limits = Limits { threshold: Threshold { percent: 2, counts: :whole } }
  expect rounded(wage_head(1234.50, limits: limits), "102.5") == (1234.50, 1234.50, :threshold)
  expect rounded(wage_head(1234.50, limits: limits), "102.6") == (1260.18, 1260, none)

  var product = wage_head(1234.50)
  product.shares[0].limits = limits
  expect rounded(product, "102") == (1234.50, 1234.50, :no_rise)
}

test "rounding doesn't take a price past its cap, whether or not the cap was reached" {
  product = wage_head(1010, limits: Limits { max_rise: 5.04, max_fall: 6 })
  expect rounded(product, "120") == (1060.90, 1060, :cap)
  expect rounded(product, "106.25") == (1060.50, 1060, :cap)
  expect rounded(product, "80") == (949.40, 950, :cap)
  expect rounded(wage_head(10.20, limits: Limits { max_rise: 5 }), "120") == (10.71, 10.20, :cap)
}

test "rounding may take a price up to its cap, to the nearest cent" {
  expect rounded(wage_head(10.05, limits: Limits { max_rise: 10 }), "112.4", round_to: 0.02)
    == (11.05, 11.06, none)
}

test "rounding doesn't move a price against all of its indexes" {
  expect rounded(wage_head(1234.60), "99.995") == (1234.55, 1234.60, :no_rise)
  expect rounded(wage_head(1234.40), "100.005") == (1234.45, 1234.40, :no_fall)
  expect rounded(wage_head(1234.60), "100.005") == (1234.65, 1235, none)
}

test "rounding doesn't move a price whose indexes moved it by less than half a cent" {
  expect rounded(wage_head(12.60), "100.01") == (12.60, 12.60, :no_rise)
  expect rounded(wage_head(12.40), "99.99") == (12.40, 12.40, :no_fall)
}

test "an index with a share of 0% doesn't move a rounded price" {
  expect rounded(wage_head(1234.50, on_wages: 0, on_metals: 0), "100", metals: "100.1")
    == (1234.50, 1234.50, :no_rise)
  expect rounded(wage_head(1236, on_wages: 80, on_metals: 0), "99.9", metals: "100.1", round_to: 10)
    == (1235.01, 1236, :no_rise)
}

test "an index with a share of 0% still needs its values" {
  expect rounded(
    wage_head(1234.50, on_wages: 80, on_metals: 0),
    "100",
    metals: "",
  ) fails Refusal.missing_value("metals", _, _)
}

test "rounding doesn't move a price against its weighted total" {
  expect rounded(wage_head(12.40, on_wages: 40, on_metals: 40), "102", metals: "99.9")
    == (12.49, 12.40, :no_fall)
  expect rounded(wage_head(12.40, on_wages: 40, on_metals: 40), "103", metals: "99.9")
    == (12.54, 13, none)
  expect rounded(wage_head(12.40, on_wages: 40, on_metals: 40), "100.1", metals: "99")
    == (12.36, 12, none)
  expect rounded(wage_head(12.60, on_wages: 40, on_metals: 40), "100.1", metals: "99")
    == (12.55, 12.60, :no_rise)
}

test "a cheap part isn't rounded to nothing" {
  expect rounded(wage_head(0.45, on_wages: 80, on_metals: 0), "90") == (0.41, 0.45, :zero)
  expect rounded(wage_head(3, on_wages: 100, on_metals: 0), "15") == (0.45, 1, :zero)
}

test "a price that comes to nothing to the cent stays at nothing" {
  expect rounded(wage_head(3, on_wages: 100, on_metals: 0), "0.1") == (0, 0, none)
  expect rounded(wage_head(0, on_wages: 100, on_metals: 0), "150") == (0, 0, none)
}

fn with_share_limits(
  take product: Product,
  on_wages: Limits,
  on_metals: Limits = Limits {},
) -> Product {
  product.shares[0].limits = on_wages
  product.shares[1].limits = on_metals
  product
}

test "rounding keeps to a share's cap, though a share of 0% has none" {
  rising = with_share_limits(wage_head(1020, on_wages: 100, on_metals: 0), Limits { max_rise: 3 })
  expect rounded(rising, "110") == (1050.60, 1050, :share_caps(3))
  expect rounded(rising, "102.99") == (1050.50, 1050, :share_caps(3))

  falling = with_share_limits(wage_head(1020, on_wages: 100, on_metals: 0), Limits { max_fall: 3 })
  expect rounded(falling, "90") == (989.40, 990, :share_caps(-3))
}

test "rounding keeps to the weighted total of the shares' caps" {
  one_share =
    with_share_limits(wage_head(1010, on_wages: 80, on_metals: 0), Limits { max_rise: 10 })
  expect rounded(one_share, "120") == (1090.80, 1090, :share_caps(8))

  both = with_share_limits(
    wage_head(1025, on_wages: 40, on_metals: 40),
    Limits { max_rise: 2 },
    Limits { max_rise: 4 },
  )
  expect rounded(both, "110", metals: "104") == (1049.60, 1049, :share_caps(2.4))
}

test "the total of the shares' caps is rounded to six places, with a half going up" {
  // Half of 3.0001% is 1.50005%, which counts as 1.5001% up and as 1.5000% down.
  product = with_share_limits(wage_head(1_000_000, on_wages: 50, on_metals: 0), Limits {
    max_rise: 3.0001,
    max_fall: 3.0001,
  })

  expect rounded(product, "103", round_to: 13) == (1_015_000, 1_015_001, none)
  expect rounded(product, "90", round_to: 3) == (985_000, 985_002, :share_caps(-1.5))
}

test "a product's threshold isn't taken off the total of the shares' caps" {
  limits = Limits { threshold: Threshold { percent: 1, counts: :excess } }
  var product = wage_head(1030, on_wages: 100, limits: limits)
  product.shares[0].limits = Limits { max_rise: 3 }
  expect rounded(product, "110") == (1050.60, 1051, none)
}

test "the shares set no bound in a direction in which one of them has no cap" {
  product = with_share_limits(
    wage_head(1025, on_wages: 40, on_metals: 40),
    Limits { max_rise: 2 },
    each(Limits {}, Limits { max_fall: 4 }),
  )
  expect rounded(product, "110", metals: "104") == (1049.60, 1050, none)
}

test "the largest caps that can be written don't hold rounding back" {
  most = Limits { max_rise: Percent.units(Int.max_value()) }
  expect rounded(with_share_limits(wage_head(1025, on_wages: 60, on_metals: 40), most, most), "104")
    == (1049.60, 1050, none)
}

test "a price that rounding would make too large is refused" {
  most = Euros.units(Int.max_value())
  expect rounded(wage_head(most), "100", round_to: 0.10) == (most, most, :no_rise)

  increment = Euros.units(Int.max_value() / 2 + 1)
  expect rounded(wage_head(increment), "200", round_to: increment) fails Refusal.too_large
}
