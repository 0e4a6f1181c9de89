import ./contracts { Share }
import ./samples { date, novembers, tables_with, unreviewed_contract, wage_head, yearly_contract }
import ./steps { ReviewLimits }

fn pole(index: Str, review_limits: ReviewLimits?) -> Product {
  shares: List<Share> = [Share { percent: 100, index, base_year: 2020 }]
  Product { id: "pole", price: 1234.50, fixed_percent: 0, shares, review_limits }
}

fn listed(contract: Contract, on: Str) -> Text {
  price_list_csv(price_list(contract, tables_with([novembers("110")]), date(on)))
}

const capped = ReviewLimits { max_rise: 3 }

test "the list has each product's price in force" {
  expect listed(
    yearly_contract([wage_head(review_limits: capped), pole("wages", capped)]),
    "2025-03-01",
  ) == "product;original_price;price\nhead;1000,00;1030,00\npole;1234,50;1271,54\n"
}

test "without reviews, the list has the day's prices, in the contract's order" {
  contract = unreviewed_contract([pole("wages", none), wage_head()])
  expect listed(contract, "2025-01-15")
    == "product;original_price;price\npole;1234,50;1357,95\nhead;1000,00;1080,00\n"
}

test "with round_to, the list has the rounded prices, still with two places" {
  expect listed(unreviewed_contract([wage_head(), pole("wages", none)], round_to: 1), "2025-01-15")
    == "product;original_price;price\nhead;1000,00;1080,00\npole;1234,50;1358,00\n"
}

test "one product with no price refuses the list" {
  contract = yearly_contract([wage_head(review_limits: capped), pole("metals", capped)])
  expect listed(contract, "2025-03-01") fails UnpricedProduct {
    product_id: "pole",
    reason: :unknown_series("metals", 2020),
  }

  expect listed(contract, "2023-12-31") fails UnpricedProduct {
    product_id: "head",
    reason: :before_contract(_, _),
  }
}

test "a contract with no products has just the heading" {
  expect listed(yearly_contract([]), "2025-03-01") == "product;original_price;price\n"
}

test "an id is quoted only where CSV needs it" {
  (product_id, cell) = each(
    ("a;b", `"a;b"`),
    (`12" head`, `"12"" head"`),
    ("a\nb", "\"a\nb\""),
    ("a\rb", "\"a\rb\""),
    ("LED 1.5, red", "LED 1.5, red"),
    ("-A1", "-A1"),
  )
  expect price_list_csv([ListedPrice { product_id, original_price: 0, price: 0.05 }])
    == "product;original_price;price\n{cell};0,00;0,05\n"
}

data Entry { product: Name, original_price: Price, price: Price }
Entry is csv.Csv

test "any list reads back as it was" (list: List<ListedPrice>) {
  entries = csv.decode<Entry>(price_list_csv(list), ';', csv.RecordOptions { decimal_mark: :comma })
  expect entries.map(entry => (entry.product, entry.original_price, entry.price))
    == list.map(entry => (entry.product_id, entry.original_price, entry.price))
}
