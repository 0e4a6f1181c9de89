// Helpers that several modules' tests share.
import time { Date, YearMonth }
import ./amounts { Portion, Price }
import ./contracts { Contract, Product, Share }
import ./limits { Limits }
import ./rounding { Increment }
import ./schedules { Schedule }
import ./steps { ReviewLimits }
import ./tables { Series, Tables }

pub const demo_contract: Str = embed "../demo/contract.json"
pub const demo_indexes: Str = embed "../demo/indexes.csv"
pub const demo_statement: Str = embed "../demo/late-delivery.txt"
pub const reviewed_contract: Str = embed "../demo/reviews/contract.json"
pub const reviewed_indexes: Str = embed "../demo/reviews/indexes.csv"
pub const reviewed_statement: Str = embed "../demo/reviews/late-delivery.txt"
pub const reviewed_prices: Str = embed "../demo/reviews/price-list.csv"

pub fn month(text: Str) -> YearMonth { YearMonth.read(text) else panic("a test gave a bad month") }
pub fn date(text: Str) -> Date { Date.read(text) else panic("a test gave a bad date") }

// The CSV rows of a series with one value for each month, starting with `first`.
pub fn rows(index: Str, base_year: Int, first: Str, values: Str) -> Text {
  var text = ""
  for offset, value in values.words().list() {
    at = month(first).plus_months(offset) else panic("a test ran off the calendar")
    text.add("{index},{base_year},{at},{value}\n")
  }

  text
}

pub fn tables_with(series: [Text]) -> Tables {
  Tables.from_csv("index,base_year,month,value\n" + series.join(""))
}

pub fn wages(base_year: Int, first: Str, values: Str) -> Text {
  rows("wages", base_year, first, values)
}

// The wage series from base year 2015 on.
pub fn wage_chain(series: [Text]) -> List<Series> {
  tables = tables_with(series)
  copy (tables.chain("wages", 2015) else panic("a test left out the first series"))
}

// It costs 1,000.00, of which 20% is fixed, 50% follows wages and 30% follows metals.
pub fn signal_head() -> Product {
  Product {
    id: "head",
    price: 1000,
    fixed_percent: 20,
    shares: [
      Share { percent: 50, index: "wages", base_year: 2015 },
      Share { percent: 30, index: "metals", base_year: 2020 },
    ],
  }
}

pub fn contract_for(product: Product) -> Contract {
  Contract { name: "Signals", base_month: month("2024-01"), lag_months: 0, products: [product] }
}

// Tables for that contract, which start in its base month.
pub fn market(wage_values: Str, metal_values: Str) -> Tables {
  tables_with([wages(2015, "2024-01", wage_values), rows("metals", 2020, "2024-01", metal_values)])
}

// It follows wages, and metals too if they're given a share, even one of 0%. The rest is fixed.
pub fn wage_head(
  price: Price = 1000,
  on_wages: Portion = 80,
  on_metals: Portion? = none,
  limits: Limits = Limits {},
  review_limits: ReviewLimits? = none,
) -> Product {
  var shares: List<Share> = [Share { percent: on_wages, index: "wages", base_year: 2020 }]
  if on_metals is some(percent) {
    shares.push(Share { percent, index: "metals", base_year: 2020 })
  }

  fixed_percent = 100 - on_wages - (on_metals else 0)
  Product { id: "head", price, fixed_percent, shares, limits, review_limits }
}

// A date in January is priced by the indexes of the November before.
pub fn unreviewed_contract(products: [Product], round_to: Increment? = none) -> Contract {
  Contract { name: "Signals", base_month: month("2024-01"), lag_months: 2, round_to, products }
}

// The same contract, reviewed each January from 2025 on.
pub fn yearly_contract(products: [Product], round_to: Increment? = none) -> Contract {
  reviews = Schedule { first_month: month("2025-01"), every_months: 12 }
  Contract { ..unreviewed_contract([], round_to), reviews, products }
}

// The CSV rows of wages for those two: 100 in their base month, and each November from 2024 on.
pub fn novembers(values: Str) -> Text {
  var text = wages(2020, "2024-01", "100")
  for at, value in values.words().list() { text.add(wages(2020, "{2024 + at}-11", value)) }
  text
}

// Tables with both wages and metals in those months.
pub fn november_market(wage_values: Str, metal_values: Str) -> Tables {
  tables_with([novembers(wage_values), novembers(metal_values).replace("wages", "metals")])
}
