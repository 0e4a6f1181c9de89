// A supply contract: its products, and how their prices are tied to indexes.
import json { Json }
import time { Year, YearMonth }
import ./amounts { Portion, Price, hundred_percent }
import ./limits { Limits }
import ./rounding { Increment }
import ./schedules { Schedule }
import ./steps { ReviewLimits }

pub type Name = Text where not it.is_blank(), "can't be blank"
pub type Lag = Int where it >= 0
pub type MonthCount = Int where it >= 1

// A part of a price that follows an index, starting on the series with this base year.
pub data Share {
  percent: Portion,
  index: Name,
  base_year: Year,
  limits: Limits = Limits {},  // These apply to the index's change, before it's weighted.
}

pub data Product {
  id: Name,
  price: Price,
  fixed_percent: Portion,
  shares: List<Share>,
  limits: Limits = Limits {},           // These apply to the change of the whole price.
  review_limits: ReviewLimits? = none,  // These apply to each review's step.
}
  where totals_hundred(fixed_percent, shares),
    "must have a fixed share and indexed shares that total exactly 100%"

pub data Contract {
  name: Name,
  base_month: YearMonth,           // The original prices belong to this month's index values.
  lag_months: Lag,                 // A delivery uses the indexes of this many months earlier.
  average_months: MonthCount = 1,  // Each index is averaged over this many months.
  reviews: Schedule? = none,       // With these, a price stands from one review to the next.
  round_to: Increment? = none,     // Indexed prices are rounded to a multiple of this.
  products: List<Product>,
}
  where has_distinct_ids(products), "can't have two products with the same id",
    starts_after(reviews, base_month), "must have its first review after its base month",
    reviews is not none or not has_review_limits(products),
    "can't have review_limits without reviews"

// The terms for reviews and rounding may be left out, but a null could be a term that got lost.
pub Product is Json { null_is_none = false }
pub Contract is Json { null_is_none = false }

fn totals_hundred(fixed_percent: Portion, shares: [Share]) -> Bool {
  fixed_percent + shares.sum(share => share.percent) == hundred_percent
}

fn has_distinct_ids(products: [Product]) -> Bool {
  Set.of(products.map(product => product.id)).size == products.size
}

fn starts_after(reviews: Schedule?, base_month: YearMonth) -> Bool {
  schedule = reviews else return true
  schedule.first_month > base_month
}

fn has_review_limits(products: [Product]) -> Bool {
  products.any(product => product.review_limits is not none)
}

// An unknown field is refused, since a misspelled term would otherwise be left out of the price.
pub fn Contract.from_json(text: Str) -> Contract fails json.Error {
  json.decode_strict<Contract>(text)
}

pub proof fn shares_total_hundred_percent(product: Product) {
  claim product.fixed_percent + product.shares.sum(share => share.percent) == 100
}

pub proof fn an_id_names_one_product(contract: Contract, product: Product) {
  require contract.products.has(product)
  claim every other in contract.products {
    if other.id == product.id { other == product }
  }
}
