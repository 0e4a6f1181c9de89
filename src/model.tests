// Compares the library with a plain model of the contract. The library gets indexes that are
// rebased at random, and the model gets the same indexes with no rebasing at all.
import time { Date, YearMonth }
import ./amounts { Euros, Percent }
import ./contracts { Contract, Product, Share }
import ./invoices { Delivery, invoice }
import ./limits { Counting, Limits, Threshold }
import ./price_lists { price_list }
import ./schedules { Schedule }
import ./steps { ReviewLimits }
import ./tables { Points, Row, Tables }

// Months are numbered from September 2023, so that a case crosses a new year.
const month_count = 10
const base_month = 2

type DeliveryMonth = Int where base_month <= it < month_count
type ReviewMonth = Int where base_month < it < month_count
type Few = Int where 1 <= it <= 3
type WholePercent = Int where 0 <= it <= 12
type Level = Int where 900 <= it <= 1200
type Scale = Int where 1 <= it <= 2000
type ShareUnits = Int where 0 <= it <= 333_333
type RoundTo = Int where 1 <= it <= 1000
type Day = Int where 1 <= it <= 28

data Terms {
  threshold: WholePercent?,
  counts: Counting,
  max_rise: WholePercent?,
  max_fall: WholePercent?,
}

// With `rebased`, this is a series' last month, and the first of one with another scale.
data MonthOfIndex { level: Level, rebased: Scale? }
data Tie { share: ShareUnits, terms: Terms, months: [MonthOfIndex; month_count] }

data Case {
  cents: u32,
  ties: [Tie; 3],
  terms: Terms,
  lag: Few?,
  average: Few,
  round_to: RoundTo?,
  quantity: Few,
  due: (DeliveryMonth, Day),
  delivered: (DeliveryMonth, Day),
  is_excused: Bool,
}

data Reviews {
  first: ReviewMonth,
  interval: Few,
  threshold: WholePercent?,
  max_rise: WholePercent?,
  max_fall: WholePercent?,
}

test "the invoice is the model's, however the indexes are rebased" (case: Case) {
  expect library_total(case, none) == model_total(case, none)
}

test "an invoice under reviews is the model's, however the indexes are rebased" (
  case: Case,
  reviews: Reviews,
) {
  expect library_total(case, reviews) == model_total(case, reviews)
}

test "the price list is the model's, however the indexes are rebased" (
  case: Case,
  reviews: Reviews?,
) {
  list = price_list(contract_of(case, reviews), tables_of(case), calendar_date(case.delivered))
  expect list.map(entry => entry.price.units) == [model_in_force(case, reviews, case.delivered.0)]
}

test "a round_to of 0.01 gives the same prices as none" (case: Case, reviews: Reviews?) {
  expect library_total(Case { ..case, round_to: 1 }, reviews)
    == library_total(Case { ..case, round_to: none }, reviews)
}

// The model counts changes in millionths.
const million = 1_000_000

fn nearest(top: Int, bottom: Int) -> Int { (2 * top + bottom).floor_div(2 * bottom) }

fn model_limits(terms: Terms, measured: Int) -> Int {
  var size = measured.abs()
  if terms.threshold is some(percent) {
    if size <= percent * 10_000 { return 0 }
    if terms.counts is :excess { size -= percent * 10_000 }
  }

  cap = if measured > 0 { terms.max_rise } else { terms.max_fall }
  if cap is some(percent) { size = min(size, percent * 10_000) }
  size * measured.sign()
}

// It's the nearest multiple if that's allowed. Otherwise it's the closest price that is, of the
// multiples and the original.
fn model_rounding(case: Case, price: Int, is_allowed: fn(Int) -> Bool) -> Int {
  unit = case.round_to else return price
  multiple = nearest(price, unit) * unit
  if is_allowed(multiple) { return multiple }

  others = [multiple - unit, multiple + unit, Int(case.cents)].filter(other => is_allowed(other))
  others.min_by(other => (other - price).abs()) else panic("standing still is always allowed")
}

fn model_price(case: Case, month: Int) -> Int {
  last = max(month - (case.lag else 0), base_month)
  var weighted = 0
  for tie in case.ties {
    then = tie.months[..=base_month].last_items(case.average).sum(each => each.level)
    now = tie.months[..=last].last_items(case.average).sum(each => each.level)
    counted = model_limits(tie.terms, nearest((now - then) * million, then))
    weighted += tie.share * counted
  }

  original = Int(case.cents)
  measured = nearest(weighted, million)
  change = model_limits(case.terms, measured)
  to_the_cent = original + nearest(change * original, million)
  model_rounding(case, to_the_cent, price => {
    moved = price - original
    if moved == 0 { return true }
    moved.sign() == (to_the_cent - original).sign()
      and (price > 0 or to_the_cent == 0)
      and not (case.terms.threshold is some(percent) and measured.abs() <= percent * 10_000)
      and not (case.terms.max_rise is some(rise) and moved > nearest(rise * original, 100))
      and not (case.terms.max_fall is some(fall) and moved < nearest(-fall * original, 100))
      and not (model_share_caps(case, moved.sign()) is some(total)
        and moved.abs() > nearest(total * original, million).abs())
  })
}

// The weighted total of the shares' caps in this direction, if each share above 0% has one.
fn model_share_caps(case: Case, direction: Int) -> Int? {
  var weighted = 0
  for tie in case.ties {
    if tie.share == 0 { continue }
    percent = try (if direction > 0 { tie.terms.max_rise } else { tie.terms.max_fall })
    weighted += tie.share * percent * 10_000 * direction
  }

  nearest(weighted, million)
}

fn model_review(case: Case, reviews: Reviews, price: Int, formula: Int) -> Int {
  original = Int(case.cents)
  var size = (formula - price).abs()
  if reviews.threshold is some(percent) and size <= nearest(percent * price, 100) { size = 0 }
  cap = if formula > price { reviews.max_rise } else { reviews.max_fall }
  if cap is some(percent) { size = min(size, nearest(percent * price, 100)) }

  direction = (formula - price).sign()
  var moved = price + size * direction
  if moved != formula {
    moved = model_rounding(case, moved, other => 0 <= (other - price) * direction <= size)
  }

  if (moved - original).sign() == (formula - original).sign() { moved } else { original }
}

fn model_in_force(case: Case, terms: Reviews?, month: Int) -> Int {
  reviews = terms else return model_price(case, month)
  var price = Int(case.cents)
  for passed in reviews.first..=month {
    if (passed - reviews.first) % reviews.interval == 0 {
      price = model_review(case, reviews, price, model_price(case, passed))
    }
  }

  price
}

fn model_total(case: Case, reviews: Reviews?) -> Int {
  var price = model_in_force(case, reviews, case.delivered.0)
  if case.delivered > case.due and not case.is_excused {
    price = min(price, model_in_force(case, reviews, case.due.0))
  }

  price * case.quantity
}

fn library_total(case: Case, reviews: Reviews?) -> Int {
  delivery = Delivery {
    product_id: "head",
    quantity: case.quantity,
    due: calendar_date(case.due),
    delivered: calendar_date(case.delivered),
    is_delay_excused: case.is_excused,
  }

  invoice(contract_of(case, reviews), tables_of(case), delivery).total.units
}

fn contract_of(case: Case, reviews: Reviews?) -> Contract {
  var shares = List<Share>()
  for at, tie in case.ties {
    shares.push(Share {
      percent: Percent.units(tie.share),
      index: "index {at}",
      base_year: 2000,
      limits: limits_of(tie.terms),
    })
  }

  product = Product {
    id: "head",
    price: Euros.units(case.cents),
    fixed_percent: Percent.units(million - case.ties.sum(tie => tie.share)),
    shares,
    limits: limits_of(case.terms),
    review_limits: reviews.map(review_limits_of),
  }

  Contract {
    name: "Signals",
    base_month: calendar_month(base_month),
    lag_months: case.lag else 0,
    average_months: case.average,
    reviews: reviews.map(schedule_of),
    round_to: case.round_to.map(cents => Euros.units(cents)),
    products: [product],
  }
}

fn tables_of(case: Case) -> Tables {
  var rows = List<Row>()
  for at, tie in case.ties { rows += published_rows("index {at}", tie.months) }
  Tables.of(rows.reversed())
}

fn published_rows(index: Str, months: [MonthOfIndex]) -> List<Row> {
  var rows = List<Row>(), base_year = 2000, scale = 1000
  for at, entry in months {
    month = calendar_month(at)
    rows.push(Row { index, base_year, month, value: Points.units(entry.level * scale) })
    if entry.rebased is some(new_scale) {
      base_year += 1
      scale = new_scale
      rows.push(Row { index, base_year, month, value: Points.units(entry.level * scale) })
    }
  }

  rows
}

fn limits_of(terms: Terms) -> Limits {
  Limits {
    threshold: terms.threshold.map(percent => Threshold {
      percent: Percent(percent),
      counts: terms.counts,
    }),
    max_rise: terms.max_rise.map(percent => Percent(percent)),
    max_fall: terms.max_fall.map(percent => Percent(percent)),
  }
}

fn schedule_of(reviews: Reviews) -> Schedule {
  Schedule { first_month: calendar_month(reviews.first), every_months: reviews.interval }
}

fn review_limits_of(reviews: Reviews) -> ReviewLimits {
  ReviewLimits {
    threshold_percent: reviews.threshold.map(percent => Percent(percent)),
    max_rise: reviews.max_rise.map(percent => Percent(percent)),
    max_fall: reviews.max_fall.map(percent => Percent(percent)),
  }
}

fn calendar_month(number: Int) -> YearMonth {
  YearMonth { year: 2023 + (number + 8) / 12, month: (number + 8) % 12 + 1 }
}

fn calendar_date(when: (DeliveryMonth, Day)) -> Date {
  calendar_month(when.0).first_day().with_day(when.1)
}
