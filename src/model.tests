// Compares the library with a plain model of the contract. The library gets indexes that are
// rebased at random, and the model gets the same indexes with no rebasing at all.
import time { Date, YearMonth }
import ./amounts { Euros, Percent }
import ./contracts { Contract, Product, Share }
import ./invoices { Delivery, invoice }
import ./limits { Counting, Limits, Threshold }
import ./tables { Points, Row, Tables }

// Months are numbered from September 2023, so that a case crosses a new year.
const month_count = 10
const base_month = 2

type DeliveryMonth = Int where base_month <= it < month_count
type Few = Int where 1 <= it <= 3
type WholePercent = Int where 0 <= it <= 12
type Level = Int where 900 <= it <= 1200
type Scale = Int where 1 <= it <= 2000
type ShareUnits = Int where 0 <= it <= 333_333
type Day = Int where 1 <= it <= 28

data Terms {
  threshold: WholePercent?,
  counts: Counting,
  max_rise: WholePercent?,
  max_fall: WholePercent?,
}

// With `rebased`, this is a series' last month, and the first of one with another scale.
data MonthOfIndex { level: Level, rebased: Scale? }
data Tie { share: ShareUnits, terms: Terms, months: [MonthOfIndex; month_count] }

data Case {
  cents: u32,
  ties: [Tie; 3],
  terms: Terms,
  lag: Few?,
  average: Few,
  quantity: Few,
  due: (DeliveryMonth, Day),
  delivered: (DeliveryMonth, Day),
  is_excused: Bool,
}

test "the invoice is the model's, however the indexes are rebased" (case: Case) {
  expect library_total(case) == model_total(case)
}

// The model counts changes in millionths.
const million = 1_000_000

fn nearest(top: Int, bottom: Int) -> Int { (2 * top + bottom).floor_div(2 * bottom) }

fn model_limits(terms: Terms, measured: Int) -> Int {
  var size = measured.abs()
  if terms.threshold is some(percent) {
    if size <= percent * 10_000 { return 0 }
    if terms.counts is :excess { size -= percent * 10_000 }
  }

  cap = if measured > 0 { terms.max_rise } else { terms.max_fall }
  if cap is some(percent) { size = min(size, percent * 10_000) }
  size * measured.sign()
}

fn model_price(case: Case, month: Int) -> Int {
  last = max(month - (case.lag else 0), base_month)
  var weighted = 0
  for tie in case.ties {
    then = tie.months[..=base_month].last_items(case.average).sum(each => each.level)
    now = tie.months[..=last].last_items(case.average).sum(each => each.level)
    weighted += tie.share * model_limits(tie.terms, nearest((now - then) * million, then))
  }

  change = model_limits(case.terms, nearest(weighted, million))
  case.cents + nearest(change * case.cents, million)
}

fn model_total(case: Case) -> Int {
  var price = model_price(case, case.delivered.0)
  if case.delivered > case.due and not case.is_excused {
    price = min(price, model_price(case, case.due.0))
  }

  price * case.quantity
}

fn library_total(case: Case) -> Int {
  var shares = List<Share>(), rows = List<Row>()
  for at, tie in case.ties {
    index = "index {at}"
    shares.push(Share {
      percent: Percent.units(tie.share),
      index,
      base_year: 2000,
      limits: limits_of(tie.terms),
    })

    rows += published_rows(index, tie.months)
  }

  product = Product {
    id: "head",
    price: Euros.units(case.cents),
    fixed_percent: Percent.units(million - case.ties.sum(tie => tie.share)),
    shares,
    limits: limits_of(case.terms),
  }

  contract = Contract {
    name: "Signals",
    base_month: calendar_month(base_month),
    lag_months: case.lag else 0,
    average_months: case.average,
    products: [product],
  }

  delivery = Delivery {
    product_id: "head",
    quantity: case.quantity,
    due: calendar_date(case.due),
    delivered: calendar_date(case.delivered),
    is_delay_excused: case.is_excused,
  }

  invoice(contract, Tables.of(rows.reversed()), delivery).total.units
}

fn published_rows(index: Str, months: [MonthOfIndex]) -> List<Row> {
  var rows = List<Row>(), base_year = 2000, scale = 1000
  for at, entry in months {
    month = calendar_month(at)
    rows.push(Row { index, base_year, month, value: Points.units(entry.level * scale) })
    if entry.rebased is some(new_scale) {
      base_year += 1
      scale = new_scale
      rows.push(Row { index, base_year, month, value: Points.units(entry.level * scale) })
    }
  }

  rows
}

fn limits_of(terms: Terms) -> Limits {
  Limits {
    threshold: terms.threshold.map(percent => Threshold {
      percent: Percent(percent),
      counts: terms.counts,
    }),
    max_rise: terms.max_rise.map(percent => Percent(percent)),
    max_fall: terms.max_fall.map(percent => Percent(percent)),
  }
}

fn calendar_month(number: Int) -> YearMonth {
  YearMonth { year: 2023 + (number + 8) / 12, month: (number + 8) % 12 + 1 }
}

fn calendar_date(when: (DeliveryMonth, Day)) -> Date {
  calendar_month(when.0).first_day().with_day(when.1)
}
