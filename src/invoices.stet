// Works out what a delivery costs, and keeps the figures that show why.
part proofs/unchanged

import time { Date, YearMonth }
import ./amounts { Euros, Price }
import ./contracts { Contract, Lag, Name, Product, Share }
import ./coverage { as_of, has_unchanged_indexes, is_price_in_force_covered }
import ./histories { History, history_until }
import ./ordinary { is_price_in_force_ordinary, ordinary_factor, ordinary_order }
import ./prices { PriceInForce, price_from, price_in_force }
import ./refusals { Refusal }
import ./rounding { Increment }
import ./tables { Points, Row, Series, Tables }

pub type Quantity = Int where it >= 1

pub data Delivery {
  product_id: Text,
  quantity: Quantity,
  due: Date,
  delivered: Date,
  is_delay_excused: Bool = false,  // The city or force majeure caused the delay.
}

// Only `invoice` makes one, and nobody can edit it, so its figures always belong together.
pub type Invoice {
  pub readonly contract_name: Name,
  pub readonly base_month: YearMonth,
  pub readonly lag_months: Lag,
  pub readonly round_to: Increment?,
  pub readonly product: Product,
  pub readonly delivery: Delivery,
  pub readonly history: History?,  // The reviews up to the delivery, if the contract has any.
  pub readonly as_delivered: PriceInForce,
  pub readonly as_due: PriceInForce?,  // This is only worked out if the supplier was late.
  pub readonly unit_price: Price,
  pub readonly total: Price,
}

pub fn Delivery.is_late(self) -> Bool { @delivered > @due }

pub spec fn Delivery.dates_to_price(self) -> [Date] {
  if @delivered > @due and not @is_delay_excused { [@delivered, @due] } else { [@delivered] }
}

pub fn invoice(contract: Contract, tables: Tables, delivery: Delivery) -> Invoice {
  // Every call gives an invoice or a refusal. The only recursion is in big's arithmetic.
  claim never panics except ["deep recursion"]
  claim terminates

  claim if succeeds {
    contract.products.has(result.product)
      and result.product.id == delivery.product_id
      and result.total.units == result.unit_price.units * delivery.quantity
  }

  // If an index value is missing, there's no price. Otherwise there is, unless it's enormous.
  spec dates = delivery.dates_to_price()

  claim if succeeds {
    every date in dates {
      is_price_in_force_covered(contract, tables, result.product, date)
    }
  }

  claim every ordered in contract.products {
    if ordered.id == delivery.product_id
        and (every date in dates { is_price_in_force_covered(contract, tables, ordered, date) }) {
      is_ordinary = ordered.price.units * delivery.quantity <= ordinary_order.units
        and every date in dates { is_price_in_force_ordinary(contract, tables, ordered, date) }
      succeeds or (fails :too_large and not is_ordinary)
    }
  }

  // Unchanged indexes return exactly the original price.
  claim if succeeds
      and (every date in dates {
        has_unchanged_indexes(contract, tables, result.product, as_of(contract, date))
      }) {
    result.unit_price == result.product.price
  }

  // A late supplier gets the lower of the two dates' prices. Otherwise the delivery date decides.
  claim if succeeds {
    actual = price_in_force(contract, tables, result.product, delivery.delivered).unit_price
    result.unit_price
      == if delivery.delivered > delivery.due and not delivery.is_delay_excused {
        min(actual, price_in_force(contract, tables, result.product, delivery.due).unit_price)
      } else {
        actual
      }
  }

  // The calculation that the city gets is of this contract and delivery, and of the billed price.
  claim if succeeds {
    result.contract_name == contract.name
      and result.base_month == contract.base_month
      and result.lag_months == contract.lag_months
      and result.round_to == contract.round_to
  }

  claim if succeeds {
    result.delivery == delivery
      and result.history == history_until(contract, tables, result.product, delivery.delivered)
      and result.as_delivered
        == price_in_force(contract, tables, result.product, delivery.delivered)
  }

  claim if succeeds {
    if delivery.delivered > delivery.due and not delivery.is_delay_excused {
      result.as_due is some(as_due)
        and as_due == price_in_force(contract, tables, result.product, delivery.due)
        and result.unit_price == min(result.as_delivered.unit_price, as_due.unit_price)
    } else {
      result.as_due is none and result.unit_price == result.as_delivered.unit_price
    }
  }

  product = contract.products.first_where(product => product.id == delivery.product_id)
    else fail Refusal.unknown_product(delivery.product_id)

  // No other product has this id.
  proof contracts.an_id_names_one_product(contract, product)

  history = history_until(contract, tables, product, delivery.delivered)

  // The due date shares the delivery's history, and gets the price that it would have by itself.
  proof if delivery.is_late() {
    prices.a_longer_history_changes_nothing(
      contract, tables, product, delivery.due, delivery.delivered,
    )
  }

  as_delivered = price_from(history, contract, tables, product, delivery.delivered)
  as_due: PriceInForce? = if delivery.is_late() and not delivery.is_delay_excused {
    price_from(history, contract, tables, product, delivery.due)
  } else {
    none
  }

  var unit_price = as_delivered.unit_price
  if as_due is some(on_time) { unit_price = min(unit_price, on_time.unit_price) }

  // An ordinary order is of an ordinary product, since its quantity is at least 1.
  prove product.price.units <= product.price.units * delivery.quantity

  // An ordinary order's total grows no more than its unit price does.
  prove if unit_price.units <= ordinary_factor(contract) * product.price.units {
    unit_price.units * delivery.quantity
      <= ordinary_factor(contract) * (product.price.units * delivery.quantity)
  }

  cents = unit_price.units.checked_mul(delivery.quantity) else fail Refusal.too_large
  Invoice {
    contract_name: contract.name,
    base_month: contract.base_month,
    lag_months: contract.lag_months,
    round_to: contract.round_to,
    product,
    delivery,
    history,
    as_delivered,
    as_due,
    unit_price,
    total: Euros.units(cents),
  }
}

pub proof fn a_delay_never_pays(contract: Contract, tables: Tables, late: Delivery) {
  require late.delivered > late.due, not late.is_delay_excused

  claim if invoice(contract, tables, late) returns delayed {
    if invoice(contract, tables, Delivery { ..late, delivered: late.due }) returns punctual {
      delayed.total <= punctual.total
    }
  }
}

// A late delivery that has a price has an on-time price too, unless that total is too large for
// Euros. It's then more than the late one anyway.
pub proof fn a_late_price_has_an_on_time_price(contract: Contract, tables: Tables, late: Delivery) {
  require late.delivered > late.due, not late.is_delay_excused

  claim if invoice(contract, tables, late) returns delayed {
    delayed.as_due is some(as_due)
      and if as_due.unit_price.units * late.quantity <= Int.max_value() {
        punctual = invoice(contract, tables, Delivery { ..late, delivered: late.due })
        punctual.as_delivered == as_due and delayed.total <= punctual.total
      }
  }
}
