// All of a contract's prices on one date, as they're sent to the city.
import csv
import time { Date }
import ./amounts { Price }
import ./contracts { Contract, Name, Product }
import ./invoices { Delivery, invoice }
import ./prices { price_in_force }
import ./refusals { Refusal }
import ./tables { Tables }

pub data ListedPrice { product_id: Name, original_price: Price, price: Price }

pub data UnpricedProduct { product_id: Name, reason: Refusal }

UnpricedProduct is Shown {
  fn text(self) -> Text { "no price for {@product_id}: {@reason}" }
}

pub fn price_list(contract: Contract, tables: Tables, date: Date) -> List<ListedPrice>
    fails UnpricedProduct {
  claim never panics except ["deep recursion"]
  claim terminates

  // Every product is listed, in order, with its price in force.
  claim if succeeds {
    result.size == contract.products.size and every at, product in contract.products {
      result[at].product_id == product.id
        and result[at].original_price == product.price
        and result[at].price == price_in_force(contract, tables, product, date).unit_price
    }
  }

  // It's refused only for a product that has no price, and with that product's reason.
  claim if fails unpriced {
    any product in contract.products {
      product.id == unpriced.product_id
        and price_in_force(contract, tables, product, date) fails reason
        and reason == unpriced.reason
    }
  }

  contract.products.map(product => listed_price(contract, tables, product, date))
}

fn listed_price(contract: Contract, tables: Tables, product: Product, date: Date) -> ListedPrice {
  in_force = price_in_force(contract, tables, product, date) catch reason {
    fail UnpricedProduct { product_id: product.id, reason }
  }

  ListedPrice { product_id: product.id, original_price: product.price, price: in_force.unit_price }
}

pub fn price_list_csv(list: [ListedPrice]) -> Text {
  // A writer for people would put a ' before some ids, which then wouldn't match the contract's.
  var writer = csv.Writer.for_programs(';', line_ending: :lf)
  writer.write_row(["product", "original_price", "price"])
  for entry in list {
    writer.write_row([entry.product_id, with_comma(entry.original_price), with_comma(entry.price)])
  }

  writer.take_text()
}

fn with_comma(price: Price) -> Text { price.text().replace(".", ",") }

pub proof fn a_listed_price_is_what_is_billed(
  contract: Contract,
  tables: Tables,
  date: Date,
  at: Int,
) {
  require 0 <= at < contract.products.size

  spec on_time = Delivery {
    product_id: contract.products[at].id,
    quantity: 1,
    due: date,
    delivered: date,
  }

  claim if price_list(contract, tables, date) returns list {
    invoice(contract, tables, on_time) returns bill and bill.unit_price == list[at].price
  }

  contracts.an_id_names_one_product(contract, contract.products[at])
}
