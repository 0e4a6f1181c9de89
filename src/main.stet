// The command that drives the library. It's the only module that reads or prints anything.
import cli
import indexed_prices {
  Contract, Delivery, Quantity, Tables, invoice, price_list, price_list_csv, statement,
}
import io
import system
import time { Date }

// Prints the calculation of a delivery's price under an indexed contract, or its price list.
data Options {
  contract: cli.File,   // the contract, as JSON
  indexes: cli.File,    // the index tables, as CSV
  product: Text?,       // the product's id in the contract
  delivered: Date?,     // the delivery date, such as 2026-04-14
  due: Date?,           // the agreed date, if it wasn't the delivery date
  excused: Bool,        // the delay wasn't the supplier's fault
  quantity: Quantity?,  // how many were delivered, if not 1
  price_list: Date?,    // in place of a delivery, list all prices on this date
}

Options is cli.Cli {
  contract as "CONTRACT",
  indexes as "INDEXES",
  product as "PRODUCT",
  delivered as "DATE",
  due as "--due DATE",
  price_list as "--price-list DATE"
}

type Job = invoice(Delivery) | price_list(Date)

fn Options.job(self) -> Job {
  if @price_list is some(date) {
    if @product is not none or @due is not none or @excused or @quantity is not none {
      fail cli.invalid(
        "indexed-price",
        "--price-list takes no PRODUCT, --due, --excused or --quantity",
      )
    }

    return :price_list(date)
  }

  (some(product_id), some(delivered)) = (@product, @delivered) else fail cli.invalid(
    "indexed-price",
    "too few arguments for CONTRACT INDEXES PRODUCT DATE: expected 4",
  )

  :invoice(Delivery {
    product_id,
    quantity: @quantity else 1,
    due: @due else delivered,
    delivered,
    is_delay_excused: @excused,
  })
}

fn Job.output(self, contract: Contract, tables: Tables) -> Text {
  match self {
    :invoice(delivery) => statement(invoice(contract, tables, delivery))
    :price_list(date) => price_list_csv(price_list(contract, tables, date))
  }
}

const exit_refused: u8 = 1
const exit_bad_input: u8 = 2
const exit_output_lost: u8 = 3

fn report(exit_code: u8, message: Str) -> u8 {
  io.report(exit_code, "indexed-price: {system.unquoted_line(message)}")
}

fn main() -> u8 {
  options = cli.read<Options>("indexed-price") catch e { return cli.report(e) }
  job = options.job() catch e { return cli.report(e) }
  contract = Contract.from_json(io.read_text(options.contract.path())) catch e {
    return report(exit_bad_input, "contract: {e}")
  }

  tables = Tables.from_csv(io.read_text(options.indexes.path())) catch e {
    return report(exit_bad_input, "index tables: {e}")
  }

  output = job.output(contract, tables) catch refusal { return report(exit_refused, "{refusal}") }
  io.write_stdout(output) catch e {
    return report(exit_output_lost, "the output is incomplete: {e}")
  }

  0
}
