// The command that drives the library. It's the only module that reads or prints anything.
import cli
import indexed_prices { Contract, Delivery, Quantity, Tables, statement }
import io
import system
import time { Date }

// Prices a delivery under an indexed contract, and prints the calculation.
data Options {
  contract: cli.File,      // the contract, as JSON
  indexes: cli.File,       // the index tables, as CSV
  product: Text,           // the product's id in the contract
  delivered: Date,         // the delivery date, such as 2026-04-14
  due: Date?,              // the agreed date, if it wasn't the delivery date
  excused: Bool,           // the delay wasn't the supplier's fault
  quantity: Quantity = 1,  // how many were delivered
}

Options is cli.Cli {
  contract as "CONTRACT",
  indexes as "INDEXES",
  product as "PRODUCT",
  delivered as "DATE",
  due as "--due DATE"
}

const exit_refused: u8 = 1
const exit_bad_input: u8 = 2
const exit_output_lost: u8 = 3

fn report(exit_code: u8, message: Str) -> u8 {
  io.report(exit_code, "indexed-price: {system.unquoted_line(message)}")
}

fn main() -> u8 {
  options = cli.read<Options>("indexed-price") catch e { return cli.report(e) }
  contract = Contract.from_json(io.read_text(options.contract.path())) catch e {
    return report(exit_bad_input, "contract: {e}")
  }

  tables = Tables.from_csv(io.read_text(options.indexes.path())) catch e {
    return report(exit_bad_input, "index tables: {e}")
  }

  delivery = Delivery {
    product_id: options.product,
    quantity: options.quantity,
    due: options.due else options.delivered,
    delivered: options.delivered,
    is_delay_excused: options.excused,
  }

  invoice = indexed_prices.invoice(contract, tables, delivery) catch refusal {
    return report(exit_refused, "{refusal}")
  }

  io.write_stdout(statement(invoice)) catch e {
    return report(exit_output_lost, "the output is incomplete: {e}")
  }

  0
}
