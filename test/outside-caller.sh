#!/bin/sh
# Another project can add the library, and get the demo's calculation by README.md's example.
set -eu

library=$(dirname "$0")/..
stet new billing tool empty
cd billing
stet add "$library" signals/indexed_prices
cp "$library/demo/contract.json" "$library/demo/indexes.csv" src

sed -n '/^```stet$/,/^```$/p' "$library/README.md" | grep -v '^```' > src/bills.stet
cat > src/main.stet <<'END'
import time { Date }
import ./bills { print_bill }

const contract_json: Str = embed "contract.json"
const indexes_csv: Str = embed "indexes.csv"

fn date(text: Str) -> Date { Date.read(text) else panic("the test gave a bad date") }

fn main() { print_bill(contract_json, indexes_csv, date("2026-02-27"), date("2026-04-14")) }
END

stet run src/main.stet > printed
{ echo 'Please pay EUR 31682.64.'; cat "$library/demo/late-delivery.txt"; echo; } | diff - printed

# It can also read an invoice's history, and get a price list.
cp "$library/demo/reviews/contract.json" "$library/demo/reviews/indexes.csv" src
cat > src/main.stet <<'END'
import signals/indexed_prices { Contract, Delivery, Tables, invoice, price_list, price_list_csv }
import time { Date }

const contract_json: Str = embed "contract.json"
const indexes_csv: Str = embed "indexes.csv"

fn main() {
  contract = Contract.from_json(contract_json)
  tables = Tables.from_csv(indexes_csv)
  day = Date.read("2027-01-08") else panic("the test gave a bad date")
  delivery = Delivery { product_id: "signal-head", quantity: 1, due: day, delivered: day }
  history = invoice(contract, tables, delivery).history else panic("the demo has reviews")
  Console.print(history.reviews.map(review => "{review.step.after}").join(" "))
  Console.print(price_list_csv(price_list(contract, tables, day)).trim_end())
}
END

stet run src/main.stet > printed
{ echo '1250.00 1300.00 1343.43 1383.34'; cat "$library/demo/reviews/price-list.csv"; } | diff - printed

# With round_to, it can read each price before and after rounding.
sed 's/"products"/"round_to": 1, &/' "$library/demo/contract.json" > src/contract.json
cp "$library/demo/indexes.csv" src
cat > src/main.stet <<'END'
import signals/indexed_prices { Contract, Delivery, Tables, invoice }
import time { Date }

const contract_json: Str = embed "contract.json"
const indexes_csv: Str = embed "indexes.csv"

fn main() {
  day = Date.read("2026-04-14") else panic("the test gave a bad date")
  delivery = Delivery { product_id: "signal-head", quantity: 1, due: day, delivered: day }
  bill = invoice(Contract.from_json(contract_json), Tables.from_csv(indexes_csv), delivery)
  round_to = bill.round_to else panic("the contract has round_to")
  :formula(quote) = bill.as_delivered.basis else panic("the demo has no reviews")
  Console.print("{round_to} {quote.to_the_cent} {quote.unit_price}")
}
END

[ "$(stet run src/main.stet)" = '1.00 1342.10 1342.00' ]

# It can't print a calculation that the library didn't make: each of these fails to compile.
expect_error() {
  cat > src/misuse.stet <<END
import signals/indexed_prices { Contract, Invoice, statement }

pub fn misuse(take bill: Invoice, other: Contract) -> Text {
  $2
}
END
  if stet check src/misuse.stet > errors 2>&1; then
    echo "this compiles: $2"
    exit 1
  fi

  cat errors
  grep -q "error: $1:" errors
}

expect_error private-field 'bill.delivery.quantity = 24; "{bill.total}"'
expect_error private-field 'bill.unit_price = bill.as_delivered.unit_price; "{bill.total}"'
expect_error private-field '"{Invoice { ..bill, as_due: none }.total}"'
expect_error arg-count 'statement(other, bill)'
