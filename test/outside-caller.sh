#!/bin/sh
# Another project can add the library, and get the demo's calculation by README.md's example.
set -eu

library=$(dirname "$0")/..
stet new billing tool empty
cd billing
stet add "$library" signals/indexed_prices
cp "$library/demo/contract.json" "$library/demo/indexes.csv" src

sed -n '/^```stet$/,/^```$/p' "$library/README.md" | grep -v '^```' > src/bills.stet
cat > src/main.stet <<'END'
import time { Date }
import ./bills { print_bill }

const contract_json: Str = embed "contract.json"
const indexes_csv: Str = embed "indexes.csv"

fn date(text: Str) -> Date { Date.read(text) else panic("the test gave a bad date") }

fn main() { print_bill(contract_json, indexes_csv, date("2026-02-27"), date("2026-04-14")) }
END

stet run src/main.stet > printed
{ echo 'Please pay EUR 31682.64.'; cat "$library/demo/late-delivery.txt"; echo; } | diff - printed

# It can't print a calculation that the library didn't make: each of these fails to compile.
expect_error() {
  cat > src/misuse.stet <<END
import signals/indexed_prices { Contract, Invoice, statement }

pub fn misuse(take bill: Invoice, other: Contract) -> Text {
  $2
}
END
  if stet check src/misuse.stet > errors 2>&1; then
    echo "this compiles: $2"
    exit 1
  fi

  cat errors
  grep -q "error: $1:" errors
}

expect_error private-field 'bill.delivery.quantity = 24; "{bill.total}"'
expect_error private-field 'bill.unit_price = bill.as_delivered.unit_price; "{bill.total}"'
expect_error private-field '"{Invoice { ..bill, as_due: none }.total}"'
expect_error arg-count 'statement(other, bill)'
