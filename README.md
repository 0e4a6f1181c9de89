# Indexed supply contract prices

A library, with a small command, that prices a delivery under a long-term contract that's tied to
wage and material indexes. It selects the months, links series that changed their base year, applies
thresholds and caps, and writes out a calculation that the customer can check by hand.

    price = original price × (fixed share + Σ share × current index / base index)

## The command

    stet build
    tmp/main demo/contract.json demo/indexes.csv controller 2026-04-14
    tmp/main demo/contract.json demo/indexes.csv signal-head 2026-04-14 --due 2026-02-27 --quantity 24

The last one prints [demo/late-delivery.txt](demo/late-delivery.txt). The demo's figures are made up.

A delivery after `--due` gets the lower of the two dates' prices, unless `--excused` says that the
delay wasn't the supplier's fault. Without `--due`, it counts as on time. The exit code is 1 if the
delivery can't be priced, 2 for a bad file or option, and 3 if output was lost.

## The library

```stet
import time { Date }
import /src/contracts { Contract }
import /src/invoices { Delivery, invoice }
import /src/statements { statement }
import /src/tables { Tables }

pub fn print_bill(contract_json: Str, indexes_csv: Str, due: Date, delivered: Date) {
  contract = Contract.from_json(contract_json)
  delivery = Delivery { product_id: "signal-head", quantity: 24, due, delivered }
  bill = invoice(contract, Tables.from_csv(indexes_csv), delivery)
  Console.print("Please pay EUR {bill.total}.")
  Console.print(statement(contract, bill))
}
```

An `Invoice` holds every figure of the calculation. If there's no price, `invoice` fails with a
[`Refusal`](src/refusals.stet). You can also build a `Contract` directly, and call `Tables.of(rows)`.

## The contract

It's JSON, as in [demo/contract.json](demo/contract.json). An unknown field is refused.

| Field | Meaning |
|-|-|
| `name` | What the calculation calls the contract. |
| `base_month` | The month whose index values the original prices belong to. |
| `lag_months` | A delivery uses the indexes of this many months earlier. |
| `average_months` | Optional. Both the base and the current index are means of this many months, ending in the selected one. |
| `products` | Each has an `id`, a `price` in euros, a `fixed_percent` and `shares`. |
| `shares` | Each has a `percent`, an `index`, and the `base_year` of the series that the contract names. |
| `limits` | Optional. A share's apply to its index's change, and a product's to the weighted total. |

Each of the limits is optional, and the threshold applies before the caps.

| Limit | Meaning |
|-|-|
| `threshold` | A change of up to and including its `percent`, either way, is ignored. Beyond that, `counts` is `whole` or `excess`. |
| `max_rise`, `max_fall` | The most that counts, in percent since the base month. |

## The index tables

They're CSV with the columns `index,base_year,month,value`, as in
[demo/indexes.csv](demo/indexes.csv). Semicolons with decimal commas work too.

A series is used up to its last month in the tables, and then the next base year's takes over. If
that one starts by then, the two are linked in that month. If it starts later, the old series' mean
over the new base year stands for 100, so those twelve months have to be in the tables.

## What's proved, and what's tested

Proved for every input that gets a price:
- The months that are selected follow the contract's lag and average. Each month's value is one that
  a series has for that very month.
- If every index stands at its base level after linking, the price is exactly the original price.
  A price rises only if an index rose, and falls only if one fell.
- If an index's series show the same underlying levels on different scales, the measured change is
  the underlying one to four decimal places, however often it was rebased. That assumes that a series
  with no overlap does average 100 in its base year. Rounding in the published values can't be undone.
- A later series never changes a month that the contract's own series has.
- The price follows the formula above with its thresholds and caps. It stays within the product's
  caps to the nearest cent, and doesn't move within the product's threshold.
- A delivery that the supplier delayed never costs more than the same delivery on its due date.

Checked whenever a product is read or built: its shares total exactly 100%. A file that breaks this
is refused, and code that builds such a product panics.

Only tested: reading the two files and finding an index's series in them, linking and averaging where
overlapping series disagree, that complete data does get a price, the printed calculation, and the
command. Prices are compared with a plain model under random rebasing, and test/audit.py recomputes
500 printed calculations from their own figures.
