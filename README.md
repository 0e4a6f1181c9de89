# Indexed supply contract prices

A library, with a small command, that prices a delivery under a long-term contract that's tied to
wage and material indexes. It selects the months, links series that changed their base year, applies
thresholds and caps, and writes out a calculation that the customer can check by hand.

    price = original price × (fixed share + Σ share × current index / base index)

## The command

    stet build
    tmp/main demo/contract.json demo/indexes.csv controller 2026-04-14
    tmp/main demo/contract.json demo/indexes.csv signal-head 2026-04-14 --due 2026-02-27 --quantity 24

The last one prints [demo/late-delivery.txt](demo/late-delivery.txt). The demo's figures are made up.

A delivery after `--due` gets the lower of the two dates' prices, unless `--excused` says that the
delay wasn't the supplier's fault. Without `--due`, it counts as on time. The exit code is 1 if the
delivery can't be priced, 2 for a bad file or option, and 3 if output was lost.

## The library

In your own project, run `stet add DIR signals/indexed_prices`, where DIR is this folder. You can then
use all that [indexed_prices.stet](indexed_prices.stet) lists.

```stet
import signals/indexed_prices { Contract, Delivery, Tables, invoice, statement }
import time { Date }

pub fn print_bill(contract_json: Str, indexes_csv: Str, due: Date, delivered: Date) {
  contract = Contract.from_json(contract_json)
  delivery = Delivery { product_id: "signal-head", quantity: 24, due, delivered }
  bill = invoice(contract, Tables.from_csv(indexes_csv), delivery)
  Console.print("Please pay EUR {bill.total}.")
  Console.print(statement(bill))
}
```

An `Invoice` holds every figure of the calculation, which you can read but not edit. If there's no
price, `invoice` fails with a [`Refusal`](src/refusals.stet). You can also build a `Contract`
directly, and call `Tables.of(rows)`.

## The contract

It's JSON, as in [demo/contract.json](demo/contract.json). An unknown field is refused.

| Field | Meaning |
|-|-|
| `name` | What the calculation calls the contract. |
| `base_month` | The month whose index values the original prices belong to. |
| `lag_months` | A delivery uses the indexes of this many months earlier. |
| `average_months` | Optional. Both the base and the current index are means of this many months, ending in the selected one. |
| `products` | Each has an `id`, a `price` in euros, a `fixed_percent` and `shares`. |
| `shares` | Each has a `percent`, an `index`, and the `base_year` of the series that the contract names. |
| `limits` | Optional. A share's apply to its index's change, and a product's to the weighted total. |

Each of the limits is optional, and the threshold applies before the caps.

| Limit | Meaning |
|-|-|
| `threshold` | A change of up to and including its `percent`, either way, is ignored. Beyond that, `counts` is `whole` or `excess`. |
| `max_rise`, `max_fall` | The most that counts, in percent since the base month. |

## The index tables

They're CSV with the columns `index`, `base_year`, `month` and `value`, in any order, as in
[demo/indexes.csv](demo/indexes.csv).

| Separated by | A value is written | Any other column is |
|-|-|-|
| commas | `103.9` | refused, even if it's empty or has no heading |
| semicolons | `103,9` | ignored |
| tabs or bars | `103.9` | ignored |

Between commas, `103,9` is two cells, and an extra column could hide one of them. So remove that
column, or use semicolons with decimal commas. `Tables.from_csv` fails with an `ExtraColumn`, which
names the first one, and the command treats it as a bad file. The order above is the safest:
in some others, a decimal comma can stand in for an `index` or `base_year` that its row leaves out.

A series is used up to its last month in the tables, and then the next base year's takes over. The
two are linked in that month, so both need a value for it. There's one exception, for an old series
that ends with the new base year and a new one that starts after it. The old series' mean over that
year then stands for 100, so those twelve months have to be in the tables. Any drift between the
two series within that year then counts in January, as a price movement. A month in common avoids
this: add the new series' value for that year's December.

## What's proved, and what's tested

The proofs run from `Tables.of(rows)` and a `Contract` to the `Invoice`. Unless a line says otherwise,
they hold for any index values, including rounded series that disagree where they overlap.

**From the rows to an index's change**
- The tables hold just the rows that they were given, and refuse them only if two contradict each
  other. A share gets all of its own index's rows from its base year on, and no others.
- The months that are selected follow the contract's lag and average. Each is read from the first
  series that hasn't ended by then, and each link uses the months that are described above.
- A month's level is its published value times its links, and an average is the exact mean of its
  months. The change is the ratio of the two means, as a percentage rounded to four places.

**Rebasing**
- From one month to the next, the linked index moves exactly as one published series does. The
  exception is the step from a base year into a series with no overlap, which rests on that year
  averaging 100. No link is older than the last month of the series that it replaces.
- Adding a series whose base year is later than all of its index's others changes no month that could
  be read without it. Adding one in between may, and so may adding months at either side of a link.
- If the series show exactly the same underlying levels on different scales, and one with no overlap
  does average 100 in its base year, the change is the underlying one. Rounding in the published
  values can't be undone, so for real series that's only approximately so.

**The price**
- It follows the formula above with its thresholds and caps. It stays within the product's caps to
  the nearest cent, and doesn't move while the rounded change is within the product's threshold. It
  rises only if an index rose, and falls only if one fell.
- It's exactly the original price if each index's linked mean is its base mean. That's so whenever
  the named series' rows for the current months repeat those for the base months. It's also so if no
  series moves from the first base month to the last current one, whatever value each stands at.
  There, a series with no overlap has to stand at 100, and the old one at its mean for that base year.
- A delivery that the supplier delayed never costs more than the same delivery on its due date, by
  the same tables. If the late one has a price, so does the on-time one, unless its total is too
  large to hold.
- An invoice names the contract and the delivery that were asked about, `as_delivered` and `as_due`
  are the calculations for its dates, and the billed price is theirs: the lower one, if the supplier
  was late.

**Whether there's a price**
- If a value that the price needs is missing, even one for a link, there's no price. But the tables
  decide where a series starts and ends, so a missing first or last row may just move a link.
- If they're all there, a product of the contract gets a price on any date from the base month on,
  unless a figure is too large. None is, while index values are at most a trillion, no index has grown
  more than a thousandfold, and the order is worth at most a trillion euros at its original price.
- `invoice` always ends with an invoice or a refusal, unless it runs out of memory or stack.

The claims' terms are in [levels.stet](src/levels.stet) and [coverage.stet](src/coverage.stet), and
`stet prove --list-claims` lists the claims. They rely on those of Stet's own libraries.

**Checked at run time,** whenever a product is read or built: its shares total exactly 100%. A file
that breaks this is refused, and code that builds such a product panics. The same goes for a
contract's products having different ids.

**Only tested:** reading the JSON and the CSV, which missing value a refusal names, the printed
calculation, and the command. That a value with a decimal comma is read whole or refused is tried
with random values, column orders and extra columns, for each separator, in rows that have all four
of their cells. Prices are compared with a plain model under random rebasing.
test/audit.py checks 500 printed calculations against rounded tables, choosing the links itself, and
then tries each again with a row missing. test/outside-caller.sh runs the example above in a project
of its own.
