# Indexed supply contract prices

This is a library, with a small command, that works out what a delivery costs under a long-term supply
contract. It's made for a maker of traffic lights who supplies cities for years at a time. Part of each
product's price is fixed, and the rest follows published indexes, such as those for wages or metals:

    price = original price × (fixed share + Σ share × current index / base index)

You give it the contract, the index tables and a delivery date. It selects the months, links series that
changed their base year, and applies the contract's thresholds and caps. It then writes out a calculation
that the city can check by hand. It can also keep prices steady between reviews, round them to an agreed
amount, and list them all for a date.

## Pricing a delivery

In [this contract](demo/simple/contract.json), a signal head cost EUR 1000.00 in January 2024. Of that,
20% is fixed, and 80% follows wages as they stood two months before the delivery.

```json
{
  "name": "Signal heads for Musterstadt",
  "base_month": "2024-01",
  "lag_months": 2,
  "products": [
    {
      "id": "head",
      "price": 1000.00,
      "fixed_percent": 20,
      "shares": [{ "percent": 80, "index": "wages", "base_year": 2020 }]
    }
  ]
}
```

[The index tables](demo/simple/indexes.csv) say that wages had risen by 10% by November 2024.

```csv
index,base_year,month,value
wages,2020,2024-01,100
wages,2020,2024-11,110
```

To price 24 heads that are delivered on 15 January 2025, run this in the project's folder:

```sh
stet build
tmp/main demo/simple/contract.json demo/simple/indexes.csv head 2025-01-15 --quantity 24
```

The second command prints the calculation:

```text
Contract    Signal heads for Musterstadt
Base month  2024-01
Index lag   2 months
Product     head
Due         2025-01-15
Delivered   2025-01-15

Price on the delivery date, 2025-01-15

  Index wages (2020=100)
    Base 2024-01     100
    Current 2024-11  110
    Change           +10.0000% (current / base = 1.100000)

  Share  Percent  Factor    Weighted
  fixed      20%  1.000000  20%
  wages      80%  1.100000  88%
  Total     100%            108%

  Change      +8.0000% (weighted total = 1.080000)
  Unit price  EUR 1000.00 × 1.080000 = EUR 1080.00

Invoice: 24 × EUR 1080.00 = EUR 25920.00

Levels after ≈ are shown to 4 places, but are used unrounded. Factors are rounded
to 6 places and prices to the cent, with a half going up. Prices are before VAT.
```

## What's proved, and what's only tested

Stet's compiler proves these rules for every contract and any index values:

- Before any agreed rounding, a price follows the formula to the cent, with its thresholds and caps. Rounded
  or not, it keeps to the product's caps, to the nearest cent.
- Unchanged indexes return exactly the original price.
- A change of base year doesn't count as a price movement. But if the old and new series have no month
  in common, any drift between them during the new base year does.
- A delivery that the supplier delayed never costs more than it would have on time, by the same tables.
- If an index value that the price needs is missing, there's no price. But the tables decide where a
  series starts and ends, so losing its first or last row may just move a link between two series.
- With reviews, a price changes only at a review, and only toward what the formula gives on that day.

That a product's shares total exactly 100% is checked whenever one is read or built.

Reading the contract and the tables from their files is only tested. So are the printed calculation, the
price list's CSV and the command. The last section has [the checks in detail](#the-checks-in-detail).

## Slips that aren't caught

Some slips look like good input, and get a price with no warning:

- The file of tables is cut off inside its last value.
- An index is misspelled in a row that a link rests on, so the link moves.
- A value is filed under the wrong base year.
- `103;9` is typed for `103,9` in a row that leaves out its note, so the 9 passes for the note.
- A field inside `limits` is `null`, which means no limit.
- There are ditto marks in several columns. Each cell is judged by itself, so under a header with
  two extra columns, these two rows pass for one:

      wages;2020;2025-11;120;";final
      ";";2025-12;121;office;"

## The command

The command takes the contract, the tables, a product's id and the delivery date. This demo has a late
delivery, with limits and with indexes that changed their base year:

    tmp/main demo/contract.json demo/indexes.csv signal-head 2026-04-14 --due 2026-02-27 --quantity 24

It prints [demo/late-delivery.txt](demo/late-delivery.txt). The figures in all the demos are made up.

A delivery after `--due` gets the lower of the two dates' prices, unless `--excused` says that the
delay wasn't the supplier's fault. Without `--due`, it counts as on time. The exit code is 1 if the
delivery can't be priced, 2 for a bad file or option, and 3 if output was lost.

Another demo's prices stand between [reviews](#reviews):

    tmp/main demo/reviews/contract.json demo/reviews/indexes.csv signal-head 2027-01-08 --due 2026-12-18 --quantity 24
    tmp/main demo/reviews/contract.json demo/reviews/indexes.csv --price-list 2027-01-08

These print [its calculation](demo/reviews/late-delivery.txt) and
[its price list](demo/reviews/price-list.csv). `--price-list` gives what an on-time delivery of each
product costs on that date, with or without reviews, as CSV with semicolons and decimal commas. It
takes no product, `--due`, `--excused` or `--quantity`. If a product has no price, it prints no list,
names the product and the reason, and exits with 1.

## The library

In your own project, run `stet add DIR signals/indexed_prices`, where DIR is this folder. You can then
use all that [indexed_prices.stet](indexed_prices.stet) lists.

```stet
import signals/indexed_prices { Contract, Delivery, Tables, invoice, statement }
import time { Date }

pub fn print_bill(contract_json: Str, indexes_csv: Str, due: Date, delivered: Date) {
  contract = Contract.from_json(contract_json)
  delivery = Delivery { product_id: "signal-head", quantity: 24, due, delivered }
  bill = invoice(contract, Tables.from_csv(indexes_csv), delivery)
  Console.print("Please pay EUR {bill.total}.")
  Console.print(statement(bill))
}
```

An `Invoice` holds every figure of the calculation, which you can read but not edit. If there's no
price, `invoice` fails with a [`Refusal`](src/refusals.stet). You can also build a `Contract`
directly, and call `Tables.of(rows)`.

Its `as_delivered` and `as_due` are each a [`PriceInForce`](src/prices.stet), whose `basis` is the
day's `Quote` if the contract has no reviews. Otherwise it's the review that the date falls under, or
the original price. The invoice's [`history`](src/histories.stet) then has the schedule, the next
review's month, and each review up to the delivery, with its `Quote` and its
[`Step`](src/steps.stet).

The invoice also has the contract's `round_to`. A `Quote` and a `Step` each give their price before
that rounding as `to_the_cent`, and after it as `unit_price` or `after`. A quote's `obstacle` says why
its price isn't the nearest multiple, if it isn't.

`price_list(contract, tables, date)` lists every product's price, or fails with an `UnpricedProduct`.
`price_list_csv` writes that list as the command does.

## The contract

A contract is JSON, as in [demo/contract.json](demo/contract.json). An unknown field is refused.

| Field | Meaning |
|-|-|
| `name` | What the calculation calls the contract. |
| `base_month` | The month whose index values the original prices belong to. |
| `lag_months` | A delivery uses the indexes of this many months earlier. |
| `average_months` | Optional. Both the base and the current index are means of this many months, ending in the selected one. |
| `reviews` | Optional. A `first_month` after the base month, and `every_months`, which is at least 1. |
| `round_to` | Optional. An amount in euros, written like a price and at least 0.01. Prices are [rounded](#rounding) to its multiples. |
| `products` | Each has an `id`, a `price` in euros, a `fixed_percent` and `shares`. |
| `shares` | Each has a `percent`, an `index`, and the `base_year` of the series that the contract names. |
| `limits` | Optional. A share's apply to its index's change, and a product's to the weighted total. |
| `review_limits` | Optional, on a product, and only with `reviews`. They limit each review's step. |

Each of the `limits` is optional, and the threshold applies before the caps.

| Limit | Meaning |
|-|-|
| `threshold` | A change of up to and including its `percent`, either way, is ignored. Beyond that, `counts` is `whole` or `excess`. |
| `max_rise`, `max_fall` | The most that counts, in percent since the base month. |

### Reviews

With `reviews`, as in [demo/reviews/contract.json](demo/reviews/contract.json), a delivery costs the
price in force on its date. Until the first review that's the original price, which needs no index
values. A review takes effect on its month's first day:

1. The *formula price* is that day's price by the rules above, with all `limits` and any `round_to`.
2. Each of the `review_limits` becomes an amount: its percentage of the price in force, rounded to the
   cent, with a half going up. They're `threshold_percent`, `max_rise` and `max_fall`. Each is
   optional and at least 0, and `max_fall` is at most 100.
3. If the two prices differ by no more than the threshold's amount, the price stands. Otherwise it
   moves to the formula price, but by at most the cap's amount. What's held back can count at later
   reviews, and is never billed for earlier deliveries.
4. If that leaves the price above the original while the formula price isn't, or below it while the
   formula price isn't, it becomes exactly the original, whatever the review limits are.

A price needs the index values of every review up to its date, with their links, and no others. So
keep the old rows in the tables.

A review's price isn't final. Every review is worked out from the tables passed in, so a corrected
value corrects the prices, even those on a list that was already sent. Keeping the values as first
published doesn't prevent that, since an added row can move a [link](#links-between-base-years). To get
the same price again, keep the very tables that it was worked out from.

### Rounding

With `"round_to": 0.10` or `1`, the formula price is worked out to the cent, and then rounded to the
nearest multiple, with a half going up. So is the price that a review reaches if its cap holds it
back, and the next review counts from there. The total is the rounded price times the quantity, and
the calculation shows each price before and after rounding.

In the cases below, the price doesn't go to the nearest multiple. It goes to the first multiple on
the way back to where it started: the original price, or for a capped step the price before. If it
meets one of those two prices first, it stops there. With a `round_to` of 1:

| The nearest multiple would | Original | To the cent | Price |
|-|-|-|-|
| pass a cap in the product's `limits` or `review_limits`, here 5% | 1010.00 | 1060.50 | 1060.00 |
| pass the weighted total of the shares' caps, here 3% | 1020.00 | 1050.60 | 1050.00 |
| move a price whose indexes are unchanged, or within their thresholds or the product's | 1234.50 | 1234.50 | 1234.50 |
| be above the original though the price to the cent isn't, or below it though that isn't | 12.40 | 12.49 | 12.40 |
| be zero though the price to the cent isn't | 3.00 | 0.45 | 1.00 |
| take a capped step, here of 3%, away from the formula price, or back across the original | 10.10 | 10.40 | 10.10 |

So a round price can't move at all under a review's cap that comes to less than `round_to`.

The shares' caps bound a rise if every share above 0% has a `max_rise`, and a fall if every one has a
`max_fall`. Their weighted total is rounded to six places like any other: 40% capped at 2% and 40%
capped at 4% make 2.4%. If a share above 0% has no cap in that direction, the shares set no bound on
rounding.

## The index tables

The tables are CSV with the columns `index`, `base_year`, `month` and `value`, in any order, as in
[demo/indexes.csv](demo/indexes.csv).

| Separated by | A value is written | Any other column is |
|-|-|-|
| commas | `103.9` | refused, even if it's empty or has no heading |
| semicolons | `103,9` | ignored |
| tabs or bars | `103.9` | ignored |

The separator is the one that splits the header into those four columns, and none of them may be repeated.
An ignored column may have any heading and hold anything, except broken quoting or a cell that could
hide a row, as below.

Between commas, `103,9` is two cells, and an extra column could hide one of them. So remove that
column, or use semicolons with decimal commas. `Tables.from_csv` fails with an `ExtraColumn`, which
names the first one, and the command treats it as a bad file. The order above is the safest:
in some others, a decimal comma can stand in for an `index` or `base_year` that its row leaves out.

CSV reads all that's between two `"` as one cell, so ditto marks could hide a row. The tables are
therefore refused if any cell or heading holds both a line break and three or more of their separators.
A real note like that is refused too, since nobody can tell the two apart. `Tables.from_csv` fails with a
`StrayQuote`, which has the line where that cell starts, and the command treats it as a bad file.

A row may be repeated, but two different values for one month of a series are refused.

### Links between base years

A share starts on the series that the contract names, and never uses an older one. A series is used up
to its last month in the tables, and then the next base year's takes over. The two are linked in that
month, so both need a value for it.

There's one exception, for an old series that ends with the new base year and a new one that starts
after it. The old series' mean over that year then stands for 100, so those twelve months have to be
in the tables. Any drift between the two series within that year then counts in January, as a price
movement. A month in common avoids this: add the new series' value for that year's December.

Adding later months to an old series, earlier ones to a new series, or a series in between can move a
link, and so change a price that was already worked out. So keep the tables that an invoice used.

## The checks in detail

### Proved

The proofs run from `Tables.of(rows)` and a `Contract` to the `Invoice` or the price list. Unless a line
says otherwise, they hold for any index values, including rounded series that disagree where they overlap.

Where a rule speaks of a product's indexes, that includes any with a share of 0%. But such an index never
changes a price: tables that differ only in those indexes give the same one, whenever both give one.

**From the rows to an index's change**
- The tables hold just the rows that they were given, and refuse them only if two contradict each
  other. A share gets all of its own index's rows from its base year on, and no others.
- The months that are selected follow the contract's lag and average. Each is read from the first
  series that hasn't ended by then, and each link uses the months that are described above.
- A month's level is its published value times its links, and an average is the exact mean of its
  months. The change is the ratio of the two means, as a percentage rounded to four places.

**Rebasing**
- From one month to the next, the linked index moves exactly as one published series does. The
  exception is the step from a base year into a series with no overlap, which rests on that year
  averaging 100. No link is older than the last month of the series that it replaces.
- Adding a series whose base year is later than all of its index's others changes no month that could
  be read without it. Adding one in between may, and so may adding months at either side of a link.
- If the series show exactly the same underlying levels on different scales, and one with no overlap
  does average 100 in its base year, the change is the underlying one. Rounding in the published
  values can't be undone, so for real series that's only approximately so.

**The formula price,** which is the price in force if there are no reviews
- Before any `round_to`, it follows the formula above to the cent, with all thresholds and caps.
- With or without `round_to`, it stays within the product's caps and any weighted total of its shares'
  caps, to the nearest cent. It's the original price while the change, rounded to four places, is within
  the product's threshold.
- It's above the original only if an index rose, and below it only if one fell. After rounding, it's
  above the original only if the price to the cent is, and below it only if that is.
- It's exactly the original price if the indexes are unchanged: each has the same linked mean in the
  current months as in the base months.
- An index is unchanged if the contract's series has the same values in both periods. It's also unchanged
  if it was only rebased, and none of its series moved from the first base month to the last current one.
  For a link with no month in common, the new series has to stand at 100, and the old one at its mean
  for the new base year.

**The price in force, with reviews**
- It's the original price until the first review. It changes only on the first day of a review's month,
  only toward that day's formula price, and never past it.
- Each limit's amount is its percentage of the price before, to the cent. A step breaks a limit only
  to return to the original price, and only if step 4 calls for it. It holds back nothing that the
  limits would allow, except what doesn't reach the next multiple of `round_to`.
- The price stays within the caps of the product's `limits` and any weighted total of its shares' caps,
  to the nearest cent. It's above the original only if the latest review's formula price is, and below
  it only if that is. So it's exactly the original price if the indexes were unchanged as of that review.

**Rounding to `round_to`**
- Each rounding changes a price by less than `round_to`. But reviews build on rounded prices, so a price
  in force can differ by much more than that from what it would be without `round_to`.
- No rounding takes a price that's above zero to the cent down to zero.
- Every price in force is a multiple of `round_to`, or is the original price.
- A formula price or a capped step goes to the nearest multiple, except in the cases under
  [Rounding](#rounding).
- A `round_to` of 0.01 gives the same price as none, whenever both give one.

**The invoice and the price list,** with or without reviews or `round_to`
- A delivery that the supplier delayed never costs more than the same delivery on its due date, by
  the same tables. If the late one has a price, so does the on-time one, unless its total is too
  large to hold.
- An invoice names the contract and the delivery that were asked about, `as_delivered` and `as_due`
  are the prices in force on its dates, and the billed price is theirs: the lower one, if the supplier
  was late. Its history has each review up to the delivery, once and in order.
- A price list has every product in the contract's order, at the price that an on-time delivery is
  billed. It's refused only for a product that has no price, and with that product's reason.

**Whether there's a price**
- If a value that the price needs is missing, even one for a link, there's no price. But the tables
  decide where a series starts and ends, so a missing first or last row may just move a link. With
  reviews, it needs the values of each review so far.
- If they're all there, a product of the contract gets a price on any date from the base month on,
  unless a figure is too large. None is, while index values are at most a trillion, no index has grown
  more than a thousandfold by that date or by any review so far, and the order is worth at most a
  trillion euros at its original price.
- `invoice` and `price_list` always end with an answer or a refusal, unless they run out of memory or
  stack.

`stet prove --list-claims` lists the claims, which rely on those of Stet's own libraries. Their main terms
are in [levels.stet](src/levels.stet), [coverage.stet](src/coverage.stet),
[ordinary.stet](src/ordinary.stet), [caps.stet](src/caps.stet) and [steps.stet](src/steps.stet).

### Checked at run time

A file that breaks one of these rules is refused, and code that builds such a contract or product panics.

- A product's shares total exactly 100%.
- A contract's products have different ids.
- A contract's first review comes after its base month.
- A contract has reviews if any of its products has review limits.

### Only tested

No proof covers reading the JSON and the CSV, which missing value a refusal names, which obstacle a quote
names, the printed calculation, the price list's CSV, or the command. Beside their plain examples, the
tests do the following:

- They try values with a decimal comma, which have to be read whole or refused. The values, column orders
  and extra columns are random, for each separator, in rows that have all four of their cells.
- They put any number of stray quotes down one column, or two anywhere, and check that no row is hidden.
- They give extra columns random headings and notes, and check that those are ignored.
- They compare prices with a plain model under random rebasing, with and without reviews and `round_to`.
- test/audit.py checks 1,300 printed calculations against rounded tables, 500 of them with reviews and 550
  with `round_to`. It chooses the links itself, and then tries each again with a row missing.
- test/readme.sh runs the first example on this page, and test/outside-caller.sh runs the library's
  example in a project of its own.
