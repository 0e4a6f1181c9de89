# Notes

## Open questions for the owner
- **May two series be linked with no month in common?** They are, by the new base year's mean, if the
  old series ends with that year, as is usual. But what they drifted apart within that year then
  counts in January, against a strict reading of rule 3. The alternative is to refuse such tables.
- **Which tables price a late delivery's due date?** The ones passed in. If a value was revised or a
  link has moved since then, that price can be above what was billable on the day. The alternative
  is to have the caller pass that day's tables too.
- **May rounding pass a cap?** It can by half a cent a unit: EUR 10.05 capped at 10% becomes 11.06.
  The alternative is to round toward the original price at a cap.
- **Does a threshold start again after each adjustment?** Many Austrian clauses do that. It isn't
  offered, because it breaks rule 2: with a 5% threshold, an index that goes from 100 to 105.1 and
  back to 100 has fallen by only 4.85%, so the price would stay up. Every change is measured from
  the contract's base month, and so a cap covers the whole term and not one year.
- **Must a statistics office's own chaining factor be used?** It's rounded, so it would move a price
  a little, against rule 3. Links are worked out exactly from the published values. Where the office
  continues the old series by its factor, put those values in the tables, and they're used as is.

## Rules that must always hold
1. A product's fixed share and indexed shares total exactly 100%.
2. If the indexes stand where they stood in the base month, the price is exactly the original price.
3. Rebasing an index never counts as a price movement.
4. A delivery that the supplier delayed never earns more than it would have on time.
5. A price never moves further than its cap allows, to the nearest cent, and doesn't move within
   its threshold.
6. No price rests on a guess. If an index value is missing, there's no price.
7. The city can get the same price, to the cent, from the figures printed in the calculation.
8. A value typed with a decimal comma is read whole, or the tables are refused. No price ever rests
   on a piece of it.

## Other rules that a user would notice
- Links and means are exact. Each index's factor and the weighted total are rounded to six places
  before their limits apply, so a change of 2.00004% doesn't exceed a threshold of 2%.
- The unit price is rounded to the cent, with a half going up, and then multiplied by the quantity.
- Percentages and index values have at most four decimal places, and prices two. More are refused,
  unless they're zeros, so a price of `1.250` is EUR 1.25.
- A share of 0% still needs its index's values.
- The lag never reaches back past the base month, so the first deliveries get the original price.
- A date before the base month can't be priced, and that includes a late supplier's due date.
- An early delivery is priced on the day that it's delivered.
- If a delay was only partly the supplier's fault, the caller moves the due date by the rest.
- A late supplier's delivery has no price until the indexes for both dates are in the tables.
- Between commas, a misspelled or repeated heading counts as an extra column.
- A row of the tables may be repeated, but two different values for one month are refused.
- A series that ends no later than its predecessor is passed over.
- A series older than the one that the contract names is never used.
- Adding later months to an old series, earlier ones to a new series, or a series in between can move
  a link, so keep the tables that an invoice used.
- If the command is given an option twice, the last one counts.
