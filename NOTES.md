# Notes

## Open questions for the owner
- **Should the rule on stray quotes count a whole row's separators, and not just one cell's?** With two
  extra columns, four ditto marks in different columns can still hide a row, against rule 18. These two
  lines are read as one row with two notes, neither of which has both a line break and three separators:

      wages;2020;2025-11;120;";final
      ";";2025-12;121;office;"

  Counting by rows would refuse them, but also real notes that are to be ignored. So it's left as the
  one simple rule that was asked for.

## Rules that must always hold
1. A product's fixed share and indexed shares total exactly 100%.
2. If the indexes stand where they stood in the base month, the price is exactly the original price.
3. Rebasing an index never counts as a price movement. But two series with no month in common may
   be linked by the new base year's mean, if the old one ends with that year. Any drift between them
   within that year then counts in January.
4. A delivery that the supplier delayed never earns more than it would have on time.
5. A price never moves further than its cap allows, to the nearest cent, and doesn't move within
   its threshold. A cap limits the percentage, and the price is then rounded as usual, even if that
   passes the cap by half a cent: EUR 10.05 capped at 10% becomes 11.06. Where every share above 0% has a
   cap in one direction, their weighted total is such a cap, and `round_to` keeps to it too.
6. No price rests on a guess. If an index value is missing, there's no price.
7. The city can get the same price, to the cent, from the figures printed in the calculation.
8. In a row that has all four cells, a value typed with a decimal comma is read whole, or the tables
   are refused. No price ever rests on a piece of it.
9. With reviews, a price changes only at a review, only toward that review's formula price, and never
   past it.
10. No step breaks a review limit, except to return to the original price.
11. Rules 1 to 8 hold for prices in force too, taking the indexes as of the latest review.
12. A formula price is above the original only if an index rose, and below it only if one fell.
13. Rounding a price changes it by less than `round_to`.
14. A listed price is the one that an on-time delivery is billed.
15. A `round_to` of 0.01 gives the same prices as none.
16. A rounded formula price is above the original only if the price to the cent is, and below it only
    if that is. So an index with a share of 0% never changes a price.
17. Rounding never makes a product free: a price that's above zero to the cent stays above zero.
18. A stray quote never hides a row of the tables. The open question above has the known exception.
19. Rounding never overrides rules 2, 5, 9, 10 or 12, so it never takes a price past what the contract's
    caps allow.
20. A review's cap wins even if it comes to less than `round_to`, so that a round price can't move.

## Other rules that a user would notice
- The thresholds and caps in `limits` are measured from the contract's base month, and don't start
  again, even at a review.
- Links stay exact, from the published values. No office's chaining factor is used.
- Means are exact. Each index's factor and the weighted total are rounded to six places
  before their limits apply, so a change of 2.00004% doesn't exceed a threshold of 2%.
- The unit price is rounded to the cent, then to any `round_to`, each with a half going up, and then
  multiplied by the quantity.
- The original price needn't be a multiple of `round_to`. It's billed as it is until the first review,
  and always for a product with no indexed shares.
- Rounding keeps to the weighted total of the shares' caps as it does to a product's cap, so no
  threshold's percentage is taken off that total, even where only the `excess` counts.
- Percentages and index values have at most four decimal places, and prices two. More are refused,
  unless they're zeros, so a price of `1.250` is EUR 1.25.
- A share of 0% still needs its index's values.
- The lag never reaches back past the base month, so the first deliveries get the original price.
- A date before the base month can't be priced, and that includes a late supplier's due date.
- An early delivery is priced on the day that it's delivered.
- If a delay was only partly the supplier's fault, the caller moves the due date by the rest.
- Both dates of a late delivery are priced from the tables passed in. A corrected value or link
  corrects the on-time price too.
- A late supplier's delivery has no price until the indexes for both dates are in the tables. With
  reviews, those are the indexes of every review up to the delivery.
- Each review counts from the price that the one before it left, whether or not anything was delivered.
- The history and the next review's month go by the delivery date, whatever the due date is.
- There's no next review if it would fall after the year 9999.
- `review_limits` without `reviews` is refused even if it's empty. A `null` is refused for either of
  them, and for any of their fields.
- A refused price list names only the first product that has no price.
- The price list's lines end in LF. Its ids are written unaltered, even one such as `=1+1` that a
  spreadsheet would take for a formula.
- Between commas, a misspelled or repeated heading counts as an extra column.
- A row whose four cells are all empty is skipped, even if it has a note in an extra column.
- A row of the tables may be repeated, but two different values for one month are refused.
- A series that ends no later than its predecessor is passed over.
- A series older than the one that the contract names is never used.
- Adding later months to an old series, earlier ones to a new series, or a series in between can move
  a link, so keep the tables that an invoice used.
- If the command is given an option twice, the last one counts.
