# Notes

## Rules that must always hold
They hold with or without `round_to`. With reviews, rules 1 to 8 also hold for the price in force,
taking the indexes as of the latest review.

1. A product's fixed share and indexed shares total exactly 100%.
2. If the indexes stand where they stood in the base month, the price is exactly the original price.
3. Rebasing an index never counts as a price movement. But two series with no month in common may
   be linked by the new base year's mean, if the old one ends with that year. Any drift between them
   within that year then counts in January.
4. A delivery that the supplier delayed never earns more than it would have on time.
5. A price never moves further than its caps allow, to the nearest cent, and doesn't move within its
   threshold. A cap limits the percentage, and a half cent then goes up as usual, so EUR 10.05 capped
   at 10% becomes 11.06. Where every share above 0% has a cap in one direction, their weighted total
   is such a cap. Every cap wins over `round_to`, even a review's cap that comes to less than
   `round_to`, so that a round price can't move.
6. No price rests on a guess. If an index value is missing, there's no price.
7. The city can get the same price, to the cent, from the figures printed in the calculation.
8. In a row that has all four cells, a value typed with a decimal comma is read whole, or the tables
   are refused. No price ever rests on a piece of it.
9. A stray quote never hides a row of the tables, with one exception. Each cell is judged by itself,
   so ditto marks in several columns can pass for notes, none of which has both a line break and
   three separators.
10. A formula price is above the original only if an index rose and the price to the cent is above
    the original too, and likewise below. An index with a share of 0% never changes a price.
11. With reviews, a price changes only at a review, only toward that review's formula price, and never
    past it. No step breaks a review limit, except to return to the original price.
12. Rounding changes a price by less than `round_to`, so a `round_to` of 0.01 gives the same prices as
    none. It never makes a product free: a price that's above zero to the cent stays above zero.
13. A listed price is the one that an on-time delivery is billed.

## Other rules that a user would notice
- A threshold in `limits` is measured from the contract's base month, like a cap there. Neither starts
  again at a review.
- Links and means are exact, and come from the published values, not from an office's chaining factor.
- Each index's factor and the weighted total are rounded to six places before their limits apply, so
  a change of 2.00004% doesn't exceed a threshold of 2%.
- The unit price is rounded to the cent, with a half going up, before it's multiplied by the quantity.
- The original price needn't be a multiple of `round_to`. It's billed as it is until the first review,
  and always for a product with no indexed shares.
- No threshold's percentage is taken off the weighted total of the shares' caps, even where only the
  `excess` counts.
- Percentages and index values have at most four decimal places, and prices two. More are refused,
  unless they're zeros, so a price of `1.250` is EUR 1.25.
- A share of 0% still needs its index's values.
- Two shares may follow the same index, each with its own limits.
- The lag never reaches back past the base month, so the first deliveries get the original price.
  Without reviews, they still need the base month's values.
- A date before the base month can't be priced, and that includes a late supplier's due date.
- An early delivery is priced on the day that it's delivered.
- If a delay was only partly the supplier's fault, the caller moves the due date by the rest.
- Both dates of a late delivery are priced from the tables passed in, so it has no price until they
  have the indexes for both. A corrected value or link corrects the on-time price too.
- Each review counts from the price that the one before it left, whether or not anything was delivered.
- The history and the next review's month go by the delivery date, whatever the due date is.
- There's no next review if it would fall after the year 9999.
- `review_limits` without `reviews` is refused even if it's empty. A `null` is refused for either of
  them, and for any of their fields.
- A refused price list names only the first product that has no price.
- The price list's lines end in LF. Its ids are written unaltered, even one such as `=1+1` that a
  spreadsheet would take for a formula.
- Between commas, a misspelled or repeated heading counts as an extra column.
- A row whose four cells are all empty is skipped, even if it has a note in an extra column.
- A series that ends no later than its predecessor is passed over.
- If the command is given an option twice, the last one counts.
