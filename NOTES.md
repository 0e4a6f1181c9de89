# Notes

## Open questions for the owner
- **Does a threshold start again after each adjustment?** Many Austrian clauses do that. It isn't
  offered, because it breaks rule 2: with a 5% threshold, an index that goes from 100 to 105.1 and
  back to 100 has fallen by only 4.85%, so the price would stay up. Every change is measured from
  the contract's base month, and so a cap covers the whole term and not one year.
- **Must a statistics office's own chaining factor be used?** It's rounded, so it would move a price
  a little, against rule 3. Links are worked out exactly from the published values. Where the office
  continues the old series by its factor, put those values in the tables, and they're used as is.

## Rules that must always hold
1. A product's fixed share and indexed shares total exactly 100%.
2. If the indexes stand where they stood in the base month, the price is exactly the original price.
3. Rebasing an index never counts as a price movement.
4. A delivery that the supplier delayed never earns more than it would have on time.
5. A price never moves further than its cap allows, to the nearest cent, and doesn't move within
   its threshold.
6. No price rests on a guess. If an index value is missing, there's no price.
7. The city can get the same price, to the cent, from the figures printed in the calculation.
