# Reviews

## 2027-01-08, after `round_to` (67df4a7)
One bug, which needs a contract with both `round_to` and a share of 0%.

**Tried, with nothing else found**
- The ticket's kinds of cases, 25 ways to write `round_to`, halves, and prices from 0 to the largest.
- 1,200 random contracts of 25 products against a model of my own, with and without `round_to`. They
  had rebasing, averages, every kind of limit, reviews and late deliveries. The model follows
  README.md's rules, so it agrees with the program on the bug below.
- 1,200 calculations without `round_to`, which match the build from before the ticket byte for byte.
- Tables with each separator and decimal mark, a BOM, CRLF, repeated rows and headings, stray quotes
  and a cut-off end. Odd product ids, dates and quantities. A caller in another project.
- Price lists after 20 years, with 12-month means: 3 s for 10,000 products with yearly reviews, and 8 s
  for 2,000 with monthly ones.

The cases below have the base month 2024-01, a lag of 2 months, and indexes on the base year 2020 that
stand at 100 in 2024-01. Unless they say otherwise, `round_to` is 1, the shares are 20% fixed and 80%
`wages`, the index values are those of each November from 2024 on, and any reviews are yearly from 2025-01.

### Bug: with `round_to`, an index with a share of 0% changes the price

    {"name": "C", "base_month": "2024-01", "lag_months": 2, "round_to": 1,
     "reviews": {"first_month": "2025-01", "every_months": 12},
     "products": [{"id": "head", "price": 1234.50, "fixed_percent": 20,
       "shares": [{"percent": 80, "index": "wages", "base_year": 2020},
                  {"percent": 0, "index": "metals", "base_year": 2020}],
       "review_limits": {"max_fall": 3}}]}

    index,base_year,month,value
    wages,2020,2024-01,100
    wages,2020,2024-11,120
    wages,2020,2025-11,100
    metals,2020,2024-01,100
    metals,2020,2024-11,100
    metals,2020,2025-11,100.1

    tmp/main contract.json indexes.csv head 2026-06-10

**The right answer is EUR 1234.50.** No part of the price is tied to metals, and wages are back at their
base, so SPEC.md's "unchanged indexes return exactly the original price" applies. The program gives
1234.50 if the last row is 100, or if `round_to` is left out.

**It bills EUR 1390.00,** with exit code 0. The formula price of 2026-01 is 1235.00, so the price doesn't
return to the original. Rules 2 and 12 in NOTES.md can be read to count any index that's named, but I
can't see an owner wanting one with no weight to add EUR 155.50.

It shows without reviews too, on 2025-01-15, with 0% on `metals` at 100.1. With metals at 100, both are right.

| Product | Right | Billed |
|-|-|-|
| EUR 1234.50, 100% fixed | 1234.50 | 1235.00 |
| EUR 1236.00, `round_to` 10, and wages fall to 99.9 | 1236.00, since its only weighted index fell | 1240.00 |

### For the owner to decide
I saw each of these. They follow the ticket, README.md or NOTES.md, but could hurt a user.

1. **With reviews, `round_to` can change a bill by far more than `round_to`,** since it can decide
   whether the price returns to the original. Both cases have a review `max_fall` of 3, on 2026-06-10.
   - EUR 1234.60 with 40% each on wages (120, 101) and metals (120, 99) costs 1390.00, and 1234.60
     without `round_to`.
   - EUR 1000.00 with wages at 120 and 100.05 costs 1000.00, and 1125.20 without it.
2. **A review's cap can freeze a cheap product for good** (open in NOTES.md). EUR 30.00 with a `max_rise`
   of 3 and wages at 110, 120 and 130 still costs 30.00 in 2027, and 32.78 without `round_to`.
3. **Rounding keeps to a product's cap, but can pass a share's.** EUR 1010.00 capped at 5% costs 1060.00 by
   `limits` or `review_limits`, where the ticket's nearest multiple is 1061.00 (open in NOTES.md). With
   100% on one share that's capped at 5%, it costs 1061.00, which is a rise of 5.05%.
4. **If one index rises and another falls, rounding can move the price against their total.** EUR 12.40
   with 40% each on wages (102) and metals (99.9) comes to 12.49, and is billed 12.00. With metals at
   100 it's 13.00.
5. **A product under half of `round_to` can become free.** EUR 0.40 with wages at 99.9 is billed 0.00.
6. **Tables that were cut short can give a wrong price with no warning.** A last value of `104.33` that's
   cut to `10` bills EUR 1000.00 at 280.00, and not 1035.00. Losing an old series' last row moves its
   link: in one case, from 1064.96 to 1048.64 without `round_to`.
7. **A new series' value that's filed under the old base year is used as it is,** even though the new
   series has that month too. The same case then gives 1016.00.
8. **A link by the base year trusts that year's mean.** If the old series climbs from 110 to 121 in 2025,
   and the new one starts at 100 in 2026-01, EUR 1000.00 from 2025-12 falls to 963.64 without `round_to`.
9. **A `null` inside `limits` means no limit.** `"max_rise": null` is billed uncapped, though a `null` is
   refused in `review_limits` and for `round_to`.
10. **Slips that pass:** a price of `1.250` is EUR 1.25, a second `--quantity` replaces the first, and
    the id `=1+1` goes into the price list as a spreadsheet's formula.
