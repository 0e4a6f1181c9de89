# Reviews

## 2027-01-08, a second look (276f454)
One new bug, a small one: some valid tables are refused. It gives no wrong price. The bug with a share
of 0%, in the next section, is still there and is the worse of the two.

**Tried, where the first review didn't look**
- 1,500 tables as a spreadsheet writes them, with notes and headings that hold other separators, quotes
  and line breaks. 77 were refused, which is the bug below, and none was misread.
- Slips in tables that are typed by hand, 23 ways to write a value, and other encodings.
- About 60 odd contracts: repeated fields, wrong types, huge numbers and deep nesting.
- 2,500 random contracts of 30 products, each compared with itself after a change. Reordering or repeating
  rows, reordering or splitting shares, and rebasing changed no price. For raising an index, see point 3.
- Files through links and pipes, options before the files, and a contract that another project saves
  as JSON and reads again.
- Price lists of 2,000 products after 20 years, with three rebased indexes and 12-month means: 5 s with
  quarterly reviews, 20 s with monthly ones, and 40 s if the indexes are also rebased every year.

Unless they say otherwise, the cases use this contract:

    {"name": "C", "base_month": "2024-01", "lag_months": 2,
     "products": [{"id": "head", "price": 1000.00, "fixed_percent": 20,
       "shares": [{"percent": 80, "index": "wages", "base_year": 2020}]}]}

### Bug: between semicolons, an extra column can get valid tables refused

    index;base_year;month;value;note
    wages;2020;2024-01;100,0;"Statistik Austria, Wien
    final, checked"
    wages;2020;2024-11;110,5;"Statistik Austria, Wien
    final, checked"

    tmp/main contract.json indexes.csv head 2025-01-15

**The right answer is EUR 1084.00.** That's how a spreadsheet saves a note of two lines, and README.md says
that any other column is ignored between semicolons. The program gives 1084.00 if each note is on one line.

**It refuses the tables,** with exit code 2, and tells the user to do what they've already done:

    indexed-price: index tables: extra column "index;base_year;month;value;note": tables separated by commas have only index, base_year, month and value, so remove that column, or use semicolons with decimal commas

The same two rows are also refused with empty notes, under these extra headings:

| Extra headings | What it says |
|-|-|
| `source (office, title, table, row, page, date)` | The same, naming `index;base_year;month;value;source (office`. With one comma fewer, it's right. |
| `note;note` | `two columns have the same name, on line 1` |

In a file of 36 rows, these headings are still refused, but the two-line notes pass. Files with tabs or
bars were also refused for commas in a heading, and one with tabs for a repeated heading.

### For the owner to decide
I saw each of these. They follow README.md, NOTES.md or the rules of CSV, but could hurt a user.

1. **Ditto marks in the notes hide a row, with no warning.** CSV reads all that's between the two `"` as
   one note, so 2025-12 is lost and the link moves. On 2027-01-08 this bills 1194.42, and 1200.72 with
   the word `ditto` in their place.

       index;base_year;month;value;source
       wages;2020;2024-01;100;Statistik Austria
       wages;2020;2025-11;120;"
       wages;2020;2025-12;121;"
       wages;2025;2025-11;100,4;Statistik Austria
       wages;2025;2025-12;100,6;
       wages;2025;2026-11;104;

   That row is also lost, with the same bill, if its index is typed `Wages` or ends in a no-break space.
   The same goes for `wages,2025-12,121,0` under `index,month,value,base_year`, a gap that README.md names.
2. **Keeping the values as first published doesn't make a review's price final,** though README.md gives
   that as the way to do it. Take yearly reviews from 2025-01, an old series with 100 in 2024-01, 104 in
   2024-11 and 110 to 121 through 2025, and a 2025 series with 108 in 2026-11. The review of 2027-01 gives
   1197.92. Adding the new series' 104.8 for 2025-12, as README.md advises elsewhere, makes it 1197.56.
3. **With `round_to` and a product's threshold, a higher index can lower the price.** This is the first
   review's point 4 meeting a threshold. Take EUR 12.40, a `round_to` of 1, a threshold of 2 on the
   `excess`, and 40% each on wages and metals, with metals at 99.9. Wages at 105 leave it at 12.40, and
   wages at 106 make it 12.00.
4. **A semicolon typed for the decimal comma passes, if the row also leaves out its note.** They share a key
   in Austria. `wages;2020;2024-11;103;9` under `index;base_year;month;value;note` bills 1024.00 on
   2025-01-15, and not 1031.20.
5. **Delivering early can earn more than delivering on time.** With yearly reviews from 2025-01 and
   Novembers of 110 and 104, an order that's due on 2026-03-01 costs 1032.00 then, and 1080.00 on 2025-12-31.
6. **The first deliveries wait for a value that can't change their price.** A delivery on 2024-01-15 gets
   the original price, but is refused until 2024-01's value is published, in spite of the lag.

## 2027-01-08, after `round_to` (67df4a7)
One bug, which needs a contract with both `round_to` and a share of 0%.

**Tried, with nothing else found**
- The ticket's kinds of cases, 25 ways to write `round_to`, halves, and prices from 0 to the largest.
- 1,200 random contracts of 25 products against a model of my own, with and without `round_to`. They
  had rebasing, averages, every kind of limit, reviews and late deliveries. The model follows
  README.md's rules, so it agrees with the program on the bug below.
- 1,200 calculations without `round_to`, which match the build from before the ticket byte for byte.
- Tables with each separator and decimal mark, a BOM, CRLF, repeated rows and headings, stray quotes
  and a cut-off end. Odd product ids, dates and quantities. A caller in another project.
- Price lists after 20 years, with 12-month means: 3 s for 10,000 products with yearly reviews, and 8 s
  for 2,000 with monthly ones.

The cases below have the base month 2024-01, a lag of 2 months, and indexes on the base year 2020 that
stand at 100 in 2024-01. Unless they say otherwise, `round_to` is 1, the shares are 20% fixed and 80%
`wages`, the index values are those of each November from 2024 on, and any reviews are yearly from 2025-01.

### Bug: with `round_to`, an index with a share of 0% changes the price

    {"name": "C", "base_month": "2024-01", "lag_months": 2, "round_to": 1,
     "reviews": {"first_month": "2025-01", "every_months": 12},
     "products": [{"id": "head", "price": 1234.50, "fixed_percent": 20,
       "shares": [{"percent": 80, "index": "wages", "base_year": 2020},
                  {"percent": 0, "index": "metals", "base_year": 2020}],
       "review_limits": {"max_fall": 3}}]}

    index,base_year,month,value
    wages,2020,2024-01,100
    wages,2020,2024-11,120
    wages,2020,2025-11,100
    metals,2020,2024-01,100
    metals,2020,2024-11,100
    metals,2020,2025-11,100.1

    tmp/main contract.json indexes.csv head 2026-06-10

**The right answer is EUR 1234.50.** No part of the price is tied to metals, and wages are back at their
base, so SPEC.md's "unchanged indexes return exactly the original price" applies. The program gives
1234.50 if the last row is 100, or if `round_to` is left out.

**It bills EUR 1390.00,** with exit code 0. The formula price of 2026-01 is 1235.00, so the price doesn't
return to the original. Rules 2 and 12 in NOTES.md can be read to count any index that's named, but I
can't see an owner wanting one with no weight to add EUR 155.50.

It shows without reviews too, on 2025-01-15, with 0% on `metals` at 100.1. With metals at 100, both are right.

| Product | Right | Billed |
|-|-|-|
| EUR 1234.50, 100% fixed | 1234.50 | 1235.00 |
| EUR 1236.00, `round_to` 10, and wages fall to 99.9 | 1236.00, since its only weighted index fell | 1240.00 |

### For the owner to decide
I saw each of these. They follow the ticket, README.md or NOTES.md, but could hurt a user.

1. **With reviews, `round_to` can change a bill by far more than `round_to`,** since it can decide
   whether the price returns to the original. Both cases have a review `max_fall` of 3, on 2026-06-10.
   - EUR 1234.60 with 40% each on wages (120, 101) and metals (120, 99) costs 1390.00, and 1234.60
     without `round_to`.
   - EUR 1000.00 with wages at 120 and 100.05 costs 1000.00, and 1125.20 without it.
2. **A review's cap can freeze a cheap product for good** (open in NOTES.md). EUR 30.00 with a `max_rise`
   of 3 and wages at 110, 120 and 130 still costs 30.00 in 2027, and 32.78 without `round_to`.
3. **Rounding keeps to a product's cap, but can pass a share's.** EUR 1010.00 capped at 5% costs 1060.00 by
   `limits` or `review_limits`, where the ticket's nearest multiple is 1061.00 (open in NOTES.md). With
   100% on one share that's capped at 5%, it costs 1061.00, which is a rise of 5.05%.
4. **If one index rises and another falls, rounding can move the price against their total.** EUR 12.40
   with 40% each on wages (102) and metals (99.9) comes to 12.49, and is billed 12.00. With metals at
   100 it's 13.00.
5. **A product under half of `round_to` can become free.** EUR 0.40 with wages at 99.9 is billed 0.00.
6. **Tables that were cut short can give a wrong price with no warning.** A last value of `104.33` that's
   cut to `10` bills EUR 1000.00 at 280.00, and not 1035.00. Losing an old series' last row moves its
   link: in one case, from 1064.96 to 1048.64 without `round_to`.
7. **A new series' value that's filed under the old base year is used as it is,** even though the new
   series has that month too. The same case then gives 1016.00.
8. **A link by the base year trusts that year's mean.** If the old series climbs from 110 to 121 in 2025,
   and the new one starts at 100 in 2026-01, EUR 1000.00 from 2025-12 falls to 963.64 without `round_to`.
9. **A `null` inside `limits` means no limit.** `"max_rise": null` is billed uncapped, though a `null` is
   refused in `review_limits` and for `round_to`.
10. **Slips that pass:** a price of `1.250` is EUR 1.25, a second `--quantity` replaces the first, and
    the id `=1+1` goes into the price list as a spreadsheet's formula.
