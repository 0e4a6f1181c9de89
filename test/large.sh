#!/bin/sh
# Prices a delivery from far more data than a real contract has: 10,000 products, and 500 indexes
# over 100 years, each of them rebased every five years.
set -eu

# Each series stands at 100, and rises by 1% in its last month, which is the next one's first.
awk 'BEGIN {
  print "index,base_year,month,value"
  for (i = 0; i < 500; i++)
    for (base = 2000; base < 2100; base += 5)
      for (m = 0; m <= 60; m++)
        printf "i%d,%d,%d-%02d,%d\n", i, base, base + int(m / 12), m % 12 + 1, m == 60 ? 101 : 100
}' > indexes.csv

awk 'BEGIN {
  print "{\"name\": \"Large\", \"base_month\": \"2001-01\", \"lag_months\": 2,"
  print "\"average_months\": 12, \"products\": ["
  for (p = 1; p < 10000; p++)
    printf "{\"id\": \"p%d\", \"price\": 1, \"fixed_percent\": 100, \"shares\": []},\n", p
  print "{\"id\": \"all\", \"price\": 10000, \"fixed_percent\": 0, \"shares\": ["
  for (i = 0; i < 500; i++)
    printf "%s{\"percent\": 0.2, \"index\": \"i%d\", \"base_year\": 2000}\n", i ? "," : "", i
  print "]}]}"
}' > contract.json

# Nineteen rises of 1% make a factor of 1.208109.
"$PROGRAM" contract.json indexes.csv all 2099-12-31 > out
grep -qxF 'Invoice: 1 × EUR 12081.09 = EUR 12081.09' out

"$PROGRAM" contract.json indexes.csv --price-list 2099-12-31 > out
[ "$(wc -l < out)" -eq 10001 ]
[ "$(tail -n 1 out)" = 'all;10000,00;12081,09' ]

# The same, with 20 reviews. A cap of 0.01% lets each but the first add just 1.00.
sed -e 's/"products"/"reviews": {"first_month": "2004-12", "every_months": 60}, &/' \
  -e 's/"id": "all"/&, "review_limits": {"max_rise": 0.01}/' contract.json > reviewed.json

"$PROGRAM" reviewed.json indexes.csv all 2099-12-31 --due 2099-11-30 > out
[ "$(grep -c '^Formula price at the review of' out)" -eq 20 ]
grep -qxF 'Invoice: 1 × EUR 10018.00 = EUR 10018.00' out

"$PROGRAM" reviewed.json indexes.csv --price-list 2099-12-31 > out
[ "$(tail -n 1 out)" = 'all;10000,00;10019,00' ]

# In multiples of 0.80, only that much of each 1.00 counts.
sed 's/"products"/"round_to": 0.80, &/' reviewed.json > rounded.json
"$PROGRAM" rounded.json indexes.csv --price-list 2099-12-31 > out
[ "$(tail -n 1 out)" = 'all;10000,00;10015,20' ]
