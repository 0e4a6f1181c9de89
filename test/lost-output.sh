#!/bin/sh
# A calculation that couldn't be written mustn't look like a success.
set -eu

if [ ! -w /dev/full ]; then
  echo "there's no /dev/full" > "$SKIP_FILE"
  exit 0
fi

echo 'index,base_year,month,value' > indexes.csv
echo '{"name": "Poles", "base_month": "2024-01", "lag_months": 0, "products": [
  {"id": "pole", "price": 80, "fixed_percent": 100, "shares": []}]}' > contract.json

code=0
"$PROGRAM" contract.json indexes.csv pole 2024-01-01 > /dev/full 2> errors || code=$?
[ "$code" = 3 ]
grep -q '^indexed-price: the output is incomplete' errors
