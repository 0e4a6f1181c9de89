{
  "name": "Signal equipment for Beispielburg",
  "base_month": "2023-03",
  "lag_months": 2,
  "reviews": { "first_month": "2024-01", "every_months": 12 },
  "products": [
    {
      "id": "signal-head",
      "price": 1250.00,
      "fixed_percent": 20,
      "shares": [
        { "percent": 50, "index": "wages", "base_year": 2016 },
        { "percent": 30, "index": "metals", "base_year": 2020, "limits": { "max_rise": 10 } }
      ],
      "review_limits": { "threshold_percent": 2, "max_rise": 4, "max_fall": 3 }
    },
    {
      "id": "pole",
      "price": 640.00,
      "fixed_percent": 30,
      "shares": [{ "percent": 70, "index": "metals", "base_year": 2020 }]
    }
  ]
}
