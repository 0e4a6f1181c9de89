{
  "name": "Signal heads for Musterstadt",
  "base_month": "2024-01",
  "lag_months": 2,
  "products": [
    {
      "id": "head",
      "price": 1000.00,
      "fixed_percent": 20,
      "shares": [{ "percent": 80, "index": "wages", "base_year": 2020 }]
    }
  ]
}
