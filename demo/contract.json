{
  "name": "Signal equipment for Musterstadt",
  "base_month": "2024-03",
  "lag_months": 2,
  "products": [
    {
      "id": "signal-head",
      "price": 1250.00,
      "fixed_percent": 20,
      "shares": [
        { "percent": 50, "index": "wages", "base_year": 2016 },
        { "percent": 30, "index": "metals", "base_year": 2020, "limits": { "max_rise": 10 } }
      ],
      "limits": { "threshold": { "percent": 2, "counts": "whole" }, "max_rise": 15 }
    },
    {
      "id": "controller",
      "price": 8400.00,
      "fixed_percent": 15,
      "shares": [
        { "percent": 35, "index": "wages", "base_year": 2016 },
        { "percent": 50, "index": "electronics", "base_year": 2021 }
      ],
      "limits": { "threshold": { "percent": 1, "counts": "excess" }, "max_fall": 5 }
    }
  ]
}
