{
  "supplier": "Acme Cloud",
  "currency": "USD",
  "monthly_fee": 12000,
  "regions": ["eu-west", "us-east"],
  "down_when": "any_region",
  "minimum_outage_minutes": 5,
  "maintenance_notice_hours": 72,
  "credits": [
    {"below": 99.9, "percent": 10},
    {"below": 99, "percent": 25},
    {"below": 95, "percent": 100}
  ]
}
