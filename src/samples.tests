// Sample data that the tests of several modules share.
import ./spans { Span }

// Counts minutes from the start of February 2027, which is the month that the tests report on.
pub fn minute(n: Int) -> Moment { Moment.from_seconds(1_801_440_000) + 1m * n }

pub fn minutes(start: Int, end: Int) -> Span { Span { start: minute(start), end: minute(end) } }

pub const contract_json = `
  {
    "supplier": "Acme",
    "currency": "USD",
    "monthly_fee": 12000,
    "regions": ["eu", "us"],
    "down_when": "any_region",
    "minimum_outage_minutes": 5,
    "maintenance_notice_hours": 72,
    "credits": [{"below": 99.9, "percent": 10}, {"below": 99, "percent": 25}]
  }
  `
