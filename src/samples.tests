// Sample data that the tests of several modules share.
import time
import ./history { History, Incident, Listing, Maintenance }
import ./probes { Check, Outcome }
import ./spans { Span }

// Counts minutes from the start of February 2027, which is the month that most tests report on.
pub fn minute(n: Int) -> Moment { Moment.from_seconds(1_801_440_000) + 1m * n }

pub fn minutes(start: Int, end: Int) -> Span { Span { start: minute(start), end: minute(end) } }

// These give a time in 2026 as a count for `minute`.
pub fn october(day: Int, hour: Int = 0, past: Int = 0) -> Int { in_2026(10, day, hour, past) }

pub fn november(day: Int, hour: Int = 0, past: Int = 0) -> Int { in_2026(11, day, hour, past) }

pub fn december(day: Int, hour: Int = 0, past: Int = 0) -> Int { in_2026(12, day, hour, past) }

fn in_2026(month: Int, day: Int, hour: Int, past: Int) -> Int {
  date = time.Date.of(2026, month, day) else panic("there's no such day")
  (date.start_of_day() - minute(0)) / 1m + 60 * hour + past
}

// The tiers are out of order, since the largest credit has to win wherever it's written.
pub const contract_json = `
  {
    "supplier": "Acme",
    "currency": "USD",
    "monthly_fee": 12000,
    "regions": ["eu", "us"],
    "down_when": "any_region",
    "minimum_outage_minutes": 5,
    "maintenance_notice_hours": 72,
    "credits": [
      {"below": 99.9, "percent": 10},
      {"below": 95, "percent": 100},
      {"below": 99, "percent": 25}
    ]
  }
  `

// Returns the contract with this JSON as its `probes`.
pub fn contract_with_probes(probes: Str) -> Text {
  contract_json.replace(`"credits"`, `"probes": ` + probes + `, "credits"`)
}

// Returns the contract with this JSON as its maintenance allowance.
pub fn contract_with_allowance(allowance: Str) -> Text {
  contract_json.replace(
    `"credits"`,
    `"maintenance_allowance_minutes": ` + allowance + `, "credits"`,
  )
}

pub fn incident(
  start: Int,
  end: Int?,
  regions: List<Text> = ["eu"],
  id: Str = "INC-1",
) -> Incident {
  Incident { id, title: "API errors", regions, start: minute(start), end: end.map(n => minute(n)) }
}

pub fn planned(start: Int, end: Int, announced: Int, regions: List<Text> = ["eu"]) -> Maintenance {
  Maintenance {
    id: "MNT-1",
    title: "Database upgrade",
    regions,
    start: minute(start),
    end: minute(end),
    announced_at: minute(announced),
  }
}

pub fn listing(incidents: [Incident] = [], maintenance: [Maintenance] = []) -> Listing {
  Listing {
    supplier: "Acme",
    incidents: Map.of(incidents, entry => (entry.id, entry)),
    maintenance: Map.of(maintenance, entry => (entry.id, entry)),
  }
}

// A listing with no incidents.
pub fn notices(maintenance: [Maintenance]) -> Listing { listing([], maintenance) }

// Each reading is the minute at which it's made, and what it finds.
pub fn history_of(readings: [(Int, Listing)]) -> History {
  var saved = History.new("Acme")
  for (at, listed) in readings {
    saved.record(listed, minute(at)) catch _ { panic("they're all Acme's") }
  }

  saved
}

// One check in each of the minutes from `start` to `end`, at ten seconds past.
pub fn checks(
  start: Int,
  end: Int,
  outcome: Outcome,
  region: Str = "eu",
  probe: Str = "oslo",
) -> List<Check> {
  detail: Text? = if outcome == :down { "HTTP 503" } else { none }
  List.filled_by(end - start, n => Check {
    at: minute(start + n) + 10s,
    region,
    probe,
    outcome,
    detail,
  })
}
