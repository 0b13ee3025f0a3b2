// Sample data that the tests of several modules share.
import time
import ./calendar { Period }
import ./cases { Case }
import ./contract { Contract, Name }
import ./history { History, Incident, Listing, Maintenance }
import ./probes { Check, Findings, Outcome }
import ./spans { Span }

pub const february = time.YearMonth { year: 2027, month: 2 }

// Counts minutes from the start of February 2027, which is the month that most tests report on.
pub fn minute(n: Int) -> Moment { Moment.from_seconds(1_801_440_000) + 1m * n }

pub const february_end = 28 * 24 * 60

pub fn minutes(start: Int, end: Int) -> Span { Span { start: minute(start), end: minute(end) } }

// These give a time in 2026 as a count for `minute`.
pub fn october(day: Int, hour: Int = 0, past: Int = 0) -> Int { in_2026(10, day, hour, past) }

pub fn november(day: Int, hour: Int = 0, past: Int = 0) -> Int { in_2026(11, day, hour, past) }

pub fn december(day: Int, hour: Int = 0, past: Int = 0) -> Int { in_2026(12, day, hour, past) }

fn in_2026(month: Int, day: Int, hour: Int, past: Int) -> Int {
  date = time.Date.of(2026, month, day) else panic("there's no such day")
  (date.start_of_day() - minute(0)) / 1m + 60 * hour + past
}

// The tiers are out of order, since the largest credit has to win wherever it's written.
pub const contract_json = `
  {
    "supplier": "Acme",
    "currency": "USD",
    "monthly_fee": 12000,
    "regions": ["eu", "us"],
    "down_when": "any_region",
    "minimum_outage_minutes": 5,
    "maintenance_notice_hours": 72,
    "credits": [
      {"below": 99.9, "percent": 10},
      {"below": 95, "percent": 100},
      {"below": 99, "percent": 25}
    ]
  }
  `

// Returns the contract with this JSON as its `probes`.
pub fn contract_with_probes(probes: Str) -> Text {
  contract_json.replace(`"credits"`, `"probes": ` + probes + `, "credits"`)
}

// Returns the contract with this JSON as its maintenance allowance.
pub fn contract_with_allowance(allowance: Str) -> Text {
  contract_json.replace(
    `"credits"`,
    `"maintenance_allowance_minutes": ` + allowance + `, "credits"`,
  )
}

pub fn incident(
  start: Int,
  end: Int?,
  regions: List<Text> = ["eu"],
  id: Str = "INC-1",
) -> Incident {
  Incident { id, title: "API errors", regions, start: minute(start), end: end.map(n => minute(n)) }
}

pub fn planned(start: Int, end: Int, announced: Int, regions: List<Text> = ["eu"]) -> Maintenance {
  Maintenance {
    id: "MNT-1",
    title: "Database upgrade",
    regions,
    start: minute(start),
    end: minute(end),
    announced_at: minute(announced),
  }
}

pub fn listing(incidents: [Incident] = [], maintenance: [Maintenance] = []) -> Listing {
  Listing {
    supplier: "Acme",
    incidents: Map.of(incidents, entry => (entry.id, entry)),
    maintenance: Map.of(maintenance, entry => (entry.id, entry)),
  }
}

// A listing with no incidents.
pub fn notices(maintenance: [Maintenance]) -> Listing { listing([], maintenance) }

// Each reading is the minute at which it's made, and what it finds.
pub fn history_of(readings: [(Int, Listing)]) -> History {
  var saved = History.new("Acme")
  for (at, listed) in readings {
    saved.record(listed, minute(at)) catch _ { panic("they're all Acme's") }
  }

  saved
}

// One check in each of the minutes from `start` to `end`, at ten seconds past.
pub fn checks(
  start: Int,
  end: Int,
  outcome: Outcome,
  region: Str = "eu",
  probe: Str = "oslo",
) -> List<Check> {
  detail: Text? = if outcome == :down { "HTTP 503" } else { none }
  List.filled_by(end - start, n => Check {
    at: minute(start + n) + 10s,
    region,
    probe,
    outcome,
    detail,
  })
}

pub fn findings_of(all: [Check]) -> Findings {
  var findings = Findings.new()
  for check in all { findings.record(check) }
  findings
}

// What each region's probes are known to have found, if only this time is asked about.
pub fn findings_by_region(regions: [Name], all: [Check], asked: Span) -> Map<Name, Findings> {
  Map.of(regions, region => {
    (
      region,
      findings_of(
        all.filter(check => check.region == region and asked.start <= check.at < asked.end)
      ),
    )
  })
}

// What a report on February is made from. By default, it's made well after the month has ended.
pub fn february_case(
  saved: History,
  all: [Check] = [],
  terms: Contract = Contract.parse(contract_json),
  now: Moment = minute(50_000),
) -> Case {
  period = Period.of(february, terms, now) else panic("February hasn't begun")
  Case { terms, period, saved, findings: findings_by_region(terms.regions, all, period.watched) }
}
