import ./history { Incident }
import ./probes { Check }
import ./samples { checks, contract_json, history_of, incident, listing, minute, minutes, planned }

const february = time.YearMonth { year: 2027, month: 2 }
const month_end = 28 * 24 * 60

fn assess_february(terms: Contract, saved: History, all: [Check]) -> Assessment {
  period = Period.of(february, terms, minute(50_000)) else panic("February is over")
  var findings = Map.of(terms.regions, region => (region, Findings.new()))
  for check in all {
    if edit findings.get(check.region) is some(found) { found.record(check) }
  }

  assess(Case { terms, period, saved, findings })
}

fn assessed(saved: History, all: [Check] = []) -> Assessment {
  assess_february(Contract.parse(contract_json), saved, all)
}

test "overlapping incidents count once, and those in other regions not at all" {
  entries = [
    incident(0, 30),
    incident(20, 50, ["*"], "INC-2"),
    incident(40, 45, ["us"], "INC-3"),
    incident(100, 200, ["asia"], "INC-4"),
    incident(400, 300, id: "backwards"),
  ]
  expect assessed(history_of([(999, listing(entries))])).admitted.counted.spans == [minutes(0, 50)]
}

test "an outage across the month's edge is measured whole, and charged for its part" {
  saved = history_of([
    (50_000, listing([incident(-4, 1), incident(month_end - 1, month_end + 3, id: "INC-2")])),
  ])
  result = assessed(saved, checks(-3, 1, :down) + checks(month_end - 1, month_end + 4, :down))
  expect result.admitted.counted.spans == [minutes(0, 1)]
  expect result.observed.counted.spans == [minutes(month_end - 1, month_end)]
}

test "an open or deleted incident admits nothing after it was last seen" {
  open = listing([incident(0, each(none, some(9_999_999)))])
  expect assessed(history_of([(20, open), (30, open), (99, listing())])).admitted.counted.spans
    == [minutes(0, 30)]
}

test "each disputed stretch says what the history admitted" {
  saved = history_of([(100, listing([incident(10, 40)])), (200, listing([incident(10, 13)]))])
  result = assessed(saved, checks(5, 30, :down))
  expect result.disputes == [
    Dispute { span: minutes(5, 10), admission: :never_admitted },
    Dispute { span: minutes(10, 13), admission: :posted_too_short },
    Dispute { span: minutes(13, 30), admission: :edited_out },
  ]
  expect result.unconfirmed.spans == [minutes(30, 40)]
}

test "admitted time keeps its seconds, and the rest of such a minute isn't disputed" {
  entry = Incident { ..incident(0, 0), start: minute(0) + 30s, end: minute(9) + 20s }
  result = assessed(history_of([(99, listing([entry]))]), checks(0, 11, :down))
  expect result.admitted.counted.length() == 8m + 50s
  expect result.disputed.spans == [minutes(10, 11)]
  expect result.claimed.length() == 9m + 50s
}

test "a month that's under way ends at the last whole minute" {
  terms = Contract.parse(contract_json)
  expect Period.of(february, terms, minute(0) + 59s) is none
  expect Period.of(february, terms, minute(90) + 59s)
    == Period { month: minutes(0, month_end), elapsed: minutes(0, 90), watched: minutes(-5, 90) }
}

test "a month has all of its days, and the next begins where it ends" {
  (year, number, days) =
    each((2027, 1, 31), (2027, 4, 30), (2027, 12, 31), (2028, 2, 29), (2100, 2, 28))
  terms = Contract.parse(contract_json)
  period = Period.of(time.YearMonth { year, month: number }, terms, minute(99_999_999))
    else panic("it's over")
  expect period.month.start == time.parse("{year}-{number.zero_pad(2)}-01T00:00:00Z")
  expect period.month.length() == 24h * days and period.elapsed == period.month
}

// ## A slow model, which asks about each minute in turn

// The contract covers eu and us.
table Place  | listed: Str {
  eu         | "eu"
  us         | "us"
  asia       | "asia"
  everywhere | "*"
}

// These are near the start of the month, and some cross it.
data Stretch { place: Place, start: Int where -8 <= it < 16, minutes: Int where 1 <= it <= 14 }
data Posted { first: Stretch, edited: Stretch }
data Notice { window: Stretch, minutes_ahead: Int where 59 <= it <= 61 }
data Probed { stretch: Stretch, outcome: probes.Outcome }

data Story {
  down_when: contract.RegionRule,
  minimum: Int where 0 <= it <= 6,
  posted: List<Posted> where it.size <= 5,
  notices: List<Notice> where it.size <= 3,
  failures: List<Stretch> where it.size <= 5,
  other_checks: List<Probed> where it.size <= 3,
}

fn Stretch.end(self) -> Int { @start + @minutes }

fn Stretch.has(self, region: Place, n: Int) -> Bool {
  (@place == region or @place == :everywhere) and @start <= n < @end()
}

fn Story.probed(self) -> List<Probed> {
  @failures.map(stretch => Probed { stretch, outcome: :down }) + @other_checks
}

type Side = supplier | probe

fn Story.is_down(self, side: Side, region: Place, n: Int) -> Bool {
  outcomes = @probed().filter(run => run.stretch.has(region, n)).map(run => run.outcome)
  match side {
    :supplier => @posted.any(entry => entry.edited.has(region, n))
    :probe => outcomes.has(:down) and not outcomes.has(:up)
  }
}

// Whether these regions were all in one long enough outage in this minute, and none was excused.
fn Story.is_charged(self, side: Side, regions: [Place], n: Int) -> Bool {
  var first = n, after = n
  while regions.all(region => @is_down(side, region, after)) { after += 1 }
  while regions.all(region => @is_down(side, region, first - 1)) { first -= 1 }
  is_excused = @notices.any(
    notice => notice.minutes_ahead >= 60 and regions.any(region => notice.window.has(region, n))
  )
  after > n and after - first >= @minimum and not is_excused
}

fn Story.downtime(self, side: Side) -> List<Int> {
  List.filled_by(30, n => n).filter(n => match @down_when {
    :any_region => @is_charged(side, [:eu], n) or @is_charged(side, [:us], n)
    :every_region => @is_charged(side, [:eu, :us], n)
  })
}

fn as_incident(number: Int, stretch: Stretch) -> Incident {
  incident(stretch.start, stretch.end(), [stretch.place.listed], "INC-{number}")
}

fn Story.assessed(self) -> Assessment {
  var first = List<Incident>(), edited = List<Incident>(), windows = List<history.Maintenance>()
  for number, entry in @posted {
    first.push(as_incident(number, entry.first))
    edited.push(as_incident(number, entry.edited))
  }

  for number, notice in @notices {
    window = notice.window
    entry = planned(window.start, window.end(), window.start - notice.minutes_ahead, [
      window.place.listed,
    ])
    windows.push(history.Maintenance { ..entry, id: "MNT-{number}" })
  }

  var all = List<Check>()
  for run in @probed() {
    for region in [Place.eu, :us, :asia] {
      if run.stretch.has(region, run.stretch.start) {
        all += checks(run.stretch.start, run.stretch.end(), run.outcome, region.listed)
      }
    }
  }

  terms = Contract {
    ..Contract.parse(contract_json),
    down_when: @down_when,
    minimum_outage_minutes: @minimum,
    maintenance_notice_hours: 1,
  }

  assess_february(
    terms,
    history_of([(100, listing(first, windows)), (200, listing(edited, windows))]),
    all,
  )
}

fn as_set(numbers: [Int]) -> TimeSet { TimeSet.of(numbers.map(n => minutes(n, n + 1))) }

test "an assessment agrees with the model" (story: Story) {
  admitted = story.downtime(:supplier)
  observed = story.downtime(:probe)
  disputed = observed.filter(n => not admitted.has(n))

  result = story.assessed()
  expect result.admitted.counted == as_set(admitted)
  expect result.observed.counted == as_set(observed)
  expect result.disputed == as_set(disputed)
  expect result.claimed.length() == 1m * (admitted.size + disputed.size)

  // The stretches in the claim are the disputed minutes, each once.
  expect TimeSet.of(result.disputes.map(dispute => dispute.span)) == as_set(disputed)
  expect result.disputes.sum(dispute => dispute.span.length().seconds()) == 60 * disputed.size
}
