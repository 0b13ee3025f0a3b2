// A slow model of a month, written from README.md and NOTES.md. It asks about each tick of 30
// seconds in turn, and knows nothing of spans or versions. Tick 0 is the start of February.
import random
import ./cases { Case }
import ./contract { Contract, ProbeTerms, RegionRule, Vote }
import ./disputes { Admission }
import ./history { Incident, Listing, Maintenance }
import ./probes { Check, Outcome }
import ./samples { contract_json, february_case, incident, listing, minute, planned }

pub fn tick(n: Int) -> Moment { minute(0) + 30s * n }

// The contract covers eu and us.
pub table Place | listed: Str {
  eu            | "eu"
  us            | "us"
  asia          | "asia"
  everywhere    | "*"
}

// These are near the start of the month, and some cross it.
pub data Stretch { place: Place, start: Int where -16 <= it < 32, ticks: Int where 1 <= it <= 28 }
pub data Posted { stretch: Stretch, is_open: Bool }
pub data Notice { window: Stretch, ticks_ahead: Int where 118 <= it <= 122 }  // 120 is in time

// These are in order of name.
pub type Prober = lima | oslo | pune

// A probe checks once in every `step` minutes, at the minute's start or at its end.
pub data Run { stretch: Stretch, probe: Prober, step: Int where 1 <= it <= 4, is_late: Bool }
pub data Probed { run: Run, outcome: Outcome }

// Runs seldom make a close vote or a row of gaps. So in every minute up to tick 40, each probe may
// also check at the minute's start. The odds that it fails and that it passes are in tenths.
pub data Scatter { seed: u16, failing: Int where 2 <= it <= 7, passing: Int where 0 <= it <= 3 }

fn Scatter.outcome(self, region: Place, probe: Prober, n: Int) -> Outcome {
  if n < -16 or n >= 40 or n.floor_mod(2) == 1 { return :silent }
  var rng = random.new(((Int(@seed) * 4 + Int(region)) * 3 + Int(probe)) * 56 + n + 16)
  drawn = rng.below(10)
  if drawn < @failing { :down } else if drawn < @failing + @passing { :up } else { :silent }
}

// What the supplier does to an entry before one of the readings.
pub type Edit<T> = write(T) | leave | delete

pub type Allowance = Int where 0 <= it <= 12

pub data Story {
  down_when: RegionRule,
  minimum: Int where 0 <= it <= 6,
  interval: Int where 1 <= it <= 4,
  vote: Vote,
  minimum_failing: Int where 1 <= it <= 3,
  gap: Int where 0 <= it <= 3,
  allowance: Allowance?,
  third_reading: Int where 0 <= it < 30,
  ticks_cut_short: Int where 0 <= it <= 50,  // how long before tick 80 the last reading is
  incidents: List<[Edit<Posted>; 4]> where it.size <= 5,
  notices: List<[Edit<Notice>; 4]> where it.size <= 3,
  failures: List<Run> where it.size <= 5,
  other_checks: List<Probed> where it.size <= 3,
  scatter: Scatter?,
}

// The second reading is more than an hour before some windows, and less before others.
fn Story.readings(self) -> [Int; 4] { [-140, -115, @third_reading, 80 - @ticks_cut_short] }

// What the entry says at this reading, if it's listed.
fn wording_at<T: Copy + Owned>(edits: [Edit<T>], reading: Int) -> T? {
  var wording: T? = none
  for change in edits[..reading + 1] {
    match change {
      :write(new) => wording = new
      :leave => {}
      :delete => wording = none
    }
  }

  wording
}

fn Stretch.end(self) -> Int { @start + @ticks }

fn Stretch.names(self, region: Place) -> Bool { @place == region or @place == :everywhere }

fn Stretch.has(self, region: Place, n: Int) -> Bool { @names(region) and @start <= n < @end() }

fn Stretch.overlaps(self, other: Stretch) -> Bool { @start < other.end() and other.start < @end() }

fn minute_start(n: Int) -> Int { n - n.floor_mod(2) }

// ## The rules

pub type Side = supplier | supplier_ever | supplier_until_closed | probe

// The ticks of the month's whole minutes, up to the last reading.
pub fn Story.elapsed(self) -> List<Int> { List.filled_by(minute_start(@readings()[3]), n => n) }

fn Story.probed(self) -> List<Probed> {
  @failures.map(run => Probed { run, outcome: :down }) + @other_checks
}

// A run's checks are in minutes that begin during it.
fn Run.has_check(self, region: Place, n: Int) -> Bool {
  n.floor_mod(2) == 0 and @stretch.has(region, n) and ((n - @stretch.start) / 2) % @step == 0
}

// Counts the different checks with this outcome, in the minute that starts at the tick.
pub fn Story.checks(self, region: Place, probe: Prober, outcome: Outcome, n: Int) -> Int {
  if n >= minute_start(@readings()[3]) { return 0 }
  runs = @probed().filter(one => {
    one.outcome == outcome and one.run.probe == probe and one.run.has_check(region, n)
  })

  is_scattered = @scatter?.outcome(region, probe, n) == outcome
  Int(is_scattered or runs.any(one => not one.run.is_late)) + Int(runs.any(one => one.run.is_late))
}

fn Story.result(self, region: Place, probe: Prober, n: Int) -> Outcome {
  if @checks(region, probe, :up, n) > 0 { return :up }
  if @checks(region, probe, :down, n) > 0 { :down } else { :silent }
}

// Returns the first tick of each minute behind the probe's verdict, and nothing if it has none.
pub fn Story.behind(self, region: Place, probe: Prober, n: Int) -> List<Int> {
  var earlier = minute_start(n), later = minute_start(n)
  while @result(region, probe, earlier) == :silent and n - earlier <= 2 * @interval { earlier -= 2 }
  while @result(region, probe, later) == :silent and later - n <= 2 * @interval { later += 2 }

  if earlier == later { return [earlier] }
  agree = @result(region, probe, earlier) == @result(region, probe, later)
  if agree and later - earlier <= 2 * @interval { [earlier, later] } else { [] }
}

pub fn Story.verdict(self, region: Place, probe: Prober, n: Int) -> Outcome {
  @result(region, probe, @behind(region, probe, n).first() else return :silent)
}

pub fn Story.votes(self, region: Place, outcome: Outcome, n: Int) -> Int {
  Prober.all.count(probe => @verdict(region, probe, n) == outcome)
}

fn Story.admits(self, edits: [Edit<Posted>], side: Side, region: Place, n: Int) -> Bool {
  var admits = false
  for reading, at in @readings() {
    posted = wording_at(edits, reading) else continue
    stretch = posted.stretch
    says_so =
      stretch.names(region) and stretch.start <= n < at and (posted.is_open or n < stretch.end())
    is_cut =
      side == :supplier_until_closed and posted.is_open and is_closed_by(edits[reading + 1..], n)
    admits = (says_so and not is_cut) or (admits and side != :supplier)
  }

  admits
}

// The first of these edits that gives an end puts it no later than the tick.
fn is_closed_by(edits: [Edit<Posted>], n: Int) -> Bool {
  for change in edits {
    if change is :write(posted) and not posted.is_open { return posted.stretch.end() <= n }
  }

  false
}

pub fn Story.is_down(self, side: Side, region: Place, n: Int) -> Bool {
  if side != :probe {
    return @incidents.any(edits => @admits(edits, side, region, n))
  }

  failing = @votes(region, :down, n)
  if failing < @minimum_failing { return false }
  passing = @votes(region, :up, n)
  if @vote == :unanimous { passing == 0 } else { passing < failing }
}

fn Story.is_up(self, region: Place, n: Int) -> Bool {
  not @is_down(:probe, region, n) and @votes(region, :up, n) > 0
}

// What one reading found of a notice, which is none if it wasn't listed.
pub data Sighting<T> { at: Moment, finds: T? }

fn Story.sightings(self, edits: [Edit<Notice>]) -> List<Sighting<Notice>> {
  List.filled_by(4, reading => Sighting {
    at: tick(@readings()[reading]),
    finds: wording_at(edits, reading),
  })
}

// The reading found a change back to an older wording, and the next change undid it.
fn is_stale(sightings: [Sighting<Notice>], reading: Int) -> Bool {
  found = sightings[reading].finds else return false
  var earlier = sightings[..reading].filter_map(one => one.finds)
  while earlier.last() == found { _ = earlier.pop() }

  changes = sightings[reading..].filter_map(one => one.finds).filter(notice => notice != found)
  earlier.has(found) and changes.first() == earlier.last()
}

// For a tick that a stale copy leaves out, the readings that found it missed the notice.
pub fn believed(sightings: [Sighting<Notice>], region: Place, n: Int) -> List<Sighting<Notice>> {
  var all = copy sightings
  for reading, sighting in sightings {
    notice = sighting.finds else continue
    if not notice.window.has(region, n) and is_stale(sightings, reading) {
      all[reading].finds = none
    }
  }

  all
}

pub fn can_excuse(sightings: [Sighting<Notice>], region: Place, n: Int) -> Bool {
  var is_excused = false, was_excused = false, was_listed = false, first_miss: Moment? = none
  for reading, Sighting { at, finds } in sightings {
    if finds is some(notice) {
      if first_miss.take() is some(from) {
        if from <= tick(n) < sightings[reading - 1].at { return false }
        if was_excused and notice.window.has(region, n) { is_excused = true }
      }

      dated = tick(notice.window.start - notice.ticks_ahead)
      published = max(dated, sightings.get(reading - 1)?.at else dated)
      is_timely = tick(notice.window.start) - published >= 1h
      if tick(n) >= min(published, at) {
        is_excused = notice.window.has(region, n) and (is_timely or is_excused)
      }

      was_listed = true
      was_excused = is_excused
    } else {
      if was_listed and first_miss is none { first_miss = at }
      if tick(n) >= at { is_excused = false }
    }
  }

  is_excused
}

// The allowance is used as if the notice had been left up, whenever it came back with an overlap.
pub fn books(sightings: [Sighting<Notice>], region: Place, n: Int) -> Bool {
  var left_up = copy sightings
  for reading, sighting in sightings {
    if sighting.finds is not none { continue }
    went = sightings[..reading].filter_map(one => one.finds).last() else continue
    came_back = sightings[reading..].filter_map(one => one.finds).first() else continue
    if went.window.overlaps(came_back.window) { left_up[reading].finds = went }
  }

  can_excuse(left_up, region, n)
}

fn Story.is_excusable(self, region: Place, n: Int) -> Bool {
  @notices.any(edits => can_excuse(believed(@sightings(edits), region, n), region, n))
}

fn Story.is_booked(self, n: Int) -> Bool {
  [Place.eu, :us].any(
    region => @notices.any(edits => books(believed(@sightings(edits), region, n), region, n))
  )
}

// The month's ticks before this one have taken the whole allowance.
fn Story.is_used_up(self, n: Int) -> Bool {
  var left = 2 * (@allowance else return false)
  for earlier in 0..n {
    if @is_booked(earlier) { left -= 1 }
  }

  left <= 0
}

pub fn Story.is_excused(self, region: Place, n: Int) -> Bool {
  @is_excusable(region, n) and not @is_used_up(n)
}

// Returns the first reported tick that would have been excused but for the allowance.
pub fn Story.past_allowance_from(self) -> Int? {
  @elapsed().find_where(n => (@is_excusable(:eu, n) or @is_excusable(:us, n)) and @is_used_up(n))
}

// Returns the ticks of the month that are in an outage of at least `minimum` minutes.
pub fn Story.outages(self, side: Side, minimum: Int, heeds_excuses: Bool) -> List<Int> {
  groups: List<List<Place>> = match @down_when {
    :any_region => [[:eu], [:us]]
    :every_region => [[:eu, :us]]
  }

  var found = Set<Int>()
  for regions in groups {
    var run = List<Int>()
    for n in -16..=80 {
      if regions.all(region => @is_down(side, region, n)) {
        run.push(n)
        continue
      }

      latest = run.last() else continue
      may_go_on = side == :probe and n < 80 and n - latest <= 2 * @gap
      if may_go_on and not regions.any(region => @is_up(region, n)) { continue }

      if run.size >= 2 * minimum {
        found.extend(
          run.filter(at => not (heeds_excuses and regions.any(region => @is_excused(region, at))))
        )
      }

      run.clear()
    }
  }

  @elapsed().filter(n => found.has(n))
}

pub fn Story.downtime(self, side: Side) -> List<Int> { @outages(side, @minimum, true) }

fn shares_minute(ticks: [Int], n: Int) -> Bool {
  ticks.any(other => minute_start(other) == minute_start(n))
}

pub fn Story.disputed(self) -> List<Int> {
  admitted = @downtime(:supplier)
  @downtime(:probe).filter(n => not shares_minute(admitted, n))
}

pub fn Story.unconfirmed(self) -> List<Int> {
  known = @outages(:supplier, 0, true) + @outages(:probe, 0, true)
  @downtime(:supplier_until_closed).filter(n => not known.has(n))
}

// Returns the number of each incident that was open when last listed, and admits any reported time.
pub fn Story.still_open(self) -> List<Int> {
  List.filled_by(@incidents.size, number => number).filter(number => {
    edits = @incidents[number]
    edits.last_where(change => change is :write(_)) is some(:write(posted))
      and posted.is_open
      and [Place.eu, :us].any(region => @elapsed().any(n => @admits(edits, :supplier, region, n)))
  })
}

pub data Labeled { start: Int, end: Int, admission: Admission }

pub fn Story.disputes(self) -> List<Labeled> {
  shown = @outages(:supplier, 0, true)
  once_shown = @outages(:supplier_ever, 0, true)
  var all = List<Labeled>()
  for n in @disputed() {
    var admission = Admission.never_admitted
    if shares_minute(once_shown, n) { admission = :edited_out }
    if shares_minute(shown, n) { admission = :posted_too_short }
    if all.last() is some(last) and last.end == n and last.admission == admission {
      all[all.size - 1].end += 1
    } else {
      all.push(Labeled { start: n, end: n + 1, admission })
    }
  }

  all
}

// A story seldom runs out of its allowance by chance, so this gives it two timely windows. One
// that's hidden is missed by the middle two readings, and the last may find it edited.
pub data Busy { story: Story, allowance: Allowance, windows: [Timely; 2] }
pub data Timely { window: Stretch, is_hidden: Bool, edited: Stretch? }

pub fn Busy.told(self) -> Story {
  var notices = copy @story.notices.first_items(1)
  for Timely { window, is_hidden, edited } in @windows {
    first = Notice { window, ticks_ahead: 120 }
    last = Notice { ..first, window: edited else window }
    notices.push([:write(first), if is_hidden { :delete } else { :leave }, :leave, :write(last)])
  }

  Story { ..@story, allowance: @allowance, notices }
}

// ## The same story, as the program gets it

pub fn Notice.entry(self) -> Maintenance {
  Maintenance {
    ..planned(0, 0, 0, [@window.place.listed]),
    start: tick(@window.start),
    end: tick(@window.end()),
    announced_at: tick(@window.start - @ticks_ahead),
  }
}

fn Story.listing_at(self, reading: Int) -> Listing {
  var entries = List<Incident>(), windows = List<Maintenance>()
  for number, edits in @incidents {
    Posted { stretch, is_open } = wording_at(edits, reading) else continue
    entries.push(Incident {
      ..incident(0, 0, [stretch.place.listed], "INC-{number}"),
      start: tick(stretch.start),
      end: if is_open { none } else { tick(stretch.end()) },
    })
  }

  for number, edits in @notices {
    notice = wording_at(edits, reading) else continue
    windows.push(Maintenance { ..notice.entry(), id: "MNT-{number}" })
  }

  listing(entries, windows)
}

pub fn Story.all_checks(self) -> List<Check> {
  var all = List<Check>()
  for region in [Place.eu, :us] {
    for Probed { run, outcome } in @probed() {
      for n in run.stretch.start..run.stretch.end() {
        if not run.has_check(region, n) { continue }
        at = tick(n) + if run.is_late { 1m - 1us } else { 0s }
        all.push(Check { at, region: region.listed, probe: run.probe.name, outcome, detail: none })
      }
    }

    scatter = @scatter else continue
    for probe in Prober.all {
      for n in -16..40 {
        outcome = scatter.outcome(region, probe, n)
        all.push(Check {
          at: tick(n),
          region: region.listed,
          probe: probe.name,
          outcome,
          detail: none,
        })
      }
    }
  }

  all
}

pub fn Story.case(self) -> Case { @case_with(@all_checks()) }

pub fn Story.case_with(self, checks: [Check]) -> Case {
  terms = Contract {
    ..Contract.parse(contract_json),
    down_when: @down_when,
    minimum_outage_minutes: @minimum,
    maintenance_notice_hours: 1,
    maintenance_allowance_minutes: @allowance,
    probes: ProbeTerms {
      interval_minutes: @interval,
      vote: @vote,
      minimum_failing: @minimum_failing,
      gap_minutes: @gap,
    },
  }

  var saved = history.History.new("Acme")
  for reading, at in @readings() { saved.record(@listing_at(reading), tick(at)) }

  february_case(saved, checks, terms, now: tick(@readings()[3]))
}
