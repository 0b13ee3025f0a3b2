import random
import ./history { History }
import ./model { Notice, Place, Sighting, Stretch, tick }
import ./samples { history_of, listing, minutes, planned }

// What's excused in eu with 100 minutes' notice, after readings that each find these entries.
fn excused_after(readings: [(Int, List<Maintenance>)]) -> List<Span> {
  saved = history_of(readings.map(((at, entries)) => (at, listing(maintenance: entries))))
  excused(saved.maintenance.values(), "eu", 100m).spans
}

test "notice has to come at least the agreed time before the window opens" {
  expect excused_after([(900, [planned(500, 560, announced: 400)])]) == [minutes(500, 560)]
  expect excused_after([(900, [planned(500, 560, announced: 401)])]) == []
  expect excused_after([(900, [planned(500, 560, announced: 800)])]) == []
}

test "a window only excuses the regions that it names, and nothing if it ends before it starts" {
  expect excused_after([(0, [planned(500, 560, 0, ["us"])])]) == []
  expect excused_after([(0, [planned(500, 560, 0, [])])]) == []
  expect excused_after([(0, [planned(500, 560, 0, ["*"])])]) == [minutes(500, 560)]
  expect excused_after([(0, [planned(560, 500, 0)])]) == []
}

test "a backdated notice is caught by a reading that didn't find it" {
  backdated = planned(500, 560, announced: 0)
  expect excused_after([(450, []), (600, [backdated])]) == []
  expect excused_after([(400, []), (600, [backdated])]) == [minutes(500, 560)]
}

test "a window that's widened late keeps only what was announced in time" {
  first = planned(500, 560, announced: 0)
  wider = planned(490, 600, announced: 0)
  expect excused_after([(10, [first]), (450, [first]), (700, [wider])]) == [minutes(500, 560)]
  expect excused_after([(10, [first]), (20, [wider])]) == [minutes(490, 600)]

  elsewhere = planned(500, 560, 0, ["us"])
  expect excused_after([(450, [elsewhere]), (700, [planned(500, 560, 0, ["us", "eu"])])]) == []
}

test "a late change of title costs the supplier nothing" {
  first = planned(500, 560, announced: 0)
  retitled = Maintenance { ..planned(500, 560, announced: 499), title: "Starting now" }
  expect excused_after([(450, [first]), (510, [retitled])]) == [minutes(500, 560)]
}

test "a window that was moved excuses nothing, even if it's moved back afterward" {
  first = planned(500, 560, announced: 0)
  moved = planned(900, 960, announced: 0)
  expect excused_after([(10, [first]), (450, [moved])]) == [minutes(900, 960)]
  expect excused_after([(10, [first]), (450, [moved]), (700, [first])]) == []
}

test "a notice that comes back excuses what it did before, so far as it still announces that" {
  first = planned(500, 560, announced: 0)
  expect excused_after([(10, [first]), (450, []), (700, [first])]) == [minutes(500, 560)]
  expect excused_after([(10, [first]), (450, []), (700, [planned(520, 600, announced: 690)])])
    == [minutes(520, 560)]
  expect excused_after([(10, [first]), (450, []), (700, [planned(500, 560, 0, ["us"])])]) == []
  expect excused_after([(10, [first]), (20, []), (30, [planned(490, 600, announced: 0)])])
    == [minutes(490, 600)]
}

test "no later version excuses the time for which a notice was missing" {
  first = planned(500, 560, announced: 0)
  retitled = Maintenance { ..first, title: "Starting now" }
  away: List<(Int, List<Maintenance>)> = [(10, [first]), (510, []), (520, []), (525, [first])]
  expect excused_after(away + [(each(530, 20), [retitled])])
    == [minutes(500, 510), minutes(520, 560)]
  expect excused_after(away + [(530, []), (540, []), (545, [first])])
    == [minutes(500, 510), minutes(520, 530), minutes(540, 560)]
}

test "a late notice that's put back is still late, though our clock goes back" {
  backdated = planned(500, 560, announced: 0)
  expect excused_after([(450, []), (460, [backdated]), (100, []), (105, [backdated])]) == []
}

test "a window that has passed stays excused when its entry is removed or reused" {
  first = planned(500, 560, announced: 0)
  expect excused_after([(10, [first]), (700, [])]) == [minutes(500, 560)]
  expect excused_after([(10, [first]), (700, [planned(900, 960, announced: 600)])])
    == [minutes(500, 560), minutes(900, 960)]
}

test "a window that we saw listed after it had passed stays excused, though our clock goes back" {
  first = planned(500, 560, announced: 0)
  reused = planned(1900, 1960, announced: 0)
  both = [minutes(500, 560), minutes(1900, 1960)]
  expect excused_after([(900, [first]), (899, [reused])]) == both
  expect excused_after([(900, [first]), (100, [first]), (905, [reused])]) == both
  expect excused_after([(900, [first]), (100, [reused]), (105, [])]) == [minutes(500, 560)]
  expect excused_after([(900, [first]), (100, [reused]), (510, []), (520, []), (530, [reused])])
    == both
}

test "a backdated notice is still caught if our clock goes back a minute" {
  expect excused_after([(900, []), (899, [planned(500, 560, announced: 0)])]) == []
}

// What our clock says at each sync, in any order. Notice of the window below is due by minute 400.
type Clocks = List<Reading> where it.size <= 3
type Reading = Int where 390 <= it <= 410

test "a notice's date is doubted just when the syncs on both sides of it are past the deadline" (
  before: Clocks,
  after: Clocks,
  is_edit: Bool,
) {
  listed: List<Maintenance> = [planned(500, 560, announced: 0)]
  earlier: List<Maintenance> = if is_edit { [planned(500, 560, 0, ["us"])] } else { [] }
  readings: List<(Int, List<Maintenance>)> =
    before.map(at => (at, earlier)) + after.map(at => (at, listed))
  found_at = after.first() else return
  is_late = before.last() is some(missed_at) and missed_at > 400 and found_at > 400
  expect excused_after(readings) == if is_late { [] } else { [minutes(500, 560)] }
}

// ## A notice that's taken down and put back

// Minutes are drawn in hundreds, so that syncs, deadlines and windows often meet.
type Hundreds = Int where 0 <= it <= 8

data Wording { start: Hundreds, length: Int where 1 <= it <= 4, dated: Hundreds, is_eu: Bool }
data Sync { at: Hundreds, finds: Wording? }

// Among other syncs, one finds the notice, the next few miss it, and then one finds it again.
data Absence {
  earlier: List<Sync> where it.size <= 3,
  notice: Wording,
  seen_at: Hundreds,
  missed_at: List<Hundreds> where 1 <= it.size <= 3,
  back_at: Hundreds,
  later: List<Sync> where it.size <= 3,
}

fn Absence.syncs(self, meanwhile: Wording?, edited: Wording? = none) -> List<Sync> {
  @earlier
    + [Sync { at: @seen_at, finds: @notice }]
    + @missed_at.map(at => Sync { at, finds: meanwhile })
    + [Sync { at: @back_at, finds: edited else @notice }]
    + @later
}

fn saved_through(syncs: [Sync]) -> List<Versions<Maintenance>> {
  saved = history_of(syncs.map(sync => {
    var entries = List<Maintenance>()
    if sync.finds is some(Wording { start, length, dated, is_eu }) {
      region: Text = if is_eu { "eu" } else { "us" }
      entries.push(planned(100 * start, 100 * (start + length), 100 * dated, [region]))
    }

    (100 * sync.at, listing(maintenance: entries))
  }))

  saved.maintenance.values()
}

fn excused_through(syncs: [Sync]) -> TimeSet { excused(saved_through(syncs), "eu", 100m) }

fn booked_through(syncs: [Sync]) -> TimeSet { booked(saved_through(syncs), "eu", 100m) }

fn with_forward_clock(syncs: [Sync]) -> List<Sync> {
  times = syncs.map(sync => sync.at).sorted()
  List.filled_by(syncs.size, n => Sync { ..syncs[n], at: times[n] })
}

test "a notice that's put back unchanged loses just the time between its misses" (
  absence: Absence,
) {
  left_up = with_forward_clock(absence.syncs(absence.notice))
  taken_down = with_forward_clock(absence.syncs(none))
  first = taken_down[absence.earlier.size + 1].at
  last = taken_down[absence.earlier.size + absence.missed_at.size].at
  missing = TimeSet.of(if first < last { [minutes(100 * first, 100 * last)] } else { List() })
  expect excused_through(taken_down) == excused_through(left_up).without(missing)
}

test "whatever our clock does, that never excuses more than leaving it up" (absence: Absence) {
  left_up = excused_through(absence.syncs(absence.notice))
  expect excused_through(absence.syncs(none)).without(left_up).spans == []
}

// So the allowance runs out at the same instant, and no other window gains from the absence.
test "it uses as much of the allowance as if it had been left up" (absence: Absence) {
  left_up = with_forward_clock(absence.syncs(absence.notice))
  expect booked_through(with_forward_clock(absence.syncs(none))) == booked_through(left_up)
}

fn Wording.overlaps(self, other: Wording) -> Bool {
  @start < other.start + other.length and other.start < @start + @length
}

fn expect_no_gain(hidden: [Sync], left_up: [Sync]) {
  expect booked_through(hidden) == booked_through(left_up)
  expect excused_through(hidden).without(excused_through(left_up)).spans == []
}

test "hiding a notice before an edit that overlaps it saves no allowance, and excuses no more" (
  absence: Absence,
  edited: Wording,
) {
  if not edited.overlaps(absence.notice) { return }
  expect_no_gain(
    with_forward_clock(absence.syncs(none, edited)),
    with_forward_clock(absence.syncs(absence.notice, edited)),
  )
}

// ## Stale copies

// Puts one of the pair in place of each wording, so that a change often undoes the one before.
fn flipping(syncs: [Sync], pair: [Wording; 2]) -> List<Sync> {
  syncs.map(sync => Sync { ..sync, finds: sync.finds.map(wording => pair[wording.start % 2]) })
}

test "nor does hiding a notice that has stale copies" (
  absence: Absence,
  edited: Wording,
  pair: [Wording; 2],
) {
  if not pair[edited.start % 2].overlaps(pair[absence.notice.start % 2]) { return }
  expect_no_gain(
    with_forward_clock(flipping(absence.syncs(none, edited), pair)),
    with_forward_clock(flipping(absence.syncs(absence.notice, edited), pair)),
  )
}

// Generated values lean toward small ones, and then few syncs fall inside a window. So these are
// drawn evenly. Three syncs are around the deadlines for notice, and the rest are among the
// windows.
fn back_and_forth(seed: u32) -> List<Sighting> {
  var rng = random.new(seed)
  places = [Place.eu, :eu, :everywhere, :us]
  wordings = List.filled_by(3, _ => Notice {
    window: Stretch { place: places[rng.below(4)], start: rng.below(30), ticks: 1 + rng.below(28) },
    ticks_ahead: 120,
  })

  times = List.filled_by(10, n => if n < 3 { rng.below(50) - 150 } else { rng.below(60) - 10 })
  times.sorted().map(at => {
    Sighting { at, finds: if rng.below(4) == 0 { none } else { wordings[rng.below(5) % 3] } }
  })
}

test "a notice that goes back and forth agrees with the model" (seed: u32) {
  sightings = back_and_forth(seed)
  var saved = History.new("Acme")
  for Sighting { at, finds } in sightings {
    notices: List<Maintenance> = if finds is some(found) { [found.entry()] } else { [] }
    saved.record(listing([], notices), tick(at))
  }

  excused_time = excused(saved.maintenance.values(), "eu", 1h)
  booked_time = booked(saved.maintenance.values(), "eu", 1h)
  for n in 0..60 {
    believed = model.believed(sightings, :eu, n)
    span = Span { start: tick(n), end: tick(n + 1) }
    expect excused_time.overlaps(span) == model.excuses(believed, :eu, n)
    expect booked_time.overlaps(span) == model.books(believed, :eu, n)
  }
}

test "each copy is stale if it flips back and forth, so neither window is lost" {
  first = planned(500, 560, announced: 0)
  moved = planned(600, 660, announced: 0)
  flips: List<(Int, List<Maintenance>)> = [
    (10, [first]),
    (20, [moved]),
    (30, [first]),
    (450, [first]),
    (460, [moved]),
  ]
  expect excused_after(flips + [(470, [first])]) == [minutes(500, 560)]
  expect excused_after(flips + [(470, [first]), (480, [moved])]) == [minutes(600, 660)]
}

test "a stale copy gains the supplier nothing, though our clock goes back" {
  short = planned(500, 530, announced: 0)
  long = planned(500, 560, announced: 0)

  // The longer window was late, and undoing a stale copy doesn't announce it again.
  expect excused_after([
    (10, [short]),
    (450, [short]),
    (460, [long]),
    (100, [short]),
    (105, [long]),
  ]) == [minutes(500, 530)]

  // A fast clock only saw the stale copy's part as past, so the rest can still be called off.
  expect excused_after([(10, [short]), (20, [long]), (900, [short]), (100, [long]), (105, [])])
    == [minutes(500, 530)]
}

test "hiding a stale copy excuses no more than leaving it up, though our clock goes back" {
  short = planned(500, 530, announced: 0)
  long = planned(500, 560, announced: 0)
  stale_from: List<(Int, List<Maintenance>)> = [(10, [short]), (20, [long]), (100, [short])]
  meanwhile: List<Maintenance> = each([short], [])
  expect excused_after(
    stale_from + [(900, meanwhile), (200, meanwhile), (950, [short]), (960, [long])]
  ) == [minutes(500, 530)]
}
