import random
import ./history { History }
import ./model { Notice, Place, Sighting, Stretch, tick }
import ./samples { listing, minute, minutes, notices, planned }

// What each sync found of one notice, in the order in which they ran.
type Sightings = List<Sighting<Maintenance>>

fn found(at: Int, notice: Maintenance) -> Sighting<Maintenance> {
  Sighting { at: minute(at), finds: notice }
}

fn missed(at: Int) -> Sighting<Maintenance> { Sighting { at: minute(at), finds: none } }

fn saved_after(sightings: Sightings) -> List<Versions<Maintenance>> {
  var saved = History.new("Acme")
  for Sighting { at, finds } in sightings {
    saved.record(finds.map(notice => notices([notice])) else listing(), at)
  }

  saved.maintenance.values()
}

// What would be excused in eu, with 100 minutes' notice and no allowance.
fn excusable_after(sightings: Sightings) -> List<Span> {
  excusable(saved_after(sightings), "eu", 100m).spans
}

// What uses the allowance, on the same terms.
fn booked_after(sightings: Sightings) -> List<Span> {
  booked(saved_after(sightings), "eu", 100m).spans
}

test "notice has to come at least the agreed time before the window opens" {
  expect excusable_after([found(900, planned(500, 560, announced: 400))]) == [minutes(500, 560)]
  expect excusable_after([found(900, planned(500, 560, announced: 401))]) == []
  expect excusable_after([found(900, planned(500, 560, announced: 800))]) == []
}

test "a window only excuses the regions that it names, and nothing if it ends before it starts" {
  expect excusable_after([found(0, planned(500, 560, 0, ["us"]))]) == []
  expect excusable_after([found(0, planned(500, 560, 0, []))]) == []
  expect excusable_after([found(0, planned(500, 560, 0, ["*"]))]) == [minutes(500, 560)]
  expect excusable_after([found(0, planned(560, 500, 0))]) == []
}

test "a backdated notice is caught by a reading that didn't find it" {
  backdated = planned(500, 560, announced: 0)
  expect excusable_after([missed(450), found(600, backdated)]) == []
  expect excusable_after([missed(400), found(600, backdated)]) == [minutes(500, 560)]
}

test "a window that's widened late keeps only what was announced in time" {
  first = planned(500, 560, announced: 0)
  wider = planned(490, 600, announced: 0)
  expect excusable_after([found(10, first), found(450, first), found(700, wider)])
    == [minutes(500, 560)]
  expect excusable_after([found(10, first), found(20, wider)]) == [minutes(490, 600)]

  elsewhere = planned(500, 560, 0, ["us"])
  expect excusable_after([found(450, elsewhere), found(700, planned(500, 560, 0, ["us", "eu"]))])
    == []
}

test "a late change of title costs the supplier nothing" {
  first = planned(500, 560, announced: 0)
  retitled = Maintenance { ..planned(500, 560, announced: 499), title: "Starting now" }
  expect excusable_after([found(450, first), found(510, retitled)]) == [minutes(500, 560)]
}

test "a window that was moved excuses nothing, even if it's moved back afterward" {
  first = planned(500, 560, announced: 0)
  moved = planned(900, 960, announced: 0)
  expect excusable_after([found(10, first), found(450, moved)]) == [minutes(900, 960)]
  expect excusable_after([found(10, first), found(450, moved), found(700, first)]) == []
}

test "a notice that comes back excuses what it did before, so far as it still announces that" {
  first = planned(500, 560, announced: 0)
  expect excusable_after([found(10, first), missed(450), found(700, first)]) == [minutes(500, 560)]
  expect excusable_after([
    found(10, first),
    missed(450),
    found(700, planned(520, 600, announced: 690)),
  ]) == [minutes(520, 560)]
  expect excusable_after([found(10, first), missed(450), found(700, planned(500, 560, 0, ["us"]))])
    == []
  expect excusable_after([found(10, first), missed(20), found(30, planned(490, 600, announced: 0))])
    == [minutes(490, 600)]
}

test "no later version excuses the time for which a notice was missing" {
  first = planned(500, 560, announced: 0)
  retitled = Maintenance { ..first, title: "Starting now" }
  away: Sightings = [found(10, first), missed(510), missed(520), found(525, first)]
  expect excusable_after(away + [found(each(530, 20), retitled)])
    == [minutes(500, 510), minutes(520, 560)]
  expect excusable_after(away + [missed(530), missed(540), found(545, first)])
    == [minutes(500, 510), minutes(520, 530), minutes(540, 560)]
}

test "a late notice that's put back is still late, though our clock goes back" {
  backdated = planned(500, 560, announced: 0)
  expect excusable_after([missed(450), found(460, backdated), missed(100), found(105, backdated)])
    == []
}

test "a window that has passed stays excused when its entry is removed or reused" {
  first = planned(500, 560, announced: 0)
  expect excusable_after([found(10, first), missed(700)]) == [minutes(500, 560)]
  expect excusable_after([found(10, first), found(700, planned(900, 960, announced: 600))])
    == [minutes(500, 560), minutes(900, 960)]
}

test "a window that we saw listed after it had passed stays excused, though our clock goes back" {
  first = planned(500, 560, announced: 0)
  reused = planned(1900, 1960, announced: 0)
  both = [minutes(500, 560), minutes(1900, 1960)]
  expect excusable_after([found(900, first), found(899, reused)]) == both
  expect excusable_after([found(900, first), found(100, first), found(905, reused)]) == both
  expect excusable_after([found(900, first), found(100, reused), missed(105)])
    == [minutes(500, 560)]
  expect excusable_after([
    found(900, first),
    found(100, reused),
    missed(510),
    missed(520),
    found(530, reused),
  ]) == both
}

test "a backdated notice is still caught if our clock goes back a minute" {
  expect excusable_after([missed(900), found(899, planned(500, 560, announced: 0))]) == []
}

// What our clock says at each sync, in any order. Notice of the window below is due by minute 400.
type Clocks = List<Reading> where it.size <= 3
type Reading = Int where 390 <= it <= 410

test "a notice's date is doubted just when the syncs on both sides of it are past the deadline" (
  before: Clocks,
  after: Clocks,
  is_edit: Bool,
) {
  earlier: Maintenance? = if is_edit { planned(500, 560, 0, ["us"]) } else { none }
  sightings = before.map(at => Sighting { at: minute(at), finds: earlier })
    + after.map(at => found(at, planned(500, 560, announced: 0)))
  found_at = after.first() else return
  is_late = before.last() is some(missed_at) and missed_at > 400 and found_at > 400
  expect excusable_after(sightings) == if is_late { [] } else { [minutes(500, 560)] }
}

// ## A notice that's taken down and put back

// Minutes are drawn in hundreds, so that syncs, deadlines and windows often meet.
type Hundreds = Int where 0 <= it <= 8

data Wording { start: Hundreds, length: Int where 1 <= it <= 4, dated: Hundreds, is_eu: Bool }

fn Wording.entry(self) -> Maintenance {
  region: Text = if @is_eu { "eu" } else { "us" }
  planned(100 * @start, 100 * (@start + @length), 100 * @dated, [region])
}

// Among other syncs, one finds the notice, the next few miss it, and then one finds it again.
data Absence {
  earlier: List<Wording?> where it.size <= 3,
  notice: Wording,
  misses: Int where 1 <= it <= 3,
  later: List<Wording?> where it.size <= 3,
  clock: [Hundreds; 11],  // the time of each sync, which may be before that of the last
}

// The notice comes back as `returned`.
fn Absence.taken_down(self, returned: Wording) -> Sightings { @sightings(none, returned) }

// The same syncs, but those that would have missed the notice find it as it was.
fn Absence.left_up(self, returned: Wording) -> Sightings { @sightings(@notice, returned) }

fn Absence.sightings(self, meanwhile: Wording?, returned: Wording) -> Sightings {
  wordings =
    @earlier + [some(@notice)] + List.filled(@misses, meanwhile) + [some(returned)] + @later
  List.filled_by(wordings.size, n => Sighting {
    at: minute(100 * @clock[n]),
    finds: wordings[n].map(wording => wording.entry()),
  })
}

fn with_forward_clock(sightings: Sightings) -> Sightings {
  times = sightings.map(sighting => sighting.at).sorted()
  List.filled_by(sightings.size, n => Sighting { ..sightings[n], at: times[n] })
}

fn without(spans: [Span], others: [Span]) -> List<Span> {
  TimeSet.of(spans).without(TimeSet.of(others)).spans
}

test "a notice that's put back unchanged loses just the time between its misses" (
  absence: Absence,
) {
  left_up = with_forward_clock(absence.left_up(absence.notice))
  taken_down = with_forward_clock(absence.taken_down(absence.notice))
  first = taken_down[absence.earlier.size + 1].at
  last = taken_down[absence.earlier.size + absence.misses].at
  missing: List<Span> = if Span.between(first, last) is some(span) { [span] } else { [] }
  expect excusable_after(taken_down) == without(excusable_after(left_up), missing)
}

test "whatever our clock does, a notice that's put back excuses no more than one that's left up" (
  absence: Absence,
) {
  left_up = excusable_after(absence.left_up(absence.notice))
  expect without(excusable_after(absence.taken_down(absence.notice)), left_up) == []
}

// So the allowance runs out at the same instant, and no other window gains from the absence.
test "a notice that's put back unchanged uses as much allowance as one that's left up" (
  absence: Absence,
) {
  expect booked_after(with_forward_clock(absence.taken_down(absence.notice)))
    == booked_after(with_forward_clock(absence.left_up(absence.notice)))
}

fn Wording.overlaps(self, other: Wording) -> Bool {
  @start < other.start + other.length and other.start < @start + @length
}

fn expect_no_gain_from_hiding(absence: Absence, returned: Wording) {
  hidden = with_forward_clock(absence.taken_down(returned))
  left_up = with_forward_clock(absence.left_up(returned))
  expect booked_after(hidden) == booked_after(left_up)
  expect without(excusable_after(hidden), excusable_after(left_up)) == []
}

test "hiding a notice before an edit that overlaps it saves no allowance, and excuses no more" (
  absence: Absence,
  edited: Wording,
) {
  if edited.overlaps(absence.notice) { expect_no_gain_from_hiding(absence, edited) }
}

// ## Stale copies

fn Wording.one_of(self, pair: [Wording; 2]) -> Wording { pair[@start % 2] }

// Puts one of the pair in place of each wording, so that a change often undoes the one before.
fn Absence.flipping(self, pair: [Wording; 2]) -> Absence {
  Absence {
    ..self,
    earlier: @earlier.map(wording => wording?.one_of(pair)),
    notice: @notice.one_of(pair),
    later: @later.map(wording => wording?.one_of(pair)),
  }
}

test "hiding a notice that has stale copies saves no allowance, and excuses no more" (
  absence: Absence,
  edited: Wording,
  pair: [Wording; 2],
) {
  flipping = absence.flipping(pair)
  returned = edited.one_of(pair)
  if returned.overlaps(flipping.notice) { expect_no_gain_from_hiding(flipping, returned) }
}

// Generated values lean toward small ones, and then few syncs fall inside a window. So these are
// drawn evenly. Three syncs are around the deadlines for notice, and the rest are among the
// windows.
fn back_and_forth(seed: u32) -> List<Sighting<Notice>> {
  var rng = random.new(seed)
  places = [Place.eu, :eu, :everywhere, :us]
  wordings = List.filled_by(3, _ => Notice {
    window: Stretch { place: places[rng.below(4)], start: rng.below(30), ticks: 1 + rng.below(28) },
    ticks_ahead: 120,
  })

  times = List.filled_by(10, n => if n < 3 { rng.below(50) - 150 } else { rng.below(60) - 10 })
  times.sorted().map(at => {
    Sighting {
      at: tick(at),
      finds: if rng.below(4) == 0 { none } else { wordings[rng.below(5) % 3] },
    }
  })
}

test "a notice that goes back and forth agrees with the model" (seed: u32) {
  sightings = back_and_forth(seed)
  saved = saved_after(sightings.map(one => Sighting {
    at: one.at,
    finds: one.finds.map(notice => notice.entry()),
  }))

  excusable_time = excusable(saved, "eu", 1h)
  booked_time = booked(saved, "eu", 1h)
  for n in 0..60 {
    believed = model.believed(sightings, :eu, n)
    span = Span { start: tick(n), end: tick(n + 1) }
    expect excusable_time.overlaps(span) == model.can_excuse(believed, :eu, n)
    expect booked_time.overlaps(span) == model.books(believed, :eu, n)
  }
}

test "each copy is stale if a notice flips back and forth, so neither window is lost" {
  first = planned(500, 560, announced: 0)
  moved = planned(600, 660, announced: 0)
  flips: Sightings = [
    found(10, first),
    found(20, moved),
    found(30, first),
    found(450, first),
    found(460, moved),
  ]
  expect excusable_after(flips + [found(470, first)]) == [minutes(500, 560)]
  expect excusable_after(flips + [found(470, first), found(480, moved)]) == [minutes(600, 660)]
}

test "a stale copy gains the supplier nothing, though our clock goes back" {
  short = planned(500, 530, announced: 0)
  long = planned(500, 560, announced: 0)

  // The longer window was late, and undoing a stale copy doesn't announce it again.
  expect excusable_after([
    found(10, short),
    found(450, short),
    found(460, long),
    found(100, short),
    found(105, long),
  ]) == [minutes(500, 530)]

  // A fast clock only saw the stale copy's part as past, so the rest can still be called off.
  expect excusable_after([
    found(10, short),
    found(20, long),
    found(900, short),
    found(100, long),
    missed(105),
  ]) == [minutes(500, 530)]
}

test "hiding a stale copy excuses no more than leaving it up, though our clock goes back" {
  short = planned(500, 530, announced: 0)
  long = planned(500, 560, announced: 0)
  stale_from: Sightings = [found(10, short), found(20, long), found(100, short)]
  finds = each(some(short), none)
  meanwhile = [900, 200].map(at => Sighting { at: minute(at), finds })
  expect excusable_after(stale_from + meanwhile + [found(950, short), found(960, long)])
    == [minutes(500, 530)]
}
