import ./samples { history_of, listing, minutes, planned }

// What's excused in eu with 100 minutes' notice, after readings that each find these entries.
fn excused_after(readings: [(Int, List<Maintenance>)]) -> List<Span> {
  saved = history_of(readings.map(((at, entries)) => (at, listing(maintenance: entries))))
  excused(saved.maintenance.values(), "eu", 100m).spans
}

test "notice has to come at least the agreed time before the window opens" {
  expect excused_after([(900, [planned(500, 560, announced: 400)])]) == [minutes(500, 560)]
  expect excused_after([(900, [planned(500, 560, announced: 401)])]) == []
  expect excused_after([(900, [planned(500, 560, announced: 800)])]) == []
}

test "a window only excuses the regions that it names, and nothing if it ends before it starts" {
  expect excused_after([(0, [planned(500, 560, 0, ["us"])])]) == []
  expect excused_after([(0, [planned(500, 560, 0, [])])]) == []
  expect excused_after([(0, [planned(500, 560, 0, ["*"])])]) == [minutes(500, 560)]
  expect excused_after([(0, [planned(560, 500, 0)])]) == []
}

test "a backdated notice is caught by a reading that didn't find it" {
  backdated = planned(500, 560, announced: 0)
  expect excused_after([(450, []), (600, [backdated])]) == []
  expect excused_after([(400, []), (600, [backdated])]) == [minutes(500, 560)]
}

test "a window that's widened late keeps only what was announced in time" {
  first = planned(500, 560, announced: 0)
  wider = planned(490, 600, announced: 0)
  expect excused_after([(10, [first]), (450, [first]), (700, [wider])]) == [minutes(500, 560)]
  expect excused_after([(10, [first]), (20, [wider])]) == [minutes(490, 600)]

  elsewhere = planned(500, 560, 0, ["us"])
  expect excused_after([(450, [elsewhere]), (700, [planned(500, 560, 0, ["us", "eu"])])]) == []
}

test "a late change of title costs the supplier nothing" {
  first = planned(500, 560, announced: 0)
  retitled = Maintenance { ..planned(500, 560, announced: 499), title: "Starting now" }
  expect excused_after([(450, [first]), (510, [retitled])]) == [minutes(500, 560)]
}

test "a window that was moved or removed excuses nothing, even if it's put back afterward" {
  first = planned(500, 560, announced: 0)
  expect excused_after([(10, [first]), (450, []), (700, [first])]) == []

  moved = planned(900, 960, announced: 0)
  expect excused_after([(10, [first]), (450, [moved])]) == [minutes(900, 960)]
  expect excused_after([(10, [first]), (450, [moved]), (700, [first])]) == []
}

test "a window that has passed stays excused when its entry is removed or reused" {
  first = planned(500, 560, announced: 0)
  expect excused_after([(10, [first]), (700, [])]) == [minutes(500, 560)]
  expect excused_after([(10, [first]), (700, [planned(900, 960, announced: 600)])])
    == [minutes(500, 560), minutes(900, 960)]
}

test "a window that we saw listed after it had passed stays excused, though our clock goes back" {
  first = planned(500, 560, announced: 0)
  reused = planned(1900, 1960, announced: 0)
  both = [minutes(500, 560), minutes(1900, 1960)]
  expect excused_after([(900, [first]), (899, [reused])]) == both
  expect excused_after([(900, [first]), (100, [first]), (905, [reused])]) == both
  expect excused_after([(900, [first]), (100, [reused]), (105, [])]) == [minutes(500, 560)]
}

test "a backdated notice is still caught if our clock goes back a minute" {
  expect excused_after([(900, []), (899, [planned(500, 560, announced: 0)])]) == []
}

// What our clock says at each sync, in any order. Notice of the window below is due by minute 400.
type Clocks = List<Reading> where it.size <= 3
type Reading = Int where 390 <= it <= 410

test "a notice's date is doubted just when the syncs on both sides of it are past the deadline" (
  before: Clocks,
  after: Clocks,
  is_edit: Bool,
) {
  listed: List<Maintenance> = [planned(500, 560, announced: 0)]
  earlier: List<Maintenance> = if is_edit { [planned(500, 560, 0, ["us"])] } else { [] }
  readings: List<(Int, List<Maintenance>)> =
    before.map(at => (at, earlier)) + after.map(at => (at, listed))
  found_at = after.first() else return
  is_late = before.last() is some(missed_at) and missed_at > 400 and found_at > 400
  expect excused_after(readings) == if is_late { [] } else { [minutes(500, 560)] }
}
