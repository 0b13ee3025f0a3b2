import ./samples { minute, minutes }

// A span on a small grid of minutes, so that generated ones often touch and overlap.
data Slot { start: Int where 0 <= it < 20, minutes: Int where 1 <= it <= 6 }

fn set_of(slots: [Slot]) -> TimeSet {
  TimeSet.of(slots.map(slot => minutes(slot.start, slot.start + slot.minutes)))
}

fn minutes_in(slots: [Slot]) -> Set<Int> {
  var found = Set<Int>()
  for slot in slots {
    for n in slot.start..slot.start + slot.minutes { found.add(n) }
  }

  found
}

test "spans that overlap, repeat or touch become one" {
  set = TimeSet.of([minutes(8, 9), minutes(0, 5), minutes(1, 2), minutes(0, 5), minutes(5, 7)])
  expect set.spans == [minutes(0, 7), minutes(8, 9)]
  expect set.length() == 8m
}

test "lengths agree with counting each minute once" (a: List<Slot>, b: List<Slot>) {
  expect set_of(a).length() == 1m * minutes_in(a).size
  expect set_of(a).union(set_of(b)).length() == 1m * minutes_in(a).union(minutes_in(b)).size
  expect set_of(a).without(set_of(b)).length() == 1m * minutes_in(a).difference(minutes_in(b)).size
  expect set_of(a).intersection(set_of(b)).length()
    == 1m * minutes_in(a).intersection(minutes_in(b)).size
}
