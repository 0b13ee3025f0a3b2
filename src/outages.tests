import ./samples { minute, minutes }

test "a stretch of exactly the minimum lasts, and one just under it doesn't" {
  set = TimeSet.of([minutes(0, 5), Span { start: minute(10), end: minute(15) - 1us }])
  expect lasting(set, TimeSet.empty(), 5m, max_gap: 0s).spans == [minutes(0, 5)]
}

test "a gap of exactly the limit joins an outage, and adds nothing to its length" {
  down = TimeSet.of([minutes(0, 3), minutes(5, 7), minutes(10, 12), minutes(13, 15)])
  expect lasting(down, TimeSet.empty(), 5m, max_gap: 2m).spans == [minutes(0, 3), minutes(5, 7)]
}

test "one up minute ends an outage, wherever it is in the gap" {
  up = each(3..6)
  down = TimeSet.of([minutes(0, 3), minutes(6, 9)])
  expect lasting(down, TimeSet.of([minutes(up, up + 1)]), 5m, max_gap: 60m).spans == []
}
