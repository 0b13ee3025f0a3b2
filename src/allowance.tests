import ./samples { minute, minutes }

test "the allowance is used in order of time, by the month's own part of each window" {
  booked = TimeSet.of([minutes(90, 120), minutes(-50, -40), minutes(-10, 10), minutes(30, 40)])
  (allowance, from) = each(
    (1m, minute(1)),
    (10m, minute(10)),
    (10m + 1us, minute(30) + 1us),
    (20m, minute(40)),
    (29m, minute(99)),
  )
  expect used_up(booked, minutes(0, 100), allowance).spans
    == [Span { start: from, end: minute(100) }]
  expect used_up(booked, minutes(0, 100), each(30m, 31m)).spans == []
}

test "an allowance of nothing is used up from the start, and any other needs maintenance" {
  expect used_up(TimeSet.empty(), minutes(0, 100), 0s).spans == [minutes(0, 100)]
  expect used_up(TimeSet.empty(), minutes(0, 100), 1m).spans == []
}
