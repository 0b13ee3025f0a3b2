import ./samples { checks, february_case, history_of, minute, minutes, notices, planned }

test "only failures in the span that nothing outweighs or excuses are cited, probe by probe" {
  lima = Check { ..checks(4, 5, :down)[0], probe: "lima\n", detail: none }
  saved = history_of([(99, notices([planned(6, 7, announced: -9000)]))])
  case = february_case(saved, [lima] + checks(0, 10, :down) + checks(3, 4, :up), now: minute(99))
  expect Evidence.of(case, assessment.assess(case).survey).lines(minutes(2, 8)) == [
    "Probe oslo in eu: 4 failed checks from 2027-02-01T00:02:10Z to 2027-02-01T00:07:10Z, starting with \"HTTP 503\"",
    "Probe lima\u{fffd} in eu: 1 failed check at 2027-02-01T00:04:10Z",
  ]
}
