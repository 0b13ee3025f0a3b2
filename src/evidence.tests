import time
import ./assessment { Period }
import ./contract { Contract }
import ./probes { Findings }
import ./samples { checks, contract_json, history_of, listing, minute, minutes, planned }

test "only failures in the span that nothing outweighs or excuses are cited, probe by probe" {
  lima = Check { ..checks(4, 5, :down)[0], probe: "lima\n", detail: none }
  var found = Findings.new()
  for check in [lima] + checks(0, 10, :down) + checks(3, 4, :up) { found.record(check) }

  terms = Contract.parse(contract_json)
  case = Case {
    terms,
    period: Period.of(time.YearMonth { year: 2027, month: 2 }, terms, minute(99))
      else panic("it has begun"),
    saved: history_of([(99, listing(maintenance: [planned(6, 7, announced: -9000)]))]),
    findings: Map.of_pairs([("eu", found), ("us", Findings.new())]),
  }

  expect Evidence.of(case, assessment.assess(case).standings).lines(minutes(2, 8)) == [
    "Probe oslo in eu: 4 failed checks from 2027-02-01T00:02:10Z to 2027-02-01T00:07:10Z, starting with \"HTTP 503\"",
    "Probe lima\u{fffd} in eu: 1 failed check at 2027-02-01T00:04:10Z",
  ]
}
