import ./samples { checks, minute, minutes }

fn findings_of(all: [Check]) -> Findings {
  var findings = Findings.new()
  for check in all { findings.record(check) }
  findings
}

test "silence neither starts an outage, nor lengthens one, nor joins two" {
  gap = each(checks(4, 6, :silent), [])
  findings = findings_of(checks(6, 9, :down) + gap + checks(1, 4, :down) + checks(10, 11, :up))
  expect findings.down().spans == [minutes(1, 4), minutes(6, 9)]
  expect findings.silent(minutes(0, 12)).spans
    == [minutes(0, 1), minutes(4, 6), minutes(9, 10), minutes(11, 12)]
}

test "a passed check outweighs a failure in its minute, and a silent one doesn't" {
  findings = findings_of(checks(0, 6, :down) + checks(2, 3, :up) + checks(4, 5, :silent))
  expect findings.down().spans == [minutes(0, 2), minutes(3, 6)]
}

test "a check belongs to the minute that has begun, and a repeat isn't more evidence" {
  at = each(minute(3), minute(4) - 1us)
  check = Check { at, region: "eu", probe: "oslo", outcome: :down, detail: none }
  findings = findings_of([check, check])
  expect findings.down().spans == [minutes(3, 4)] and findings.failures.size == 1
}
