import ./probes { Check }
import ./samples { checks, findings_of, minute, minutes }

fn standing_of(all: [Check], terms: ProbeTerms = ProbeTerms {}) -> Standing {
  Standing.of(findings_of(all), terms)
}

test "silence neither starts an outage, nor lengthens one, nor joins two" {
  gap = each(checks(4, 6, :silent), [])
  standing = standing_of(checks(6, 9, :down) + gap + checks(1, 4, :down) + checks(10, 11, :up))
  expect standing.down.spans == [minutes(1, 4), minutes(6, 9)]
  expect standing.silent(minutes(0, 12)).spans
    == [minutes(0, 1), minutes(4, 6), minutes(9, 10), minutes(11, 12)]
}

test "a passed check outweighs a failure in its minute, and a silent one doesn't" {
  standing = standing_of(checks(0, 6, :down) + checks(2, 3, :up) + checks(4, 5, :silent))
  expect standing.down.spans == [minutes(0, 2), minutes(3, 6)]
}

test "a check belongs to the minute that has begun, and a repeat isn't more evidence" {
  at = each(minute(3), minute(4) - 1us)
  check = Check { at, region: "eu", probe: "oslo", outcome: :down, detail: none }
  expect standing_of([check, check]).down.spans == [minutes(3, 4)]
  expect findings_of([check, check]).probes["oslo"].failures.size == 1
}

test "a verdict holds between minutes that agree, but not past them or across a disagreement" {
  failures = [0, 5, 11, 13, 15].flat_map(n => checks(n, n + 1, :down))
  passes = [13, 20, 24].flat_map(n => checks(n, n + 1, :up))
  standing =
    standing_of(passes + checks(2, 3, :silent) + failures, ProbeTerms { interval_minutes: 5 })
  expect standing.down.spans == [minutes(0, 6), minutes(11, 12), minutes(15, 16)]
  expect standing.passing.spans == [minutes(13, 14), minutes(20, 25)]
}

test "one probe's failure isn't joined to another's" {
  standing = standing_of(checks(0, 1, :down) + checks(3, 4, :down, probe: "lima"), ProbeTerms {
    interval_minutes: 5,
  })

  expect standing.down.spans == [minutes(0, 1), minutes(3, 4)]
}
