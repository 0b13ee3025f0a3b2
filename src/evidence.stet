// Finds the failed checks that support a disputed stretch.
import ./probes { Check, Findings }
import ./spans { Span, TimeSet }
import ./wording { moment }

// The failures in one region that can be held against the supplier, earliest first.
pub type Evidence { failures: List<Check> }

// Leaves out a failure in a minute when another check passed, or when maintenance excuses it.
pub fn Evidence.of(found: Findings, excused: TimeSet) -> Evidence {
  unexcused = found.down().without(excused)
  failures = found.failures.keys().filter(check => unexcused.overlaps(minute_of(check)))
  Evidence { failures: failures.sorted_by(check => (check.at, check.probe[..])) }
}

fn minute_of(check: Check) -> Span {
  start = check.at.round_down(1m)
  Span { start, end: start + 1m }
}

// Returns a line for each probe that failed during the span's minutes.
pub fn Evidence.lines(self, span: Span) -> List<Text> {
  first = @failures.partition_point(check => minute_of(check).end <= span.start)
  after = @failures.partition_point(check => minute_of(check).start < span.end)
  @failures[first..after].group_by(check => check.probe).map((_, checks) => summary(checks))
}

fn summary(checks: [Check]) -> Text {
  first = checks[0]
  count = checks.size.with_noun("failed check", "failed checks")
  times = if checks.size == 1 {
    "at {moment(first.at)}"
  } else {
    "from {moment(first.at)} to {moment(checks[checks.size - 1].at)}"
  }

  detail = if first.detail is some(said) { ", starting with \"{said}\"" } else { "" }
  wording.safe("Probe {first.probe} in {first.region}: {count} {times}{detail}")
}
