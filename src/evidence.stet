// Finds the failed checks that support a disputed stretch.
import ./assessment { Case }
import ./probes { Check }
import ./spans { Span, TimeSet }
import ./wording { moment }

// The failed checks of every covered region, in the contract's order.
pub type Evidence { regions: List<Failures> }

// One region's failed checks, earliest first, and the time in which they count against the
// supplier.
type Failures { checks: List<Check>, unexcused: TimeSet }
  claim every later in 0..@checks.size {
    every earlier in 0..later { @checks[earlier].at <= @checks[later].at }
  }

// A check is cited exactly when it supports the stretch.
pub proof fn cites_what_supports(case: Case, stretch: Span, check: Check) {
  require every region in case.terms.regions { case.findings.has(region) }

  claim Evidence.of(case).cited(stretch).has(check)
    == any region in case.terms.regions { supports(case, region, check, stretch) }
}

// No stretch is disputed without a check to show for it.
pub proof fn every_dispute_has_evidence(case: Case, stretch: Span, instant: Moment) {
  require every region in case.terms.regions { case.findings.has(region) }
  require stretch.has(instant) and assessment.assess(case).disputed.has(instant)

  claim not Evidence.of(case).cited(stretch).is_empty()

  prove every region in case.terms.regions {
    every check in case.findings[region].failures {
      if supports(case, region, check, stretch) { Evidence.of(case).cited(stretch).has(check) }
    }
  }

  prove any region in case.terms.regions {
    any check in case.findings[region].failures { supports(case, region, check, stretch) }
  }
}

// The check failed in a minute when none passed, and in some of that minute the region was in the
// stretch with no excuse.
spec fn supports(case: Case, region: Str, check: Check, stretch: Span) -> Bool {
  case.findings.get(region) is some(found) and found.failures.has(check) and any instant: Moment {
    stretch.has(instant)
      and instant.round_down(1m) == check.at.round_down(1m)
      and found.shows_down(instant)
      and not case.is_excused(region, instant)
  }
}

pub fn Evidence.of(case: Case) -> Evidence {
  require every region in case.terms.regions { case.findings.has(region) }

  claim every stretch: Span {
    every check: Check {
      result.cites(check, stretch)
        == any region in case.terms.regions { supports(case, region, check, stretch) }
    }
  }

  Evidence { regions: case.terms.regions.map(region => Failures.of(case, region)) }
}

fn Failures.of(case: Case, region: Str) -> Failures {
  require case.findings.has(region)

  claim every stretch: Span {
    every check: Check {
      result.cites(check, stretch) == supports(case, region, check, stretch)
    }
  }

  found = case.findings[region]
  Failures {
    checks: found.failures.keys().sorted_by(check => (check.at, check.probe[..])),
    unexcused: found.down().without(case.excused(region)),
  }
}

spec fn Evidence.cites(self, check: Check, stretch: Span) -> Bool {
  any region in @regions { region.cites(check, stretch) }
}

spec fn Failures.cites(self, check: Check, stretch: Span) -> Bool {
  @checks.has(check) and any instant: Moment {
    stretch.has(instant)
      and instant.round_down(1m) == check.at.round_down(1m)
      and @unexcused.has(instant)
  }
}

fn Evidence.cited(self, stretch: Span) -> List<Check> {
  claim every check: Check { result.has(check) == @cites(check, stretch) }

  @regions.flat_map(region => region.cited(stretch))
}

fn Failures.cited(self, stretch: Span) -> List<Check> {
  claim every check: Check { result.has(check) == @cites(check, stretch) }

  first = @checks.partition_point(check => minute_of(check).end <= stretch.start)
  after = @checks.partition_point(check => minute_of(check).start < stretch.end)
  @checks[first..after].filter(check => is_unexcused(@unexcused, check, stretch))
}

fn is_unexcused(unexcused: TimeSet, check: Check, stretch: Span) -> Bool {
  claim result == any instant: Moment {
    stretch.has(instant)
      and instant.round_down(1m) == check.at.round_down(1m)
      and unexcused.has(instant)
  }

  minute = minute_of(check)
  both =
    Span.between(max(minute.start, stretch.start), min(minute.end, stretch.end)) else return false
  unexcused.overlaps(both)
}

fn minute_of(check: Check) -> Span {
  claim every instant: Moment {
    result.has(instant) == (instant.round_down(1m) == check.at.round_down(1m))
  }

  start = check.at.round_down(1m)
  Span { start, end: start + 1m }
}

// Returns a line for each probe and region that failed during the stretch.
pub fn Evidence.lines(self, stretch: Span) -> List<Text> {
  @cited(stretch).group_by(check => (check.region, check.probe)).map((_, checks) => summary(checks))
}

fn summary(checks: [Check]) -> Text {
  first = checks[0]
  count = checks.size.with_noun("failed check", "failed checks")
  times = if checks.size == 1 {
    "at {moment(first.at)}"
  } else {
    "from {moment(first.at)} to {moment(checks[checks.size - 1].at)}"
  }

  detail = if first.detail is some(said) { ", starting with \"{said}\"" } else { "" }
  wording.safe("Probe {first.probe} in {first.region}: {count} {times}{detail}")
}
