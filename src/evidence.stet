// Finds the failed checks that support a disputed stretch, and the passes that speak against it.
import ./assessment
import ./cases { Case }
import ./contract { ProbeTerms }
import ./probes { Check, Findings, Probe }
import ./spans { Span, TimeSet }
import ./surveys { Survey }
import ./verdicts { Verdict }
import ./vote
import ./wording { moment }

// What the probes of every covered region found, in the contract's order.
pub type Evidence { regions: List<Testimony> }

// One region's failed checks and outvoted passes, each earliest first, and the time in which it was
// down with no excuse.
type Testimony {
  region: Text,
  checks: List<Failure>,
  passes: List<Pass>,
  interval: Duration,
  unexcused: TimeSet,
}
  claim every later in 0..@checks.size {
    every earlier in 0..later { @checks[earlier].check.at <= @checks[later].check.at }
  }

  claim every failure in @checks { is_near(failure.reach, failure.check.at, @interval) }

// A failed check, and the reach of the failing verdict that it's behind.
data Failure { check: Check, reach: Span }

data Pass { probe: Text, verdict: Verdict }

spec fn is_near(reach: Span, at: Moment, interval: Duration) -> Bool {
  at - interval <= reach.start and reach.end <= at + interval
}

// A check is cited exactly when it supports the stretch.
pub proof fn cites_what_supports(case: Case, survey: Survey, stretch: Span, check: Check) {
  require survey.is_right(case)

  claim if Evidence.of(case, survey) returns evidence {
    if evidence.cited(stretch) returns cited {
      cited.has(check)
        == any region in case.terms.regions { supports(case, region, check, stretch) }
    }
  }
}

// No stretch is disputed without a check to show for it.
pub proof fn every_dispute_has_evidence(
  case: Case,
  survey: Survey,
  stretch: Span,
  instant: Moment,
) {
  require survey.is_right(case)
  require stretch.has(instant) and assessment.assess(case).disputed.has(instant)

  claim if Evidence.of(case, survey) returns evidence {
    if evidence.cited(stretch) returns cited { not cited.is_empty() }
  }

  prove every region in case.terms.regions {
    if case.is_down(:probe_results, region, instant) and not case.is_excused(region, instant) {
      any check: Check { supports(case, region, check, stretch) }
    }
  } by {
    down_has_a_check(case.findings[region], case.terms.probe_terms(), instant)
  }
}

proof fn down_has_a_check(found: Findings, terms: ProbeTerms, instant: Moment) {
  require vote.shows_down(found, terms, instant)

  claim any _, probe in found.probes {
    any check in probe.failures { is_behind(probe, terms.interval(), check, instant) }
  }
}

// The check is behind a failing verdict at some time in the stretch when its region was down, with
// no excuse.
spec fn supports(case: Case, region: Str, check: Check, stretch: Span) -> Bool {
  case.findings.get(region) is some(found) and any instant: Moment {
    stretch.has(instant)
      and case.is_down(:probe_results, region, instant)
      and not case.is_excused(region, instant)
      and any _, probe in found.probes {
        is_behind(probe, case.terms.probe_terms().interval(), check, instant)
      }
  }
}

spec fn is_behind(probe: Probe, interval: Duration, check: Check, instant: Moment) -> Bool {
  minute = check.at.round_down(1m)
  probe.failures.has(check)
    and probe.outcome_in(minute) == :down
    and verdicts.speaks_for(probe, interval, minute, instant)
}

pub fn Evidence.of(case: Case, survey: Survey) -> Evidence {
  proved require survey.is_right(case)

  claim every stretch: Span {
    every check: Check {
      result.cites(check, stretch)
        == any region in case.terms.regions { supports(case, region, check, stretch) }
    }
  }

  Evidence { regions: case.terms.regions.map(region => Testimony.of(case, survey, region)) }
}

fn Testimony.of(case: Case, survey: Survey, region: Str) -> Testimony {
  proved require survey.is_right(case) and case.terms.regions.has(region)

  claim every stretch: Span {
    every check: Check {
      result.cites(check, stretch) == supports(case, region, check, stretch)
    }
  }

  interval = case.terms.probe_terms().interval()
  unexcused = survey.standings[region].down.without(survey.excused[region])
  var checks = List<Failure>(), passes = List<Pass>()
  by_name = case.findings[region].probes
  for name, probe in by_name {
    invariant every failure in checks { is_near(failure.reach, failure.check.at, interval) }
    invariant every check: Check {
      every instant: Moment {
        backs(checks, check, instant) == any done, earlier in by_name {
          not _rest.has(done) and is_behind(earlier, interval, check, instant)
        }
      }
    }

    all = verdicts.of(probe, interval)
    checks.append(failures_of(probe, interval, all))
    outvoted = all.filter(verdict => verdict.outcome == :up and unexcused.overlaps(verdict.reach))
    passes.append(outvoted.map(verdict => Pass { probe: name, verdict }))
  }

  checks.sort_by(failure => (failure.check.at, failure.check.probe[..]))
  passes.sort_by(pass => pass.verdict.minute)
  Testimony { region, checks, passes, interval, unexcused }
}

// Leaves out any check that failed in a minute when the probe passed another.
fn failures_of(probe: Probe, interval: Duration, all: [Verdict]) -> List<Failure> {
  proved require verdicts.are_all_of(all, probe, interval)

  claim every failure in result { is_near(failure.reach, failure.check.at, interval) }
  claim every check: Check {
    every instant: Moment {
      backs(result, check, instant) == is_behind(probe, interval, check, instant)
    }
  }

  prove every check in probe.failures { probe.outcome_in(check.at.round_down(1m)) != :silent }
  var failures = List<Failure>()
  for check in probe.failures {
    invariant every failure in failures { is_near(failure.reach, failure.check.at, interval) }
    invariant every done: Check {
      every instant: Moment {
        backs(failures, done, instant)
          == (not _rest.has(done) and is_behind(probe, interval, done, instant))
      }
    }

    verdict = verdicts.in_minute(all, check.at.round_down(1m))
    if verdict.outcome == :down { failures.push(Failure { check, reach: verdict.reach }) }
  }

  failures
}

spec fn Evidence.cites(self, check: Check, stretch: Span) -> Bool {
  any region in @regions { region.cites(check, stretch) }
}

spec fn Testimony.cites(self, check: Check, stretch: Span) -> Bool {
  any instant: Moment {
    stretch.has(instant) and @unexcused.has(instant) and backs(@checks, check, instant)
  }
}

spec fn backs(failures: [Failure], check: Check, instant: Moment) -> Bool {
  any failure in failures { failure.check == check and failure.reach.has(instant) }
}

fn Evidence.cited(self, stretch: Span) -> List<Check> {
  claim every check: Check { result.has(check) == @cites(check, stretch) }

  @regions.flat_map(region => region.cited(stretch))
}

fn Testimony.cited(self, stretch: Span) -> List<Check> {
  claim every check: Check { result.has(check) == @cites(check, stretch) }

  first = @checks.partition_point(failure => failure.check.at + @interval <= stretch.start)
  after = @checks.partition_point(failure => failure.check.at - @interval < stretch.end)
  @checks[first..after].filter_map(failure => {
    if is_unexcused(@unexcused, failure.reach, stretch) { failure.check } else { none }
  })
}

fn is_unexcused(unexcused: TimeSet, reach: Span, stretch: Span) -> Bool {
  claim result == any instant: Moment {
    stretch.has(instant) and reach.has(instant) and unexcused.has(instant)
  }

  unexcused.overlaps(reach.shared_with(stretch) else return false)
}

// Returns each probe that passed during the stretch while the region was down with no excuse, and
// for how long, in order of name.
fn Testimony.outvoted(self, stretch: Span) -> List<(Text, Duration)> {
  first = @passes.partition_point(pass => pass.verdict.minute + @interval <= stretch.start)
  after = @passes.partition_point(pass => pass.verdict.minute - @interval < stretch.end)
  during =
    @passes[first..after].filter(pass => is_unexcused(@unexcused, pass.verdict.reach, stretch))
  charged = @unexcused.within(stretch)
  lengths = during.group_by(pass => pass.probe).map((probe, passes) => {
    (probe, TimeSet.of(passes.map(pass => pass.verdict.reach)).intersection(charged).length())
  })

  lengths.sorted()
}

// Returns a line for each probe and region that failed during the stretch, and then for each that
// was outvoted.
pub fn Evidence.lines(self, stretch: Span) -> List<Text> {
  by_probe = @cited(stretch).group_by(check => (check.region, check.probe))
  var lines = by_probe.map((_, checks) => summary(checks))
  for testimony in @regions {
    for (probe, length) in testimony.outvoted(stretch) {
      lines.push(wording.safe("Outvoted: {probe} in {testimony.region}, {wording.length(length)}"))
    }
  }

  lines
}

fn summary(checks: [Check]) -> Text {
  first = checks[0]
  count = checks.size.with_noun("failed check", "failed checks")
  times = if checks.size == 1 {
    "at {moment(first.at)}"
  } else {
    "from {moment(first.at)} to {moment(checks[checks.size - 1].at)}"
  }

  detail = if first.detail is some(said) { ", starting with \"{said}\"" } else { "" }
  wording.safe("Probe {first.probe} in {first.region}: {count} {times}{detail}")
}
