// What the team's own probes found in one region. Each check speaks for the minute that it's in.
import json { Json }
import time
import ./spans { Span, TimeSet }

// A probe that knows it couldn't run says `silent`, which is the same as sending nothing.
pub type Outcome = up | down | silent

// These are the years of RFC 3339, which leave room for a check's minute to end.
pub type CheckTime = Moment
  where time.min_millis <= it.ms() <= time.max_millis, "must be in the years 0 to 9999"

pub data Check is Json { at: CheckTime, region: Text, probe: Text, outcome: Outcome, detail: Text? }

// Only failures are kept whole, as evidence. They're in a set because pages may repeat a check.
pub type Findings { pub readonly passed: Set<Moment>, pub readonly failures: Set<Check> }

pub fn Findings.new() -> Findings { Findings { passed: Set(), failures: Set() } }

pub fn Findings.record(edit self, check: Check) {
  claim if check.outcome == :silent { identical(self, old self) }
  claim @adds(old self, check)

  match check.outcome {
    :up => @passed.add(check.at.round_down(1m))
    :down => @failures.add(check)
    :silent => {}
  }
}

pub spec fn Findings.adds(self, before: Findings, check: Check) -> Bool {
  (every other: Check {
    @failures.has(other)
      == (before.failures.has(other) or (other == check and check.outcome == :down))
  })
    and every minute: Moment {
      @passed.has(minute)
        == (before.passed.has(minute)
          or (minute == check.at.round_down(1m) and check.outcome == :up))
    }
}

// Returns the minutes in which a check failed and none passed.
pub fn Findings.down(self) -> TimeSet {
  claim every instant: Moment { result.has(instant) == @shows_down(instant) }

  failed = @failures.keys().map(check => check.at.round_down(1m))
  whole_minutes(failed.filter(minute => not @passed.has(minute)))
}

pub spec fn Findings.shows_down(self, instant: Moment) -> Bool {
  not @passed.has(instant.round_down(1m))
    and any check in @failures { check.at.round_down(1m) == instant.round_down(1m) }
}

// Returns the time in `period` about which no probe said anything.
pub fn Findings.silent(self, period: Span) -> TimeSet {
  whole_minutes(@passed.keys()).union(@down()).gaps(period)
}

fn whole_minutes(starts: [Moment]) -> TimeSet {
  TimeSet.of(starts.map(start => Span { start, end: start + 1m }))
}
