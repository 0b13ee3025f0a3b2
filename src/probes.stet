// What the team's own probes found in one region.
import json { Json }
import time

// A probe that knows it couldn't run says `silent`, which is the same as sending nothing.
pub type Outcome = up | down | silent

// These are the years of RFC 3339, which leave room for a check's minute to end.
pub type CheckTime = Moment
  where time.min_millis <= it.ms() <= time.max_millis, "must be in the years 0 to 9999"

pub data Check is Json { at: CheckTime, region: Text, probe: Text, outcome: Outcome, detail: Text? }

// One probe's checks. Only failures are kept whole, as evidence. They're in a set because pages may
// repeat a check. Of a pass, there's just its minute, in a list since a set that large is slow.
pub type Probe { pub readonly passed: List<Moment>, pub readonly failures: Set<Check> }
  claim every minute in @passed { is_minute(minute) }

// A minute in which there could be a check starts then.
pub spec fn is_minute(start: Moment) -> Bool {
  start == start.round_down(1m) and time.min_millis <= start.ms() <= time.max_millis
}

// Each probe that passed or failed a check, by its name.
pub type Findings { pub readonly probes: Map<Text, Probe> }

pub fn Findings.new() -> Findings { Findings { probes: Map() } }

pub fn Findings.record(edit self, check: Check) {
  claim if check.outcome == :silent { identical(self, old self) }
  claim @adds(old self, check)

  if check.outcome == :silent { return }
  edit probe = @probes.get_or_insert(check.probe, Probe { passed: [], failures: Set() })
  minute = check.at.round_down(1m)
  if check.outcome == :down {
    probe.failures.add(check)
  } else if probe.passed.last() != minute {
    probe.passed.push(minute)
  }
}

pub spec fn Findings.adds(self, before: Findings, check: Check) -> Bool {
  every name: Text {
    (every other: Check {
      @has_failure(name, other)
        == (before.has_failure(name, other)
          or (name == check.probe and other == check and check.outcome == :down))
    })
      and every minute: Moment {
        @has_pass(name, minute)
          == (before.has_pass(name, minute)
            or (name == check.probe and minute == check.at.round_down(1m) and check.outcome == :up))
      }
  }
}

pub spec fn Findings.has_same_checks(self, other: Findings) -> Bool {
  every name: Text {
    (every check: Check { @has_failure(name, check) == other.has_failure(name, check) })
      and every minute: Moment { @has_pass(name, minute) == other.has_pass(name, minute) }
  }
}

spec fn Findings.has_failure(self, name: Str, check: Check) -> Bool {
  @probes.get(name) is some(probe) and probe.failures.has(check)
}

spec fn Findings.has_pass(self, name: Str, minute: Moment) -> Bool {
  @probes.get(name) is some(probe) and probe.passed.has(minute)
}

// Returns the start of each minute in which the probe passed or failed, in order.
pub fn Probe.minutes(self) -> List<Moment> {
  claim every minute: Moment { result.has(minute) == (@outcome_in(minute) != :silent) }
  claim every later in 0..result.size {
    every earlier in 0..later { result[earlier] < result[later] }
  }

  var minutes = @passed + @failures.map(check => check.at.round_down(1m))
  minutes.sort()
  minutes.dedup()
  minutes
}

// Returns the start of each minute in which the probe failed a check and passed none.
pub fn Probe.failed_minutes(self) -> Set<Moment> {
  claim every minute: Moment { result.has(minute) == (@outcome_in(minute) == :down) }

  var failed = Set.of(@failures.map(check => check.at.round_down(1m)))
  for minute in @passed { failed.swap_remove(minute) }

  failed
}

// What the probe found in the minute that starts then.
pub spec fn Probe.outcome_in(self, minute: Moment) -> Outcome {
  claim if result != :silent { is_minute(minute) }

  if @passed.has(minute) { return :up }
  if any check in @failures { check.at.round_down(1m) == minute } { :down } else { :silent }
}
