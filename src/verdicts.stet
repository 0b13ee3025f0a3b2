// Decides when one probe passed and when it failed, in the minutes of its checks and between them.
import ./probes { Outcome, Probe }
import ./spans { Span, TimeSet }

// A minute in which a probe passed or failed. Its reach is the time that it speaks for, which is
// itself and any minutes up to an agreeing verdict on either side.
pub data Verdict { minute: Moment, outcome: Outcome, reach: Span }

// Returns the probe's verdicts, earliest first.
pub fn of(probe: Probe, interval: Duration) -> List<Verdict> {
  proved require interval >= 1m

  claim are_all_of(result, probe, interval)

  minutes = probe.minutes()
  failed = probe.failed_minutes()
  outcomes = minutes.map(minute => if failed.has(minute) { Outcome.down } else { :up })
  all = List.filled_by(minutes.size, at => Verdict {
    minute: minutes[at],
    outcome: outcomes[at],
    reach: reach(minutes, outcomes, interval, at),
  })

  prove every at, verdict in all {
    verdict.minute == minutes[at] and every instant: Moment {
      verdict.reach.has(instant) == speaks_for(probe, interval, verdict.minute, instant)
    }
  } by {
    reach_is_right(probe, minutes, outcomes, interval, at)
  }

  all
}

fn reach(minutes: [Moment], outcomes: [Outcome], interval: Duration, at: Int) -> Span {
  minute = minutes[at]
  outcome = outcomes[at]
  agrees_with_last = at > 0 and outcomes[at - 1] == outcome and minute - minutes[at - 1] <= interval
  agrees_with_next =
    at + 1 < minutes.size and outcomes[at + 1] == outcome and minutes[at + 1] - minute <= interval
  Span {
    start: if agrees_with_last { minutes[at - 1] + 1m } else { minute },
    end: if agrees_with_next { minutes[at + 1] } else { minute + 1m },
  }
}

pub fn in_minute(verdicts: [Verdict], minute: Moment) -> Verdict {
  proved require are_in_order(verdicts) and any verdict in verdicts { verdict.minute == minute }

  claim verdicts.has(result) and result.minute == minute

  verdicts[verdicts.partition_point(verdict => verdict.minute < minute)]
}

// Returns the time in which one of the verdicts holds, and has this outcome.
pub fn time_with(verdicts: [Verdict], outcome: Outcome) -> TimeSet {
  claim every instant: Moment {
    result.has(instant)
      == any verdict in verdicts { verdict.outcome == outcome and verdict.reach.has(instant) }
  }

  TimeSet.of(verdicts.filter_map(one => if one.outcome == outcome { one.reach } else { none }))
}

// ## The rules, stated for one instant

// The probe has a verdict at this instant, with this outcome.
pub spec fn holds(probe: Probe, interval: Duration, outcome: Outcome, instant: Moment) -> Bool {
  outcome != :silent and any minute: Moment {
    probe.outcome_in(minute) == outcome and speaks_for(probe, interval, minute, instant)
  }
}

// The instant is in the minute, or between it and one that agrees.
pub spec fn speaks_for(probe: Probe, interval: Duration, minute: Moment, instant: Moment) -> Bool {
  now = instant.round_down(1m)
  now == minute or any other: Moment {
    (minute < now < other and agree(probe, interval, minute, other))
      or (other < now < minute and agree(probe, interval, other, minute))
  }
}

spec fn agree(probe: Probe, interval: Duration, earlier: Moment, later: Moment) -> Bool {
  probe.outcome_in(earlier) == probe.outcome_in(later)
    and later - earlier <= interval
    and every between: Moment {
      if earlier < between < later { probe.outcome_in(between) == :silent }
    }
}

pub spec fn are_all_of(verdicts: [Verdict], probe: Probe, interval: Duration) -> Bool {
  (every minute: Moment {
    (probe.outcome_in(minute) != :silent) == any verdict in verdicts { verdict.minute == minute }
  })
    and (every verdict in verdicts {
      verdict.outcome == probe.outcome_in(verdict.minute) and every instant: Moment {
        verdict.reach.has(instant) == speaks_for(probe, interval, verdict.minute, instant)
      }
    })
    and (every verdict in verdicts {
      verdict.minute + 1m - interval <= verdict.reach.start
        and verdict.reach.end <= verdict.minute + interval
    })
    and are_in_order(verdicts)
}

pub spec fn are_in_order(verdicts: [Verdict]) -> Bool {
  every later in 0..verdicts.size {
    every earlier in 0..later { verdicts[earlier].minute < verdicts[later].minute }
  }
}

// A probe's verdicts depend only on what it found in each minute.
pub proof fn hold_alike(
  one: Probe,
  other: Probe,
  interval: Duration,
  outcome: Outcome,
  instant: Moment,
) {
  require every minute: Moment { one.outcome_in(minute) == other.outcome_in(minute) }

  claim holds(one, interval, outcome, instant) == holds(other, interval, outcome, instant)
}

// Only the minutes next to one in the list can agree with it.
proof fn reach_is_right(
  probe: Probe,
  minutes: [Moment],
  outcomes: [Outcome],
  interval: Duration,
  at: Int,
) {
  require 0 <= at < minutes.size and outcomes.size == minutes.size
  require every minute: Moment { minutes.has(minute) == (probe.outcome_in(minute) != :silent) }
  require every other, minute in minutes { outcomes[other] == probe.outcome_in(minute) }
  require every later in 0..minutes.size {
    every earlier in 0..later { minutes[earlier] < minutes[later] }
  }

  claim every instant: Moment {
    reach(minutes, outcomes, interval, at).has(instant)
      == speaks_for(probe, interval, minutes[at], instant)
  }

  spec minute = minutes[at]
  spec span = reach(minutes, outcomes, interval, at)
  prove every other in minutes { probes.is_minute(other) }
  prove if at > 0 {
    (span.start < minute)
      == (minutes[at - 1] + 1m < minute and agree(probe, interval, minutes[at - 1], minute))
  }

  prove if at + 1 < minutes.size {
    (span.end > minute + 1m)
      == (minutes[at + 1] > minute + 1m and agree(probe, interval, minute, minutes[at + 1]))
  }

  prove every other: Moment {
    if other < minute and agree(probe, interval, other, minute) {
      at > 0 and other == minutes[at - 1]
    }
  }

  prove every other: Moment {
    if minute < other and agree(probe, interval, minute, other) {
      at + 1 < minutes.size and other == minutes[at + 1]
    }
  }

  prove every instant: Moment {
    span.has(instant) == (span.start <= instant.round_down(1m) < span.end)
  }
}
