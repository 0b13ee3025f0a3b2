// Decides when a region was down, from its probes' verdicts.
import ./contract { ProbeTerms }
import ./probes { Findings, Outcome }
import ./spans { Span, TimeSet }
import ./verdicts

// When a region was down, and when at least one of its probes failed or passed.
pub data Standing { down: TimeSet, failing: TimeSet, passing: TimeSet }

pub fn Standing.of(found: Findings, terms: ProbeTerms) -> Standing {
  claim every instant: Moment {
    result.down.has(instant) == shows_down(found, terms, instant)
      and result.failing.has(instant) == (votes(found, terms, :down, instant) > 0)
      and result.passing.has(instant) == (votes(found, terms, :up, instant) > 0)
  }

  ballots = found.probes.map((_, probe) => {
    all = verdicts.of(probe, terms.interval())
    (verdicts.time_with(all, :down), verdicts.time_with(all, :up))
  })

  failing = TimeSet.union_of(ballots.map(ballot => ballot.0))
  passing = TimeSet.union_of(ballots.map(ballot => ballot.1))
  Standing { down: failing.without(passing), failing, passing }
}

// Returns the time in `period` in which no probe has a verdict.
pub fn Standing.silent(self, period: Span) -> TimeSet { @failing.union(@passing).gaps(period) }

// ## The rules, stated for one instant

pub spec fn shows_down(found: Findings, terms: ProbeTerms, instant: Moment) -> Bool {
  votes(found, terms, :down, instant) > 0 and votes(found, terms, :up, instant) == 0
}

pub spec fn votes(found: Findings, terms: ProbeTerms, outcome: Outcome, instant: Moment) -> Int {
  found.probes.values().count(probe => verdicts.holds(probe, terms.interval(), outcome, instant))
}
