// Decides when a region was down, from its probes' verdicts.
import ./contract { ProbeTerms }
import ./probes { Findings, Outcome, Probe }
import ./spans { Span, TimeSet }
import ./tally { Tally }
import ./verdicts

// When a region was down, and when at least one of its probes failed or passed.
pub data Standing { down: TimeSet, failing: TimeSet, passing: TimeSet }

pub fn Standing.of(found: Findings, terms: ProbeTerms) -> Standing {
  claim result.is_right(found, terms)

  ballots = found.probes.map((_, probe) => Ballot.of(probe, terms.interval()))
  failing = ballots.map(ballot => ballot.failing)
  passing = ballots.map(ballot => ballot.passing)
  prove every instant: Moment {
    failing.count(set => set.has(instant)) == votes(found, terms, :down, instant)
      and passing.count(set => set.has(instant)) == votes(found, terms, :up, instant)
  } by {
    counts_votes(found, terms, :down, failing, instant)
    counts_votes(found, terms, :up, passing, instant)
  }

  prove every instant: Moment {
    (votes(found, terms, :down, instant) > 0) == (any set in failing { set.has(instant) })
      and (votes(found, terms, :up, instant) > 0) == any set in passing { set.has(instant) }
  }

  Standing {
    down: voted_down(Tally.of(failing), Tally.of(passing), terms),
    failing: TimeSet.union_of(failing),
    passing: TimeSet.union_of(passing),
  }
}

// When one probe failed, and when it passed.
data Ballot { failing: TimeSet, passing: TimeSet }

fn Ballot.of(probe: Probe, interval: Duration) -> Ballot {
  proved require interval >= 1m

  claim every instant: Moment {
    result.failing.has(instant) == verdicts.holds(probe, interval, :down, instant)
      and result.passing.has(instant) == verdicts.holds(probe, interval, :up, instant)
  }

  all = verdicts.of(probe, interval)
  Ballot { failing: verdicts.time_with(all, :down), passing: verdicts.time_with(all, :up) }
}

// Neither count changes between two edges, so one vote settles all of that time.
fn voted_down(failing: Tally, passing: Tally, terms: ProbeTerms) -> TimeSet {
  claim every instant: Moment {
    result.has(instant) == carries(terms, failing.open_at(instant), passing.open_at(instant))
  }

  edges = (failing.edges() + passing.edges()).sorted()
  var down = List<Span>()
  for at in 1..edges.size {
    invariant every instant: Moment {
      spans.covers(down, instant)
        == (at <= edges.size
          and instant < edges[at - 1]
          and carries(terms, failing.open_at(instant), passing.open_at(instant)))
    }

    span = Span.between(edges[at - 1], edges[at]) else continue
    if is_carried(terms, failing.count(span.start), passing.count(span.start)) { down.push(span) }
  }

  TimeSet.of(down)
}

fn is_carried(terms: ProbeTerms, failing: Int, passing: Int) -> Bool {
  failing >= terms.minimum_failing and match terms.vote {
    :unanimous => passing == 0
    :majority => failing > passing
  }
}

pub fn Standing.up(self) -> TimeSet { @passing.without(@down) }

// Returns the time in `period` in which no probe has a verdict.
pub fn Standing.silent(self, period: Span) -> TimeSet { @failing.union(@passing).gaps(period) }

// Returns the time in `period` in which some probe failed, but the region wasn't down.
pub fn Standing.too_few(self, period: Span) -> TimeSet { @failing.without(@down).within(period) }

// ## The rules, stated for one instant

pub spec fn Standing.is_right(self, found: Findings, terms: ProbeTerms) -> Bool {
  every instant: Moment {
    @down.has(instant) == shows_down(found, terms, instant)
      and @failing.has(instant) == (votes(found, terms, :down, instant) > 0)
      and @passing.has(instant) == (votes(found, terms, :up, instant) > 0)
  }
}

pub spec fn shows_down(found: Findings, terms: ProbeTerms, instant: Moment) -> Bool {
  carries(terms, votes(found, terms, :down, instant), votes(found, terms, :up, instant))
}

spec fn carries(terms: ProbeTerms, failing: Int, passing: Int) -> Bool {
  failing >= terms.minimum_failing
    and (passing == 0 or (terms.vote == :majority and failing > passing))
}

pub spec fn shows_up(found: Findings, terms: ProbeTerms, instant: Moment) -> Bool {
  votes(found, terms, :up, instant) > 0 and not shows_down(found, terms, instant)
}

pub spec fn votes(found: Findings, terms: ProbeTerms, outcome: Outcome, instant: Moment) -> Int {
  found.probes.values().count(probe => verdicts.holds(probe, terms.interval(), outcome, instant))
}

// The number of probes with failed checks in the instant's minute, or close enough on both sides.
pub spec fn witnesses(found: Findings, terms: ProbeTerms, instant: Moment) -> Int {
  found.probes.values().count(probe => failed_around(probe, terms, instant))
}

spec fn failed_around(probe: Probe, terms: ProbeTerms, instant: Moment) -> Bool {
  any first in probe.failures {
    any second in probe.failures {
      first.at.round_down(1m) <= instant.round_down(1m) <= second.at.round_down(1m)
        and second.at.round_down(1m) - first.at.round_down(1m) <= 1m * terms.interval_minutes
    }
  }
}

pub proof fn failing_votes_have_witnesses(found: Findings, terms: ProbeTerms, instant: Moment) {
  claim votes(found, terms, :down, instant) <= witnesses(found, terms, instant)
}

// The votes depend only on which checks passed and failed, and not on their order or repeats.
pub proof fn same_checks_give_same_votes(
  one: Findings,
  other: Findings,
  terms: ProbeTerms,
  outcome: Outcome,
  instant: Moment,
) {
  require one.has_same_checks(other)

  claim votes(one, terms, outcome, instant) == votes(other, terms, outcome, instant)

  // Neither has more votes than the other.
  no_more_votes(one, other, terms, outcome, instant)
  no_more_votes(other, one, terms, outcome, instant)
}

proof fn no_more_votes(
  one: Findings,
  other: Findings,
  terms: ProbeTerms,
  outcome: Outcome,
  instant: Moment,
) {
  require one.has_same_checks(other)

  claim votes(one, terms, outcome, instant) <= votes(other, terms, outcome, instant)

  spec voters = one.probes.entry_list()
    .filter(entry => verdicts.holds(entry.value, terms.interval(), outcome, instant))
  spec others = other.probes.entry_list()
    .filter(entry => verdicts.holds(entry.value, terms.interval(), outcome, instant))
  prove every voter in voters {
    other.probes.get(voter.key) is some(probe)
      and verdicts.holds(probe, terms.interval(), outcome, instant)
  } by {
    prove every minute: Moment {
      voter.value.outcome_in(minute)
        == if other.probes.get(voter.key) is some(probe) {
          probe.outcome_in(minute)
        } else {
          Outcome.silent
        }
    }

    if other.probes.get(voter.key) is some(probe) {
      verdicts.hold_alike(voter.value, probe, terms.interval(), outcome, instant)
    }
  }

  pigeonhole(voters, entry => entry.key, others.map(entry => entry.key))
}

proof fn counts_votes(
  found: Findings,
  terms: ProbeTerms,
  outcome: Outcome,
  sets: [TimeSet],
  instant: Moment,
) {
  require sets.size == found.probes.size
  require every at, probe in found.probes.values() {
    sets[at].has(instant) == verdicts.holds(probe, terms.interval(), outcome, instant)
  }

  claim sets.count(set => set.has(instant)) == votes(found, terms, outcome, instant)
}
