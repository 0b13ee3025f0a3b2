// Decides when a region was down, from its probes' verdicts.
import ./contract { ProbeTerms }
import ./probes { Findings, Outcome }
import ./spans { Span, TimeSet }
import ./tally { Tally }
import ./verdicts

// When a region was down, and when at least one of its probes failed or passed.
pub data Standing { down: TimeSet, failing: TimeSet, passing: TimeSet }

pub fn Standing.of(found: Findings, terms: ProbeTerms) -> Standing {
  claim result.is_right(found, terms)

  ballots = found.probes.map((_, probe) => {
    all = verdicts.of(probe, terms.interval())
    (verdicts.time_with(all, :down), verdicts.time_with(all, :up))
  })

  failing = ballots.map(ballot => ballot.0)
  passing = ballots.map(ballot => ballot.1)
  Standing {
    down: voted_down(Tally.of(failing), Tally.of(passing), terms),
    failing: TimeSet.union_of(failing),
    passing: TimeSet.union_of(passing),
  }
}

fn voted_down(failing: Tally, passing: Tally, terms: ProbeTerms) -> TimeSet {
  claim every instant: Moment {
    result.has(instant) == is_carried(terms, failing.count(instant), passing.count(instant))
  }

  edges = (failing.edges() + passing.edges()).sorted()
  var down = List<Span>()
  for at in 1..edges.size {
    span = Span.between(edges[at - 1], edges[at]) else continue
    if is_carried(terms, failing.count(span.start), passing.count(span.start)) { down.push(span) }
  }

  TimeSet.of(down)
}

fn is_carried(terms: ProbeTerms, failing: Int, passing: Int) -> Bool {
  failing >= terms.minimum_failing and match terms.vote {
    :unanimous => passing == 0
    :majority => failing > passing
  }
}

pub fn Standing.up(self) -> TimeSet { @passing.without(@down) }

// Returns the time in `period` in which no probe has a verdict.
pub fn Standing.silent(self, period: Span) -> TimeSet { @failing.union(@passing).gaps(period) }

// Returns the time in `period` in which some probe failed, but the region wasn't down.
pub fn Standing.too_few(self, period: Span) -> TimeSet { @failing.without(@down).within(period) }

// ## The rules, stated for one instant

pub spec fn Standing.is_right(self, found: Findings, terms: ProbeTerms) -> Bool {
  every instant: Moment {
    @down.has(instant) == shows_down(found, terms, instant)
      and @failing.has(instant) == (votes(found, terms, :down, instant) > 0)
      and @passing.has(instant) == (votes(found, terms, :up, instant) > 0)
  }
}

pub spec fn shows_down(found: Findings, terms: ProbeTerms, instant: Moment) -> Bool {
  failing = votes(found, terms, :down, instant)
  passing = votes(found, terms, :up, instant)
  failing >= terms.minimum_failing
    and (passing == 0 or (terms.vote == :majority and failing > passing))
}

pub spec fn shows_up(found: Findings, terms: ProbeTerms, instant: Moment) -> Bool {
  votes(found, terms, :up, instant) > 0 and not shows_down(found, terms, instant)
}

pub spec fn votes(found: Findings, terms: ProbeTerms, outcome: Outcome, instant: Moment) -> Int {
  found.probes.values().count(probe => verdicts.holds(probe, terms.interval(), outcome, instant))
}
