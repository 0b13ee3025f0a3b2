// Works out, once for a report, what each covered region's probes found and what's excused there.
import ./allowance
import ./cases { Case }
import ./contract { Name }
import ./maintenance
import ./spans { TimeSet }
import ./vote { Standing }

// What the probes of each covered region found, in the contract's order.
pub type Standings = Map<Name, Standing>

// What the accounts and the evidence both need to know of the covered regions.
pub data Survey {
  standings: Standings,
  excused: Map<Name, TimeSet>,
  past_allowance_from: Moment?,  // the first reported time that only the allowance left unexcused
}

pub fn Survey.of(case: Case) -> Survey {
  require every region in case.terms.regions { case.findings.has(region) }

  claim result.is_right(case)
  claim case.is_first_past_allowance(result.past_allowance_from)

  used_up = time_used_up(case)
  var survey = Survey {
    standings: Map(),
    excused: Map(),
    past_allowance_from: first_past_allowance(case, used_up),
  }

  for at, region in case.terms.regions {
    invariant every done in case.terms.regions[..at] { survey.is_right_in(case, done) }

    survey.standings[region] = Standing.of(case.findings[region], case.terms.probe_terms())
    survey.excused[region] = excusable(case, region).without(used_up)
  }

  survey
}

pub spec fn Survey.is_right(self, case: Case) -> Bool {
  every region in case.terms.regions { @is_right_in(case, region) }
}

spec fn Survey.is_right_in(self, case: Case, region: Str) -> Bool {
  case.findings.has(region)
    and @standings.has(region)
    and @standings[region].is_right(case.findings[region], case.terms.probe_terms())
    and @excused.has(region)
    and every instant: Moment {
      @excused[region].has(instant) == case.is_excused(region, instant)
    }
}

fn excusable(case: Case, region: Str) -> TimeSet {
  claim every instant: Moment { result.has(instant) == case.is_excusable(region, instant) }

  maintenance.excusable(case.saved.maintenance.values(), region, case.terms.maintenance_notice())
}

// Returns the rest of the month from when the allowance is used up, which is the same in every
// region.
fn time_used_up(case: Case) -> TimeSet {
  claim is_time_used_up(case, result)

  limit = case.terms.maintenance_allowance() else return TimeSet.empty()
  allowance.used_up(booked(case), case.period.month, limit)
}

spec fn is_time_used_up(case: Case, used_up: TimeSet) -> Bool {
  every instant: Moment { used_up.has(instant) == case.is_used_up(instant) }
}

fn booked(case: Case) -> TimeSet {
  claim every instant: Moment { result.has(instant) == case.is_booked(instant) }

  notices = case.saved.maintenance.values()
  TimeSet.union_of(
    case.terms.regions.map(
      region => maintenance.booked(notices, region, case.terms.maintenance_notice())
    )
  )
}

fn first_past_allowance(case: Case, used_up: TimeSet) -> Moment? {
  proved require is_time_used_up(case, used_up)

  claim case.is_first_past_allowance(result)

  if used_up.spans.is_empty() { return none }
  in_any_region = TimeSet.union_of(case.terms.regions.map(region => excusable(case, region)))
  in_any_region.intersection(used_up).within(case.period.elapsed).spans.first()?.start
}
