// What a report is made from, and the contract's rules, stated for one instant from the saved
// history and the checks. The modules that work out a report are proved to agree with these.
import ./allowance
import ./calendar { Period }
import ./contract { Contract, Name }
import ./history { History }
import ./incidents
import ./maintenance
import ./outages
import ./probes { Findings }
import ./spans { TimeSet }
import ./vote

// All that a report is made from.
pub data Case { terms: Contract, period: Period, saved: History, findings: Map<Name, Findings> }

// Whose word is taken for when a region was down.
pub type Source =
  | latest_versions
  | all_versions
  | all_until_closed  // but an open version stops at the first end that a later one gives
  | probe_results

// Which of the contract's rules are applied to the time that was down.
pub type Measure =
  | down         // none of them
  | long_enough  // the minimum length
  | unexcused    // the excuses
  | counted      // both, so this is what earns a credit

// ## Downtime

// The instant is in this month and in an outage. If the measure asks for it, the outage reaches the
// minimum, and the regions that it rests on have no excuse.
pub spec fn Case.counts(self, source: Source, measure: Measure, instant: Moment) -> Bool {
  heeds_excuses = measure is :unexcused | :counted
  minimum = if measure is :long_enough | :counted { @terms.minimum_outage() } else { 0s }
  max_gap = if source == :probe_results { @terms.probe_terms().max_gap() } else { 0s }
  @period.elapsed.has(instant) and match @terms.down_when {
    :any_region => any region in @terms.regions {
      not (heeds_excuses and @is_excused(region, instant))
        and outages.lasts(
          at => @is_down(source, region, at),
          at => @is_up(source, region, at),
          minimum,
          max_gap,
          instant,
        )
    }
    :every_region => not (heeds_excuses
        and any region in @terms.regions { @is_excused(region, instant) })
      and outages.lasts(
        at => every region in @terms.regions { @is_down(source, region, at) },
        at => any region in @terms.regions { @is_up(source, region, at) },
        minimum,
        max_gap,
        instant,
      )
  }
}

pub spec fn Case.is_down(self, source: Source, region: Str, instant: Moment) -> Bool {
  match source {
    :latest_versions => any versions in @saved.incidents.values() {
      incidents.admits(versions[versions.size - 1], region, instant)
    }
    :all_versions => any versions in @saved.incidents.values() {
      any version in versions { incidents.admits(version, region, instant) }
    }
    :all_until_closed => any versions in @saved.incidents.values() {
      incidents.admits_until_closed(versions, region, instant)
    }
    :probe_results =>
      @findings.get(region) is some(found) and vote.shows_down(found, @terms.probe_terms(), instant)
  }
}

// Only the probes can find a region up.
pub spec fn Case.is_up(self, source: Source, region: Str, instant: Moment) -> Bool {
  source == :probe_results
    and @findings.get(region) is some(found)
    and vote.shows_up(found, @terms.probe_terms(), instant)
}

// ## Excuses

pub spec fn Case.is_excused(self, region: Str, instant: Moment) -> Bool {
  @is_excusable(region, instant) and not @is_used_up(instant)
}

// It would be excused if there were no allowance.
pub spec fn Case.is_excusable(self, region: Str, instant: Moment) -> Bool {
  any versions in @saved.maintenance.values() {
    maintenance.can_excuse(versions, region, @terms.maintenance_notice(), instant)
  }
}

// It uses the allowance, if any is left.
pub spec fn Case.is_booked(self, instant: Moment) -> Bool {
  any region in @terms.regions {
    any versions in @saved.maintenance.values() {
      maintenance.books(versions, region, @terms.maintenance_notice(), instant)
    }
  }
}

pub spec fn Case.is_used_up(self, instant: Moment) -> Bool {
  @terms.maintenance_allowance() is some(limit)
    and allowance.is_used_up(at => @is_booked(at), @period.month, limit, instant)
}

// It's reported time, and would have been excused in a covered region but for the allowance.
spec fn Case.is_past_allowance(self, instant: Moment) -> Bool {
  @period.elapsed.has(instant) and any region in @terms.regions {
    @is_excusable(region, instant) and not @is_excused(region, instant)
  }
}

pub spec fn Case.is_first_past_allowance(self, found: Moment?) -> Bool {
  (if found is some(first) { @is_past_allowance(first) }) and every instant: Moment {
    if @is_past_allowance(instant) { found is some(first) and first <= instant }
  }
}

// However much is announced, and in whichever regions, no more of a month is excused than the
// contract allows.
pub proof fn excused_time_fits_the_allowance(case: Case, minutes: Int, excused: TimeSet) {
  require case.terms.maintenance_allowance_minutes is some(agreed) and agreed == minutes
  require every instant: Moment {
    if excused.has(instant) {
      case.period.month.has(instant)
        and any region in case.terms.regions { case.is_excused(region, instant) }
    }
  }

  claim excused.micros() <= minutes * 60_000_000

  allowance.fits(at => case.is_booked(at), case.period.month, 1m * minutes, excused)
}

// Agreeing an allowance can only take excuses away, and without one the notices alone decide.
pub proof fn an_allowance_excuses_nothing_new(case: Case, region: Str, instant: Moment) {
  spec unlimited = Case {
    ..case,
    terms: Contract { ..case.terms, maintenance_allowance_minutes: none },
  }

  claim if case.is_excused(region, instant) { unlimited.is_excused(region, instant) }
  claim unlimited.is_excused(region, instant) == case.is_excusable(region, instant)
}
