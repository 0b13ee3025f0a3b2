// Works out a month's downtime as the supplier's incidents have it, or as the probes do.
part accounts/proofs

import ./cases { Case, Measure, Source }
import ./downtime
import ./incidents
import ./outages
import ./spans { TimeSet }
import ./surveys { Survey }

// One side's account of the month, by each Measure.
pub data Account { down: TimeSet, long_enough: TimeSet, unexcused: TimeSet, counted: TimeSet }

pub spec fn Account.is_right(self, case: Case, source: Source) -> Bool {
  every instant: Moment {
    @down.has(instant) == case.counts(source, :down, instant)
      and @long_enough.has(instant) == case.counts(source, :long_enough, instant)
      and @unexcused.has(instant) == case.counts(source, :unexcused, instant)
      and @counted.has(instant) == case.counts(source, :counted, instant)
  }
}

pub fn Account.of(case: Case, survey: Survey, source: Source) -> Account {
  proved require survey.is_right(case)

  claim result.is_right(case, source)
  claim every instant: Moment {
    if result.counted.has(instant) {
      case.period.elapsed.has(instant) and any region in case.terms.regions {
        case.is_down(source, region, instant) and not case.is_excused(region, instant)
      }
    }
  }

  regions = case.terms.regions.map(name => region_of(case, survey, source, name))
  Account {
    down: measured(case, source, regions, :down),
    long_enough: measured(case, source, regions, :long_enough),
    unexcused: measured(case, source, regions, :unexcused),
    counted: measured(case, source, regions, :counted),
  }
}

// Returns just one of an account's sets.
pub fn time_by(case: Case, survey: Survey, source: Source, measure: Measure) -> TimeSet {
  proved require survey.is_right(case)

  claim every instant: Moment { result.has(instant) == case.counts(source, measure, instant) }

  regions = case.terms.regions.map(name => region_of(case, survey, source, name))
  measured(case, source, regions, measure)
}

fn region_of(case: Case, survey: Survey, source: Source, name: Str) -> downtime.Region {
  proved require survey.is_right(case) and case.terms.regions.has(name)

  claim every instant: Moment {
    result.down.has(instant) == case.is_down(source, name, instant)
      and result.up.has(instant) == case.is_up(source, name, instant)
      and result.excused.has(instant) == case.is_excused(name, instant)
  }

  down = match source {
    :latest_versions => incidents.admitted(incidents.latest(case.saved.incidents.values()), name)
    :all_versions => incidents.admitted(case.saved.incidents.values().flat_map(all => all), name)
    :all_until_closed => {
      incidents.admitted(
        case.saved.incidents.values().flat_map(all => incidents.with_later_ends(all)),
        name,
      )
    }
    :probe_results => survey.standings[name].down
  }

  up = if source == :probe_results { survey.standings[name].up() } else { TimeSet.empty() }
  downtime.Region { down, up, excused: survey.excused[name] }
}

// An outage is measured whole, and only then cut at the edges of the month.
fn measured(case: Case, source: Source, regions: [downtime.Region], measure: Measure) -> TimeSet {
  proved require are_regions_of(case, source, :counted, regions)

  claim every instant: Moment { result.has(instant) == case.counts(source, measure, instant) }

  heeded: List<downtime.Region> = if heeds_excuses(measure) {
    copy regions
  } else {
    regions.map(region => downtime.Region { ..region, excused: TimeSet.empty() })
  }

  proof agrees_with_case(case, source, measure, heeded)
  downtime.counted(
    heeded,
    case.terms.down_when,
    minimum_for(case, measure),
    max_gap_for(case, source),
  ).within(case.period.elapsed)
}

// These three are kept apart from `Case.counts`, which checks them.
table heeds_excuses(measure: Measure) -> Bool {
  :down or :long_enough  => false
  :unexcused or :counted => true
}

fn minimum_for(case: Case, measure: Measure) -> Duration {
  match measure {
    :down | :unexcused => 0s
    :long_enough | :counted => case.terms.minimum_outage()
  }
}

fn max_gap_for(case: Case, source: Source) -> Duration {
  if source == :probe_results { case.terms.probe_terms().max_gap() } else { 0s }
}

// These are the covered regions' times as the source has them, with excuses if the measure heeds
// them.
spec fn are_regions_of(
  case: Case,
  source: Source,
  measure: Measure,
  regions: [downtime.Region],
) -> Bool {
  regions.size == case.terms.regions.size and every at, name in case.terms.regions {
    every instant: Moment {
      regions[at].down.has(instant) == case.is_down(source, name, instant)
        and regions[at].up.has(instant) == case.is_up(source, name, instant)
        and regions[at].excused.has(instant)
          == (heeds_excuses(measure) and case.is_excused(name, instant))
    }
  }
}
