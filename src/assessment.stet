// Sets the supplier's account of one month beside the probes', and finds what's in dispute.
import time
import ./contract { Contract, Name }
import ./downtime
import ./history { History, Incident, Version }
import ./incidents
import ./maintenance
import ./probes { Findings }
import ./spans { Span, TimeSet }

pub data Period {
  month: Span,
  elapsed: Span,  // the month's whole minutes so far
  watched: Span,  // that and enough on each side to measure an outage that crosses the month's edge
}

// Returns none if the month's first minute isn't over.
pub fn Period.of(month: time.YearMonth, terms: Contract, now: Moment) -> Period? {
  start = month.first_day().start_of_day()
  end = month.last_day().start_of_day() + 24h
  latest = now.round_down(1m)
  margin = terms.minimum_outage()
  Period {
    month: Span { start, end },
    elapsed: try Span.between(start, min(end, latest)),
    watched: try Span.between(start - margin, min(end + margin, latest)),
  }
}

// One side's account of the month. Each set is a part of the one before.
pub data Account { down: TimeSet, long_enough: TimeSet, counted: TimeSet }

// What the status history has to say about time that's in dispute.
pub table Admission | description: Str {
  never_admitted    | "never admitted"
  edited_out        | "admitted, and later edited out"
  posted_too_short  | "admitted, but as too short to count"
}

pub data Dispute { span: Span, admission: Admission }

pub data Assessment {
  admitted: Account,
  observed: Account,
  disputed: TimeSet,
  claimed: TimeSet,
  disputes: List<Dispute>,  // `disputed`, in order and split by what was admitted
  unconfirmed: TimeSet,     // only admitted by earlier versions, and not observed, so not claimed
}

pub fn assess(
  terms: Contract,
  period: Period,
  saved: History,
  findings: Map<Name, Findings>,
) -> Assessment {
  require every region in terms.regions { findings.has(region) }

  // Whatever is disputed was in this month, isn't admitted already, and has a failed check behind
  // it in a covered region that had no excuse.
  claim every instant: Moment {
    if result.disputed.has(instant) {
      period.elapsed.has(instant)
        and not result.admitted.counted.has(instant)
        and any region in terms.regions {
          findings[region].shows_down(instant) and not is_excused(terms, saved, region, instant)
        }
    }
  }

  claim every instant: Moment {
    result.claimed.has(instant)
      == (result.admitted.counted.has(instant) or result.disputed.has(instant))
  }

  entries = saved.incidents.values()
  latest = incidents.latest(entries)
  all_versions = entries.flat_map(versions => versions)
  posted = terms.regions.map(
    region => with_excuses(terms, saved, region, incidents.admitted(latest, region))
  )
  ever_posted = terms.regions.map(
    region => with_excuses(terms, saved, region, incidents.admitted(all_versions, region))
  )
  probed = terms.regions.map(region => with_excuses(terms, saved, region, findings[region].down()))

  admitted = account(terms, period, posted)
  observed = account(terms, period, probed)

  // A check can't say which part of its minute was down, so a minute that's partly admitted stands.
  disputed = observed.counted.without(admitted.counted.rounded_out())
  Assessment {
    admitted,
    observed,
    disputed,
    claimed: admitted.counted.union(disputed),
    disputes: classify(terms, disputed, posted, ever_posted),
    unconfirmed: account(terms, period, ever_posted).counted
      .without(admitted.counted.union(observed.counted)),
  }
}

spec fn is_excused(terms: Contract, saved: History, region: Str, instant: Moment) -> Bool {
  any versions in saved.maintenance.values() {
    maintenance.excuses(versions, region, terms.maintenance_notice(), instant)
  }
}

fn with_excuses(
  terms: Contract,
  saved: History,
  region: Str,
  take down: TimeSet,
) -> downtime.Region {
  claim result.down == old down
  claim every instant: Moment {
    result.excused.has(instant) == is_excused(terms, saved, region, instant)
  }

  excused = maintenance.excused(saved.maintenance.values(), region, terms.maintenance_notice())
  downtime.Region { down, excused }
}

// An outage is measured whole, and only then cut at the edges of the month.
fn account(terms: Contract, period: Period, regions: [downtime.Region]) -> Account {
  claim every instant: Moment {
    if result.counted.has(instant) {
      period.elapsed.has(instant)
        and any region in regions { region.down.has(instant) and not region.excused.has(instant) }
    }
  }

  unexcused = regions.map(region => downtime.Region { down: region.down, excused: TimeSet.empty() })
  minimum = terms.minimum_outage()
  Account {
    down: downtime.counted(unexcused, terms.down_when, 0s).within(period.elapsed),
    long_enough: downtime.counted(unexcused, terms.down_when, minimum).within(period.elapsed),
    counted: downtime.counted(regions, terms.down_when, minimum).within(period.elapsed),
  }
}

fn classify(
  terms: Contract,
  disputed: TimeSet,
  posted: [downtime.Region],
  ever_posted: [downtime.Region],
) -> List<Dispute> {
  shown_now = downtime.counted(posted, terms.down_when, 0s).rounded_out()
  shown_once = downtime.counted(ever_posted, terms.down_when, 0s).rounded_out()
  all = labeled(disputed.intersection(shown_now), :posted_too_short)
    + labeled(disputed.intersection(shown_once).without(shown_now), :edited_out)
    + labeled(disputed.without(shown_once), :never_admitted)
  all.sorted_by(dispute => dispute.span.start)
}

fn labeled(set: TimeSet, admission: Admission) -> List<Dispute> {
  set.spans.map(span => Dispute { span, admission })
}
