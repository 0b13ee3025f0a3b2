// Sets the supplier's account of one month beside the probes', and finds what's in dispute.
import ./accounts { Account }
import ./cases { Case, Source }
import ./disputes { Dispute }
import ./incidents
import ./spans { TimeSet }
import ./surveys { Survey }
import ./vote

pub data Assessment {
  survey: Survey,
  admitted: Account,
  observed: Account,
  disputed: TimeSet,
  claimed: TimeSet,
  disputes: List<Dispute>,  // `disputed`, in order and split by what was admitted
  unconfirmed: TimeSet,     // edited out of incidents, and not observed, so not claimed
  still_open: List<Text>,   // the ids of incidents that have no end, and admit some reported time
}

pub fn assess(case: Case) -> Assessment {
  require every region in case.terms.regions { case.findings.has(region) }

  claim result.survey.is_right(case)
  claim result.admitted.is_right(case, :latest_versions)
  claim result.observed.is_right(case, :probe_results)

  // All that was observed is disputed, apart from the minutes of which some part is admitted.
  claim every instant: Moment {
    result.disputed.has(instant)
      == (result.observed.counted.has(instant)
        and not result.admitted.counted.has_part_of_minute(instant))
  }

  // Whatever is disputed was in this month, isn't admitted already, and was found down in a
  // covered region that had no excuse.
  claim every instant: Moment {
    if result.disputed.has(instant) {
      case.period.elapsed.has(instant)
        and not result.admitted.counted.has(instant)
        and any region in case.terms.regions {
          case.is_down(:probe_results, region, instant) and not case.is_excused(region, instant)
        }
    }
  }

  claim every instant: Moment {
    result.claimed.has(instant)
      == (result.admitted.counted.has(instant) or result.disputed.has(instant))
  }

  claim every instant: Moment {
    result.unconfirmed.has(instant)
      == (case.counts(:all_until_closed, :counted, instant)
        and not result.admitted.unexcused.has(instant)
        and not result.observed.unexcused.has(instant))
  }

  claim case.is_first_past_allowance(result.survey.past_allowance_from)

  claim result.still_open.is_sorted() and every id: Text {
    result.still_open.has(id)
      == (case.saved.incidents.get(id) is some(versions)
        and incidents.is_open(versions, case.terms.regions, case.period.elapsed))
  }

  // The stretches are the disputed time, in order and each once, and their labels are true of it.
  claim disputes.splits(result.disputes, result.disputed)
  claim every dispute in result.disputes {
    every instant: Moment {
      if dispute.span.has(instant) { dispute.admission == disputes.admission_at(case, instant) }
    }
  }

  // The supplier isn't accused of hiding time that it posted, and that would have counted.
  claim every dispute in result.disputes {
    every instant: Moment {
      if dispute.span.has(instant) and dispute.admission == :never_admitted {
        not case.counts(:all_versions, :counted, instant)
      }
    }
  }

  survey = Survey.of(case)
  admitted = Account.of(case, survey, :latest_versions)
  observed = Account.of(case, survey, :probe_results)
  ever_posted = accounts.time_by(case, survey, :all_versions, :unexcused)
  ever_counted = accounts.time_by(case, survey, :all_until_closed, :counted)

  // A check can't say which part of its minute was down, so a minute that's partly admitted stands.
  disputed = observed.counted.without(admitted.counted.rounded_out())
  Assessment {
    survey,
    admitted,
    observed,
    disputed,
    claimed: admitted.counted.union(disputed),
    disputes: disputes.classify(disputed, admitted.unexcused, ever_posted),
    unconfirmed: ever_counted.without(admitted.unexcused.union(observed.unexcused)),
    still_open: incidents.still_open(case.saved.incidents, case.terms.regions, case.period.elapsed),
  }
}

// Whatever is called observed rests on enough different probes, each with a failed check in that
// minute, or on both sides of it and no further apart than was agreed. So it's never a gap, and
// never later than those probes' last failing minutes.
pub proof fn observed_time_rests_on_failed_checks(case: Case, instant: Moment) {
  require every region in case.terms.regions { case.findings.has(region) }
  require assess(case).observed.down.has(instant) or assess(case).observed.counted.has(instant)

  spec terms = case.terms.probe_terms()
  claim match case.terms.down_when {
    :any_region => any region in case.terms.regions {
      vote.witnesses(case.findings[region], terms, instant) >= terms.minimum_failing
    }
    :every_region => every region in case.terms.regions {
      vote.witnesses(case.findings[region], terms, instant) >= terms.minimum_failing
    }
  }

  prove case.counts(:probe_results, :down, instant)
  prove every region in case.terms.regions {
    if case.is_down(:probe_results, region, instant) {
      vote.votes(case.findings[region], terms, :down, instant) >= terms.minimum_failing
    }
  }

  prove every region in case.terms.regions {
    vote.votes(case.findings[region], terms, :down, instant)
      <= vote.witnesses(case.findings[region], terms, instant)
  } by {
    vote.failing_votes_have_witnesses(case.findings[region], terms, instant)
  }
}

// We never tell the supplier that it took back time which it still shows, or that our probes don't
// confirm time which they do, however short those outages are.
pub proof fn unconfirmed_time_is_shown_by_neither(case: Case, source: Source, instant: Moment) {
  require every region in case.terms.regions { case.findings.has(region) }
  require source is :latest_versions | :probe_results and assess(case).unconfirmed.has(instant)

  claim match case.terms.down_when {
    :any_region => every region in case.terms.regions {
      case.is_excused(region, instant) or not case.is_down(source, region, instant)
    }
    :every_region => any region in case.terms.regions { not case.is_down(source, region, instant) }
  }
}

// A supplier that only ever closes its incidents is never told that it edited time out of them.
pub proof fn closing_edits_nothing_out(case: Case, instant: Moment) {
  require every region in case.terms.regions { case.findings.has(region) }
  require every versions in case.saved.incidents.values() { incidents.was_only_closed(versions) }

  claim not assess(case).unconfirmed.has(instant)

  prove if case.counts(:all_until_closed, :counted, instant) {
    case.counts(:latest_versions, :unexcused, instant)
  }
}
