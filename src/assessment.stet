// Sets the supplier's account of one month beside the probes', and finds what's in dispute.
import ./allowance
import ./calendar { Period }
import ./contract { Contract, Name }
import ./downtime
import ./history { History }
import ./incidents
import ./maintenance
import ./outages
import ./probes { Findings }
import ./spans { Span, TimeSet }
import ./vote { Standing }

// All that a report is made from.
pub data Case { terms: Contract, period: Period, saved: History, findings: Map<Name, Findings> }

// Whose word is taken for when a region was down.
pub type Source =
  | latest_versions
  | all_versions
  | all_until_closed  // but an open version stops at the first end that a later one gives
  | probe_results

// Which of the contract's rules are applied to the time that was down. Only what's `counted` earns
// a credit.
pub table Measure | needs_minimum: Bool | heeds_excuses: Bool {
  down            | false               | false
  long_enough     | true                | false
  unexcused       | false               | true
  counted         | true                | true
}

// One side's account of the month, by each Measure.
pub data Account { down: TimeSet, long_enough: TimeSet, unexcused: TimeSet, counted: TimeSet }

// What the status history has to say about time that's in dispute.
pub table Admission | description: Str {
  never_admitted    | "never admitted"
  edited_out        | "admitted, and later edited out"
  posted_too_short  | "admitted, but as too short to count"
}

pub data Dispute { span: Span, admission: Admission }

// What the probes of each covered region found, in the contract's order.
pub type Standings = Map<Name, Standing>

// What the accounts and the evidence both need to know of the covered regions.
pub data Survey {
  standings: Standings,
  excused: Map<Name, TimeSet>,
  past_allowance_from: Moment?,  // the first reported time that only the allowance left unexcused
}

pub data Assessment {
  survey: Survey,
  admitted: Account,
  observed: Account,
  disputed: TimeSet,
  claimed: TimeSet,
  disputes: List<Dispute>,  // `disputed`, in order and split by what was admitted
  unconfirmed: TimeSet,     // edited out of incidents, and not observed, so not claimed
  still_open: List<Text>,   // the ids of incidents that have no end, and admit some reported time
}

pub fn assess(case: Case) -> Assessment {
  require every region in case.terms.regions { case.findings.has(region) }

  claim result.survey.is_right(case)
  claim result.admitted.is_right(case, :latest_versions)
  claim result.observed.is_right(case, :probe_results)

  // All that was observed is disputed, apart from the minutes of which some part is admitted.
  claim every instant: Moment {
    result.disputed.has(instant)
      == (result.observed.counted.has(instant)
        and not result.admitted.counted.has_part_of_minute(instant))
  }

  // Whatever is disputed was in this month, isn't admitted already, and was found down in a
  // covered region that had no excuse.
  claim every instant: Moment {
    if result.disputed.has(instant) {
      case.period.elapsed.has(instant)
        and not result.admitted.counted.has(instant)
        and any region in case.terms.regions {
          case.is_down(:probe_results, region, instant) and not case.is_excused(region, instant)
        }
    }
  }

  claim every instant: Moment {
    result.claimed.has(instant)
      == (result.admitted.counted.has(instant) or result.disputed.has(instant))
  }

  claim every instant: Moment {
    result.unconfirmed.has(instant)
      == (case.counts(:all_until_closed, :counted, instant)
        and not result.admitted.unexcused.has(instant)
        and not result.observed.unexcused.has(instant))
  }

  claim case.is_first_past_allowance(result.survey.past_allowance_from)

  claim result.still_open.is_sorted() and every id: Text {
    result.still_open.has(id)
      == (case.saved.incidents.get(id) is some(versions)
        and incidents.is_open(versions, case.terms.regions, case.period.elapsed))
  }

  // The stretches are the disputed time, in order and each once, and their labels are true of it.
  claim splits(result.disputes, result.disputed)
  claim every dispute in result.disputes {
    every instant: Moment {
      if dispute.span.has(instant) { dispute.admission == case.admission_at(instant) }
    }
  }

  // The supplier isn't accused of hiding time that it posted, and that would have counted.
  claim every dispute in result.disputes {
    every instant: Moment {
      if dispute.span.has(instant) and dispute.admission == :never_admitted {
        not case.counts(:all_versions, :counted, instant)
      }
    }
  }

  survey = Survey.of(case)
  admitted = Account.of(case, survey, :latest_versions)
  observed = Account.of(case, survey, :probe_results)
  ever_posted = time_by(case, survey, :all_versions, :unexcused)
  ever_counted = time_by(case, survey, :all_until_closed, :counted)

  // A check can't say which part of its minute was down, so a minute that's partly admitted stands.
  disputed = observed.counted.without(admitted.counted.rounded_out())
  Assessment {
    survey,
    admitted,
    observed,
    disputed,
    claimed: admitted.counted.union(disputed),
    disputes: classify(disputed, admitted.unexcused, ever_posted),
    unconfirmed: ever_counted.without(admitted.unexcused.union(observed.unexcused)),
    still_open: incidents.still_open(case.saved.incidents, case.terms.regions, case.period.elapsed),
  }
}

// Whatever is called observed rests on enough different probes, each with a failed check in that
// minute, or on both sides of it and no further apart than was agreed. So it's never a gap, and
// never later than those probes' last failing minutes.
pub proof fn observed_time_rests_on_failed_checks(case: Case, instant: Moment) {
  require every region in case.terms.regions { case.findings.has(region) }
  require assess(case).observed.down.has(instant) or assess(case).observed.counted.has(instant)

  spec terms = case.terms.probe_terms()
  claim match case.terms.down_when {
    :any_region => any region in case.terms.regions {
      vote.witnesses(case.findings[region], terms, instant) >= terms.minimum_failing
    }
    :every_region => every region in case.terms.regions {
      vote.witnesses(case.findings[region], terms, instant) >= terms.minimum_failing
    }
  }

  prove case.counts(:probe_results, :down, instant)
  prove every region in case.terms.regions {
    if case.is_down(:probe_results, region, instant) {
      vote.votes(case.findings[region], terms, :down, instant) >= terms.minimum_failing
    }
  }

  prove every region in case.terms.regions {
    vote.votes(case.findings[region], terms, :down, instant)
      <= vote.witnesses(case.findings[region], terms, instant)
  } by {
    vote.failing_votes_have_witnesses(case.findings[region], terms, instant)
  }
}

// We never tell the supplier that it took back time which it still shows, or that our probes don't
// confirm time which they do, however short those outages are.
pub proof fn unconfirmed_time_is_shown_by_neither(case: Case, source: Source, instant: Moment) {
  require every region in case.terms.regions { case.findings.has(region) }
  require source is :latest_versions | :probe_results and assess(case).unconfirmed.has(instant)

  claim match case.terms.down_when {
    :any_region => every region in case.terms.regions {
      case.is_excused(region, instant) or not case.is_down(source, region, instant)
    }
    :every_region => any region in case.terms.regions { not case.is_down(source, region, instant) }
  }
}

// A supplier that only ever closes its incidents is never told that it edited time out of them.
pub proof fn closing_edits_nothing_out(case: Case, instant: Moment) {
  require every region in case.terms.regions { case.findings.has(region) }
  require every versions in case.saved.incidents.values() { incidents.was_only_closed(versions) }

  claim not assess(case).unconfirmed.has(instant)

  prove if case.counts(:all_until_closed, :counted, instant) {
    case.counts(:latest_versions, :unexcused, instant)
  }
}

// However much is announced, and in whichever regions, no more of a month is excused than the
// contract allows.
pub proof fn excused_time_fits_the_allowance(case: Case, minutes: Int, excused: TimeSet) {
  require case.terms.maintenance_allowance_minutes is some(agreed) and agreed == minutes
  require every instant: Moment {
    if excused.has(instant) {
      case.period.month.has(instant)
        and any region in case.terms.regions { case.is_excused(region, instant) }
    }
  }

  claim excused.micros() <= minutes * 60_000_000

  allowance.fits(at => case.is_booked(at), case.period.month, 1m * minutes, excused)
}

// Agreeing an allowance can only take excuses away, and without one the notices alone decide.
pub proof fn an_allowance_excuses_nothing_new(case: Case, region: Str, instant: Moment) {
  spec unlimited = Case {
    ..case,
    terms: Contract { ..case.terms, maintenance_allowance_minutes: none },
  }

  claim if case.is_excused(region, instant) { unlimited.is_excused(region, instant) }
  claim unlimited.is_excused(region, instant) == case.is_excusable(region, instant)
}

// ## The rules, stated for one instant from the saved history and the checks

pub spec fn Case.is_down(self, source: Source, region: Str, instant: Moment) -> Bool {
  match source {
    :latest_versions => any versions in @saved.incidents.values() {
      incidents.admits(versions[versions.size - 1], region, instant)
    }
    :all_versions => any versions in @saved.incidents.values() {
      any version in versions { incidents.admits(version, region, instant) }
    }
    :all_until_closed => any versions in @saved.incidents.values() {
      incidents.admits_until_closed(versions, region, instant)
    }
    :probe_results =>
      @findings.get(region) is some(found) and vote.shows_down(found, @terms.probe_terms(), instant)
  }
}

// Only the probes can find a region up.
spec fn Case.is_up(self, source: Source, region: Str, instant: Moment) -> Bool {
  source == :probe_results
    and @findings.get(region) is some(found)
    and vote.shows_up(found, @terms.probe_terms(), instant)
}

pub spec fn Survey.is_right(self, case: Case) -> Bool {
  every region in case.terms.regions { @is_right_in(case, region) }
}

spec fn Survey.is_right_in(self, case: Case, region: Str) -> Bool {
  case.findings.has(region)
    and @standings.has(region)
    and @standings[region].is_right(case.findings[region], case.terms.probe_terms())
    and @excused.has(region)
    and every instant: Moment {
      @excused[region].has(instant) == case.is_excused(region, instant)
    }
}

pub spec fn Case.is_excused(self, region: Str, instant: Moment) -> Bool {
  @is_excusable(region, instant) and not @is_used_up(instant)
}

// It would be excused if there were no allowance.
spec fn Case.is_excusable(self, region: Str, instant: Moment) -> Bool {
  any versions in @saved.maintenance.values() {
    maintenance.can_excuse(versions, region, @terms.maintenance_notice(), instant)
  }
}

// It uses the allowance, if any is left.
spec fn Case.is_booked(self, instant: Moment) -> Bool {
  any region in @terms.regions {
    any versions in @saved.maintenance.values() {
      maintenance.books(versions, region, @terms.maintenance_notice(), instant)
    }
  }
}

spec fn Case.is_used_up(self, instant: Moment) -> Bool {
  @terms.maintenance_allowance() is some(limit)
    and allowance.is_used_up(at => @is_booked(at), @period.month, limit, instant)
}

spec fn Case.has_used_up(self, used_up: TimeSet) -> Bool {
  every instant: Moment { used_up.has(instant) == @is_used_up(instant) }
}

// It's reported time, and would have been excused in a covered region but for the allowance.
spec fn Case.is_past_allowance(self, instant: Moment) -> Bool {
  @period.elapsed.has(instant) and any region in @terms.regions {
    @is_excusable(region, instant) and not @is_excused(region, instant)
  }
}

spec fn Case.is_first_past_allowance(self, found: Moment?) -> Bool {
  (if found is some(first) { @is_past_allowance(first) }) and every instant: Moment {
    if @is_past_allowance(instant) { found is some(first) and first <= instant }
  }
}

// The instant is in this month and in an outage. If the measure asks for it, the outage reaches the
// minimum, and the regions that it rests on have no excuse.
spec fn Case.counts(self, source: Source, measure: Measure, instant: Moment) -> Bool {
  minimum = if measure.needs_minimum { @terms.minimum_outage() } else { 0s }
  max_gap = if source == :probe_results { @terms.probe_terms().max_gap() } else { 0s }
  @period.elapsed.has(instant) and match @terms.down_when {
    :any_region => any region in @terms.regions {
      not (measure.heeds_excuses and @is_excused(region, instant))
        and outages.lasts(
          at => @is_down(source, region, at),
          at => @is_up(source, region, at),
          minimum,
          max_gap,
          instant,
        )
    }
    :every_region => not (measure.heeds_excuses
        and any region in @terms.regions { @is_excused(region, instant) })
      and outages.lasts(
        at => every region in @terms.regions { @is_down(source, region, at) },
        at => any region in @terms.regions { @is_up(source, region, at) },
        minimum,
        max_gap,
        instant,
      )
  }
}

spec fn Account.is_right(self, case: Case, source: Source) -> Bool {
  every instant: Moment {
    @down.has(instant) == case.counts(source, :down, instant)
      and @long_enough.has(instant) == case.counts(source, :long_enough, instant)
      and @unexcused.has(instant) == case.counts(source, :unexcused, instant)
      and @counted.has(instant) == case.counts(source, :counted, instant)
  }
}

spec fn Case.admission_at(self, instant: Moment) -> Admission {
  if @shows_part_of_minute(:latest_versions, instant) { return :posted_too_short }
  if @shows_part_of_minute(:all_versions, instant) { :edited_out } else { :never_admitted }
}

spec fn Case.shows_part_of_minute(self, source: Source, instant: Moment) -> Bool {
  any other: Moment {
    @counts(source, :unexcused, other) and other.round_down(1m) == instant.round_down(1m)
  }
}

spec fn splits(disputes: [Dispute], disputed: TimeSet) -> Bool {
  (every instant: Moment {
    disputed.has(instant) == any dispute in disputes { dispute.span.has(instant) }
  })
    and every later in 0..disputes.size {
      every earlier in 0..later { disputes[earlier].span.end <= disputes[later].span.start }
    }
}

// ## Working them out

fn Survey.of(case: Case) -> Survey {
  require every region in case.terms.regions { case.findings.has(region) }

  claim result.is_right(case)
  claim case.is_first_past_allowance(result.past_allowance_from)

  used_up = case.used_up()
  var survey = Survey {
    standings: Map(),
    excused: Map(),
    past_allowance_from: case.first_past_allowance(used_up),
  }

  for at, region in case.terms.regions {
    invariant every done in case.terms.regions[..at] { survey.is_right_in(case, done) }

    survey.standings[region] = Standing.of(case.findings[region], case.terms.probe_terms())
    survey.excused[region] = case.excusable(region).without(used_up)
  }

  survey
}

fn Case.region(self, survey: Survey, source: Source, name: Str) -> downtime.Region {
  proved require survey.is_right(self) and @terms.regions.has(name)

  claim every instant: Moment {
    result.down.has(instant) == @is_down(source, name, instant)
      and result.up.has(instant) == @is_up(source, name, instant)
      and result.excused.has(instant) == @is_excused(name, instant)
  }

  down = match source {
    :latest_versions => incidents.admitted(incidents.latest(@saved.incidents.values()), name)
    :all_versions => incidents.admitted(@saved.incidents.values().flat_map(all => all), name)
    :all_until_closed => {
      incidents.admitted(
        @saved.incidents.values().flat_map(all => incidents.with_later_ends(all)),
        name,
      )
    }
    :probe_results => survey.standings[name].down
  }

  up = if source == :probe_results { survey.standings[name].up() } else { TimeSet.empty() }
  downtime.Region { down, up, excused: survey.excused[name] }
}

fn Case.minimum(self, measure: Measure) -> Duration {
  if measure.needs_minimum { @terms.minimum_outage() } else { 0s }
}

fn Case.max_gap(self, source: Source) -> Duration {
  if source == :probe_results { @terms.probe_terms().max_gap() } else { 0s }
}

// Returns the rest of the month from when the allowance is used up, which is the same in every
// region.
fn Case.used_up(self) -> TimeSet {
  claim @has_used_up(result)

  limit = @terms.maintenance_allowance() else return TimeSet.empty()
  allowance.used_up(@booked(), @period.month, limit)
}

fn Case.booked(self) -> TimeSet {
  claim every instant: Moment { result.has(instant) == @is_booked(instant) }

  notices = @saved.maintenance.values()
  TimeSet.union_of(
    @terms.regions.map(region => maintenance.booked(notices, region, @terms.maintenance_notice()))
  )
}

fn Case.first_past_allowance(self, used_up: TimeSet) -> Moment? {
  proved require @has_used_up(used_up)

  claim @is_first_past_allowance(result)

  if used_up.spans.is_empty() { return none }
  excusable = TimeSet.union_of(@terms.regions.map(region => @excusable(region)))
  excusable.intersection(used_up).within(@period.elapsed).spans.first()?.start
}

fn Case.excusable(self, region: Str) -> TimeSet {
  claim every instant: Moment { result.has(instant) == @is_excusable(region, instant) }

  maintenance.excusable(@saved.maintenance.values(), region, @terms.maintenance_notice())
}

fn Account.of(case: Case, survey: Survey, source: Source) -> Account {
  proved require survey.is_right(case)

  claim result.is_right(case, source)
  claim every instant: Moment {
    if result.counted.has(instant) {
      case.period.elapsed.has(instant) and any region in case.terms.regions {
        case.is_down(source, region, instant) and not case.is_excused(region, instant)
      }
    }
  }

  regions = case.terms.regions.map(name => case.region(survey, source, name))
  Account {
    down: measured(case, source, regions, :down),
    long_enough: measured(case, source, regions, :long_enough),
    unexcused: measured(case, source, regions, :unexcused),
    counted: measured(case, source, regions, :counted),
  }
}

// Returns just one of an account's sets.
fn time_by(case: Case, survey: Survey, source: Source, measure: Measure) -> TimeSet {
  proved require survey.is_right(case)

  claim every instant: Moment { result.has(instant) == case.counts(source, measure, instant) }

  regions = case.terms.regions.map(name => case.region(survey, source, name))
  measured(case, source, regions, measure)
}

// An outage is measured whole, and only then cut at the edges of the month.
fn measured(case: Case, source: Source, regions: [downtime.Region], measure: Measure) -> TimeSet {
  proved require are_regions_of(case, source, :counted, regions)

  claim every instant: Moment { result.has(instant) == case.counts(source, measure, instant) }

  heeded: List<downtime.Region> = if measure.heeds_excuses {
    copy regions
  } else {
    regions.map(region => downtime.Region { ..region, excused: TimeSet.empty() })
  }

  proof agrees_with_case(case, source, measure, heeded)
  downtime.counted(heeded, case.terms.down_when, case.minimum(measure), case.max_gap(source))
    .within(case.period.elapsed)
}

// These are the covered regions' times as the source has them, with excuses if the measure heeds
// them.
spec fn are_regions_of(
  case: Case,
  source: Source,
  measure: Measure,
  regions: [downtime.Region],
) -> Bool {
  regions.size == case.terms.regions.size and every at, name in case.terms.regions {
    every instant: Moment {
      regions[at].down.has(instant) == case.is_down(source, name, instant)
        and regions[at].up.has(instant) == case.is_up(source, name, instant)
        and regions[at].excused.has(instant)
          == (measure.heeds_excuses and case.is_excused(name, instant))
    }
  }
}

// Given each region's times, the rule in downtime.stet comes to the same as `Case.counts`.
proof fn agrees_with_case(
  case: Case,
  source: Source,
  measure: Measure,
  regions: [downtime.Region],
) {
  require are_regions_of(case, source, measure, regions)

  claim every instant: Moment {
    case.counts(source, measure, instant)
      == (case.period.elapsed.has(instant)
        and downtime.counts(
          regions,
          case.terms.down_when,
          case.minimum(measure),
          case.max_gap(source),
          instant,
        ))
  }

  prove every at, name in case.terms.regions {
    lasts_alike_in(case, source, name, regions[at])
  } by {
    agrees_in_region(case, source, name, regions[at])
  }

  outages.lasts_alike(
    at => every region in case.terms.regions { case.is_down(source, region, at) },
    at => any region in case.terms.regions { case.is_up(source, region, at) },
    at => not regions.is_empty() and every region in regions { region.down.has(at) },
    at => any region in regions { region.up.has(at) },
  )
}

spec fn lasts_alike_in(case: Case, source: Source, name: Str, region: downtime.Region) -> Bool {
  every minimum: Duration {
    every max_gap: Duration {
      every instant: Moment {
        outages.lasts(
          at => case.is_down(source, name, at),
          at => case.is_up(source, name, at),
          minimum,
          max_gap,
          instant,
        )
          == outages.lasts(
            at => region.down.has(at),
            at => region.up.has(at),
            minimum,
            max_gap,
            instant,
          )
      }
    }
  }
}

proof fn agrees_in_region(case: Case, source: Source, name: Str, region: downtime.Region) {
  require every instant: Moment {
    region.down.has(instant) == case.is_down(source, name, instant)
      and region.up.has(instant) == case.is_up(source, name, instant)
  }

  claim lasts_alike_in(case, source, name, region)

  outages.lasts_alike(
    at => case.is_down(source, name, at),
    at => case.is_up(source, name, at),
    at => region.down.has(at),
    at => region.up.has(at),
  )
}

fn classify(disputed: TimeSet, posted: TimeSet, ever_posted: TimeSet) -> List<Dispute> {
  claim splits(result, disputed)
  claim every dispute in result {
    every instant: Moment {
      if dispute.span.has(instant) {
        dispute.admission
          == if posted.has_part_of_minute(instant) {
            Admission.posted_too_short
          } else if ever_posted.has_part_of_minute(instant) {
            Admission.edited_out
          } else {
            Admission.never_admitted
          }
      }
    }
  }

  shown_now = posted.rounded_out()
  shown_once = ever_posted.rounded_out()
  not_shown = disputed.without(shown_now)
  all = labeled(disputed.intersection(shown_now), :posted_too_short)
    + labeled(not_shown.intersection(shown_once), :edited_out)
    + labeled(not_shown.without(shown_once), :never_admitted)
  prove are_apart(all)
  in_order = all.sorted_by(dispute => dispute.span.start)
  prove are_apart(in_order)
  in_order
}

spec fn are_apart(disputes: [Dispute]) -> Bool {
  every later in 0..disputes.size {
    every earlier in 0..later {
      disputes[earlier].span.end <= disputes[later].span.start
        or disputes[later].span.end <= disputes[earlier].span.start
    }
  }
}

fn labeled(set: TimeSet, admission: Admission) -> List<Dispute> {
  claim splits(result, set) and every dispute in result { dispute.admission == admission }

  set.spans.map(span => Dispute { span, admission })
}
