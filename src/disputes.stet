// Splits the disputed time into stretches, each labeled by what the status history said of it.
import ./cases { Case, Source }
import ./spans { Span, TimeSet }

// What the status history has to say about time that's in dispute.
pub table Admission | description: Str {
  never_admitted    | "never admitted"
  edited_out        | "admitted, and later edited out"
  posted_too_short  | "admitted, but as too short to count"
}

pub data Dispute { span: Span, admission: Admission }

// `posted` is the unexcused time that the latest versions admit. `ever_posted` is the same for all
// of the versions.
pub fn classify(disputed: TimeSet, posted: TimeSet, ever_posted: TimeSet) -> List<Dispute> {
  claim splits(result, disputed)
  claim every dispute in result {
    every instant: Moment {
      if dispute.span.has(instant) {
        dispute.admission
          == if posted.has_part_of_minute(instant) {
            Admission.posted_too_short
          } else if ever_posted.has_part_of_minute(instant) {
            Admission.edited_out
          } else {
            Admission.never_admitted
          }
      }
    }
  }

  shown_now = posted.rounded_out()
  shown_once = ever_posted.rounded_out()
  not_shown = disputed.without(shown_now)
  all = labeled(disputed.intersection(shown_now), :posted_too_short)
    + labeled(not_shown.intersection(shown_once), :edited_out)
    + labeled(not_shown.without(shown_once), :never_admitted)
  prove are_apart(all)
  in_order = all.sorted_by(dispute => dispute.span.start)
  prove are_apart(in_order)
  in_order
}

fn labeled(set: TimeSet, admission: Admission) -> List<Dispute> {
  claim splits(result, set) and every dispute in result { dispute.admission == admission }

  set.spans.map(span => Dispute { span, admission })
}

// ## The rules

pub spec fn admission_at(case: Case, instant: Moment) -> Admission {
  if shows_part_of_minute(case, :latest_versions, instant) { return :posted_too_short }
  if shows_part_of_minute(case, :all_versions, instant) { :edited_out } else { :never_admitted }
}

spec fn shows_part_of_minute(case: Case, source: Source, instant: Moment) -> Bool {
  any other: Moment {
    case.counts(source, :unexcused, other) and other.round_down(1m) == instant.round_down(1m)
  }
}

pub spec fn splits(disputes: [Dispute], disputed: TimeSet) -> Bool {
  (every instant: Moment {
    disputed.has(instant) == any dispute in disputes { dispute.span.has(instant) }
  })
    and every later in 0..disputes.size {
      every earlier in 0..later { disputes[earlier].span.end <= disputes[later].span.start }
    }
}

spec fn are_apart(disputes: [Dispute]) -> Bool {
  every later in 0..disputes.size {
    every earlier in 0..later {
      disputes[earlier].span.end <= disputes[later].span.start
        or disputes[later].span.end <= disputes[earlier].span.start
    }
  }
}
