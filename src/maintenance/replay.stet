// Works out the rules for one notice and region, by going through its versions in order.
part of maintenance

// The time for which an entry uses the allowance, and the part of that which it can excuse.
data Effect { booked: TimeSet, excusable: TimeSet }

fn Entry.effect(self) -> Effect {
  claim every instant: Moment {
    result.booked.has(instant) == books(@versions, @region, @notice, instant)
      and result.excusable.has(instant) == can_excuse(@versions, @region, @notice, instant)
  }

  // A notice never excuses the time for which it was missing, or a stale copy left out, whatever it
  // says later. Only a clock that went back can have seen it listed after that time.
  claim every at in 1..@versions.size {
    every instant: Moment {
      if @is_missed(at, instant) and result.excusable.has(instant) {
        any earlier in @versions[..at] { instant < earlier.last_seen }
      }
    }
  }

  undone_by = stale.undone_by(@versions)
  var ledger = Ledger {}
  for at in 0..@versions.size {
    invariant ledger.is_right(self, at)

    ledger.add(@step(undone_by, at))
  }

  in_force = ledger.confirmed.union(before(ledger.scheduled, @versions.last()?.gone_at))
  Effect {
    booked: in_force.union(ledger.due_before_return),
    excusable: in_force.without(TimeSet.union_of(ledger.missed_unconfirmed)),
  }
}

fn before(set: TimeSet, limit: Moment?) -> TimeSet { set.before(limit else return set) }

// ## What the versions so far come to

data Ledger {
  scheduled: TimeSet = TimeSet.empty(),
  confirmed: TimeSet = TimeSet.empty(),
  due_before_return: TimeSet = TimeSet.empty(),
  missed_unconfirmed: List<TimeSet> = [],  // joined only at the end, since there may be thousands
}

spec fn Ledger.is_right(self, entry: Entry, count: Int) -> Bool {
  every instant: Moment {
    @scheduled.has(instant) == entry.is_scheduled(count, instant)
      and @confirmed.has(instant) == entry.is_confirmed(count, instant)
      and @due_before_return.has(instant) == entry.is_due_before_return(count, instant)
      and (any set in @missed_unconfirmed { set.has(instant) })
        == entry.is_missed_unconfirmed(count, instant)
  }
}

fn Ledger.add(edit self, step: Step) {
  // These two are about the time before the version came.
  if not step.missed.spans.is_empty() { @missed_unconfirmed.push(step.missed.without(@confirmed)) }
  if step.resumed_at is some(resumed) {
    @due_before_return = TimeSet.union_of([@due_before_return, @scheduled.before(resumed)])
  }

  // A late version can keep what's scheduled, but can't add to it.
  kept = if step.gives_notice { step.window } else { @scheduled.intersection(step.window) }
  @scheduled = before(@scheduled, step.calls_off_from).union(kept)
  @confirmed = TimeSet.union_of([@confirmed, @scheduled.intersection(step.vouched_for)])
}

// ## What one version does

data Step {
  window: TimeSet,
  gives_notice: Bool,
  calls_off_from: Moment?,  // from then on, whatever is outside the window is called off
  vouched_for: TimeSet,
  missed: TimeSet,
  resumed_at: Moment?,
}

// `undone_by` is what `stale.undone_by` found. Only this function has to know of stale copies.
fn Entry.step(self, undone_by: [Int?], at: Int) -> Step {
  proved require 0 <= at < @versions.size and stale.are_all_found(undone_by, @versions)

  claim result.is_right(self, at)

  version = @versions[at]
  previous = @versions.get(at - 1)
  went_at = previous?.gone_at

  // If our clock went back, a late notice that's only put back could otherwise seem timely.
  is_put_back =
    at > 0 and (@versions[at - 1].content == version.content or undone_by[at - 1] is not none)
  step = Step {
    window: window_in(version.content, @region),
    gives_notice: is_timely(version, @notice) and not is_put_back,
    calls_off_from: earlier_of(edited_at(version), went_at),
    vouched_for: TimeSet.until(earlier_of(version.last_seen, version.gone_at)),
    missed: time_between(went_at, version.absent_at),
    resumed_at: if previous is some(went) and resumes(went, version) {
      edited_at(version)
    } else {
      none
    },
  }

  // A stale copy speaks only for its own window. For the rest, the syncs that found it missed the
  // notice, in one run with any on either side that didn't list it at all.
  undoing = undone_by[at] else return step
  while_stale = time_between(went_at else version.first_seen, @versions[undoing].absent_at)
  Step {
    ..step,
    calls_off_from: none,
    vouched_for: step.vouched_for.intersection(step.window),
    missed: step.missed.union(while_stale.without(step.window)),
  }
}

spec fn Step.is_right(self, entry: Entry, at: Int) -> Bool {
  version = entry.versions[at]
  @gives_notice == entry.gives_notice(at)
    and @resumed_at
      == (if at > 0 and resumes(entry.versions[at - 1], version) {
        some(edited_at(version))
      } else {
        none
      })
    and every instant: Moment {
      @window.has(instant) == announces(version.content, entry.region, instant)
        and @vouched_for.has(instant) == entry.vouches_for(at, instant)
        and @missed.has(instant) == (at > 0 and entry.is_missed(at, instant))
        and if at > 0 {
          (@calls_off_from is some(from) and from <= instant and not @window.has(instant))
            == entry.calls_off(at, instant)
        }
    }
}

fn window_in(content: Maintenance, region: Str) -> TimeSet {
  claim every instant: Moment { result.has(instant) == announces(content, region, instant) }

  if names_region(content.regions, region) {
    time_between(content.start, content.end)
  } else {
    TimeSet.empty()
  }
}

// This is empty unless both are given, and in order.
fn time_between(start: Moment?, end: Moment?) -> TimeSet {
  claim every instant: Moment {
    result.has(instant) == (start is some(first) and end is some(last) and first <= instant < last)
  }

  if start is some(first) and end is some(last) and Span.between(first, last) is some(span) {
    TimeSet.of([span])
  } else {
    TimeSet.empty()
  }
}

fn earlier_of(one: Moment, other: Moment?) -> Moment { min(one, other else one) }
