// Decides which downtime belongs to one outage, and whether that's long enough to count.
import ./spans { Span, TimeSet }

// Returns the part of `down` that's in outages of at least `minimum`. Time that's neither down nor
// up is unknown. Up to `max_gap` of it doesn't end an outage, and isn't part of its length.
pub fn lasting(down: TimeSet, up: TimeSet, minimum: Duration, max_gap: Duration) -> TimeSet {
  claim every instant: Moment {
    result.has(instant) == lasts(at => down.has(at), at => up.has(at), minimum, max_gap, instant)
  }

  if minimum <= 0s { return down }
  outages = down.union(short_gaps(down, up, max_gap))
  long = outages.spans.filter(outage => down.within(outage).length() >= minimum)
  down.intersection(TimeSet.of(long))
}

fn short_gaps(down: TimeSet, up: TimeSet, max_gap: Duration) -> TimeSet {
  claim every instant: Moment {
    result.has(instant) == is_in_short_gap(at => down.has(at), at => up.has(at), max_gap, instant)
  }

  var gaps = List<Span>()
  for at in 1..down.spans.size {
    gap = Span { start: down.spans[at - 1].end, end: down.spans[at].start }
    if gap.length() <= max_gap and not up.overlaps(gap) { gaps.push(gap) }
  }

  TimeSet.of(gaps)
}

// ## The rules, stated for one instant

// The instant is down, and in a stretch that only short gaps break, of which `minimum` is down.
pub spec fn lasts(
  is_down: fn(Moment) -> Bool,
  is_up: fn(Moment) -> Bool,
  minimum: Duration,
  max_gap: Duration,
  instant: Moment,
) -> Bool {
  is_down(instant)
    and (minimum <= 0s or any outage: Span {
      outage.has(instant)
        and (every other: Moment {
          if outage.has(other) {
            is_down(other) or is_in_short_gap(is_down, is_up, max_gap, other)
          }
        })
        and any part: TimeSet {
          part.micros() >= minimum.micros() and every other: Moment {
            if part.has(other) { outage.has(other) and is_down(other) }
          }
        }
    })
}

spec fn is_in_short_gap(
  is_down: fn(Moment) -> Bool,
  is_up: fn(Moment) -> Bool,
  max_gap: Duration,
  instant: Moment,
) -> Bool {
  any gap: Span {
    gap.has(instant)
      and gap.length() <= max_gap
      and is_down(gap.start - 1us)
      and is_down(gap.end)
      and every other: Moment {
        if gap.has(other) { not is_down(other) and not is_up(other) }
      }
  }
}
