// Finds when a month's maintenance has used up the contract's allowance.
import ./spans { Span, TimeSet }

// Returns the rest of the month, from when `booked` has taken the whole allowance.
pub fn used_up(booked: TimeSet, month: Span, allowance: Duration) -> TimeSet {
  claim every instant: Moment {
    result.has(instant) == is_used_up(at => booked.has(at), month, allowance, instant)
  }

  if allowance <= 0s { return TimeSet.of([month]) }
  var left = allowance
  for span in booked.within(month).spans {
    if span.length() >= left {
      return TimeSet.of([Span.between(span.start + left, month.end) else return TimeSet.empty()])
    }

    left -= span.length()
  }

  TimeSet.empty()
}

// The instant is in the month, and the time that's booked before it is the whole allowance or more.
pub spec fn is_used_up(
  is_booked: fn(Moment) -> Bool,
  month: Span,
  allowance: Duration,
  instant: Moment,
) -> Bool {
  month.has(instant) and micros_booked(is_booked, month.start, instant) >= allowance.micros()
}

spec fn micros_booked(is_booked: fn(Moment) -> Bool, from: Moment, to: Moment) -> Int {
  range_list(from.micros(), to.micros())
    .count(micro => Moment.checked_from_micros(micro) is some(at) and is_booked(at))
}
