// Finds when a month's maintenance has used up the contract's allowance.
import ./spans { Span, TimeSet }

// Returns the rest of the month, from when `booked` has taken the whole allowance.
pub fn used_up(booked: TimeSet, month: Span, allowance: Duration) -> TimeSet {
  claim every instant: Moment {
    result.has(instant) == is_used_up(at => booked.has(at), month, allowance, instant)
  }

  if allowance <= 0s { return TimeSet.of([month]) }
  var left = allowance
  spec var done = month.start
  in_month = booked.within(month)
  for index, span in in_month.spans {
    invariant done == if index == 0 { month.start } else { in_month.spans[index - 1].end }
    invariant left > 0s
      and micros_booked(at => booked.has(at), month.start, done)
        == allowance.micros() - left.micros()

    prove in_month.has(span.start) and in_month.has(span.end - 1us)
    proof across(at => booked.has(at), month.start, done, span)
    if span.length() >= left {
      proof runs_out(at => booked.has(at), month, allowance, span.start + left)
      return TimeSet.of([Span.between(span.start + left, month.end) else return TimeSet.empty()])
    }

    left -= span.length()
    spec done = span.end
  }

  proof lasts(at => booked.has(at), month, allowance, done)
  TimeSet.empty()
}

// The instant is in the month, and the time that's booked before it is the whole allowance or more.
pub spec fn is_used_up(
  is_booked: fn(Moment) -> Bool,
  month: Span,
  allowance: Duration,
  instant: Moment,
) -> Bool {
  month.has(instant) and micros_booked(is_booked, month.start, instant) >= allowance.micros()
}

spec fn micros_booked(is_booked: fn(Moment) -> Bool, from: Moment, to: Moment) -> Int {
  range_list(from.micros(), to.micros())
    .count(micro => Moment.checked_from_micros(micro) is some(at) and is_booked(at))
}

// Time that's booked, and comes before the allowance is used up, is no more than the allowance.
pub proof fn fits(is_booked: fn(Moment) -> Bool, month: Span, allowance: Duration, part: TimeSet) {
  require allowance >= 0s
  require every instant: Moment {
    if part.has(instant) {
      month.has(instant)
        and is_booked(instant)
        and not is_used_up(is_booked, month, allowance, instant)
    }
  }

  claim part.micros() <= allowance.micros()

  if part.spans.last() is some(last) { spans.micros_within(part, month.start, last.end) }
}

// If nothing is booked from `done` up to a span that's all booked, the total grows only in it.
proof fn across(is_booked: fn(Moment) -> Bool, start: Moment, done: Moment, span: Span) {
  require start <= done <= span.start
  require every instant: Moment {
    if done <= instant < span.end { is_booked(instant) == span.has(instant) }
  }

  claim every instant: Moment {
    if span.start <= instant <= span.end {
      micros_booked(is_booked, start, instant)
        == micros_booked(is_booked, start, done) + instant.micros() - span.start.micros()
    }
  }

  prove micros_booked(is_booked, done, span.start) == 0
  prove every instant: Moment {
    if span.start <= instant <= span.end {
      micros_booked(is_booked, start, instant)
        == micros_booked(is_booked, start, done) + instant.micros() - span.start.micros()
    }
  } by {
    adds_up(is_booked, start, done, span.start)
    if span.start <= instant <= span.end {
      prove micros_booked(is_booked, span.start, instant) == instant.micros() - span.start.micros()
    }
  }
}

// The total never falls, so the allowance is used up from when the total first reaches it.
proof fn runs_out(is_booked: fn(Moment) -> Bool, month: Span, allowance: Duration, from: Moment) {
  require month.start < from
  require micros_booked(is_booked, month.start, from - 1us) < allowance.micros()
  require micros_booked(is_booked, month.start, from) >= allowance.micros()

  claim every instant: Moment {
    is_used_up(is_booked, month, allowance, instant) == (from <= instant < month.end)
  }
}

// If some is left after the month's last window, it's never used up.
proof fn lasts(is_booked: fn(Moment) -> Bool, month: Span, allowance: Duration, done: Moment) {
  require month.start <= done <= month.end
  require micros_booked(is_booked, month.start, done) < allowance.micros()
  require every instant: Moment {
    if done <= instant < month.end { not is_booked(instant) }
  }

  claim every instant: Moment { not is_used_up(is_booked, month, allowance, instant) }
}

proof fn adds_up(is_booked: fn(Moment) -> Bool, start: Moment, middle: Moment, end: Moment) {
  require start <= middle <= end

  claim micros_booked(is_booked, start, end)
    == micros_booked(is_booked, start, middle) + micros_booked(is_booked, middle, end)
}
