// Decides which downtime belongs to one outage, and whether that's long enough to count.
import ./spans { Span, TimeSet }

// Returns the part of `down` that's in outages of at least `minimum`. Time that's neither down nor
// up is unknown. Up to `max_gap` of it doesn't end an outage, and isn't part of its length.
pub fn lasting(down: TimeSet, up: TimeSet, minimum: Duration, max_gap: Duration) -> TimeSet {
  claim every instant: Moment {
    result.has(instant) == lasts(at => down.has(at), at => up.has(at), minimum, max_gap, instant)
  }

  if minimum <= 0s { return down }
  outages = down.union(short_gaps(down, up, max_gap))
  long = outages.spans.filter(outage => is_long(down, outage, minimum))
  prove every stretch: Span {
    if outages.has_all(stretch) {
      any span in outages.spans { span.start <= stretch.start and stretch.end <= span.end }
    }
  } by {
    spans.is_in_one_span(outages, stretch)
  }

  prove every stretch: Span {
    outages.has_all(stretch) == is_unbroken(at => down.has(at), at => up.has(at), max_gap, stretch)
  }

  down.intersection(TimeSet.of(long))
}

fn is_long(down: TimeSet, outage: Span, minimum: Duration) -> Bool {
  claim result == is_down_for(at => down.has(at), minimum, outage)

  inside = down.within(outage)
  prove every part: TimeSet {
    if every instant: Moment {
      if part.has(instant) { inside.has(instant) }
    } {
      part.micros() <= inside.micros()
    }
  } by {
    spans.part_is_no_longer(part, inside)
  }

  inside.length() >= minimum
}

fn short_gaps(down: TimeSet, up: TimeSet, max_gap: Duration) -> TimeSet {
  claim every instant: Moment {
    result.has(instant) == is_in_short_gap(at => down.has(at), at => up.has(at), max_gap, instant)
  }

  var gaps = List<Span>()
  for at in 1..down.spans.size {
    invariant every gap in gaps {
      is_short_gap(other => down.has(other), other => up.has(other), max_gap, gap)
    }

    invariant every done in 1..at {
      every gap: Span {
        if done < down.spans.size
            and gap.start == down.spans[done - 1].end
            and gap.end == down.spans[done].start
            and is_short_gap(other => down.has(other), other => up.has(other), max_gap, gap) {
          gaps.has(gap)
        }
      }
    }

    gap = Span { start: down.spans[at - 1].end, end: down.spans[at].start }
    if gap.length() <= max_gap and not up.overlaps(gap) { gaps.push(gap) }
  }

  prove every gap: Span {
    if is_gap(at => down.has(at), gap) {
      any at in 1..down.spans.size {
        gap.start == down.spans[at - 1].end and gap.end == down.spans[at].start
      }
    }
  } by {
    lies_between_spans(down, gap)
  }

  TimeSet.of(gaps)
}

proof fn lies_between_spans(down: TimeSet, gap: Span) {
  require is_gap(at => down.has(at), gap)

  claim any at in 1..down.spans.size {
    gap.start == down.spans[at - 1].end and gap.end == down.spans[at].start
  }

  prove not down.has(gap.start) and not down.has(gap.end - 1us)

  if down.spans.find_where(span => span.has(gap.start - 1us)) is some(before)
      and down.spans.find_where(span => span.has(gap.end)) is some(after) {
    prove before < after
    prove down.has(down.spans[before + 1].start)
    prove after == before + 1
  }
}

// ## The rules, stated for one instant

// The instant is down, and in a stretch that only short gaps break, of which `minimum` is down.
pub spec fn lasts(
  is_down: fn(Moment) -> Bool,
  is_up: fn(Moment) -> Bool,
  minimum: Duration,
  max_gap: Duration,
  instant: Moment,
) -> Bool {
  opaque

  claim if result { is_down(instant) }
  claim if minimum <= 0s { result == is_down(instant) }

  is_down(instant)
    and (minimum <= 0s or any outage: Span {
      outage.has(instant)
        and is_unbroken(is_down, is_up, max_gap, outage)
        and is_down_for(is_down, minimum, outage)
    })
}

spec fn is_unbroken(
  is_down: fn(Moment) -> Bool,
  is_up: fn(Moment) -> Bool,
  max_gap: Duration,
  outage: Span,
) -> Bool {
  every instant: Moment {
    if outage.has(instant) {
      is_down(instant) or is_in_short_gap(is_down, is_up, max_gap, instant)
    }
  }
}

// Some part of the outage is all down, and is at least `minimum` in total.
spec fn is_down_for(is_down: fn(Moment) -> Bool, minimum: Duration, outage: Span) -> Bool {
  any part: TimeSet {
    part.micros() >= minimum.micros() and every instant: Moment {
      if part.has(instant) { outage.has(instant) and is_down(instant) }
    }
  }
}

spec fn is_in_short_gap(
  is_down: fn(Moment) -> Bool,
  is_up: fn(Moment) -> Bool,
  max_gap: Duration,
  instant: Moment,
) -> Bool {
  any gap: Span {
    gap.has(instant) and is_short_gap(is_down, is_up, max_gap, gap)
  }
}

spec fn is_short_gap(
  is_down: fn(Moment) -> Bool,
  is_up: fn(Moment) -> Bool,
  max_gap: Duration,
  gap: Span,
) -> Bool {
  is_gap(is_down, gap) and gap.length() <= max_gap and every instant: Moment {
    if gap.has(instant) { not is_up(instant) }
  }
}

spec fn is_gap(is_down: fn(Moment) -> Bool, gap: Span) -> Bool {
  is_down(gap.start - 1us) and is_down(gap.end) and every instant: Moment {
    if gap.has(instant) { not is_down(instant) }
  }
}

// Where no gap is allowed, as for admitted outages, only an unbroken stretch can last.
pub proof fn without_gaps_it_is_unbroken(
  is_down: fn(Moment) -> Bool,
  is_up: fn(Moment) -> Bool,
  minimum: Duration,
  instant: Moment,
) {
  require minimum > 0s

  claim lasts(is_down, is_up, minimum, 0s, instant) == any outage: Span {
    outage.has(instant) and outage.length() >= minimum and every other: Moment {
      if outage.has(other) { is_down(other) }
    }
  }

  prove every outage: Span {
    if is_down_for(is_down, minimum, outage) { outage.length() >= minimum }
  } by {
    spans.span_as_set(outage)
  }
}

// The rule gives the same answer for any two ways of saying when it was down and up.
pub proof fn lasts_alike(
  is_down: fn(Moment) -> Bool,
  is_up: fn(Moment) -> Bool,
  also_down: fn(Moment) -> Bool,
  also_up: fn(Moment) -> Bool,
) {
  require every instant: Moment {
    is_down(instant) == also_down(instant) and is_up(instant) == also_up(instant)
  }

  claim every minimum: Duration {
    every max_gap: Duration {
      every instant: Moment {
        lasts(is_down, is_up, minimum, max_gap, instant)
          == lasts(also_down, also_up, minimum, max_gap, instant)
      }
    }
  }

  prove every max_gap: Duration {
    every instant: Moment {
      is_in_short_gap(is_down, is_up, max_gap, instant)
        == is_in_short_gap(also_down, also_up, max_gap, instant)
    }
  }
}
