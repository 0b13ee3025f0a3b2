// Stretches of time, and sets of them. All downtime is held in a TimeSet, which can't hold an
// instant twice.

// No Moment is more microseconds than this from 1970, in either direction.
const max_micros = 1 << 59
const first_moment = Moment.checked_from_micros(-max_micros) else panic("it's in range")

// The time from `start` up to, but not including, `end`.
pub data Span { start: Moment, end: Moment } where start < end

// Returns none if no time passes between the two.
pub fn Span.between(start: Moment, end: Moment) -> Span? {
  if start < end { Span { start, end } } else { none }
}

pub fn Span.length(self) -> Duration { @end - @start }

// Returns the time that's in both, if any is.
pub fn Span.shared_with(self, other: Span) -> Span? {
  Span.between(max(@start, other.start), min(@end, other.end))
}

pub spec fn Span.has(self, instant: Moment) -> Bool { @start <= instant < @end }

pub spec fn covers(spans: [Span], instant: Moment) -> Bool {
  any span in spans { span.has(instant) }
}

pub type TimeSet { pub readonly spans: List<Span> }
  // The spans are in order with a gap between any two, so each is a whole unbroken stretch.
  claim every later in 0..@spans.size {
    every earlier in 0..later { @spans[earlier].end < @spans[later].start }
  }

pub spec fn TimeSet.has(self, instant: Moment) -> Bool { covers(@spans, instant) }

pub fn TimeSet.empty() -> TimeSet { TimeSet { spans: [] } }

// Returns all of the time before `limit`.
pub fn TimeSet.until(limit: Moment) -> TimeSet {
  claim every instant: Moment { result.has(instant) == (instant < limit) }

  TimeSet.of([Span.between(first_moment, limit) else return TimeSet.empty()])
}

// Returns the time that's in any of the spans, which may overlap and be in any order.
pub fn TimeSet.of(spans: [Span]) -> TimeSet {
  claim every instant: Moment { result.has(instant) == covers(spans, instant) }

  in_order = spans.sorted_by(span => span.start)
  var merged = TimeSet.empty()
  for at, span in in_order {
    invariant every instant: Moment { merged.has(instant) == covers(in_order[..at], instant) }

    merged.add_latest(span)
  }

  merged
}

fn TimeSet.add_latest(edit self, span: Span) {
  proved require every kept in @spans { kept.start <= span.start }
  claim every kept in @spans { kept.start <= span.start }
  claim every instant: Moment {
    @has(instant) == ((old self).has(instant) or span.has(instant))
  }

  if @spans.last() is some(last) and span.start <= last.end {
    @spans[@spans.size - 1] = Span { start: last.start, end: max(last.end, span.end) }
  } else {
    @spans.push(span)
  }
}

pub fn TimeSet.overlaps(self, other: Span) -> Bool {
  claim result == any instant: Moment { @has(instant) and other.has(instant) }

  next = @spans.get(@spans.partition_point(span => span.end <= other.start)) else return false
  next.start < other.end
}

pub fn TimeSet.union(self, other: TimeSet) -> TimeSet {
  claim every instant: Moment { result.has(instant) == (@has(instant) or other.has(instant)) }

  TimeSet.of(@spans + other.spans)
}

pub fn TimeSet.union_of(sets: [TimeSet]) -> TimeSet {
  claim every instant: Moment {
    result.has(instant) == any set in sets { set.has(instant) }
  }

  var spans = List<Span>()
  for at, set in sets {
    invariant every instant: Moment {
      covers(spans, instant) == any done in sets[..at] { done.has(instant) }
    }

    spans.extend(set.spans)
  }

  TimeSet.of(spans)
}

pub fn TimeSet.intersection(self, other: TimeSet) -> TimeSet {
  claim every instant: Moment {
    result.has(instant) == (@has(instant) and other.has(instant))
  }

  @without(@without(other))
}

pub fn TimeSet.within(self, period: Span) -> TimeSet {
  claim every instant: Moment {
    result.has(instant) == (@has(instant) and period.has(instant))
  }

  first = @spans.partition_point(span => span.end <= period.start)
  after = @spans.partition_point(span => span.start < period.end)
  TimeSet.of(@spans[first..after].filter_map(span => span.shared_with(period)))
}

pub fn TimeSet.before(self, limit: Moment) -> TimeSet {
  claim every instant: Moment { result.has(instant) == (@has(instant) and instant < limit) }

  first = @spans.first() else return self
  @within(Span.between(first.start, limit) else return TimeSet.empty())
}

pub fn TimeSet.without(self, other: TimeSet) -> TimeSet {
  claim every instant: Moment {
    result.has(instant) == (@has(instant) and not other.has(instant))
  }

  if @spans.is_empty() or other.spans.is_empty() { return self }
  extent = Span { start: @spans[0].start, end: @spans[@spans.size - 1].end }
  @gaps(extent).union(other).gaps(extent)
}

// Returns the part of `period` that isn't in the set.
pub fn TimeSet.gaps(self, period: Span) -> TimeSet {
  claim every instant: Moment {
    result.has(instant) == (period.has(instant) and not @has(instant))
  }

  var gaps = List<Span>(), from = period.start
  for at, span in @spans {
    invariant from >= period.start and every done in @spans[..at] { done.end <= from }
    invariant every instant: Moment {
      covers(gaps, instant) == (period.has(instant) and instant < from and not @has(instant))
    }

    if Span.between(from, min(span.start, period.end)) is some(gap) { gaps.push(gap) }
    from = max(from, span.end)
  }

  if Span.between(from, period.end) is some(gap) { gaps.push(gap) }
  TimeSet.of(gaps)
}

// Returns the whole of each minute that the set has any part of.
pub fn TimeSet.rounded_out(self) -> TimeSet {
  // No span can have the very last Moment, since it would have to end after it.
  claim every instant: Moment {
    result.has(instant) == (@has_part_of_minute(instant) and instant.micros() < max_micros)
  }

  prove every span in @spans {
    every instant: Moment {
      if span.start.round_down(1m) <= instant < span.end.round_up(1m) {
        span.has(max(span.start, instant.round_down(1m)))
          and max(span.start, instant.round_down(1m)).round_down(1m) == instant.round_down(1m)
      }
    }
  }

  TimeSet.of(@spans.map(span => Span {
    start: span.start.round_down(1m),
    end: span.end.round_up(1m),
  }))
}

pub spec fn TimeSet.has_part_of_minute(self, instant: Moment) -> Bool {
  any other: Moment {
    @has(other) and other.round_down(1m) == instant.round_down(1m)
  }
}

pub spec fn TimeSet.has_all(self, stretch: Span) -> Bool {
  every instant: Moment {
    if stretch.has(instant) { @has(instant) }
  }
}

// A stretch that went past one of the spans would cross the gap beside it.
pub proof fn is_in_one_span(set: TimeSet, stretch: Span) {
  require set.has_all(stretch)

  claim any span in set.spans { span.start <= stretch.start and stretch.end <= span.end }

  prove set.has(stretch.start)

  if set.spans.first_where(span => span.has(stretch.start)) is some(span) {
    prove not set.has(span.end)
  }
}

pub fn TimeSet.length(self) -> Duration {
  // The length is the number of microseconds in the set, each counted once.
  claim result.micros() == @micros()

  proof lengths_add_up(@spans, -max_micros, max_micros)
  var total = 0s
  for span in @spans { total += span.length() }

  total
}

pub spec fn TimeSet.micros(self) -> Int { micros_covered(@spans, -max_micros, max_micros) }

// The two parts have no instant in common, and together they're the whole set.
pub spec fn TimeSet.is_made_of(self, one: TimeSet, other: TimeSet) -> Bool {
  every instant: Moment {
    @has(instant) == (one.has(instant) or other.has(instant))
      and not (one.has(instant) and other.has(instant))
  }
}

pub proof fn lengths_of_parts(whole: TimeSet, one: TimeSet, other: TimeSet) {
  require whole.is_made_of(one, other)

  claim whole.length().micros() == one.length().micros() + other.length().micros()

  prove every micro in -max_micros..max_micros {
    covers_micro(whole.spans, micro)
        == (covers_micro(one.spans, micro) or covers_micro(other.spans, micro))
      and not (covers_micro(one.spans, micro) and covers_micro(other.spans, micro))
  } by {
    if Moment.checked_from_micros(micro) is some(instant) {
      prove whole.has(instant) == covers_micro(whole.spans, micro)
    }
  }
}

pub proof fn part_is_no_longer(part: TimeSet, whole: TimeSet) {
  require every instant: Moment {
    if part.has(instant) { whole.has(instant) }
  }

  claim part.micros() <= whole.micros()

  prove every micro in -max_micros..max_micros {
    if covers_micro(part.spans, micro) { covers_micro(whole.spans, micro) }
  }
}

// There's a set that is just the span, and as long as it, and no set inside it is longer.
pub proof fn span_as_set(span: Span) {
  claim any set: TimeSet {
    set.micros() == span.length().micros()
      and every instant: Moment { set.has(instant) == span.has(instant) }
  }

  claim every part: TimeSet {
    if every instant: Moment {
      if part.has(instant) { span.has(instant) }
    } {
      part.micros() <= span.length().micros()
    }
  }

  spec set = TimeSet { spans: [span] }
  lengths_add_up(set.spans, -max_micros, max_micros)
  prove every part: TimeSet {
    if every instant: Moment {
      if part.has(instant) { set.has(instant) }
    } {
      part.micros() <= set.micros()
    }
  } by {
    part_is_no_longer(part, set)
  }
}

// A set that lies between two moments can be measured between them.
pub proof fn micros_within(set: TimeSet, from: Moment, to: Moment) {
  require from <= to
  require every instant: Moment {
    if set.has(instant) { from <= instant < to }
  }

  claim set.micros() == range_list(from.micros(), to.micros())
    .count(micro => Moment.checked_from_micros(micro) is some(at) and set.has(at))

  lengths_add_up(set.spans, from.micros(), to.micros())
}

spec fn covers_micro(spans: [Span], micro: Int) -> Bool {
  any span in spans { span.start.micros() <= micro < span.end.micros() }
}

spec fn micros_covered(spans: [Span], from: Int, to: Int) -> Int {
  range_list(from, to).count(micro => covers_micro(spans, micro))
}

// The last span has all of its own microseconds and none after it, and the rest lie before it.
proof fn lengths_add_up(spans: [Span], from: Int, to: Int) {
  require from <= to,
    every span in spans { from <= span.start.micros() and span.end.micros() <= to }
  require every later in 0..spans.size {
    every earlier in 0..later { spans[earlier].end < spans[later].start }
  }

  claim micros_covered(spans, from, to)
    == spans.sum(span => span.end.micros() - span.start.micros())

  if spans.last() is some(last) {
    spec rest = spans[..spans.size - 1]
    spec start = last.start.micros()
    spec end = last.end.micros()
    lengths_add_up(rest, from, start)
    prove micros_covered(spans, start, end) == end - start
    prove micros_covered(spans, end, to) == 0
  }
}
