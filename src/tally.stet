// Counts how many of some sets of time have an instant, without asking each one.
import ./spans { Span, TimeSet }

// Where each of the sets' spans starts and ends. Both lists are in order.
pub type Tally { starts: List<Moment>, ends: List<Moment> }
  claim @starts.is_sorted() and @ends.is_sorted() and @starts.size == @ends.size

pub fn Tally.of(sets: [TimeSet]) -> Tally {
  claim every instant: Moment {
    result.open_at(instant) == sets.count(set => set.has(instant))
  }

  all = sets.flat_map(set => set.spans)
  starts = all.map(span => span.start).sorted()
  ends = all.map(span => span.end).sorted()
  prove every instant: Moment {
    passed(starts, instant) - passed(ends, instant) == sets.count(set => set.has(instant))
  } by {
    begun_less_ended(all, instant)
    one_span_for_each_set(sets, instant)
  }

  Tally { starts, ends }
}

pub fn Tally.count(self, instant: Moment) -> Int {
  claim result == @open_at(instant)

  search(@starts, instant) - search(@ends, instant)
}

// Returns the moments at which the count may change.
pub fn Tally.edges(self) -> List<Moment> {
  claim every instant: Moment {
    if (every edge in result { instant < edge }) or every edge in result { edge <= instant } {
      @open_at(instant) == 0
    }
  }

  claim every one: Moment {
    every other: Moment {
      if every edge in result { (edge <= one) == (edge <= other) } {
        @open_at(one) == @open_at(other)
      }
    }
  }

  @starts + @ends
}

fn search(edges: [Moment], instant: Moment) -> Int {
  proved require edges.is_sorted()

  claim result == passed(edges, instant)

  found = edges.partition_point(edge => edge <= instant)
  prove passed(edges[..found], instant) == found and passed(edges[found..], instant) == 0
  found
}

// The number of spans that have started by then, and not ended.
pub spec fn Tally.open_at(self, instant: Moment) -> Int {
  passed(@starts, instant) - passed(@ends, instant)
}

spec fn passed(edges: [Moment], instant: Moment) -> Int { edges.count(edge => edge <= instant) }

proof fn begun_less_ended(all: [Span], instant: Moment) {
  claim all.count(span => span.start <= instant) - all.count(span => span.end <= instant)
    == all.count(span => span.has(instant))
}

proof fn one_span_for_each_set(sets: [TimeSet], instant: Moment) {
  claim sets.flat_map(set => set.spans).count(span => span.has(instant))
    == sets.count(set => set.has(instant))

  if sets.last() is some(last) { one_span_for_each_set(sets[..sets.size - 1], instant) }
}
