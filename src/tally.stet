// Counts how many of some sets of time have an instant, without asking each one.
import ./spans { TimeSet }

// Where each of the sets' spans starts and ends. Both lists are in order.
pub type Tally { starts: List<Moment>, ends: List<Moment> }
  claim @starts.is_sorted() and @ends.is_sorted()

pub fn Tally.of(sets: [TimeSet]) -> Tally {
  claim every instant: Moment { result.count(instant) == sets.count(set => set.has(instant)) }

  all = sets.flat_map(set => set.spans)
  Tally { starts: all.map(span => span.start).sorted(), ends: all.map(span => span.end).sorted() }
}

pub fn Tally.count(self, instant: Moment) -> Int {
  @starts.partition_point(start => start <= instant) - @ends.partition_point(end => end <= instant)
}

// Returns the moments at which the count may change.
pub fn Tally.edges(self) -> List<Moment> { @starts + @ends }
