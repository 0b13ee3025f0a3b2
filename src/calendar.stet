// Decides which time a month's report covers, and which the probes are asked about.
import time
import ./contract { Contract }
import ./spans { Span }

pub data Period {
  month: Span,
  elapsed: Span,  // the month's whole minutes so far
  watched: Span,  // that and enough on each side to measure an outage that crosses the month's edge
}

// Returns none if the month's first minute isn't over.
pub fn Period.of(month: time.YearMonth, terms: Contract, now: Moment) -> Period? {
  claim (result is none) == (now < month.first_day().start_of_day() + 1m)

  // Every minute of the month that's over is counted, and nothing else.
  claim if result is some(period) {
    every instant: Moment {
      period.elapsed.has(instant) == (period.month.has(instant) and instant < now.round_down(1m))
        and period.watched.has(instant)
          == (instant < now.round_down(1m)
            and period.month.start - terms.margin() <= instant < period.month.end + terms.margin())
    }
  }

  start = month.first_day().start_of_day()
  end = month.last_day().start_of_day() + 24h
  latest = now.round_down(1m)
  margin = terms.margin()
  Period {
    month: Span { start, end },
    elapsed: try Span.between(start, min(end, latest)),
    watched: try Span.between(start - margin, min(end + margin, latest)),
  }
}
