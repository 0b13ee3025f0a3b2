// How the report writes times, lengths and other people's text.
import printf
import time
import ./spans { Span }

pub fn moment(at: Moment) -> Text { time.Timestamp.of(at).text() }

pub fn span(stretch: Span) -> Text { "{moment(stretch.start)} to {moment(stretch.end)}" }

// Nothing is rounded off, since a fraction of a second can decide a credit.
pub fn length(duration: Duration) -> Text {
  minutes = duration / 1m
  rest = duration - 1m * minutes
  if rest == 0s { return "{minutes.with_commas()} min" }
  "{minutes.with_commas()} min {Seconds.units(rest.micros()).text().without_trailing_zeros()} s"
}

type Seconds = Decimal(6)

// Text from a server mustn't be able to add a line to the claim, or control the terminal.
pub fn safe(text: Str) -> Text { printf.replace_control_chars(text) }

pub fn names(all: [Str]) -> Text { safe(all.join(", ")) }

test length {
  0s              => "0 min"
  24h             => "1,440 min"
  43m + 10s       => "43 min 10 s"
  43m + 12s + 1us => "43 min 12.000001 s"
}
