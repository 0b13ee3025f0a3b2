import ./evidence { Evidence }
import ./history { History, Incident }
import ./model { Busy, Posted, Story, Stretch, tick }
import ./probes { Check }
import ./samples {
  checks, february_case, february_end, findings_by_region, history_of, incident, listing, minute,
  minutes,
}
import ./spans { Span }

fn assessed(saved: History, all: [Check] = []) -> Assessment { assess(february_case(saved, all)) }

test "overlapping incidents count once, and those in other regions not at all" {
  entries = [
    incident(0, 30),
    incident(20, 50, ["*"], "INC-2"),
    incident(40, 45, ["us"], "INC-3"),
    incident(100, 200, ["asia"], "INC-4"),
    incident(400, 300, id: "backwards"),
  ]
  expect assessed(history_of([(999, listing(entries))])).admitted.counted.spans == [minutes(0, 50)]
}

test "an outage across the month's edge is measured whole, and charged for its part" {
  saved = history_of([
    (50_000, listing([incident(-4, 1), incident(february_end - 1, february_end + 3, id: "INC-2")])),
  ])
  result = assessed(saved, checks(-3, 1, :down) + checks(february_end - 1, february_end + 4, :down))
  expect result.admitted.counted.spans == [minutes(0, 1)]
  expect result.observed.counted.spans == [minutes(february_end - 1, february_end)]
}

test "an open or deleted incident admits nothing after it was last seen" {
  open = listing([incident(0, each(none, some(9_999_999)))])
  expect assessed(history_of([(20, open), (30, open), (99, listing())])).admitted.counted.spans
    == [minutes(0, 30)]
}

test "each disputed stretch says what the history admitted" {
  saved = history_of([(100, listing([incident(10, 40)])), (200, listing([incident(10, 13)]))])
  result = assessed(saved, checks(5, 30, :down))
  expect result.disputes == [
    Dispute { span: minutes(5, 10), admission: :never_admitted },
    Dispute { span: minutes(10, 13), admission: :posted_too_short },
    Dispute { span: minutes(13, 30), admission: :edited_out },
  ]
  expect result.unconfirmed.spans == [minutes(30, 40)]
}

test "an open version is edited out only up to the first end given later, and keeps its label" {
  saved = history_of([
    (90, listing([incident(10, none)])),
    (95, listing([incident(10, none, ["us"])])),
    (100, listing([incident(10, 50, ["asia"])])),
    (200, listing([incident(10, 20)])),
  ])
  result = assessed(saved, checks(60, 70, :down))
  expect result.unconfirmed.spans == [minutes(20, 50)]
  expect result.disputes == [Dispute { span: minutes(60, 70), admission: :edited_out }]
}

test "admitted time keeps its seconds, and the rest of such a minute isn't disputed" {
  entry = Incident { ..incident(0, 0), start: minute(0) + 30s, end: minute(9) + 20s }
  result = assessed(history_of([(99, listing([entry]))]), checks(0, 11, :down))
  expect result.admitted.counted.length() == 8m + 50s
  expect result.disputed.spans == [minutes(10, 11)]
  expect result.claimed.length() == 9m + 50s
}

fn as_set(ticks: [Int]) -> TimeSet {
  TimeSet.of(ticks.map(n => Span { start: tick(n), end: tick(n + 1) }))
}

fn expect_agreement(story: Story) {
  admitted = story.downtime(:supplier)
  disputed = story.disputed()

  result = assess(story.case())
  expect result.admitted.counted == as_set(admitted)
  expect result.observed.counted == as_set(story.downtime(:probe))
  expect result.disputed == as_set(disputed)
  expect result.claimed.length() == 30s * (admitted.size + disputed.size)
  expect result.unconfirmed == as_set(story.unconfirmed())
  expect result.survey.past_allowance_from == story.past_allowance_from().map(n => tick(n))
  expect result.disputes == story.disputes().map(one => Dispute {
    span: Span { start: tick(one.start), end: tick(one.end) },
    admission: one.admission,
  })
}

test "an assessment agrees with the model" (story: Story) { expect_agreement(story) }

test "an assessment agrees with the model in a month with more maintenance" (busy: Busy) {
  expect_agreement(busy.told())
}

// A story seldom has such an incident by chance.
test "an assessment agrees with the model on what's edited out of an incident that was open" (
  story: Story,
  begun: Stretch,
  edited: Posted,
) {
  open = Posted { stretch: begun, is_open: true }
  told = Story { ..story, incidents: [[:leave, :leave, :write(open), :write(edited)]] }
  expect assess(told.case()).unconfirmed == as_set(told.unconfirmed())
}

// The story is moved so that its checks lie across the month's start, or its end.
test "checks from beyond the watched time would change nothing" (story: Story, is_at_end: Bool) {
  shift = if is_at_end { 1m * (february_end - 4) } else { -8m }
  moved = story.all_checks().map(check => Check { ..check, at: check.at + shift })
  as_usual = february_case(history_of([]), moved, story.case().terms)
  with_more = Case {
    ..as_usual,
    findings: findings_by_region(as_usual.terms.regions, moved, minutes(-99, 50_000)),
  }

  outcomes = [as_usual, with_more].map(case => {
    result = assess(case)
    evidence = Evidence.of(case, result.survey)
    (result.observed, result.disputes.map(dispute => evidence.lines(dispute.span)))
  })

  expect outcomes[0] == outcomes[1]
}
