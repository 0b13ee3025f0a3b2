// These compare every figure that's printed with the slow model's.
import random
import ./credit { Tier }
import ./model { Busy, Place, Prober, Side, Story, tick }
import ./probes { Check }

// February has 80,640 ticks, so these are reached by 9, 17 and 33 of them.
const tiers: List<Tier> = [
  Tier { below: 99.99, percent: 5 },
  Tier { below: 99.98, percent: 12 },
  Tier { below: 99.96, percent: 30 },
]

table percent_for(ticks: Int) -> Int {
  0..=8   => 0
  9..=16  => 5
  17..=32 => 12
  else    => 30
}

// The fee is USD 100, so a percent is a dollar. Spaces that only line things up are left out.
fn printed(story: Story) -> List<Text> {
  var case = story.case()
  case.terms.monthly_fee = 100
  case.terms.credits = tiers
  text(case).lines().map(line => line.words().list().join(" "))
}

fn lasting(ticks: Int) -> Text { "{ticks / 2} min{if ticks % 2 == 1 { " 30 s" } else { "" }}" }

fn availability(ticks: Int) -> Text {
  parts = (80_640 - ticks) * 1_000_000 / 80_640
  "{parts / 10_000}.{(parts % 10_000).zero_pad(4)}%"
}

// Returns the lines from the one that's given up to the next blank one.
fn paragraph(lines: [Text], first: Str) -> List<Text> {
  start = lines.find_where(line => line == first) else return []
  copy lines[start..].split_where(line => line.is_empty())[0]
}

test "each cell of the table is the model's" (story: Story) {
  sides = [Side.supplier, :probe]
  down = sides.map(side => story.outages(side, 0, false).size)
  long = sides.map(side => story.outages(side, story.minimum, false).size)
  counted = sides.map(side => story.downtime(side).size)
  totals = counted + [counted[0] + story.disputed().size]
  expect paragraph(printed(story), "Admitted Observed Claimed")[1..] == [
    "Down {lasting(down[0])} {lasting(down[1])}",
    "less short outages {lasting(down[0] - long[0])} {lasting(down[1] - long[1])}",
    "less maintenance {lasting(long[0] - counted[0])} {lasting(long[1] - counted[1])}",
    "Downtime {totals.map(lasting).join(" ")}",
    "Availability {totals.map(availability).join(" ")}",
    "Share of the fee {totals.map(total => "{percent_for(total)}%").join(" ")}",
    "Credit {totals.map(total => "USD {percent_for(total)}.00").join(" ")}",
  ]
}

fn expect_claim(story: Story) {
  admitted = story.downtime(:supplier)
  disputed = story.disputed()
  total = admitted.size + disputed.size
  owed = percent_for(total)
  opening = if owed == 0 { "No credit is due" } else { "We claim USD {owed}.00" }
  var expected: List<Text> = [
    "CLAIM",
    "{opening} for {lasting(total)} of downtime: {lasting(admitted.size)} admitted and {lasting(disputed.size)} disputed.",
  ]

  extra = owed - percent_for(admitted.size)
  if extra > 0 {
    expected.push("USD {extra}.00 of that rests on the disputed minutes.")
  }

  edges = story.downtime(:probe).count(n => not admitted.has(n) and not disputed.has(n))
  if edges > 0 {
    expected.push("Not claimed: {lasting(edges)} observed in minutes that are partly admitted.")
  }

  withdrawn = story.unconfirmed().size
  if withdrawn > 0 {
    expected.push(
      "Not claimed: {lasting(withdrawn)} edited out of incidents, which the probes don't confirm."
    )
  }

  if story.past_allowance_from() is some(n) {
    expected.push("Maintenance is past the allowance from {wording.moment(tick(n))}.")
  }

  for number in story.still_open() { expected.push("Still open: INC-{number}") }

  expect paragraph(printed(story), "CLAIM") == expected
}

test "the claim asks for the model's credit, and says what's left out or open" (story: Story) {
  expect_claim(story)
}

test "silence is the time in which no probe has a verdict" (story: Story) {
  elapsed = story.elapsed()
  expect paragraph(printed(story), "Time with no probe result, which is evidence of nothing:")[1..]
    == [Place.eu, :us].map(region => {
      silent = elapsed.count(n => story.votes(region, :silent, n) == Prober.all.size)
      "{region.listed}: {lasting(silent)}{if silent == elapsed.size { " (all of it)" } else { "" }}"
    })
}

test "failures that were too few are totalled for every region, if there were any" (story: Story) {
  totals = [Place.eu, :us].map(region => {
    story.elapsed()
      .count(n => story.votes(region, :down, n) > 0 and not story.is_down(:probe, region, n))
  })

  title = "Time in which probes failed, but too few to count:"
  expected: List<Text> = [title, "eu: {lasting(totals[0])}", "us: {lasting(totals[1])}"]
  expect paragraph(printed(story), title) == if totals.sum() > 0 { expected } else { [] }
}

fn expect_stretches(story: Story) {
  lines = printed(story)
  disputes = story.disputes()
  expect lines.count(line => line.starts_with("Disputed:")) == disputes.size
  for one in disputes {
    label = match one.admission {
      :never_admitted => "never admitted"
      :edited_out => "admitted, and later edited out"
      :posted_too_short => "admitted, but as too short to count"
    }

    times = "{wording.moment(tick(one.start))} to {wording.moment(tick(one.end))}"
    cited = paragraph(lines, "Disputed: {times}, {lasting(one.end - one.start)}, {label}")
    expect cited.size > 1

    var outvoted = List<Text>()
    for region in [Place.eu, :us] {
      charged = List
        .filled_by(one.end - one.start, n => one.start + n)
        .filter(n => story.is_down(:probe, region, n) and not story.is_excused(region, n))
      for probe in Prober.all {
        failed = charged.filter(n => story.verdict(region, probe, n) == :down)
        minutes = Set.of(failed.flat_map(n => story.behind(region, probe, n))).keys()
        count = minutes.sum(n => story.checks(region, probe, :down, n))
        counts =
          cited.filter_map(line => line.strip_prefix("Probe {probe.name} in {region.listed}: "))
        expect counts.map(rest => rest.cut(' ').0).join(",")
          == if count == 0 { "" } else { "{count}" }

        passed = charged.count(n => story.verdict(region, probe, n) == :up)
        if passed > 0 {
          outvoted.push("Outvoted: {probe.name} in {region.listed}, {lasting(passed)}")
        }
      }
    }

    expect cited.filter(line => line.starts_with("Outvoted:")) == outvoted
  }
}

test "each stretch is printed with its label, and the failures and passes with no excuse" (
  story: Story,
) {
  expect_stretches(story)
}

test "the claim and the stretches are the model's in a month with more maintenance" (busy: Busy) {
  expect_claim(busy.told())
  expect_stretches(busy.told())
}

test "an allowance that's never reached changes only the heading" (busy: Busy) {
  var case = busy.told().case()
  case.terms.maintenance_allowance_minutes = none
  usual = text(case)
  case.terms.maintenance_allowance_minutes = 44_640
  expect text(case) == usual.replace("or more ahead\n", "or more ahead, up to 44,640 min a month\n")
}

test "repeating checks, reordering them and adding silent ones changes nothing" (
  story: Story,
  seed: u16,
) {
  all = story.all_checks()
  silent = all.flat_map(check => [
    Check { ..check, outcome: :silent, at: check.at + 1m },
    Check { ..check, outcome: :silent, probe: "quito" },
  ])
  var jumbled = all + all[..all.size / 2] + silent, rng = random.new(seed)
  rng.shuffle(edit jumbled)
  expect text(story.case_with(jumbled)) == text(story.case())
}
