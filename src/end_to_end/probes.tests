// How the probes' checks are read and cited, under each of the contract's terms for them.
import server/scenarios { Peers }
import ../history { Maintenance }
import ../main { Servers, have_synced, run_report, with_servers }
import ../probes { Check, Outcome }
import ../samples {
  checks, contract_json, contract_with_probes, december, february_end, incident, listing, minute,
  november, october, planned,
}

with scenarios
with Peers = Servers {}

// One check at the very start of each of these minutes, with no detail.
fn checks_at(
  times: [Int],
  outcome: Outcome,
  probe: Str = "oslo",
  region: Str = "eu",
) -> List<Check> {
  times
    .flat_map(n => checks(n, n + 1, outcome, region, probe))
    .map(check => Check { ..check, at: check.at - 10s, detail: none })
}

test "of a probe's first failures at the same time, the one that arrived first is quoted" {
  (first, second) = each(("b", "a"), ("a", "b"))
  failures = checks_at(List.filled_by(60, past => november(10, 2, past)), :down)
  with_servers(() => {
    Peers.observe([first, second].map(detail => Check { ..failures[0], detail }))
    Peers.observe(failures[1..])
    have_synced([(december(2), listing())])
    output = run_report(no_sync: true)
    expect output.contains("We claim USD 1,200.00 for 60 min")
    expect output.contains(
      ": 61 failed checks from 2026-11-10T02:00:00Z to 2026-11-10T02:59:00Z, starting with \"{first}\"\n"
    )
  })
}

const every_five_minutes = `{"interval_minutes": 5}`

fn fail_every_five_minutes(silent_at: Int? = none) {
  Peers.observe(checks_at([november(3, 8, 55), november(3, 11)], :up))
  for n in november(3, 9)..november(3, 11) by 5 {
    Peers.observe(checks_at([n], if silent_at == n { :silent } else { :down }))
  }
}

test "a probe that runs every five minutes shows an outage, if the contract allows that long" {
  with_servers(() => {
    fail_every_five_minutes()
    output = run_report(contract_with_probes(every_five_minutes))
    expect output.contains("Probes: every 5 min, unanimous, at least 1 failing, gaps up to 0 min\n")
    expect output.contains("  eu: 43,082 min\n")
    expect output.contains("""
      We claim USD 1,200.00 for 116 min of downtime: 0 min admitted and 116 min disputed.
      USD 1,200.00 of that rests on the disputed minutes.

      Disputed: 2026-11-03T09:00:00Z to 2026-11-03T10:56:00Z, 116 min, never admitted
        Probe oslo in eu: 24 failed checks from 2026-11-03T09:00:00Z to 2026-11-03T10:55:00Z

      STATUS HISTORY
      """)
    expect run_report(contract_with_probes(`{"interval_minutes": 4}`))
      .contains("No credit is due for 0 min")
  })
}

test "a failure doesn't hold across a check that was silent, if the next is too far off" {
  with_servers(() => {
    fail_every_five_minutes(silent_at: november(3, 10))
    output = run_report(contract_with_probes(every_five_minutes))
    expect output.contains("We claim USD 1,200.00 for 107 min")
    expect output.contains("Disputed: 2026-11-03T09:00:00Z to 2026-11-03T09:56:00Z")
    expect output.contains("Disputed: 2026-11-03T10:05:00Z to 2026-11-03T10:56:00Z")
  })
}

test "a stretch with no check of its own cites those on both sides" {
  with_servers(() => {
    fail_every_five_minutes()
    Peers.publish([
      incident(november(3, 9), november(3, 10, 1)),
      incident(november(3, 10, 4), november(3, 11), id: "INC-2"),
    ])
    output = run_report(contract_with_probes(every_five_minutes))
    expect output.contains("117 min admitted and 3 min disputed")
    expect output.contains("""
      Disputed: 2026-11-03T10:01:00Z to 2026-11-03T10:04:00Z, 3 min, never admitted
        Probe oslo in eu: 2 failed checks from 2026-11-03T10:00:00Z to 2026-11-03T10:05:00Z
      """)
  })
}

test "a failure isn't carried past its last check, and out of a maintenance window" {
  with_servers(() => {
    fail_every_five_minutes()
    Peers.publish([], [planned(november(3, 9), november(3, 10, 57), announced: october(22))])
    expect run_report(contract_with_probes(every_five_minutes))
      .contains("No credit is due for 0 min")
  })
}

test "a verdict holds across the month's end, once a sync has passed the later check" {
  (synced, minutes, is_provisional) =
    each((2, 0, true), (8, 3, true), (9, 3, false), (1440, 3, false))
  with_servers(() => {
    Peers.observe(checks_at([november(30, 23, 57), december(1, 0, 2)], :down))
    have_synced([(december(1, 0, synced), listing())])
    output = run_report(contract_with_probes(every_five_minutes), no_sync: true)
    expect output.contains("No credit is due for {minutes} min")
    expect output.contains("PROVISIONAL") == is_provisional
    expect output.contains("2 failed checks from 2026-11-30T23:57:00Z to 2026-12-01T00:02:00Z")
      == (minutes > 0)
  })
}

const by_majority = `{"vote": "majority"}`

// For two hours, oslo fails and lima checks once a minute, and pune checks six times.
fn hold_a_vote(lima: Outcome, pune: Outcome) {
  times = List.filled_by(120, n => november(3, 9) + n)
  Peers.observe(checks_at(times, :down) + checks_at(times, lima, "lima"))
  for n in 0..6 {
    Peers.observe(checks_at(times, pune, "pune")
      .map(check => Check { ..check, at: check.at + 10s * n }))
  }
}

test "two probes that fail outvote one that passes, however often it checks" {
  with_servers(() => {
    hold_a_vote(lima: :down, pune: :up)
    output = run_report(contract_with_probes(by_majority))
    expect output.contains("We claim USD 1,200.00 for 120 min") and not output.contains("too few")
    expect output.contains("""
      Disputed: 2026-11-03T09:00:00Z to 2026-11-03T11:00:00Z, 120 min, never admitted
        Probe lima in eu: 120 failed checks from 2026-11-03T09:00:00Z to 2026-11-03T10:59:00Z
        Probe oslo in eu: 120 failed checks from 2026-11-03T09:00:00Z to 2026-11-03T10:59:00Z
        Outvoted: pune in eu, 120 min

      """)
  })
}

test "failures that are too few to count are shown, whatever the contract" {
  terms =
    each(contract_with_probes(`{"vote": "majority", "minimum_failing": 3}`), Text(contract_json))
  with_servers(() => {
    hold_a_vote(lima: :down, pune: :up)
    expect run_report(terms).contains("""
        us: 43,200 min (all of it)

      Time in which probes failed, but too few to count:
        eu: 120 min
        us: 0 min

      CLAIM
      No credit is due for 0 min
      """)
  })
}

test "a tie isn't a majority, and a probe that's alone is one only if the contract lets it be" {
  (pune, probes, opening) = each(
    (Outcome.up, by_majority, "No credit is due for 0 min"),
    (Outcome.silent, by_majority, "We claim USD 1,200.00 for 120 min"),
    (:silent, `{"vote": "majority", "minimum_failing": 2}`, "No credit is due for 0 min"),
  )
  with_servers(() => {
    hold_a_vote(lima: :silent, pune: pune)
    expect run_report(contract_with_probes(probes)).contains(opening)
  })
}

test "outvoted probes are in order of region and name, for the time that wasn't excused" {
  with_servers(() => {
    for region in ["eu", "us"] {
      for probe in ["a", "b", "c", "d"] {
        Peers.observe(checks(november(3, 9), november(3, 9, 10), :down, region, probe))
      }

      Peers.observe(checks_at([november(3, 8, 59), november(3, 9, 4)], :up, "pune", region))
    }

    Peers.observe(checks_at([november(3, 9, 9)], :up, "Zug\n"))
    Peers.observe(checks_at([november(3, 9, 10)], :up, "later"))
    window = Maintenance {
      ..planned(november(3, 9), 0, october(22), ["us"]),
      end: minute(november(3, 9, 1)) + 30s,
    }

    Peers.publish([], [window])
    terms = contract_with_probes(`{"vote": "majority", "interval_minutes": 5}`)
    expect run_report(terms.replace(`"eu", "us"`, `"us", "eu"`)).contains("""
      starting with "HTTP 503"
        Outvoted: pune in us, 3 min 30 s
        Outvoted: Zug\u{fffd} in eu, 1 min
        Outvoted: pune in eu, 5 min
        See MNT-1 below.
      """)
  })
}

const gaps_of_one = `{"gap_minutes": 1}`

// For two hours, oslo fails in four minutes of every five. Returns the minutes that it misses.
fn lose_one_check_in_five() -> List<Int> {
  for n in november(3, 9)..november(3, 11) by 5 { Peers.observe(checks(n, n + 4, :down)) }
  List.filled_by(24, n => november(3, 9, 4) + 5 * n)
}

test "lost checks don't end an outage or count as part of it, but passed ones end it" {
  with_servers(() => {
    missed = lose_one_check_in_five()
    output = run_report(contract_with_probes(gaps_of_one))
    expect output.contains("We claim USD 1,200.00 for 96 min") and output.count("Disputed:") == 24

    Peers.observe(checks_at(missed, :up))
    expect run_report(contract_with_probes(gaps_of_one)).contains("No credit is due for 0 min")
  })
}

test "a gap doesn't count toward the minimum, and doesn't join incidents" {
  with_servers(() => {
    Peers.observe(checks_at([0, 1, 3, 4].map(past => november(3, 9, past)), :down))
    Peers.publish([
      incident(november(3, 12), november(3, 12, 4)),
      incident(november(3, 12, 5), november(3, 12, 9), id: "INC-2"),
    ])
    expect run_report(contract_with_probes(gaps_of_one)).contains("No credit is due for 0 min")
  })
}

test "when every region has to be down, a gap in one is joined unless another is up" {
  terms = contract_with_probes(gaps_of_one).replace("any_region", "every_region")
  with_servers(() => {
    missed = lose_one_check_in_five()
    Peers.observe(checks(november(3, 9), november(3, 11), :down, "us"))
    expect run_report(terms).contains("We claim USD 1,200.00 for 96 min")

    Peers.observe(checks_at(missed, :up, region: "us"))
    expect run_report(terms).contains("No credit is due for 0 min")
  })
}

test "an outage with gaps is measured whole across the month's start" {
  with_servers(() => {
    Peers.observe(checks_at(List.filled_by(5, n => november(1) - 3 * n), :down))
    expect run_report(contract_with_probes(`{"gap_minutes": 2}`))
      .contains("No credit is due for 1 min")
  })
}

test "the heading gives the terms for the probes, which say how long a report is provisional" {
  // That's 5 × 3 + 4 − 1 minutes after February ends.
  (synced, ending) =
    each((17, "PROVISIONAL: nothing after 2027-03-01T00:17:00Z is counted yet.\n\n"), (18, "\n"))
  probes = `{"interval_minutes": 4, "vote": "majority", "minimum_failing": 3, "gap_minutes": 2}`
  with_servers(() => {
    have_synced([(february_end + synced, listing())])
    expect run_report(contract_with_probes(probes), "2027-02", no_sync: true).contains("""
      Excused: maintenance announced 72 h or more ahead
      Probes: every 4 min, majority, at least 3 failing, gaps up to 2 min
      {ending}
      """)
  })
}
