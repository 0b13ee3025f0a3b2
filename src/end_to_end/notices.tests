// Maintenance notices that change from one sync to the next.
import server/scenarios { Peers }
import ../history { Listing, Maintenance }
import ../main {
  Servers, have_synced, past_allowance_line, run_report, until_december, with_servers,
}
import ../samples { checks, contract_with_allowance, listing, notices, november, october, planned }

with scenarios
with Peers = Servers {}

// Each call gives a wording of the same notice.
fn notice(
  start: Int,
  end: Int,
  dated: Int = october(20),
  regions: List<Text> = ["eu"],
) -> Maintenance {
  Maintenance { ..planned(start, end, dated, regions), id: "M" }
}

// Returns the last line of each version, in a report that has one notice and no incidents.
fn verdicts(output: Str) -> List<Text> {
  output.split_text("\n  Version ").list()[1..].map(version => Text(version.lines()[3].trim()))
}

// ## Notices that go missing

// This is dated 1 November, and its window opens at midnight on the 5th.
fn window_lasting(hours: Int) -> Maintenance {
  planned(november(5), november(5, hours), announced: november(1))
}

// A sync saves the two-hour window in time, and eu is down for this long from when it opens.
fn have_a_timely_notice(later_syncs: [(Int, Listing)], hours_down: Int = 2) {
  Peers.observe(checks(november(5), november(5, hours_down), :down))
  have_synced([(november(1, 0, 5), notices([window_lasting(2)]))] + later_syncs)
}

test "a notice that one sync missed still excuses its window" {
  returned = each(window_lasting(2), Maintenance { ..window_lasting(2), title: "Upgrade" })
  with_servers(() => {
    have_a_timely_notice([(november(4), listing()), (november(4, 0, 5), notices([returned]))])
    output = run_report()
    expect output.contains("No credit is due for 0 min of downtime")
    expect output.contains("  Version 1, first seen 2026-11-01T00:05:00Z\n")
    expect output.contains("""
        No longer listed at 2026-11-04T00:00:00Z
        Version 2, first seen 2026-11-04T00:05:00Z
      """)
    expect output.ends_with("    same window as before\n")
  })
}

test "a notice that comes back longer doesn't excuse the time that it adds" {
  with_servers(() => {
    have_a_timely_notice(
      [(november(4), listing()), (november(4, 0, 5), notices([window_lasting(3)]))],
      hours_down: 3,
    )
    output = run_report()
    expect output.contains("We claim USD 1,200.00 for 60 min of downtime")
    expect output.contains("Disputed: 2026-11-05T02:00:00Z to 2026-11-05T03:00:00Z")
    expect output.ends_with("but not yet published at 2026-11-04T00:00:00Z: too late\n")
  })
}

test "a notice that never comes back is called off" {
  with_servers(() => {
    have_a_timely_notice([(november(4), listing())])
    output = run_report()
    expect output.contains("We claim USD 1,200.00 for 120 min of downtime")
  })
}

test "a notice doesn't excuse the time from the first sync that missed it to the last" {
  (first, last, expected) = each(
    (november(4), november(5, 1), "Disputed: 2026-11-05T00:00:00Z to 2026-11-05T01:00:00Z, 60 min"),
    (november(4), november(5, 3), "We claim USD 1,200.00 for 120 min of downtime"),
    (november(5, 1), november(5, 1), "No credit is due for 0 min of downtime"),
  )
  with_servers(() => {
    misses: List<Int> = if first == last { [first] } else { [first, last] }
    have_a_timely_notice(
      misses.map(at => (at, listing())) + [(last + 5, notices([window_lasting(2)]))]
    )
    expect run_report().contains(expected)
  })
}

test "a notice that's hidden, and comes back with a later start, doesn't save the allowance" {
  syncs = [
    (november(1), notices([notice(november(4), november(11))])),
    (november(2), listing()),
    (november(10, 1, 55), listing()),
    (november(10, 2), notices([notice(november(10, 2), november(11))])),
  ]
  with_servers(() => {
    Peers.observe(checks(november(10, 2), november(10, 3), :down))
    have_synced(until_december(syncs))
    output = run_report(contract_with_allowance("60"), no_sync: true)
    expect output.contains("We claim USD 1,200.00 for 60 min")
    expect output.contains(past_allowance_line("2026-11-10T02:00:00Z"))
    expect verdicts(output)[1] == "within the window before"

    expect run_report(no_sync: true).contains("No credit is due for 0 min")
  })
}

test "a window stays called off if its notice comes back with none of that time" {
  with_servers(() => {
    Peers.observe(checks(november(10, 2), november(10, 3), :down))
    syncs = [
      (november(1), notices([notice(november(4), november(4, 1))])),
      (november(2), listing()),
      (november(6), listing()),
      (november(6, 0, 5), notices([notice(november(10, 2), november(10, 3), dated: november(6))])),
    ]
    have_synced(until_december(syncs))
    output = run_report(contract_with_allowance("60"), no_sync: true)
    expect output.contains("No credit is due for 0 min") and not output.contains("the allowance")
  })
}

test "a hidden notice uses the allowance if it comes back overlapping in any region, not touching" {
  (start, is_overlap) = each((november(4, 3), false), (november(4, 2, 59), true))
  other = Maintenance { ..notice(november(10, 2), november(10, 3)), id: "N" }
  returned = notice(start, november(4, 4), regions: ["asia"])
  with_servers(() => {
    Peers.observe(checks(november(10, 2), november(10, 3), :down))
    have_synced(until_december([
      (november(1), notices([other, notice(november(4, 2), november(4, 3))])),
      (november(2), notices([other])),
      (november(6), notices([other])),
      (november(6, 0, 5), notices([other, returned])),
    ]))
    output = run_report(contract_with_allowance("60"), no_sync: true)
    expect output.contains(
      if is_overlap { "We claim USD 1,200.00 for 60 min" } else { "No credit is due for 0 min" }
    )
    expect output.contains(past_allowance_line("2026-11-10T02:00:00Z")) == is_overlap
  })
}

// ## Late corrections

// An outage ends at 03:00, and the next sync finds its notice corrected.
fn have_a_correction(first: Maintenance, corrected: Maintenance) {
  Peers.observe(checks(november(10, 2), november(10, 3), :down))
  have_synced(until_december([
    (november(1), notices([first])),
    (november(10, 3), notices([first])),
    (november(10, 3, 5), notices([corrected])),
  ]))
}

test "maintenance that finishes early isn't called too late" {
  first = notice(november(10, 2), november(10, 4), regions: [each("eu", "*")])
  with_servers(() => {
    have_a_correction(first, notice(november(10, 2), november(10, 3)))
    output = run_report(no_sync: true)
    expect output.contains("No credit is due for 0 min") and not output.contains("too late")
    expect verdicts(output)[1] == "within the window before"
  })
}

test "a late correction that adds a region, or is backward, is too late" {
  corrected = each(
    notice(november(10, 2), november(10, 3), regions: ["eu", "us"]),
    notice(november(10, 2), november(9, 3)),
  )
  with_servers(() => {
    have_a_correction(notice(november(10, 2), november(10, 4)), corrected)
    expect verdicts(run_report(no_sync: true))[1]
      == "dated 2026-10-20T00:00:00Z, but not yet published at 2026-11-10T03:00:00Z: too late"
  })
}

test "a timely notice that's retitled after its deadline isn't called too late" {
  retitled = Maintenance { ..window_lasting(2), title: "Upgrade" }
  with_servers(() => {
    have_a_timely_notice([
      (november(4), notices([window_lasting(2)])),
      (november(4, 0, 5), notices([retitled])),
    ])
    output = run_report()
    expect output.contains("No credit is due") and not output.contains("too late")
    expect output.ends_with("""
          announced 2026-11-01T00:00:00Z: in time
        Version 2, first seen 2026-11-04T00:05:00Z
          "Upgrade" in eu
          2026-11-05T00:00:00Z to 2026-11-05T02:00:00Z
          same window as before

      """)
  })
}

// ## Stale copies

fn before_extension() -> Maintenance { notice(november(10, 2), november(10, 3)) }

fn after_extension() -> Maintenance { notice(november(10, 2), november(10, 4), dated: october(25)) }

// The notice is extended by an hour on 25 October, in good time, and eu is down for both of its
// hours.
fn have_an_extension(later_syncs: [(Int, Listing)]) {
  Peers.observe(checks(november(10, 2), november(10, 4), :down))
  syncs = [
    (october(21), notices([before_extension()])),
    (october(25, 0, 5), notices([after_extension()])),
    (november(9), notices([after_extension()])),
  ]
  have_synced(until_december(syncs + later_syncs))
}

test "one stale copy of a notice doesn't cancel a timely extension" {
  with_servers(() => {
    have_an_extension([
      (november(9, 0, 5), notices([before_extension()])),
      (november(9, 0, 10), notices([after_extension()])),
    ])
    output = run_report(no_sync: true)
    expect output.contains("No credit is due for 0 min") and not output.contains("too late")
    expect verdicts(output)[2..] == ["same as version 1", "same as version 2"]
  })
}

test "a change back that's never undone is believed" {
  with_servers(() => {
    have_an_extension([(november(9, 0, 5), notices([before_extension()]))])
    output = run_report(no_sync: true)
    expect output.contains("We claim USD 1,200.00 for 60 min")
    expect verdicts(output)[2] == "within the window before"
  })
}

test "an old window with a new title isn't a stale copy" {
  retitled = Maintenance { ..before_extension(), title: "Upgrade" }
  with_servers(() => {
    have_an_extension([
      (november(9, 0, 5), notices([retitled])),
      (november(9, 0, 10), notices([after_extension()])),
    ])
    output = run_report(no_sync: true)
    expect output.contains("We claim USD 1,200.00 for 60 min")
    expect verdicts(output)[3].ends_with(": too late")
  })
}

test "the syncs that find a stale copy miss just what it leaves out, which uses the allowance" {
  syncs = [
    (november(10, 2, 30), notices([before_extension()])),
    (november(10, 3, 20), notices([before_extension()])),
    (november(10, 3, 25), notices([after_extension()])),
  ]
  with_servers(() => {
    have_an_extension(syncs)
    output = run_report(no_sync: true)
    expect output.contains("No credit is due for 20 min")
    expect output.contains("Disputed: 2026-11-10T03:00:00Z to 2026-11-10T03:20:00Z")

    limited = run_report(contract_with_allowance("100"), no_sync: true)
    expect limited.contains("No credit is due for 40 min")
    expect limited.contains(past_allowance_line("2026-11-10T03:40:00Z"))
  })
}

test "both windows use the allowance if a notice flips between them more than once" {
  first = notices([notice(november(4, 2), november(4, 3))])
  moved = notices([notice(november(10, 2), november(10, 3), dated: october(25))])
  flipped_once: List<(Int, Listing)> = [
    (october(21), first),
    (october(25, 0, 5), moved),
    (october(26), first),
    (october(26, 0, 5), moved),
    (november(5), moved),
  ]
  flipped_twice = flipped_once + [(november(5, 0, 5), first), (november(5, 0, 10), moved)]
  with_servers(() => {
    Peers.observe(checks(november(10, 2), november(10, 3), :down))
    have_synced(until_december(flipped_twice))
    twice = run_report(contract_with_allowance("60"), no_sync: true)
    expect twice.contains("We claim USD 1,200.00 for 60 min")
    expect twice.contains(past_allowance_line("2026-11-10T02:00:00Z"))
    expect verdicts(twice)[2..] == [1, 2, 1, 2].map(number => "same as version {number}")
    expect run_report(no_sync: true).contains("No credit is due for 0 min")

    have_synced(until_december(flipped_once))
    once = run_report(contract_with_allowance("60"), no_sync: true)
    expect once.contains("No credit is due for 0 min") and not once.contains("past the allowance")
  })
}
