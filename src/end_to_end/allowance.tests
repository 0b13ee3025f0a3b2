// Contracts that limit maintenance.
import server/scenarios { Peers }
import ../history { Listing, Maintenance }
import ../main { Servers, have_synced, past_allowance_line, run_report, with_servers }
import ../samples {
  checks, contract_with_allowance, december, incident, listing, minute, notices, november, october,
  planned,
}

with scenarios
with Peers = Servers {}

// This is the window in which these tests have an outage.
fn outage_window() -> Maintenance {
  Maintenance { ..planned(november(10, 2), november(10, 4), october(20)), id: "M1" }
}

// This lasts for 45 min 30 s, and nothing is down in it.
fn quiet_window(announced: Int = october(20), region: Str = "us") -> Maintenance {
  Maintenance {
    ..planned(november(5, 2), 0, announced, [region]),
    id: "M2",
    end: minute(november(5, 2, 45)) + 30s,
  }
}

fn fail_throughout_outage_window(region: Str = "eu") {
  Peers.observe(checks(november(10, 2), november(10, 4), :down, region))
}

test "downtime past the allowance is claimed, with the usual evidence" {
  with_servers(() => {
    fail_throughout_outage_window()
    have_synced([(december(2), notices([outage_window()]))])
    output = run_report(contract_with_allowance("60"), no_sync: true)
    expect output.contains("We claim USD 1,200.00 for 60 min") and output.count("Disputed:") == 1
    expect output.contains(
      "\nExcused: maintenance announced 72 h or more ahead, up to 60 min a month\n"
    )
    expect output.contains(past_allowance_line("2026-11-10T03:00:00Z"))
    expect output.contains("  less maintenance        0 min        60 min\n")
    expect output.contains("""
      Disputed: 2026-11-10T03:00:00Z to 2026-11-10T04:00:00Z, 60 min, never admitted
        Probe oslo in eu: 60 failed checks from 2026-11-10T03:00:10Z to 2026-11-10T03:59:10Z, starting with "HTTP 503"
        See M1 below.
      """)
    expect output.ends_with("    announced 2026-10-20T00:00:00Z: in time\n")
  })
}

test "an allowance excuses as much as it says, and the outage is still measured whole" {
  with_servers(() => {
    fail_throughout_outage_window()
    have_synced([(december(2), notices([outage_window()]))])
    for output in [
      run_report(contract_with_allowance("120"), no_sync: true),
      run_report(no_sync: true),
    ] {
      expect output.contains("No credit is due for 0 min") and not output.contains("the allowance")
    }

    output = run_report(contract_with_allowance("118"), no_sync: true)
    expect output.contains("No credit is due for 2 min")
    expect output.contains("Disputed: 2026-11-10T03:58:00Z to 2026-11-10T04:00:00Z")

    strict = run_report(contract_with_allowance("0"), no_sync: true)
    expect strict.contains("We claim USD 1,200.00 for 120 min")
    expect strict.contains(", up to 0 min a month\n")
    expect strict.contains(past_allowance_line("2026-11-10T02:00:00Z"))
  })
}

test "maintenance past the allowance isn't downtime, unless an incident admits some" {
  with_servers(() => {
    have_synced([(december(2), notices([outage_window()]))])
    output = run_report(contract_with_allowance("60"), no_sync: true)
    expect output.contains("No credit is due for 0 min")
    expect output.contains(past_allowance_line("2026-11-10T03:00:00Z"))

    have_synced([
      (december(2), listing([incident(november(10, 2), november(10, 4))], [outage_window()])),
    ])
    expect run_report(contract_with_allowance("60"), no_sync: true)
      .contains("We claim USD 1,200.00 for 60 min of downtime: 60 min admitted and 0 min disputed")
  })
}

test "the allowance also runs out when every region has to be down" {
  terms = contract_with_allowance("60").replace("any_region", "every_region")
  with_servers(() => {
    for region in ["eu", "us"] { fail_throughout_outage_window(region) }
    have_synced([(december(2), notices([outage_window()]))])
    expect run_report(terms, no_sync: true).contains("We claim USD 1,200.00 for 60 min")
  })
}

test "a quiet window in another covered region uses the allowance, to the second" {
  with_servers(() => {
    fail_throughout_outage_window()
    have_synced([(december(2), notices([outage_window(), quiet_window()]))])
    output = run_report(contract_with_allowance("60"), no_sync: true)
    expect output.contains("We claim USD 1,200.00 for 105 min 30 s")
    expect output.contains(past_allowance_line("2026-11-10T02:14:30Z"))
  })
}

test "a window uses none if it's late, isn't in a covered region or was called off" {
  syncs: List<(Int, Listing)> = each(
    [(december(2), notices([outage_window(), quiet_window(announced: november(4))]))],
    [(december(2), notices([outage_window(), quiet_window(region: "asia")]))],
    [
      (november(1), notices([outage_window(), quiet_window()])),
      (november(2), notices([outage_window()])),
      (december(2), notices([outage_window()])),
    ],
  )
  with_servers(() => {
    fail_throughout_outage_window()
    have_synced(syncs)
    expect run_report(contract_with_allowance("60"), no_sync: true)
      .contains("We claim USD 1,200.00 for 60 min")
  })
}

test "hiding a notice through its window, and putting it back, doesn't save the allowance" {
  returned = each(quiet_window(), Maintenance { ..quiet_window(), title: "Done" })
  with_servers(() => {
    fail_throughout_outage_window()
    Peers.observe(checks(november(5, 2), november(5, 2, 10), :down, "us"))
    have_synced([
      (november(1), notices([outage_window(), quiet_window()])),
      (november(4), notices([outage_window()])),
      (november(6), notices([outage_window()])),
      (december(2), notices([outage_window(), returned])),
    ])

    // Nothing is excused while it's missing, and no more allowance is left than if it had stayed.
    output = run_report(contract_with_allowance("60"), no_sync: true)
    expect output.contains("We claim USD 1,200.00 for 115 min 30 s")
    expect output.contains("Disputed: 2026-11-05T02:00:00Z to 2026-11-05T02:10:00Z")
    expect output.contains("Disputed: 2026-11-10T02:14:30Z to 2026-11-10T04:00:00Z")
  })
}

test "time that's in two windows or regions at once uses the allowance once" {
  twin = Maintenance { ..outage_window(), id: "M2", regions: [each("eu", "us", "*")] }
  with_servers(() => {
    fail_throughout_outage_window()
    have_synced([(december(2), notices([outage_window(), twin]))])
    expect run_report(contract_with_allowance("60"), no_sync: true)
      .contains("We claim USD 1,200.00 for 60 min")
  })
}

test "each month has its own allowance, for its own part of a window" {
  (start, end) = (october(31, 22), november(1, 1, 30))
  with_servers(() => {
    Peers.observe(checks(start, end, :down))
    have_synced([(december(2), notices([planned(start, end, october(20))]))])
    output = run_report(contract_with_allowance("60"), no_sync: true)
    expect output.contains("No credit is due for 30 min")
    expect output.contains("Disputed: 2026-11-01T01:00:00Z to 2026-11-01T01:30:00Z")

    month_before = run_report(contract_with_allowance("60"), "2026-10", no_sync: true)
    expect month_before.contains("We claim USD 1,200.00 for 60 min")
    expect month_before.contains("Disputed: 2026-10-31T23:00:00Z to 2026-11-01T00:00:00Z")
  })
}

test "a provisional report goes past the allowance only once its sync has" {
  minutes = each(0, 10)
  with_servers(() => {
    fail_throughout_outage_window()
    have_synced([(november(10, 3, minutes), notices([outage_window()]))])
    output = run_report(contract_with_allowance("60"), no_sync: true)
    expect output.contains("PROVISIONAL") and output.contains("No credit is due for {minutes} min")
    expect output.contains("the allowance") == (minutes > 0)
    expect output.contains(past_allowance_line("2026-11-10T03:00:00Z")) == (minutes > 0)
  })
}

test "an allowance that ends with one window is only past from the next, after what's not claimed" {
  windows = [planned(november(5), november(6), october(20)), outage_window()]
  edited = [incident(november(3, 0), november(3, 0, 5)), incident(november(30), none, id: "INC-2")]
  with_servers(() => {
    have_synced([
      (november(4), listing([incident(november(3, 0), november(3, 0, 10))], windows)),
      (december(2), listing(edited, windows)),
    ])
    output = run_report(contract_with_allowance("1440"), no_sync: true)
    expect output.contains(
      "Excused: maintenance announced 72 h or more ahead, up to 1,440 min a month\n"
    )
    expect output.contains("""
      Not claimed: 5 min edited out of incidents, which the probes don't confirm.
      Maintenance is past the allowance from 2026-11-10T02:00:00Z.
      Still open: INC-2
      """)
  })
}
