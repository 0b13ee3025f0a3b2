// Incidents that are edited, closed or left open.
import server/scenarios { Behavior, Peers, run_command, set_peer_behavior }
import ../history { Maintenance }
import ../main {
  Servers, have_synced, report_command, run_report, sync_command, until_december, with_servers,
}
import ../probes { Check }
import ../samples { checks, december, incident, listing, november, october, planned }
import ../wording

with scenarios
with Peers = Servers {}

test "time isn't called edited out and unconfirmed if it's still posted, or the probes failed in it" {
  (edited, failures, minutes) =
    each((incident(10, 13), List<Check>(), 27), (incident(10, 30), checks(32, 36, :down), 6))
  with_servers(() => {
    Peers.publish([incident(10, 40)])
    expect run_command(sync_command).exit_code == 0

    Peers.publish([edited])
    Peers.observe(failures)
    expect run_command(report_command).stdout.contains(
      "Not claimed: {minutes} min edited out of incidents, which the probes don't confirm."
    )
  })
}

test "closing an incident doesn't edit time out of it, but moving its end does" {
  start = november(3, 9)
  closed = [
    (november(3, 15), listing([incident(start, none)])),
    (november(3, 15, 5), listing([incident(start, november(3, 11))])),
  ]
  with_servers(() => {
    have_synced(closed)
    output = run_report()
    expect output.contains("We claim USD 1,200.00 for 120 min of downtime")
    expect not output.contains("Not claimed")

    moved = (november(4), listing([incident(start, november(3, 10))]))
    have_synced(closed + [moved])
    expect run_report().contains("""
      We claim USD 1,200.00 for 60 min of downtime: 60 min admitted and 0 min disputed.
      Not claimed: 60 min edited out of incidents, which the probes don't confirm.
      """)
  })
}

test "the claim names an incident that has no end, since that may explain its size" {
  body = `
    {"supplier": "Acme", "maintenance": [], "incidents": [
      {"id": "I", "title": "", "regions": ["eu"], "start": "2026-11-03T09:00:00Z",
       "resolved_at": "2026-11-03T09:20:00Z"},
      {"id": "J", "title": "", "regions": ["asia"], "start": "2026-11-03T09:00:00Z"},
      {"id": "K", "title": "", "regions": ["eu"], "start": "2026-12-01T00:00:00Z"}]}
    `
  with_servers(() => {
    set_peer_behavior("status", Behavior { body })
    expect run_report().contains("""
      We claim USD 12,000.00 for 39,780 min of downtime: 39,780 min admitted and 0 min disputed.
      Still open: I

      STATUS HISTORY
      """)
  })
}

test "open incidents are named last and in order of id, even if they're short or deleted" {
  start = november(3, 9)
  open = [incident(start + 59, none, ["*"], "B"), incident(start, none, ["us"], "A\nCLAIM")]
  with_servers(() => {
    have_synced([
      (start + 60, listing([incident(start - 60, start - 30)] + open)),
      (start + 65, listing([incident(start - 60, start - 40)])),
    ])
    expect run_report().contains("""
      Not claimed: 10 min edited out of incidents, which the probes don't confirm.
      Still open: {wording.safe("A\nCLAIM")}
      Still open: B

      STATUS HISTORY
      """)
  })
}

test "open incidents are in order of id, byte by byte, and the status history in order of time" {
  open = [
    incident(november(30, 23), none, id: "INC-10"),
    incident(november(30, 22), none, id: "INC-9"),
  ]
  window = planned(november(30, 22), november(30, 22, 30), announced: october(20))
  with_servers(() => {
    have_synced(until_december([(december(1), listing(open, [Maintenance { ..window, id: "M" }]))]))
    output = run_report(no_sync: true)
    expect output.contains("We claim USD 1,200.00 for 90 min")
    expect output.contains("Still open: INC-10\nStill open: INC-9\n")

    headings = output.lines()
      .filter(line => line.starts_with("Incident ") or line.starts_with("Maintenance "))
    expect headings == ["Incident INC-9", "Maintenance M", "Incident INC-10"]
  })
}
