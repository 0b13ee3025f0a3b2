// These tests run the real main against fake servers, on a simulated disk, network and clock. Each
// begins on 2027-03-01 at 09:00 UTC.
import tasks
import server/scenarios {
  Behavior, CommandResult, FakeResponse, PeerRequest, Peers, peer_address, read_file, run_command,
  set_peer_behavior, wait, write_file,
}
import ./history { Incident, Listing, Maintenance }
import ./probes { Check, Outcome }
import ./samples {
  checks, contract_json, contract_with_allowance, contract_with_probes, history_of, incident,
  listing, minute, notices, planned, october, november, december,
}
import ./wording

with scenarios

// ## The fake servers

shared type Servers {
  incidents: List<Incident> = [],
  maintenance: List<Maintenance> = [],
  checks: List<Check> = [],
  mishap: Mishap? = none,
}

// One page of a server's list has its usual body, but this status and these headers.
data Mishap { peer: Text, is_first_page: Bool, status: Int, headers: List<(Text, Text)> }

Servers is Peers {
  fn respond(edit self, request: PeerRequest) -> FakeResponse {
    page = (request.query.get("cursor") else "").to_int() else 0
    token = request.header("authorization")
    usual = match request.route {
      ["GET", "history"] if request.peer == "status" => {
        expect token is none  // The supplier never sees the probe server's token.
        FakeResponse { body: history_page(@incidents, @maintenance, page) }
      }
      ["GET", "checks"] if token == "Bearer placeholder-token" => {
        from = time.parse(request.query["from"]) else panic("from isn't a time")
        to = time.parse(request.query["to"]) else panic("to isn't a time")
        FakeResponse { body: checks_page(@checks.filter(check => from <= check.at < to), page) }
      }
      else => FakeResponse { status: 404 }
    }

    mishap = @mishap else return usual
    if mishap.peer != request.peer or mishap.is_first_page != (page == 0) { return usual }
    FakeResponse { ..usual, status: mishap.status, headers: mishap.headers }
  }
}

fn Servers.publish(edit self, incidents: [Incident], maintenance: [Maintenance] = []) {
  @incidents = copy incidents
  @maintenance = copy maintenance
}

fn Servers.observe(edit self, more: [Check]) { @checks.extend(more) }

fn Servers.suffer(edit self, take mishap: Mishap) { @mishap = mishap }

with Peers = Servers {}

// Each page has one incident, and the first has all of the maintenance.
fn history_page(incidents: [Incident], maintenance: [Maintenance], page: Int) -> Text {
  json.object()
    .put("supplier", "Acme")
    .put("incidents", copy incidents[page..].first_items(1))
    .put("maintenance", copy maintenance.first_items(if page == 0 { maintenance.size } else { 0 }))
    .put("next", if page + 1 < incidents.size { "{page + 1}" } else { "" })
    .finish()
}

fn checks_page(all: [Check], first: Int) -> Text {
  var page = json.object().put("checks", copy all[first..].first_items(50))
  if first + 50 < all.size { page = page.put("next", "{first + 50}") }
  page.finish()
}

fn with_servers(story: fn()) {
  variables: [Str] = [
    "STATUS_URL={peer_address("status")}",
    "PROBES_URL={peer_address("probes")}",
    "PROBES_TOKEN=placeholder-token",
  ]
  scenarios.run(
    main,
    autostart: false,
    settings: variables,
    files: [("contract.json", contract_json)],
    story,
  )
}

// ## Syncing

const sync_command = "sync --archive acme"

fn saved_versions(id: Str) -> List<Incident> {
  saved = json.decode_saved<History>(read_file("acme/history.json") else panic("it wasn't saved"))
  (saved.incidents.get(id) else return []).map(version => version.content)
}

test "a sync reads every page, and keeps what was edited or deleted" {
  with_servers(() => {
    Peers.publish([incident(0, 60), incident(90, none, id: "INC-2")])
    expect run_command(sync_command) == CommandResult {
      stdout: "The archive has 2 incidents (0 edited) and 0 maintenance notices.\n",
    }

    Peers.publish([incident(0, 20)])
    expect run_command(sync_command).stdout.contains("2 incidents (1 edited)")
    expect saved_versions("INC-1") == [incident(0, 60), incident(0, 20)]
    expect saved_versions("INC-2") == [incident(90, none, id: "INC-2")]
  })
}

test "whatever fails during a sync, no version is lost or doubled" {
  with_servers(() => {
    other = incident(90, 99, id: "INC-2")
    Peers.publish([incident(0, 60), other])
    expect run_command(sync_command).exit_code == 0

    Peers.publish([incident(0, 20), other])
    _ = simulate(() => run_command(sync_command))
    expect run_command(sync_command).exit_code == 0
    expect saved_versions("INC-1") == [incident(0, 60), incident(0, 20)]
    expect saved_versions("INC-2") == [other]
  })
}

test "syncs that overlap an edit save both versions, in order" {
  with_servers(() => {
    Peers.publish([incident(0, 60)])
    exit_codes = simulate(only: [], () => tasks.map_index(3, runner => {
      first = run_command(sync_command).exit_code
      if runner == 0 { Peers.publish([incident(0, 20)]) }
      (first, run_command(sync_command).exit_code)
    }))

    expect exit_codes == [(0, 0), (0, 0), (0, 0)]
    expect saved_versions("INC-1") == [incident(0, 60), incident(0, 20)]
  })
}

test "a history that can't be read whole leaves the archive alone" {
  entry = json.encode(incident(0, 5))
  page = `{"supplier": "Acme", "maintenance": [], "incidents": `
  (body, reason) = each(
    ("<html>", "isn't valid"),
    (`{"supplier": "Acme", "maintenance": []}`, "incidents"),
    ("{page}[{entry.replace(`"2027-02-01T00:00:00.000Z"`, "1801440000")}]\}", "start"),
    ("{page}[], \"next\": \"again\"\}", "circle"),
    ("{page}[{entry}, {json.encode(incident(0, 6))}]\}", "listed twice"),
  )
  with_servers(() => {
    Peers.publish([incident(0, 60)])
    expect run_command(sync_command).exit_code == 0
    before = read_file("acme/history.json")

    set_peer_behavior("status", Behavior { body })
    result = run_command(sync_command)
    expect result.exit_code == 1 and result.stdout == "" and result.stderr.contains(reason)
    expect read_file("acme/history.json") == before
  })
}

test "a damaged archive, or another supplier's, is never replaced" {
  (contents, exit_code) = each(("\{", 3), (json.encode(History.new("Zenith")), 2))
  with_servers(() => {
    expect run_command(sync_command).exit_code == 0
    write_file("acme/history.json", contents)
    expect run_command(sync_command).exit_code == exit_code
    expect read_file("acme/history.json") == contents
  })
}

// ## Reporting

const report_command = "report 2027-02 --contract contract.json --archive acme"

// The supplier admits 30 minutes of an outage that lasted 50. There's also one that began in
// January, a blip and some maintenance.
fn have_a_bad_month() {
  Peers.publish([incident(100, 130)], [planned(6000, 6060, announced: 0)])
  Peers.observe(checks(-3, 2, :down) + checks(100, 150, :down) + checks(200, 202, :down))
  Peers.observe(checks(6000, 6020, :down) + checks(6020, 6030, :up) + checks(0, 9, :down, "asia"))
}

test "a report sets the two accounts side by side" {
  with_servers(() => {
    have_a_bad_month()
    expect run_command(report_command).stdout.starts_with("""
      Acme, 2027-02 (UTC)
      Monthly fee: USD 12,000.00
      Counted: outages of 5 min or more in any of eu, us
      Excused: maintenance announced 72 h or more ahead

                            Admitted      Observed       Claimed
      Down                    30 min        74 min
        less short outages     0 min         2 min
        less maintenance       0 min        20 min
      Downtime                30 min        52 min        52 min
      Availability          99.9255%      99.8710%      99.8710%
      Share of the fee            0%           10%           10%
      Credit                USD 0.00  USD 1,200.00  USD 1,200.00

      Time with no probe result, which is evidence of nothing:
        eu: 40,236 min
        us: 40,320 min (all of it)

      """)
  })
}

test "the claim has evidence for each disputed stretch, including one that was edited out" {
  with_servers(() => {
    Peers.publish([incident(100, 160)])
    expect run_command(sync_command).exit_code == 0
    have_a_bad_month()

    // The maintenance notice is dated February 1, but it wasn't there on March 1.
    expect run_command(report_command).stdout.contains("""
      CLAIM
      We claim USD 1,200.00 for 72 min of downtime: 30 min admitted and 42 min disputed.
      USD 1,200.00 of that rests on the disputed minutes.
      Not claimed: 10 min edited out of incidents, which the probes don't confirm.

      Disputed: 2027-02-01T00:00:00Z to 2027-02-01T00:02:00Z, 2 min, never admitted
        Probe oslo in eu: 2 failed checks from 2027-02-01T00:00:10Z to 2027-02-01T00:01:10Z, starting with "HTTP 503"

      Disputed: 2027-02-01T02:10:00Z to 2027-02-01T02:30:00Z, 20 min, admitted, and later edited out
        Probe oslo in eu: 20 failed checks from 2027-02-01T02:10:10Z to 2027-02-01T02:29:10Z, starting with "HTTP 503"
        See INC-1 below.

      Disputed: 2027-02-05T04:00:00Z to 2027-02-05T04:20:00Z, 20 min, never admitted
        Probe oslo in eu: 20 failed checks from 2027-02-05T04:00:10Z to 2027-02-05T04:19:10Z, starting with "HTTP 503"
        See MNT-1 below.

      STATUS HISTORY
      Incident INC-1
      """)
  })
}

test "the evidence leaves out a region that was excused throughout the stretch" {
  // From 01:40:30, eu is excused and us no longer is. Each has a failed check in that minute.
  handover = minute(100) + 30s
  eu = Maintenance { ..planned(100, 200, announced: -9000), start: handover }
  us = Maintenance { ..planned(0, 100, -9000, ["us"]), id: "MNT-2", end: handover }
  eu_failures = each(checks(101, 110, :down), checks(100, 101, :down))
  with_servers(() => {
    Peers.publish([], [eu, us])
    Peers.observe(checks(90, 110, :down, "us") + eu_failures)
    expect run_command(report_command).stdout.contains("""
      Disputed: 2027-02-01T01:40:30Z to 2027-02-01T01:50:00Z, 9 min 30 s, never admitted
        Probe oslo in us: 10 failed checks from 2027-02-01T01:40:10Z to 2027-02-01T01:49:10Z, starting with "HTTP 503"
        See MNT-2, MNT-1 below.
      """)
  })
}

test "each column has its own figures, and only the extra credit rests on the dispute" {
  with_servers(() => {
    tiers = `{"below": 99.9, "percent": 10}, {"below": 99.8, "percent": 12}`
    write_file("contract.json", contract_json.replace(`{"below": 99.9, "percent": 10}`, tiers))

    // The probes missed the first 20 admitted minutes, and found 350 more.
    Peers.publish([incident(100, 160)])
    Peers.observe(checks(120, 510, :down))
    output = run_command(report_command).stdout
    expect output.contains("""
      Downtime                    60 min       390 min       410 min
      Availability              99.8511%      99.0327%      98.9831%
      Share of the fee               10%           12%           25%
      Credit                USD 1,200.00  USD 1,440.00  USD 3,000.00
      """)
    expect output.contains("""
      We claim USD 3,000.00 for 410 min of downtime: 60 min admitted and 350 min disputed.
      USD 1,800.00 of that rests on the disputed minutes.
      """)
  })
}

test "an admitted outage earns its credit to the second, with no help from the probes" {
  (seconds, opening) =
    each((19s, "No credit is due for 40 min 19 s"), (20s, "We claim USD 1,200.00 for 40 min 20 s"))
  with_servers(() => {
    // A thousandth of February is 40 min 19.2 s.
    Peers.publish([Incident { ..incident(0, 0), end: minute(40) + seconds }])
    Peers.observe(checks(35, 41, :down))
    output = run_command(report_command).stdout
    expect output.contains(opening) and not output.contains("Disputed:")
    expect output.contains("Not claimed: {wording.length(1m - seconds)} observed in minutes")
  })
}

test "a notice that's published during a slow sync is dated by when that sync began" {
  // The window opens on March 4 at 09:01, so notice is due by 09:01 today.
  window = planned(45_181, 45_241, announced: 40_861)
  (pause, verdict) = each((50s, "09:01:00Z: in time"), (70s, "too late"))
  with_servers(() => {
    // This sync takes 20 s, and finds no notice. Only one that began after 09:01 proves it late.
    wait(pause)
    set_peer_behavior("status", Behavior { delay: 20s })
    expect run_command(sync_command).exit_code == 0

    Peers.publish([], [window])
    expect run_command(report_command.replace("2027-02", "2027-03")).stdout.contains(verdict)
  })
}

test "whatever fails, a report is either right or not printed" {
  with_servers(() => {
    have_a_bad_month()
    right = run_command(report_command).stdout
    result = simulate(() => run_command(report_command))
    expect result.stdout == right or (result.exit_code != 0 and result.stdout == "")
  })
}

test "a probe server that fails isn't taken for silence" {
  behavior = each(
    Behavior { response: :status(404) },
    Behavior { response: :down },
    Behavior { response: :status(206), body: `{"checks": []}` },
    Behavior { body: "\{\}" },
    Behavior { body: `{"checks": [], "next": "again"}` },
    Behavior { body: json.object().put("checks", checks(0, 1, :up)).finish().replace("up", "ok") },
  )
  with_servers(() => {
    set_peer_behavior("probes", behavior)
    result = run_command(report_command)
    expect result.exit_code == 1 and result.stdout == ""
    expect result.stderr.contains("can't read the probe results")
  })
}

test "a page that may not be whole stops the report, though its JSON is valid" {
  peer = each("status", "probes")
  is_first_page = each(true, false)
  range: List<(Text, Text)> = [("content-range", "items 0-0/9")]
  (status, headers) = each((206, []), (202, []), (203, []), (404, []), (200, range))
  with_servers(() => {
    have_a_bad_month()
    Peers.publish([incident(100, 130), incident(500, 560, id: "INC-2")])
    Peers.suffer(Mishap { peer, is_first_page, status, headers })
    result = run_command(report_command)
    expect result.exit_code == 1 and result.stdout == ""
    expect (read_file("acme/history.json") is none) == (peer == "status")
  })
}

test "a redirect isn't followed, and the error names the setting to correct" {
  with_servers(() => {
    headers: List<(Text, Text)> = [("location", "/history?cursor=0")]
    Peers.suffer(Mishap { peer: "status", is_first_page: true, status: 301, headers })
    result = run_command(report_command)
    expect result.exit_code == 1 and result.stdout == ""
    expect ["redirect", "301", "STATUS_URL"].all(word => result.stderr.contains(word))
    expect not result.stderr.contains("max_redirects")
  })
}

test "the error for an oversized page gives the limit" {
  with_servers(() => {
    set_peer_behavior("probes", Behavior { body: `{"checks": []}` + " ".repeat(17 << 20) })
    result = run_command(report_command)
    expect result.exit_code == 1 and result.stdout == ""
    expect result.stderr.contains("16 MiB") and not result.stderr.contains("max_body")
  })
}

test "with the status page down, --no-sync reports up to the last sync" {
  with_servers(() => {
    march = "report 2027-03 --contract contract.json --archive acme"
    expect run_command("{march} --no-sync").stderr.contains("sync it first")
    expect run_command(sync_command).exit_code == 0

    // This outage is from 08:50 to 09:30, and the probe server sends all of it whatever it's asked.
    outage = json.object().put("checks", checks(40_850, 40_890, :down)).finish()
    set_peer_behavior("probes", Behavior { body: outage })
    set_peer_behavior("status", Behavior { response: :down })
    wait(1h)
    expect run_command(march).exit_code == 1

    output = run_command("{march} --no-sync").stdout
    expect output.contains("PROVISIONAL: nothing after 2027-03-01T09:00:00Z")
    expect output.contains("Downtime                  0 min    10 min    10 min")
  })
}

test "--no-sync makes no report from an archive that's cut off, or was never read into" {
  with_servers(() => {
    have_a_bad_month()
    expect run_command(sync_command).exit_code == 0
    whole = read_file("acme/history.json") else panic("it wasn't saved")
    (contents, exit_code) =
      each((Text(whole.first_bytes(whole.size - 9)), 3), (json.encode(History.new("Acme")), 2))
    write_file("acme/history.json", contents)
    result = run_command("{report_command} --no-sync")
    expect result.exit_code == exit_code and result.stdout == ""
  })
}

test "a contract that needs every region down isn't met by one" {
  with_servers(() => {
    have_a_bad_month()
    write_file("contract.json", contract_json.replace("any_region", "every_region"))
    output = run_command(report_command).stdout
    expect output.contains("in all of eu, us at once")
    expect output.contains("No credit is due for 0 min of downtime")
  })
}

test "a wrong month or contract is refused" {
  (right, wrong, reason) = each(
    ("2027-02", "2027-13", "MONTH"),
    ("2027-02", "2027-04", "nothing to report"),
    ("contract.json", "missing.json", "can't read the contract"),
    ("contract.json", "zenith.json", "the contract is with Zenith"),
  )
  with_servers(() => {
    write_file("zenith.json", contract_json.replace("Acme", "Zenith"))
    result = run_command(report_command.replace(right, wrong))
    expect result.exit_code == 2 and result.stdout == "" and result.stderr.contains(reason)
  })
}

test "time isn't called edited out and unconfirmed if it's still posted, or the probes failed in it" {
  (edited, failures, minutes) =
    each((incident(10, 13), List<Check>(), 27), (incident(10, 30), checks(32, 36, :down), 6))
  with_servers(() => {
    Peers.publish([incident(10, 40)])
    expect run_command(sync_command).exit_code == 0

    Peers.publish([edited])
    Peers.observe(failures)
    expect run_command(report_command).stdout.contains(
      "Not claimed: {minutes} min edited out of incidents, which the probes don't confirm."
    )
  })
}

// ## Histories that change from one sync to the next

// Writes the archive that these syncs would have left, since they're from before the test's clock
// began. The status history is then still as the last one found it.
fn have_synced(syncs: [(Int, Listing)]) {
  write_file("acme/history.json", json.encode(history_of(syncs)))
  (_, latest) = syncs[syncs.size - 1]
  Peers.publish(latest.incidents.values(), latest.maintenance.values())
}

// Adds a last sync, on 2 December, which lists what the one before it did.
fn until_december(syncs: [(Int, Listing)]) -> List<(Int, Listing)> {
  (_, latest) = syncs[syncs.size - 1]
  syncs + [(december(2), latest)]
}

// Returns the report under this contract, and expects it to succeed.
fn run_report(terms: Str = contract_json, month: Str = "2026-11", no_sync: Bool = false) -> Text {
  write_file("contract.json", terms)
  option = if no_sync { " --no-sync" } else { "" }
  result = run_command("report {month} --contract contract.json --archive acme{option}")
  expect result.exit_code == 0
  result.stdout
}

// This is dated 1 November, and its window opens at midnight on the 5th.
fn window_lasting(hours: Int) -> Maintenance {
  planned(november(5), november(5, hours), announced: november(1))
}

// A sync saves the two-hour window in time, and eu is down for this long from when it opens.
fn have_a_timely_notice(later_syncs: [(Int, Listing)], hours_down: Int = 2) {
  Peers.observe(checks(november(5), november(5, hours_down), :down))
  have_synced([(november(1, 0, 5), notices([window_lasting(2)]))] + later_syncs)
}

test "a notice that one sync missed still excuses its window" {
  returned = each(window_lasting(2), Maintenance { ..window_lasting(2), title: "Upgrade" })
  with_servers(() => {
    have_a_timely_notice([(november(4), listing()), (november(4, 0, 5), notices([returned]))])
    output = run_report()
    expect output.contains("No credit is due for 0 min of downtime")
    expect output.contains("  Version 1, first seen 2026-11-01T00:05:00Z\n")
    expect output.contains("""
        No longer listed at 2026-11-04T00:00:00Z
        Version 2, first seen 2026-11-04T00:05:00Z
      """)
    expect output.ends_with("    same window as before\n")
  })
}

test "a notice that comes back longer doesn't excuse the time that it adds" {
  with_servers(() => {
    have_a_timely_notice(
      [(november(4), listing()), (november(4, 0, 5), notices([window_lasting(3)]))],
      3,
    )
    output = run_report()
    expect output.contains("We claim USD 1,200.00 for 60 min of downtime")
    expect output.contains("Disputed: 2026-11-05T02:00:00Z to 2026-11-05T03:00:00Z")
    expect output.ends_with("but not yet published at 2026-11-04T00:00:00Z: too late\n")
  })
}

test "a notice that never comes back is called off" {
  with_servers(() => {
    have_a_timely_notice([(november(4), listing())])
    output = run_report()
    expect output.contains("We claim USD 1,200.00 for 120 min of downtime")
  })
}

test "a notice doesn't excuse the time from the first sync that missed it to the last" {
  (first, last, expected) = each(
    (november(4), november(5, 1), "Disputed: 2026-11-05T00:00:00Z to 2026-11-05T01:00:00Z, 60 min"),
    (november(4), november(5, 3), "We claim USD 1,200.00 for 120 min of downtime"),
    (november(5, 1), november(5, 1), "No credit is due for 0 min of downtime"),
  )
  with_servers(() => {
    misses: List<Int> = if first == last { [first] } else { [first, last] }
    have_a_timely_notice(
      misses.map(at => (at, listing())) + [(last + 5, notices([window_lasting(2)]))]
    )
    expect run_report().contains(expected)
  })
}

test "a timely notice that's retitled after its deadline isn't called too late" {
  retitled = Maintenance { ..window_lasting(2), title: "Upgrade" }
  with_servers(() => {
    have_a_timely_notice([
      (november(4), notices([window_lasting(2)])),
      (november(4, 0, 5), notices([retitled])),
    ])
    output = run_report()
    expect output.contains("No credit is due") and not output.contains("too late")
    expect output.ends_with("""
          announced 2026-11-01T00:00:00Z: in time
        Version 2, first seen 2026-11-04T00:05:00Z
          "Upgrade" in eu
          2026-11-05T00:00:00Z to 2026-11-05T02:00:00Z
          same window as before

      """)
  })
}

test "closing an incident doesn't edit time out of it, but moving its end does" {
  start = november(3, 9)
  closed = [
    (november(3, 15), listing([incident(start, none)])),
    (november(3, 15, 5), listing([incident(start, november(3, 11))])),
  ]
  with_servers(() => {
    have_synced(closed)
    output = run_report()
    expect output.contains("We claim USD 1,200.00 for 120 min of downtime")
    expect not output.contains("Not claimed")

    moved = (november(4), listing([incident(start, november(3, 10))]))
    have_synced(closed + [moved])
    expect run_report().contains("""
      We claim USD 1,200.00 for 60 min of downtime: 60 min admitted and 0 min disputed.
      Not claimed: 60 min edited out of incidents, which the probes don't confirm.
      """)
  })
}

test "the claim names an incident that has no end, since that may explain its size" {
  body = `
    {"supplier": "Acme", "maintenance": [], "incidents": [
      {"id": "I", "title": "", "regions": ["eu"], "start": "2026-11-03T09:00:00Z",
       "resolved_at": "2026-11-03T09:20:00Z"},
      {"id": "J", "title": "", "regions": ["asia"], "start": "2026-11-03T09:00:00Z"},
      {"id": "K", "title": "", "regions": ["eu"], "start": "2026-12-01T00:00:00Z"}]}
    `
  with_servers(() => {
    set_peer_behavior("status", Behavior { body })
    expect run_report().contains("""
      We claim USD 12,000.00 for 39,780 min of downtime: 39,780 min admitted and 0 min disputed.
      Still open: I

      STATUS HISTORY
      """)
  })
}

test "open incidents are named last and in order of id, even if they're short or deleted" {
  start = november(3, 9)
  open = [incident(start + 59, none, ["*"], "B"), incident(start, none, ["us"], "A\nCLAIM")]
  with_servers(() => {
    have_synced([
      (start + 60, listing([incident(start - 60, start - 30)] + open)),
      (start + 65, listing([incident(start - 60, start - 40)])),
    ])
    expect run_report().contains("""
      Not claimed: 10 min edited out of incidents, which the probes don't confirm.
      Still open: {wording.safe("A\nCLAIM")}
      Still open: B

      STATUS HISTORY
      """)
  })
}

// ## Contracts that say how probes are read

test "an unknown term for the probes is refused, and a wrong value by its name" {
  (written, term) = each(
    (`{"interval_minutes": 61}`, "interval_minutes"),
    (`{"interval_minutes": 5, "vote": "most"}`, "vote"),
    (`{"vote": "majority", "minimum_failing": 0}`, "minimum_failing"),
    (`{"gap_minutes": -1}`, "gap_minutes"),
    (`{"interval_minutes": 0}`, "interval_minutes"),
    (`{"interval_minutes": 1.5}`, "interval_minutes"),
    (`{"interval_minutes": "5"}`, "interval_minutes"),
    (`{"vote": null}`, "vote"),
    (`{"vote": {"majority": []}}`, "vote"),
    (`{"minimum_failing": true}`, "minimum_failing"),
    (`{"gap_minutes": 61}`, "gap_minutes"),
    (`{"gap_minutes": null}`, "gap_minutes"),
    (`{"quorum": 2}`, "isn't allowed"),
    ("[]", "probes"),
    ("null", "probes"),
  )
  with_servers(() => {
    write_file("contract.json", contract_with_probes(written))
    result = run_command(report_command)
    expect result.exit_code == 2 and result.stdout == "" and result.stderr.contains(term)
  })
}

// One check at the very start of each of these minutes, with no detail.
fn checks_at(
  times: [Int],
  outcome: Outcome,
  probe: Str = "oslo",
  region: Str = "eu",
) -> List<Check> {
  times
    .flat_map(n => checks(n, n + 1, outcome, region, probe))
    .map(check => Check { ..check, at: check.at - 10s, detail: none })
}

const every_five_minutes = `{"interval_minutes": 5}`

fn fail_every_five_minutes(silent_at: Int? = none) {
  Peers.observe(checks_at([november(3, 8, 55), november(3, 11)], :up))
  for n in november(3, 9)..november(3, 11) by 5 {
    Peers.observe(checks_at([n], if silent_at == n { :silent } else { :down }))
  }
}

test "a probe that runs every five minutes shows an outage, if the contract allows that long" {
  with_servers(() => {
    fail_every_five_minutes()
    output = run_report(contract_with_probes(every_five_minutes))
    expect output.contains("Probes: every 5 min, unanimous, at least 1 failing, gaps up to 0 min\n")
    expect output.contains("  eu: 43,082 min\n")
    expect output.contains("""
      We claim USD 1,200.00 for 116 min of downtime: 0 min admitted and 116 min disputed.
      USD 1,200.00 of that rests on the disputed minutes.

      Disputed: 2026-11-03T09:00:00Z to 2026-11-03T10:56:00Z, 116 min, never admitted
        Probe oslo in eu: 24 failed checks from 2026-11-03T09:00:00Z to 2026-11-03T10:55:00Z

      STATUS HISTORY
      """)
    expect run_report(contract_with_probes(`{"interval_minutes": 4}`))
      .contains("No credit is due for 0 min")
  })
}

test "a failure doesn't hold across a check that was silent, if the next is too far off" {
  with_servers(() => {
    fail_every_five_minutes(silent_at: november(3, 10))
    output = run_report(contract_with_probes(every_five_minutes))
    expect output.contains("We claim USD 1,200.00 for 107 min")
    expect output.contains("Disputed: 2026-11-03T09:00:00Z to 2026-11-03T09:56:00Z")
    expect output.contains("Disputed: 2026-11-03T10:05:00Z to 2026-11-03T10:56:00Z")
  })
}

test "a stretch with no check of its own cites those on both sides" {
  with_servers(() => {
    fail_every_five_minutes()
    Peers.publish([
      incident(november(3, 9), november(3, 10, 1)),
      incident(november(3, 10, 4), november(3, 11), id: "INC-2"),
    ])
    output = run_report(contract_with_probes(every_five_minutes))
    expect output.contains("117 min admitted and 3 min disputed")
    expect output.contains("""
      Disputed: 2026-11-03T10:01:00Z to 2026-11-03T10:04:00Z, 3 min, never admitted
        Probe oslo in eu: 2 failed checks from 2026-11-03T10:00:00Z to 2026-11-03T10:05:00Z
      """)
  })
}

test "a failure isn't carried past its last check, and out of a maintenance window" {
  with_servers(() => {
    fail_every_five_minutes()
    Peers.publish([], [planned(november(3, 9), november(3, 10, 57), announced: october(22))])
    expect run_report(contract_with_probes(every_five_minutes))
      .contains("No credit is due for 0 min")
  })
}

test "a verdict holds across the month's end, once a sync has passed the later check" {
  (synced, minutes, is_provisional) =
    each((2, 0, true), (8, 3, true), (9, 3, false), (1440, 3, false))
  with_servers(() => {
    Peers.observe(checks_at([november(30, 23, 57), december(1, 0, 2)], :down))
    have_synced([(december(1, 0, synced), listing())])
    output = run_report(contract_with_probes(every_five_minutes), no_sync: true)
    expect output.contains("No credit is due for {minutes} min")
    expect output.contains("PROVISIONAL") == is_provisional
    expect output.contains("2 failed checks from 2026-11-30T23:57:00Z to 2026-12-01T00:02:00Z")
      == (minutes > 0)
  })
}

const by_majority = `{"vote": "majority"}`

// For two hours, oslo fails and lima checks once a minute, and pune checks six times.
fn hold_a_vote(lima: Outcome, pune: Outcome) {
  times = List.filled_by(120, n => november(3, 9) + n)
  Peers.observe(checks_at(times, :down) + checks_at(times, lima, "lima"))
  for n in 0..6 {
    Peers.observe(checks_at(times, pune, "pune")
      .map(check => Check { ..check, at: check.at + 10s * n }))
  }
}

test "two probes that fail outvote one that passes, however often it checks" {
  with_servers(() => {
    hold_a_vote(lima: :down, pune: :up)
    output = run_report(contract_with_probes(by_majority))
    expect output.contains("We claim USD 1,200.00 for 120 min") and not output.contains("too few")
    expect output.contains("""
      Disputed: 2026-11-03T09:00:00Z to 2026-11-03T11:00:00Z, 120 min, never admitted
        Probe lima in eu: 120 failed checks from 2026-11-03T09:00:00Z to 2026-11-03T10:59:00Z
        Probe oslo in eu: 120 failed checks from 2026-11-03T09:00:00Z to 2026-11-03T10:59:00Z
        Outvoted: pune in eu, 120 min

      """)
  })
}

test "failures that are too few to count are shown, whatever the contract" {
  terms =
    each(contract_with_probes(`{"vote": "majority", "minimum_failing": 3}`), Text(contract_json))
  with_servers(() => {
    hold_a_vote(lima: :down, pune: :up)
    expect run_report(terms).contains("""
        us: 43,200 min (all of it)

      Time in which probes failed, but too few to count:
        eu: 120 min
        us: 0 min

      CLAIM
      No credit is due for 0 min
      """)
  })
}

test "a tie isn't a majority, and a probe that's alone is one only if the contract lets it be" {
  (pune, probes, opening) = each(
    (Outcome.up, by_majority, "No credit is due for 0 min"),
    (Outcome.silent, by_majority, "We claim USD 1,200.00 for 120 min"),
    (:silent, `{"vote": "majority", "minimum_failing": 2}`, "No credit is due for 0 min"),
  )
  with_servers(() => {
    hold_a_vote(lima: :silent, pune: pune)
    expect run_report(contract_with_probes(probes)).contains(opening)
  })
}

test "outvoted probes are in order of region and name, for the time that wasn't excused" {
  with_servers(() => {
    for region in ["eu", "us"] {
      for probe in ["a", "b", "c", "d"] {
        Peers.observe(checks(november(3, 9), november(3, 9, 10), :down, region, probe))
      }

      Peers.observe(checks_at([november(3, 8, 59), november(3, 9, 4)], :up, "pune", region))
    }

    Peers.observe(checks_at([november(3, 9, 9)], :up, "Zug\n"))
    Peers.observe(checks_at([november(3, 9, 10)], :up, "later"))
    window = Maintenance {
      ..planned(november(3, 9), 0, october(22), ["us"]),
      end: minute(november(3, 9, 1)) + 30s,
    }

    Peers.publish([], [window])
    terms = contract_with_probes(`{"vote": "majority", "interval_minutes": 5}`)
    expect run_report(terms.replace(`"eu", "us"`, `"us", "eu"`)).contains("""
      starting with "HTTP 503"
        Outvoted: pune in us, 3 min 30 s
        Outvoted: Zug\u{fffd} in eu, 1 min
        Outvoted: pune in eu, 5 min
        See MNT-1 below.
      """)
  })
}

const gaps_of_one = `{"gap_minutes": 1}`

// For two hours, oslo fails in four minutes of every five. Returns the minutes that it misses.
fn lose_one_check_in_five() -> List<Int> {
  for n in november(3, 9)..november(3, 11) by 5 { Peers.observe(checks(n, n + 4, :down)) }
  List.filled_by(24, n => november(3, 9, 4) + 5 * n)
}

test "lost checks don't end an outage or count as part of it, but passed ones end it" {
  with_servers(() => {
    missed = lose_one_check_in_five()
    output = run_report(contract_with_probes(gaps_of_one))
    expect output.contains("We claim USD 1,200.00 for 96 min") and output.count("Disputed:") == 24

    Peers.observe(checks_at(missed, :up))
    expect run_report(contract_with_probes(gaps_of_one)).contains("No credit is due for 0 min")
  })
}

test "a gap doesn't count toward the minimum, and doesn't join incidents" {
  with_servers(() => {
    Peers.observe(checks_at([0, 1, 3, 4].map(past => november(3, 9, past)), :down))
    Peers.publish([
      incident(november(3, 12), november(3, 12, 4)),
      incident(november(3, 12, 5), november(3, 12, 9), id: "INC-2"),
    ])
    expect run_report(contract_with_probes(gaps_of_one)).contains("No credit is due for 0 min")
  })
}

test "when every region has to be down, a gap in one is joined unless another is up" {
  terms = contract_with_probes(gaps_of_one).replace("any_region", "every_region")
  with_servers(() => {
    missed = lose_one_check_in_five()
    Peers.observe(checks(november(3, 9), november(3, 11), :down, "us"))
    expect run_report(terms).contains("We claim USD 1,200.00 for 96 min")

    Peers.observe(checks_at(missed, :up, region: "us"))
    expect run_report(terms).contains("No credit is due for 0 min")
  })
}

test "an outage with gaps is measured whole across the month's start" {
  with_servers(() => {
    Peers.observe(checks_at(List.filled_by(5, n => november(1) - 3 * n), :down))
    expect run_report(contract_with_probes(`{"gap_minutes": 2}`))
      .contains("No credit is due for 1 min")
  })
}

test "the heading gives the terms for the probes, which say how long a report is provisional" {
  // That's 5 × 3 + 4 − 1 minutes after February ends.
  (synced, ending) =
    each((17, "PROVISIONAL: nothing after 2027-03-01T00:17:00Z is counted yet.\n\n"), (18, "\n"))
  probes = `{"interval_minutes": 4, "vote": "majority", "minimum_failing": 3, "gap_minutes": 2}`
  with_servers(() => {
    have_synced([(28 * 24 * 60 + synced, listing())])
    expect run_report(contract_with_probes(probes), "2027-02", no_sync: true).contains("""
      Excused: maintenance announced 72 h or more ahead
      Probes: every 4 min, majority, at least 3 failing, gaps up to 2 min
      {ending}
      """)
  })
}

// ## Contracts that limit maintenance

test "a wrong allowance is refused by its name" {
  written =
    each("-1", "44641", "90.5", "null", "60.0", `"60"`, "true", "[60]", "1e99", "9".repeat(30))
  with_servers(() => {
    write_file("contract.json", contract_with_allowance(written))
    result = run_command(report_command)
    expect result.exit_code == 2 and result.stdout == ""
    expect result.stderr.contains("maintenance_allowance_minutes")
  })
}

// This is the window in which these tests have an outage.
fn outage_window() -> Maintenance {
  Maintenance { ..planned(november(10, 2), november(10, 4), october(20)), id: "M1" }
}

// This lasts for 45 min 30 s, and nothing is down in it.
fn quiet_window(announced: Int = october(20), region: Str = "us") -> Maintenance {
  Maintenance {
    ..planned(november(5, 2), 0, announced, [region]),
    id: "M2",
    end: minute(november(5, 2, 45)) + 30s,
  }
}

fn fail_throughout_outage_window(region: Str = "eu") {
  Peers.observe(checks(november(10, 2), november(10, 4), :down, region))
}

fn past_allowance_line(from: Str) -> Text { "\nMaintenance is past the allowance from {from}.\n" }

test "downtime past the allowance is claimed, with the usual evidence" {
  with_servers(() => {
    fail_throughout_outage_window()
    have_synced([(december(2), notices([outage_window()]))])
    output = run_report(contract_with_allowance("60"), no_sync: true)
    expect output.contains("We claim USD 1,200.00 for 60 min") and output.count("Disputed:") == 1
    expect output.contains(
      "\nExcused: maintenance announced 72 h or more ahead, up to 60 min a month\n"
    )
    expect output.contains(past_allowance_line("2026-11-10T03:00:00Z"))
    expect output.contains("  less maintenance        0 min        60 min\n")
    expect output.contains("""
      Disputed: 2026-11-10T03:00:00Z to 2026-11-10T04:00:00Z, 60 min, never admitted
        Probe oslo in eu: 60 failed checks from 2026-11-10T03:00:10Z to 2026-11-10T03:59:10Z, starting with "HTTP 503"
        See M1 below.
      """)
    expect output.ends_with("    announced 2026-10-20T00:00:00Z: in time\n")
  })
}

test "an allowance excuses as much as it says, and the outage is still measured whole" {
  with_servers(() => {
    fail_throughout_outage_window()
    have_synced([(december(2), notices([outage_window()]))])
    for output in [
      run_report(contract_with_allowance("120"), no_sync: true),
      run_report(no_sync: true),
    ] {
      expect output.contains("No credit is due for 0 min") and not output.contains("the allowance")
    }

    output = run_report(contract_with_allowance("118"), no_sync: true)
    expect output.contains("No credit is due for 2 min")
    expect output.contains("Disputed: 2026-11-10T03:58:00Z to 2026-11-10T04:00:00Z")

    strict = run_report(contract_with_allowance("0"), no_sync: true)
    expect strict.contains("We claim USD 1,200.00 for 120 min")
    expect strict.contains(", up to 0 min a month\n")
    expect strict.contains(past_allowance_line("2026-11-10T02:00:00Z"))
  })
}

test "maintenance past the allowance isn't downtime, unless an incident admits some" {
  with_servers(() => {
    have_synced([(december(2), notices([outage_window()]))])
    output = run_report(contract_with_allowance("60"), no_sync: true)
    expect output.contains("No credit is due for 0 min")
    expect output.contains(past_allowance_line("2026-11-10T03:00:00Z"))

    have_synced([
      (december(2), listing([incident(november(10, 2), november(10, 4))], [outage_window()])),
    ])
    expect run_report(contract_with_allowance("60"), no_sync: true)
      .contains("We claim USD 1,200.00 for 60 min of downtime: 60 min admitted and 0 min disputed")
  })
}

test "the allowance also runs out when every region has to be down" {
  terms = contract_with_allowance("60").replace("any_region", "every_region")
  with_servers(() => {
    for region in ["eu", "us"] { fail_throughout_outage_window(region) }
    have_synced([(december(2), notices([outage_window()]))])
    expect run_report(terms, no_sync: true).contains("We claim USD 1,200.00 for 60 min")
  })
}

test "a quiet window in another covered region uses the allowance, to the second" {
  with_servers(() => {
    fail_throughout_outage_window()
    have_synced([(december(2), notices([outage_window(), quiet_window()]))])
    output = run_report(contract_with_allowance("60"), no_sync: true)
    expect output.contains("We claim USD 1,200.00 for 105 min 30 s")
    expect output.contains(past_allowance_line("2026-11-10T02:14:30Z"))
  })
}

test "a window uses none if it's late, isn't in a covered region or was called off" {
  syncs: List<(Int, Listing)> = each(
    [(december(2), notices([outage_window(), quiet_window(announced: november(4))]))],
    [(december(2), notices([outage_window(), quiet_window(region: "asia")]))],
    [
      (november(1), notices([outage_window(), quiet_window()])),
      (november(2), notices([outage_window()])),
      (december(2), notices([outage_window()])),
    ],
  )
  with_servers(() => {
    fail_throughout_outage_window()
    have_synced(syncs)
    expect run_report(contract_with_allowance("60"), no_sync: true)
      .contains("We claim USD 1,200.00 for 60 min")
  })
}

test "hiding a notice through its window, and putting it back, doesn't save the allowance" {
  returned = each(quiet_window(), Maintenance { ..quiet_window(), title: "Done" })
  with_servers(() => {
    fail_throughout_outage_window()
    Peers.observe(checks(november(5, 2), november(5, 2, 10), :down, "us"))
    have_synced([
      (november(1), notices([outage_window(), quiet_window()])),
      (november(4), notices([outage_window()])),
      (november(6), notices([outage_window()])),
      (december(2), notices([outage_window(), returned])),
    ])

    // Nothing is excused while it's missing, and no more allowance is left than if it had stayed.
    output = run_report(contract_with_allowance("60"), no_sync: true)
    expect output.contains("We claim USD 1,200.00 for 115 min 30 s")
    expect output.contains("Disputed: 2026-11-05T02:00:00Z to 2026-11-05T02:10:00Z")
    expect output.contains("Disputed: 2026-11-10T02:14:30Z to 2026-11-10T04:00:00Z")
  })
}

test "time that's in two windows or regions at once uses the allowance once" {
  twin = Maintenance { ..outage_window(), id: "M2", regions: [each("eu", "us", "*")] }
  with_servers(() => {
    fail_throughout_outage_window()
    have_synced([(december(2), notices([outage_window(), twin]))])
    expect run_report(contract_with_allowance("60"), no_sync: true)
      .contains("We claim USD 1,200.00 for 60 min")
  })
}

test "each month has its own allowance, for its own part of a window" {
  (start, end) = (october(31, 22), november(1, 1, 30))
  with_servers(() => {
    Peers.observe(checks(start, end, :down))
    have_synced([(december(2), notices([planned(start, end, october(20))]))])
    output = run_report(contract_with_allowance("60"), no_sync: true)
    expect output.contains("No credit is due for 30 min")
    expect output.contains("Disputed: 2026-11-01T01:00:00Z to 2026-11-01T01:30:00Z")

    month_before = run_report(contract_with_allowance("60"), "2026-10", no_sync: true)
    expect month_before.contains("We claim USD 1,200.00 for 60 min")
    expect month_before.contains("Disputed: 2026-10-31T23:00:00Z to 2026-11-01T00:00:00Z")
  })
}

test "a provisional report goes past the allowance only once its sync has" {
  minutes = each(0, 10)
  with_servers(() => {
    fail_throughout_outage_window()
    have_synced([(november(10, 3, minutes), notices([outage_window()]))])
    output = run_report(contract_with_allowance("60"), no_sync: true)
    expect output.contains("PROVISIONAL") and output.contains("No credit is due for {minutes} min")
    expect output.contains("the allowance") == (minutes > 0)
    expect output.contains(past_allowance_line("2026-11-10T03:00:00Z")) == (minutes > 0)
  })
}

test "an allowance that ends with one window is only past from the next, after what's not claimed" {
  windows = [planned(november(5), november(6), october(20)), outage_window()]
  edited = [incident(november(3, 0), november(3, 0, 5)), incident(november(30), none, id: "INC-2")]
  with_servers(() => {
    have_synced([
      (november(4), listing([incident(november(3, 0), november(3, 0, 10))], windows)),
      (december(2), listing(edited, windows)),
    ])
    output = run_report(contract_with_allowance("1440"), no_sync: true)
    expect output.contains(
      "Excused: maintenance announced 72 h or more ahead, up to 1,440 min a month\n"
    )
    expect output.contains("""
      Not claimed: 5 min edited out of incidents, which the probes don't confirm.
      Maintenance is past the allowance from 2026-11-10T02:00:00Z.
      Still open: INC-2
      """)
  })
}

// ## Notices that are corrected, hidden or stale

// Each call gives a wording of the same notice.
fn notice(
  start: Int,
  end: Int,
  dated: Int = october(20),
  regions: List<Text> = ["eu"],
) -> Maintenance {
  Maintenance { ..planned(start, end, dated, regions), id: "M" }
}

// Returns the last line of each version, in a report that has one notice and no incidents.
fn verdicts(output: Str) -> List<Text> {
  output.split_text("\n  Version ").list()[1..].map(version => Text(version.lines()[3].trim()))
}

// An outage ends at 03:00, and the next sync finds its notice corrected.
fn have_a_correction(first: Maintenance, corrected: Maintenance) {
  Peers.observe(checks(november(10, 2), november(10, 3), :down))
  have_synced(until_december([
    (november(1), notices([first])),
    (november(10, 3), notices([first])),
    (november(10, 3, 5), notices([corrected])),
  ]))
}

test "maintenance that finishes early isn't called too late" {
  first = notice(november(10, 2), november(10, 4), regions: [each("eu", "*")])
  with_servers(() => {
    have_a_correction(first, notice(november(10, 2), november(10, 3)))
    output = run_report(no_sync: true)
    expect output.contains("No credit is due for 0 min") and not output.contains("too late")
    expect verdicts(output)[1] == "within the window before"
  })
}

test "a late correction that adds a region, or is backward, is too late" {
  corrected = each(
    notice(november(10, 2), november(10, 3), regions: ["eu", "us"]),
    notice(november(10, 2), november(9, 3)),
  )
  with_servers(() => {
    have_a_correction(notice(november(10, 2), november(10, 4)), corrected)
    expect verdicts(run_report(no_sync: true))[1]
      == "dated 2026-10-20T00:00:00Z, but not yet published at 2026-11-10T03:00:00Z: too late"
  })
}

test "a notice that's hidden, and comes back with a later start, doesn't save the allowance" {
  syncs = [
    (november(1), notices([notice(november(4), november(11))])),
    (november(2), listing()),
    (november(10, 1, 55), listing()),
    (november(10, 2), notices([notice(november(10, 2), november(11))])),
  ]
  with_servers(() => {
    Peers.observe(checks(november(10, 2), november(10, 3), :down))
    have_synced(until_december(syncs))
    output = run_report(contract_with_allowance("60"), no_sync: true)
    expect output.contains("We claim USD 1,200.00 for 60 min")
    expect output.contains(past_allowance_line("2026-11-10T02:00:00Z"))
    expect verdicts(output)[1] == "within the window before"

    expect run_report(no_sync: true).contains("No credit is due for 0 min")
  })
}

test "a window stays called off if its notice comes back with none of that time" {
  with_servers(() => {
    Peers.observe(checks(november(10, 2), november(10, 3), :down))
    syncs = [
      (november(1), notices([notice(november(4), november(4, 1))])),
      (november(2), listing()),
      (november(6), listing()),
      (november(6, 0, 5), notices([notice(november(10, 2), november(10, 3), dated: november(6))])),
    ]
    have_synced(until_december(syncs))
    output = run_report(contract_with_allowance("60"), no_sync: true)
    expect output.contains("No credit is due for 0 min") and not output.contains("the allowance")
  })
}

fn before_extension() -> Maintenance { notice(november(10, 2), november(10, 3)) }

fn after_extension() -> Maintenance { notice(november(10, 2), november(10, 4), dated: october(25)) }

// The notice is extended by an hour on 25 October, in good time, and eu is down for both of its
// hours.
fn have_an_extension(later_syncs: [(Int, Listing)]) {
  Peers.observe(checks(november(10, 2), november(10, 4), :down))
  syncs = [
    (october(21), notices([before_extension()])),
    (october(25, 0, 5), notices([after_extension()])),
    (november(9), notices([after_extension()])),
  ]
  have_synced(until_december(syncs + later_syncs))
}

test "one stale copy of a notice doesn't cancel a timely extension" {
  with_servers(() => {
    have_an_extension([
      (november(9, 0, 5), notices([before_extension()])),
      (november(9, 0, 10), notices([after_extension()])),
    ])
    output = run_report(no_sync: true)
    expect output.contains("No credit is due for 0 min") and not output.contains("too late")
    expect verdicts(output)[2..] == ["same as version 1", "same as version 2"]
  })
}

test "a change back that's never undone is believed" {
  with_servers(() => {
    have_an_extension([(november(9, 0, 5), notices([before_extension()]))])
    output = run_report(no_sync: true)
    expect output.contains("We claim USD 1,200.00 for 60 min")
    expect verdicts(output)[2] == "within the window before"
  })
}

test "an old window with a new title isn't a stale copy" {
  retitled = Maintenance { ..before_extension(), title: "Upgrade" }
  with_servers(() => {
    have_an_extension([
      (november(9, 0, 5), notices([retitled])),
      (november(9, 0, 10), notices([after_extension()])),
    ])
    output = run_report(no_sync: true)
    expect output.contains("We claim USD 1,200.00 for 60 min")
    expect verdicts(output)[3].ends_with(": too late")
  })
}

test "the syncs that find a stale copy miss just what it leaves out, which uses the allowance" {
  syncs = [
    (november(10, 2, 30), notices([before_extension()])),
    (november(10, 3, 20), notices([before_extension()])),
    (november(10, 3, 25), notices([after_extension()])),
  ]
  with_servers(() => {
    have_an_extension(syncs)
    output = run_report(no_sync: true)
    expect output.contains("No credit is due for 20 min")
    expect output.contains("Disputed: 2026-11-10T03:00:00Z to 2026-11-10T03:20:00Z")

    limited = run_report(contract_with_allowance("100"), no_sync: true)
    expect limited.contains("No credit is due for 40 min")
    expect limited.contains(past_allowance_line("2026-11-10T03:40:00Z"))
  })
}

// ## Text that's cut in the middle of a character

// The title goes into the page's JSON as it is, with any escapes.
fn send_title(title: Str) {
  entry = incident(november(12, 2), november(12, 2, 10), id: "I1")
  body = history_page([entry], [], 0).replace(entry.title, title)
  set_peer_behavior("status", Behavior { body })
}

test "half of a surrogate pair, from either server, is saved and printed as U+FFFD" {
  (sent, read) = each(
    (`Errors \ud83d`, "Errors \u{fffd}"),
    (`\ud83d\ud83d\ude00`, "\u{fffd}\u{1f600}"),
    (`C:\\ud83d`, `C:\ud83d`),
  )
  failures = json.object().put("checks", checks(november(10, 2), november(10, 3), :down)).finish()
  with_servers(() => {
    send_title(sent)
    set_peer_behavior("probes", Behavior { body: failures.replace("HTTP 503", `HTTP 503 \ude00`) })
    for _ in 0..2 { expect run_command(sync_command).exit_code == 0 }
    expect saved_versions("I1").map(version => version.title) == [Text(read)]

    output = run_report()
    expect output.contains("We claim USD 1,200.00 for 70 min")
    expect output.contains("\"{read}\" in eu") and output.contains("\"HTTP 503 \u{fffd}\"")
  })
}

test "a contract with half of a surrogate pair is refused" {
  with_servers(() => {
    write_file("contract.json", contract_json.replace("Acme", `Acme \ud83d`))
    result = run_command(report_command)
    expect result.exit_code == 2 and result.stdout == "" and result.stderr.contains("surrogate")
  })
}

// ## Counting edits

fn sync_finding(incidents: [Incident]) -> Text {
  Peers.publish(incidents)
  run_command(sync_command).stdout
}

test "an incident that was only missing isn't counted as edited, but an edit that's undone is" {
  first = incident(0, 60, id: "I1")
  second = incident(90, 99, id: "I2")
  (returned, edited) = each((second, 0), (incident(90, 95, id: "I2"), 1))
  summary = "The archive has 2 incidents ({edited} edited) and 0 maintenance notices.\n"
  with_servers(() => {
    _ = sync_finding([first, second])
    _ = sync_finding([])
    expect sync_finding([first, returned]) == summary
    expect sync_finding([first, second]) == summary
  })
}

// What one sync finds of an incident. Each wording differs from the usual one in a single field.
type Found = missing | usual | retitled | moved | reordered | started_later | ended_later | reopened
type Syncs = List<Found> where it.size <= 5

fn Found.listed(self) -> List<Incident> {
  usual = incident(0, 60, ["eu", "us"])
  match self {
    :missing => []
    :usual => [usual]
    :retitled => [Incident { ..usual, title: "Errors" }]
    :moved => [Incident { ..usual, regions: ["eu"] }]
    :reordered => [Incident { ..usual, regions: ["us", "eu"] }]
    :started_later => [Incident { ..usual, start: minute(1) }]
    :ended_later => [Incident { ..usual, end: minute(61) }]
    :reopened => [Incident { ..usual, end: none }]
  }
}

test "an incident is counted as edited just when our syncs have found two wordings of it" (
  syncs: Syncs,
) {
  set_time_limit(120s)
  with_servers(() => {
    var wordings = Set<Found>()
    for found in syncs {
      if found != :missing { wordings.add(found) }
      expect sync_finding(found.listed()).contains("({Int(wordings.size > 1)} edited)")
    }
  })
}
