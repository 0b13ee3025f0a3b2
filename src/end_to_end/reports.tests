// The figures and evidence in a report, and what it does when a server or the archive fails.
import json
import server/scenarios {
  Behavior, Peers, read_file, run_command, set_peer_behavior, wait, write_file,
}
import ../history { History, Incident, Maintenance }
import ../main { Mishap, Servers, report_command, sync_command, with_servers }
import ../samples { checks, contract_json, incident, minute, planned }
import ../wording

with scenarios
with Peers = Servers {}

// The supplier admits 30 minutes of an outage that lasted 50. There's also one that began in
// January, a blip and some maintenance.
fn have_a_bad_month() {
  Peers.publish([incident(100, 130)], [planned(6000, 6060, announced: 0)])
  Peers.observe(checks(-3, 2, :down) + checks(100, 150, :down) + checks(200, 202, :down))
  Peers.observe(checks(6000, 6020, :down) + checks(6020, 6030, :up) + checks(0, 9, :down, "asia"))
}

test "a report sets the two accounts side by side" {
  with_servers(() => {
    have_a_bad_month()
    expect run_command(report_command).stdout.starts_with("""
      Acme, 2027-02 (UTC)
      Monthly fee: USD 12,000.00
      Counted: outages of 5 min or more in any of eu, us
      Excused: maintenance announced 72 h or more ahead

                            Admitted      Observed       Claimed
      Down                    30 min        74 min
        less short outages     0 min         2 min
        less maintenance       0 min        20 min
      Downtime                30 min        52 min        52 min
      Availability          99.9255%      99.8710%      99.8710%
      Share of the fee            0%           10%           10%
      Credit                USD 0.00  USD 1,200.00  USD 1,200.00

      Time with no probe result, which is evidence of nothing:
        eu: 40,236 min
        us: 40,320 min (all of it)

      """)
  })
}

test "the claim has evidence for each disputed stretch, including one that was edited out" {
  with_servers(() => {
    Peers.publish([incident(100, 160)])
    expect run_command(sync_command).exit_code == 0
    have_a_bad_month()

    // The maintenance notice is dated February 1, but it wasn't there on March 1.
    expect run_command(report_command).stdout.contains("""
      CLAIM
      We claim USD 1,200.00 for 72 min of downtime: 30 min admitted and 42 min disputed.
      USD 1,200.00 of that rests on the disputed minutes.
      Not claimed: 10 min edited out of incidents, which the probes don't confirm.

      Disputed: 2027-02-01T00:00:00Z to 2027-02-01T00:02:00Z, 2 min, never admitted
        Probe oslo in eu: 2 failed checks from 2027-02-01T00:00:10Z to 2027-02-01T00:01:10Z, starting with "HTTP 503"

      Disputed: 2027-02-01T02:10:00Z to 2027-02-01T02:30:00Z, 20 min, admitted, and later edited out
        Probe oslo in eu: 20 failed checks from 2027-02-01T02:10:10Z to 2027-02-01T02:29:10Z, starting with "HTTP 503"
        See INC-1 below.

      Disputed: 2027-02-05T04:00:00Z to 2027-02-05T04:20:00Z, 20 min, never admitted
        Probe oslo in eu: 20 failed checks from 2027-02-05T04:00:10Z to 2027-02-05T04:19:10Z, starting with "HTTP 503"
        See MNT-1 below.

      STATUS HISTORY
      Incident INC-1
      """)
  })
}

test "the evidence leaves out a region that was excused throughout the stretch" {
  // From 01:40:30, eu is excused and us no longer is. Each has a failed check in that minute.
  handover = minute(100) + 30s
  eu = Maintenance { ..planned(100, 200, announced: -9000), start: handover }
  us = Maintenance { ..planned(0, 100, -9000, ["us"]), id: "MNT-2", end: handover }
  eu_failures = each(checks(101, 110, :down), checks(100, 101, :down))
  with_servers(() => {
    Peers.publish([], [eu, us])
    Peers.observe(checks(90, 110, :down, "us") + eu_failures)
    expect run_command(report_command).stdout.contains("""
      Disputed: 2027-02-01T01:40:30Z to 2027-02-01T01:50:00Z, 9 min 30 s, never admitted
        Probe oslo in us: 10 failed checks from 2027-02-01T01:40:10Z to 2027-02-01T01:49:10Z, starting with "HTTP 503"
        See MNT-2, MNT-1 below.
      """)
  })
}

test "each column has its own figures, and only the extra credit rests on the dispute" {
  with_servers(() => {
    tiers = `{"below": 99.9, "percent": 10}, {"below": 99.8, "percent": 12}`
    write_file("contract.json", contract_json.replace(`{"below": 99.9, "percent": 10}`, tiers))

    // The probes missed the first 20 admitted minutes, and found 350 more.
    Peers.publish([incident(100, 160)])
    Peers.observe(checks(120, 510, :down))
    output = run_command(report_command).stdout
    expect output.contains("""
      Downtime                    60 min       390 min       410 min
      Availability              99.8511%      99.0327%      98.9831%
      Share of the fee               10%           12%           25%
      Credit                USD 1,200.00  USD 1,440.00  USD 3,000.00
      """)
    expect output.contains("""
      We claim USD 3,000.00 for 410 min of downtime: 60 min admitted and 350 min disputed.
      USD 1,800.00 of that rests on the disputed minutes.
      """)
  })
}

test "an admitted outage earns its credit to the second, with no help from the probes" {
  (seconds, opening) =
    each((19s, "No credit is due for 40 min 19 s"), (20s, "We claim USD 1,200.00 for 40 min 20 s"))
  with_servers(() => {
    // A thousandth of February is 40 min 19.2 s.
    Peers.publish([Incident { ..incident(0, 0), end: minute(40) + seconds }])
    Peers.observe(checks(35, 41, :down))
    output = run_command(report_command).stdout
    expect output.contains(opening) and not output.contains("Disputed:")
    expect output.contains("Not claimed: {wording.length(1m - seconds)} observed in minutes")
  })
}

test "a notice that's published during a slow sync is dated by when that sync began" {
  // The window opens on March 4 at 09:01, so notice is due by 09:01 today.
  window = planned(45_181, 45_241, announced: 40_861)
  (pause, verdict) = each((50s, "09:01:00Z: in time"), (70s, "too late"))
  with_servers(() => {
    // This sync takes 20 s, and finds no notice. Only one that began after 09:01 proves it late.
    wait(pause)
    set_peer_behavior("status", Behavior { delay: 20s })
    expect run_command(sync_command).exit_code == 0

    Peers.publish([], [window])
    expect run_command(report_command.replace("2027-02", "2027-03")).stdout.contains(verdict)
  })
}

test "a contract that needs every region down isn't met by one" {
  with_servers(() => {
    have_a_bad_month()
    write_file("contract.json", contract_json.replace("any_region", "every_region"))
    output = run_command(report_command).stdout
    expect output.contains("in all of eu, us at once")
    expect output.contains("No credit is due for 0 min of downtime")
  })
}

// ## When something fails

test "whatever fails, a report is either right or not printed" {
  with_servers(() => {
    have_a_bad_month()
    right = run_command(report_command).stdout
    result = simulate(() => run_command(report_command))
    expect result.stdout == right or (result.exit_code != 0 and result.stdout == "")
  })
}

test "a probe server that fails isn't taken for silence" {
  behavior = each(
    Behavior { response: :status(404) },
    Behavior { response: :down },
    Behavior { response: :status(206), body: `{"checks": []}` },
    Behavior { body: "\{\}" },
    Behavior { body: `{"checks": [], "next": "again"}` },
    Behavior { body: json.object().put("checks", checks(0, 1, :up)).finish().replace("up", "ok") },
  )
  with_servers(() => {
    set_peer_behavior("probes", behavior)
    result = run_command(report_command)
    expect result.exit_code == 1 and result.stdout == ""
    expect result.stderr.contains("can't read the probe results")
  })
}

test "a page that may not be whole stops the report, though its JSON is valid" {
  peer = each("status", "probes")
  is_first_page = each(true, false)
  range: List<(Text, Text)> = [("content-range", "items 0-0/9")]
  (status, headers) = each((206, []), (202, []), (203, []), (404, []), (200, range))
  with_servers(() => {
    have_a_bad_month()
    Peers.publish([incident(100, 130), incident(500, 560, id: "INC-2")])
    Peers.suffer(Mishap { peer, is_first_page, status, headers })
    result = run_command(report_command)
    expect result.exit_code == 1 and result.stdout == ""
    expect (read_file("acme/history.json") is none) == (peer == "status")
  })
}

test "a redirect isn't followed, and the error names the setting to correct" {
  with_servers(() => {
    headers: List<(Text, Text)> = [("location", "/history?cursor=0")]
    Peers.suffer(Mishap { peer: "status", is_first_page: true, status: 301, headers })
    result = run_command(report_command)
    expect result.exit_code == 1 and result.stdout == ""
    expect ["redirect", "301", "STATUS_URL"].all(word => result.stderr.contains(word))
    expect not result.stderr.contains("max_redirects")
  })
}

test "the error for an oversized page gives the limit" {
  with_servers(() => {
    set_peer_behavior("probes", Behavior { body: `{"checks": []}` + " ".repeat(17 << 20) })
    result = run_command(report_command)
    expect result.exit_code == 1 and result.stdout == ""
    expect result.stderr.contains("16 MiB") and not result.stderr.contains("max_body")
  })
}

test "with the status page down, --no-sync reports up to the last sync" {
  with_servers(() => {
    march = "report 2027-03 --contract contract.json --archive acme"
    expect run_command("{march} --no-sync").stderr.contains("sync it first")
    expect run_command(sync_command).exit_code == 0

    // This outage is from 08:50 to 09:30, and the probe server sends all of it whatever it's asked.
    outage = json.object().put("checks", checks(40_850, 40_890, :down)).finish()
    set_peer_behavior("probes", Behavior { body: outage })
    set_peer_behavior("status", Behavior { response: :down })
    wait(1h)
    expect run_command(march).exit_code == 1

    output = run_command("{march} --no-sync").stdout
    expect output.contains("PROVISIONAL: nothing after 2027-03-01T09:00:00Z")
    expect output.contains("Downtime                  0 min    10 min    10 min")
  })
}

test "--no-sync makes no report from an archive that's cut off, or was never read into" {
  with_servers(() => {
    have_a_bad_month()
    expect run_command(sync_command).exit_code == 0
    whole = read_file("acme/history.json") else panic("it wasn't saved")
    (contents, exit_code) =
      each((Text(whole.first_bytes(whole.size - 9)), 3), (json.encode(History.new("Acme")), 2))
    write_file("acme/history.json", contents)
    result = run_command("{report_command} --no-sync")
    expect result.exit_code == exit_code and result.stdout == ""
  })
}
