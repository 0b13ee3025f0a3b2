// What a sync saves, and what it says about the archive.
import json
import tasks
import server/scenarios {
  Behavior, CommandResult, Peers, read_file, run_command, set_peer_behavior, write_file,
}
import ../history { History, Incident, Maintenance }
import ../main { Servers, history_page, run_report, sync_command, with_servers }
import ../samples { checks, incident, minute, november }

with scenarios
with Peers = Servers {}

fn saved_versions(id: Str) -> List<Incident> {
  saved = json.decode_saved<History>(read_file("acme/history.json") else panic("it wasn't saved"))
  (saved.incidents.get(id) else return []).map(version => version.content)
}

test "a sync reads every page, and keeps what was edited or deleted" {
  with_servers(() => {
    Peers.publish([incident(0, 60), incident(90, none, id: "INC-2")])
    expect run_command(sync_command) == CommandResult {
      stdout: "The archive has 2 incidents (0 edited) and 0 maintenance notices.\n",
    }

    Peers.publish([incident(0, 20)])
    expect run_command(sync_command).stdout.contains("2 incidents (1 edited)")
    expect saved_versions("INC-1") == [incident(0, 60), incident(0, 20)]
    expect saved_versions("INC-2") == [incident(90, none, id: "INC-2")]
  })
}

test "whatever fails during a sync, no version is lost or doubled" {
  with_servers(() => {
    other = incident(90, 99, id: "INC-2")
    Peers.publish([incident(0, 60), other])
    expect run_command(sync_command).exit_code == 0

    Peers.publish([incident(0, 20), other])
    _ = simulate(() => run_command(sync_command))
    expect run_command(sync_command).exit_code == 0
    expect saved_versions("INC-1") == [incident(0, 60), incident(0, 20)]
    expect saved_versions("INC-2") == [other]
  })
}

test "syncs that overlap an edit save both versions, in order" {
  with_servers(() => {
    Peers.publish([incident(0, 60)])
    exit_codes = simulate(only: [], () => tasks.map_index(3, runner => {
      first = run_command(sync_command).exit_code
      if runner == 0 { Peers.publish([incident(0, 20)]) }
      (first, run_command(sync_command).exit_code)
    }))

    expect exit_codes == [(0, 0), (0, 0), (0, 0)]
    expect saved_versions("INC-1") == [incident(0, 60), incident(0, 20)]
  })
}

test "a history that can't be read whole leaves the archive alone" {
  entry = json.encode(incident(0, 5))
  page = `{"supplier": "Acme", "maintenance": [], "incidents": `
  (body, reason) = each(
    ("<html>", "isn't valid"),
    (`{"supplier": "Acme", "maintenance": []}`, "incidents"),
    ("{page}[{entry.replace(`"2027-02-01T00:00:00.000Z"`, "1801440000")}]\}", "start"),
    ("{page}[], \"next\": \"again\"\}", "circle"),
    ("{page}[{entry}, {json.encode(incident(0, 6))}]\}", "listed twice"),
  )
  with_servers(() => {
    Peers.publish([incident(0, 60)])
    expect run_command(sync_command).exit_code == 0
    before = read_file("acme/history.json")

    set_peer_behavior("status", Behavior { body })
    result = run_command(sync_command)
    expect result.exit_code == 1 and result.stdout == "" and result.stderr.contains(reason)
    expect read_file("acme/history.json") == before
  })
}

test "a damaged archive, or another supplier's, is never replaced" {
  (contents, exit_code) = each(("\{", 3), (json.encode(History.new("Zenith")), 2))
  with_servers(() => {
    expect run_command(sync_command).exit_code == 0
    write_file("acme/history.json", contents)
    expect run_command(sync_command).exit_code == exit_code
    expect read_file("acme/history.json") == contents
  })
}

// ## Counting edits

fn sync_finding(incidents: [Incident]) -> Text {
  Peers.publish(incidents)
  run_command(sync_command).stdout
}

test "an incident that was only missing isn't counted as edited, but an edit that's undone is" {
  first = incident(0, 60, id: "I1")
  second = incident(90, 99, id: "I2")
  (returned, edited) = each((second, 0), (incident(90, 95, id: "I2"), 1))
  summary = "The archive has 2 incidents ({edited} edited) and 0 maintenance notices.\n"
  with_servers(() => {
    _ = sync_finding([first, second])
    _ = sync_finding([])
    expect sync_finding([first, returned]) == summary
    expect sync_finding([first, second]) == summary
  })
}

// What one sync finds of an incident. Each wording differs from the usual one in a single field.
type Found = missing | usual | retitled | moved | reordered | started_later | ended_later | reopened
type Syncs = List<Found> where it.size <= 5

fn Found.listed(self) -> List<Incident> {
  usual = incident(0, 60, ["eu", "us"])
  match self {
    :missing => []
    :usual => [usual]
    :retitled => [Incident { ..usual, title: "Errors" }]
    :moved => [Incident { ..usual, regions: ["eu"] }]
    :reordered => [Incident { ..usual, regions: ["us", "eu"] }]
    :started_later => [Incident { ..usual, start: minute(1) }]
    :ended_later => [Incident { ..usual, end: minute(61) }]
    :reopened => [Incident { ..usual, end: none }]
  }
}

test "an incident is counted as edited just when our syncs have found two wordings of it" (
  syncs: Syncs,
) {
  set_time_limit(120s)
  with_servers(() => {
    var wordings = Set<Found>()
    for found in syncs {
      if found != :missing { wordings.add(found) }
      expect sync_finding(found.listed()).contains("({Int(wordings.size > 1)} edited)")
    }
  })
}

// ## Text that's cut in the middle of a character

// The title goes into the page's JSON as it is, with any escapes.
fn send_title(title: Str) {
  entry = incident(november(12, 2), november(12, 2, 10), id: "I1")
  body = history_page([entry], [], 0).replace(entry.title, title)
  set_peer_behavior("status", Behavior { body })
}

test "half of a surrogate pair, from either server, is saved and printed as U+FFFD" {
  (sent, read) = each(
    (`Errors \ud83d`, "Errors \u{fffd}"),
    (`\ud83d\ud83d\ude00`, "\u{fffd}\u{1f600}"),
    (`C:\\ud83d`, `C:\ud83d`),
  )
  failures = json.object().put("checks", checks(november(10, 2), november(10, 3), :down)).finish()
  with_servers(() => {
    send_title(sent)
    set_peer_behavior("probes", Behavior { body: failures.replace("HTTP 503", `HTTP 503 \ude00`) })
    for _ in 0..2 { expect run_command(sync_command).exit_code == 0 }
    expect saved_versions("I1").map(version => version.title) == [Text(read)]

    output = run_report()
    expect output.contains("We claim USD 1,200.00 for 70 min")
    expect output.contains("\"{read}\" in eu") and output.contains("\"HTTP 503 \u{fffd}\"")
  })
}

// Sends two incidents whose ids differ only in half of a surrogate pair.
fn send_cut_ids(second_title: Str) {
  twins = [
    incident(0, 60, id: "first"),
    Incident { ..incident(0, 60, id: "second"), title: second_title },
  ]
  page = json.object()
    .put("supplier", "Acme")
    .put("incidents", copy twins[..])
    .put("maintenance", List<Maintenance>())
    .finish()
  set_peer_behavior("status", Behavior {
    body: page.replace("first", `I\ud83d`).replace("second", `I\ud83e`),
  })
}

test "two ids that differ only in half of a surrogate pair are one" {
  with_servers(() => {
    send_cut_ids(second_title: incident(0, 60).title)
    expect run_command(sync_command) == CommandResult {
      stdout: "The archive has 1 incident (0 edited) and 0 maintenance notices.\n",
    }
  })
}

test "a sync saves nothing if ids that differ only in half of a pair have different contents" {
  with_servers(() => {
    send_cut_ids(second_title: "Network fault")
    result = run_command(sync_command)
    expect result.exit_code == 1 and result.stderr.contains("listed twice")
    expect read_file("acme/history.json") is none
  })
}
