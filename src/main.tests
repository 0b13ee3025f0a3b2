// These tests run the real main against fake servers, on a simulated disk, network and clock. Each
// begins on 2027-03-01 at 09:00 UTC.
import tasks
import server/scenarios {
  Behavior, CommandResult, FakeResponse, PeerRequest, Peers, peer_address, read_file, run_command,
  set_peer_behavior, write_file,
}
import ./history { Incident, Maintenance }
import ./samples { incident }

with scenarios

// ## The fake servers

shared type Servers { incidents: List<Incident> = [], maintenance: List<Maintenance> = [] }

Servers is Peers {
  fn respond(edit self, request: PeerRequest) -> FakeResponse {
    page = (request.query.get("cursor") else "").to_int() else 0
    match request.route {
      ["GET", "history"] => FakeResponse { body: history_page(@incidents, @maintenance, page) }
      else => FakeResponse { status: 404 }
    }
  }
}

fn Servers.publish(edit self, incidents: [Incident], maintenance: [Maintenance] = []) {
  @incidents = copy incidents
  @maintenance = copy maintenance
}

with Peers = Servers {}

// Each page has one incident, and the first has all of the maintenance.
fn history_page(incidents: [Incident], maintenance: [Maintenance], page: Int) -> Text {
  json.object()
    .put("supplier", "Acme")
    .put("incidents", copy incidents[page..].first_items(1))
    .put("maintenance", copy maintenance.first_items(if page == 0 { maintenance.size } else { 0 }))
    .put("next", if page + 1 < incidents.size { "{page + 1}" } else { "" })
    .finish()
}

fn with_servers(story: fn()) {
  variables: [Str] = ["STATUS_URL={peer_address("status")}"]
  scenarios.run(main, autostart: false, settings: variables, story)
}

// ## Syncing

const sync_command = "sync --archive acme"

fn saved_versions(id: Str) -> List<Incident> {
  saved = json.decode_saved<History>(read_file("acme/history.json") else panic("it wasn't saved"))
  (saved.incidents.get(id) else return []).map(version => version.content)
}

test "a sync reads every page, and keeps what was edited or deleted" {
  with_servers(() => {
    Peers.publish([incident(0, 60), incident(90, none, id: "INC-2")])
    expect run_command(sync_command) == CommandResult {
      stdout: "The archive has 2 incidents (0 edited) and 0 maintenance notices.\n",
    }

    Peers.publish([incident(0, 20)])
    expect run_command(sync_command).stdout.contains("2 incidents (1 edited)")
    expect saved_versions("INC-1") == [incident(0, 60), incident(0, 20)]
    expect saved_versions("INC-2") == [incident(90, none, id: "INC-2")]
  })
}

test "whatever fails during a sync, no version is lost or doubled" {
  with_servers(() => {
    other = incident(90, 99, id: "INC-2")
    Peers.publish([incident(0, 60), other])
    expect run_command(sync_command).exit_code == 0

    Peers.publish([incident(0, 20), other])
    _ = simulate(() => run_command(sync_command))
    expect run_command(sync_command).exit_code == 0
    expect saved_versions("INC-1") == [incident(0, 60), incident(0, 20)]
    expect saved_versions("INC-2") == [other]
  })
}

test "syncs that overlap an edit save both versions, in order" {
  with_servers(() => {
    Peers.publish([incident(0, 60)])
    exit_codes = simulate(only: [], () => tasks.map_index(3, runner => {
      first = run_command(sync_command).exit_code
      if runner == 0 { Peers.publish([incident(0, 20)]) }
      (first, run_command(sync_command).exit_code)
    }))

    expect exit_codes == [(0, 0), (0, 0), (0, 0)]
    expect saved_versions("INC-1") == [incident(0, 60), incident(0, 20)]
  })
}

test "a history that can't be read whole leaves the archive alone" {
  entry = json.encode(incident(0, 5))
  page = `{"supplier": "Acme", "maintenance": [], "incidents": `
  (body, reason) = each(
    ("<html>", "isn't valid"),
    (`{"supplier": "Acme", "maintenance": []}`, "incidents"),
    ("{page}[{entry.replace(`"2027-02-01T00:00:00.000Z"`, "1801440000")}]\}", "start"),
    ("{page}[], \"next\": \"again\"\}", "circle"),
    ("{page}[{entry}, {json.encode(incident(0, 6))}]\}", "listed twice"),
  )
  with_servers(() => {
    Peers.publish([incident(0, 60)])
    expect run_command(sync_command).exit_code == 0
    before = read_file("acme/history.json")

    set_peer_behavior("status", Behavior { body })
    result = run_command(sync_command)
    expect result.exit_code == 1 and result.stdout == "" and result.stderr.contains(reason)
    expect read_file("acme/history.json") == before
  })
}

test "a damaged archive, or another supplier's, is never replaced" {
  (contents, exit_code) = each(("\{", 3), (json.encode(History.new("Zenith")), 2))
  with_servers(() => {
    expect run_command(sync_command).exit_code == 0
    write_file("acme/history.json", contents)
    expect run_command(sync_command).exit_code == exit_code
    expect read_file("acme/history.json") == contents
  })
}
