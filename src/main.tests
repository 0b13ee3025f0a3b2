// What the tests in end_to_end/ share. They run the real main against fake servers, on a simulated
// disk, network and clock, and each begins on 2027-03-01 at 09:00 UTC.
import server/scenarios { FakeResponse, PeerRequest, Peers, peer_address, run_command, write_file }
import ./history { Incident, Listing, Maintenance }
import ./probes { Check }
import ./samples { contract_json, december, history_of }

with scenarios

// ## The fake servers

pub shared type Servers {
  pub incidents: List<Incident> = [],
  pub maintenance: List<Maintenance> = [],
  pub checks: List<Check> = [],
  pub mishap: Mishap? = none,
}

// One page of a server's list has its usual body, but this status and these headers.
pub data Mishap { peer: Text, is_first_page: Bool, status: Int, headers: List<(Text, Text)> }

pub Servers is Peers {
  fn respond(edit self, request: PeerRequest) -> FakeResponse {
    page = (request.query.get("cursor") else "").to_int() else 0
    token = request.header("authorization")
    usual = match request.route {
      ["GET", "history"] if request.peer == "status" => {
        expect token is none  // The supplier never sees the probe server's token.
        FakeResponse { body: history_page(@incidents, @maintenance, page) }
      }
      ["GET", "checks"] if token == "Bearer placeholder-token" => {
        from = time.parse(request.query["from"]) else panic("from isn't a time")
        to = time.parse(request.query["to"]) else panic("to isn't a time")
        FakeResponse { body: checks_page(@checks.filter(check => from <= check.at < to), page) }
      }
      else => FakeResponse { status: 404 }
    }

    mishap = @mishap else return usual
    if mishap.peer != request.peer or mishap.is_first_page != (page == 0) { return usual }
    FakeResponse { ..usual, status: mishap.status, headers: mishap.headers }
  }
}

pub fn Servers.publish(edit self, incidents: [Incident], maintenance: [Maintenance] = []) {
  @incidents = copy incidents
  @maintenance = copy maintenance
}

pub fn Servers.observe(edit self, more: [Check]) { @checks.extend(more) }

pub fn Servers.suffer(edit self, take mishap: Mishap) { @mishap = mishap }

with Peers = Servers {}

// Each page has one incident, and the first has all of the maintenance.
pub fn history_page(incidents: [Incident], maintenance: [Maintenance], page: Int) -> Text {
  json.object()
    .put("supplier", "Acme")
    .put("incidents", copy incidents[page..].first_items(1))
    .put("maintenance", copy maintenance.first_items(if page == 0 { maintenance.size } else { 0 }))
    .put("next", if page + 1 < incidents.size { "{page + 1}" } else { "" })
    .finish()
}

fn checks_page(all: [Check], first: Int) -> Text {
  var page = json.object().put("checks", copy all[first..].first_items(50))
  if first + 50 < all.size { page = page.put("next", "{first + 50}") }
  page.finish()
}

// ## Running the command

pub fn with_servers(story: fn()) {
  variables: [Str] = [
    "STATUS_URL={peer_address("status")}",
    "PROBES_URL={peer_address("probes")}",
    "PROBES_TOKEN=placeholder-token",
  ]
  scenarios.run(
    main,
    autostart: false,
    settings: variables,
    files: [("contract.json", contract_json)],
    story,
  )
}

// None of the servers' settings is set.
pub fn without_servers(story: fn()) { scenarios.run(main, autostart: false, story) }

pub const sync_command = "sync --archive acme"

pub const report_command = "report 2027-02 --contract contract.json --archive acme"

// Writes the archive that these syncs would have left, since they're from before the test's clock
// began. The status history is then still as the last one found it.
pub fn have_synced(syncs: [(Int, Listing)]) {
  write_file("acme/history.json", json.encode(history_of(syncs)))
  (_, latest) = syncs[syncs.size - 1]
  Peers.publish(latest.incidents.values(), latest.maintenance.values())
}

// Adds a last sync, on 2 December, which lists what the one before it did.
pub fn until_december(syncs: [(Int, Listing)]) -> List<(Int, Listing)> {
  (_, latest) = syncs[syncs.size - 1]
  syncs + [(december(2), latest)]
}

// Returns the report under this contract, and expects it to succeed.
pub fn run_report(
  terms: Str = contract_json,
  month: Str = "2026-11",
  no_sync: Bool = false,
) -> Text {
  write_file("contract.json", terms)
  option = if no_sync { " --no-sync" } else { "" }
  result = run_command("report {month} --contract contract.json --archive acme{option}")
  expect result.exit_code == 0
  result.stdout
}

pub fn past_allowance_line(from: Str) -> Text {
  "\nMaintenance is past the allowance from {from}.\n"
}
