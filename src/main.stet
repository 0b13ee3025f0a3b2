// owed sync --archive FOLDER
// owed report MONTH --contract FILE --archive FOLDER [--no-sync]
//
// STATUS_URL says where the supplier's status history is, and PROBES_URL where the team's probe
// results are. PROBES_TOKEN is the probe server's token, if it needs one.
import cli
import error
import io
import json
import time
import ./archive
import ./calendar { Period }
import ./cases { Case }
import ./contract { Contract }
import ./history { History }
import ./incidents
import ./pages
import ./probe_api { ProbeApi }
import ./report
import ./status_api { StatusApi }

// Only a sync changes the archive.
claim never uses files except [files.read, archive.sync]

// Works out what a supplier owes for its downtime.
data Options { command: Command }

type Command =
  | sync(Sync)                             // save what's new in the status history at STATUS_URL
  | report(month: time.YearMonth, Report)  // sync, then compare a month (2027-02) with PROBES_URL

data Sync {
  archive: cli.File,  // where this supplier's history is kept
}

data Report {
  contract: cli.File,  // the contract's terms, in JSON
  archive: cli.File,   // where this supplier's history is kept
  no_sync: Bool,       // use the archive as it is, and count nothing after its last sync
}

Options is cli.Cli { command as "COMMAND" }
Sync is cli.Cli { archive as "--archive FOLDER" }
Report is cli.Cli { contract as "--contract FILE", archive as "--archive FOLDER" }

// The ways that a run can fail. Each one holds the message for the user.
type Failure = server(LogLine) | usage(LogLine) | storage(LogLine)

const empty_archive = Failure.usage("the archive is empty, so sync it first")

fn status_server() -> StatusApi {
  StatusApi.configured() catch e { fail Failure.usage("{e}") }
}

// Returns the archive's history, after syncing it if there's a `status` to read.
fn history_in(folder: Path, status: StatusApi?) -> History {
  found: History? = {
    if status is some(api) { archive.sync(folder, api) } else { archive.load(folder) }
  } catch e {
    fail match e {
      error.Error(reason) => Failure.server("can't read the status history: {reason}")
      io.Error(reason) => Failure.storage("can't use the archive: {reason}")
      json.Error(reason) => Failure.storage("the archive is damaged: {reason}")
      history.OtherSupplier { saved, listed } => {
        Failure.usage("the archive is for {saved}, but the status history is for {listed}")
      }
    }
  }

  found else fail empty_archive
}

fn sync(options: Sync) -> Text {
  saved = history_in(options.archive.path(), status_server())
  total = saved.incidents.size.with_noun("incident", "incidents")
  edited = saved.incidents.count((_, versions) => incidents.was_edited(versions))
  notices = saved.maintenance.size.with_noun("maintenance notice", "maintenance notices")
  "The archive has {total} ({edited} edited) and {notices}.\n"
}

fn report_on(month: time.YearMonth, options: Report) -> Text {
  // The report is for the month that was asked for, up to the last reading, and the probes were
  // asked about all of that time in every covered region.
  claim before report.text(case) {
    case.saved.supplier == case.terms.supplier
      and case.saved.read_at is some(reading)
      and Period.of(month, case.terms, reading) == case.period
      and last ProbeApi.findings(_, regions, asked) returned found
      and regions == case.terms.regions
      and asked == case.period.watched
      and identical(found, case.findings)
  }

  terms = Contract.parse(io.read(options.contract.path())) catch e {
    fail Failure.usage("can't read the contract: {e}")
  }

  probe_server = ProbeApi.configured() catch e { fail Failure.usage("{e}") }

  saved = history_in(options.archive.path(), if options.no_sync { none } else { status_server() })
  if saved.supplier != terms.supplier {
    fail Failure.usage(
      "the contract is with {terms.supplier}, but the archive is for {saved.supplier}"
    )
  }

  // An outage after the last reading may well have been admitted since, so it can't be disputed.
  read_at = saved.read_at else fail empty_archive
  period = Period.of(month, terms, read_at)
    else fail Failure.usage("there's nothing to report for {month} as of the sync at {read_at}")

  findings = probe_server.findings(terms.regions, period.watched) catch e {
    fail Failure.server("can't read the probe results: {e}")
  }

  report.text(Case { terms, period, saved, findings })
}

fn run(command: Command) {
  // Nothing is printed once a list has failed to arrive whole.
  claim before io.write_stdout(_) { pages.read_all never failed }
  claim never uses Stdout except [io.write_stdout]

  output = match command {
    :sync(options) => sync(options)
    :report(month, options) => report_on(month, options)
  }

  io.write_stdout(output) catch e { fail Failure.storage("the output is incomplete: {e}") }
}

fn main() -> u8 {
  options = cli.read<Options>("owed") catch e { return cli.report(e) }
  run(options.command) catch failure {
    return match failure {
      :server(message) => io.report(1, "owed: {message}")
      :usage(message) => io.report(2, "owed: {message}")
      :storage(message) => io.report(3, "owed: {message}")
    }
  }

  0
}
