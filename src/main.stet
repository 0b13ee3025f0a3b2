// owed sync --archive FOLDER
//
// STATUS_URL says where the supplier's status history is.
import cli
import error
import io
import json
import ./archive
import ./history { History }
import ./status_api { StatusApi }

// Works out what a supplier owes for its downtime.
data Options { command: Command }

type Command =
  | sync(Sync)  // save what's new in the status history at STATUS_URL

data Sync {
  archive: cli.File,  // where this supplier's history is kept
}

Options is cli.Cli { command as "COMMAND" }
Sync is cli.Cli { archive as "--archive FOLDER" }

// The ways that a run can fail. Each one holds the message for the user.
type Failure = server(LogLine) | usage(LogLine) | storage(LogLine)

fn synced_history(folder: Path) -> History {
  status = StatusApi.configured() catch e { fail Failure.usage("{e}") }
  archive.sync(folder, status) catch e {
    fail match e {
      error.Error(reason) => Failure.server("can't read the status history: {reason}")
      io.Error(reason) => Failure.storage("can't use the archive: {reason}")
      json.Error(reason) => Failure.storage("the archive is damaged: {reason}")
      history.OtherSupplier { saved, listed } => {
        Failure.usage("the archive is for {saved}, but the status history is for {listed}")
      }
    }
  }
}

fn sync(options: Sync) -> Text {
  saved = synced_history(options.archive.path())
  incidents = saved.incidents.size.with_noun("incident", "incidents")
  edited = saved.incidents.count((_, versions) => versions.size > 1)
  notices = saved.maintenance.size.with_noun("maintenance notice", "maintenance notices")
  "The archive has {incidents} ({edited} edited) and {notices}.\n"
}

fn run(command: Command) {
  output = match command {
    :sync(options) => sync(options)
  }

  io.write_stdout(output) catch e { fail Failure.storage("the output is incomplete: {e}") }
}

fn main() -> u8 {
  options = cli.read<Options>("owed") catch e { return cli.report(e) }
  run(options.command) catch failure {
    return match failure {
      :server(message) => io.report(1, "owed: {message}")
      :usage(message) => io.report(2, "owed: {message}")
      :storage(message) => io.report(3, "owed: {message}")
    }
  }

  0
}
