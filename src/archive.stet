// The folder in which one supplier's history is kept between runs.
import io
import json
import ./history { History }
import ./status_api { StatusApi }

// Returns none if nothing has been saved yet. A damaged file is a failure, so it's never replaced.
pub fn load(folder: Path) -> History? {
  claim if succeeds and result is none {
    any io.read(_, _) failed io.Error(problem) { problem.reason is :missing }
  }

  saved = io.read("{folder}/history.json") catch io.Error { reason: :missing, .. } { return none }
  json.decode_saved<History>(saved)
}

// Reads the status history, and saves what's new. The lock is held during the reading too, so that
// a slow run can't save an older reading on top of a newer one.
pub fn sync(folder: Path, status: StatusApi) -> History {
  // What's saved keeps all that was loaded under the lock, and it's what the caller gets.
  claim before load(_) { io.lock returned _ }
  claim before save(_, updated) {
    last load returned loaded and if loaded is some(earlier) { updated.keeps(earlier) }
  }

  claim if succeeds {
    last save(_, updated) returned _ and identical(result, updated)
  }

  // The history that the supplier listed is recorded, as it came, before anything is saved.
  claim before save(_, _) {
    last StatusApi.listing returned listed and History.record(_, listed, _) returned _
  }

  claim never uses files except [files.read, io.make_folders, io.lock, save]

  // The time that's recorded was taken with the lock held, before the status history was asked.
  claim before Clock.now() { io.lock returned _ and StatusApi.listing never called } except [
    StatusApi.listing,
  ]
  claim before History.record(_, _, now) {
    any Clock.now() returned began { now == began }
  }

  io.make_folders(folder)
  _lock = io.lock("{folder}/")
  saved = load(folder)

  // Whatever this reading lacks was published after it began, so that's the time to record.
  began = Clock.now()
  listing = status.listing()

  var updated = saved else History.new(listing.supplier)
  updated.record(listing, began)
  save(folder, updated)
  updated
}

fn save(folder: Path, history: History) {
  io.save("{folder}/history.json", json.pretty(json.encode(history)))
}
