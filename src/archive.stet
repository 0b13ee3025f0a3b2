// The folder in which one supplier's history is kept between runs.
import io
import json
import ./history { History }
import ./status_api { StatusApi }

// Returns none if nothing has been saved yet. A damaged file is a failure, so it's never replaced.
pub fn load(folder: Path) -> History? {
  saved = io.read("{folder}/history.json") catch io.Error { reason: :missing, .. } { return none }
  json.decode_saved<History>(saved)
}

// Reads the status history, and saves what's new. The lock is held during the reading too, so that
// a slow run can't save an older reading on top of a newer one.
pub fn sync(folder: Path, status: StatusApi) -> History {
  // The time that's recorded was taken with the lock held, before the status history was asked.
  claim before Clock.now() { io.lock returned _ and StatusApi.listing never called } except [
    StatusApi.listing,
  ]
  claim before History.record(_, _, now) {
    any Clock.now() returned began { now == began }
  }

  io.make_folders(folder)
  _lock = io.lock("{folder}/")
  saved = load(folder)

  // Whatever this reading lacks was published after it began, so that's the time to record.
  began = Clock.now()
  listing = status.listing()

  var updated = saved else History.new(listing.supplier)
  updated.record(listing, began)
  io.save("{folder}/history.json", json.pretty(json.encode(updated)))
  updated
}
