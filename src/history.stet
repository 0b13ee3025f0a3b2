// Every version of the supplier's status history that we've seen, and when we saw it.
import json { Json }

// An outage that the supplier has posted. It has no end while it's going on.
pub data Incident is Json {
  id: Text,
  title: Text,
  regions: List<Text>,
  start: Moment,
  end: Moment?,
}

pub data Maintenance is Json {
  id: Text,
  title: Text,
  regions: List<Text>,
  start: Moment,
  end: Moment,
  announced_at: Moment,
}

// All that the status history says at one reading, by id.
pub data Listing {
  supplier: Text,
  incidents: Map<Text, Incident>,
  maintenance: Map<Text, Maintenance>,
}

// One wording of an entry. The times are those of our own readings, so the supplier can't edit
// them.
pub data Version<T> {
  content: T,
  absent_at: Moment?,  // the reading before `first_seen`, if there was one
  first_seen: Moment,
  last_seen: Moment,
  gone_at: Moment?,  // the first reading that didn't list the entry at all
}

// The versions of one entry, oldest first.
pub type Versions<T> = List<Version<T>> where it.size > 0

pub data History {
  supplier: Text,
  read_at: Moment?,
  incidents: Map<Text, Versions<Incident>>,
  maintenance: Map<Text, Versions<Maintenance>>,
}

pub History is Json { is_saved = true }

pub data OtherSupplier { saved: Text, listed: Text }

pub fn History.new(supplier: Str) -> History {
  History { supplier, read_at: none, incidents: Map(), maintenance: Map() }
}

// Adds a reading that began at `now`.
pub fn History.record(edit self, listing: Listing, now: Moment) {
  claim keeps_all(old @incidents, @incidents) and keeps_all(old @maintenance, @maintenance)
  claim if succeeds {
    is_current(@incidents, listing.incidents) and is_current(@maintenance, listing.maintenance)
  }

  claim succeeds == (listing.supplier == @supplier)

  if listing.supplier != @supplier {
    fail OtherSupplier { saved: @supplier, listed: listing.supplier }
  }

  // If the clock has been set back, the last reading's time can't be held against the supplier.
  previous = if @read_at is some(latest) and latest <= now { @read_at } else { none }
  record_entries(edit @incidents, listing.incidents, previous, now)
  record_entries(edit @maintenance, listing.maintenance, previous, now)
  @read_at = now
}

// Each version is still in its place, with its wording and the times at which it appeared.
spec fn keeps<T: Equal + Copy + Owned>(before: [Version<T>], after: [Version<T>]) -> Bool {
  before.size <= after.size and every at, version in before {
    after[at].content == version.content
      and after[at].first_seen == version.first_seen
      and after[at].absent_at == version.absent_at
  }
}

spec fn keeps_all<T: Equal + Copy + Owned>(
  before: Map<Text, Versions<T>>,
  after: Map<Text, Versions<T>>,
) -> Bool {
  every id, versions in before { after.get(id) is some(kept) and keeps(versions, kept) }
}

spec fn is_current<T: Equal + Copy + Owned>(
  entries: Map<Text, Versions<T>>,
  listed: Map<Text, T>,
) -> Bool {
  every id, content in listed {
    entries.get(id) is some(versions) and versions[versions.size - 1].content == content
  }
}

fn record_entries<T: Equal + Copy + Owned>(
  edit entries: Map<Text, Versions<T>>,
  listed: Map<Text, T>,
  previous: Moment?,
  now: Moment,
) {
  claim keeps_all(old entries, entries)
  claim is_current(entries, listed)

  for id, edit versions in entries {
    edit last = versions[versions.size - 1]
    if not listed.has(id) and last.gone_at is none { last.gone_at = now }
  }

  for id, content in listed {
    sighting = Version {
      content,
      absent_at: previous,
      first_seen: now,
      last_seen: now,
      gone_at: none,
    }

    entries[id] = with_sighting(entries.get(id) else [], sighting)
  }
}

// Adds the sighting as a new version, unless it only confirms the latest one.
fn with_sighting<T: Equal + Copy + Owned>(
  versions: [Version<T>],
  sighting: Version<T>,
) -> Versions<T> {
  claim keeps(versions, result) and result[result.size - 1].content == sighting.content

  var updated = copy versions
  if versions.last() is some(last) and last.content == sighting.content and last.gone_at is none {
    updated[updated.size - 1].last_seen = sighting.last_seen
  } else {
    updated.push(sighting)
  }

  updated
}
