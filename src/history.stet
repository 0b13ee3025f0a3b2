// Every version of the supplier's status history that we've seen, and when we saw it.
import json { Json }

// An outage that the supplier has posted. It has no end while it's going on.
pub data Incident is Json {
  id: Text,
  title: Text,
  regions: List<Text>,
  start: Moment,
  end: Moment?,
}

pub data Maintenance is Json {
  id: Text,
  title: Text,
  regions: List<Text>,
  start: Moment,
  end: Moment,
  announced_at: Moment,
}

// All that the status history says at one reading, by id.
pub data Listing {
  supplier: Text,
  incidents: Map<Text, Incident>,
  maintenance: Map<Text, Maintenance>,
}

// One wording of an entry. The times are those of our own readings, so the supplier can't edit
// them.
pub data Version<T> {
  content: T,
  // the reading before, if there was one, but not after `first_seen`
  absent_at: Moment?,
  first_seen: Moment,
  last_seen: Moment,  // the latest time at which it was listed
  // the first reading that didn't list the entry at all, but not before `last_seen`
  gone_at: Moment?,
}

// The versions of one entry, oldest first.
pub type Versions<T> = List<Version<T>> where it.size > 0

pub data History {
  supplier: Text,
  read_at: Moment?,
  incidents: Map<Text, Versions<Incident>>,
  maintenance: Map<Text, Versions<Maintenance>>,
}

pub History is Json { is_saved = true }

pub data OtherSupplier { saved: Text, listed: Text }

pub fn History.new(supplier: Str) -> History {
  History { supplier, read_at: none, incidents: Map(), maintenance: Map() }
}

// Adds a reading that began at `now`.
pub fn History.record(edit self, listing: Listing, now: Moment) {
  claim @keeps(old self)
  claim succeeds == (listing.supplier == @supplier)
  claim if fails { identical(self, old self) }

  // It records exactly what the reading found, and when.
  spec earlier = (old @read_at).map(latest => min(latest, now))
  claim if succeeds {
    @read_at == now
      and records_all(old @incidents, @incidents, listing.incidents, earlier, now)
      and records_all(old @maintenance, @maintenance, listing.maintenance, earlier, now)
  }

  if listing.supplier != @supplier {
    fail OtherSupplier { saved: @supplier, listed: listing.supplier }
  }

  // If the clock has been set back, only the earlier of its two times is held against the supplier.
  previous = @read_at.map(latest => min(latest, now))
  record_entries(edit @incidents, listing.incidents, previous, now)
  record_entries(edit @maintenance, listing.maintenance, previous, now)
  @read_at = now
}

// Nothing that `before` had is lost or rewritten.
pub spec fn History.keeps(self, before: History) -> Bool {
  @supplier == before.supplier
    and keeps_all(before.incidents, @incidents)
    and keeps_all(before.maintenance, @maintenance)
}

// Each version is still in its place. One that was replaced or gone doesn't change at all, and one
// that was still listed can only have been listed for longer.
spec fn keeps<T: Equal + Copy + Owned>(before: [Version<T>], after: [Version<T>]) -> Bool {
  before.size <= after.size and every at, version in before {
    if at < before.size - 1 or version.gone_at is not none {
      after[at] == version
    } else {
      after[at] == Version { ..version, last_seen: after[at].last_seen, gone_at: after[at].gone_at }
        and after[at].last_seen >= version.last_seen
        and if after[at].gone_at is some(gone) { gone >= after[at].last_seen }
    }
  }
}

spec fn keeps_all<T: Equal + Copy + Owned>(
  before: Map<Text, Versions<T>>,
  after: Map<Text, Versions<T>>,
) -> Bool {
  every id, versions in before { after.get(id) is some(kept) and keeps(versions, kept) }
}

spec fn records_all<T: Equal + Copy + Owned>(
  before: Map<Text, Versions<T>>,
  after: Map<Text, Versions<T>>,
  listed: Map<Text, T>,
  previous: Moment?,
  now: Moment,
) -> Bool {
  every id: Text {
    records(before.get(id) else [], after.get(id) else [], listed.get(id), previous, now)
  }
}

// What a reading does to one entry: it confirms the latest version, adds one, or finds it gone.
spec fn records<T: Equal + Copy + Owned>(
  before: [Version<T>],
  after: [Version<T>],
  listed: T?,
  previous: Moment?,
  now: Moment,
) -> Bool {
  if before.last() is some(last) and last.gone_at is none {
    at = before.size - 1
    seen = max(last.last_seen, now)
    if listed is none {
      return after == before.with_item_at(at, Version { ..last, gone_at: seen })
    }

    if listed == last.content {
      return after == before.with_item_at(at, Version { ..last, last_seen: seen })
    }
  }

  content = listed else return after == before
  after
    == before
      + [Version { content, absent_at: previous, first_seen: now, last_seen: now, gone_at: none }]
}

fn record_entries<T: Equal + Copy + Owned>(
  edit entries: Map<Text, Versions<T>>,
  listed: Map<Text, T>,
  previous: Moment?,
  now: Moment,
) {
  claim keeps_all(old entries, entries)
  claim records_all(old entries, entries, listed, previous, now)

  for id, edit versions in entries {
    invariant every key: Text {
      if listed.has(key) or _rest.has(key) {
        entries.get(key) == (old entries).get(key)
      } else {
        records((old entries).get(key) else [], entries.get(key) else [], none, previous, now)
      }
    }

    edit last = versions[versions.size - 1]
    if not listed.has(id) and last.gone_at is none { last.gone_at = max(last.last_seen, now) }
  }

  for id, content in listed {
    invariant every key: Text {
      if _rest.has(key) {
        entries.get(key) == (old entries).get(key)
      } else {
        records(
          (old entries).get(key) else [],
          entries.get(key) else [],
          listed.get(key),
          previous,
          now,
        )
      }
    }

    sighting = Version {
      content,
      absent_at: previous,
      first_seen: now,
      last_seen: now,
      gone_at: none,
    }

    entries[id] = with_sighting(entries.get(id) else [], sighting)
  }
}

// Adds the sighting as a new version, unless it only confirms the latest one. A clock that was set
// back can't shorten the time for which that was listed.
fn with_sighting<T: Equal + Copy + Owned>(
  versions: [Version<T>],
  sighting: Version<T>,
) -> Versions<T> {
  claim keeps(versions, result)

  var updated = copy versions
  if versions.last() is some(last) and last.content == sighting.content and last.gone_at is none {
    updated[updated.size - 1].last_seen = max(last.last_seen, sighting.last_seen)
  } else {
    updated.push(sighting)
  }

  updated
}
