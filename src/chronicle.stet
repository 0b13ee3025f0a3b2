// Writes out the entries of the status history that bear on a month, with every version of each.
import ./contract { names_region }
import ./history { History, Incident, Maintenance, Version }
import ./maintenance
import ./spans { Span }
import ./stale
import ./wording { moment }

// `times` has each version's start and end as the supplier gave them, which may be backward.
pub data Entry { id: Text, times: List<(Moment, Moment)>, text: Text }

// An entry that ends just as an outage goes on is worth citing, so the ends count too.
pub fn Entry.touches(self, span: Span) -> Bool {
  @times.any(((start, end)) => min(start, end) <= span.end and span.start <= max(start, end))
}

// Returns the entries of which any version touches the month, earliest first.
pub fn entries(saved: History, month: Span, notice: Duration) -> List<Entry> {
  incidents = saved.incidents.map((id, versions) => Entry {
    id,
    times: versions.map(one => (one.content.start, one.content.end else one.last_seen)),
    text: entry_text("Incident {id}", versions, at => describe_incident(versions[at])),
  })

  notices = saved.maintenance.map((id, versions) => Entry {
    id,
    times: versions.map(one => (one.content.start, one.content.end)),
    text: notice_text(id, versions, notice),
  })

  (incidents + notices).filter(entry => entry.touches(month)).sorted_by(entry => entry.times[0].0)
}

// `describe` is given each version's position.
fn entry_text<T>(name: Str, versions: [Version<T>], describe: fn(Int) -> Text) -> Text {
  var text = "{wording.safe(name)}\n"
  for at, version in versions {
    text += "  Version {at + 1}, first seen {moment(version.first_seen)}\n{describe(at)}"
    if version.gone_at is some(gone) { text += "  No longer listed at {moment(gone)}\n" }
  }

  text
}

fn describe_incident(version: Version<Incident>) -> Text {
  entry = version.content
  times = if entry.end is some(end) and end <= version.last_seen {
    stated_times(entry.start, end)
  } else {
    "from {moment(entry.start)}, and not over when last seen at {moment(version.last_seen)}"
  }

  describe(entry.title, entry.regions, times)
}

fn notice_text(id: Str, versions: [Version<Maintenance>], notice: Duration) -> Text {
  originals = stale.originals(versions)
  entry_text(
    "Maintenance {id}",
    versions,
    at => describe_notice(versions, at, originals[at], notice),
  )
}

fn describe_notice(
  versions: [Version<Maintenance>],
  at: Int,
  original: Int?,
  notice: Duration,
) -> Text {
  version = versions[at]
  entry = version.content
  verdict = if original is some(first) {
    "same as version {first + 1}"
  } else if maintenance.is_timely(version, notice) {
    "{announcement(version)}: in time"
  } else if at > 0 and have_same_window(versions[at - 1].content, entry) {
    "same window as before"
  } else if at > 0 and is_within(entry, versions[at - 1].content) {
    "within the window before"
  } else {
    "{announcement(version)}: too late"
  }

  describe(entry.title, entry.regions, stated_times(entry.start, entry.end)) + "    {verdict}\n"
}

fn announcement(version: Version<Maintenance>) -> Text {
  dated = version.content.announced_at
  earliest = maintenance.earliest_publication(version)
  if earliest == dated { return "announced {moment(dated)}" }
  "dated {moment(dated)}, but not yet published at {moment(earliest)}"
}

fn have_same_window(one: Maintenance, other: Maintenance) -> Bool {
  one.start == other.start and one.end == other.end and Set.of(one.regions) == Set.of(other.regions)
}

fn is_within(entry: Maintenance, before: Maintenance) -> Bool {
  // We never let an edit off if it adds any time or region.
  claim every region: Text {
    every instant: Moment {
      if result and maintenance.announces(entry, region, instant) {
        maintenance.announces(before, region, instant)
      }
    }
  }

  before.start <= entry.start <= entry.end <= before.end
    and entry.regions.all(region => names_region(before.regions, region))
}

fn stated_times(start: Moment, end: Moment) -> Text {
  "{moment(start)} to {moment(end)}{if end < start { " (backward, so ignored)" } else { "" }}"
}

fn describe(title: Str, regions: [Text], times: Str) -> Text {
  names = if regions.is_empty() {
    "no region"
  } else {
    wording.names(regions.map(name => name[..]))
  }

  "    \"{wording.safe(title)}\" in {names}\n    {times}\n"
}
