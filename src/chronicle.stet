// Writes out the entries of the status history that bear on a month, with every version of each.
import ./history { History, Incident, Maintenance, Version }
import ./maintenance
import ./spans { Span }
import ./wording { moment }

// `times` has each version's start and end as the supplier gave them, which may be backward.
pub data Entry { id: Text, times: List<(Moment, Moment)>, text: Text }

// An entry that ends just as an outage goes on is worth citing, so the ends count too.
pub fn Entry.touches(self, span: Span) -> Bool {
  @times.any(((start, end)) => min(start, end) <= span.end and span.start <= max(start, end))
}

// Returns the entries of which any version touches the month, earliest first.
pub fn entries(saved: History, month: Span, notice: Duration) -> List<Entry> {
  incidents = saved.incidents.map((id, versions) => Entry {
    id,
    times: versions.map(one => (one.content.start, one.content.end else one.last_seen)),
    text: entry_text("Incident {id}", versions, describe_incident),
  })

  notices = saved.maintenance.map((id, versions) => Entry {
    id,
    times: versions.map(one => (one.content.start, one.content.end)),
    text: entry_text("Maintenance {id}", versions, one => describe_notice(one, notice)),
  })

  (incidents + notices).filter(entry => entry.touches(month)).sorted_by(entry => entry.times[0].0)
}

fn entry_text<T>(name: Str, versions: [Version<T>], describe: fn(Version<T>) -> Text) -> Text {
  var text = "{wording.safe(name)}\n"
  for at, version in versions {
    text += "  Version {at + 1}, first seen {moment(version.first_seen)}\n{describe(version)}"
    if version.gone_at is some(gone) { text += "  No longer listed at {moment(gone)}\n" }
  }

  text
}

fn describe_incident(version: Version<Incident>) -> Text {
  entry = version.content
  times = if entry.end is some(end) and end <= version.last_seen {
    stated_times(entry.start, end)
  } else {
    "from {moment(entry.start)}, and not over when last seen at {moment(version.last_seen)}"
  }

  describe(entry.title, entry.regions, times)
}

fn describe_notice(version: Version<Maintenance>, notice: Duration) -> Text {
  entry = version.content
  verdict = if maintenance.is_timely(version, notice) { "in time" } else { "too late" }
  earliest = maintenance.announced_at(version)
  announcement = if earliest == entry.announced_at {
    "announced {moment(earliest)}"
  } else {
    "dated {moment(entry.announced_at)}, but not yet published at {moment(earliest)}"
  }

  describe(entry.title, entry.regions, stated_times(entry.start, entry.end))
    + "    {announcement}: {verdict}\n"
}

fn stated_times(start: Moment, end: Moment) -> Text {
  "{moment(start)} to {moment(end)}{if end < start { " (backward, so ignored)" } else { "" }}"
}

fn describe(title: Str, regions: [Text], times: Str) -> Text {
  names = if regions.is_empty() {
    "no region"
  } else {
    wording.names(regions.map(name => name[..]))
  }

  "    \"{wording.safe(title)}\" in {names}\n    {times}\n"
}
