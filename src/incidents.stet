// Decides which time the supplier's incidents admit, and which of them are edited or still open.
import ./contract { Name, names_region }
import ./history { Incident, Version, Versions }
import ./spans { Span, TimeSet }

// A version can't admit time after we last saw it, so an open incident ends there. This is none for
// one that ends before it starts.
pub fn span_of(version: Version<Incident>) -> Span? {
  Span.between(
    version.content.start,
    min(version.content.end else version.last_seen, version.last_seen),
  )
}

// Returns the latest version of each incident, even of one that's no longer listed.
pub fn latest(entries: [Versions<Incident>]) -> List<Version<Incident>> {
  entries.map(versions => versions[versions.size - 1])
}

// An incident that goes missing and comes back has a new version, even if nobody changed it.
pub fn was_edited(versions: Versions<Incident>) -> Bool {
  versions.any(version => version.content != versions[0].content)
}

// Returns the versions of one incident, giving each open one the first end that a later one has.
pub fn with_later_ends(versions: [Version<Incident>]) -> List<Version<Incident>> {
  claim result.size == versions.size
    and every at, version in versions { result[at] == with_end(version, first_end(versions[at..])) }

  var closed = copy versions, end: Moment? = none
  for at, version in reverse versions {
    invariant end == first_end(versions[at..]) and closed.size == versions.size
    invariant every other, given in versions {
      closed[other]
        == if other < at { given } else { with_end(given, first_end(versions[other..])) }
    }

    end = version.content.end else end
    closed[at].content.end = end
  }

  closed
}

spec fn with_end(version: Version<Incident>, end: Moment?) -> Version<Incident> {
  Version { ..version, content: Incident { ..version.content, end } }
}

pub fn admitted(versions: [Version<Incident>], region: Str) -> TimeSet {
  claim every instant: Moment {
    result.has(instant) == any version in versions { admits(version, region, instant) }
  }

  about_region = versions.filter(version => names_region(version.content.regions, region))
  TimeSet.of(about_region.filter_map(version => span_of(version)))
}

// Returns the ids, in order, of the incidents that have no end and admit some of the period in one
// of the regions, whether or not that time counts.
pub fn still_open(
  entries: Map<Text, Versions<Incident>>,
  regions: [Name],
  period: Span,
) -> List<Text> {
  claim result.is_sorted()
  claim every id: Text {
    result.has(id) == (entries.get(id) is some(versions) and is_open(versions, regions, period))
  }

  entries.keys().filter(id => is_open(entries[id], regions, period)).sorted()
}

pub fn is_open(versions: Versions<Incident>, regions: [Name], period: Span) -> Bool {
  spec newest = versions[versions.size - 1]
  claim result
    == (newest.content.end is none and any region in regions {
      any instant: Moment { period.has(instant) and admits(newest, region, instant) }
    })

  last = versions.last_items(1)
  last[0].content.end is none and regions.any(region => admitted(last, region).overlaps(period))
}

pub spec fn admits(version: Version<Incident>, region: Str, instant: Moment) -> Bool {
  (version.content.regions.has(region) or version.content.regions.has("*"))
    and version.content.start <= instant < version.last_seen
    and if version.content.end is some(end) { instant < end }
}

// Some version admits the instant, and it's before that version's end, or else the next one given.
pub spec fn admits_until_closed(
  versions: [Version<Incident>],
  region: Str,
  instant: Moment,
) -> Bool {
  any at, version in versions {
    admits(version, region, instant) and if first_end(versions[at..]) is some(end) { instant < end }
  }
}

spec fn first_end(versions: [Version<Incident>]) -> Moment? {
  (try versions.first_where(version => version.content.end is not none)).content.end
}

// No start or region was changed, nor an end once it was given, and we saw the latest version last.
pub spec fn was_only_closed(versions: Versions<Incident>) -> Bool {
  newest = versions[versions.size - 1]
  every version in versions {
    version.content.start == newest.content.start
      and version.content.regions == newest.content.regions
      and (version.content.end is none or version.content.end == newest.content.end)
      and version.last_seen <= newest.last_seen
  }
}
