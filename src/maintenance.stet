// Decides which time the supplier's maintenance notices excuse.
import ./contract { names_region }
import ./history { Maintenance, Version, Versions }
import ./spans { Span, TimeSet }

// A notice can't have been out at a reading that didn't find it, whatever date it gives itself.
pub fn announced_at(version: Version<Maintenance>) -> Moment {
  max(version.content.announced_at, version.absent_at else version.content.announced_at)
}

pub fn is_timely(version: Version<Maintenance>, notice: Duration) -> Bool {
  claim result
    == (version.content.start - version.content.announced_at >= notice
      and if version.absent_at is some(reading) { version.content.start - reading >= notice })

  version.content.start - announced_at(version) >= notice
}

// Returns the time in this region that any of the entries excuses.
pub fn excused(entries: [Versions<Maintenance>], region: Str, notice: Duration) -> TimeSet {
  claim every instant: Moment {
    result.has(instant) == any versions in entries { excuses(versions, region, notice, instant) }
  }

  // Nothing is excused unless a notice for this region and time was dated early enough, and our
  // own readings don't contradict that date.
  claim every instant: Moment {
    if result.has(instant) {
      any versions in entries {
        any version in versions {
          (version.content.regions.has(region) or version.content.regions.has("*"))
            and version.content.start <= instant < version.content.end
            and version.content.start - version.content.announced_at >= notice
            and if version.absent_at is some(reading) { version.content.start - reading >= notice }
        }
      }
    }
  }

  // Whatever is edited later, and whatever our clock does, we never charge for time that had
  // already passed while a timely notice for it was still listed.
  claim every versions in entries {
    every version in versions {
      every instant: Moment {
        if is_timely(version, notice)
            and announces(version.content, region, instant)
            and instant < version.last_seen
            and (if version.gone_at is some(removed) { instant < removed }) {
          result.has(instant)
        }
      }
    }
  }

  // We never charge for time that a notice announced early enough, and has announced in every
  // version up to the one that's listed now, unless the notice was missing at that time.
  claim every versions in entries {
    every first in 0..versions.size {
      every instant: Moment {
        if gives_notice(versions, first, notice)
            and (every later in first..versions.size {
              announces(versions[later].content, region, instant)
            })
            and versions[versions.size - 1].gone_at is none
            and not was_missing(versions, instant) {
          result.has(instant)
        }
      }
    }
  }

  TimeSet.union_of(entries.map(versions => excused_by(versions, region, notice)))
}

// An edit with too little notice can't add to what's excused. Any edit can take away from it, but
// only time that was still to come.
pub fn excused_by(versions: [Version<Maintenance>], region: Str, notice: Duration) -> TimeSet {
  claim every instant: Moment {
    result.has(instant) == excuses(versions, region, notice, instant)
  }

  var so_far = TimeSet.empty(), settled = TimeSet.empty()
  for at, version in versions {
    // This is what would be excused if the entry had never been edited again.
    invariant every instant: Moment {
      so_far.has(instant) == stands(versions[..at], region, notice, instant)
    }

    // This had passed when we saw it excused. No later edit reaches it, though one may seem older
    // if our clock was set back.
    invariant every instant: Moment {
      settled.has(instant) == is_settled(versions[..at], region, notice, instant)
    }

    announced = window(version.content, region)
    past = so_far.before(edited_at(version))
    so_far = past.union(
      if is_timely(version, notice) { announced } else { so_far.intersection(announced) }
    )
    if version.gone_at is some(removed) { so_far = so_far.before(removed) }
    settled = TimeSet.union_of([settled, so_far.before(version.last_seen)])
  }

  so_far.union(settled)
}

fn edited_at(version: Version<Maintenance>) -> Moment {
  min(announced_at(version), version.first_seen)
}

fn window(entry: Maintenance, region: Str) -> TimeSet {
  claim every instant: Moment { result.has(instant) == announces(entry, region, instant) }

  if not names_region(entry.regions, region) { return TimeSet.empty() }
  TimeSet.of([Span.between(entry.start, entry.end) else return TimeSet.empty()])
}

spec fn announces(entry: Maintenance, region: Str, instant: Moment) -> Bool {
  names_region(entry.regions, region) and entry.start <= instant < entry.end
}

// A version that only puts the one before back, unchanged, isn't a new announcement.
spec fn gives_notice(versions: [Version<Maintenance>], at: Int, notice: Duration) -> Bool {
  0 <= at < versions.size
    and is_timely(versions[at], notice)
    and (at == 0 or versions[at - 1].content != versions[at].content)
}

spec fn was_missing(versions: [Version<Maintenance>], instant: Moment) -> Bool {
  any at in 1..versions.size { is_between_misses(versions[at - 1], versions[at], instant) }
}

// The instant is from the first sync that missed the notice to the last, before it came back.
spec fn is_between_misses(
  went: Version<Maintenance>,
  came_back: Version<Maintenance>,
  instant: Moment,
) -> Bool {
  went.gone_at is some(first) and came_back.absent_at is some(last) and first <= instant < last
}

pub spec fn excuses(
  versions: [Version<Maintenance>],
  region: Str,
  notice: Duration,
  instant: Moment,
) -> Bool {
  stands(versions, region, notice, instant) or is_settled(versions, region, notice, instant)
}

// A reading after the instant found it still excused.
spec fn is_settled(
  versions: [Version<Maintenance>],
  region: Str,
  notice: Duration,
  instant: Moment,
) -> Bool {
  any at, version in versions {
    instant < version.last_seen and stands(versions[..at + 1], region, notice, instant)
  }
}

// Some version announced the instant early enough, and nothing called it off before it came.
spec fn stands(
  versions: [Version<Maintenance>],
  region: Str,
  notice: Duration,
  instant: Moment,
) -> Bool {
  any first in 0..versions.size {
    is_timely(versions[first], notice)
      and announces(versions[first].content, region, instant)
      and every later in first..versions.size { not calls_off(versions[later], region, instant) }
  }
}

spec fn calls_off(version: Version<Maintenance>, region: Str, instant: Moment) -> Bool {
  (edited_at(version) <= instant and not announces(version.content, region, instant))
    or (version.gone_at is some(removed) and removed <= instant)
}
