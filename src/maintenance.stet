// Decides which time the supplier's maintenance notices can excuse, and which uses the allowance.
// The rules are stated here, and maintenance/replay.stet works them out.
part maintenance/replay

import ./contract { names_region }
import ./history { Maintenance, Version, Versions }
import ./spans { Span, TimeSet }
import ./stale

// A notice can't have been out at a reading that didn't find it, whatever date it gives itself.
pub fn earliest_publication(version: Version<Maintenance>) -> Moment {
  max(version.content.announced_at, version.absent_at else version.content.announced_at)
}

pub fn is_timely(version: Version<Maintenance>, notice: Duration) -> Bool {
  claim result
    == (version.content.start - version.content.announced_at >= notice
      and if version.absent_at is some(reading) { version.content.start - reading >= notice })

  version.content.start - earliest_publication(version) >= notice
}

// Returns the time in this region that any of the entries would excuse if there were no allowance.
pub fn excusable(entries: [Versions<Maintenance>], region: Str, notice: Duration) -> TimeSet {
  claim every instant: Moment {
    result.has(instant) == any versions in entries { can_excuse(versions, region, notice, instant) }
  }

  // Nothing is excused unless a notice for this region and time was dated early enough, and our
  // own readings don't contradict that date.
  claim every instant: Moment {
    if result.has(instant) {
      any versions in entries {
        any version in versions {
          (version.content.regions.has(region) or version.content.regions.has("*"))
            and version.content.start <= instant < version.content.end
            and version.content.start - version.content.announced_at >= notice
            and if version.absent_at is some(reading) { version.content.start - reading >= notice }
        }
      }
    }
  }

  // Whatever is edited later, and whatever our clock does, only the allowance can take away time
  // that had already passed while a timely notice for it was still listed, and hadn't been missing.
  claim every versions in entries {
    entry = Entry { versions, region, notice }
    every at, version in versions {
      every instant: Moment {
        if entry.has_kept_announcing(at + 1, instant)
            and announces(version.content, region, instant)
            and instant < version.last_seen
            and (if version.gone_at is some(removed) { instant < removed })
            and not any back in 1..at + 1 { entry.is_missed(back, instant) } {
          result.has(instant)
        }
      }
    }
  }

  // The same goes for time that a timely notice still announces, unless it was missing at that
  // time. So a stale copy costs no more than the time for which our syncs found it.
  claim every versions in entries {
    entry = Entry { versions, region, notice }
    every instant: Moment {
      if entry.has_kept_announcing(versions.size, instant)
          and versions[versions.size - 1].gone_at is none
          and not any back in 1..versions.size { entry.is_missed(back, instant) } {
        result.has(instant)
      }
    }
  }

  TimeSet.union_of(entries.map(versions => Entry { versions, region, notice }.effect().excusable))
}

// Returns the time in this region that uses the allowance. That's what's excused, and what would be
// if a notice hadn't been missing or stale. Otherwise, hiding one through a quiet window would save
// the allowance for a later outage.
pub fn booked(entries: [Versions<Maintenance>], region: Str, notice: Duration) -> TimeSet {
  claim every instant: Moment {
    result.has(instant) == any versions in entries { books(versions, region, notice, instant) }
  }

  // The supplier loses none of its allowance to time that it never announced early enough.
  claim every instant: Moment {
    if result.has(instant) {
      any versions in entries {
        any version in versions {
          is_timely(version, notice) and announces(version.content, region, instant)
        }
      }
    }
  }

  // Nor does it save any by hiding a timely notice, and bringing it back with some of its window.
  claim every versions in entries {
    entry = Entry { versions, region, notice }
    every back in 1..versions.size {
      every instant: Moment {
        if entry.has_kept_announcing(back, instant)
            and is_between_misses(versions[back - 1], versions[back], instant)
            and instant < versions[back].first_seen
            and any shared: Moment {
              versions[back - 1].content.start <= shared < versions[back - 1].content.end
                and versions[back].content.start <= shared < versions[back].content.end
            } {
          result.has(instant)
        }
      }
    }
  }

  TimeSet.union_of(entries.map(versions => Entry { versions, region, notice }.effect().booked))
}

// A version may have replaced the one before as early as this.
fn edited_at(version: Version<Maintenance>) -> Moment {
  min(earliest_publication(version), version.first_seen)
}

// The notice went missing, and came back with a window that shares some time with its last one.
fn resumes(went: Version<Maintenance>, came_back: Version<Maintenance>) -> Bool {
  went.gone_at is not none
    and max(went.content.start, came_back.content.start)
      < min(went.content.end, came_back.content.end)
}

// All of a notice's versions, as they bear on one region. `notice` is how early the contract asks
// for a window to be announced.
data Entry { versions: [Version<Maintenance>], region: Str, notice: Duration }

// ## The rules, stated for one instant
//
// An instant is *scheduled* from when a version announces it in time, until another calls it off.
// It's *confirmed* once a sync finds that it has passed while it was scheduled, and then no later
// version can take it away. It's *missed* if it lies between syncs in a row that didn't find it
// announced, and then it isn't excused, unless it was already confirmed.

pub spec fn can_excuse(
  versions: [Version<Maintenance>],
  region: Str,
  notice: Duration,
  instant: Moment,
) -> Bool {
  entry = Entry { versions, region, notice }
  entry.is_in_force(instant) and not entry.is_missed_unconfirmed(versions.size, instant)
}

pub spec fn books(
  versions: [Version<Maintenance>],
  region: Str,
  notice: Duration,
  instant: Moment,
) -> Bool {
  entry = Entry { versions, region, notice }
  entry.is_in_force(instant) or entry.is_due_before_return(versions.size, instant)
}

// The instant is confirmed, or else is still scheduled and came before any final removal.
spec fn Entry.is_in_force(self, instant: Moment) -> Bool {
  count = @versions.size
  @is_confirmed(count, instant)
    or (@is_scheduled(count, instant) and not is_removed_by(@versions[count - 1], instant))
}

// ### What the first `count` versions come to
//
// Later ones are only looked at to tell which of those are stale copies.

// This overlooks a removal of the latest version, which would be undone if the notice came back.
spec fn Entry.is_scheduled(self, count: Int, instant: Moment) -> Bool {
  any first in 0..count {
    @gives_notice(first)
      and announces(@versions[first].content, @region, instant)
      and every later in first + 1..count { not @calls_off(later, instant) }
  }
}

// A later version may seem to be from before such an instant, if our clock was set back.
spec fn Entry.is_confirmed(self, count: Int, instant: Moment) -> Bool {
  any at in 0..count { @is_scheduled(at + 1, instant) and @vouches_for(at, instant) }
}

// The instant was missed, and hadn't been confirmed before that.
spec fn Entry.is_missed_unconfirmed(self, count: Int, instant: Moment) -> Bool {
  any at in 1..count { @is_missed(at, instant) and not @is_confirmed(at, instant) }
}

// The instant was scheduled when the notice went, and had passed by the time that it was resumed.
// So had the notice been left up, an edit then would have been too late to call it off.
spec fn Entry.is_due_before_return(self, count: Int, instant: Moment) -> Bool {
  any back in 1..count {
    resumes(@versions[back - 1], @versions[back])
      and @is_scheduled(back, instant)
      and instant < edited_at(@versions[back])
  }
}

// Some version announced the instant early enough, and so has every one since but stale copies.
// The claims on what a supplier can count on use this, so that they don't rest on `calls_off`.
spec fn Entry.has_kept_announcing(self, count: Int, instant: Moment) -> Bool {
  any first in 0..count {
    @gives_notice(first)
      and announces(@versions[first].content, @region, instant)
      and every later in first + 1..count {
        announces(@versions[later].content, @region, instant) or stale.is_copy(@versions, later)
      }
  }
}

// ### What the version at one position does

// A version that only puts the one before back, or undoes a stale copy, isn't a new announcement.
spec fn Entry.gives_notice(self, at: Int) -> Bool {
  0 <= at < @versions.size
    and is_timely(@versions[at], @notice)
    and (at == 0 or @versions[at - 1].content != @versions[at].content)
    and not stale.is_copy(@versions, at - 1)
}

// It leaves out an instant that hadn't come when the one before was edited or removed.
spec fn Entry.calls_off(self, at: Int, instant: Moment) -> Bool {
  not stale.is_copy(@versions, at)
    and not announces(@versions[at].content, @region, instant)
    and (edited_at(@versions[at]) <= instant or is_removed_by(@versions[at - 1], instant))
}

// It was still listed after the instant. A stale copy only vouches for its own window.
spec fn Entry.vouches_for(self, at: Int, instant: Moment) -> Bool {
  instant < @versions[at].last_seen
    and not is_removed_by(@versions[at], instant)
    and (announces(@versions[at].content, @region, instant) or not stale.is_copy(@versions, at))
}

// The instant is between the misses just before this version, or the version is a stale copy that
// leaves it out. Then the syncs that found it are misses too, along with any on either side.
spec fn Entry.is_missed(self, at: Int, instant: Moment) -> Bool {
  is_between_misses(@versions[at - 1], @versions[at], instant)
    or (not announces(@versions[at].content, @region, instant)
      and (@versions[at - 1].gone_at else @versions[at].first_seen) <= instant
      and any after in 0..@versions.size {
        stale.is_undone_by(@versions, at, after)
          and @versions[after].absent_at is some(last)
          and instant < last
      })
}

// ### What's saved in a version

pub spec fn announces(content: Maintenance, region: Str, instant: Moment) -> Bool {
  names_region(content.regions, region) and content.start <= instant < content.end
}

// The instant is from the first sync that missed the notice to the last, before it came back.
spec fn is_between_misses(
  went: Version<Maintenance>,
  came_back: Version<Maintenance>,
  instant: Moment,
) -> Bool {
  went.gone_at is some(first) and came_back.absent_at is some(last) and first <= instant < last
}

spec fn is_removed_by(version: Version<Maintenance>, instant: Moment) -> Bool {
  version.gone_at is some(removed) and removed <= instant
}
