// Decides which time the supplier's maintenance notices excuse.
import ./contract { names_region }
import ./history { Maintenance, Version, Versions }
import ./spans { Span, TimeSet }
import ./stale

// A notice can't have been out at a reading that didn't find it, whatever date it gives itself.
pub fn earliest_publication(version: Version<Maintenance>) -> Moment {
  max(version.content.announced_at, version.absent_at else version.content.announced_at)
}

pub fn is_timely(version: Version<Maintenance>, notice: Duration) -> Bool {
  claim result
    == (version.content.start - version.content.announced_at >= notice
      and if version.absent_at is some(reading) { version.content.start - reading >= notice })

  version.content.start - earliest_publication(version) >= notice
}

// Returns the time in this region that any of the entries would excuse if there were no allowance.
pub fn excusable(entries: [Versions<Maintenance>], region: Str, notice: Duration) -> TimeSet {
  claim every instant: Moment {
    result.has(instant) == any versions in entries { can_excuse(versions, region, notice, instant) }
  }

  // Nothing is excused unless a notice for this region and time was dated early enough, and our
  // own readings don't contradict that date.
  claim every instant: Moment {
    if result.has(instant) {
      any versions in entries {
        any version in versions {
          (version.content.regions.has(region) or version.content.regions.has("*"))
            and version.content.start <= instant < version.content.end
            and version.content.start - version.content.announced_at >= notice
            and if version.absent_at is some(reading) { version.content.start - reading >= notice }
        }
      }
    }
  }

  // Whatever is edited later, and whatever our clock does, only the allowance can take away time
  // that had already passed while a timely notice for it was still listed, and hadn't been missing.
  claim every versions in entries {
    every at, version in versions {
      every instant: Moment {
        if has_announced(versions, at + 1, region, notice, instant)
            and announces(version.content, region, instant)
            and instant < version.last_seen
            and (if version.gone_at is some(removed) { instant < removed })
            and not was_missing(versions, at + 1, region, instant) {
          result.has(instant)
        }
      }
    }
  }

  // The same goes for time that a timely notice still announces, unless it was missing at that
  // time. So a stale copy costs no more than the time for which our syncs found it.
  claim every versions in entries {
    every instant: Moment {
      if has_announced(versions, versions.size, region, notice, instant)
          and versions[versions.size - 1].gone_at is none
          and not was_missing(versions, versions.size, region, instant) {
        result.has(instant)
      }
    }
  }

  TimeSet.union_of(entries.map(versions => effect_of(versions, region, notice).excusable))
}

// Returns the time in this region that uses the allowance. That's what's excused, and what would be
// if a notice hadn't been missing or stale. Otherwise, hiding one through a quiet window would save
// the allowance for a later outage.
pub fn booked(entries: [Versions<Maintenance>], region: Str, notice: Duration) -> TimeSet {
  claim every instant: Moment {
    result.has(instant) == any versions in entries { books(versions, region, notice, instant) }
  }

  // The supplier loses none of its allowance to time that it never announced early enough.
  claim every instant: Moment {
    if result.has(instant) {
      any versions in entries {
        any version in versions {
          is_timely(version, notice) and announces(version.content, region, instant)
        }
      }
    }
  }

  // Nor does it save any by hiding a timely notice, and bringing it back with some of its window.
  claim every versions in entries {
    every back in 1..versions.size {
      every instant: Moment {
        if has_announced(versions, back, region, notice, instant)
            and is_between_misses(versions[back - 1], versions[back], instant)
            and instant < versions[back].first_seen
            and any shared: Moment {
              versions[back - 1].content.start <= shared < versions[back - 1].content.end
                and versions[back].content.start <= shared < versions[back].content.end
            } {
          result.has(instant)
        }
      }
    }
  }

  TimeSet.union_of(entries.map(versions => effect_of(versions, region, notice).booked))
}

// The time for which one entry uses the allowance, and the part of that which it can excuse.
data Effect { booked: TimeSet, excusable: TimeSet }

// An edit with too little notice can't add to what's excused. Any edit can take away from it, but
// only time that was still to come. A notice that comes back takes up where it left off, and a
// stale copy is like a notice that's missing for whatever it leaves out.
fn effect_of(versions: [Version<Maintenance>], region: Str, notice: Duration) -> Effect {
  claim every instant: Moment {
    result.booked.has(instant) == books(versions, region, notice, instant)
      and result.excusable.has(instant) == can_excuse(versions, region, notice, instant)
  }

  // A notice never excuses the time for which it was missing, or a stale copy left out, whatever it
  // says later. Only a clock that went back can have seen it listed after that time.
  claim every at in 1..versions.size {
    every instant: Moment {
      if is_missed(versions, at, region, instant) and result.excusable.has(instant) {
        any earlier in versions[..at] { instant < earlier.last_seen }
      }
    }
  }

  undone_by = stale.undone_by(versions)
  is_stale = undone_by.map(after => after is not none)
  prove every at in 0..versions.size { is_stale[at] == stale.is_copy(versions, at) }
  var so_far = TimeSet.empty(), while_listed = TimeSet.empty(), settled = TimeSet.empty()
  var hidden = TimeSet.empty(), forfeited = List<TimeSet>()
  for at, version in versions {
    // This is what would be excused if the entry had never been edited again.
    invariant every instant: Moment {
      so_far.has(instant) == stands(versions, at, region, notice, instant)
    }

    // And this is what would be, if the latest version hadn't gone either.
    invariant every instant: Moment {
      while_listed.has(instant) == stands_while_listed(versions, at, region, notice, instant)
    }

    // This had passed when we saw it excused. No later edit reaches it, though one may seem older
    // if our clock was set back.
    invariant every instant: Moment {
      settled.has(instant) == is_settled(versions, at, region, notice, instant)
    }

    // This had passed when the notice came back, so an edit then would have been too late for it.
    invariant every instant: Moment {
      hidden.has(instant) == was_hidden(versions, at, region, notice, instant)
    }

    invariant every instant: Moment {
      (any set in forfeited { set.has(instant) })
        == is_forfeited(versions, at, region, notice, instant)
    }

    announced = window(version.content, region)
    if at > 0 and absence(versions[at - 1], version) is some(missing) {
      forfeited.push(settled.gaps(missing))
    }

    if undone_by[at] is some(after) and stale_spell(versions, at, after) is some(spell) {
      forfeited.push(settled.gaps(spell).without(announced))
    }

    if at > 0 and resumes(versions[at - 1], version) {
      hidden = TimeSet.union_of([hidden, while_listed.before(edited_at(version))])
    }

    // If our clock went back, a late notice that's only put back could otherwise seem timely.
    is_put_back = at > 0 and (versions[at - 1].content == version.content or is_stale[at - 1])
    is_in_time = is_timely(version, notice) and not is_put_back

    if not is_stale[at] {
      past = so_far.before(edited_at(version))
      while_listed =
        past.union(if is_in_time { announced } else { while_listed.intersection(announced) })
    } else if is_in_time {
      while_listed = TimeSet.union_of([while_listed, announced])
    }

    so_far = if version.gone_at is some(removed) {
      while_listed.before(removed)
    } else {
      while_listed
    }

    passed = so_far.before(version.last_seen)
    settled = TimeSet.union_of([
      settled,
      if is_stale[at] { passed.intersection(announced) } else { passed },
    ])
  }

  kept = so_far.union(settled)
  Effect { excusable: kept.without(TimeSet.union_of(forfeited)), booked: kept.union(hidden) }
}

// Returns the time from the first sync that missed a notice to the last, if there was any.
fn absence(went: Version<Maintenance>, came_back: Version<Maintenance>) -> Span? {
  Span.between(try went.gone_at, try came_back.absent_at)
}

// Returns the time from the first sync that found a stale copy to the last, along with any syncs on
// either side that missed the notice altogether.
fn stale_spell(versions: [Version<Maintenance>], at: Int, undone_by: Int) -> Span? {
  Span.between(
    versions[at - 1].gone_at else versions[at].first_seen,
    try versions[undone_by].absent_at,
  )
}

// The notice went missing, and came back with a window that shares some time with its last one.
fn resumes(went: Version<Maintenance>, came_back: Version<Maintenance>) -> Bool {
  went.gone_at is not none
    and max(went.content.start, came_back.content.start)
      < min(went.content.end, came_back.content.end)
}

fn edited_at(version: Version<Maintenance>) -> Moment {
  min(earliest_publication(version), version.first_seen)
}

fn window(entry: Maintenance, region: Str) -> TimeSet {
  claim every instant: Moment { result.has(instant) == announces(entry, region, instant) }

  if not names_region(entry.regions, region) { return TimeSet.empty() }
  TimeSet.of([Span.between(entry.start, entry.end) else return TimeSet.empty()])
}

// ## The rules, stated for one instant. One that takes a `count` goes by that many versions, though
// it looks at later ones to tell which of those are stale copies.

pub spec fn announces(entry: Maintenance, region: Str, instant: Moment) -> Bool {
  names_region(entry.regions, region) and entry.start <= instant < entry.end
}

// A version that only puts the one before back, or undoes a stale copy, isn't a new announcement.
spec fn gives_notice(versions: [Version<Maintenance>], at: Int, notice: Duration) -> Bool {
  0 <= at < versions.size
    and is_timely(versions[at], notice)
    and (at == 0 or versions[at - 1].content != versions[at].content)
    and not stale.is_copy(versions, at - 1)
}

// Some version announced the instant early enough, and so has every one since but stale copies.
spec fn has_announced(
  versions: [Version<Maintenance>],
  count: Int,
  region: Str,
  notice: Duration,
  instant: Moment,
) -> Bool {
  any first in 0..count {
    gives_notice(versions, first, notice)
      and announces(versions[first].content, region, instant)
      and every later in first + 1..count {
        announces(versions[later].content, region, instant) or stale.is_copy(versions, later)
      }
  }
}

spec fn was_missing(
  versions: [Version<Maintenance>],
  count: Int,
  region: Str,
  instant: Moment,
) -> Bool {
  any at in 1..count { is_missed(versions, at, region, instant) }
}

// The instant is between the misses just before this version, or the version is a stale copy that
// leaves it out. Then the syncs that found it are misses too, along with any on either side.
spec fn is_missed(versions: [Version<Maintenance>], at: Int, region: Str, instant: Moment) -> Bool {
  is_between_misses(versions[at - 1], versions[at], instant)
    or (not announces(versions[at].content, region, instant)
      and (versions[at - 1].gone_at else versions[at].first_seen) <= instant
      and any after in 0..versions.size {
        stale.is_undone_by(versions, at, after)
          and versions[after].absent_at is some(last)
          and instant < last
      })
}

// The instant is from the first sync that missed the notice to the last, before it came back.
spec fn is_between_misses(
  went: Version<Maintenance>,
  came_back: Version<Maintenance>,
  instant: Moment,
) -> Bool {
  went.gone_at is some(first) and came_back.absent_at is some(last) and first <= instant < last
}

pub spec fn can_excuse(
  versions: [Version<Maintenance>],
  region: Str,
  notice: Duration,
  instant: Moment,
) -> Bool {
  is_kept(versions, region, notice, instant)
    and not is_forfeited(versions, versions.size, region, notice, instant)
}

pub spec fn books(
  versions: [Version<Maintenance>],
  region: Str,
  notice: Duration,
  instant: Moment,
) -> Bool {
  is_kept(versions, region, notice, instant)
    or was_hidden(versions, versions.size, region, notice, instant)
}

spec fn is_kept(
  versions: [Version<Maintenance>],
  region: Str,
  notice: Duration,
  instant: Moment,
) -> Bool {
  stands(versions, versions.size, region, notice, instant)
    or is_settled(versions, versions.size, region, notice, instant)
}

// The instant would have passed under the notice, had that been left up until it was resumed.
spec fn was_hidden(
  versions: [Version<Maintenance>],
  count: Int,
  region: Str,
  notice: Duration,
  instant: Moment,
) -> Bool {
  any back in 1..count {
    resumes(versions[back - 1], versions[back])
      and instant < edited_at(versions[back])
      and stands_while_listed(versions, back, region, notice, instant)
  }
}

// The notice was missing at the instant, which hadn't been settled before it went.
spec fn is_forfeited(
  versions: [Version<Maintenance>],
  count: Int,
  region: Str,
  notice: Duration,
  instant: Moment,
) -> Bool {
  any at in 1..count {
    is_missed(versions, at, region, instant)
      and not is_settled(versions, at, region, notice, instant)
  }
}

// A reading after the instant found it still excused.
spec fn is_settled(
  versions: [Version<Maintenance>],
  count: Int,
  region: Str,
  notice: Duration,
  instant: Moment,
) -> Bool {
  any at in 0..count {
    instant < versions[at].last_seen
      and (announces(versions[at].content, region, instant) or not stale.is_copy(versions, at))
      and stands(versions, at + 1, region, notice, instant)
  }
}

// Some version announced the instant early enough, and nothing called it off before it came.
spec fn stands(
  versions: [Version<Maintenance>],
  count: Int,
  region: Str,
  notice: Duration,
  instant: Moment,
) -> Bool {
  stands_while_listed(versions, count, region, notice, instant)
    and not is_gone(versions[count - 1], instant)
}

// The same, but for the latest version's removal, which would be undone if the notice came back.
spec fn stands_while_listed(
  versions: [Version<Maintenance>],
  count: Int,
  region: Str,
  notice: Duration,
  instant: Moment,
) -> Bool {
  any first in 0..count {
    gives_notice(versions, first, notice)
      and announces(versions[first].content, region, instant)
      and every later in first + 1..count {
        stale.is_copy(versions, later)
          or not calls_off(versions[later - 1], versions[later], region, instant)
      }
  }
}

// The version leaves out an instant that hadn't come when the one before was edited or removed.
spec fn calls_off(
  previous: Version<Maintenance>,
  version: Version<Maintenance>,
  region: Str,
  instant: Moment,
) -> Bool {
  not announces(version.content, region, instant)
    and (edited_at(version) <= instant or is_gone(previous, instant))
}

spec fn is_gone(version: Version<Maintenance>, instant: Moment) -> Bool {
  version.gone_at is some(removed) and removed <= instant
}
