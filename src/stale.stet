// Finds the versions of a notice that were only stale copies, such as a cache might send.
import ./history { Maintenance, Version }

pub spec fn is_copy(versions: [Version<Maintenance>], at: Int) -> Bool {
  any after in 0..versions.size { is_undone_by(versions, at, after) }
}

// The notice changed back to exactly what an older version said, and its next change exactly undid
// that. Going missing isn't a change, so several versions in a row may be the same copy.
pub spec fn is_undone_by(versions: [Version<Maintenance>], at: Int, after: Int) -> Bool {
  0 <= at < after < versions.size and any before in 0..at {
    versions[before].content != versions[at].content
      and versions[after].content == versions[before].content
      and (every between in before + 1..after { versions[between].content == versions[at].content })
      and any older in 0..before { versions[older].content == versions[at].content }
  }
}

// `found` has the position of the version that undoes each stale copy, and none for the others.
pub spec fn are_all_found(found: [Int?], versions: [Version<Maintenance>]) -> Bool {
  found.size == versions.size
    and (every at, undoing in found { (undoing is not none) == is_copy(versions, at) })
    and every at, undoing in found {
      every after: Int { (undoing == after) == is_undone_by(versions, at, after) }
    }
}

// For each version that's a stale copy, returns the position of the one that undoes it.
pub fn undone_by(versions: [Version<Maintenance>]) -> List<Int?> {
  claim are_all_found(result, versions)

  var found = List<Int?>.filled(versions.size, none), changed = 0
  if versions.size < 4 { return found }  // It takes three changes, which few notices have.

  firsts = first_identical(versions)
  for at, version in versions {
    // `changed` is the latest change so far. Only the next can show that it was to a stale copy.
    invariant 0 <= changed < max(at, 1) and found.size == versions.size
    invariant changed == 0 or versions[changed - 1].content != versions[changed].content
    invariant every since in changed..at { versions[since].content == versions[changed].content }
    invariant every other in 0..versions.size {
      every after: Int {
        (found[other] == after) == (other < changed and is_undone_by(versions, other, after))
      }
    }

    if version.content == versions[changed].content { continue }
    if firsts[changed] < changed and version.content == versions[changed - 1].content {
      for since in changed..at { found[since] = at }
    }

    changed = at
  }

  prove every at, undoing in found {
    if undoing is some(after) { is_undone_by(versions, at, after) }
  }

  found
}

// For each stale copy, and each version that undoes one, returns the position of the first version
// that's identical to it.
pub fn originals(versions: [Version<Maintenance>]) -> List<Int?> {
  claim result.size == versions.size and every at, original in result {
    (original is not none) == (is_copy(versions, at) or is_copy(versions, at - 1))
      and if original is some(first) { first < at and is_first_like(versions, first, at) }
  }

  is_stale = undone_by(versions).map(after => after is not none)
  firsts = first_identical(versions)
  List.filled_by(versions.size, at => {
    if is_stale[at] or (at > 0 and is_stale[at - 1]) { firsts[at] } else { none }
  })
}

fn first_identical(versions: [Version<Maintenance>]) -> List<Int> {
  claim result.size == versions.size
    and every at, first in result { is_first_like(versions, first, at) }

  var seen = Map<Maintenance, Int>(), firsts = List<Int>()
  for at, version in versions {
    invariant firsts.size == at and every done, first in firsts {
      is_first_like(versions, first, done) and seen.get(versions[done].content) == first
    }

    invariant every content, first in seen {
      0 <= first < at and versions[first].content == content
    }

    firsts.push(seen.get_or_insert(version.content, at))
  }

  firsts
}

spec fn is_first_like(versions: [Version<Maintenance>], first: Int, at: Int) -> Bool {
  0 <= first <= at
    and versions[first].content == versions[at].content
    and every earlier in 0..first { versions[earlier].content != versions[at].content }
}
