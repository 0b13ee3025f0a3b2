// Finds the versions of a notice that were only stale copies, such as a cache might send.
import ./history { Maintenance, Version }

// The notice changed back to exactly what an older version said, and its next change exactly undid
// that. Going missing isn't a change, so several versions in a row may be the same copy.
pub spec fn is_copy(versions: [Version<Maintenance>], at: Int) -> Bool {
  0 <= at < versions.size and any before in 0..at {
    any after in at + 1..versions.size {
      versions[before].content != versions[at].content
        and versions[after].content == versions[before].content
        and (every between in before + 1..after {
          versions[between].content == versions[at].content
        })
        and any older in 0..before { versions[older].content == versions[at].content }
    }
  }
}
