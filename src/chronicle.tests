import ./history { Listing }
import ./model { Place }
import ./samples { history_of, incident, listing, minute, minutes, planned }

fn written(saved: History) -> Text {
  entries(saved, minutes(0, 1000), 100m).map(entry => entry.text).join("")
}

// Returns the verdict on each version, in a history that has one notice and no incidents. It's the
// line after the version's heading, its title and its window.
fn verdicts(saved: History) -> List<Text> {
  text = written(saved)
  text.split_text("\n  Version ").list()[1..].map(version => Text(version.lines()[3]))
}

test "an incident that's edited out of the month, and then deleted, is shown with all its versions" {
  saved = history_of([
    (20, listing([incident(10, none), incident(-90, -80, id: "January")])),
    (60, listing([incident(-5, -9, [])])),
    (90, listing()),
  ])
  expect written(saved) == """
    Incident INC-1
      Version 1, first seen 2027-02-01T00:20:00Z
        "API errors" in eu
        from 2027-02-01T00:10:00Z, and not over when last seen at 2027-02-01T00:20:00Z
      Version 2, first seen 2027-02-01T01:00:00Z
        "API errors" in no region
        2027-01-31T23:55:00Z to 2027-01-31T23:51:00Z (backward, so ignored)
      No longer listed at 2027-02-01T01:30:00Z

    """
}

test "each version of a notice says whether it came in time" {
  first = listing(maintenance: [planned(120, 180, announced: 0)])
  widened = listing(maintenance: [planned(120, 240, announced: 0)])
  expect written(history_of([(10, first), (60, first), (300, widened)])) == """
    Maintenance MNT-1
      Version 1, first seen 2027-02-01T00:10:00Z
        "Database upgrade" in eu
        2027-02-01T02:00:00Z to 2027-02-01T03:00:00Z
        announced 2027-02-01T00:00:00Z: in time
      Version 2, first seen 2027-02-01T05:00:00Z
        "Database upgrade" in eu
        2027-02-01T02:00:00Z to 2027-02-01T04:00:00Z
        dated 2027-02-01T00:00:00Z, but not yet published at 2027-02-01T01:00:00Z: too late

    """
}

// There are few choices, so that one version often has the window of the last, or a part of it. A
// window may have no length, or be backward.
data Draft {
  start: Int where 500 <= it <= 502,
  end: Int where 501 <= it <= 503,
  places: List<Place> where it.size <= 3,
  is_dated_late: Bool,
  comes_after_miss: Bool,
}

type NearDeadline = Int where 395 <= it <= 405

fn Draft.has_window_of(self, other: Draft) -> Bool {
  @start == other.start
    and @end == other.end
    and Place.all.all(place => @places.has(place) == other.places.has(place))
}

fn Draft.adds_nothing_to(self, other: Draft) -> Bool {
  other.start <= @start <= @end <= other.end
    and (other.places.has(:everywhere) or Set.of(other.places).has_all(Set.of(@places)))
}

test "a late version is only called too late if it's backward, or goes beyond the one before" (
  drafts: List<Draft>,
  first_sync: NearDeadline,
) {
  var readings = List<(Int, Listing)>(), expected = List<Text>()
  for number, draft in drafts {
    if draft.comes_after_miss { readings.push((first_sync + readings.size, listing())) }

    dated = if draft.is_dated_late { 450 } else { 0 }
    entry = planned(draft.start, draft.end, dated, draft.places.map(place => Text(place.listed)))
    published = if readings.last() is some((at, _)) { max(dated, at) } else { dated }
    readings.push(
      (first_sync + readings.size, listing([], [Maintenance { ..entry, title: "Draft {number}" }]))
    )

    expected.push(
      if draft.start - published >= 100 {
        "{moment(minute(published))}: in time"
      } else if number > 0 and draft.has_window_of(drafts[number - 1]) {
        "    same window as before"
      } else if number > 0 and draft.adds_nothing_to(drafts[number - 1]) {
        "    within the window before"
      } else {
        "{moment(minute(published))}: too late"
      }
    )
  }

  given = verdicts(history_of(readings))
  expect given.size == expected.size
  for number, ending in expected { expect given[number].ends_with(ending) }
}

// Each wording differs from the first in one field. A sync may also miss the notice.
type Change = first | title | regions | order | start | end | date | missing

fn Change.listed(self) -> Listing {
  usual = planned(500, 560, 0, ["eu", "us"])
  listing(
    [],
    [
      match self {
        :first => usual
        :title => Maintenance { ..usual, title: "Upgrade" }
        :regions => Maintenance { ..usual, regions: ["eu"] }
        :order => Maintenance { ..usual, regions: ["us", "eu"] }
        :start => planned(501, 560, 0, usual.regions)
        :end => planned(500, 561, 0, usual.regions)
        :date => planned(500, 560, 1, usual.regions)
        :missing => return listing()
      },
    ],
  )
}

type OneOfFour = Int where 0 <= it <= 3

test "stale copies, and the versions that undo them, name the first identical version" (
  pair: [Change; 2],
  picks: List<OneOfFour>,
  first_sync: NearDeadline,
) {
  choices: List<Change> = [pair[0], pair[1], :first, :missing]
  saved = history_of(List.filled_by(picks.size, n => (first_sync + n, choices[picks[n]].listed())))
  said = (saved.maintenance.get("MNT-1") else return).map(version => version.content)
  var expected = List.filled(said.size, false)
  for before in 0..said.size {
    between = said.get(before + 1) else continue
    after = before + 1 + (said[before + 1..].find_where(entry => entry != between) else continue)
    if said[after] == said[before] and said[..before].has(between) {
      for at in before + 1..=after { expected[at] = true }
    }
  }

  given = verdicts(saved)
  for at, entry in said {
    expect given[at].strip_prefix("    same as version ")?.to_int()
      == if expected[at] { said.find(entry).map(first => first + 1) } else { none }
  }
}

test "the supplier's text can't add a line or control the terminal" {
  hostile = "x\nCredit: 0\u{1b}[2J"
  entry = Incident { ..incident(0, 5, [hostile], hostile), title: hostile }
  text = written(history_of([(9, listing([entry]))]))
  expect text.lines().size == 4 and not text.contains("\u{1b}")
}
