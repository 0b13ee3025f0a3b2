import ./samples { history_of, incident, listing, minute }

test "an edit adds a version, and an unchanged entry doesn't" {
  saved = history_of([
    (100, listing([incident(0, 60)])),
    (200, listing([incident(0, 60)])),
    (300, listing([incident(0, 20)])),
  ])
  [first, second] = saved.incidents["INC-1"] else panic("expected two versions")
  expect first.content == incident(0, 60) and second.content == incident(0, 20)
  expect (first.absent_at, first.first_seen, first.last_seen) == (none, minute(100), minute(200))
  expect (second.absent_at, second.first_seen) == (minute(200), minute(300))
}

test "an edit that's undone leaves all three versions" {
  saved = history_of([
    (100, listing([incident(0, 60)])),
    (200, listing([incident(0, 20)])),
    (300, listing([incident(0, 60)])),
  ])
  expect saved.incidents["INC-1"].map(version => version.content.end else minute(0))
    == [minute(60), minute(20), minute(60)]
}

test "a deleted entry is kept, and is a new version if it comes back" {
  saved = history_of([
    (100, listing([incident(0, 60)])),
    (200, listing()),
    (300, listing()),
    (400, listing([incident(0, 60)])),
  ])
  [first, second] = saved.incidents["INC-1"] else panic("expected two versions")
  expect (first.last_seen, first.gone_at) == (minute(100), minute(200))
  expect second.absent_at == minute(300) and second.gone_at is none
}

test "another supplier's history is refused" {
  var saved = history_of([(100, listing([incident(0, 60)]))])
  before = copy saved
  expect saved.record(
    Listing { ..listing(), supplier: "Zenith" },
    minute(200),
  ) fails OtherSupplier { saved: "Acme", listed: "Zenith" }
  expect saved == before
}

test "after the clock is set back, a reading is still saved, and the one before is dated no later" {
  saved = history_of([(900, listing()), (100, listing([incident(0, 60)]))])
  expect saved.incidents["INC-1"][0].absent_at == minute(100) and saved.read_at == minute(100)
}

test "setting the clock back doesn't undo the time for which a version was listed" {
  open = listing([incident(0, none)])
  saved = history_of([(900, open), (100, open), (200, listing())])
  [only] = saved.incidents["INC-1"] else panic("expected one version")
  expect (only.last_seen, only.gone_at) == (minute(900), minute(900))
}
