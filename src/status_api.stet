// The supplier's status history. It's public, so it needs no credential.
import error
import json { Json }
import settings
import web
import ./history { Incident, Listing, Maintenance }
import ./pages

const url_setting: Literal = "STATUS_URL"
const max_pages = 10_000

pub type StatusApi { server: pages.Server }

pub fn StatusApi.configured() -> StatusApi {
  url = settings.url(url_setting) else fail error.other("{url_setting} isn't set")
  StatusApi { server: pages.Server(url_setting, url) }
}

data Page is Json {
  supplier: Text,
  incidents: List<Incident>,
  maintenance: List<Maintenance>,
  next: Text?,
}

pub fn StatusApi.listing(self) -> Listing {
  // Whatever the server sends, a reading comes to an end, and the archive's lock is let go.
  claim web.Client.send.calls.size <= 10_000

  var suppliers = Set<Text>()
  var incidents = Map<Text, Incident>(), maintenance = Map<Text, Maintenance>()
  pages.read_all<Page>(
    @server,
    max_pages,
    cursor => "/history?cursor={cursor}",
    page => {
      suppliers.add(page.supplier)
      for entry in page.incidents { add_once(edit incidents, entry.id, entry) }
      for entry in page.maintenance { add_once(edit maintenance, entry.id, entry) }
      page.next
    },
  )

  [supplier] = suppliers.keys() else fail error.other("the pages name different suppliers")
  Listing { supplier, incidents, maintenance }
}

// An entry can be on two pages if the list moves while it's read. If the two differ, there's no
// telling which is current.
fn add_once<T: Equal + Copy + Owned>(edit entries: Map<Text, T>, id: Str, entry: T) {
  if entries.get_or_insert(id, entry) != entry {
    fail error.other("{id} is listed twice, with different contents")
  }
}
