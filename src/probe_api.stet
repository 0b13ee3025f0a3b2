// The server that has the team's own probe results.
import error
import json { Json }
import settings
import web
import ./contract { Name }
import ./pages
import ./probes { Check, Findings }
import ./spans { Span }

const url_setting: Literal = "PROBES_URL"

pub type ProbeApi { server: pages.Server }

pub fn ProbeApi.configured() -> ProbeApi {
  url = settings.url(url_setting) else fail error.other("{url_setting} isn't set")
  auth: web.Auth? = if settings.has("PROBES_TOKEN") {
    web.bearer_from_env("PROBES_TOKEN", url)
  } else {
    none
  }

  ProbeApi { server: pages.Server(url_setting, url, auth) }
}

data Page is Json { checks: List<Check>, next: Text? }

// Returns an entry for each of the regions. Checks from other regions or times are left out.
pub fn ProbeApi.findings(self, regions: [Name], period: Span) -> Map<Name, Findings> {
  var by_region = Map.of(regions, region => (region, Findings.new()))
  pages.read_all<Page>(
    @server,
    max_pages: none,
    path: cursor => "/checks?from={period.start}&to={period.end}&cursor={cursor}",
    handle: page => {
      for check in page.checks { record(edit by_region, check, period) }
      page.next
    },
  )

  by_region
}

// A check only ever speaks for its own region.
fn record(edit by_region: Map<Name, Findings>, check: Check, period: Span) {
  claim every region: Name { by_region.has(region) == (old by_region).has(region) }
  claim every region, before in old by_region {
    if check.region == region and period.has(check.at) {
      by_region[region].adds(before, check)
    } else {
      identical(by_region[region], before)
    }
  }

  if period.start <= check.at < period.end and edit by_region.get(check.region) is some(found) {
    found.record(check)
  }
}
