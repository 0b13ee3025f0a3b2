# What the Vendor Owes

A command that sets a supplier's incident history, with the earlier versions of edited incidents, beside your own probe results. For one month it prints admitted and observed downtime, the credit that each would earn, and a claim with evidence for the disputed minutes.

    stet build                       # writes tmp/main
    python3 demo/demo.py tmp/main    # runs it against a pretend supplier and probe server

With your own servers:

    export STATUS_URL=https://status.example PROBES_URL=https://probes.example
    tmp/main sync --archive acme
    tmp/main report 2026-11 --contract demo/contract.json --archive acme

- **Run `sync` often,** such as every few minutes. It saves what's new in the status history, and an edit or a backdated notice can only be caught if an earlier sync saw what was there before. Give each supplier its own archive folder.
- `report` syncs too. If the status page is down, `--no-sync` reports up to the last sync.
- If `PROBES_TOKEN` is set, it's sent to the probe server as a bearer token. That server then has to be https, or on this machine.
- The exit code is 1 if a server fails, 2 for a wrong argument, setting or contract, and 3 if the archive or the output fails.

## The contract
[demo/contract.json](demo/contract.json) has every term, and all are required.

| Term | Meaning |
|-|-|
| `supplier` | The name that the status history gives |
| `currency`, `monthly_fee` | The fee, with up to two decimal places |
| `regions` | The regions that are covered |
| `down_when` | `any_region`, or `every_region` if all have to be down at once |
| `minimum_outage_minutes` | A shorter outage doesn't count |
| `maintenance_notice_hours` | How long before its window opens maintenance has to be announced |
| `credits` | Availability under `below` percent earns `percent` of the fee. The largest that applies wins |

## The servers
Both send JSON pages of up to 16 MiB, with times in RFC 3339. `cursor` is empty for the first page, and then it's the last page's `next`, until that's null, empty or missing. Each page has to come with status 200 and no `Content-Range`. Anything else, even another 2xx, is a failure of that server.

`GET $STATUS_URL/history?cursor=` lists the whole history as it stands. An open incident has no `end`, and the region `*` means all of them.

    {"supplier": "Acme Cloud", "next": null,
     "incidents": [{"id": "INC-101", "title": "API errors", "regions": ["eu-west"],
                    "start": "2026-11-03T09:00:00Z", "end": "2026-11-03T09:20:00Z"}],
     "maintenance": [{"id": "MNT-7", "title": "Database upgrade", "regions": ["us-east"],
                      "start": "2026-11-14T02:00:00Z", "end": "2026-11-14T03:00:00Z",
                      "announced_at": "2026-11-02T12:00:00Z"}]}

`GET $PROBES_URL/checks?from=&to=&cursor=` lists checks in any order. `outcome` is `up`, `down` or `silent`, and `detail` is optional. A check speaks only for its own minute, so **probe each region at least once a minute.**

    {"next": null,
     "checks": [{"at": "2026-11-03T09:20:00Z", "region": "eu-west", "probe": "oslo",
                 "outcome": "down", "detail": "HTTP 503"}]}

NOTES.md has the finer rules, and the questions to check against your contract.

## What's proved
- A total of downtime counts each instant once, however its outages overlap.
- Given when each region was down and excused, the time that counts is exactly what the rules on regions and minimum length say.
- Maintenance excuses nothing outside a window that was announced for that region early enough, by its own date and by our saved readings.
- A silent check changes nothing. A region is found down in exactly the minutes when a check failed and none passed.
- Disputed time isn't already counted as admitted, and was found down in a covered region that had no excuse. That nothing is left out of the dispute is only tested.
- Given the downtime, the credit is that of the largest tier which the unrounded availability is under. It's rounded once, to the nearest cent, and is never more than the fee.
- Adding a reading to the history keeps every earlier version, and makes what was listed the latest.

## What's only tested
- Reading the contract and both servers, the month's edges, passing the right totals to the credit, choosing the evidence and printing. The admitted, observed and disputed minutes are compared with a slow model.
- That the archive's file survives crashes, disk faults and syncs that overlap, and that a failing server gives an error and never a partial report. These run in simulation.
- A month of 2.7 million checks and 5,000 edited incidents, which takes a few seconds. With half of those checks failing it needs about 500 MB, since failures are kept as evidence.
