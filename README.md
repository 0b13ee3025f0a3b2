# What the Vendor Owes

A command that sets a supplier's incident history, with the earlier versions of edited incidents, beside your own probe results. For one month it prints admitted and observed downtime, the credit that each would earn, and a claim with evidence for the disputed minutes.

    stet build                       # writes tmp/main
    python3 demo/demo.py tmp/main    # runs it against a pretend supplier and probe server

With your own servers:

    export STATUS_URL=https://status.example PROBES_URL=https://probes.example
    tmp/main sync --archive acme
    tmp/main report 2026-11 --contract demo/contract.json --archive acme

- **Run `sync` often,** such as every few minutes. It saves what's new in the status history, and an edit or a backdated notice can only be caught if an earlier sync saw what was there before. Give each supplier its own archive folder.
- **Keep this machine's clock right.** Syncs are dated by it, so a wrong clock can misdate a notice: a backdated one can pass as timely, or a timely one be called late.
- `report` syncs too. If the status page is down, `--no-sync` reports up to the last sync.
- If `PROBES_TOKEN` is set, it's sent to the probe server as a bearer token. That server then has to be https, or on this machine.
- The exit code is 1 if a server fails, 2 for a wrong argument, setting or contract, and 3 if the archive or the output fails.

## The contract
[demo/contract.json](demo/contract.json) has every term that's required, which is all but `maintenance_allowance_minutes` and `probes`.

| Term | Meaning |
|-|-|
| `supplier` | The name that the status history gives |
| `currency`, `monthly_fee` | The fee, with up to two decimal places |
| `regions` | The regions that are covered |
| `down_when` | `any_region`, or `every_region` if all have to be down at once |
| `minimum_outage_minutes` | A shorter outage doesn't count |
| `maintenance_notice_hours` | How long before its window opens maintenance has to be announced |
| `maintenance_allowance_minutes` | How much maintenance may be excused in a calendar month, in all of the regions together. A whole number from 0 to 44,640. Without it, there's no limit |
| `credits` | Availability under `below` percent earns `percent` of the fee. The largest that applies wins |
| `probes` | How the probes' checks are read, as in `{"interval_minutes": 5, "vote": "majority"}` |

Timely maintenance uses the allowance in order of time, whether or not anything was down, and time that's in several windows or regions at once uses it once. After that, nothing more in the month is excused, and the claim says when maintenance first went past it.

Each term in `probes` is optional, and its numbers are whole.

| Term | Default | Meaning |
|-|-|-|
| `interval_minutes` | 1 | If a probe's successive results agree, and their minutes are at most this far apart, they also hold in between. Up to 60 |
| `vote` | `unanimous` | A region is down only if no probe passes, or with `majority`, if more fail than pass |
| `minimum_failing` | 1 | How many different probes have to fail for a region to be down |
| `gap_minutes` | 0 | This many minutes in a row that are neither down nor up don't end an observed outage. They never count as part of it. Up to 60 |

The report also shows the time in which probes failed but were too few to count, and the probes that were outvoted in each disputed stretch.

## The servers
Both send JSON pages of up to 16 MiB, with times in RFC 3339. `cursor` is empty for the first page, and then it's the last page's `next`, until that's null, empty or missing. Each page has to come with status 200 and no `Content-Range`. Anything else, even another 2xx, is a failure of that server. Redirects aren't followed, so if one comes, correct `STATUS_URL` or `PROBES_URL`. Half of a surrogate pair, as when an emoji is cut in two, is read as U+FFFD in any text from either server. Other bad JSON is refused, and so is a contract with such a half.

`GET $STATUS_URL/history?cursor=` lists the whole history as it stands, in up to 10,000 pages. If the 10,000th names another, the sync fails and saves nothing. An open incident has no `end`, and the claim names it as still open. The region `*` means all of them.

    {"supplier": "Acme Cloud", "next": null,
     "incidents": [{"id": "INC-101", "title": "API errors", "regions": ["eu-west"],
                    "start": "2026-11-03T09:00:00Z", "end": "2026-11-03T09:20:00Z"}],
     "maintenance": [{"id": "MNT-7", "title": "Database upgrade", "regions": ["us-east"],
                      "start": "2026-11-14T02:00:00Z", "end": "2026-11-14T03:00:00Z",
                      "announced_at": "2026-11-02T12:00:00Z"}]}

`GET $PROBES_URL/checks?from=&to=&cursor=` lists checks in any order, in any number of pages. `outcome` is `up`, `down` or `silent`, and `detail` is optional. A probe is known by its name and region. **Run each probe at least once in every `interval_minutes`,** which is every minute by default. Unless the contract allows for it, one silent minute ends an observed outage, so a probe that misses every fifth minute shows none that reaches a five-minute minimum.

    {"next": null,
     "checks": [{"at": "2026-11-03T09:20:00Z", "region": "eu-west", "probe": "oslo",
                 "outcome": "down", "detail": "HTTP 503"}]}

A real status page or monitoring system needs an adapter to these. NOTES.md has the finer rules.

## Limits
- Time that's called off uses no allowance, even at the last moment.
- An edit or a backdated notice in a long gap between syncs can favour the supplier.
- A stale page is believed, unless it changes a notice back to exactly what an older version said, and the notice's next change exactly undoes that. Only then is it a *stale copy*, and the syncs that found it count as having missed whatever it leaves out.
- If a notice flips between two wordings more than once, we can't know which was real, so both windows may use the allowance.

## What's proved
Downtime
- A total of downtime counts each instant once, however its outages overlap. The claimed total is the admitted plus the disputed.
- Given the saved history, the checks, the excused time and the month's edges, admitted and observed downtime are exactly what the rules on verdicts, votes, gaps, regions and minimum length say. Only down time counts toward an outage's length, and any break ends an admitted outage.
- Every observed minute rests on at least `minimum_failing` different probes, each with a failed check in it, or on both sides of it within the interval. So a gap is never observed downtime, and no failure is carried past a probe's last.
- A silent check changes nothing, and a check speaks only for its own probe and region. The numbers of probes that fail and pass don't depend on the order of the checks, or on repeats. That the printed report doesn't either is only tested.

Maintenance
- A region is excused only inside a window that was announced for it early enough. Both the notice's own date and the last sync before we saw it have to be that early.
- While any allowance lasts, such a window is excused if its notice is listed now, or was still listed after that time. That covers the time which every later version kept, apart from stale copies, and for which the notice wasn't missing. A stale copy counts as missing for what it leaves out.
- A notice that went missing and came back doesn't excuse the time from the first sync that missed it to the last, unless our clock went back. The same goes for what a stale copy leaves out.
- The versions that are picked as stale copies, and the N for each "same as version N", are exactly those that NOTES.md describes. An edit that adds time or a region is never picked as "within the window before". Printing those lines is only tested.
- If a timely notice comes back with a window that overlaps its last one, whatever it had announced for that missing time uses the allowance.
- A month never has more excused time than its allowance, and an allowance never excuses time that wouldn't be excused without it.
- The allowance runs out exactly when the time that uses it adds up to it, counting each instant once. All excused time in the covered regions uses it. Time that was never announced early enough doesn't.
- The time that's picked for "past the allowance" is the first reported time that would have been excused but for the allowance. Printing that line is only tested.

The rest of what happens when a notice is edited, removed or put back is only tested. That includes when an edit takes effect, which time is called off and so uses no allowance, and that hiding a notice and bringing it back with an overlapping window never excuses more than leaving it up and making the same edit. That last rule assumes that our clock didn't go back.

The dispute
- Disputed time is all of the observed downtime, apart from the minutes of which some part is counted as admitted. It was found down in a covered region that had no excuse.
- The disputed stretches cover that time once and in order, and each has the label that NOTES.md defines.
- The checks that are picked as a stretch's evidence are exactly those that NOTES.md describes, and there's at least one. Summing them up in lines, counting none twice, and the "Outvoted" lines are only tested.
- Time that's set aside as edited out and unconfirmed is neither still posted as an unexcused outage, nor found to be one by the probes.
- There's no such time if the supplier only closed its incidents, changing no start, region or end that it had given, and our clock didn't go back.
- The incidents that are picked as still open are exactly those that NOTES.md describes, in order of id. Printing their lines is only tested.

The money
- Each credit is worked out from its own total. It's that of the largest tier which the unrounded availability is under, is rounded once, to the nearest cent, and is never more than the fee.
- The part that rests on the disputed minutes is the claimed credit less the admitted one, and is never negative.
- The table's Credit row has each of the three credits under its own heading, and the claim states the claimed credit and the part that rests on the dispute. How an amount is spelled, and the rest of the text, are only tested.

The archive and the servers
- A sync records exactly what was listed, and when. It changes no saved version, except to note that the latest one was seen again, or has gone.
- Only a sync writes files, and the history that it saves keeps all that it loaded. That the new versions reach the file, and that it reads back the same, are only tested.
- A sync takes its date before it asks for the status history.
- A sync asks for at most 10,000 pages of the status history, not counting retries. That it accepts that many is only tested.
- A page is only accepted with status 200, no `Content-Range` and a body that isn't known to be cut off. No report is printed after a list has failed to arrive. Following the cursors, using every entry on each page, and refusing JSON that's wrong or unfinished are only tested.

## What's checked as it runs
- That no covered region was left out of the working, and that no total is longer than the month. If either were false, the command would stop without a report. A region with no checks at all doesn't stop it: the report shows that region as silent for all of the time.

## What's only tested
- Which incidents `sync` counts as edited.
- Reading the contract and both servers' JSON, including halves of surrogate pairs, turning the contract's minutes and hours into lengths, and the calendar.
- That checks are fetched from far enough past the month's edges to measure an outage whole, and when a report stops being provisional.
- Printing. On generated months, the table, the silent time, the time with too few failures, the claim, the stretches, their counts of checks and their outvoted probes are compared with a slow model. That has three probes in each region, each of the terms for them, an allowance, half minutes, open, edited and deleted incidents, and notices that are edited, or go and come back. What a notice excuses, and how much allowance it uses, are also compared with the model on ten syncs that may find stale copies. Each notice's verdict is tested on generated versions. The heading, the rest of the status history and the wording of errors are tested on examples.
- That the archive's file survives crashes, disk faults and syncs that overlap, and that a failing server gives an error and never a partial report. These run in simulation. A server that leaves something out and still answers as if its list were whole can't be caught.
- A month of 2.7 million checks and 5,000 edited incidents or 5,000 maintenance windows, from 10 probes or 3,600, which takes a few seconds. With half of those checks failing it needs about 500 MB, since failures are kept as evidence.
