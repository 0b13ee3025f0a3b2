# What the Vendor Owes

This command works out the service credit that a supplier owes you for a month of downtime, including the outages that it never admitted.

It keeps every version that it sees of the supplier's status history, and sets that beside the results of your own probes. Downtime is *admitted* if the supplier's incidents show it, *observed* if your probes show it, and *disputed* if it's observed but not admitted. The report gives the credit that each side's account would earn. It then claims for the admitted and the disputed time together, with evidence for each disputed *stretch*, which is an unbroken run of that time.

## Try it
The demo needs Python 3, and plays both the supplier and the probe server for November 2026. It saves the status history, has the supplier shorten an incident, and then asks for the report.

    stet build
    python3 demo/demo.py tmp/main

The report opens with a table of downtime and credits, and ends with every version of the month's incidents and maintenance notices. Between them is the claim:

    CLAIM
    We claim USD 1,200.00 for 72 min of downtime: 25 min admitted and 47 min disputed.
    USD 1,200.00 of that rests on the disputed minutes.
    Not claimed: 10 min edited out of incidents, which the probes don't confirm.

    Disputed: 2026-11-03T09:20:00Z to 2026-11-03T09:40:00Z, 20 min, admitted, and later edited out
      Probe oslo in eu-west: 20 failed checks from 2026-11-03T09:20:00Z to 2026-11-03T09:39:00Z, starting with "HTTP 503"
      See INC-101 below.

    Disputed: 2026-11-14T03:00:00Z to 2026-11-14T03:12:00Z, 12 min, never admitted
      Probe oslo in us-east: 12 failed checks from 2026-11-14T03:00:00Z to 2026-11-14T03:11:00Z, starting with "HTTP 503"
      See MNT-7 below.

    Disputed: 2026-11-20T22:05:00Z to 2026-11-20T22:20:00Z, 15 min, never admitted
      Probe oslo in eu-west: 15 failed checks from 2026-11-20T22:05:00Z to 2026-11-20T22:19:00Z, starting with "HTTP 503"
      See MNT-8 below.

## Run it for your own supplier
Write your contract's terms in a file, as described below, and put your servers' addresses in place of these.

    export STATUS_URL=https://status.example PROBES_URL=https://probes.example
    tmp/main sync --archive acme
    tmp/main report 2026-11 --contract contract.json --archive acme

- **Run `sync` often,** such as every few minutes. It saves what's new in the status history, and an edit or a backdated notice can only be caught if an earlier sync saw what was there before. Give each supplier its own archive folder.
- **Keep this machine's clock right.** Syncs are dated by it, so a wrong clock can let a backdated notice pass as timely, or have a timely one called late.
- `report` syncs too. If the status page is down, `--no-sync` reports up to the last sync.
- If `PROBES_TOKEN` is set, it's sent to the probe server as a bearer token. That server then has to use https, or be on this machine.
- The exit code is 1 if a server fails, 2 for a wrong argument, setting or contract, and 3 if the archive or the output fails.

NOTES.md has the finer rules, such as what happens when a notice is edited, or an outage crosses the month's edge.

## The contract
[demo/contract.json](demo/contract.json) is an example to copy. Every term is required, apart from `maintenance_allowance_minutes` and `probes`.

| Term | Meaning |
|-|-|
| `supplier` | The name that the status history gives |
| `currency`, `monthly_fee` | The fee, with up to two decimal places |
| `regions` | The regions that are covered |
| `down_when` | `any_region`, or `every_region` if all have to be down at once |
| `minimum_outage_minutes` | A shorter outage doesn't count |
| `maintenance_notice_hours` | How long before its window opens maintenance has to be announced |
| `maintenance_allowance_minutes` | How much maintenance may be excused in a calendar month, in all of the regions together. A whole number from 0 to 44,640. Without it, there's no limit |
| `credits` | Availability under `below` percent earns `percent` of the fee. The largest that applies wins |
| `probes` | How the probes' checks are read, as in `{"interval_minutes": 5, "vote": "majority"}` |

Timely maintenance uses the allowance in order of time, whether or not anything was down, and time that's in several windows or regions at once uses it once. Once the allowance is used up, nothing more in the month is excused in any region, and the claim says when maintenance first went past it.

Each term in `probes` is optional, and its numbers are whole.

| Term | Default | Meaning |
|-|-|-|
| `interval_minutes` | 1 | If a probe's successive results agree, and their minutes are at most this far apart, they also hold in between. Up to 60 |
| `vote` | `unanimous` | A region is down only if no probe passes, or with `majority`, if more fail than pass |
| `minimum_failing` | 1 | How many different probes have to fail for a region to be down |
| `gap_minutes` | 0 | This many minutes in a row that are neither down nor up don't end an observed outage. They never count as part of it. Up to 60 |

The report also shows the time in which probes failed but were too few to count, and the probes that were outvoted in each disputed stretch.

## The servers
Both send JSON pages of up to 16 MiB, with times in RFC 3339. `cursor` is empty for the first page, and then it's the last page's `next`, until that's null, empty or missing. Each page has to come with status 200 and no `Content-Range`. Anything else, even another 2xx, is a failure of that server. Redirects aren't followed, so if one comes, correct `STATUS_URL` or `PROBES_URL`. Half of a surrogate pair, as when an emoji is cut in two, is read as U+FFFD in any text from either server. Other bad JSON is refused, and so is a contract with such a half.

`GET $STATUS_URL/history?cursor=` lists the whole history as it stands, in up to 10,000 pages. If the 10,000th names another, the sync fails and saves nothing. An open incident has no `end`, and the claim names it as still open. The region `*` means all of them.

    {"supplier": "Acme Cloud", "next": null,
     "incidents": [{"id": "INC-101", "title": "API errors", "regions": ["eu-west"],
                    "start": "2026-11-03T09:00:00Z", "end": "2026-11-03T09:20:00Z"}],
     "maintenance": [{"id": "MNT-7", "title": "Database upgrade", "regions": ["us-east"],
                      "start": "2026-11-14T02:00:00Z", "end": "2026-11-14T03:00:00Z",
                      "announced_at": "2026-11-02T12:00:00Z"}]}

`GET $PROBES_URL/checks?from=&to=&cursor=` lists checks in any order, in any number of pages. `outcome` is `up`, `down` or `silent`, and `detail` is optional. A probe is known by its name and region. **Run each probe at least once in every `interval_minutes`,** which is every minute by default. Unless the contract allows for it, one silent minute ends an observed outage, so a probe that misses every fifth minute shows none that reaches a five-minute minimum.

    {"next": null,
     "checks": [{"at": "2026-11-03T09:20:00Z", "region": "eu-west", "probe": "oslo",
                 "outcome": "down", "detail": "HTTP 503"}]}

A real status page or monitoring system needs an adapter to these formats.

## Limits
- Maintenance that's called off uses no allowance, even if that happens at the last moment.
- An edit or a backdated notice in a long gap between syncs can favour the supplier.
- A stale page is believed, unless it changes a notice back to exactly what an older version said, and the notice's next change exactly undoes that. Only then is it a *stale copy*, and the syncs that found it count as having missed whatever it leaves out.
- If a notice flips between two wordings more than once, we can't know which was real, so both windows may use the allowance.
- A server that leaves something out, and still answers as if its list were whole, can't be caught.
- A month of 2.7 million checks takes a few seconds. Failed checks are kept as evidence, so it needs about 500 MB of memory when they come from 10 probes and half of them fail, and over 1.1 GB when they come from 3,600 probes and two thirds fail.

## What's proved
`stet prove` shows that these hold for any contract, history and checks, once those have been read and the month's edges are known.

**Downtime.** No instant is counted twice, however outages overlap. Admitted and observed downtime are exactly what the rules on probes, regions, minimum length and excused time say. Every observed minute rests on at least `minimum_failing` different probes, each of which failed in it, or on both sides of it within the interval. A check speaks only for its own probe and region. Silent checks, repeated checks and the order of checks change no vote.

**Maintenance.** A region is excused only inside a window that was announced for it early enough, both by the notice's own date and by our syncs. While the allowance lasts, such a window is excused if its notice is listed now, or was still listed afterward, for the time that every later version kept and the notice wasn't missing. A notice never excuses the time for which it was missing before it came back, unless our clock went back. If it comes back with an overlapping window, whatever it had announced in time for that absence still uses the allowance. Stale copies are found exactly as NOTES.md defines them, and count as missing for what they leave out.

**The allowance.** It runs out exactly when the time that uses it adds up to it. All excused time uses it, and time that was never announced early enough doesn't. No month has more excused time than its allowance, and an allowance never excuses anything that wouldn't be excused without it. The first time that's past the allowance is found exactly.

**The dispute.** Disputed time is all of the observed downtime, apart from the minutes that are partly or wholly counted as admitted. The stretches cover it once and in order. Each has the label and the failed checks that NOTES.md describes, and at least one such check. Time that's called edited out and unconfirmed is neither still posted as an unexcused outage nor found to be one by the probes. There's no such time if the supplier only closed its incidents and our clock didn't go back. The incidents that count as still open are exactly those that NOTES.md describes, and an edit that adds time or a region never counts as "within the window before".

**The money.** Each credit is that of the largest tier which its own unrounded availability is under. It's rounded once, to the nearest cent, and is never more than the fee. The claimed time is the admitted plus the disputed, and the credit that rests on the dispute is the claimed credit less the admitted one, which is never negative. The table has each credit under its own heading, and the claim states the claimed credit and the part that rests on the dispute.

**The archive and the servers.** Only a sync writes files. It takes its date before it asks for the status history, asks for at most 10,000 pages, not counting retries, and records exactly what was listed. It loses no saved version, and only changes one to note that it was seen again or has gone. A page is accepted only with status 200, no `Content-Range` and a body that isn't known to be cut off. No report is printed after a list has failed to arrive.

Two more things are checked on every run: that no covered region was left out of the working, and that no total is longer than the month. If either were false, the command would stop without a report. A region with no checks doesn't stop it, and is shown as silent for all of the time.

## What's only tested
`stet test --scripts` checks the rest, on examples and on generated input.

- **Reading the input is tested.** That covers the contract and its lengths of time, the calendar, both servers' JSON, following their cursors up to the limit, and using every entry. It also covers fetching checks from far enough past the month's edges, and when a report stops being provisional.
- **The other rules on changing notices are tested,** partly against a slow model. They include when an edit takes effect, and which time is called off. So is the rule that, while our clock is right, hiding a notice and bringing it back with an overlapping window never excuses more than leaving it up and making the same edit.
- **The printed text is tested.** On generated months, the report's figures, stretches, counts of checks and outvoted probes are compared with the slow model, and must not change when checks are repeated or reordered. The tests also cover how amounts are spelled, the heading, the status history and its verdicts on notices, the count of edited incidents and the error messages.
- **Saving the archive is tested.** It has to read back the same, and in simulation it has to survive crashes, disk faults and syncs that overlap. A failing server has to give an error, and never a partial report.
- **Size is tested** by running the built program on four months of 2.7 million checks. They have 5,000 edited incidents, 3,600 probes, 5,000 maintenance windows, and a stale copy at every other sync.
