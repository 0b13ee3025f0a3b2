# Notes

There are no open questions. SPEC.md and README.md give the main rules, and this page has the rest.

## Rules that must always hold
1. No minute is counted twice, however incidents, regions and probes overlap.
2. Maintenance is excused only within its announced window, and only when notice came early enough. While our clock is right, hiding a notice and bringing it back with an overlapping window never excuses more than leaving it up and making the same edit.
3. A silent probe is evidence of nothing: it shows neither that the service was down nor that it was up.
4. Credit thresholds are tested before any rounding, and a credit is never more than the fee.
5. A version of an incident or a notice that we've saved is never lost or rewritten, whatever the supplier does later. A later sync can only lengthen the time for which the latest version was listed, or find it gone.
6. We only dispute observed minutes that aren't already counted as admitted. Every observed minute rests on enough different probes, each of which failed in it, or on both sides of it within the agreed interval. A probe has one vote, however often it checks.
7. No figure is ever printed from a history or probe results that arrived only in part.
8. A gap never counts as observed downtime, nor toward the minimum, and no failure is carried past a probe's last failing minute.
9. Repeating a check, reordering the checks or adding a silent one changes no figure.
10. A month never has more excused time than its allowance.
11. An allowance never excuses time that wouldn't be excused without it.

## Other rules

### The contract and the month
- Names of regions and suppliers are compared exactly. An archive refuses a status history or a contract with another supplier's name.
- An optional term can't be `null`, and a whole number can't be written with a fraction, even as `60.0`. The report's heading gives the allowance if the contract has one, even of 0, and all of the probes' terms if it has `probes`, even as `{}`.
- An outage of exactly the minimum length counts, and notice of exactly the agreed length is in time. Availability exactly at a threshold earns nothing.
- The month is the calendar month in UTC. Excused maintenance counts as time up, and doesn't shorten the month. Availability is printed rounded down, to four places, and half a cent of credit is rounded up.
- A report is provisional until `minimum_outage_minutes` × (`gap_minutes` + 1) + `interval_minutes` − 1 minutes after the month ends. It goes up to the last whole minute before the sync, and the rest of the month counts as up. Checks from then on are ignored, so a later report may find more downtime in its last minutes, or less.

### Syncs
- A sync is dated when it began to read, however long it takes.
- Any change to an entry is a new version, even a new order of its regions. `sync` counts an incident as edited if any two of its versions differ in title, regions, start or end, so closing it counts, as does an edit that was later undone. Going missing doesn't.
- A sync saves nothing if the history lists one id twice with different contents. Halves of surrogate pairs become U+FFFD first, so two ids that differ only in those are one id.
- If our clock goes back, a version stays last seen at the later time, and can't have gone or been edited before that. So an open incident that a fast clock saw, and that's then deleted, admits up to that clock's time, and a window that such a clock saw as past can't be called off.

### Outages
- Admitted and observed outages each have to reach the minimum by themselves. With `any_region`, so does each region's. With `every_region`, their overlap has to, and maintenance in any one of them excuses it.
- An outage is measured whole, before its excused part is taken out or it's cut at the month's edge. So a short overrun of maintenance counts, and each month is charged its own part.
- Every incident is downtime, with no grades of severity. Incidents that touch or overlap are one outage, and any break ends it. A maintenance window is never downtime, even an unexcused one, unless an incident or the probes show an outage in it.
- An incident that disappears from the history is still admitted as it last stood, and the report says that it's gone. It admits nothing after we last saw it listed. One that ends before it starts is saved and shown, and admits nothing.
- In a minute, a probe passes if any of its checks passed, and otherwise fails if any failed. That's its verdict. It has none in any other minute, unless that lies between two successive verdicts that agree, and start at most `interval_minutes` apart.
- In a minute when the probes' vote doesn't find a region down, it's up if some probe passes, and otherwise unknown. With `every_region`, the service is down if all regions are, up if any is, and otherwise unknown. An up minute ends an observed outage, and so does a run of more than `gap_minutes` unknown ones.

### Notices
- A notice's own date is believed, unless the sync before the one that found that version came later. So the first sync believes every date. If our clock went back between the two syncs, the earlier of their times is used, so a clock that's far behind can let a backdated notice through.
- A notice never counts from before its own date, even if we saw it sooner. One that we saved 75 hours ahead, but that says 67, is too late for 72.
- A late edit can't add time or regions to what a notice excuses. Moving, shortening or removing a notice calls off only time that may still have been to come, and never time that had passed when a sync last found it excused.
- A version is a *stale copy* if it changes back to exactly what an older version said, in every field that we save, and its next change exactly undoes that. Going missing isn't a change. Until it's undone it's believed, so a later report may claim less. The version that undoes a stale copy can be one too, and is never a new announcement.
- A sync *misses* a notice if it doesn't list it. One that finds a stale copy misses just the time and regions that the copy leaves out, and for the rest the copy is like any other edit.
- A notice that never comes back after a miss is called off. One that comes back under its id excuses again what it did before, so far as it still announces that, and needs timely notice for whatever it adds. But it never excuses the time from the first of the syncs in a row that missed it to the last. The one exception needs a clock that went back: time that an earlier sync had found excused and past stays excused.

### The allowance
- The covered regions share one allowance, which is used up to the exact instant. Each month is charged its own part of a window. Time that was announced too late uses none.
- Time for which a notice was missed uses the allowance, though it isn't excused, if a stale copy left it out, or if the notice comes back with a window that shares any time with its last one, in whichever regions. That notice is charged as if it had been left up, and edited at the sync that found it again. If the two windows share no time, or only touch, the old one stays called off.

### The claim
- We claim the admitted downtime plus the disputed minutes. So an admitted outage counts while the probes were silent, or even found the service up.
- Incidents and maintenance windows keep their exact times, while probes count whole minutes. A minute that's partly counted as admitted isn't disputed, so less may be claimed than was observed, even if that costs a tier. The report says how much.
- The rest of a partly excused minute is claimed. If a window closes at 01:00:30, a check that failed at 01:00:10 puts the next 30 seconds in dispute.
- Time that was edited out of an incident is claimed only where the probes confirm it. The claim's total of such time that they don't confirm leaves out what's still posted or was found down, even in an outage too short to count. With `every_region`, moving an incident from one region to the other edits an outage out.
- Closing an incident doesn't edit time out. For that total, and nothing else, an open version stops at the first end that a later version gives, if that's sooner than its last sighting, and even if it's before the start.
- If some reported time would have been excused but for the allowance, the claim says when the first of it begins, whether or not anything was down. That may be later than when the allowance ran out. The line comes after any "Not claimed" lines.
- The claim's opening ends with a line "Still open: ID" for each incident whose latest version has no `end` and admits some of the reported time in a covered region, even if that's excused or too short, or the incident is no longer listed. Unknown fields, such as `resolved_at`, are ignored. The lines are in order of id, byte by byte, so INC-10 comes before INC-9.
- "Time with no probe result" is the time in which no probe has a verdict. If a covered region had a failing probe in a reported minute and wasn't down, the next paragraph gives every covered region's total of such minutes, excused or not.

### Disputed stretches
- A disputed minute is labeled "admitted, but as too short to count" if the latest versions admit an unexcused part of it, "later edited out" if only earlier ones do, and otherwise "never admitted". With `every_region`, each region has to have been admitted, though not in the same version.
- A stretch cites the failed checks behind each failing verdict in it, in regions that were then down and unexcused. That includes a region whose own outage was too short to count. For a verdict that holds between two minutes, those are the checks in both, even outside the stretch. No check is counted twice in a stretch. If a probe's first cited checks have the same time, its line quotes the `detail` of the one that arrived first.
- After a stretch's "Probe" lines, an "Outvoted" line gives how much of the stretch a probe passed while its region was down and unexcused. They're in the contract's order of regions, and then by name, byte by byte.

### The report's status history
Each version of a notice ends with the first of these that fits it.
1. "same as version N", if it's a stale copy or undoes one. N is the first identical version.
2. Its date and "in time", if it came early enough.
3. "same window as before", if it has the start, end and regions of the version just before it. The order of the regions doesn't matter, nor does naming one twice.
4. "within the window before", if it starts no earlier and ends no later than the version just before it, isn't backward, and adds no region. `*` includes every region, and only `*` includes `*`. A window with no length isn't backward, and the version before may itself have been late.
5. Its date and "too late".
