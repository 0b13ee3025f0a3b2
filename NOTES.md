# Notes

## Open questions
- Can the version that undoes a stale copy be a stale copy too? In A, B, A, B, A, both the second A and the second B fit the definition, so for now both are. That protects a real change back to A from a stale B. But if B was real, and a stale A had come in time, then A's window uses the allowance while B is listed.

## Rules that must always hold
1. No minute is counted twice, however incidents, regions and probes overlap.
2. Maintenance is excused only within its announced window, and only when notice came early enough. While our clock is right, hiding a notice and bringing it back with an overlapping window never excuses more than leaving it up and making the same edit.
3. A silent probe is evidence of nothing: it shows neither that the service was down nor that it was up.
4. Credit thresholds are tested before any rounding, and a credit is never more than the fee.
5. A version of an incident that we've saved is never lost or rewritten, whatever the supplier does later. Nor is a notice's. A later reading can only lengthen the time for which the latest version was listed, or find it gone.
6. We only dispute observed minutes that aren't already counted as admitted. Every observed minute rests on enough different probes, each of which failed in it, or on both sides of it within the agreed interval. A probe has one vote, however often it checks.
7. No figure is ever printed from a history or probe results that arrived only in part.
8. A gap never counts as observed downtime, nor toward the minimum, and no failure is carried past a probe's last failing minute.
9. Repeating a check, reordering the checks or adding a silent one changes no figure.
10. A month never has more excused time than its allowance.
11. An allowance never excuses time that wouldn't be excused without it.

## Other rules
- The month is the calendar month in UTC. Excused maintenance counts as time up, and doesn't shorten the month.
- We claim the admitted downtime plus the disputed minutes. So an admitted outage counts while the probes were silent, or even found the service up.
- A probe is known by its name and region. In a minute it passes if any of its checks passed, and otherwise fails if any failed. If two successive such minutes agree, and start at most `interval_minutes` apart, their verdict also holds between them. Elsewhere the probe has no verdict.
- A region is down in a minute if at least `minimum_failing` probes fail, and none passes (`unanimous`) or more fail than pass (`majority`). Otherwise it's up if some probe passes, and else unknown. With `every_region`, the service is down if all regions are, up if any is, and else unknown.
- An up minute ends an observed outage, and so does a run of more than `gap_minutes` unknown ones. Its length is its down minutes alone.
- `"probes": {}` has every default, and the heading then gives them. `null` is refused, for `probes` or any of its terms.
- An outage of exactly the minimum length counts, and notice of exactly the agreed length is in time. Availability exactly at a threshold earns nothing.
- With `any_region`, each region's outage has to reach the minimum by itself. With `every_region`, their overlap has to, and maintenance in any one of them excuses it.
- Admitted and observed outages each have to reach the minimum by themselves. Incidents that touch or overlap are one outage, and any break ends it.
- An outage's length is measured before its excused part is taken out, so a short overrun of maintenance counts.
- An outage that crosses the month's edge is measured whole, and each month is charged its own part.
- Every incident is downtime, with no grades of severity. A maintenance window never is, even an unexcused one, unless an incident or the probes show an outage in it.
- Incidents and maintenance windows keep their exact times, while probes count whole minutes. A minute that's partly counted as admitted isn't disputed, so less may be claimed than was observed, even if that costs a tier. The report says how much.
- The rest of a partly excused minute is claimed. If a window closes at 01:00:30, a check that failed at 01:00:10 puts the next 30 seconds in dispute.
- An incident with no `end` is open, and unknown fields such as `resolved_at` are ignored. The claim's opening ends with a line "Still open: ID" for each incident whose latest version is open and admits some of the reported time in a covered region, even if that's excused or too short, or the incident is no longer listed. They're in order of id, byte by byte, so INC-10 comes before INC-9.
- An incident that disappears from the history is still admitted as it last stood, and the report says that it's gone.
- An incident admits nothing after we last saw it listed. One that ends before it starts is saved and shown, and admits nothing.
- A disputed minute is "admitted, but as too short to count" if the latest versions admit an unexcused part of it, "later edited out" if only earlier ones do, and otherwise "never admitted". With `every_region`, each region has to have been admitted, though not in the same version.
- A stretch cites the failed checks behind each failing verdict in it, in regions that were then down and unexcused. That includes a region whose own outage was too short to count. For a verdict that holds between two minutes, those are the checks in both, even outside the stretch. No check is counted twice in a stretch.
- If a probe's first cited checks have the same time, its line quotes the `detail` of the one that arrived first.
- After a stretch's "Probe" lines, an "Outvoted" line gives how much of the stretch a probe passed while its region was down and unexcused. They're in the contract's order of regions, and then by name, byte by byte.
- "Time with no probe result" is the time in which no probe has a verdict. If a covered region had a failing probe in a reported minute and wasn't down, the next paragraph gives every covered region's total of such minutes, excused or not.
- Time that was edited out of an incident is claimed only where the probes confirm it. The claim's total of such time that they don't confirm leaves out what's still posted or was found down, even in an outage too short to count.
- Closing an incident doesn't edit time out. For the total that's called edited out, and nothing else, an open version stops at the first end that a later version gives, if that's sooner than its last sighting, and even if it's before the start. The labels of disputed minutes still go by its last sighting.
- With `every_region`, moving an incident from one region to the other counts as editing an outage out.
- Any change to an entry is a new version, even putting its regions in a new order.
- `sync` counts an incident as edited if any two of its versions differ in title, regions, start or end. Closing it counts, and so does a new order of its regions, or an edit that was later undone. Going missing doesn't.
- A sync is dated when it began to read, however long it takes.
- If our clock goes back, a version stays last seen at the later time, and can't have gone or been edited before that. So an open incident that a fast clock saw, and that's then deleted, admits up to that clock's time, and a window that such a clock saw as past can't be called off.
- A notice's own date is believed, unless the sync before the one that found that version came later. So the first sync believes every date. If our clock went back between the two syncs, the earlier of their times is used, so a clock that's far behind can let a backdated notice through.
- A notice never counts from before its own date, even if we saw it sooner. One that we saved 75 hours ahead, but that says 67, is too late for 72.
- A late edit to a notice can't add time or regions to what's excused. Moving, shortening or removing it takes away only time that may still have been to come, and never time that had passed when a sync last found it excused.
- A notice that comes back under its id excuses again the time and regions that it did before it went, so far as it still announces them. Whatever it adds needs timely notice, and one that never comes back is called off.
- A notice that came back never excuses the time from the first sync that missed it to the last. The exception needs a clock that went back: time that an earlier sync had found excused and past stays excused.
- A version of a notice is a stale copy if it changes back to exactly what an older version said, in every field that we save, and its next change exactly undoes that. Going missing isn't a change. Until it's undone it's believed, so a later report may claim less.
- For the time and regions that a stale copy leaves out, the syncs that found it count as having missed the notice, along with any real misses just before or after. So that time isn't excused from the first of them to the last, and still uses the allowance. For what it does announce, it's like any other edit. Undoing it is never a new announcement.
- There's one maintenance allowance for all of the covered regions, and each calendar month has its own. Timely maintenance in any of them uses it up in order of time, to the exact instant, whether or not anything was down. Each month is charged its own part of a window.
- Time that's in several windows or regions at once uses the allowance once. Time that was announced too late, or was called off, uses none.
- A notice that comes back with a window that shares any time with its last one, in whichever regions, uses the allowance as if it had been left up, and edited at that sync. So the time for which it was missing uses the allowance, though it's never excused. If the two windows share none, or only touch, the old one stays called off.
- Once the allowance is used up, nothing more in that month is excused, in any region. Downtime then counts, and has evidence, as it would outside a window. The status history still calls such a notice "in time".
- If some reported time would have been excused but for the allowance, the claim's opening says when the first of it begins, whether or not anything was down. That may be later than when the allowance ran out. The line comes after any "Not claimed" lines, and before any "Still open" lines.
- `maintenance_allowance_minutes` can't be `null`, or be written with a fraction, even as `60.0`. The heading gives it, even if it's 0.
- A stale copy, and the version that undoes it, are shown as "same as version N", even if they were in time. N is the first identical version.
- Any other late version of a notice is shown as "same window as before", with no date or verdict, if it has the start, end and regions of the version just before it. The order of the regions doesn't matter, nor does naming one twice.
- Failing that, a late version is shown as "within the window before" if it starts no earlier and ends no later than the version just before it, isn't backward, and adds no region. `*` includes every region, and only `*` includes `*`. A window with no length isn't backward, and the version before may itself have been late.
- A report is provisional until `minimum_outage_minutes` × (`gap_minutes` + 1) + `interval_minutes` − 1 minutes after the month ends. It goes up to the last whole minute before the sync, and the rest of the month counts as up. Checks from then on are ignored, so a later report may find more downtime in its last minutes, or less.
- Availability is printed rounded down, to four places. Half a cent of credit is rounded up.
- Names of regions and suppliers are compared exactly. An archive refuses a status history or a contract with another supplier's name.
- A sync saves nothing if the history lists one id twice with different contents. Halves of surrogate pairs become U+FFFD first, so two ids that differ only in those are one id.
