# Reviews

## 2027-01-09, of be2a4df
I found one bug. Everything below was seen in the built program, against servers on this machine. To date a sync in the past, I ran it and then rewrote its time in a scratch archive.

Unless a case says otherwise, the report is for 2026-11, and times are UTC. The fee is USD 12,000.00, for eu and us, with `any_region`, a minimum of 5 minutes, 72 hours' notice and an allowance of 60 minutes. Credits are 10% below 99.9, 25% below 99 and 100% below 95. Notices are for eu, and dated 20 October. Probe oslo fails in eu in each minute from 02:00 to 03:00 on 10 November. The last sync is on 2 December, and lists what the one before it did.

### Bug: a hidden notice saves its allowance, if it comes back with a later start
**Input**

| Sync | The history lists |
|-|-|
| 1 November 00:00 | M1, from 4 November 00:00 to 30 November 00:00 |
| 2 November 00:00 | nothing |
| 10 November 01:55 | nothing |
| 10 November 02:00 | M1 again, but starting on 10 November at 02:00 |

**The right answer** is USD 1,200.00 for 60 min. NOTES.md says: "A notice that came back wasn't called off, so it uses as much as if it had been left up." Left up, and edited in the same way at the same sync, M1 uses the whole allowance on 4 November, and the program does claim USD 1,200.00. So it does if M1 is hidden and comes back unchanged.

**The program** prints `No credit is due for 0 min of downtime`, and `Maintenance is past the allowance from 2026-11-10T03:00:00Z.` The six days for which M1 was missing use none of the allowance. The only version that's listed during the outage is shown as "too late".

So a supplier can announce the whole month once, take the notice down, and put it back when an outage begins. That's the harm which the first open question in NOTES.md means to prevent, and frequent syncs don't stop it. It also works if the syncs at 02:00 and 02:05 are the last to miss M1 and the first to find it. And it can be repeated: with an allowance of 120, the same notice excused a second outage of an hour on 20 November.

### For the owner to decide
Each of these follows a written rule or a stated gap, and could cost a user money or evidence.

1. **Should calling a window off at the last moment give its allowance back?** M1 is announced for 2 to 30 November, and stays listed. If its start is moved later each time that it's about to open, none of the allowance is used until the supplier wants it. The outage on 10 November is then excused. The ticket says that time which is called off uses none, so this is left even when the bug is mended.
2. **Should an edit that may have come after a window give its allowance back?** M1 covers the outage, and M2 covers us on 5 November from 02:00 to 03:00. Syncs at midnight on 5 and 6 November find M2 whole, and then cut to no length, with its old date. No credit is due. Had M2 been deleted between those syncs, we'd claim USD 1,200.00. An edit is taken to be as early as it could have been, which now favours the supplier. NOTES.md's "A late edit to a notice can't add time or regions to what's excused" no longer holds across notices.
3. **Should the report say when the archive began too late?** If the first sync is on 2 December, and M2 has been deleted by then, its hour uses no allowance, and no credit is due. Likewise, a mistyped `--archive` starts a new archive with no warning, and time that was edited out is then called "never admitted".
4. **Should a corrected date count?** If a timely notice is later redated to an hour before its window, it still excuses it. The history says "same window as before", and doesn't show the new date.
5. **Should one bad character stop everything?** A title with half of a surrogate pair (`"\ud83d"`, as when an emoji is cut in two) fails every sync while it's listed, so no edit to any incident is saved. In a check's `detail`, it fails the report. The error names the field as `"*"`, and not the entry.
6. **Is an end in the year 9999 an open incident?** It's counted up to the last sync, here for the whole fee, with no "Still open" line.
7. **A wrong clock changes the credit, as NOTES.md says.** Its second open question is real: that case gives no credit, where leaving the notice up gives USD 1,200.00. A clock that's nine days slow let a backdated notice through. One that's ten days fast made a deleted, open incident claim the whole fee.
8. **The edges of minutes can cost a tier, as NOTES.md says.** 44 observed minutes earn USD 1,200.00, but nothing once the supplier admits 02:00:59 to 02:05:59. With the default terms, a probe that fails every other minute for an hour shows no downtime.

### What else was tried, and held
- 600 random cases at both edges of the month, against a model written for this review. They mixed the probes' terms, both region rules, allowances, incidents, notices at and a second past the deadline, and shuffled pages that overlap. The admitted, disputed and claimed minutes, and the "past the allowance" line, all agreed.
- Contracts with terms at and past their limits, repeated keys and a byte-order mark, and one read from a pipe. Months from the year 0 to 9999. Times with offsets and nanoseconds. Control characters in ids, titles and probes' names.
- Bodies that are cut short, chunked, compressed or doubled, 429 and 500, slow pages, odd cursors, and URLs with a path or a query. The token went only to the probe server.
- An archive cut at every byte, reached through links, inside another, and replaced during a sync. Twenty syncs at once kept all twenty versions. A full output gives exit code 3.
- 200,000 incidents sync in 6 s, and a report on them takes 21 s, or 55 s in 50 regions. One notice that's moved 8,640 times, each to a window that then passes, takes 71 s in 10 regions. I don't think that a real supplier has either.
