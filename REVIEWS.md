# Reviews

## 2027-01-09, of be2a4df
I found one bug. Everything below was seen in the built program, against servers on this machine. To date a sync in the past, I ran it and then rewrote its time in a scratch archive.

Unless a case says otherwise, the report is for 2026-11, and times are UTC. The fee is USD 12,000.00, for eu and us, with `any_region`, a minimum of 5 minutes, 72 hours' notice and an allowance of 60 minutes. Credits are 10% below 99.9, 25% below 99 and 100% below 95. Notices are for eu, and dated 20 October. Probe oslo fails in eu in each minute from 02:00 to 03:00 on 10 November. The last sync is on 2 December, and lists what the one before it did.

### Bug: a hidden notice saves its allowance, if it comes back with a later start
**Input**

| Sync | The history lists |
|-|-|
| 1 November 00:00 | M1, from 4 November 00:00 to 30 November 00:00 |
| 2 November 00:00 | nothing |
| 10 November 01:55 | nothing |
| 10 November 02:00 | M1 again, but starting on 10 November at 02:00 |

**The right answer** is USD 1,200.00 for 60 min. NOTES.md says: "A notice that came back wasn't called off, so it uses as much as if it had been left up." Left up, and edited in the same way at the same sync, M1 uses the whole allowance on 4 November, and the program does claim USD 1,200.00. So it does if M1 is hidden and comes back unchanged.

**The program** prints `No credit is due for 0 min of downtime`, and `Maintenance is past the allowance from 2026-11-10T03:00:00Z.` The six days for which M1 was missing use none of the allowance. The only version that's listed during the outage is shown as "too late".

So a supplier can announce the whole month once, take the notice down, and put it back when an outage begins. That's the harm which the first open question in NOTES.md means to prevent, and frequent syncs don't stop it. It also works if the syncs at 02:00 and 02:05 are the last to miss M1 and the first to find it. And it can be repeated: with an allowance of 120, the same notice excused a second outage of an hour on 20 November.

### For the owner to decide
Each of these follows a written rule or a stated gap, and could cost a user money or evidence.

1. **Should calling a window off at the last moment give its allowance back?** M1 is announced for 2 to 30 November, and stays listed. If its start is moved later each time that it's about to open, none of the allowance is used until the supplier wants it. The outage on 10 November is then excused. The ticket says that time which is called off uses none, so this is left even when the bug is mended.
2. **Should an edit that may have come after a window give its allowance back?** M1 covers the outage, and M2 covers us on 5 November from 02:00 to 03:00. Syncs at midnight on 5 and 6 November find M2 whole, and then cut to no length, with its old date. No credit is due. Had M2 been deleted between those syncs, we'd claim USD 1,200.00. An edit is taken to be as early as it could have been, which now favours the supplier. NOTES.md's "A late edit to a notice can't add time or regions to what's excused" no longer holds across notices.
3. **Should the report say when the archive began too late?** If the first sync is on 2 December, and M2 has been deleted by then, its hour uses no allowance, and no credit is due. Likewise, a mistyped `--archive` starts a new archive with no warning, and time that was edited out is then called "never admitted".
4. **Should a corrected date count?** If a timely notice is later redated to an hour before its window, it still excuses it. The history says "same window as before", and doesn't show the new date.
5. **Should one bad character stop everything?** A title with half of a surrogate pair (`"\ud83d"`, as when an emoji is cut in two) fails every sync while it's listed, so no edit to any incident is saved. In a check's `detail`, it fails the report. The error names the field as `"*"`, and not the entry.
6. **Is an end in the year 9999 an open incident?** It's counted up to the last sync, here for the whole fee, with no "Still open" line.
7. **A wrong clock changes the credit, as NOTES.md says.** Its second open question is real: that case gives no credit, where leaving the notice up gives USD 1,200.00. A clock that's nine days slow let a backdated notice through. One that's ten days fast made a deleted, open incident claim the whole fee.
8. **The edges of minutes can cost a tier, as NOTES.md says.** 44 observed minutes earn USD 1,200.00, but nothing once the supplier admits 02:00:59 to 02:05:59. With the default terms, a probe that fails every other minute for an hour shows no downtime.

### What else was tried, and held
- 600 random cases at both edges of the month, against a model written for this review. They mixed the probes' terms, both region rules, allowances, incidents, notices at and a second past the deadline, and shuffled pages that overlap. The admitted, disputed and claimed minutes, and the "past the allowance" line, all agreed.
- Contracts with terms at and past their limits, repeated keys and a byte-order mark, and one read from a pipe. Months from the year 0 to 9999. Times with offsets and nanoseconds. Control characters in ids, titles and probes' names.
- Bodies that are cut short, chunked, compressed or doubled, 429 and 500, slow pages, odd cursors, and URLs with a path or a query. The token went only to the probe server.
- An archive cut at every byte, reached through links, inside another, and replaced during a sync. Twenty syncs at once kept all twenty versions. A full output gives exit code 3.
- 200,000 incidents sync in 6 s, and a report on them takes 21 s, or 55 s in 50 regions. One notice that's moved 8,640 times, each to a window that then passes, takes 71 s in 10 regions. I don't think that a real supplier has either.

## 2027-01-09, a second review, of ecf9c39
I found one small bug, which changes no credit. The code is as it was at the first review, so that review's bug is still open. I tried what it didn't: long runs of syncs, a status page that's wrong for one sync, the wording of the status history, and syncs that are killed.

Syncs were dated as above, and the contract is the same, but with no allowance. Unless a case says otherwise, notice M is for eu on 10 November from 02:00 to 04:00, and is dated 20 October. Probe oslo fails in eu in each of those minutes. The last sync is on 2 December.

### Bug: `sync` calls incidents edited when they were only missing for a while
**Input.** The history lists I1 and I2. The next sync finds it empty, and the one after finds both again, byte for byte the same.

**The right answer** is `The archive has 2 incidents (0 edited) and 0 maintenance notices.` Nobody changed either of them, and the sync that found them gone did say "0 edited".

**The program** says `2 incidents (2 edited)`, then and on later syncs. That count is all that a sync tells a team about edits, and one empty page makes it blame the supplier for every incident that was listed. The report is right: it shows both versions, and calls no time edited out.

### For the owner to decide
Each of these follows a written rule or a stated gap. The first three have us tell the supplier something that it can show to be false.

1. **Should a version that we've already saved be called "not yet published"?** M at first ends at 03:00. On 25 October it's extended to 04:00, and redated, in good time. On 9 November, one sync at 00:05 gets the old copy, as from a stale cache, and the next gets the new one again. We claim USD 1,200.00 for 60 min. Version 4 is `dated 2026-10-25T00:00:00Z, but not yet published at 2026-11-09T00:05:00Z: too late`, though the same report shows it as version 2, first seen on 25 October. Had that one page been empty, no credit would be due.
2. **Should finishing early be called backdating?** M is saved on 1 November. The work ends at 03:00, as do the failures, and a sync at 03:05 finds M's end changed to match. The hour is rightly excused, but version 2 is `dated 2026-10-20T00:00:00Z, but not yet published at 2026-11-10T03:00:00Z: too late`. It adds nothing to the timely window, and this is an everyday edit.
3. **Should one empty or old page be enough to make a notice late?** If an archive's first sync, on 2 December, gets an empty page, and one five minutes later finds M, we claim USD 1,200.00 and call M backdated. A page whose `Age` header says that it's two hours old is taken as current too. That made a notice late which was dated 73 hours ahead, for the same amount. The request doesn't ask for a fresh copy.
4. **Should the report warn of a gap in the syncs?** A sync on 6 November lists nothing. The page then fails until 05:00 on 10 November, when M first appears, after the outage. M is "in time", and no credit is due, where one good sync at midnight gives USD 1,200.00. The archive keeps no record of a sync that failed, and the supplier controls whether they do.
5. **Should "backward, so ignored" say what the version undoes?** A late edit mistypes M's end as 9 November. The history calls that version ignored, but it calls off the timely window, and we claim USD 1,200.00. With no checks, the same edit to an incident of 120 min takes a claim for it down to nothing.
6. **Should a region that's spelled differently get a warning?** With no checks, an incident of 120 min in `EU`, or with `"regions": []`, admits nothing. It's in the status history, but the claim says only that no credit is due.
7. **Should reordered regions make a new version?** If a server lists 100 incidents' regions in a random order, as from a set, a day of syncs every five minutes makes an archive of 13 MB and a report of 83,000 lines. Scaled to a month, that's 380 MB and 2.5 million lines, though the report still takes only 5 s.

### What else was tried, and held
- 1,500 random histories of 3 to 10 syncs, against a model written for this review. Incidents and notices were moved, redated, left open, hidden and put back, under both region rules and several allowances. The admitted total, each disputed minute and its label, the edited-out total and the "past the allowance" line all agreed. The model shares the first review's bug, so it says nothing on that. Retitling every entry at every sync changed none of those figures.
- 90 syncs sent SIGKILL, SIGTERM or SIGINT at random moments, and a save that hit a limit on file size. The archive stayed whole, and no stray file was left after the next sync. A `history.json` that's foreign, doubled or has a wrong key is refused and left alone.
- About 3,000 ids, titles and regions made of quotes, braces, NUL and odd Unicode read back the same. Times that an offset pushes outside the years 0 to 9999 did too. Pages with missing, null or mistyped fields are refused.
- https with trusted, untrusted and misnamed certificates, damaged gzip, 103, 300 and 304, a `Retry-After` of a day, and a body that drips, which fails after two minutes.
- 40 spellings of the archive's path. Only `acme/.`, and `x/../y` where there's no `x`, were refused. The largest fees and notice periods that are accepted.
- 21,000 disputed stretches, 259,000 probes that each check once, and 500 regions. None took over 5 s.
