# Notes

## Open questions
SPEC.md is a brief, so these were decided here. Each should be checked against the real contract and servers.

- **What do the two servers send?** The spec names no API, so README.md defines a small JSON one for each. A real status page or monitoring system needs an adapter.
- **What is claimed?** The admitted downtime plus the disputed minutes. So an admitted outage still counts while the probes were silent, or even found the service up.
- **Is an incident that disappears from the history still admitted?** Yes, as it last stood, and the report says that it's gone. A deletion can't be told from an old entry dropping off the list.
- **Does a short overrun of maintenance count?** Yes. An outage's length is measured before its excused part is taken out, or the window would excuse time outside itself.
- **What if probes disagree?** One passed check in a minute means that the region wasn't down in that minute.
- **Which month?** The calendar month in UTC. Excused maintenance counts as time up, and doesn't shorten the month.

## Rules that must always hold
1. No minute is counted twice, however incidents, regions and probes overlap.
2. Maintenance is excused only within its announced window, and only when notice came early enough.
3. A silent probe is evidence of nothing: it shows neither that the service was down nor that it was up.
4. Credit thresholds are tested before any rounding, and a credit is never more than the fee.
5. A version of an incident that we've saved is never lost or rewritten, whatever the supplier does later.
6. We only dispute minutes in which our probes failed, and which aren't already counted as admitted.
7. No figure is ever printed from a history or probe results that arrived only in part.
