#!/usr/bin/env python3
# Reports on four very busy months, each of which has 2.7 million checks in ten regions. Each story
# has its own servers, contract and archive.
import json
import pathlib
from datetime import datetime, timedelta

from harness import Answer, page, run

MINUTES = 31 * 24 * 60
MINUTES_PER_PAGE = 240
INCIDENTS_PER_PAGE = 100
REGIONS = [f"region-{n}" for n in range(10)]
USUAL_TERMS = {
    "supplier": "Acme",
    "currency": "EUR",
    "monthly_fee": 1000,
    "regions": REGIONS,
    "down_when": "any_region",
    "minimum_outage_minutes": 1,
    "maintenance_notice_hours": 72,
    "credits": [{"below": 99.9, "percent": 10}, {"below": 50, "percent": 100}],
}


def at(minute, second=0):
    """Counts from the start of October 2026, which is the month that's reported on."""
    return (datetime(2026, 10, 1) + timedelta(minutes=minute, seconds=second)).isoformat() + "Z"


def timely_notice(number, start, end):
    window = {"start": at(start), "end": at(end), "announced_at": at(-9000)}
    return {"id": f"MNT-{number}", "title": "Upgrade", "regions": ["*"], **window}


def status_page(incidents, minutes_each, notices=()):
    """Returns a server that lists this many incidents, one every eight minutes, and the notices."""

    def answer(first):
        after = first + INCIDENTS_PER_PAGE
        listed = [
            {"id": f"INC-{n}", "title": "Errors", "regions": ["*"], "start": at(8 * n), "end": at(8 * n + minutes_each)}
            for n in range(first, min(after, incidents))
        ]
        following = str(after) if after < incidents else None
        return page(supplier="Acme", incidents=listed, maintenance=notices, next=following)

    return answer


def probe_server(check_at):
    """Returns a server with a check every ten seconds in each region. `check_at` gives its probe and outcome."""

    def answer(first):
        checks = []
        after = first + MINUTES_PER_PAGE
        for minute in range(first, after):
            for second in range(0, 60, 10):
                time = at(minute, second)
                probe, outcome = check_at(minute, second)
                checks += [f'{{"at":"{time}","region":"{name}","probe":"{probe}","outcome":"{outcome}"}}' for name in REGIONS]
        following = json.dumps(str(after) if after < MINUTES else None)
        return Answer(f'{{"checks":[{",".join(checks)}],"next":{following}}}'.encode())

    return answer


def down_every_other_minute(minute, _second):
    return "oslo", "up" if minute % 2 else "down"


def output_of(*arguments, **servers):
    result = run(*arguments, **servers)
    assert result.returncode == 0, result.stderr
    return result.stdout


def report_on(archive, terms, *options, **servers):
    contract = pathlib.Path(f"{archive}.json")
    contract.write_text(json.dumps(terms))
    return output_of("report", "2026-10", "--contract", contract, "--archive", archive, *options, **servers)


def edited_incidents():
    """Each of 5,000 incidents is cut from four minutes to two."""
    output_of("sync", "--archive", "edited", history=status_page(5000, minutes_each=4))
    history = status_page(5000, minutes_each=2)
    report = report_on("edited", USUAL_TERMS, history=history, checks=probe_server(down_every_other_minute))

    # Each incident now admits one of the 22,320 minutes that were down, and one that was up.
    assert "We claim EUR 1,000.00 for 27,320 min of downtime: 10,000 min admitted and 17,320 min disputed." in report
    assert report.count("later edited out") == 5000
    assert report.count("never admitted") == 17_320 - 5000
    assert report.count(": 6 failed checks") == 17_320 * len(REGIONS)


def hourly_probes():
    """The checks come from 3,600 probes, and the contract's terms are at their limits."""

    # Each of a region's 360 probes checks once an hour. A third always pass, and the rest always fail.
    def check_at(minute, second):
        return f"probe-{minute % 60}-{second}", "up" if second < 20 else "down"

    probes = {"interval_minutes": 60, "vote": "majority", "minimum_failing": 240, "gap_minutes": 60}
    terms = {**USUAL_TERMS, "minimum_outage_minutes": MINUTES - 2 * 59, "probes": probes}
    report = report_on("hourly", terms, history=status_page(100, minutes_each=2), checks=probe_server(check_at))

    # Not all of them have a verdict in the month's first and last 59 minutes. After the first 59, there
    # are 92 short incidents, each of which is a stretch of its own.
    stretches = 2 * 92 + 1
    assert "We claim EUR 1,000.00 for 44,522 min of downtime: 0 min admitted and 44,522 min disputed." in report
    assert report.count("Disputed:") == stretches
    assert report.count("  Probe ") == 240 * len(REGIONS) * stretches
    assert report.count("  Outvoted: ") == 120 * len(REGIONS) * stretches
    assert report.count(": 118 min\n") == len(REGIONS)


def many_windows():
    """5,000 maintenance windows run through an allowance."""
    notices = [timely_notice(n, 8 * n + 4, 8 * n + 8) for n in range(5000)]
    history = status_page(100, minutes_each=2, notices=notices)
    terms = {**USUAL_TERMS, "maintenance_allowance_minutes": 10_002}
    report = report_on("windows", terms, history=history, checks=probe_server(down_every_other_minute))

    # Each window has two minutes that were down. The allowance lasts for 2,500 of them and a half.
    assert "We claim EUR 100.00 for 17,419 min of downtime: 200 min admitted and 17,219 min disputed." in report
    assert f"Maintenance is past the allowance from {at(8 * 2500 + 6)}." in report
    assert report.count(": 6 failed checks") == 17_219 * len(REGIONS)


def stale_copies():
    """A day's window was extended to the whole month in good time. Then a sync ran every five
    minutes, and every other one found a stale copy."""
    wordings = [timely_notice(0, 0, end) for end in [24 * 60, MINUTES]]
    syncs = [at(minute) for minute in [-8000, -7000, *range(5, MINUTES + 5, 5)]]
    versions = [
        {"content": wordings[n % 2], "absent_at": syncs[n - 1] if n else None, "first_seen": time, "last_seen": time}
        for n, time in enumerate(syncs)
    ]
    saved = {"supplier": "Acme", "read_at": syncs[-1], "incidents": {}, "maintenance": {"MNT-0": versions}}
    pathlib.Path("stale").mkdir()
    pathlib.Path("stale/history.json").write_text(json.dumps(saved))
    terms = {**USUAL_TERMS, "maintenance_allowance_minutes": 10_002}
    report = report_on("stale", terms, "--no-sync", checks=probe_server(down_every_other_minute))

    assert "We claim EUR 100.00 for 17,319 min of downtime" in report
    assert f"Maintenance is past the allowance from {at(10_002)}." in report
    assert report.count("same as version 1\n") == report.count("same as version 2\n") == MINUTES // 10


edited_incidents()
hourly_probes()
many_windows()
stale_copies()
