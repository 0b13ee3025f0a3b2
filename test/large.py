#!/usr/bin/env python3
# Reports on a very busy month: 2.7 million checks, 5,000 edited incidents, and a service that's
# down in every other minute. Then it reads as many checks from 3,600 probes, with the contract's
# terms at their limits. Next, 5,000 maintenance windows run through an allowance. Last, every other
# sync of the month has found a stale copy of a notice.
import http.server
import json
import os
import subprocess
import threading
import urllib.parse
from datetime import datetime, timedelta

MINUTES = 31 * 24 * 60
MINUTES_PER_PAGE = 240
REGIONS = [f"region-{n}" for n in range(10)]
INCIDENTS = 5000
incident_minutes = 4
notices = []


def at(minute, second=0):
    return (datetime(2026, 10, 1) + timedelta(minutes=minute, seconds=second)).isoformat() + "Z"


def history_page(first):
    incidents = [
        {"id": f"INC-{n}", "title": "Errors", "regions": ["*"], "start": at(8 * n), "end": at(8 * n + incident_minutes)}
        for n in range(first, first + 100)
    ]
    following = str(first + 100) if first + 100 < INCIDENTS else None
    return json.dumps({"supplier": "Acme", "incidents": incidents, "maintenance": notices, "next": following})


def alternating(minute, second):
    return "oslo", "up" if minute % 2 else "down"


result = alternating


def checks_page(first):
    checks = []
    after = first + MINUTES_PER_PAGE
    for minute in range(first, after):
        for second in range(0, 60, 10):
            time = at(minute, second)
            probe, outcome = result(minute, second)
            checks += [f'{{"at":"{time}","region":"{name}","probe":"{probe}","outcome":"{outcome}"}}' for name in REGIONS]
    return f'{{"checks":[{",".join(checks)}],"next":{json.dumps(str(after) if after < MINUTES else None)}}}'


class Servers(http.server.BaseHTTPRequestHandler):
    def do_GET(self):
        address = urllib.parse.urlparse(self.path)
        first = int(urllib.parse.parse_qs(address.query).get("cursor", ["0"])[0])
        body = (history_page if address.path == "/history" else checks_page)(first).encode()
        self.send_response(200)
        self.send_header("Content-Length", str(len(body)))
        self.end_headers()
        self.wfile.write(body)

    def log_message(self, *_):
        pass


server = http.server.HTTPServer(("127.0.0.1", int(os.environ["PORT"])), Servers)
threading.Thread(target=server.serve_forever, daemon=True).start()


def run(arguments):
    url = f"http://127.0.0.1:{server.server_port}"
    settings = {"STATUS_URL": url, "PROBES_URL": url}
    command = [os.environ["PROGRAM"], *arguments.split()]
    return subprocess.run(command, env=settings, check=True, stdout=subprocess.PIPE, text=True).stdout


with open("contract.json", "w") as file:
    terms = {
        "supplier": "Acme",
        "currency": "EUR",
        "monthly_fee": 1000,
        "regions": REGIONS,
        "down_when": "any_region",
        "minimum_outage_minutes": 1,
        "maintenance_notice_hours": 72,
        "credits": [{"below": 99.9, "percent": 10}, {"below": 50, "percent": 100}],
    }
    json.dump(terms, file)

run("sync --archive acme")
incident_minutes = 2
report = run("report 2026-10 --contract contract.json --archive acme")

# Each incident now admits one of the 22,320 minutes that were down, and one that was up.
assert "We claim EUR 1,000.00 for 27,320 min of downtime: 10,000 min admitted and 17,320 min disputed." in report
assert report.count("later edited out") == INCIDENTS
assert report.count("never admitted") == 17_320 - INCIDENTS
assert report.count(": 6 failed checks") == 17_320 * len(REGIONS)


# Each of a region's 360 probes checks once an hour. A third always pass, and the rest always fail.
def result(minute, second):
    return f"probe-{minute % 60}-{second}", "up" if second < 20 else "down"


with open("contract.json", "w") as file:
    probes = {"interval_minutes": 60, "vote": "majority", "minimum_failing": 240, "gap_minutes": 60}
    json.dump({**terms, "minimum_outage_minutes": MINUTES - 2 * 59, "probes": probes}, file)

INCIDENTS = 100
report = run("report 2026-10 --contract contract.json --archive hourly")

# Not all of them have a verdict in the month's first and last 59 minutes. After the first 59, there
# are 92 short incidents, each of which is a stretch of its own.
stretches = 2 * 92 + 1
assert "We claim EUR 1,000.00 for 44,522 min of downtime: 0 min admitted and 44,522 min disputed." in report
assert report.count("Disputed:") == stretches
assert report.count("  Probe ") == 240 * len(REGIONS) * stretches
assert report.count("  Outvoted: ") == 120 * len(REGIONS) * stretches
assert report.count(": 118 min\n") == len(REGIONS)

# Each window has two minutes that were down. The allowance lasts for 2,500 of them and a half.
result = alternating
notices = [
    {"id": f"MNT-{n}", "title": "Upgrade", "regions": ["*"], "start": at(8 * n + 4), "end": at(8 * n + 8), "announced_at": at(-9000)}
    for n in range(5000)
]
with open("contract.json", "w") as file:
    json.dump({**terms, "maintenance_allowance_minutes": 10_002}, file)

report = run("report 2026-10 --contract contract.json --archive limited")
assert "We claim EUR 100.00 for 17,419 min of downtime: 200 min admitted and 17,219 min disputed." in report
assert f"Maintenance is past the allowance from {at(8 * 2500 + 6)}." in report
assert report.count(": 6 failed checks") == 17_219 * len(REGIONS)

# A day's window was extended to the whole month in good time, and then a sync ran every five minutes.
wordings = [{**notices[0], "start": at(0), "end": at(end)} for end in [24 * 60, MINUTES]]
syncs = [at(minute) for minute in [-8000, -7000, *range(5, MINUTES + 5, 5)]]
versions = [
    {"content": wordings[n % 2], "absent_at": syncs[n - 1] if n else None, "first_seen": time, "last_seen": time}
    for n, time in enumerate(syncs)
]
with open("limited/history.json", "w") as file:
    json.dump({"supplier": "Acme", "read_at": syncs[-1], "incidents": {}, "maintenance": {"MNT-0": versions}}, file)

report = run("report 2026-10 --contract contract.json --archive limited --no-sync")
assert "We claim EUR 100.00 for 17,319 min of downtime" in report
assert f"Maintenance is past the allowance from {at(10_002)}." in report
assert report.count("same as version 1\n") == report.count("same as version 2\n") == MINUTES // 10
