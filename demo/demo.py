#!/usr/bin/env python3
"""Plays a supplier and a probe server for November 2026, and runs the program against them.

Usage: python3 demo/demo.py PROGRAM
"""
import http.server
import json
import os
import subprocess
import sys
import tempfile
import threading
from datetime import datetime, timedelta

REGIONS = ["eu-west", "us-east"]


def at(day_and_time):
    return f"2026-11-{day_and_time}:00Z"


def entry(id, title, regions, start, end, **more):
    return {"id": id, "title": title, "regions": regions, "start": at(start), "end": at(end), **more}


incidents = [
    entry("INC-101", "API errors", ["eu-west"], "03T09:00", "03T09:50"),
    entry("INC-102", "Network fault", ["*"], "03T08:55", "03T09:10"),
]
maintenance = [
    entry("MNT-7", "Database upgrade", ["us-east"], "14T02:00", "14T03:00", announced_at=at("02T12:00")),
    entry("MNT-8", "Urgent patch", ["eu-west"], "20T22:00", "20T22:30", announced_at=at("20T20:00")),
]

# What really happened. The probes found the service up at all other times.
truth = [
    ("eu-west", "03T08:55", "03T09:40", "down"),
    ("us-east", "03T08:55", "03T09:10", "down"),
    ("us-east", "09T16:00", "09T16:02", "down"),
    ("us-east", "14T02:10", "14T03:12", "down"),
    ("eu-west", "20T22:05", "20T22:20", "down"),
    ("us-east", "26T11:00", "26T14:00", "silent"),
]


def checks():
    for minute in range(30 * 24 * 60):
        time = (datetime(2026, 11, 1) + timedelta(minutes=minute)).isoformat() + "Z"
        for region in REGIONS:
            found = (what for where, start, end, what in truth if where == region and at(start) <= time < at(end))
            outcome = next(found, "up")
            detail = "HTTP 503" if outcome == "down" else None
            yield {"at": time, "region": region, "probe": "oslo", "outcome": outcome, "detail": detail}


class Servers(http.server.BaseHTTPRequestHandler):
    def do_GET(self):
        if self.path.startswith("/history"):
            page = {"supplier": "Acme Cloud", "incidents": incidents, "maintenance": maintenance}
        else:
            page = {"checks": list(checks())}
        self.send_response(200)
        self.end_headers()
        self.wfile.write(json.dumps(page).encode())

    def log_message(self, *_):
        pass


if len(sys.argv) != 2:
    sys.exit(__doc__)

server = http.server.HTTPServer(("127.0.0.1", 0), Servers)
threading.Thread(target=server.serve_forever, daemon=True).start()
url = f"http://127.0.0.1:{server.server_port}"
settings = {"STATUS_URL": url, "PROBES_URL": url}
contract = os.path.join(os.path.dirname(os.path.abspath(__file__)), "contract.json")

with tempfile.TemporaryDirectory() as archive:
    subprocess.run([sys.argv[1], "sync", "--archive", archive], env=settings, check=True)

    print("Now the supplier shortens INC-101 by half an hour.\n", flush=True)
    incidents[0]["end"] = at("03T09:20")

    report = [sys.argv[1], "report", "2026-11", "--contract", contract, "--archive", archive]
    subprocess.run(report, env=settings, check=True)
