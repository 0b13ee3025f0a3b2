#!/usr/bin/env python3
# Reads the longest status history that's allowed, one that's a page longer, and probe results that
# are longer too.
import http.server
import json
import os
import pathlib
import subprocess
import threading
import urllib.parse

CONTRACT = pathlib.Path(__file__).parent / "../demo/contract.json"
page_counts = {}


class Servers(http.server.BaseHTTPRequestHandler):
    protocol_version = "HTTP/1.1"
    disable_nagle_algorithm = True

    def do_GET(self):
        address = urllib.parse.urlparse(self.path)
        number = int(urllib.parse.parse_qs(address.query).get("cursor", ["1"])[0])
        incident = {"id": f"INC-{number}", "title": "Errors", "regions": ["*"], "start": "2026-11-30T00:00:00Z"}
        following = str(number + 1) if number < page_counts[address.path] else None
        page = {"supplier": "Acme Cloud", "incidents": [incident], "maintenance": [], "checks": [], "next": following}
        body = json.dumps(page).encode()
        self.send_response(200)
        self.send_header("Content-Length", str(len(body)))
        self.end_headers()
        self.wfile.write(body)

    def log_message(self, *_):
        pass


server = http.server.ThreadingHTTPServer(("127.0.0.1", int(os.environ["PORT"])), Servers)
threading.Thread(target=server.serve_forever, daemon=True).start()


def run(*arguments):
    url = f"http://127.0.0.1:{server.server_port}"
    command = [os.environ["PROGRAM"], *arguments, "--archive", "acme"]
    return subprocess.run(command, env={"STATUS_URL": url, "PROBES_URL": url}, capture_output=True, text=True)


page_counts["/history"] = 10_000
result = run("sync")
assert result.returncode == 0 and "10,000 incidents" in result.stdout, result
archive = pathlib.Path("acme/history.json")
saved = archive.read_bytes()

page_counts["/history"] = 10_001
result = run("sync")
assert result.returncode == 1 and "too many pages" in result.stderr and result.stdout == "", result
assert archive.read_bytes() == saved

page_counts["/history"] = 1
page_counts["/checks"] = 10_001
result = run("report", "2026-11", "--contract", CONTRACT)
assert result.returncode == 0, result.stderr
assert result.stdout.count("Still open: ") == 10_000
assert archive.read_bytes() != saved
