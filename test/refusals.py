#!/usr/bin/env python3
# Has each server send every kind of redirect and oversized page. The error has to say what's wrong
# in a user's terms, and not name one of the HTTP library's settings.
import gzip
import http.server
import itertools
import os
import pathlib
import random
import subprocess
import threading

CONTRACT = pathlib.Path(__file__).parent / "../demo/contract.json"
SETTINGS = {"/history": "STATUS_URL", "/checks": "PROBES_URL"}
LIMIT = 16 << 20
PAGE = b'{"supplier": "Acme Cloud", "incidents": [], "maintenance": [], "checks": []}'
GZIP = {"Content-Encoding": "gzip"}
answers = {}


class Servers(http.server.BaseHTTPRequestHandler):
    def do_GET(self):
        status, headers, body = answers.get(self.path.partition("?")[0], (200, {}, PAGE))
        self.send_response(status)
        for name, value in {"Location": "/moved", "Content-Length": len(body), **headers}.items():
            self.send_header(name, value)
        try:
            self.end_headers()
            self.wfile.write(body)
        except ConnectionError:
            pass  # The program needn't read an answer that it refuses.

    def log_message(self, *_):
        pass


server = http.server.ThreadingHTTPServer(("127.0.0.1", int(os.environ["PORT"])), Servers)
threading.Thread(target=server.serve_forever, daemon=True).start()


def report(path, answer):
    answers.clear()
    answers[path] = answer
    settings = {name: f"http://127.0.0.1:{server.server_port}" for name in SETTINGS.values()}
    command = [os.environ["PROGRAM"], "report", "2026-11", "--contract", CONTRACT, "--archive", "acme"]
    return subprocess.run(command, env=settings, capture_output=True, text=True)


def expect_refusal(path, answer, words):
    result = report(path, answer)
    assert result.returncode == 1 and result.stdout == "", result
    message = result.stderr.splitlines()[-1]
    assert all(word in message for word in words) and "max_" not in message, result
    assert "max_body" not in result.stderr, result


too_long = [
    ({}, PAGE.ljust(LIMIT + 1)),
    (GZIP, gzip.compress(PAGE.ljust(LIMIT + 1))),
    (GZIP, gzip.compress(random.Random(1).randbytes(LIMIT + (1 << 20)), compresslevel=0)),
]
long_headers = ({f"X-Padding-{n}": "x" * 60_000 for n in range(20)}, PAGE)
redirect_pages = [({}, b""), ({}, PAGE), long_headers, *too_long]

for path, setting in SETTINGS.items():
    for status, page in itertools.product([301, 302, 303, 307, 308], redirect_pages):
        expect_refusal(path, (status, *page), ["redirect", str(status), setting])
    expect_refusal(path, (301, {"Content-Length": 999}, PAGE), ["redirect", "301", setting])

    for page in too_long:
        expect_refusal(path, (200, *page), ["16 MiB"])
        expect_refusal(path, (404, *page), ["404"])
    expect_refusal(path, (200, *long_headers), ["headers"])

    assert report(path, (200, {}, PAGE.ljust(LIMIT))).returncode == 0
    assert report(path, (200, GZIP, gzip.compress(PAGE.ljust(LIMIT)))).returncode == 0

    # The largest page may be full of halves of surrogate pairs.
    halves = PAGE[:-1] + b', "note": "' + b"\\ud83d" * (LIMIT // 6 - 20) + b'"}'
    assert report(path, (200, {}, halves.ljust(LIMIT))).returncode == 0
