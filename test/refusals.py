#!/usr/bin/env python3
# Has each server send every kind of redirect and oversized page. The error has to say what's wrong
# in a user's terms, and not name one of the HTTP library's settings.
import gzip
import itertools
import random

from harness import DEMO_CONTRACT, Answer, run

SETTINGS = {"history": "STATUS_URL", "checks": "PROBES_URL"}
LIMIT = 16 << 20
PAGE = b'{"supplier": "Acme Cloud", "incidents": [], "maintenance": [], "checks": []}'
GZIP = {"Content-Encoding": "gzip"}


def report(server, status, headers, body):
    """Runs a report for which this server gives this answer, and the other an empty page."""
    servers = {name: lambda _: Answer(PAGE) for name in SETTINGS}
    servers[server] = lambda _: Answer(body, status, {"Location": "/moved", **headers})
    return run("report", "2026-11", "--contract", DEMO_CONTRACT, "--archive", "acme", **servers)


def expect_refusal(result, words):
    assert result.returncode == 1 and result.stdout == "", result
    message = result.stderr.splitlines()[-1]
    assert all(word in message for word in words) and "max_" not in message, result
    assert "max_body" not in result.stderr, result


too_long = [
    ({}, PAGE.ljust(LIMIT + 1)),
    (GZIP, gzip.compress(PAGE.ljust(LIMIT + 1))),
    (GZIP, gzip.compress(random.Random(1).randbytes(LIMIT + (1 << 20)), compresslevel=0)),
]
long_headers = ({f"X-Padding-{n}": "x" * 60_000 for n in range(20)}, PAGE)
redirect_pages = [({}, b""), ({}, PAGE), long_headers, *too_long]

for server, setting in SETTINGS.items():
    for status, page in itertools.product([301, 302, 303, 307, 308], redirect_pages):
        expect_refusal(report(server, status, *page), ["redirect", str(status), setting])
    expect_refusal(report(server, 301, {"Content-Length": 999}, PAGE), ["redirect", "301", setting])

    for page in too_long:
        expect_refusal(report(server, 200, *page), ["16 MiB"])
        expect_refusal(report(server, 404, *page), ["404"])
    expect_refusal(report(server, 200, *long_headers), ["headers"])

    assert report(server, 200, {}, PAGE.ljust(LIMIT)).returncode == 0
    assert report(server, 200, GZIP, gzip.compress(PAGE.ljust(LIMIT))).returncode == 0

    # The largest page may be full of halves of surrogate pairs.
    halves = PAGE[:-1] + b', "note": "' + b"\\ud83d" * (LIMIT // 6 - 20) + b'"}'
    assert report(server, 200, {}, halves.ljust(LIMIT)).returncode == 0
