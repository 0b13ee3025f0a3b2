#!/usr/bin/env python3
# Reads the longest status history that's allowed, one that's a page longer, and probe results that
# are longer too.
import pathlib

from harness import DEMO_CONTRACT, page, run


def pages(count):
    """Returns a server with this many pages, each of which has one open incident and no checks."""

    def answer(cursor):
        incident = {"id": f"INC-{cursor + 1}", "title": "Errors", "regions": ["*"], "start": "2026-11-30T00:00:00Z"}
        following = str(cursor + 1) if cursor + 1 < count else None
        return page(supplier="Acme Cloud", incidents=[incident], maintenance=[], checks=[], next=following)

    return answer


result = run("sync", "--archive", "acme", history=pages(10_000), keep_alive=True)
assert result.returncode == 0 and "10,000 incidents" in result.stdout, result
archive = pathlib.Path("acme/history.json")
saved = archive.read_bytes()

result = run("sync", "--archive", "acme", history=pages(10_001), keep_alive=True)
assert result.returncode == 1 and "too many pages" in result.stderr and result.stdout == "", result
assert archive.read_bytes() == saved

report = ["report", "2026-11", "--contract", DEMO_CONTRACT, "--archive", "acme"]
result = run(*report, history=pages(1), checks=pages(10_001), keep_alive=True)
assert result.returncode == 0, result.stderr
assert result.stdout.count("Still open: ") == 10_000
assert archive.read_bytes() != saved
