#!/bin/sh
# Tests the output and exit codes of the built program, $PROGRAM. It runs in an empty folder.
set -eu

# Runs a command, saves what it prints in the files out and err, and checks its exit code.
expect_exit() {
  expected_code=$1
  shift
  code=0
  "$@" > out 2> err || code=$?
  if [ "$code" != "$expected_code" ]; then
    echo "$*: expected exit code $expected_code, but got $code: $(cat err)"
    exit 1
  fi
}

expect_text() {
  grep -qF -- "$2" "$1" || { echo "expected '$2' in $1, but got: $(cat "$1")"; exit 1; }
}

expect_exit 0 "$PROGRAM" --help
expect_text out usage

unset STATUS_URL
expect_exit 2 "$PROGRAM" sync --archive acme
expect_text err "STATUS_URL isn't set"

# Nothing is listening at $URL.
expect_exit 1 env STATUS_URL="$URL" "$PROGRAM" sync --archive acme
expect_text err "can't read the status history"

# The demo uses real sockets, and its server ends each response by closing the connection.
expect_exit 0 python3 "$(dirname "$0")/../demo/demo.py" "$PROGRAM"
expect_text out 'We claim USD 1,200.00 for 72 min of downtime: 25 min admitted and 47 min disputed.'
expect_text out 'Disputed: 2026-11-03T09:20:00Z to 2026-11-03T09:40:00Z, 20 min, admitted, and later edited out'
expect_text out 'Disputed: 2026-11-14T03:00:00Z to 2026-11-14T03:12:00Z, 12 min, never admitted'
expect_text out 'us-east: 180 min'
