#!/bin/sh
# Runs the built program on the modules at the top of Python's own library, all at once. They're
# over 100,000 lines that nobody wrote for this tool. It has to read them all and finish.
set -eu

library=$(python3 -c 'import sysconfig; print(sysconfig.get_path("stdlib"))')
code=0
timeout 240 "$PROGRAM" "$library"/*.py > found || code=$?
test "$code" = 1
grep -q 'statistics.py:[0-9]*: unknown-order: groupby' found
