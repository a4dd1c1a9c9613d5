#!/bin/sh
# Runs the built program, $PROGRAM, on a real file.
set -eu

cat > waitlist.py <<'END'
from bisect import bisect_left
from itertools import groupby

open("was-run", "w")
waiting = load()
waiting.sort(key=lambda a: a.date)
waiting.sort(key=lambda a: a.district)
active = [a for a in waiting if a.active]
active.sort(key=lambda a: (a.district, a.date))
bisect_left(active, today, key=lambda a: a.date)
active.append(newcomer)
groupby(active, key=lambda a: a.district)
END

cat > expected <<'END'
waitlist.py:9: needless-sort: sort does nothing to `active`, which is already sorted by district, then date
  waitlist.py:7: established here: sorted by district, then date
waitlist.py:10: unmet-order: bisect_left needs `active` sorted by date, but it's sorted by district, then date
  waitlist.py:6: established here: sorted by date
  waitlist.py:7: destroyed here: it's sorted again
waitlist.py:12: unmet-order: groupby needs `active` grouped by district, but it's in no known order
  waitlist.py:7: established here: sorted by district, then date
  waitlist.py:11: destroyed here: items are added
END

code=0
"$PROGRAM" waitlist.py > found || code=$?
diff expected found
test "$code" = 1
test ! -e was-run
