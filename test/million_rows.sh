#!/bin/sh
# Runs the built program on a million rows, with a limit for each site, pen and week, and a lock for
# each site and month. It tries edits, renames and imports that bring new names, and awk checks what
# they left.
set -eu

awk 'BEGIN {
  print "site,pen,week,feed,kg"
  for (site = 1; site <= 5; site++) for (pen = 1; pen <= 1000; pen++)
    for (week = 1; week <= 50; week++) for (feed = 1; feed <= 4; feed++)
      printf "S%d,P%d,2027-W%02d,F%d,%d\n", site, pen, week, feed, 500 + ++n * 7919 % 349
}' > rows.csv

# Each command should take under ten seconds, but this may share a slow machine with other tests.
plan() { timeout 60 "$PROGRAM" farm "$@"; }

plan init
plan import rows.csv
plan limit feeder all --each site,pen,week --min 2000 --max 3400
plan lock order all --each site,month
plan show --by site,month > months

printf 'site,pen,week,feed,kg\nS1,P1,2028-W01,F1,2000\n' > new.csv
if plan import new.csv 2> err; then exit 1; fi
grep -qF "lock 'order' for site=S1,month=2028-01 is fixed at 0 kg" err

# Checks that no part is out of bounds, and that the many at a bound are listed.
check_parts() {
  plan export | awk -F, 'NR > 1 { kg["site=" $1 ",pen=" $2 ",week=" $3] += $5 }
    END { for (part in kg) if (kg[part] <= 2000 || kg[part] >= 3400) print part, kg[part] }' |
    sort > expected
  plan locks --reached | awk 'NR > 1 { print $2, $NF }' | sort > reached
  cmp expected reached
  test "$(grep -c -e ' 2000$' -e ' 3400$' reached)" = "$(wc -l < reached)"
  test "$(wc -l < reached)" -gt "$1"
}

# Each limit in the month splits both sides of this rebalance.
plan set site=S1,month=2027-03,feed=F1 8000000 --rebalance --commit | tail -2 > summary
grep -qF -- '-> 8000000 kg' summary
plan set site=S2,week=2027-W10 3390000 --rebalance --commit | tail -2 > summary
grep -qF -- '-> 3390000 kg' summary
plan show --by site,month | cmp - months
check_parts 100

# A rename changes nothing else in the export.
plan export | sed 's/,F1,/,Z,/; s/^S1,P1,/S1,Q,/' | sort > expected_rows
plan rename feed F1 Z
plan rename pen P1 Q --site S1
plan export | sort | cmp - expected_rows

# The first file still has the old names.
if plan import rows.csv 2> err; then exit 1; fi
grep -qF "the pen 'P1' is new at site 'S1'" err

plan unlock order
plan set all 840000000 --commit | tail -2 > summary
grep -qF -- '-> 840000000 kg' summary
check_parts 10000
