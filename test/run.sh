#!/bin/sh
# Runs the built program, $PROGRAM, on the example.
set -eu
here=$(dirname "$0")

ask() { "$PROGRAM" -a "$here/../example/agreement.json" -H "$here/../example/history.csv" "$@"; }

ask --on 2027-01-08 lists > out
diff "$here/lists.out" out
ask --on 2027-01-08 cut bun-mixer bun-oven > out
diff "$here/cut.out" out

# A notice that couldn't be written doesn't pass for one that was.
code=0
ask lists >&- 2> err || code=$?
test "$code" = 3
grep -q "the output is incomplete" err

# Without --on, the date is today's in the local zone. Midnight may pass while this runs.
export TZ=EAST-14
before=$(date +%F)
ask lists > out
grep -q -e "seniority on $before" -e "seniority on $(date +%F)" out
