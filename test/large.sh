#!/bin/sh
# Runs each command of the built program, $PROGRAM, on far more workers than any bakery has.
set -eu
here=$(dirname "$0")

# Each job hires 4,000 workers and lays off 1,000, half of whom are on temporary recall. Everyone is
# qualified for every job, so that the chains are long, and hundreds share each hire date.
awk 'BEGIN {
  split("bread-mixer bread-oven bun-mixer bun-oven packer", jobs)
  print "date,worker,event,job,days,name,lot"
  for (n = 0; n < 20000; n++) {
    printf "%d-01-01,%d,hire,%s,,Baker,%d\n", 1985 + n % 37, n, jobs[n % 5 + 1], n % 101
    for (j = 1; j <= 5; j++) printf "2025-01-01,%d,qualify,%s,,,\n", n, jobs[j]
    if (n % 4 == 0) printf "2026-01-01,%d,layoff,,,,\n", n
    if (n % 8 == 0) printf "2026-12-20,%d,accept,packer,30,Baker,\n", n
  }
}' > history.csv
sed 's/"seniority": "department"/"seniority": "plant"/' "$here/../example/agreement.json" > terms.json

ask() { "$PROGRAM" -a terms.json -H history.csv --on 2027-01-01 "$@" > out; }

ask lists
test "$(grep -c Baker out)" = 40000
sed '/^$/q' out > plant_list

ask recall
test "$(grep -c Baker out)" = 25000

ask cut bun-mixer bun-oven=2000
test "$(grep -c ' laid off$' out)" = 5000

# The temporary recalls that end are those below the most senior worker who is laid off.
senior=$(grep -m 1 ' laid off$' out | grep -o 'Baker ([0-9]*)')
juniors=$(sed -n "/$senior/,\$p" plant_list | grep -c 'on temporary recall')
test "$(grep '^Temporary recall ends' out | grep -o Baker | wc -l)" -eq "$juniors"

# Each vacancy is taken or still vacant, and each that's taken saves a layoff. Those that are left
# are kept for seniors among the 5,000 who await recall.
ask cut bun-mixer bun-oven=2000 --vacant bread-oven=1000 --vacant packer=6000
taken=$(grep -c 'takes a vacancy' out)
vacant=$(($(tail -n 1 out | grep -o '=[0-9]*' | tr = + | tr -d '\n')))
test "$taken" -gt 1000
test $((taken + vacant)) = 7000
test "$(grep -c ' laid off$' out)" = $((5000 - taken))

# Once all 5,000 have said no, none is kept, and the vacancies are enough for everyone who is cut.
ask cut bun-mixer bun-oven=2000 --vacant bread-oven=1000 --vacant packer=6000 \
  $(awk 'BEGIN { for (n = 0; n < 20000; n += 4) print "--without", n }')
test "$(grep -c 'takes a vacancy' out)" = 5000
test "$(tail -n 1 out)" = "Still vacant: packer=2000"

# Everyone still in the bun line is bumped to packing, and then the line reopens with room for all.
awk 'BEGIN {
  for (n = 0; n < 20000; n++) {
    if (n % 4 != 0 && (n % 5 == 2 || n % 5 == 3)) printf "2026-12-01,%d,bump,packer,,,\n", n
  }
}' >> history.csv

ask lists
test "$(grep -c 'may return to bun-.* until 2028-12-01$' out)" = 6000

# The 5,000 who await recall can all mix, so nobody is left for the packers' places.
ask fill bun-oven=4000 bun-mixer=9000 --without 2
test "$(grep -c Baker out)" = 10999
test "$(grep -c 'loses right to return$' out)" = 5999
test "$(tail -n 1 out)" = "Still open: bun-mixer=1001, bun-oven=1000, packer=5999"
