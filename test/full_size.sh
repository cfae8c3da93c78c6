#!/bin/sh
# Runs the built program, $PROGRAM, at the size that the spec asks for and at the ends of its ranges.
set -eu

expect_line() {
  tr -s ' ' < "$1" | grep -qxF -- "$2" || { echo "expected '$2' in:"; cat "$1"; exit 1; }
}

# The default is 3,000 missions of about 4,800 allocations per replica, which has to take seconds.
timeout 60 "$PROGRAM" fly > default
expect_line default 'all scattered 579,376 20,608 16 3.44%'
expect_line default ' matching 567,085 30,069 2,846 5.49%'

# With radiation off, no replica is lost or outvoted, even in the tightest heaps.
"$PROGRAM" fly --bursts 0 --slack 1 > calm
expect_line calm 'none scattered 600,000 0 0 0.00%'
expect_line calm 'Replicas that ran out of memory 0 0'
expect_line calm 'Every vote was correct.'

# The report doesn't depend on the number of cores.
if command -v taskset > /dev/null; then
  first_core=$(taskset -cp $$ | sed 's/.*: //; s/[-,].*//')
  "$PROGRAM" fly --missions 500 > all_cores
  taskset -c "$first_core" "$PROGRAM" fly --missions 500 > one_core
  cmp all_cores one_core
fi

# A mission that's replayed alone has the votes that it has in a campaign.
"$PROGRAM" fly --first-seed 21 --missions 1 > campaign
"$PROGRAM" replay 21 > alone
expect_line campaign 'wipe scattered 118 82 0 41.00%'
expect_line alone 'Scattered: 118 correct, 82 deadlocked, 0 wrong'

# The roomiest heaps, a very long mission on the last seed, and a storm that leaves nothing standing.
"$PROGRAM" fly --slack 1000 --missions 20 --bursts 0 > roomy
expect_line roomy 'Every vote was correct.'
"$PROGRAM" replay 18446744073709551615 --cycles 200000 --bursts 0 > long
expect_line long '1-200000 right right right correct correct'
"$PROGRAM" fly --slack 1 --missions 20 --cycles 1 --bursts 20000 --shape wipe > wrecked
expect_line wrecked 'wipe scattered 0 20 0 100.00%'
