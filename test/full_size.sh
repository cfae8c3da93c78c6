#!/bin/sh
# Runs the built program, $PROGRAM, at the size that the spec asks for and at the ends of its ranges.
set -eu
. "$(dirname "$0")/expect.sh"

# The default is 3,000 missions of about 4,800 allocations per replica, which has to take seconds.
timeout 60 "$PROGRAM" fly > default
expect_line default 'all scattered 579,376 20,608 16 3.44%'
expect_line default ' matching 567,085 30,069 2,846 5.49%'

# With repair, the matching trios do just as they did without it.
timeout 60 "$PROGRAM" fly --repair 1 > repaired
expect_line repaired 'all scattered 582,089 17,202 709 2.99%'
expect_line repaired ' matching 567,085 30,069 2,846 5.49%'

# A campaign takes shortcuts. These totals are from flying every mission in full.
corrupted='Replicas that followed a corrupted offset'
expect_totals '--missions 20000' \
  '3,858,628 141,055 317 3.53%' '3,774,358 206,299 19,343 5.64%' "$corrupted 6,110 6,114"
expect_totals '--slack 8 --bursts 1' \
  '577,273 22,692 35 3.79%' '569,434 28,100 2,466 5.09%' "$corrupted 875 837"
expect_totals '--slack 64 --bursts 8' \
  '582,663 17,334 3 2.89%' '564,380 33,052 2,568 5.94%' "$corrupted 969 948"
expect_totals '--slack 256 --bursts 32' \
  '587,184 12,815 1 2.14%' '560,802 36,291 2,907 6.53%' "$corrupted 949 1,002"
expect_totals '--slack 1000 --bursts 125' \
  '586,170 13,830 0 2.31%' '563,871 33,667 2,462 6.02%' "$corrupted 1,002 1,002"
expect_totals '--slack 1 --bursts 3 --cycles 60 --missions 20000' \
  '693,610 501,112 5,278 42.20%' '701,452 449,264 49,284 41.55%' "$corrupted 37,149 37,041"
expect_totals '--slack 8 --bursts 20 --cycles 5000 --missions 200' \
  '467,798 532,186 16 53.22%' '438,898 513,812 47,290 56.11%' "$corrupted 402 402"

# These are from flying each mission alone, with the whole number of bursts that it's dealt.
expect_totals '--slack 4 --bursts 0.5' \
  '576,282 23,671 47 3.95%' '573,198 25,308 1,494 4.47%' "$corrupted 737 735"
expect_totals '--slack 12 --bursts 1.5' \
  '577,280 22,684 36 3.79%' '563,759 32,484 3,757 6.04%' "$corrupted 883 903"

# With radiation off, no replica is lost or outvoted, even in the tightest heaps.
"$PROGRAM" fly --bursts 0 --slack 1 > calm
expect_line calm 'none scattered 600,000 0 0 0.00%'
expect_line calm 'Replicas that ran out of memory 0 0'
expect_line calm 'Every vote was correct.'

# A campaign knows that without running the replicas, but a replay runs them all.
for slack in 1 1000; do
  "$PROGRAM" replay 1 --cycles 20000 --bursts 0 --slack $slack > calm_replay
  expect_line calm_replay '1-20000 right right right correct correct'
done

# The report doesn't depend on the number of cores.
if command -v taskset > /dev/null; then
  first_core=$(taskset -cp $$ | sed 's/.*: //; s/[-,].*//')
  for options in '' '--repair 2' '--bursts 0.7'; do
    "$PROGRAM" fly --missions 500 $options > all_cores
    taskset -c "$first_core" "$PROGRAM" fly --missions 500 $options > one_core
    cmp all_cores one_core
  done
fi

# A mission that's replayed alone has the votes that it has in a campaign.
"$PROGRAM" fly --first-seed 21 --missions 1 > campaign
"$PROGRAM" replay 21 > alone
expect_line campaign 'wipe scattered 118 82 0 41.00%'
expect_line alone 'Scattered: 118 correct, 82 deadlocked, 0 wrong'

# So does README.md's example of a repair that spreads damage.
"$PROGRAM" fly --first-seed 220 --missions 1 --cycles 2000 --bursts 20 --repair 1 > campaign
"$PROGRAM" replay 220 --cycles 2000 --bursts 20 --repair 1 > alone
expect_line campaign 'streak scattered 92 0 1,908 95.40%'
expect_line alone 'Scattered: 92 correct, 0 deadlocked, 1,908 wrong'

# The roomiest heaps, a very long mission on the last seed, and a storm that leaves nothing standing.
"$PROGRAM" fly --slack 1000 --missions 20 --bursts 0 > roomy
expect_line roomy 'Every vote was correct.'
"$PROGRAM" replay 18446744073709551615 --cycles 200000 --bursts 0 > long
expect_line long '1-200000 right right right correct correct'
"$PROGRAM" fly --slack 1 --missions 20 --cycles 1 --bursts 20000 --shape wipe > wrecked
expect_line wrecked 'wipe scattered 0 20 0 100.00%'
