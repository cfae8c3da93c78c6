#!/bin/sh
# Runs the built program, $PROGRAM, with repair in the roomiest heaps. The totals are from flying
# every mission in full.
set -eu
. "$(dirname "$0")/expect.sh"

# This takes a second or two, and over three minutes if every mission is given its heaps.
expect_totals '--repair 2 --slack 1000 --missions 30000' \
  '5,999,854 146 0 <0.01%' '5,991,859 7,339 802 0.14%' \
  'Repairs of a stopped replica 168 0' 'Repairs of an outvoted replica 38 0'

expect_totals '--repair 2 --slack 1000 --bursts 125' \
  '598,883 1,117 0 0.19%' '563,871 33,667 2,462 6.02%' \
  'Repairs of a stopped replica 1,132 0' 'Repairs of an outvoted replica 187 0'
