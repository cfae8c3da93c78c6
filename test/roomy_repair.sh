#!/bin/sh
# Runs the built program, $PROGRAM, with repair in the roomiest heaps. The totals are from flying
# every mission in full.
set -eu

expect_totals() {
  timeout 90 "$PROGRAM" fly --repair 2 --slack 1000 $1 > report || { echo "$1: too slow"; exit 1; }
  shift
  for line in "$@"; do
    tr -s ' ' < report | grep -qxF -- "$line" || { echo "expected '$line' in:"; cat report; exit 1; }
  done
}

# This takes a second or two, and over three minutes if every mission is given its heaps.
expect_totals '--missions 30000' \
  'all scattered 5,999,854 146 0 <0.01%' ' matching 5,991,859 7,339 802 0.14%' \
  'Repairs of a stopped replica 168 0' 'Repairs of an outvoted replica 38 0'

expect_totals '--bursts 125' \
  'all scattered 598,883 1,117 0 0.19%' ' matching 563,871 33,667 2,462 6.02%' \
  'Repairs of a stopped replica 1,132 0' 'Repairs of an outvoted replica 187 0'
