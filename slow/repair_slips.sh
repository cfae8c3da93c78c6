#!/bin/sh
# Checks that the proof of repair notices a repair that takes a block's first data for a link. Each
# slip is made in a copy of the project. This takes some minutes, and needs stet on the PATH.
set -eu

project=$(cd "$(dirname "$0")/.." && pwd)
scratch=$(mktemp -d)
trap 'rm -rf "$scratch"' EXIT
cp -R "$project/package.stet" "$project/src" "$project/proofs" "$scratch"
cd "$scratch"

# Moves the start of the data on by one link, in the blocks that meet a condition.
slip() {
  sed "s/^  if block == control { flight.heading_at } else { flight.delay_at }\$/\
  start: Size = if block == control { flight.heading_at } else { flight.delay_at }\\
  if $1 { start + link_bytes } else { start }/" "$project/src/transplant.stet" > src/transplant.stet
  ! cmp -s "$project/src/transplant.stet" src/transplant.stet || { echo "data_start has changed"; exit 1; }
  stet check src/transplant.stet > log 2>&1 || { cat log; exit 1; }
}

expect_refused() {
  slip "$2"
  if stet prove copy_block > log 2>&1; then echo "a repair that loses $1 is proved right"; exit 1; fi
  grep -q 'is_copied' log || { cat log; exit 1; }
}

slip 'block.size > 128'
stet prove copy_block > log 2>&1 || { echo "an edit that changes nothing is refused"; cat log; exit 1; }

expect_refused "the heading" 'block == control'
expect_refused "a sighting's first data" 'block != control and block.size == flight.sighting_bytes'
expect_refused "a turn's first data" 'block != control and block.size == flight.turn_bytes'
expect_refused "a packet's first data" 'block != control and block.size > flight.turn_bytes'
