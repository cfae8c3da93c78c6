# Helpers for the scripts in this folder. Each run of spaces in the output counts as one.

# expect_line FILE LINE
expect_line() {
  tr -s ' ' < "$1" | grep -qxF -- "$2" || { echo "expected '$2' in:"; cat "$1"; exit 1; }
}

# expect_totals OPTIONS SCATTERED MATCHING LINE...
# Flies a campaign, and checks its two rows of totals, and any other lines of its report.
expect_totals() {
  timeout 90 "$PROGRAM" fly $1 > report || { echo "fly $1 failed, or was too slow"; exit 1; }
  expect_line report "all scattered $2"
  expect_line report " matching $3"
  shift 3
  for line in "$@"; do expect_line report "$line"; done
}
