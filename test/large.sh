#!/bin/sh
# Runs the built program, $PROGRAM, on inputs that are large in each way that one can be.
set -e
. "$(dirname "$0")/helpers.sh"

expect_report() {
  tail -n 1 report | grep -q -- "$1" || { echo "expected '$1', but got: $(tail -n 1 report)"; exit 1; }
}

# Three versions of each of 300,000 keys. Only those of the snapshot and the latest state survive.
for version in 1 2 3; do
  generate "v$version" "for (i = 0; i < 300000; i++) printf \"put key%06d $version value-%040d\\n\", i, i"
done
"$PROGRAM" compact v1 v2 v3 --snapshot 1 --target-size 4M --out many_keys > report
expect_report 'kept 600,000 entries in 8 tables, and dropped 300,000'
for table in many_keys/00000[1-7].sst; do
  size=$(wc -c < "$table")
  test "$size" -ge 4194304
  test "$size" -lt 4194600
done
"$PROGRAM" compact many_keys/*.sst --out again > report
"$PROGRAM" dump v3 > expected
"$PROGRAM" dump again/000001.sst | cmp - expected

# 100,000 nested range deletions over those keys, as a log that's trimmed from its front leaves.
generate trims 'for (i = 1; i <= 100000; i++) printf "delete-range key key%06d %d\n", 3 * i, 10 + i'
"$PROGRAM" compact v3 trims --snapshot 5 --out trimmed > report
expect_report 'kept 300,001 entries in 1 table, and dropped 99,999'
"$PROGRAM" compact v3 trims --snapshot 5 --omit a z --target-size 64K --out all_trims > report
expect_report 'kept 400,000 entries'
test "$(cat all_trims/*.sst | wc -c)" -lt "$((3 * $(cat v3 trims | wc -c)))"

# One key with 500,000 versions, and 2,000 snapshots of it.
generate hot 'for (i = 1; i <= 500000; i++) printf "put hot %d v%d\n", i, i'
"$PROGRAM" compact hot $(seq -f '--snapshot=%.0f' 100 100 200000) --target-size 1K --out cooled > report
expect_report 'kept 2,001 entries in 1 table'
test "$("$PROGRAM" get hot cooled/000001.sst --snapshot 1200)" = v1200

# A value of 32 MiB.
generate wide 'v = "x"; for (i = 0; i < 25; i++) v = v v; print "put wide 1 " v'
"$PROGRAM" compact wide --out widened > report
cmp wide widened/000001.sst

# Hundreds of tables, as output and then as input.
"$PROGRAM" compact v3 --target-size 32K --out pieces > report
"$PROGRAM" compact pieces/*.sst --out joined > report
cmp v3 joined/000001.sst
