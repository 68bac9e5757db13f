#!/bin/sh
# Runs the built program, $PROGRAM, on real stores: ones with links, and large ones.
set -e
. "$(dirname "$0")/helpers.sh"

# Expects a merge of linked/7.sst to be refused with this message.
expect_refusal() {
  code=0
  "$PROGRAM" compact linked/7.sst --store linked --out refused 2> err || code=$?
  test "$code" = 2
  expect_text err "$1"
  test ! -e refused
}

# Links lead out of the store, and back into it. A hard link is another table.
mkdir linked elsewhere
generate linked/7.sst 'print "put a 1 x\ndelete a 2\ndelete b 4"'
generate elsewhere/41.sst 'print "put b 3 y"'
ln -s ../elsewhere linked/L1
ln -s "$PWD/elsewhere/41.sst" linked/twin.sst
ln -s ../linked elsewhere/back
ln linked/7.sst linked/hard.sst
"$PROGRAM" explain elsewhere/back/7.sst --store linked/ > out
expect_text out 'delete a 2 in elsewhere/back/7.sst: the omitted file linked/hard.sst holds version 1 of a'
expect_text out 'delete b 4 in elsewhere/back/7.sst: the omitted file linked/L1/41.sst holds version 3 of b'
"$PROGRAM" compact /dev/stdin --store linked --out linked/L1/merged < linked/7.sst > out
expect_text out 'left out 2 tables'
test -f elsewhere/merged/000042.sst

if mkdir "$(printf 'linked/caf\351')" 2> /dev/null; then  # Some disks only take UTF-8.
  (cd linked/caf* && cp ../L1/41.sst 50.sst)
  "$PROGRAM" compact linked/7.sst linked/L1/merged/000042.sst --store linked --out again > out
  expect_text out 'left out 3 tables'
  test -f again/000051.sst
fi

ln -s gone elsewhere/LOCK
expect_refusal "linked/L1/LOCK: it's a link that leads nowhere"
rm elsewhere/LOCK
mkfifo linked/pipe.sst
expect_refusal 'linked/pipe.sst'

# 5,000 left-out tables, with few descriptors, under 100,000 nested range deletions.
mkdir many
generate all 'for (i = 1; i <= 5000; i++) printf "put job%06d 50000 queued\n", 20 * i'
"$PROGRAM" compact all --target-size 1 --out many/old > out
generate many/done.sst 'for (i = 1; i <= 100000; i++) printf "delete job%06d 60000\n", i'
generate many/trims.sst 'for (i = 1; i <= 100000; i++) printf "delete-range job job%06d %d\n", i, i'
(ulimit -n 256 && "$PROGRAM" compact many/done.sst many/trims.sst --store many --out few > out)
expect_text out 'left out 5,000 tables'
expect_text out 'kept 55,000 entries in 1 table, and dropped 145,000'
test -f few/005001.sst

# An older value that comes after one of 32 MiB, in the same block.
mkdir wide
generate wide/1.sst 'v = "x"; for (i = 0; i < 25; i++) v = v v; print "put k 1 " v "\nput k 2 y"'
generate wide/2.sst 'print "delete k 3"'
"$PROGRAM" explain wide/2.sst --store wide > out
expect_text out 'the omitted file wide/1.sst holds version 2 of k'
