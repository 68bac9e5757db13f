#!/bin/sh
# Runs the built program, $PROGRAM, with --replace on real folders, links and pipes.
set -e
. "$(dirname "$0")/helpers.sh"

# Takes a message, and the arguments of a merge that has to be refused with it.
expect_refusal() {
  message=$1
  shift
  code=0
  "$PROGRAM" compact --replace "$@" 2> err || code=$?
  test "$code" = 3
  expect_text err "$message"
  diff -r merged original
}

printf 'put apple 3 red\nput kiwi 6 sour\n' | "$PROGRAM" pack - --out fruit.sst
"$PROGRAM" compact fruit.sst --target-size 1 --out merged > out
cp -R merged original

# A link isn't replaced, and nor is the folder that it leads to.
ln -s merged link
ln -s gone dangling
for name in link link/ dangling; do expect_refusal "it's a link" fruit.sst --out "$name"; done
expect_refusal invalid fruit.sst --out link/.
test -L link
test -L dangling

mkdir piped
mkfifo piped/1.sst
expect_refusal "1.sst isn't a plain file" fruit.sst --out piped

# An input is known however it's reached. One that has no name left is in no folder.
expect_refusal 'holds the input link/000001.sst' link/000001.sst --out merged
expect_refusal 'holds the input /dev/stdin' /dev/stdin --out merged < merged/000002.sst
cp fruit.sst unlinked.sst
(rm unlinked.sst && "$PROGRAM" compact /dev/stdin --out merged --replace > out) < unlinked.sst
expect_text out 'replaced 2 old tables'

# The new tables are private though the old ones weren't, and a private folder stays so.
chmod 644 merged/*
chmod 700 merged
(umask 022 && "$PROGRAM" compact fruit.sst --out merged --replace > out)
test -n "$(find merged/000001.sst -perm 600)"
test -n "$(find merged -prune -perm 700)"

# 20,000 old tables, with few descriptors.
(cd merged && seq -f '%.0f.sst' 19999 | xargs touch)
(ulimit -n 64 && "$PROGRAM" compact fruit.sst --out merged --replace > out)
expect_text out 'replaced 20,000 old tables'
test "$(ls -A merged)" = 000001.sst
cmp fruit.sst merged/000001.sst
test ! -e .partial-tree-of-merged
