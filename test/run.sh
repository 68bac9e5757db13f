#!/bin/sh
# Tests the output and exit codes of the built program, $PROGRAM. It runs in an empty folder.
set -e
. "$(dirname "$0")/helpers.sh"

# Runs a command, saves what it prints in the files out and err, and checks its exit code.
expect_exit() {
  expected_code=$1
  shift
  code=0
  "$@" > out 2> err || code=$?
  if [ "$code" != "$expected_code" ]; then
    echo "$*: expected exit code $expected_code, but got $code: $(cat err)"
    exit 1
  fi
}

printf 'delete-range a c 5\nput apple 3 red\n' > listing
expect_exit 0 "$PROGRAM" pack listing --out old.sst
expect_exit 0 "$PROGRAM" dump old.sst
diff listing out

printf 'put apple 7 green\n' | "$PROGRAM" pack - --out new.sst
printf 'put apple 7 green\n' | "$PROGRAM" pack /dev/stdin --out piped.sst
cmp new.sst piped.sst
cat old.sst new.sst > inputs
expect_exit 0 "$PROGRAM" compact old.sst new.sst --snapshot 4 --snapshot 5 --out merged
expect_text out 'kept 3 entries in 1 table, and dropped 0'
expect_exit 0 "$PROGRAM" get apple merged/*.sst --snapshot 4
expect_text out red
expect_exit 1 "$PROGRAM" get apple merged/*.sst --snapshot 5
expect_exit 0 "$PROGRAM" explain old.sst new.sst
expect_text out 'drop put apple 3'

expect_exit 3 "$PROGRAM" compact old.sst new.sst --out old.sst
cat old.sst new.sst | cmp - inputs

# If only the report is lost, the folder is complete.
if [ -e /dev/full ]; then
  expect_exit 101 sh -c '"$PROGRAM" compact old.sst new.sst -s 4 -s 5 --out unreported > /dev/full'
  diff -r merged unreported
  expect_text err 'The new folder is in place'
fi

# More inputs than can be open at once are refused.
for number in $(seq 40); do cp old.sst "copy$number"; done
(ulimit -n 32 && expect_exit 2 "$PROGRAM" compact copy* --out crowded)
expect_text err 'too many'
test ! -e crowded

# An input in a killed merge's folder is refused, even by way of a link. Other links and names work.
mkdir .partial-tree-of-again
cp old.sst .partial-tree-of-again/000001.sst
ln -s .partial-tree-of-again/000001.sst salvaged.sst
expect_exit 2 "$PROGRAM" compact salvaged.sst --out again
expect_text err 'unfinished merge'
ln -s old.sst linked.sst
expect_exit 0 "$PROGRAM" compact linked.sst --out from_link
expect_exit 0 "$PROGRAM" compact /dev/stdin --out from_stdin < old.sst
cp old.sst unlinked.sst
(rm unlinked.sst && expect_exit 0 "$PROGRAM" compact /dev/stdin --out from_unlinked) < unlinked.sst
if mkdir "$(printf 'caf\351')" 2> /dev/null; then  # Some disks only take UTF-8.
  (cd caf* && cp ../old.sst t.sst && expect_exit 0 "$PROGRAM" compact t.sst --out merged)
fi

expect_exit 2 "$PROGRAM" dump missing
expect_text err 'no such file or folder'
echo incomplete-listing | cmp - out

# A failed dump's mark comes after all of its buffered lines, and a real pipeline makes no table.
awk 'BEGIN { for (i = 0; i < 3000; i++) printf "put key%04d 1 %0100d\n", i, i }' > long
"$PROGRAM" pack long --out damaged.sst
printf x | dd of=damaged.sst bs=1 seek=100000 conv=notrunc 2> /dev/null
expect_exit 2 "$PROGRAM" dump damaged.sst
(head -n 930 long && echo incomplete-listing) | cmp - out
"$PROGRAM" dump damaged.sst 2> /dev/null | expect_exit 2 "$PROGRAM" pack - --out short.sst
expect_text err '-:931: the listing is incomplete'
test ! -e short.sst

# The table's fault is still reported if nobody is left to read the mark.
mkfifo closed
exec 3<> closed 4> closed 3<&-
expect_exit 2 sh -c '"$PROGRAM" dump missing >&4'
expect_text err 'no such file or folder'
exec 4>&-

expect_exit 0 "$PROGRAM" --help
expect_text out usage
