#!/bin/sh
# Checks the modes of the real files that the built program, $PROGRAM, writes.
set -e

expect_mode() {
  mode=$1
  shift
  for file in "$@"; do
    test -n "$(find "$file" -prune -perm "$mode")" ||
      { echo "expected mode $mode with umask $(umask), but got: $(ls -ld "$file")"; exit 1; }
  done
}

printf 'put apple 3 red\nput kiwi 6 sour\n' > listing
"$PROGRAM" pack listing --out input.sst

# Takes a umask, and the modes that it should give a table and a merge's folder.
try_umask() (
  for input_mode in 600 644 666; do
    chmod "$input_mode" listing input.sst
    name=$1-$input_mode
    umask "$1"
    "$PROGRAM" pack listing --out "$name.sst"
    cat listing | "$PROGRAM" pack - --out "$name-piped.sst"
    "$PROGRAM" compact input.sst --target-size 1 --out "$name" > /dev/null
    expect_mode "$2" "$name.sst" "$name-piped.sst" "$name/000001.sst" "$name/000002.sst"
    expect_mode "$3" "$name"
  done
)

try_umask 022 600 755
try_umask 000 600 777
try_umask 077 600 700

# Kills a command once it has begun a table that matches a pattern, and checks what it left. A run
# may finish before it's caught, so this tries again.
expect_private_leftover() {
  pattern=$1
  shift
  for attempt in $(seq 50); do
    "$PROGRAM" "$@" --out killed > /dev/null &
    until [ -s $pattern ] || [ -e killed ] || ! kill -0 $! 2> /dev/null; do :; done
    kill -9 $! 2> /dev/null || true
    wait $! 2> /dev/null || true
    if [ -s $pattern ]; then
      expect_mode 600 $pattern
      rm -rf killed .*killed*
      return
    fi
    rm -rf killed .*killed*
  done
  echo "$*: no killed run left a table"
  exit 1
}

awk 'BEGIN { for (i = 0; i < 200000; i++) printf "put key%06d 1 %0100d\n", i, i }' > long
"$PROGRAM" pack long --out long.sst
for mask in 022 000; do
  umask "$mask"
  expect_private_leftover '.killed.*' pack long
  expect_private_leftover '.*killed/.*-[0-9]*/000001.sst' compact long.sst
done
