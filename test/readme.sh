#!/bin/sh
# Runs the README's examples one after another, with $PROGRAM as sst, and compares what they print.
set -e

sst() { "$PROGRAM" "$@"; }

awk '/^```/ { is_example = ($0 == "```console"); next } is_example' "$(dirname "$0")/../README.md" > shown
test -s shown

mkdir empty
sed -n 's/^\$ //p' shown | while IFS= read -r command; do
  printf '$ %s\n' "$command"
  (cd empty && eval "$command" < /dev/null 2>&1) || echo "exit code $?"
done > printed
diff shown printed
