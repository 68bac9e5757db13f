# The scripts in this folder share these. This file has no #! line, so it isn't run as a test.

# Takes a file, and some text that has to be in it.
expect_text() {
  grep -qF -- "$2" "$1" || { echo "expected '$2' in $1, but got: $(cat "$1")"; exit 1; }
}

# Takes a table's name, and packs into it what an awk program prints.
generate() { awk "BEGIN { $2 }" | "$PROGRAM" pack - --out "$1"; }
