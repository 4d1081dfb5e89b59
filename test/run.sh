#!/bin/sh
# Tests the output and exit codes of the built program, $PROGRAM. It runs in an empty folder.
set -eu

# Runs a command, saves what it prints in the files out and err, and checks its exit code.
expect_exit() {
  expected_code=$1
  shift
  code=0
  "$@" > out 2> err || code=$?
  if [ "$code" != "$expected_code" ]; then
    echo "$*: expected exit code $expected_code, but got $code: $(cat err)"
    exit 1
  fi
}

expect_text() {
  grep -qF -- "$2" "$1" || { echo "expected '$2' in $1, but got: $(cat "$1")"; exit 1; }
}

examples=$(dirname "$0")/../examples

expect_exit 0 "$PROGRAM" check "$examples/skerry.orders"
expect_text out '9 seats, a quorum of 5'

expect_exit 0 "$PROGRAM" minutes "$examples/skerry.orders" "$examples/quay.record"
diff "$examples/quay.minutes" out

# README.md's first example prints what it shows.
readme_block() { sed -n "/^\`\`\`$1/,/^\`\`\`\$/p" "$examples/../README.md" | sed '1d;$d'; }
mkdir tmp
ln -s "$PROGRAM" tmp/main
cp -R "$examples" examples
readme_block sh > example
expect_exit 0 sh example
readme_block text | diff - out

echo 'Ada speaks' > early
expect_exit 1 "$PROGRAM" next "$examples/skerry.orders" - < early
expect_text err '1: no sitting is open'

expect_exit 2 "$PROGRAM" check missing
expect_text err 'no such file or folder'

expect_exit 0 "$PROGRAM" --help
expect_text out usage
