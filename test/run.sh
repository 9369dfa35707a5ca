#!/bin/sh
# Tests the output and exit codes of the built program, $PROGRAM. It runs in an empty folder.
set -eu

# Runs a command, saves what it prints in the files out and err, and checks its exit code.
expect_exit() {
  expected_code=$1
  shift
  code=0
  "$@" > out 2> err || code=$?
  if [ "$code" != "$expected_code" ]; then
    echo "$*: expected exit code $expected_code, but got $code: $(cat err)"
    exit 1
  fi
}

expect_text() {
  grep -qF -- "$2" "$1" || { echo "expected '$2' in $1, but got: $(cat "$1")"; exit 1; }
}

example=$(dirname "$0")/../example
expect_exit 0 "$PROGRAM" profile "$example/samples.txt" "$example/trace.txt"
diff "$example/report.txt" out

expect_exit 1 "$PROGRAM" profile "$example/trace.txt" "$example/samples.txt"
expect_text err 'trace.txt:1: expected the header'

# A file of zeros, as a power cut can leave, is refused without being read to its end.
{ head -c 100000000 /dev/zero && touch read_to_the_end; } |
  expect_exit 1 "$PROGRAM" profile - "$example/trace.txt"
expect_text err 'standard input:1: the line is longer than 1 MiB'
test ! -e read_to_the_end

expect_exit 2 "$PROGRAM" profile missing missing
expect_text err 'no such file or folder'

if [ -c /dev/full ]; then
  expect_exit 3 sh -c '"$@" > /dev/full' sh "$PROGRAM" profile "$example/samples.txt" "$example/trace.txt"
  expect_text err 'the output is incomplete'
fi

# A warning that can't be written changes neither the report nor the exit code.
sed '/on radio/d' "$example/trace.txt" > doubtful
expect_exit 0 "$PROGRAM" profile "$example/samples.txt" doubtful
expect_text err 'doubtful:6: warning: radio may have been on already'
if [ -c /dev/full ]; then
  "$PROGRAM" profile "$example/samples.txt" doubtful > again 2> /dev/full
  diff out again
fi

# The simulated tracker's declarations are close enough for no warning, until a tail is far too long.
"$PROGRAM" simulate samples trace
expect_exit 0 "$PROGRAM" profile samples trace
diff /dev/null err
sed 's/tail_ms=8000/tail_ms=80000/' trace > long
expect_exit 0 "$PROGRAM" profile samples long
expect_text err 'long:2: warning: modem drew 15% of its tail_ua'

expect_exit 0 "$PROGRAM" --help
expect_text out usage
