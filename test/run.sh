#!/bin/sh
# Tests the output and exit codes of the built program, $PROGRAM. It runs in an empty folder.
set -eu

# Runs the program, saves what it prints in the files out and err, and checks its exit code.
expect_exit() {
  expected_code=$1
  shift
  code=0
  "$PROGRAM" "$@" > out 2> err || code=$?
  if [ "$code" != "$expected_code" ]; then
    echo "$*: expected exit code $expected_code, but got $code: $(cat err)"
    exit 1
  fi
}

expect_output() {
  printf '%s\n' "$@" | diff - out
}

# Report 1 has one byte, with the setting a in its low half. It goes up to 9.
echo 'descriptor 11 01 21 04 41 09 a1 61 d0 e0' > capture
echo 'report 01 f3' >> capture

expect_exit 0 layout capture
expect_output 'report 1: 1 byte' '  bits 0-3  a  setting  0 to 9'

expect_exit 0 decode - < capture
expect_output 'report 1: a=3'

# A named pipe can only be read once.
mkfifo pipe
timeout 30 cp capture pipe &
expect_exit 0 decode pipe
expect_output 'report 1: a=3'
wait

expect_exit 0 set capture a=9
expect_output '01 f9'

expect_exit 1 set capture a=10
test ! -s out

expect_exit 2 layout missing
grep -q 'no such file or folder' err

# Output that's lost is never reported as success.
code=0
"$PROGRAM" set capture a=9 >&- 2> err || code=$?
test "$code" = 101

# A command isn't given if its warning is lost. Here b is 15, and only goes up to 9.
printf 'descriptor 11 01 21 04 41 09 a1 61 d0 a1 62 d0 e0\nreport 01 f3\n' > beyond
code=0
"$PROGRAM" set beyond a=9 > out 2>&- || code=$?
test "$code" = 101
test ! -s out
test "$("$PROGRAM" set beyond b=9 2>&-)" = '01 93'

{ cat capture; yes 'report 01 f3' | head -n 200000; } > long
{ "$PROGRAM" decode long || echo $? > code; } | head -n 1 > out
test "$(cat code)" = 141

# Another model's capture, of b=5.0, is written over one of a=5 while decode waits for its reader.
{ echo 'descriptor 11 01 21 08 41 64 61 00 a1 61 d0 e0'; yes 'report 01 05' | head -n 200000; } > a
{ echo 'descriptor 11 01 21 08 41 64 61 01 a1 62 d0 e0'; yes 'report 01 32' | head -n 200000; } > b
echo 0 > code
{ "$PROGRAM" decode a 2> err || echo $? > code; } |
  { read -r first; cat b 1<> a; echo "$first"; cat; } > out
test "$(cat code)" = 2
grep -q 'the capture changed' err
test "$(head -n 1 out)" = 'report 1: a=5'

expect_exit 0 --help
grep -q usage out
