#!/bin/sh
# Runs each command on a huge descriptor and on a long capture, in an empty folder.
set -eu

# 100,000 settings of 32 bits, named f00000 to f99999, with a save before each.
{
  echo 'descriptor 11 01 21 20 45 ff ff ff ff 00'
  seq -w 0 99999 | sed 's/./3&/g; s/.*/descriptor 80 a6 66 & d0/'
  echo 'descriptor e0'
  printf 'report 01 '
  yes ffffffff | head -n 100000 | tr -d '\n'
} > wide

"$PROGRAM" layout wide > out
test "$(tail -n 1 out)" = '  bits 3199968-3199999  f99999  setting  0 to 4294967295'

"$PROGRAM" decode wide > out
test "$(tr ' ' '\n' < out | grep -c '=4294967295$')" = 100000

"$PROGRAM" set wide $(seq -f 'f%g=0' 90000 99999) > out
test "$(tr ' ' '\n' < out | uniq -c | tr -s ' \n' ' ')" = ' 1 01 360000 ff 40000 00 '

"$PROGRAM" set wide $(seq -f 'f%g=down' 90000 99999) > out
"$PROGRAM" set wide $(seq -f 'f%g=4294967294' 90000 99999) | cmp - out

{
  echo 'descriptor 11 01 21 04 41 09 a1 61 d0 e0'
  yes 'report 01 f3' | head -n 999999
  echo 'report 01 a4'
} > long

"$PROGRAM" decode long > out
test "$(wc -l < out)" -eq 1000000
test "$("$PROGRAM" set long a=7)" = '01 a7'
test "$("$PROGRAM" set long a=up)" = '01 a5'

# Prints a choice for each number from $1 to $2, labeled as in c00042. If $3 is "declare", each
# is followed by a save, and by a setting with the label's name.
choices() {
  seq "$1" "$2" | awk -v mode="$3" '{
    label = sprintf("%05d", $1); gsub(/./, "3&", label)
    rest = mode == "declare" ? "80 a6 63" label " d0" : ""
    printf "descriptor fa 03 %02x%02x%02x 63%s %s\n",
      $1 % 256, int($1 / 256) % 256, int($1 / 65536), label, rest
  }'
}

# A million reports of a field with 250 choices.
{
  echo 'descriptor 11 01 21 08 42 ff 00'
  choices 0 249 ''
  echo 'descriptor a1 61 d0 e0'
  seq 0 999999 | awk '{ printf "report 01 %02x\n", $1 % 250 }'
} > labeled

timeout 30 "$PROGRAM" decode labeled > out
seq 0 999999 | awk '{ printf "report 1: a=c%05d\n", $1 % 250 }' | cmp - out

# A refusal lists every one of them.
listed=$(seq 0 249 | awk '{ printf "%sc%05d=%d", $1 ? ", " : "one of ", $1, $1 }')
test "$("$PROGRAM" layout labeled | tail -n 1)" = "  bits 0-7  a  setting  $listed"
test "$("$PROGRAM" set labeled a=250 2>&1)" = "appliance: a can't be \"250\": this model takes $listed"

# 100,000 choices, with a save and a setting after each, so that no two have the same list.
{
  echo 'descriptor 11 01 21 18 44 ff ff ff 00'
  choices 0 99999 declare
  echo 'descriptor e0'
  printf 'report 01 '
  yes 50c300 | head -n 100000 | tr -d '\n'
} > growing

timeout 30 "$PROGRAM" decode growing > out
test "$(tr ' ' '\n' < out | grep -c '=c50000$')" = 50000
grep -q ' c49999=50000 (not a choice) c50000=c50000 ' out

timeout 30 "$PROGRAM" set growing $(seq -f 'c%g=c00000' 90000 99999) > out 2> err
test "$(tr ' ' '\n' < out | grep -c c3)" = 90000
seq -f 'appliance: warning: a command keeps c%05g=50000 (not a choice)' 0 49999 | cmp - err

# Each of these steps looks through nearly 100,000 choices.
timeout 30 "$PROGRAM" set growing $(seq -f 'c%g=up' 99900 99999) > out 2> err
"$PROGRAM" set growing $(seq -f 'c%g=c50001' 99900 99999) 2> err | cmp - out
