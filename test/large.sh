#!/bin/sh
# Runs each command on a huge descriptor and on a long capture, in an empty folder.
set -eu

# 100,000 settings of 32 bits, named f00000 to f99999, with a save before each.
{
  echo 'descriptor 11 01 21 20 45 ff ff ff ff 00'
  seq -w 0 99999 | sed 's/./3&/g; s/.*/descriptor 80 a6 66 & d0/'
  echo 'descriptor e0'
  printf 'report 01 '
  yes ffffffff | head -n 100000 | tr -d '\n'
} > wide

"$PROGRAM" layout wide > out
test "$(tail -n 1 out)" = '  bits 3199968-3199999  f99999  setting  0 to 4294967295'

"$PROGRAM" decode wide > out
test "$(tr ' ' '\n' < out | grep -c '=4294967295$')" = 100000

"$PROGRAM" set wide $(seq -f 'f%g=0' 90000 99999) > out
test "$(tr ' ' '\n' < out | uniq -c | tr -s ' \n' ' ')" = ' 1 01 360000 ff 40000 00 '

{
  echo 'descriptor 11 01 21 04 41 09 a1 61 d0 e0'
  yes 'report 01 f3' | head -n 999999
  echo 'report 01 a4'
} > long

"$PROGRAM" decode long > out
test "$(wc -l < out)" -eq 1000000
test "$("$PROGRAM" set long a=7)" = '01 a7'
