#!/bin/sh
# Sends large diagrams and samples through the built program, $PROGRAM, and back again.
set -eu

ruler=' 0 1 2 3 4 5 6 7 8 9 0 1 2 3 4 5 6 7 8 9 0 1 2 3'
border='+-+-+-+-+-+-+-+-+-+-+-+-+-+-+-+-+-+-+-+-+-+-+-+-+'

repeat() { awk -v count="$1" -v text="$2" 'BEGIN { while (count-- > 0) printf "%s", text }'; }

round_trip() {
  "$PROGRAM" decode diagram < sample > values
  "$PROGRAM" build diagram < values | cmp - sample
}

# 120,000 fields, all with the same name.
{ echo "$ruler"; echo "$border"; repeat 5000 "$(repeat 24 '|R')|\n$border\n"; } > diagram
{ repeat 5000 a1b2c3; echo; } > sample
round_trip
test "$(tail -n 1 values)" = 'R 120000 = 1'

# One field of 20,000 rows.
inside=$(repeat 47 ' ')
{ echo "$ruler"; echo "$border"; repeat 19999 "|$inside|\n+$inside+\n"; echo "|$inside|"; echo "$border"; } > diagram
{ repeat 20000 a1b2c3; echo; } > sample
round_trip
test "$("$PROGRAM" layout diagram | tail -n 1)" = 'Total: 480000 bits'

# The same field, with a mark on its last row.
{ echo "$ruler"; echo "$border"; repeat 19999 "|$inside|\n+$inside+\n"; printf '|%-47s|\n' '(signed)'; echo "$border"; } > diagram
round_trip
test "$(cut -c 1-24 values)" = 'signed = -0x5e4d3c5e4d3c'

# A value of 4 MiB.
cat > diagram <<END
$ruler
$border
|                    Length                     |
$border
~             Value (Length bytes)              ~
$border
END
{ printf 400000; repeat 524288 0123456789abcdef; echo; } > sample
round_trip

# A remark of 60,000 words, on 10,000 lines.
{
  echo "$ruler"; echo "$border"; echo '|                    Length                     |'; echo "$border"
  echo '|               Value (24 bits) (               |'
  repeat 10000 '|         see Length for the whole tale         |\n'
  echo '|                       )                       |'; echo "$border"
} > diagram
test "$("$PROGRAM" layout diagram | tail -n 1)" = 'Total: 48 bits'

# 50,000 fields, each there only if the one before it isn't zero. A zero halfway ends the message.
{
  echo "$ruler"; echo "$border"; printf '| %-46s|\n%s\n' F0 "$border"
  awk -v border="$border" 'BEGIN {
    for (n = 1; n < 50000; n++) printf "| %-46s|\n%s\n", "F" n " (if F" (n - 1) ")", border
  }'
} > diagram
{ repeat 25000 a1b2c3; echo 000000; } > sample
round_trip
test "$(tail -n 1 values)" = 'F25000 = 0'
