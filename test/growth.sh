#!/bin/sh
# Gives $PROGRAM files that it reads in a second or so, but that would take it minutes if its time
# grew with the square of their size.
set -eu

ruler=' 0 1 2 3 4 5 6 7 8 9 0 1 2 3 4 5 6 7 8 9 0 1 2 3 4 5 6 7 8 9 0 1'
border='+-+-+-+-+-+-+-+-+-+-+-+-+-+-+-+-+-+-+-+-+-+-+-+-+-+-+-+-+-+-+-+-+'

repeat() { awk -v count="$1" -v text="$2" 'BEGIN { while (count-- > 0) printf "%s", text }'; }

# Draws a row of one box, whose label may take many lines, and the border below it.
box() {
  printf '%s\n' "$1" | fold -s -w 60 | awk '{ printf "| %-62s|\n", $0 }'
  echo "$border"
}

# Lays out the rows on standard input, and checks the exit code and part of the last line printed.
expect_layout() {
  { echo "$ruler"; echo "$border"; cat; } > diagram
  code=0
  timeout 30 "$PROGRAM" layout diagram > out 2>&1 || code=$?
  if [ "$code" != "$2" ] || ! tail -n 1 out | grep -qF -- "$3"; then
    echo "$1: expected exit code $2 and '$3', but got $code and '$(tail -c 200 out)'"
    exit 1
  fi
}

{ box "$(repeat 64000 'ab ')"; box "Value (see $(repeat 64000 'cd ') too)"; } |
  expect_layout 'a long name' 3 'diagram:3: the name that starts'

# A word such as `_` adds nothing to a name, so a name's length doesn't stop the search for one.
{ box Len; box "Value (see $(repeat 128000 '_ ') too)"; } |
  expect_layout 'a note of underscores' 0 'Total: 64 bits'
