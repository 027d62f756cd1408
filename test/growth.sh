#!/bin/sh
# Gives $PROGRAM files that it reads in a second or so, but that would take it minutes if its time
# grew with the square of their size.
set -eu

ruler=' 0 1 2 3 4 5 6 7 8 9 0 1 2 3 4 5 6 7 8 9 0 1 2 3 4 5 6 7 8 9 0 1'
border='+-+-+-+-+-+-+-+-+-+-+-+-+-+-+-+-+-+-+-+-+-+-+-+-+-+-+-+-+-+-+-+-+'

repeat() { awk -v count="$1" -v text="$2" 'BEGIN { while (count-- > 0) printf "%s", text }'; }

# Draws a row of one box, whose label may take many lines, and the border below it.
box() {
  printf '%s\n' "$1" | fold -s -w 60 | awk '{ printf "| %-62s|\n", $0 }'
  echo "$border"
}

# Lays out the rows on standard input, and checks the exit code and part of the last line printed.
expect_layout() {
  { echo "$ruler"; echo "$border"; cat; } > diagram
  code=0
  timeout 30 "$PROGRAM" layout diagram > out 2>&1 || code=$?
  if [ "$code" != "$2" ] || ! tail -n 1 out | grep -qF -- "$3"; then
    echo "$1: expected exit code $2 and '$3', but got $code and '$(tail -c 200 out)'"
    exit 1
  fi
}

{ box "$(repeat 64000 'ab ')"; box "Value (see $(repeat 64000 'cd ') too)"; } |
  expect_layout 'a long name' 3 'diagram:3: the name that starts'

# A word such as `_` adds nothing to a name, so a name's length doesn't stop the search for one.
{ box Len; box "Value (see $(repeat 128000 '_ ') too)"; } |
  expect_layout 'a note of underscores' 0 'Total: 64 bits'

# Notes of each kind of word, after the longest name that's allowed.
for word in 'ab' 'ab _' 'ab,' '(ab)' '[63:32]' 'cont x'; do
  { box "$(repeat 99 'ab ')xyz"; box "Value (see $(repeat $((128000 / ${#word})) "$word ") too)"; } |
    expect_layout "a note of '$word'" 0 'Total: 64 bits'
done

# A label that goes on through open borders is put together a line at a time. This letter has three
# bytes, which makes a long label of fewer lines.
text=$(repeat 63 'ḁ')
{ box 'Value ... [if' | sed '$d'; repeat 120000 "+$text+\n|$text|\n"; box ']'; } |
  expect_layout 'a note across open borders' 0 'Total: 0 bits, and then Value'

# The rows after a gap are gathered a border at a time, if there's text between them.
{ box Len; echo; repeat 128000 "text\n$(box Len | sed '$d')\n$border\n"; } |
  expect_layout 'text between rows' 3 'diagram:6: the text in column 1 is outside the boxes'

# Each width in a note is checked for what's on either side of it.
for word in 'u32' 'ab; u32;' 'if ab'; do
  { box Len; box "Value (see $(repeat 64000 "$word ") too)"; } |
    expect_layout "a note of '$word'" 0 'Total: 64 bits'
done

# So is each note, and each row of an open box is checked for a repeat of the name.
box "$(repeat 64000 'ab ')$(repeat 64000 '(32) ')" |
  expect_layout 'many notes after a long name' 3 'diagram:3: the name that starts'
key=$(printf '%-63s' 'Key [variable]')
{ box Key | sed '$d'; repeat 60000 "+$key+\n|$key|\n"; echo "$border"; } |
  expect_layout 'a name on every row' 0 'Total: 0 bits, and then Key'
