# Notes

## Open questions about the spec
None.

## Rules that must always hold
1. Every bit belongs to exactly one field, which in a sample is one that's present. None is skipped or
   counted twice.
2. A size in a label is obeyed whole or refused. A width, a range of bits included, has to be the
   width that's drawn, and a present field whose length is given by an earlier field has exactly that
   length. README.md says what isn't taken for a size.
3. Building a message and decoding it gives back the same values, and no others but lengths that were
   worked out.
4. A value that its field can't hold is refused, and never truncated or wrapped around.
5. A drawing that can't be measured exactly is refused with the line at fault, and never guessed at.
   So no row is lost to a line that divides it from the next.
6. Whether a tall box is refused never depends on how tall the other rows are.
7. In every message that's built or decoded, a field is present exactly when its condition is true.
8. A field decodes as negative exactly when it's signed and its first bit is set.

## Other rules
These are the ones that neither SPEC.md nor README.md gives.

Drawings:
- A ruler may count up or down, by last digits or byte by byte. A line of tens above it is ignored.
- A ruler of fewer than 8 numbers, more than 4 columns apart, usually counts bytes, so it's refused.
  Any other is read as bits.
- A short row in the middle of a diagram is refused, since the rest of that row would belong to no
  field. The last row may be short, and so may one that ends in a variable field with a soft wall.
- Soft walls don't stand for rows that aren't drawn, so `~ Key (256 bits) ~` on one row of 32 is
  refused.
- Columns are counted as a terminal shows them, with a tab stop every 8.
- Text beside the boxes is refused, and so is a border that's dashed, dotted or only partly open.
  So is a line that's ruled across a row with no `+`, such as `|-------|` or `|-- body --|`, however
  it's spaced, and even if it stops short of the walls. One mark in each box, as in `|-|-|-|`, is
  part of the names that are written downward.
- A wall between boxes is `|`. A stroke such as `│` is refused. Between two bits, so is a `!`, or a
  `:` or `~` with a space on each side. Other marks are part of the label, as in `Data + Padding`,
  and so are `!=` and the colon of a range that's all on one line, as in `Addr[15 : 0]`.
- In an open border, `==` is taken for a piece of a ruled line unless it's the sign of a test.
- A row is what lies between two borders, open or closed. Some authors mean each line as a row, so a
  row of two or more lines that's one box of the ruler's full width, and has a blank line, is refused
  unless its field has a labeled width that agrees, has a length or takes the rest.
- A diagram goes on across a blank line if a row comes next, and across an RFC's page break. It's
  refused if any other text is followed by a row that has no top border of its own, or if only dots
  come between it and more rows.
- After an RFC's page break, rows may have their own top border.
- A fault in a label is reported at its field's first line. If two lines disagree, such as a row and
  its border, the refusal names one of them.
- `list` exits with 0 even if it shows a diagram as refused.

Labels:
- What's in parentheses isn't part of a name, unless the box has nothing else in it.
- The limit on a name counts Unicode code points, and not its notes or the number given to a repeat.
  A note has no limit, unless it's all there is for a name.
- A number alone in parentheses is always a width in bits, so `Reserved (0)` is refused. One in
  square brackets is part of the name, as in `Source [1]`. Square brackets are read as parentheses
  are if they end with a unit, have a part that starts with a width, or may give a size. So
  `Data[Length]` is refused for having no unit.
- A number with no unit or parentheses is only a width in `Name:16`. In `Key [16]`, `Key <16>` and
  `Reserved 2` it's part of the name, and isn't checked.
- Two decimal numbers with a colon between them, alone in square brackets or parentheses, are a range
  of bits, in either order and with both ends included. It's a width of the whole field, even inside
  a note, as in `Low (Addr[15:0])`. But in a note that names an earlier field, as `(Len[7:0] bytes)`
  does, the range in that name is the earlier field's. `(15:0, signed)` gives no width.
- `(high 16)`, `(width: 16)`, `(bits 0-15)` and `(16 low-order bits)` are widths too. `(bit 7)` is
  only a position. A number alone between semicolons is a width, as in `(16; MBZ)`, and a remark
  such as `max` counts there as it does between commas.
- A type of 8, 16, 24, 32, 64 or 128 bits, such as `(u16)` or `uint32_t count`, is a width. An array
  of them, such as `u8[4]`, is refused. So is a count of them other than one, such as `(Count u16)`
  or `(4 u16 entries)`.
- A name with any other amount and unit, such as `Key, two bytes` or `Key 16b`, is refused unless its
  size is labeled.
- Full-width brackets and digits, as in `（１６）`, are read and printed as ASCII ones.
- Only a note with a unit, as in `(Length bytes)`, says which field gives a length. Nothing is
  inferred from a field's being called Length.
- A note that puts a number or an earlier field's name beside a unit, or in arithmetic, is obeyed or
  refused. So `(Length in bytes)` is refused if there's an earlier field called Length, and is a
  remark if there isn't. A number and any other word, as in `(2 Oktette)` or `(4 entries)`, is
  refused too, unless the word is a unit of time.
- A length needs brackets. A name with an earlier field and a unit among other words, such as
  `Value, Total bytes`, is refused unless its size is labeled. `Total Bytes` is only a name. A note
  of an earlier field and a plural, such as `(Count entries)`, is refused for having no unit.
- A width in a name that ends a larger amount, as in `Key 2 x 32 bits`, is refused.
- Dots between two numbers, as in `Addr[7..0]`, are a range and not an ellipsis, and a name shows it
  as `7-0`. It may be of bits, values or sizes, so its field is refused unless it has a width, a
  length or another mark of being variable. Either number may have a sign, a base or a unit, as in
  `-40..+85`, `00h..FFh` and `1s..60s`. A name such as `Variable-length Data`, or a remark such as
  `(null-terminated)` or `(repeated)`, is refused in the same way.
- A label never fixes a value. `V=2` is only a name.
- `(cont'd)`, `[cont.]`, `(ctd.)`, `(continuation)` and `, continued` are the same as `(cont.)`.
  Outside brackets a mark has to be in lower case, so `Is Continued` is a name. `Key Continued` is
  refused right after a field called Key. A note such as `(continues)` or `(cont. below)` is refused.
- The text in a box with open borders is one label. If a later row or border repeats all of the name
  so far, in any case and with any notes, that counts once. A part of the name is more of it.
- Boxes of the same name that aren't joined are separate fields, so `Key` above `Key` gives `Key` and
  `Key 2`. They're numbered by the drawing, whichever are present. A blank box is called `Unnamed`.
- In a length or a test, a repeated name means the latest such field, and is refused if that comes
  right after another of the same name.
- A width that isn't exact, such as `(16/64)`, `(0-40 bytes)`, `(4 bytes max)` or `(32) x 4`, is
  refused.
- A size is refused beside a remark such as `max` or `repeated`. A length is also refused beside one
  such as `padded to 4`, `minus 2` or `including header`, even if the remark changes nothing.
- A size is refused if `x`, `*`, `×`, `+`, `-` or `/` joins it to a number, an earlier field or
  another size, anywhere in its label: `4 x (Len bytes)`, `(16 bits, x4)` or `(16 bits) + 4 (if K)`.
  A length is also refused beside `mod 4`, `<< 2` and the like, which a fixed width takes to be about
  its value.
- A length may add and subtract earlier fixed fields, and multiply them by numbers, in up to 1,000
  levels of parentheses. The size that a variable field is drawn at doesn't matter.

Signed fields:
- A mark of being signed is a note, or a part of one between commas, that's `signed` alone or gives a
  width and has that word, in any case. So is `(16; MBZ; signed)`, and a type that gives its field's
  width and starts with `i` or `s`, such as `INT16`. Nothing else counts.
- A field that would be signed is refused if any of its labels says `unsigned`, `not signed` or
  `non-signed`, even in its name. A condition that tests a field called Unsigned doesn't count.
- Square brackets that are read as parentheses may have a mark, as in `Step [8 bits, signed]`.
- A mark on any row holds for the whole field, so a later box may have just `(cont.) (signed)`. A
  box that has a mark, and no name outside its notes, only names a field that has no other name.
- `(signed)` is a mark even after a field called Signed. On a field that has a length or takes the
  rest it's a remark, and is refused wherever another would be.
- `build` may work out a negative value for a signed field, as for `(Extra + 4 bytes)`.
- `-0` is 0 for a signed field. Any other field refuses it, as a value or in a test.

Conditions:
- A condition is a note, or a part of one between commas, that's `if` and then tests. It may be in
  square brackets, and `if`, `and` and `or` may be in any case. It's never a box's name.
- `and` or `or` is part of a name that's drawn with that word, but `P or T` tests P and T even if
  there's a field called Port.
- `(if K, or S)` isn't a condition, since the comma would cut off part of it. Nor is
  `(if cont)`, which is a mark that the box is continued. `(if Cont)` tests a flag of that name.
- A field that may be absent, but has no condition that says just when, is refused with advice on how
  to write one. That's one marked `(optional)` or `(may be absent)`, even as `(optional, if K)`. It's
  also one where `if`, `iff`, `when` or `unless` starts a clause that isn't a condition, as in
  `(16 bits; if K)`, `(absent if K)`, `Key, if any` and `Key if K`, and one with a test beside its
  condition, as in `(if K, S = 1)` and `(if K) or S`. If the field takes the rest, those words are
  passed over, so `(if K, S = 1)` only tests K.
- A condition on any of a field's rows holds for the whole field, and two different ones are refused.
  They're the same if they have the same tests in the same order, however those are spelled, so `K`
  is `k != 0x0`. `layout` prints the first.
- A test's number has to fit its field whatever the comparison, so a field of 4 bits can't be tested
  with `< 16`. A dash or a typeset minus may stand for its `-`.
- A box is drawn, and checked, as it is when present. Only the last field may take the rest, even
  with a condition.
- In `layout`, terms such as `size(Key)` come first, in the order drawn. A field that takes the rest
  has none.

Messages:
- An absent field's own length is ignored, even if negative, and `build` refuses even `0x` for it.
- A sample is exactly one message, so bits that are left over are refused, as is a negative length.
- A message is never padded. It has to fill whole hexadecimal digits, and whole bytes if a field
  that's present takes the rest.
- A sample may be in groups of whole bytes, with spaces, `:`, `,` or `-` between them, and `0x`
  before each. A word whose only colon is at its end is taken for a dump's offset. So is the start of
  a real message that looks like one, such as `0000 35` or `0000 0x35`.
- `decode` prints a fixed field in decimal up to 64 bits, and in hexadecimal above that.
