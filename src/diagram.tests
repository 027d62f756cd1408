import ./document
import ./helpers/draw_rows { draw_bytes, ruled, ruler_of }
import ./helpers/read_back { complaint, layout_of, summary }

// Lists the fields of a drawing under a ruler of eight bits, or says why it's refused.
fn fields(lines: [Str]) -> Text {
  summary(layout_of("{ruler_of(8)}\n{lines.join("\n")}")) catch e { complaint(e) }
}

const unsure = "is only there in some messages, and the drawing can't say which: replace that note with a condition on earlier fixed fields, such as `(if K)` or `(if Len = 126)`"

// ---- Rulers, rows and borders ----

test "rows follow one another, and the last may be short" {
  expect fields([
    ruled,
    "|  A  |    B    |",
    "+=====+=+=======|",
    "|   C   |",
    "+-------+",
    "Figure 1",
  ]) == "A: 3, B: 5, C: 4"
}

test "a ruler that counts bytes isn't read as one of bits" {
  border = "+--------+--------+--------+--------+"
  lines = [
    "    0        1        2        3",
    border,
    "|  Type  |  Code  |     Length      |",
    border,
  ]
  expect layout_of(lines.join("\n")) fails Refusal { line: 1, .. }
}

test "bits that belong to no field are refused" {
  expect fields([ruled, "|   A   |   B   |", ruled, "|   C   |", ruled, "|   D   |", "+-+-+-+-+"])
    == "line 5: the row stops after 4 of its 8 bits, so the rest belong to no field"
  expect fields([ruled, "|   A   |", ruled])
    == "line 2: the border has to end where the boxes do, after 4 bits"
}

test "a damaged drawing is refused, and not cut short" {
  row = "|   A   |   B   |"
  expect fields([ruled]) == "line 2: the diagram has no rows"
  expect fields([ruled, row, ruled, row]) == "line 5: the last row has no border below it"
  expect fields([ruled, row, ruled, ruled])
    == "line 5: there's no row between this border and the one above"
  expect fields([ruled, row, ruled, "      ...", ruled, row, ruled])
    == "line 5: the row has to start with a wall under the ruler's first bit"
  expect fields([ruled, row, " " + ruled])
    == "line 4: the border has to start under the ruler's first bit"
  expect fields([ruled, row, "+-+-+ +-+-+-+-+-+"]) == "line 4: the border is broken in column 6"
  expect fields([ruled, row, "+------+--------+"])
    == "line 4: the `+` in column 8 is in the middle of a bit"
}

test "a border that's only partly open is refused" {
  row = "|       A       |"
  expect fields([ruled, row, "+ - - - - - - - +", row, ruled])
    == "line 4: the border is broken in column 2"
  expect fields([ruled, row, "+-+-+-+-+       +", row, ruled])
    == "line 4: the border is broken in column 10"
}

test "a dotted border doesn't join the rows that it parts" {
  expect fields([ruled, "|       A       |", "+...............+", "|       B       |", ruled])
    == "line 4: the border is broken in column 2"
}

test "two rows aren't read as one if the border between them has no corners" {
  expect fields([ruled, "|       A       |", "|---------------|", "|       B       |", ruled])
    == "line 4: the line may be a border, and a border has to have `+` at its corners"
}

test "two rows aren't read as one if the line between them has a title" {
  expect fields([ruled, "|       A       |", "|---- body -----|", "|       B       |", ruled])
    == "line 4: the line may be a border, and a border has to have `+` at its corners"
}

test "a tall box that may stand for several rows is refused" {
  start = [ruled, "|   A   |   B   |", ruled, "|               |"]
  expect fields(start + ["|      Key      |", ruled])
    == "line 5: `Key` may be one row or several: mark its rows with `+`, or label its width"
  expect fields([ruled, "|   A   |  Key  |", "+-+-+-+-+       |", start[3], start[3], ruled])
    == "line 3: `Key` may be one row or several: mark its rows with `+`, or label its width"
  expect fields(start + ["|    Key (8)    |", ruled]) == "A: 4, B: 4, Key: 8"
  expect fields([ruled, "|               |", "|      Key      |", ruled])
    == "line 3: `Key` may be one row or several: mark its rows with `+`, or label its width"
}

// ---- Walls ----

test "a soft wall says that a box's length varies" {
  row = each(
    "~     Data      ~",
    "/     Data      /",
    "//    Data     //",
    ":     Data      :",
    ".     Data      .",
    "|     Data      :",
  )
  expect fields([ruled, row, ruled]) == "Data: rest"
  expect fields([ruled, "|               |", row, "|               |", ruled]) == "Data: rest"
  expect fields([ruled, row, ruled, "|       A       |", ruled]).contains("varies in length")
}

test "a soft wall doesn't excuse a label from agreeing with the drawing" {
  expect fields([ruled, "~    Key (8)    ~", ruled]) == "Key: 8"
  expect fields([ruled, "~   Key (256)   ~", ruled])
    == "line 3: `Key` is labeled as 256 bits wide, but drawn as 8"
}

test "bits after a soft wall can't be skipped if the box's width is fixed" {
  expect fields(["+-+-+-+-+", "| A (4) ~", ruled, "|       B       |", ruled])
    == "line 3: `A` stops short of its row's end, so the rest of the row belongs to no field"
}

test "a box may trail off, and so may its borders" {
  expect fields([ruled, "| Type| Data ...", "+-+-+-+-+-+-"]) == "Type: 3, Data: rest"
  expect fields([ruled, "| Type| Data ...", "+-+-"])
    == "line 4: the border has to end where the boxes do, after 3 bits"
}

test "a soft wall between two boxes is refused" {
  expect fields([ruled, "|   A   :   B   |", ruled])
    == "line 3: column 9 may be a wall, and a wall between boxes has to be `|`"
}

test "two boxes aren't read as one if the wall between them isn't a `|`" {
  expect fields([ruled, "|   A   {each("│", "!")}   B   |", ruled])
    == "line 3: column 9 may be a wall, and a wall between boxes has to be `|`"
}

test "two boxes aren't read as one if the stroke between them is out of line" {
  expect fields([ruled, "|  A   │    B   |", ruled])
    == "line 3: column 8 may be a wall, and a wall between boxes has to be `|`"
}

// ---- Gaps in a drawing ----

test "a row isn't lost by being taken for a page's footer or header" {
  expect fields([
    ruled,
    "|       A       |",
    ruled,
    "| Base [Page 0] |",
    ruled,
    "|       B       |",
    ruled,
  ]) == "A: 8, Base [Page 0]: 8, B: 8"
  expect fields([
    ruled,
    "|   A   |   B",
    ruled,
    "\u{c}",
    "       B",
    ruled,
    "    |     C     |",
    ruled,
  ]) == "line 3: the row has no wall at its right end, but doesn't go on in the next row"
}

test "a row with soft walls isn't lost in a drawing with a blank line after each line" {
  expect fields([ruled, "", "|       A       |", "", ruled, "", "~     Data      ~", "", ruled])
    == "A: 8, Data: rest"
}

test "the rows after a footer that isn't an RFC's aren't lost" {
  expect fields([
    ruled,
    "|       A       |",
    ruled,
    "",
    "Page 7",
    "\u{c}",
    "|       B       |",
    ruled,
  ]) == "line 6: the text in column 1 is outside the boxes"
}

test "the rows after an ellipsis aren't lost" {
  expect fields([
    ruled,
    "|    First      |",
    ruled,
    "",
    "      ...",
    "",
    ruled,
    "|     Last      |",
    ruled,
  ]) == "line 6: the row has to start with a wall under the ruler's first bit"
}

// ---- Fields of several rows ----

test "an open border joins the boxes above and below it" {
  expect fields([
    ruled,
    "| A |           |",
    "+-+-+           +",
    "|   Link-Layer  |",
    "+    Address    +",
    "|   (26 bits)   |",
    "|       +-+-+-+-+",
    "|       |   B   |",
    ruled,
  ]) == "A: 2, Link-Layer Address: 26, B: 4"
}

test "an opening can't join bits that aren't next to each other" {
  row = "|   A   |   B   |"
  expect fields([ruled, row, "+-+-+-+-+       +", row, ruled])
    == "line 4: the border is broken in column 10"
}

test "a field can run off one row and onto the next" {
  start = "|   A   |   B"
  expect fields([ruled, start, ruled, "       B", ruled, "    |     C     |", ruled])
    == "A: 4, B: 14, C: 6"
  expect fields([ruled, start, ruled, "|       C       |", ruled])
    == "line 3: the row has no wall at its right end, but doesn't go on in the next row"
  expect fields([ruled, start, ruled])
    == "line 3: the row has no wall at its right end, but doesn't go on in the next row"
  expect fields([ruled, "    A   |   B   |", ruled])
    == "line 3: the row has to start with a wall under the ruler's first bit"
}

test "a field may start and end part of the way along a row" {
  expect fields([
    ruled,
    "|  N  |         |",
    "+-+-+-+         :",
    ":  V (N bytes)  :",
    ":         +-+-+-+",
    "|         |  B  |",
    ruled,
  ]) == "N: 3, V: 8*N, B: 3"
  expect fields(["+-+-+-+-+-+-+-+", "|N|V (N bits) ~", ruled, "|       B       |", ruled])
    == "N: 1, V: N, B: 8"
}

test "a label can say that its box continues the one before" {
  start = "|   A   | B (12)|"
  expect fields([ruled, start, ruled, "|   B (cont.)   |", ruled]) == "A: 4, B: 12"
  expect fields([ruled, start, ruled, "|  (continued)  |", ruled]) == "A: 4, B: 12"
  expect fields([ruled, start, ruled, "| (cont)|   C   |", ruled])
    == "line 3: `B` is labeled as 12 bits wide, but drawn as 8"
  expect fields([ruled, start, ruled, "|   A (cont.)   |", ruled])
    == "line 3: `B` is continued under another name, `A`"
  expect fields([ruled, "|   A (cont.)   |", ruled])
    == "line 3: `A (cont.)` has no field to continue"
}

test "a field isn't cut in two because of how its mark is spelled" {
  more = each("|  A (cont’d)   |", "|  A (CONT'D)   |", "|   A [cont.]   |")
  expect fields([ruled, "|       A       |", ruled, more, ruled]) == "A: 16"
}

test "a field isn't cut in two by a mark that isn't understood" {
  expect fields([ruled, "| A (continues) |", ruled, "|       A       |", ruled])
    == "line 3: `A` has the note `continues`: write just `(cont.)`, in each box after a field's first"
}

test "a name that may only continue the one before it is refused" {
  expect fields([ruled, "|       A       |", ruled, "|  A Continued  |", ruled])
    == "line 5: `A Continued` may be more of `A`: mark it with `(cont.)`, or rename it"
}

test "a width on any row of a field is checked" {
  open = "+               +"
  rows = each(
    ["|       A       |", ruled, "| A (cont.) (#) |"],
    ["|       A", ruled, "      A (#)     |"],
    ["|       A       |", open, "|     A (#)     |"],
    ["|       A       |", open, "|       (#)     |"],
    ["|       A       |", "+       (#)     +", "|               |"],
  )
  expect fields([ruled, rows.join("\n").replace("#) ", "16)"), ruled]) == "A: 16"
  expect fields([ruled, rows.join("\n").replace("#", "8"), ruled])
    == "line 3: `A` is labeled as 8 bits wide, but drawn as 16"
}

test "what one row says about a field holds for all of it" {
  first = "|       A       |"
  more = "|    (cont.)    |"
  expect fields([ruled, first, ruled, "~    (cont.)    ~", ruled]) == "A: rest"
  expect fields([ruled, first, "+               ~", "|               |", ruled]) == "A: rest"
  expect fields([ruled, "| A (variable)  |", ruled, more, ruled]) == "A: rest"
  expect fields([ruled, "| A (optional)  |", ruled, more, ruled]) == "line 3: `A` {unsure}"
  expect fields([ruled, "|    A (12)     |", ruled, "| (cont)~", ruled, "|       B       |", ruled])
    == "line 3: `A` stops short of its row's end, so the rest of the row belongs to no field"
}

// ---- Names ----

expect fields([ruled, "|R|R|   |   R   |", ruled]) == "R: 1, R 2: 1, Unnamed: 2, R 3: 4"

test "the number that's given to a repeat may take a name past its limit" {
  name = "a".repeat(300)
  expect layout_of(draw_bytes([name, name])).names() == [name, "{name} 2"]
}

test "a name that's repeated in an open box is read once" {
  expect fields([ruled, "|    Key (16)   |", "+               +", "|      Key      |", ruled])
    == "Key: 16"
}

// ---- Widths ----

test "a width in a label has to be the width that's drawn" {
  expect fields([ruled, "|A (3)| B 5 bits|", ruled]) == "A: 3, B: 5"
  expect fields([ruled, "|A (4)| B 5 bits|", ruled])
    == "line 3: `A` is labeled as 4 bits wide, but drawn as 3"
  expect fields([ruled, "|  A  |B 1 byte |", ruled])
    == "line 3: `B` is labeled as 8 bits wide, but drawn as 5"
  expect fields([ruled, "|8-bit A        |", "|      (7)      |", ruled])
    == "line 3: `A` is labeled as 7 bits wide, but drawn as 8"
}

test "a wrong width isn't passed over for being a type, or in other words" {
  expect fields([ruled, each("|    A (u16)    |", "|    A（16）    |"), ruled])
    == "line 3: `A` is labeled as 16 bits wide, but drawn as 8"
  expect fields([ruled, each("| A (2 Oktette) |", "| A, two bytes  |"), ruled]).contains("may give")
}

test "a label that doesn't give one width is refused" {
  expect fields([ruled, "|N|V (N bits)(7)|", ruled])
    == "line 3: `V` is labeled with a fixed width and a variable one"
  expect fields([ruled, "|N| V (N bits)  |", "| |  (N bytes)  |", ruled])
    == "line 3: `V` has two different lengths"
  expect fields([ruled, "|N| V (if any)  |", ruled]) == "line 3: `V` {unsure}"
}

test "a range in a label doesn't make its field take the rest" {
  expect fields([ruled, "|  Addr[7..0]   |", ruled])
    == "line 3: `Addr[7-0]` may vary in length: label its width, or mark it `(variable)`"
  expect fields([ruled, "|Addr[7..0] (8) |", ruled]) == "Addr[7-0]: 8"
}

test "a field that's said to vary or repeat isn't read as fixed" {
  expect fields([ruled, "| A [variable]  |", ruled]) == "A: rest"
  expect fields([ruled, "|A (8 bits min) |", ruled]) == "line 3: `8 bits min` isn't one exact width"
  expect fields([ruled, "| A (8) x 4     |", ruled])
    == "line 3: `A x 4` may be repeated, so its whole size has to be in one note"
}

test "a remark that changes a size isn't passed over" {
  start = [ruled, "|       N       |", ruled]
  expect fields(start + ["| V (N bytes,   |", "| padded to 4)  |", ruled])
    == "line 5: `V` has a remark that may change its length, which has to be all in one note"
  expect fields(start + ["|V (8, repeated)|", ruled])
    == "line 5: `V` has a remark that says that its size isn't exact"
  expect fields(start + ["|V (any length) |", ruled])
    == "line 5: `V` may vary in length: label its width, or mark it `(variable)`"
}

// ---- Lengths ----

test "a length comes from the latest field of that name" {
  length = "|      Len      |"
  value = "| V (Len bytes) |"
  expect fields([ruled, length, ruled, value, ruled, length, ruled, value, ruled])
    == "Len: 8, V: 8*Len, Len 2: 8, V 2: 8*Len 2"
}

test "a length has to come from an earlier field of fixed width" {
  expect fields([ruled, "| V (N bytes)   |", ruled, "|       N       |", ruled])
    == "line 3: `V` has the length `N bytes`, which needs an earlier field called `N`"
  expect fields([ruled, "|N| V (N bits)  |", ruled, "|  W (V bits)   |", ruled])
    == "line 5: `W` takes its length from `V`, which has no fixed width"
}

test "a length doesn't come from just the second half of its field" {
  halves = [ruled, "|  Len (high)   |", ruled, "|   Len (low)   |", ruled]
  expect fields(halves + ["| V (Len bytes) |", ruled])
    == "line 7: `V` takes its length from `Len`, and two fields in a row have that name"
}

test "a length isn't passed over for having no brackets, or an unknown unit or sign" {
  start = [ruled, "|       N       |", ruled]
  expect fields(start + ["|  V: N octets  |", ruled])
    == "line 5: `V: N octets` may give a length, which has to be a note such as `(Length bytes)`"
  expect fields(start + [each("| V (N entries) |", "|  V (N << 2)   |"), ruled])
    .contains("may give a size")
}

test "a variable field with no length takes the rest, so it has to be last" {
  expect fields([ruled, "| A | Data ...  |", ruled]) == "A: 2, Data: rest"
  expect fields([ruled, "| Data ...  | A |", ruled])
    == "line 3: `Data` varies in length and isn't last, so it needs a note such as `(Length bytes)`"
}

// ---- Whole drawings ----

const protocols: Str = embed "../examples/protocols.txt"

test "diagrams in the styles of several RFCs" {
  layouts = document.drawings(protocols).map(drawing => summary(read(drawing)))
  expect layouts == [
    "Source Port: 16, Destination Port: 16, Sequence Number: 32, Acknowledgment Number: 32, "
      + "Data Offset: 4, Reserved: 6, URG: 1, ACK: 1, PSH: 1, RST: 1, SYN: 1, FIN: 1, Window: 16, "
      + "Checksum: 16, Urgent Pointer: 16, Options: 32*Data Offset - 160, Data: rest",
    "Version: 4, Traffic Class: 8, Flow Label: 20, Payload Length: 16, Next Header: 8, "
      + "Hop Limit: 8, Source Address: 128, Destination Address: 128",
    "TTL: 32, RDLENGTH: 16, RDATA: 8*RDLENGTH",
    "Type: 8, Length: 8, Vendor-Id: 32, String: rest",
  ]
}

// Whichever character is changed, the drawing's 36 bits are all still there, or it's refused.
test "a slip of the pen never adds or loses a bit" {
  drawing = [
    " 0 1 2 3 4 5 6 7",
    ruled,
    "|A|B|     C     |",
    "+-+-+   +-+-+-+-+",
    "|       |   D",
    ruled,
    "    D   | E (8) |",
    ruled,
    "| (cont)|   F   |",
    ruled,
    "|   G   |",
    "+-+-+-+-+",
  ].join("\n")
  expect total_bits(drawing) == 36
  slip = each("", " ", "  ", "|", "+", "-", "~", ".", "(", "9", "x", "é", "\t", "\n")
  for at in 0..drawing.size {
    for damaged in [
      drawing[..at] + slip + drawing[at + 1..],
      drawing[..at] + slip + drawing[at..],
    ] {
      if total_bits(damaged) is some(bits) { expect (bits, damaged) == (36, damaged) }
    }
  }
}

// Returns none if there's no diagram, if it's refused, or if its size varies.
fn total_bits(text: Str) -> Int? {
  layout = read(try document.drawings(text).first()) catch _ { return none }
  var total = 0
  for field in layout.fields {
    :fixed(bits) = field.width else return none
    total += bits
  }

  total
}
