# Reviews

## 2027-01-07, of 4c099eb (signed fields)
Tried about 350 labels and drawings by hand: marks of a sign in each place, values at the ends of
their ranges, and signs with lengths, conditions and continued boxes. Also documents that were cut
short, doubled, indented, fenced or split by a page, and files of up to 6 MB, none of which took a
second. Of 18,000 random inputs, a third were drawings with signs and conditions, which decoded as a
separate model did and built back. The rest were damaged examples and nonsense labels, and none
caused a panic.

### Bugs, worst first
**1. A count of typed items is read as one item.**

     0 1 2 3 4 5 6 7 8 9 0 1 2 3 4 5
    +-+-+-+-+-+-+-+-+-+-+-+-+-+-+-+-+
    |             Count             |
    +-+-+-+-+-+-+-+-+-+-+-+-+-+-+-+-+
    ~   Items (Count u16 entries)   ~
    +-+-+-+-+-+-+-+-+-+-+-+-+-+-+-+-+
    ~              Data             ~
    +-+-+-+-+-+-+-+-+-+-+-+-+-+-+-+-+

- Input: `decode FILE 0002 0001 0002 abcd`.
- Right: `Items = 0x00010002` and `Data = 0xabcd`, or else exit 3, as for `(Count 16-bit entries)`,
  `(Count entries)` and `(i16[Count])`. The label gives a length from an earlier field, and NOTES.md
  says that such a field has exactly that length, and that an array of a type is refused.
- Did: exits 0 with `Count = 2`, `Items = 1` and `Data = 0x0002abcd`. `layout` shows Items as a
  fixed 16 bits, and `build FILE count=2 items=1 data=0xabcd` prints `00020001abcd`, which is an
  item short.
- `(Count u16)`, `(Count i16 samples)`, `(Count uint16_t values)` and `(array of Count u16)` do the
  same. So do the constant counts `(4 u16 entries)` and `(two i16 samples)`, on a box of 16 bits.

**2. A width isn't checked if a word such as `signed` comes between its number and its unit.**

     0 1 2 3 4 5 6 7 8 9 0 1 2 3 4 5
    +-+-+-+-+-+-+-+-+-+-+-+-+-+-+-+-+
    |       A (8 signed bits)       |
    +-+-+-+-+-+-+-+-+-+-+-+-+-+-+-+-+

- Input: `layout FILE`.
- Right: exit 3, as for `(8-bit signed)` and `(8 reserved bits)`. SPEC.md refuses a labeled width
  that isn't the one drawn, and NOTES.md says that a number beside a unit is obeyed or refused.
- Did: exits 0 with a field of 16 bits, and `build FILE a=300` prints `012c`.
- `(24 least significant bits)`, `(8 low-order bits)`, `(8 high bits)`, `(3 unsigned bytes)` and
  `(1 signed byte)` are accepted on that box too.
- The sign is lost as well. With `A (16 signed bits)` or `A (2 signed bytes)`, `decode FILE ec01`
  prints `A = 60417`, and `a=-20` is refused. Each is a width with the word `signed` in it, so by the
  ticket the value is -5119, as it is for `(signed 16 bits)`. The program's own messages call such
  a field "16 signed bits".

**3. A field that takes the rest is refused for `(if Step = -1)`.**

     0 1 2 3 4 5 6 7 8 9 0 1 2 3 4 5
    +-+-+-+-+-+-+-+-+-+-+-+-+-+-+-+-+
    |         Step (signed)         |
    +-+-+-+-+-+-+-+-+-+-+-+-+-+-+-+-+
    ~      Data (if Step = -1)      ~
    +-+-+-+-+-+-+-+-+-+-+-+-+-+-+-+-+

- Input: `layout FILE`.
- Right: Data takes the rest, with no condition, as for `(if Step != -1)`. The ticket lets such a
  field have an `(if ...)` that isn't a condition, README.md names a negative number as one, and
  NOTES.md says that this very note is passed over.
- Did: exits 3, saying that the note "may give a size: write it as `(16 bits)` or `(Length bytes)`".
- `(if Step == -1)` and `(if Step & 1)` are refused in the same words. On a fixed field a refusal is
  right, but it's this one, and NOTES.md says that it shows how to write a condition.

### Gaps, for the owner to decide
README.md or NOTES.md allows each of these. Each was tried, and may give a wrong answer with exit 0.
- **A field that's called unsigned may be signed.** `unsigned int16 a`, `(16 bits not signed)` and
  `(u16, index into i16 table)` all decode `ec01` as -5119. Should marks that disagree be refused?
- **A field that's called signed may be unsigned.** `(signed integer)`, `(signed byte)`, `(S16)` and
  `(i12)` mark nothing, and the last two aren't checked as widths. `layout` shows no signs.
- **A little-endian type is read in network order.** `(u16le)` and `(le16)` count as widths, but
  decode `ec01` as 60417 and not 492. `(s16le)` gives -5119, so even the sign is wrong.
- **A condition may be dropped.** `Key if K`, `(16 bits; if K)`, `(i16 if K)` and `(absent if K)` are
  always present, and so is a field that takes the rest if its condition has a misspelled name.
- **Part of a condition may be dropped.** `(if K, S = 1)` and `(if K) (or S)` only test K, and
  `(if K = 0x1, 0x2)` is false when K is 2.
- **Some wrong widths pass.** `(zwei Oktette)` and `F2bits` aren't checked, and `A [8]` and
  `(7:0, signed)` are accepted on a box of 16 bits.
- **A ruler of bytes from `0` to `7` is read as bits,** so each field is an eighth of its size.
- **Rows may be lost or gained.** Rows with their own top border are left out after a blank line,
  and an unrelated table that starts the next page is added to the diagram.
- **Some dumps' offsets are decoded as data,** as in `0010  00 35` and `0000  0035 0400`.

## 2027-01-07, of 05f86d6 (a second look at the same code)
Looked where the review above didn't, and left its three bugs alone. Tried about 200 cases by hand:
ranges of values, arithmetic outside a note, lines between rows, diagrams among Markdown and other
drawings, and the command line with links, pipes and closed or full streams. A sample of 30 MB, a
value of 2 million digits and a file of 30,000 diagrams each took under a second.

Two separate models found no wrong answer. Of 5,100 drawings with open borders, missing walls,
vertical names and page breaks, 4,960 were laid out, decoded and built rightly. The other 140 were
refused, each at a field that runs off its row with no wall. For 2,400 layouts with lengths and
conditions, the offsets and total that `layout` printed were right, as was each length that `build`
worked out.

### Bugs, worst first
**1. A range of values that ends in a signed number makes a fixed field take the rest.**

     0 1 2 3 4 5 6 7 8 9 0 1 2 3 4 5
    +-+-+-+-+-+-+-+-+-+-+-+-+-+-+-+-+
    |             Sensor            |
    +-+-+-+-+-+-+-+-+-+-+-+-+-+-+-+-+
    |    Temp (signed, -40..+85)    |
    +-+-+-+-+-+-+-+-+-+-+-+-+-+-+-+-+

- Input: `decode FILE 0001 ffec`, and `build FILE sensor=1 temp=0x123456`.
- Right: exit 3, as for `(signed, -40..85)`, or else `Temp = -20` and a refusal of the large value.
  NOTES.md says that dots between two numbers are a range and not an ellipsis.
- Did: exits 0 with `Temp = 0xffec`, and builds `0001123456`, with 24 bits in a box of 16.
  `temp=0x14` builds `000114`, which is a byte short, and `temp=-20` is refused.
- `(-128..-1)`, `[-90..+90]`, `(0b00..0b11)`, `(00h..FFh)`, `(1s..60s)` and `(0%..100%)` take the
  rest too. A width doesn't help: `(i16, -40..+85)` is refused as both fixed and variable, though
  `(i16, -40..85)` works.

**2. Arithmetic beside a size's note is dropped.**

     0 1 2 3 4 5 6 7 8 9 0 1 2 3 4 5
    +-+-+-+-+-+-+-+-+-+-+-+-+-+-+-+-+
    |              Len              |
    +-+-+-+-+-+-+-+-+-+-+-+-+-+-+-+-+
    ~     Data, 4 x (Len bytes)     ~
    +-+-+-+-+-+-+-+-+-+-+-+-+-+-+-+-+
    ~              Tail             ~
    +-+-+-+-+-+-+-+-+-+-+-+-+-+-+-+-+

- Input: `decode FILE 0001 aabbccdd ee`.
- Right: exit 3, as for `Data (Len bytes) x 4`, or else `Data = 0xaabbccdd` and `Tail = 0xee`.
  NOTES.md says that a field has exactly its given length, and refuses `(32) x 4` and a length
  beside `minus 2`.
- Did: exits 0 with `Data, 4 x = 0xaa` and `Tail = 0xbbccddee`.
- `Data 4 * (Len bytes)`, `Data (Len bytes) x4` and `Data (Len bytes) / 2` also get just Len bytes.
  `Data, Len x (16 bits)`, `Data (16 bits) x4` and `Data (16 bits, x4)` get one item of 16 bits.
- `Data (Len bytes) + 4` is refused, but with `(if Len)` or `[1]` after it, it gets Len bytes.

**3. Some dotted, dashed and titled lines merge the rows beside them.**

     0 1 2 3 4 5 6 7 8 9 0 1 2 3 4 5
    +-+-+-+-+-+-+-+-+-+-+-+-+-+-+-+-+
    |              Type             |
    +........... options ...........+
    |             Value             |
    +-+-+-+-+-+-+-+-+-+-+-+-+-+-+-+-+

- Input: `decode FILE 0001 0002`.
- Right: exit 3, as for that line with no title, or drawn with `~`. NOTES.md refuses a dashed or
  dotted border, and a line that's ruled across a row with no `+`, such as `|-- body --|`.
- Did: exits 0 with the one field `Type options Value = 0x00010002`, which takes any length.
- With one of these lines instead, `layout` exits 0 with one field of 16 bits, so a row is lost:

      |------------  body  -----------|
      |-  -  -  -  -  -  -  -  -  -  -|
      |  ---------------------------  |

**4. A good diagram is refused because of what comes later in its document.**

     0 1 2 3 4 5 6 7 8 9 0 1 2 3 4 5
    +-+-+-+-+-+-+-+-+-+-+-+-+-+-+-+-+
    |      Type     |      Len      |
    +-+-+-+-+-+-+-+-+-+-+-+-+-+-+-+-+

    The client sends it first.

    Client      Server
    |           |
    +---------->|

- Input: `layout FILE`.
- Right: Type and Len, of 8 bits each. SPEC.md is for diagrams in protocol documents, and the chart
  is no part of this one. NOTES.md refuses text that's followed by a row with no top border, but no
  reader would take the chart for a row.
- Did: exits 3 at the sentence, saying that its text is outside the boxes. It does so with 80
  lines of prose before the chart too, and nothing points to the chart. A tree drawn with `|` and
  `+--` has the same effect.
- A diagram is also refused, with "the last row has no border below it", if it's fenced by `~~~` or
  `....`, or followed by a blank line and a Markdown table, at its own indent.

### More gaps, for the owner to decide
README.md or NOTES.md allows each of these. Each was tried, and may give a wrong answer with exit 0.
- **A remark may change a length unnoticed.** `(Len bytes, pad to 4)`, `(Len bytes, with padding)`
  and `(Len bytes, includes header)` are just Len bytes, though `padded` and `including` are refused.
- **A remark may be taken for a length.** After a field called Reserved, `Pad (reserved bits)` has
  as many bits as that field's value, which is usually none.
- **A condition may test another field than it seems to.** With flags `S` and, further on, `s`,
  `Key (if S)` tests `s`. `layout` prints `(if S)`, though it lists the tested field as `s 2`.
- **A full-width comma hides a note.** `（Len bytes，if Len）` gives neither a length nor a condition,
  though full-width brackets are read.
- **A variable field may be read as fixed,** as `Data (*)`, `Data (n)`, `Data[]` and QUIC's
  `Length (i)` are in a box with solid walls. `Power (VAR)` takes the rest.
- **Rows are lost after a page break that isn't in an RFC's form,** if the new page draws the border
  again. A footer of `Page 7` does it, and so does a header with a blank line in it.
