# Reviews

## 2027-01-07, of 4c099eb (signed fields)
Tried about 350 labels and drawings by hand: marks of a sign in each place, values at the ends of
their ranges, and signs with lengths, conditions and continued boxes. Also documents that were cut
short, doubled, indented, fenced or split by a page, and files of up to 6 MB, none of which took a
second. Of 18,000 random inputs, a third were drawings with signs and conditions, which decoded as a
separate model did and built back. The rest were damaged examples and nonsense labels, and none
caused a panic.

### Bugs, worst first
**1. A count of typed items is read as one item.**

     0 1 2 3 4 5 6 7 8 9 0 1 2 3 4 5
    +-+-+-+-+-+-+-+-+-+-+-+-+-+-+-+-+
    |             Count             |
    +-+-+-+-+-+-+-+-+-+-+-+-+-+-+-+-+
    ~   Items (Count u16 entries)   ~
    +-+-+-+-+-+-+-+-+-+-+-+-+-+-+-+-+
    ~              Data             ~
    +-+-+-+-+-+-+-+-+-+-+-+-+-+-+-+-+

- Input: `decode FILE 0002 0001 0002 abcd`.
- Right: `Items = 0x00010002` and `Data = 0xabcd`, or else exit 3, as for `(Count 16-bit entries)`,
  `(Count entries)` and `(i16[Count])`. The label gives a length from an earlier field, and NOTES.md
  says that such a field has exactly that length, and that an array of a type is refused.
- Did: exits 0 with `Count = 2`, `Items = 1` and `Data = 0x0002abcd`. `layout` shows Items as a
  fixed 16 bits, and `build FILE count=2 items=1 data=0xabcd` prints `00020001abcd`, which is an
  item short.
- `(Count u16)`, `(Count i16 samples)`, `(Count uint16_t values)` and `(array of Count u16)` do the
  same. So do the constant counts `(4 u16 entries)` and `(two i16 samples)`, on a box of 16 bits.

**2. A width isn't checked if a word such as `signed` comes between its number and its unit.**

     0 1 2 3 4 5 6 7 8 9 0 1 2 3 4 5
    +-+-+-+-+-+-+-+-+-+-+-+-+-+-+-+-+
    |       A (8 signed bits)       |
    +-+-+-+-+-+-+-+-+-+-+-+-+-+-+-+-+

- Input: `layout FILE`.
- Right: exit 3, as for `(8-bit signed)` and `(8 reserved bits)`. SPEC.md refuses a labeled width
  that isn't the one drawn, and NOTES.md says that a number beside a unit is obeyed or refused.
- Did: exits 0 with a field of 16 bits, and `build FILE a=300` prints `012c`.
- `(24 least significant bits)`, `(8 low-order bits)`, `(8 high bits)`, `(3 unsigned bytes)` and
  `(1 signed byte)` are accepted on that box too.
- The sign is lost as well. With `A (16 signed bits)` or `A (2 signed bytes)`, `decode FILE ec01`
  prints `A = 60417`, and `a=-20` is refused. Each is a width with the word `signed` in it, so by the
  ticket the value is -5119, as it is for `(signed 16 bits)`. The program's own messages call such
  a field "16 signed bits".

**3. A field that takes the rest is refused for `(if Step = -1)`.**

     0 1 2 3 4 5 6 7 8 9 0 1 2 3 4 5
    +-+-+-+-+-+-+-+-+-+-+-+-+-+-+-+-+
    |         Step (signed)         |
    +-+-+-+-+-+-+-+-+-+-+-+-+-+-+-+-+
    ~      Data (if Step = -1)      ~
    +-+-+-+-+-+-+-+-+-+-+-+-+-+-+-+-+

- Input: `layout FILE`.
- Right: Data takes the rest, with no condition, as for `(if Step != -1)`. The ticket lets such a
  field have an `(if ...)` that isn't a condition, README.md names a negative number as one, and
  NOTES.md says that this very note is passed over.
- Did: exits 3, saying that the note "may give a size: write it as `(16 bits)` or `(Length bytes)`".
- `(if Step == -1)` and `(if Step & 1)` are refused in the same words. On a fixed field a refusal is
  right, but it's this one, and NOTES.md says that it shows how to write a condition.

### Gaps, for the owner to decide
README.md or NOTES.md allows each of these. Each was tried, and may give a wrong answer with exit 0.
- **A field that's called unsigned may be signed.** `unsigned int16 a`, `(16 bits not signed)` and
  `(u16, index into i16 table)` all decode `ec01` as -5119. Should marks that disagree be refused?
- **A field that's called signed may be unsigned.** `(signed integer)`, `(signed byte)`, `(S16)` and
  `(i12)` mark nothing, and the last two aren't checked as widths. `layout` shows no signs.
- **A little-endian type is read in network order.** `(u16le)` and `(le16)` count as widths, but
  decode `ec01` as 60417 and not 492. `(s16le)` gives -5119, so even the sign is wrong.
- **A condition may be dropped.** `Key if K`, `(16 bits; if K)`, `(i16 if K)` and `(absent if K)` are
  always present, and so is a field that takes the rest if its condition has a misspelled name.
- **Part of a condition may be dropped.** `(if K, S = 1)` and `(if K) (or S)` only test K, and
  `(if K = 0x1, 0x2)` is false when K is 2.
- **Some wrong widths pass.** `(zwei Oktette)` and `F2bits` aren't checked, and `A [8]` and
  `(7:0, signed)` are accepted on a box of 16 bits.
- **A ruler of bytes from `0` to `7` is read as bits,** so each field is an eighth of its size.
- **Rows may be lost or gained.** Rows with their own top border are left out after a blank line,
  and an unrelated table that starts the next page is added to the diagram.
- **Some dumps' offsets are decoded as data,** as in `0010  00 35` and `0000  0035 0400`.
