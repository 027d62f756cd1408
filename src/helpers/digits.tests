// The models keep bits as a string of 0s and 1s. This uses none of the program.

pub fn hex_of(digits: Str) -> Text {
  nibbles =
    digits.bytes.chunks(4).map(nibble => nibble.parse_digits(2) else panic("they're binary"))
  nibbles.map(nibble => Int(nibble).hex(1)).join("")
}
