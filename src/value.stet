// How a field's value is written.
import ./bits { to_binary, to_hex, to_number }
import ./layout { Width }

// A wider field is usually an address or a key, which means nothing in decimal.
const max_decimal_bits = 64

// A fixed field is a number. A variable one has a digit for every bit or four, to show its length.
pub fn written(width: Width, bits: [Bool], prefers_hex: Bool) -> Text {
  if width is not :fixed(_) {
    return if bits.size % 4 == 0 { "0x{to_hex(bits)}" } else { "0b{to_binary(bits)}" }
  }

  if bits.size <= max_decimal_bits and not prefers_hex { return "{to_number(bits)}" }
  "0x{to_hex(List.filled(bits.size.round_up(4) - bits.size, false) + bits)}"
}
