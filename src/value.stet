// How a field's value is written.
import big { Nat, power }
import system
import ./bits { Bits, from_binary, from_hex, number, of_number, to_binary, to_hex, to_number }
import ./layout { Field, Width }
import ./sample { BadMessage }

// A wider field is usually an address or a key, which means nothing in decimal.
const max_decimal_bits = 64

// A fixed field is a number. A variable one has a digit for every bit or four, to show its length.
pub fn written(width: Width, bits: [Bool], prefers_hex: Bool) -> Text {
  if width is not :fixed(_) {
    return if bits.size % 4 == 0 { "0x{to_hex(bits)}" } else { "0b{to_binary(bits)}" }
  }

  if bits.size <= max_decimal_bits and not prefers_hex { return "{to_number(bits)}" }
  "0x{to_hex(List.filled(bits.size.round_up(4) - bits.size, false) + bits)}"
}

pub fn read(field: Field, text: Str) -> Bits {
  :fixed(width) = field.width else {
    return read_digits(text) else fail BadMessage {
      message: "`{field.name}` varies in length, so it needs digits such as 0x00ff or 0b101, and not `{text}`",
    }
  }

  value = read_number(text) else fail BadMessage {
    message: "`{field.name}` needs a number such as 12, 0xc or 0b1100, and not `{text}`",
  }

  fitted(field.name, value, width)
}

pub fn fitted(name: Str, value: Nat, width: Size) -> Bits {
  // A value is refused just when it's too large for the field, and otherwise it's kept whole.
  claim succeeds == (value.value() < power(2, width))
  claim if succeeds { result.size == width and number(result) == value.value() }

  of_number(value, width) else fail BadMessage {
    message: "{value} is too large for `{name}`, which has {width.with_noun("bit", "bits")}",
  }
}

fn read_number(text: Str) -> Nat? {
  (radix, digits) = split_prefix(text)
  Nat.parse_radix(digits, radix, system.no_limit)
}

fn read_digits(text: Str) -> Bits? {
  match split_prefix(text) {
    (16, digits) => from_hex(digits)
    (2, digits) => from_binary(digits)
    else => none
  }
}

// Returns the radix and the digits.
fn split_prefix(text: Str) -> (Int, Str) {
  match text.first_bytes(2) {
    "0x" | "0X" => (16, text[2..])
    "0b" | "0B" => (2, text[2..])
    else => (10, text)
  }
}
