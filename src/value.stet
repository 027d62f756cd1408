// How a field's value is written.
import big { Nat, power }
import system
import ./bits {
  Bits, binary_value, from_binary, from_hex, hex_value, number, number_fits, of_number,
  padding_is_ignored, same_number_same_bits, spells, spells_in_binary, to_binary, to_hex, to_number,
}
import ./layout { Field, Width }
import ./sample { BadMessage }

// A wider field is usually an address or a key, which means nothing in decimal.
const max_decimal_bits = 64

spec fn radix_of(text: [u8]) -> Int {
  match text {
    ['0', 'x' | 'X', ..] => 16
    ['0', 'b' | 'B', ..] => 2
    else => 10
  }
}

// The number that a text spells, however large it is.
pub spec fn number_in(text: [u8]) -> Int? {
  radix = radix_of(text)
  digits = if radix == 10 { text } else { text[2..] }
  if digits.size == 0 or any digit in digits { digit_of(digit) >= radix } { return none }
  value_of_digits(digits, radix)
}

// Whether the text stands for exactly these bits, in a field of this width.
pub spec fn denotes(text: [u8], width: Width, bits: [Bool]) -> Bool {
  if width is :fixed(size) { return bits.size == size and number_in(text) == number(bits) }
  match radix_of(text) {
    16 => spells(text[2..], bits)
    2 => spells_in_binary(text[2..], bits)
    else => false
  }
}

// A fixed field is a number. A variable one has a digit for every bit or four, to show its length.
pub fn written(width: Width, bits: [Bool], prefers_hex: Bool) -> Text {
  claim if width is not :fixed(_) or (width == :fixed(bits.size) and bits.size > 0) {
    denotes(result, width, bits)
  }

  if width is not :fixed(_) {
    return if bits.size % 4 == 0 { "0x{to_hex(bits)}" } else { "0b{to_binary(bits)}" }
  }

  if bits.size <= max_decimal_bits and not prefers_hex { return to_number(bits).decimal() }
  zeros = List.filled(bits.size.round_up(4) - bits.size, false)
  proof padding_is_ignored(zeros, bits)  // They fill the first digit, and leave the number alone.
  padded = zeros + bits
  hex = to_hex(padded)
  proof hex_value(hex, padded)
  "0x{hex}"
}

pub fn read(field: Field, text: Str) -> Bits {
  // The field gets exactly the value that's written, so one that's too large is refused.
  claim if succeeds { denotes(text, field.width, result) }

  // No value that the field can hold is refused, and no text stands for two values.
  claim every bits: [Bool] {
    if denotes(text, field.width, bits) { succeeds and result == bits }
  }

  :fixed(width) = field.width else {
    return read_digits(text) else fail BadMessage {
      message: "`{field.name}` varies in length, so it needs digits such as 0x00ff or 0b101, and not `{text}`",
    }
  }

  value = read_number(text) else fail BadMessage {
    message: "`{field.name}` needs a number such as 12, 0xc or 0b1100, and not `{text}`",
  }

  prove every bits: [Bool] { number(bits) < power(2, bits.size) } by { number_fits(bits) }
  stored = fitted(field.name, value, width)
  prove every bits: [Bool] {
    if bits.size == width and number(bits) == number(stored) { bits == stored }
  } by {
    same_number_same_bits(bits, stored)
  }

  stored
}

// What `decode` prints for a value, `build` reads as the same bits.
pub proof fn value_reads_back(field: Field, bits: [Bool], prefers_hex: Bool) {
  require if field.width is :fixed(size) { size == bits.size and size > 0 }
  claim read(field, written(field.width, bits, prefers_hex)) == bits
}

pub fn fitted(name: Str, value: Nat, width: Size) -> Bits {
  // A value is refused just when it's too large for the field, and otherwise it's kept whole.
  claim succeeds == (value.value() < power(2, width))
  claim if succeeds { result.size == width and number(result) == value.value() }

  of_number(value, width) else fail BadMessage {
    message: "{value} is too large for `{name}`, which has {width.with_noun("bit", "bits")}",
  }
}

pub fn read_number(text: Str) -> Nat? {
  claim if result is some(value) {
    number_in(text) == value.value()
  } else {
    number_in(text) is none
  }

  (radix, digits) = split_prefix(text)
  if radix == 10 { return Nat.parse_decimal(digits, system.no_limit) }
  if digits.is_empty() { return none }
  bits = try read_digits(text)
  prove value_of_digits(digits, radix) == number(bits) by {
    if radix == 16 { hex_value(digits, bits) } else { binary_value(digits, bits) }
  }

  to_number(bits).magnitude
}

fn read_digits(text: Str) -> Bits? {
  match split_prefix(text) {
    (16, digits) => from_hex(digits)
    (2, digits) => from_binary(digits)
    else => none
  }
}

// Returns the radix and the digits.
fn split_prefix(text: Str) -> (Int, Str) {
  claim result.0 == radix_of(text) and result.1 == if result.0 == 10 { text } else { text[2..] }

  match text.first_bytes(2) {
    "0x" | "0X" => (16, text[2..])
    "0b" | "0B" => (2, text[2..])
    else => (10, text)
  }
}
