// How a field's value is written.
import big { Integer, Nat }
import system
import ./bits {
  Bits, binary_value, fits, from_binary, from_hex, hex_value, integer, integer_fits, number,
  of_integer, of_number, padding_is_ignored, same_integer_same_bits, spells, spells_in_binary,
  to_binary, to_hex, to_integer, to_number,
}
import ./layout { Field }
import ./sample { BadMessage }

// A wider field is usually an address or a key, which means nothing in decimal.
const max_decimal_bits = 64

spec fn radix_of(text: [u8]) -> Int {
  match text {
    ['0', 'x' | 'X', ..] => 16
    ['0', 'b' | 'B', ..] => 2
    else => 10
  }
}

// The number that a text spells, however large it is.
pub spec fn number_in(text: [u8]) -> Int? {
  radix = radix_of(text)
  digits = if radix == 10 { text } else { text[2..] }
  if digits.size == 0 or any digit in digits { digit_of(digit) >= radix } { return none }
  value_of_digits(digits, radix)
}

// Only a signed field's number may have a `-`.
pub spec fn integer_in(text: [u8], is_signed: Bool) -> Int? {
  if is_signed and text is ['-', ..] { -(try number_in(text[1..])) } else { number_in(text) }
}

// Whether the text stands for exactly these bits, in this field.
pub spec fn denotes(text: [u8], field: Field, bits: [Bool]) -> Bool {
  if field.width is :fixed(size) {
    return bits.size == size and integer_in(text, field.is_signed) == integer(bits, field.is_signed)
  }

  match radix_of(text) {
    16 => spells(text[2..], bits)
    2 => spells_in_binary(text[2..], bits)
    else => false
  }
}

// A fixed field is a number. A variable one has a digit for every bit or four, to show its length.
pub fn written(field: Field, bits: [Bool], prefers_hex: Bool) -> Text {
  claim if field.width is not :fixed(_) or (field.width == :fixed(bits.size) and bits.size > 0) {
    denotes(result, field, bits)
  }

  // A value is negative exactly when its field is signed and its first bit is set.
  claim (result.get(0) == '-') == (field.is_signed and bits.first() == true)

  if field.width is not :fixed(_) {
    return if bits.size % 4 == 0 { "0x{to_hex(bits)}" } else { "0b{to_binary(bits)}" }
  }

  if not (field.is_signed and bits.first() == true) { return written_number(bits, prefers_hex) }
  proof integer_fits(bits, true)
  magnitude = of_number(to_integer(bits, is_signed: true).magnitude, bits.size)
    else panic("a magnitude has no more bits than its field")
  "-{written_number(magnitude, prefers_hex)}"
}

fn written_number(bits: [Bool], prefers_hex: Bool) -> Text {
  claim if bits.size > 0 { number_in(result) == number(bits) }

  if bits.size <= max_decimal_bits and not prefers_hex { return to_number(bits).decimal() }
  zeros = List.filled(bits.size.round_up(4) - bits.size, false)
  proof padding_is_ignored(zeros, bits)  // They fill the first digit, and leave the number alone.
  padded = zeros + bits
  hex = to_hex(padded)
  proof hex_value(hex, padded)
  "0x{hex}"
}

pub fn read(field: Field, text: Str) -> Bits {
  // The field gets exactly the value that's written, so one that's too large is refused.
  claim if succeeds { denotes(text, field, result) }

  // No value that the field can hold is refused, and no text stands for two values.
  claim every bits: [Bool] {
    if denotes(text, field, bits) { succeeds and result == bits }
  }

  :fixed(width) = field.width else {
    return read_digits(text) else fail BadMessage {
      message: "`{field.name}` varies in length, so it needs digits such as 0x00ff or 0b101, and not `{text}`",
    }
  }

  value = read_integer(text, field.is_signed) else {
    examples = if field.is_signed { "12, -12, 0xc or -0b1100" } else { "12, 0xc or 0b1100" }
    fail BadMessage {
      message: "`{field.name}` needs a number such as {examples}, and not `{text}`",
    }
  }

  prove every bits: [Bool] {
    fits(integer(bits, field.is_signed), bits.size, field.is_signed)
  } by {
    integer_fits(bits, field.is_signed)
  }

  stored = fitted(field.name, value, width, field.is_signed)
  prove every bits: [Bool] {
    if bits.size == width and integer(bits, field.is_signed) == value.value() { bits == stored }
  } by {
    same_integer_same_bits(bits, stored, field.is_signed)
  }

  stored
}

// What `decode` prints for a value, `build` reads as the same bits.
pub proof fn value_reads_back(field: Field, bits: [Bool], prefers_hex: Bool) {
  require if field.width is :fixed(size) { size == bits.size and size > 0 }
  claim read(field, written(field, bits, prefers_hex)) == bits
}

pub fn fitted(name: Str, value: Integer, width: Size, is_signed: Bool) -> Bits {
  // A value is refused just when the field can't hold it, and otherwise it's kept whole.
  claim succeeds == fits(value.value(), width, is_signed)
  claim if succeeds {
    result.size == width and integer(result, is_signed) == value.value()
  }

  of_integer(value, width, is_signed) else fail BadMessage {
    message: "{value} is {excess_for(name, value)}, which has {room(width, is_signed)}",
  }
}

// Says which way a value is out of a field's range, as in "too small for `Step`".
pub fn excess_for(name: Str, value: Integer) -> Text {
  "too {if value.negative { "small" } else { "large" }} for `{name}`"
}

// Such as "8 bits" or "8 signed bits".
pub fn room(width: Size, is_signed: Bool) -> Text {
  kind = if is_signed { "signed " } else { "" }
  width.with_noun("{kind}bit", "{kind}bits")
}

pub fn read_integer(text: Str, is_signed: Bool) -> Integer? {
  claim if result is some(value) {
    integer_in(text, is_signed) == value.value()
  } else {
    integer_in(text, is_signed) is none
  }

  if is_signed and text.strip_prefix("-") is some(magnitude) {
    return (try read_number(magnitude)).to_integer().neg()
  }

  (try read_number(text)).to_integer()
}

fn read_number(text: Str) -> Nat? {
  claim if result is some(value) {
    number_in(text) == value.value()
  } else {
    number_in(text) is none
  }

  (radix, digits) = split_prefix(text)
  if radix == 10 { return Nat.parse_decimal(digits, system.no_limit) }
  if digits.is_empty() { return none }
  bits = try read_digits(text)
  prove value_of_digits(digits, radix) == number(bits) by {
    if radix == 16 { hex_value(digits, bits) } else { binary_value(digits, bits) }
  }

  to_number(bits).magnitude
}

fn read_digits(text: Str) -> Bits? {
  match split_prefix(text) {
    (16, digits) => from_hex(digits)
    (2, digits) => from_binary(digits)
    else => none
  }
}

// Returns the radix and the digits.
fn split_prefix(text: Str) -> (Int, Str) {
  claim result.0 == radix_of(text) and result.1 == if result.0 == 10 { text } else { text[2..] }

  match text.first_bytes(2) {
    "0x" | "0X" => (16, text[2..])
    "0b" | "0B" => (2, text[2..])
    else => (10, text)
  }
}
