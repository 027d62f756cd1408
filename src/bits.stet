// Strings of bits, with the most significant first, and the numbers and digits that they stand for.
import big { Integer, Nat, power }

pub type Bits = List<Bool>

pub spec fn number(bits: [Bool]) -> Int {
  claim result >= 0

  last = bits.last() else return 0
  number(bits[..bits.size - 1]) * 2 + if last { 1 } else { 0 }
}

pub fn to_number(bits: [Bool]) -> Integer {
  claim result.value() == number(bits)

  // The first byte is the one that may be short.
  var bytes = List<u8>(), byte = 0
  for at, bit in bits {
    spec scale = 1 << (at - bits.size).floor_mod(8)

    invariant 0 <= byte < scale and big_endian(bytes) * scale + byte == number(bits[..at])

    byte = byte * 2 + if bit { 1 } else { 0 }
    if (bits.size - at) % 8 == 1 {
      bytes.push(u8(byte))
      byte = 0
    }
  }

  Nat.from_bytes(bytes).to_integer()
}

// Zeros in front don't change a number.
pub proof fn padding_is_ignored(zeros: [Bool], bits: [Bool]) {
  require every bit in zeros { not bit }
  claim number(zeros + bits) == number(bits)

  if bits.size > 0 {
    padding_is_ignored(zeros, bits[..bits.size - 1])
  } else if zeros.size > 0 {
    padding_is_ignored(zeros[..zeros.size - 1], bits)
  }
}

fn has_room(value: Nat, width: Size) -> Bool {
  claim result == (value.value() < power(2, width))

  value.bit_length() <= width
}

// Returns none if the number needs more than `width` bits.
pub fn of_number(value: Nat, width: Size) -> Bits? {
  // A number is refused just when it's too large, and otherwise it's kept whole.
  claim (result is none) == (value.value() >= power(2, width))
  claim if result is some(bits) { bits.size == width and number(bits) == value.value() }

  if not has_room(value, width) { return none }
  var bits = Bits()
  for place in reverse 0..width {
    invariant bits.size == width - place and number(bits) == value.value() / power(2, place)

    bits.push(value.has_bit(place))
  }

  bits
}

// In two's complement, the first bit counts against the number.
pub spec fn integer(bits: [Bool], is_signed: Bool) -> Int {
  if is_signed and bits.first() == true { number(bits) - power(2, bits.size) } else { number(bits) }
}

// Whether a number is in the range of a field of this width.
pub spec fn fits(value: Int, width: Int, is_signed: Bool) -> Bool {
  limit = power(2, width)
  if is_signed { -limit <= 2 * value < limit } else { 0 <= value < limit }
}

// The first bit is worth half of the numbers that the bits can spell.
proof fn first_bit_is_half(bits: [Bool]) {
  claim (bits.first() == true) == (2 * number(bits) >= power(2, bits.size))

  if bits.size > 1 { first_bit_is_half(bits[..bits.size - 1]) }
}

pub proof fn integer_fits(bits: [Bool], is_signed: Bool) {
  claim fits(integer(bits, is_signed), bits.size, is_signed)
  claim (integer(bits, is_signed) < 0) == (is_signed and bits.first() == true)
}

// A number has only one spelling in a given width.
pub proof fn same_integer_same_bits(left: [Bool], right: [Bool], is_signed: Bool) {
  claim if left.size == right.size and integer(left, is_signed) == integer(right, is_signed) {
    left == right
  }
}

pub fn to_integer(bits: [Bool], is_signed: Bool) -> Integer {
  claim result.value() == integer(bits, is_signed)

  unsigned = to_number(bits)
  if is_signed and bits.first() == true { unsigned.sub(power_of_two(bits.size)) } else { unsigned }
}

// It takes no longer for a wide field, since it doesn't spell out the bits.
pub fn can_hold(value: Integer, width: Size, is_signed: Bool) -> Bool {
  claim result == fits(value.value(), width, is_signed)

  if value.is_zero() { return true }
  if not is_signed { return value.sign() > 0 and has_room(value.magnitude, width) }

  // One bit is for the sign. In two's complement, -128 takes as many bits as 127.
  largest = if value.sign() < 0 { value.add_int(1) } else { value }
  width > 0 and has_room(largest.magnitude, width - 1)
}

pub fn of_integer(value: Integer, width: Size, is_signed: Bool) -> Bits? {
  // A number is refused just when it's out of range, and otherwise it's kept whole, with its sign.
  claim (result is not none) == fits(value.value(), width, is_signed)
  claim if result is some(bits) {
    bits.size == width and integer(bits, is_signed) == value.value()
  }

  if not can_hold(value, width, is_signed) { return none }
  unsigned = if value.sign() < 0 { value.add(power_of_two(width)) } else { value }
  bits = try of_number(unsigned.magnitude, width)
  proof first_bit_is_half(bits)
  bits
}

fn power_of_two(exponent: Size) -> Integer {
  claim result.value() == power(2, exponent)

  Integer.from_int(1).shl(exponent)
}

// Whether the text is these bits in hexadecimal, in either case.
pub spec fn spells(hex: [u8], bits: [Bool]) -> Bool {
  bits.size == 4 * hex.size and every at in 0..hex.size {
    hex[at].to_digit(16) is some(digit) and digit == nibble(bits, 4 * at)
  }
}

spec fn nibble(bits: [Bool], at: Int) -> Int {
  (if bits.get(at) == true { 8 } else { 0 })
    + (if bits.get(at + 1) == true { 4 } else { 0 })
    + (if bits.get(at + 2) == true { 2 } else { 0 })
    + (if bits.get(at + 3) == true { 1 } else { 0 })
}

pub fn to_hex(bits: [Bool]) -> Text {
  require bits.size % 4 == 0
  claim spells(result, bits)

  var hex = ""
  for at in 0..bits.size / 4 {
    var digit = 0
    for offset in 0..4 {
      digit = digit * 2 + if bits[4 * at + offset] { 1 } else { 0 }
    }

    hex.push(u8(if digit < 10 { '0' + digit } else { 'a' + digit - 10 }))
  }

  hex
}

pub fn from_hex(hex: [u8]) -> Bits? {
  claim (result is none) == hex.any(byte => byte.to_digit(16) is none)
  claim if result is some(bits) { spells(hex, bits) }

  var bits = Bits()
  for at, byte in hex {
    invariant spells(hex[..at], bits)

    digit = try byte.to_digit(16)
    bits.extend([digit / 8 == 1, digit / 4 % 2 == 1, digit / 2 % 2 == 1, digit % 2 == 1])
  }

  bits
}

pub proof fn hex_reads_back(bits: [Bool]) {
  require bits.size % 4 == 0
  claim from_hex(to_hex(bits)) is some(read_back) and read_back == bits
}

pub proof fn same_hex_same_bits(hex: [u8], left: [Bool], right: [Bool]) {
  claim if spells(hex, left) and spells(hex, right) { left == right }
}

pub proof fn hex_value(hex: [u8], bits: [Bool]) {
  require spells(hex, bits)
  claim value_of_digits(hex, 16) == number(bits)

  if hex.size > 0 { hex_value(hex[..hex.size - 1], bits[..bits.size - 4]) }
}

pub spec fn spells_in_binary(digits: [u8], bits: [Bool]) -> Bool {
  digits.size == bits.size and every at in 0..bits.size {
    digits[at] == if bits[at] { '1' } else { '0' }
  }
}

pub fn to_binary(bits: [Bool]) -> Text {
  claim spells_in_binary(result, bits)

  var digits = ""
  for bit in bits {
    digits.push(if bit { '1' } else { '0' })
  }

  digits
}

pub fn from_binary(digits: [u8]) -> Bits? {
  claim (result is none) == digits.any(byte => byte is not '0' | '1')
  claim if result is some(bits) { spells_in_binary(digits, bits) }

  if digits.all(byte => byte is '0' | '1') { digits.map(byte => byte == '1') } else { none }
}

pub proof fn binary_value(digits: [u8], bits: [Bool]) {
  require spells_in_binary(digits, bits)
  claim value_of_digits(digits, 2) == number(bits)

  if bits.size > 0 {
    binary_value(digits[..digits.size - 1], bits[..bits.size - 1])
  }
}
