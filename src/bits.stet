// Strings of bits, with the most significant first, and the numbers and digits that they stand for.
import big { Integer, Nat, power }

pub type Bits = List<Bool>

pub spec fn number(bits: [Bool]) -> Int {
  claim result >= 0

  last = bits.last() else return 0
  number(bits[..bits.size - 1]) * 2 + if last { 1 } else { 0 }
}

pub fn to_number(bits: [Bool]) -> Integer {
  claim result.value() == number(bits)

  var total = Integer.from_int(0)
  for bit in bits {
    total = total.mul_int(2).add_int(if bit { 1 } else { 0 })
  }

  total
}

// Returns none if the number needs more than `width` bits.
pub fn of_number(value: Nat, width: Size) -> Bits? {
  // A number is refused just when it's too large, and otherwise it's kept whole.
  claim (result is none) == (value.value() >= power(2, width))
  claim if result is some(bits) { bits.size == width and number(bits) == value.value() }

  if value.bit_length() > width { return none }
  var bits = Bits()
  for place in reverse 0..width {
    invariant bits.size == width - place and number(bits) == value.value() / power(2, place)

    bits.push(value.has_bit(place))
  }

  bits
}

// Whether the text is these bits in hexadecimal, in either case.
pub spec fn spells(hex: [u8], bits: [Bool]) -> Bool {
  bits.size == 4 * hex.size and every at in 0..hex.size {
    hex[at].to_digit(16) is some(digit) and digit == nibble(bits, 4 * at)
  }
}

spec fn nibble(bits: [Bool], at: Int) -> Int {
  (if bits.get(at) == true { 8 } else { 0 })
    + (if bits.get(at + 1) == true { 4 } else { 0 })
    + (if bits.get(at + 2) == true { 2 } else { 0 })
    + (if bits.get(at + 3) == true { 1 } else { 0 })
}

pub fn to_hex(bits: [Bool]) -> Text {
  require bits.size % 4 == 0
  claim spells(result, bits)

  var hex = ""
  for at in 0..bits.size / 4 {
    var digit = 0
    for offset in 0..4 {
      digit = digit * 2 + if bits[4 * at + offset] { 1 } else { 0 }
    }

    hex.push(u8(if digit < 10 { '0' + digit } else { 'a' + digit - 10 }))
  }

  hex
}

pub fn from_hex(hex: [u8]) -> Bits? {
  claim (result is none) == hex.any(byte => byte.to_digit(16) is none)
  claim if result is some(bits) { spells(hex, bits) }

  var bits = Bits()
  for at, byte in hex {
    invariant spells(hex[..at], bits)

    digit = try byte.to_digit(16)
    bits.extend([digit / 8 == 1, digit / 4 % 2 == 1, digit / 2 % 2 == 1, digit % 2 == 1])
  }

  bits
}

pub proof fn hex_reads_back(bits: [Bool]) {
  require bits.size % 4 == 0
  claim from_hex(to_hex(bits)) is some(read_back) and read_back == bits
}

pub fn to_binary(bits: [Bool]) -> Text {
  var digits = ""
  for bit in bits {
    digits.push(if bit { '1' } else { '0' })
  }

  digits
}

pub fn from_binary(digits: [u8]) -> Bits? {
  if digits.all(byte => byte is '0' | '1') { digits.map(byte => byte == '1') } else { none }
}
