// The units that a width or a length is written in.
import big { Integer }
import ./tokens { Token }

// If the tokens start with a width, returns it in bits, and how many tokens it takes.
pub fn width_at(tokens: [Token]) -> (Integer, Int)? {
  if not (try tokens.first()).is_number() { return none }
  unit_at = if (try tokens.get(1)).is_dash() { 2 } else { 1 }
  bits = try unit_bits(try tokens.get(unit_at))
  (tokens[0].number().mul_int(bits), unit_at + 1)
}

pub fn unit_bits(token: Token) -> Int? {
  if token.is_among(["bit", "bits"]) { return 1 }
  if token.is_among(["byte", "bytes", "octet", "octets"]) { 8 } else { none }
}

// In "32-bit words", the number is the size of a word and not of the field.
pub fn is_word_unit(token: Token) -> Bool { token.is_among(["words", "units", "blocks"]) }
