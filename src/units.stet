// The units that a width or a length is written in.
import big { Integer }
import ./tokens { Token }

// Words that may come with a width and don't change it, as in "(high 32 bits)".
pub const qualifiers: List<Str> = [
  "high", "low", "order", "upper", "lower", "most", "least", "significant", "first", "last",
  "signed", "unsigned", "-",
]

// If the tokens start with a width, such as "16-bit" or "8 low-order bits", returns it in bits, and
// how many tokens it takes.
pub fn width_at(tokens: [Token]) -> (Integer, Int)? {
  if not (try tokens.first()).is_number() { return none }
  unit_at = if (try tokens.get(1)).is_dash() {
    2
  } else {
    1 + try tokens[1..].find_where(token => not token.is_among(qualifiers))
  }

  bits = try unit_bits(try tokens.get(unit_at))
  (tokens[0].number().mul_int(bits), unit_at + 1)
}

pub fn unit_bits(token: Token) -> Int? {
  if token.is_among(["bit", "bits"]) { return 1 }
  if token.is_among(["byte", "bytes", "octet", "octets"]) { 8 } else { none }
}

// A number of these is about a field's value, and not its size.
pub const time_units: List<Str> = ["s", "ms", "us", "ns", "sec", "second", "seconds", "minutes"]

const type_names: List<Str> = ["u", "i", "s", "f", "be", "le", "int", "uint", "sint", "float"]

// The width of a type such as "u16", "u16be" or "uint32_t". "S8" is likelier to be a name.
pub fn type_bits(token: Token) -> Int? {
  digits_at = try token.text.bytes.find_where(byte => byte.is_digit())
  name = token.text[..digits_at]
  if name is "I" | "S" | "F" or not type_names.has(name.lower_ascii()) { return none }
  rest = token.text[digits_at..].lower_ascii()
  bits = try rest.trim_suffix("_t").trim_suffix("be").trim_suffix("le").to_int()
  if bits is 8 | 16 | 24 | 32 | 64 | 128 { bits } else { none }
}

pub fn is_signed_type(token: Token) -> Bool {
  type_bits(token) is not none and token.text[0].lower_ascii() is 'i' | 's'
}

// In "32-bit words", the number is the size of a word and not of the field.
pub fn is_word_unit(token: Token) -> Bool { token.is_among(["words", "units", "blocks"]) }
