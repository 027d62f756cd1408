// A whole message in hexadecimal.
import ./bits { Bits, from_hex, to_hex }
import ./layout { Layout }

// A sample, or a list of values, that isn't a message of the layout.
pub data BadMessage { message: Text }

const separators = ascii_set(" \t\r\n:,-")

// The digits may be in groups, as in "45 00", "45:00" or "0x45, 0x00".
pub fn read(layout: Layout, text: Str) -> Bits {
  var bits = Bits()
  for group in text.split_in(separators) {
    if group.is_empty() { continue }

    // "0x1 0x2" means two bytes, so it mustn't be read as the one byte 12.
    if bits.size % 8 != 0 {
      fail BadMessage { message: "a group of the sample's digits stops in the middle of a byte" }
    }

    digits = group.strip_prefix("0x") else group.strip_prefix("0X") else group
    bits.append(from_hex(digits) else fail not_hex(digits))
  }

  check_whole(layout, bits.size)
  bits
}

pub fn written(layout: Layout, bits: [Bool]) -> Text {
  check_whole(layout, bits.size)
  if bits.size % 4 != 0 {
    fail BadMessage {
      message: "the message has {bits.size} bits, which don't fill whole hexadecimal digits",
    }
  }

  to_hex(bits)
}

fn not_hex(digits: Str) -> BadMessage {
  stray = digits.char_list().first_where(char => char.to_digit(16) is none)
    else panic("`from_hex` only refuses a character that isn't a digit")
  BadMessage { message: "the sample has `{stray}`, which isn't a hexadecimal digit" }
}

// A field that takes the rest would hide a dropped digit, so then a message has to be whole bytes.
fn check_whole(layout: Layout, size: Size) {
  if size % 8 != 0 and layout.fields.any(field => field.width is :rest) {
    fail BadMessage { message: "the message has {size} bits, which isn't a whole number of bytes" }
  }
}
