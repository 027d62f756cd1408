// A whole message in hexadecimal.
import ./bits { Bits, from_hex, spells, to_hex }
import ./layout { Layout }
import ./message { conforms, end_to_end }

// A sample, or a list of values, that isn't a message of the layout.
pub data BadMessage { message: Text }

const separators = ascii_set(" \t\r\n:,-")

// A sample's digits, without what's between its groups or in front of each.
pub spec fn digits_in(text: Str) -> [u8] {
  text.split_in(separators).flat_map(group => digits_of(group))
}

spec fn digits_of(group: [u8]) -> [u8] {
  if group is ['0', 'x' | 'X', ..] { group[2..] } else { group }
}

// Whether a message of this many bits can be written with no padding, if it has these values. With
// no values, every condition is false, which leaves what's asked of any message.
pub spec fn is_whole(layout: Layout, values: [Bits], size: Int) -> Bool {
  size % 4 == 0 and (size % 8 == 0 or not has_rest(layout, values))
}

spec fn has_rest(layout: Layout, values: [Bits]) -> Bool {
  any field in layout.fields { field.width is :rest and field.is_there(values) }
}

// Whether the text is one line, of just these bits' digits.
spec fn is_line_of(text: [u8], bits: [Bool]) -> Bool {
  text.last() == '\n' and spells(text[..text.size - 1], bits)
}

spec fn is_hex_line(text: [u8]) -> Bool {
  text.last() == '\n' and every at in 0..text.size - 1 { text[at].to_digit(16) is not none }
}

// Whether the text is the message that has these values, and each has its field's size.
pub spec fn is_sample_of(layout: Layout, text: [u8], values: [Bits]) -> Bool {
  bits = end_to_end(values)
  conforms(layout, values) and is_whole(layout, values, bits.size) and is_line_of(text, bits)
}

// The digits may be in groups, as in "45 00", "45:00" or "0x45, 0x00".
pub fn read(layout: Layout, text: Str) -> Bits {
  // No digit is skipped, added or moved.
  claim if succeeds {
    spells(digits_in(text), result) and is_whole(layout, [], result.size)
  }

  // What `build` prints is never refused.
  claim if is_hex_line(text) and is_whole(layout, [], 4 * (text.size - 1)) {
    succeeds and is_line_of(text, result)
  }

  if text.has(':') { check_has_no_offset(text) }
  groups = text.split_in(separators)
  prove if is_hex_line(text) {
    groups.size == 2 and groups[0] == text.bytes[..text.size - 1] and groups[1].size == 0
  }

  check_first_is_no_offset(groups)
  var bits = Bits()
  for at, group in groups {
    invariant spells(groups[..at].flat_map(done => digits_of(done)), bits)
    invariant if is_hex_line(text) and at > 0 { is_line_of(text, bits) }

    if group.is_empty() { continue }

    // "0x1 0x2" means two bytes, so it mustn't be read as the one byte 12.
    if bits.size % 8 != 0 {
      fail BadMessage { message: "a group of the sample's digits stops in the middle of a byte" }
    }

    digits = without_prefix(group)
    bits.append(from_hex(digits) else fail not_hex(digits))
  }

  if layout.fields.any(field => field.width is :rest and field.condition is none) {
    check_whole_bytes(bits.size)
  }

  bits
}

pub fn written(layout: Layout, values: [Bits], bits: [Bool]) -> Text {
  claim succeeds == is_whole(layout, values, bits.size)
  claim if succeeds { spells(result, bits) }

  check_whole(layout, values, bits.size)
  if bits.size % 4 != 0 {
    fail BadMessage {
      message: "the message has {bits.size} bits, which don't fill whole hexadecimal digits",
    }
  }

  to_hex(bits)
}

// A dump starts each line with an offset, such as "0x0010:", whose digits aren't the message's.
fn check_has_no_offset(text: Str) {
  if text.words().first_where(word => word.find(':') == word.size - 1) is some(offset) {
    fail BadMessage { message: "the sample has `{offset}`, which may be a hex dump's offset" }
  }
}

// With no colon, an offset can only be told by being zeros, and wider than the group after it.
fn check_first_is_no_offset(groups: [Str]) {
  [first, second, ..] = groups.filter(group => not group.is_empty()) else return
  is_zeros = first.size >= 4 and first.bytes.all(byte => byte == '0')
  if is_zeros and without_prefix(second).size < first.size {
    fail BadMessage {
      message: "the sample starts with `{first}`, which may be a hex dump's offset",
    }
  }
}

fn without_prefix(group: Str) -> Str {
  group.strip_prefix("0x") else group.strip_prefix("0X") else group
}

fn not_hex(digits: Str) -> BadMessage {
  stray = digits.char_list().first_where(char => char.to_digit(16) is none)
    else panic("`from_hex` only refuses a character that isn't a digit")
  BadMessage { message: "the sample has `{stray}`, which isn't a hexadecimal digit" }
}

// A field that takes the rest would hide a dropped digit, so then a message has to be whole bytes.
pub fn check_whole(layout: Layout, values: [Bits], size: Size) {
  claim fails == (size % 8 != 0 and has_rest(layout, values))

  if layout.fields.any(field => field.width is :rest and field.is_present(values)) {
    check_whole_bytes(size)
  }
}

fn check_whole_bytes(size: Size) {
  if size % 8 != 0 {
    fail BadMessage { message: "the message has {size} bits, which isn't a whole number of bytes" }
  }
}
