import ./layout { Width }

fn ones(count: Size) -> List<Bool> { List.filled(count, true) }

fn plain(width: Width) -> Field { Field { name: "A", width } }
fn signed(bits: Size) -> Field { Field { name: "A", width: :fixed(bits), is_signed: true } }

test "a fixed field is written as a number" {
  expect written(plain(:fixed(64)), ones(64), false) == "18446744073709551615"
  expect written(plain(:fixed(65)), ones(65), false) == "0x1ffffffffffffffff"
  expect written(plain(:fixed(5)), [false, false, false, true, true], true) == "0x03"
}

test "a variable field's digits show its length" {
  expect written(plain(:rest), [], false) == "0x"
  expect written(plain(:rest), List.filled(8, false), false) == "0x00"
  expect written(plain(:rest), [false, true, true], true) == "0b011"
}

fn read_as(width: Width, text: Str) -> Text { read_into(plain(width), text) }

fn read_into(field: Field, text: Str) -> Text {
  to_binary(read(field, text) catch e { return e.message })
}

expect read_as(:fixed(5), each("12", "0012", "0xC", "0X000c", "0b1100")) == "01100"
expect read_as(:rest, "0x05") == "00000101"
expect read_as(:rest, "0b001") == "001"
expect read_as(:rest, "0x") == ""

test "a value that's too large is refused, however it's written" {
  expect read_as(:fixed(5), "31") == "11111"
  expect read_as(:fixed(5), each("32", "0x20", "0b100000"))
    == "32 is too large for `A`, which has 5 bits"
  expect read_as(:fixed(64), "18446744073709551616")
    == "18446744073709551616 is too large for `A`, which has 64 bits"
}

test "what isn't a value is refused" {
  text = each("", "-1", "+1", "1.0", "ff", "0x", "0b2", "1 2")
  expect read_as(:fixed(8), text)
    == "`A` needs a number such as 12, 0xc or 0b1100, and not `{text}`"
  expect read_as(:rest, "12")
    == "`A` varies in length, so it needs digits such as 0x00ff or 0b101, and not `12`"
}

test "a value reads back as it's written" (
  bits: Bits,
  repeats: u8,
  is_fixed: Bool,
  prefers_hex: Bool,
) {
  long = [true] + List.filled(Int(repeats), false) + bits
  for value in [long, long.reversed()] {
    width: Width = if is_fixed { :fixed(value.size) } else { :rest }
    expect read(plain(width), written(plain(width), value, prefers_hex)) == value
  }
}

test "a negative number is a `-` and its magnitude, in its field's usual form" {
  expect written(signed(1), ones(1), false) == "-1"
  expect written(signed(5), [true, false, false, false, false], true) == "-0x10"
  expect written(signed(5), [false] + ones(4), true) == "0x0f"
  expect written(signed(64), [true] + List.filled(63, false), false) == "-9223372036854775808"
  expect written(signed(65), ones(65), false) == "-0x00000000000000001"
}

expect read_into(signed(8), each("-20", "-020", "-0x14", "-0X0014", "-0b10100")) == "11101100"
expect read_into(signed(8), each("0", "-0", "-0x00", "-0b0")) == "00000000"

test "a signed field refuses what would read back as another number" {
  expect read_into(signed(8), "127") == "01111111"
  expect read_into(signed(8), "-128") == "10000000"
  expect read_into(signed(8), each("128", "0x80", "0b10000000"))
    == "128 is too large for `A`, which has 8 signed bits"
  number = each("-129", "-256", "-257", "-384")
  expect read_into(signed(8), number) == "{number} is too small for `A`, which has 8 signed bits"
  expect read_into(signed(1), "1") == "1 is too large for `A`, which has 1 signed bit"
}

test "a `-` only goes right before a signed field's number" {
  text = each("-", "--1", "- 1", "+1", "-+1", "0x-1", "-0x", "1-", "\u{2212}1")
  expect read_into(signed(8), text)
    == "`A` needs a number such as 12, -12, 0xc or -0b1100, and not `{text}`"
  expect read_as(:fixed(8), "-0") == "`A` needs a number such as 12, 0xc or 0b1100, and not `-0`"
  expect read_as(:rest, "-0x01").starts_with("`A` varies in length")
}

test "a signed value reads back as it's written" (bits: Bits, repeats: u8, prefers_hex: Bool) {
  first = each(false, true)
  value = [first] + List.filled(Int(repeats), each(false, true)) + bits
  text = written(signed(value.size), value, prefers_hex)
  expect text.starts_with("-") == first
  expect read(signed(value.size), text) == value
}
