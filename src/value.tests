fn ones(count: Size) -> List<Bool> { List.filled(count, true) }

test "a fixed field is written as a number" {
  expect written(:fixed(64), ones(64), false) == "18446744073709551615"
  expect written(:fixed(65), ones(65), false) == "0x1ffffffffffffffff"
  expect written(:fixed(5), [false, false, false, true, true], true) == "0x03"
}

test "a variable field's digits show its length" {
  expect written(:rest, [], false) == "0x"
  expect written(:rest, List.filled(8, false), false) == "0x00"
  expect written(:rest, [false, true, true], true) == "0b011"
}

fn read_as(width: Width, text: Str) -> Text {
  to_binary(read(Field { name: "A", width }, text) catch e { return e.message })
}

expect read_as(:fixed(5), each("12", "0012", "0xC", "0X000c", "0b1100")) == "01100"
expect read_as(:rest, "0x05") == "00000101"
expect read_as(:rest, "0b001") == "001"
expect read_as(:rest, "0x") == ""

test "a value that's too large is refused, however it's written" {
  expect read_as(:fixed(5), "31") == "11111"
  expect read_as(:fixed(5), each("32", "0x20", "0b100000"))
    == "32 is too large for `A`, which has 5 bits"
  expect read_as(:fixed(64), "18446744073709551616")
    == "18446744073709551616 is too large for `A`, which has 64 bits"
}

test "what isn't a value is refused" {
  text = each("", "-1", "+1", "1.0", "ff", "0x", "0b2", "1 2")
  expect read_as(:fixed(8), text)
    == "`A` needs a number such as 12, 0xc or 0b1100, and not `{text}`"
  expect read_as(:rest, "12")
    == "`A` varies in length, so it needs digits such as 0x00ff or 0b101, and not `12`"
}

test "a value reads back as it's written" (
  bits: Bits,
  repeats: u8,
  is_fixed: Bool,
  prefers_hex: Bool,
) {
  long = [true] + List.filled(Int(repeats), false) + bits
  for value in [long, long.reversed()] {
    width: Width = if is_fixed { :fixed(value.size) } else { :rest }
    expect read(Field { name: "A", width }, written(width, value, prefers_hex)) == value
  }
}
