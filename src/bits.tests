test "hexadecimal digits" {
  bits = from_hex("a5F0") else panic("it's hexadecimal")
  expect to_binary(bits) == "1010010111110000"
  expect to_hex(bits) == "a5f0"
  expect "{to_number(bits)}" == "42480"
  expect from_hex("0g") is none
}

test "binary digits read back" (bits: Bits) { expect from_binary(to_binary(bits)) == some(bits) }

expect from_binary("012") is none

test "the largest number that fits, and the next" {
  width: Size = each(1, 7, 8, 63, 64, 65, 200)
  too_large = Nat.from_u64(1).shl(width)
  largest = too_large.checked_sub(Nat.from_u64(1)) else panic("it's at least 2")
  expect of_number(largest, width) == some(List.filled(width, true))
  expect of_number(too_large, width) is none
}
