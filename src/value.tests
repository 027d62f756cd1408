fn ones(count: Size) -> List<Bool> { List.filled(count, true) }

test "a fixed field is written as a number" {
  expect written(:fixed(64), ones(64), false) == "18446744073709551615"
  expect written(:fixed(65), ones(65), false) == "0x1ffffffffffffffff"
  expect written(:fixed(5), [false, false, false, true, true], true) == "0x03"
}

test "a variable field's digits show its length" {
  expect written(:rest, [], false) == "0x"
  expect written(:rest, List.filled(8, false), false) == "0x00"
  expect written(:rest, [false, true, true], true) == "0b011"
}
