const names: List<Text> = [
  "P", "T", "Port", "Hdr-Len", "Type", "Type and Code", "Code", "Or", "V=2", "SrcOrDst",
]

// Writes out the tests, with each alternative in parentheses.
fn described(note: Str) -> Text {
  var earlier = EarlierFields()
  for position, name in names { earlier.add(name, position) }
  condition = read_condition(note, earlier)?.condition else return "no condition"
  alternatives = condition.alternatives.map(tests => {
    tests.map(test => "{names[test.field]} {test.comparison.name} {test.number}").join(", ")
  })

  "({alternatives.join(") (")})"
}

test "a test may have any sign, and a number in any base" {
  (sign, name) = each(
    ("=", "equal"),
    ("==", "equal"),
    ("!=", "unequal"),
    ("<", "less"),
    ("<=", "at_most"),
    (">", "greater"),
    (">=", "at_least"),
  )
  for number in ["26", "026", "0x1a", "0X001A", "0b11010"] {
    for (before, after) in [("", ""), (" ", ""), ("", " "), ("  ", "  ")] {
      expect described("if hdr-len{before}{sign}{after}{number}") == "(Hdr-Len {name} 26)"
    }
  }
}

expect described("if P = 0x1{"0".repeat(20)}") == "(P equal 1208925819614629174706176)"

test "`and` binds tighter than `or`" {
  expect described("if Code >= 2 or P and T") == "(Code at_least 2) (P unequal 0, T unequal 0)"
  expect described("IF P AND T=1 OR Code") == "(P unequal 0, T equal 1) (Code unequal 0)"
}

test "`and` or `or` only joins a name that's drawn with it, or that has no other reading" {
  expect described("if P or T") == "(P unequal 0) (T unequal 0)"
  expect described("if Type and Code") == "(Type and Code unequal 0)"
  expect described("if Type and P") == "(Type unequal 0, P unequal 0)"
  expect described("if Or or Src or Dst") == "(Or unequal 0) (SrcOrDst unequal 0)"
}

expect described("if V=2 = 2") == "(V=2 equal 2)"

test "any other note is no condition" {
  note = each(
    "",
    "if",
    "ifP",
    "when P",
    "if any",
    "if P is set",
    "if not P",
    "if !P",
    "if P T",
    "if P or",
    "if (P or T) and Code",
    "if P =",
    "if P = T",
    "if 1 = P",
    "if P = 1 or 2",
    "if P = - 1",
    "if P = --1",
    "if P = -",
    "if P = 1.5",
    "if P = 0x",
    "if P = 0 x1",
    "if P = 0b2",
    "if P = 1 byte",
    "if P => 1",
    "if P < = 1",
    "if P === 1",
    "if P ! 1",
    "if P & 1",
  )
  expect described(note) == "no condition"
}
