// Which labels make a field signed.
import ./decode { decode }
import ./helpers/draw_rows { draw_bytes }
import ./helpers/read_back { complaint, layout_of }

// Decodes a sample by a drawing with a row of 8 bits for each label, or says why it's refused.
fn decoded(labels: [Text], hex: Str) -> Text {
  layout = layout_of(draw_bytes(labels)) catch e { return complaint(e) }
  decode(layout, hex, false).lines().join(", ")
}

test "the word alone, or in a width, is a mark" {
  note = each(
    "signed",
    " SIGNED ",
    "8 bits, Signed",
    "signed, big-endian",
    "7:0, signed",
    "8-bit signed",
    "Signed 8-bit integer",
    "signed 1 byte",
    "signed 8",
    "8 signed",
    "8 signed bits",
    "1 Signed byte",
    "8; MBZ; signed",
    "Low[7:0] signed",
  )
  expect decoded([each("Step ({note})", "({note}) Step", "Step (a remark) ({note})")], "ec")
    == "Step = -20"
}

test "a type is a mark if it gives the width and starts with i or s" {
  signed = each("i8", "s8", "int8", "int8_t", "INT8", "SInt8", "s8be")
  unsigned = each("u8", "uint8_t", "UINT8", "f8", "le8", "I8", "S8", "i7", "in i8", "of s8")
  expect decoded(["A ({signed})", "{signed} b", "C ({unsigned})", "{unsigned} d"], "ecececec")
    == "A = -20, {signed} b = -20, C = 236, {unsigned} d = 236"
}

test "nothing else is a mark" {
  label = each(
    "Step (unsigned)",
    "Step (8-bit unsigned)",
    "Step (signed by the sender)",
    "Step (8 bits, signed by the sender)",
    "Step (8) (signed integer)",
    "Step (not signed)",
    "Step (see RFC 5905; signed)",
    "Step (8; signed by the sender)",
    "Step [signed]",
    "Signed Step",
    "signed",
    "8-bit signed Step",
    "Step, signed (8 bits)",
  )
  expect decoded([label], "ec").ends_with(" = 236")
}

test "square brackets that are read as parentheses may have a mark" {
  expect decoded(["Step [signed, 8 bits]"], "ec") == "Step = -20"
}

test "square brackets with a width in them are read as parentheses are, in any order" {
  width =
    each("8 bits", "1 byte", "8-bit", "8-bit signed", "low 8 bits", "8 signed bits", "16 bits")
  for remark in ["signed", "MBZ", "signed, big-endian", "unsigned", "max", "if N"] {
    for note in [
      "{width}, {remark}",
      "{remark}, {width}",
      "MBZ, {width}, {remark}",
      "{width}; {remark}",
    ] {
      square = decoded(["N", "Step [{note}]"], "01ec")
      expect (note, square) == (note, decoded(["N", "Step ({note})"], "01ec"))
    }
  }
}

test "a mark stays a remark on a field that isn't fixed" {
  expect decoded(["N", "A (N bytes, signed)", "B ... (signed)"], "01ecff")
    == "N = 1, A = 0xec, B = 0xff"
}

test "a mark excuses no wrong width" {
  expect decoded(["Step ({each("16-bit signed", "signed, 16", "i16")})"], "ec")
    == "line 3: `Step` is labeled as 16 bits wide, but drawn as 8"
}

test "a mark on any row holds for the whole field, and for no other" {
  expect decoded(["A (signed)", "(cont.)", "B"], "fffeff") == "A = -2, B = 255"
  expect decoded(["B", "A", "A (cont.) (signed)"], "ff00ff") == "B = 255, A = 255"
  expect decoded(["A", "A (cont., i16)"], "ff00") == "A = -256"
}

test "a box with only a mark in it doesn't rename its field" {
  mark = each("signed", "16-bit signed", "i16", "big-endian, Signed")
  expect decoded(["A", each("(cont.) ({mark})", "(cont., {mark})")], "ff00") == "A = -256"
  expect decoded(["({mark})", "A (cont.)"], "ff00") == "A = -256"
}

test "a mark is the name of a field that has no other" {
  expect decoded(["(signed)", "(cont.) (i16)"], "ff00") == "signed = -256"
  expect decoded(["", "(cont.) (i16)"], "ff00") == "i16 = -256"
}

test "a mark excuses no other name" {
  refusal = "line 3: `A` is continued under another name, `B`"
  expect decoded(["A", "B (cont.) (signed)"], "0000") == refusal
  expect decoded(["A (signed)", "(cont.) (B)"], "0000") == refusal
  expect decoded(["(signed)", "A (cont.)", "B (cont.)"], "000000") == refusal
  expect decoded(["A", "(cont.) (signed)", "B (cont.)"], "000000") == refusal
}

test "an earlier field called Signed doesn't change what's a mark" {
  expect decoded(
    ["Signed", "A ({each("signed", "8-bit signed", "signed 8 bits", "8 signed bits")})"],
    "ffff",
  ) == "Signed = 255, A = -1"
  expect decoded(["Signed", "A (8 bits, if Signed)"], "ffff") == "Signed = 255, A = 255"
  expect decoded(["Signed", "A [signed]"], "ffff")
    == "line 5: the length `signed` has to say whether it's in bits or bytes"
}

test "on a field that isn't fixed, a mark is refused wherever a remark is" {
  remark = each("signed", "other")
  varying = each("A ...", "A (N bytes)")
  expect decoded(["N", varying, "(cont.) ({remark})"], "00")
    == "line 5: `A` is continued under another name, `{remark}`"
  expect decoded(["N", remark, "{varying} ({remark})"], "0000")
    == "line 7: the length `{remark}` has to say whether it's in bits or bytes"
}

test "a mark that's refused as a remark is reported for the first row that has one" {
  expect decoded(["(signed) ...", "A (cont.)"], "")
    == "line 3: `signed` is continued under another name, `A`"
  expect decoded(["Signed", "A ... (signed) (SIGNED)", "(cont.) (Signed)"], "")
    == "line 5: the length `SIGNED` has to say whether it's in bits or bytes"
  expect decoded(["Signed", "(signed)"], "ffff") == "Signed = 255, Unnamed = -1"
}

test "a test's number has to be one that its signed field can hold" {
  expect decoded(["A (signed)", "B (if A = 127)"], "7f01") == "A = 127, B = 1"
  expect decoded(["A (signed)", "B (if A {each("=", "<")} 0x80)"], "80")
    == "line 5: `B` tests for 128, which is too large for `A`, with its 8 signed bits"
}

test "a test takes just the numbers that build takes for its field" {
  (source, low, high) = each(("A (signed)", -128, 127), ("A", 0, 255))
  tested = each("B (if A = #)", "B ... (if A!=#)", "B (8, if A < 1 or A >= #)")
  for number in [-256, -129, -128, -127, -1, 0, 1, 127, 128, 255, 256] {
    sign = if number < 0 { "-" } else { "" }
    for digits in ["{number.abs()}", "0x{number.abs().hex(1)}", "0b{number.abs().to_radix(2, 1)}"] {
      label = tested.replace("#", "{sign}{digits}")
      expect (label, tested_number([source, label]))
        == (label, if low <= number <= high { number } else { none })
    }
  }

  expect tested_number([source, tested.replace("#", "-0")]) == if low < 0 { 0 } else { none }
  expect tested_number([source, tested.replace("#", "−1")]) == if low < 0 { -1 } else { none }
}

// The number in the last test of the second field's condition, or none if that field is refused.
fn tested_number(labels: [Text]) -> Int? {
  layout = layout_of(draw_bytes(labels)) catch e {
    expect e.line == 5
    return none
  }

  expect layout.fields[1].condition is not none
  "{try (try layout.fields[1].condition).tests().last().map(test => test.number)}".to_int()
}

test "a refusal says why a field can't hold a negative number" {
  expect decoded(["A (signed)", "B (if A < 0)"], "ff01") == "A = -1, B = 1"
  expect decoded(["A (signed)", "B (if A > -129)"], "")
    == "line 5: `B` tests for -129, which is too small for `A`, with its 8 signed bits"
  expect decoded(["A", "B (if A > -1)"], "")
    == "line 5: `B` tests `A` with a `-`, and `A` isn't signed"
}

const denials: List<Str> = [
  "unsigned",
  "UNSIGNED",
  "not signed",
  "Not Signed",
  "non-signed",
  "non\u{2011}signed",
  "nonsigned",
]

// `@` stands for a mark, and `#` for words that deny it.
test "a label that says both signed and unsigned is refused" {
  rows = each(
    "A (@, #)",
    "A (#) (@)",
    "A (@, # value)",
    "# A (@)",
    "A (@) #",
    "A [#] (@)",
    "A (@)|A (cont.) (#)",
    "A (#)|(cont.) (@)",
  )
  for mark in ["signed", "16-bit signed", "i16", "16 signed bits"] {
    for denial in denials {
      var labels = rows.replace("@", mark).replace("#", denial).split('|').map(label => "{label}")
      if labels.size == 1 { labels.push("(cont.)") }
      expect (labels, decoded(labels, "ec01").starts_with("line 3: ")) == (labels, true)
    }
  }
}

test "a width that denies a sign never gives one" {
  label = "A ({each("8 bits #", "8-bit #", "# 8 bits", "8 # bits", "8 bits; #", "i8 #").replace("#", each(denials))})"
  outcome = decoded([label], "ec")
  expect outcome == "A = 236" or outcome.starts_with("line 3: ")
}

test "a denial changes nothing for a field that wouldn't be signed" {
  denial = each(denials)
  expect decoded(["A (8 bits, {denial})"], "ec") == "A = 236"
  expect decoded(["N", "A (N bytes, signed, {denial})"], "01ec") == "N = 1, A = 0xec"
  expect decoded(["A ... (signed or {denial}) (signed)"], "ec") == "A = 0xec"
}

test "a condition may test a field called Unsigned" {
  expect decoded(["Unsigned", "A (signed, if Unsigned = 0)"], "00ec") == "Unsigned = 0, A = -20"
}
