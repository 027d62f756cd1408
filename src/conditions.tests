// Where a condition may be written, and which ones are refused.
import ./decode { decode }
import ./helpers/draw_rows { draw_bytes }
import ./helpers/read_back { last_field, layout_of }

// The first of these rows is on line 11. Each is drawn as 8 bits.
fn after_header(labels: [Text]) -> Text {
  header: List<Text> = ["K", "Octets", "V (K bits)", "Len[7:0]"]
  last_field(draw_bytes(header + labels))
}

test "a condition is a note, or a part of one" {
  label = each(
    "Key (if K)",
    "Key(If   K )",
    "Key [if K]",
    "(if K) Key",
    "Key (8 bits, if K)",
    "Key [8 bits, if K]",
    "Key (if K, 8, big-endian)",
    "Key: 8 (if K)",
    "Key (if K) (if k != 0x0)",
  )
  expect after_header([label]) == "Key: 8 if K"
}

test "any field may have a condition" {
  expect after_header(["Pad (Octets bytes) (if K)"]) == "Pad: 8*Octets if K"
  expect after_header([each("Data ... (if K)", "Data (variable, optional, if K)")])
    == "Data: rest if K"
  expect after_header(["(if K)"]) == "Unnamed: 8 if K"
  expect after_header(["K (if K)", "Pad", "Key (if K)"]) == "Key: 8 if K"
}

test "a tested field's name gives no size" {
  expect after_header(["Key (if Octets  =  4)"]) == "Key: 8 if Octets = 4"
  expect after_header(["Key (if Len[7:0])", "(cont.)"]) == "Key: 16 if Len[7:0]"
}

test "a condition on any of a field's rows holds for all of it" {
  expect after_header(["Key (if K)", "(cont.)"]) == "Key: 16 if K"
  expect after_header(["Key", each("(cont.) (if K)", "Key (cont., if K)")]) == "Key: 16 if K"
  expect after_header(["Key (if K>10)", "(cont.) (if k > 0xa)"]) == "Key: 16 if K>10"
  expect after_header(["Key (if K)", "(cont.) (if {each("Octets", "K = 1", "K or Octets")})"])
    == "line 11: `Key` has two different conditions"
}

test "a number is refused just when the tested field can't hold it" {
  sign = each("=", "!=", "<", ">=")
  expect after_header(["Key (if K {sign} 0x00ff)"]) == "Key: 8 if K {sign} 0x00ff"
  expect after_header([each("Key", "Key ..."), "(cont.) (if Octets or K {sign} 256)"])
    == "line 11: `Key` tests for 256, which is too large for `K`, with its 8 bits"
}

test "a `-` for an unsigned field is refused at its own test, and makes a different condition" {
  expect after_header(["Key (if K or K = 1 and Octets = -0 or K = 256)"])
    == "line 11: `Key` tests `Octets` with a `-`, and `Octets` isn't signed"
  expect after_header(["Key (if K = 256 or K = -0)"]).contains("too large for `K`")
  expect after_header(["Key (if K = 0) (if K = -0)"])
    == "line 11: `Key` has two different conditions"
}

test "a test is exact however wide its field is" {
  top = "0x{"f".repeat(18)}"
  wide: List<Text> = ["Id"] + List.filled(8, "(cont.)")
  layout = layout_of(draw_bytes(wide + ["Key (if Id = {top})"]))
  expect decode(layout, "{top}07", false) == "Id = {top}\nKey = 7\n"
  expect decode(layout, "0x{"f".repeat(17)}e", false) == "Id = 0x{"f".repeat(17)}e\n"
  expect after_header(wide + ["Key (if Id < 0x1{"0".repeat(18)})"]).contains("too large for `Id`")
}

test "any other note is refused, unless its field takes the rest" {
  note = each("optional", "if any", "if K is set", "if V", "if Key", "if K, or K = 1", "when K")
  expect after_header(["Key ({note})"]).starts_with("line 11: `Key` is only there in some messages")
  expect after_header(["Key (if K) ({note})"]).contains("such as `(if K)`")
  expect after_header(["Key ... ({note})"]) == "Key: rest"
}

test "a test doesn't look at just the second half of its field" {
  expect after_header(["Id (high)", "Id (low)", "Key (if Id = 1)"])
    == "line 15: `Key` tests `Id`, and two fields in a row have that name"
}

test "a condition excuses nothing in how a box is drawn" {
  expect after_header(["Key (16 bits, if K)"])
    == "line 11: `Key` is labeled as 16 bits wide, but drawn as 8"
  expect after_header(["Data ... (if K)", "Key (if K = 0)"]).contains("isn't last")
}

// `#` stands for the word and its test.
const loose_settings: List<Str> = [
  "Key (#)",
  "Key [#]",
  "Key (8 bits; #)",
  "Key [8 bits; #]",
  "Key (8; #)",
  "Key (Octets bytes; #)",
  "Key (MBZ; #; 8)",
  "Key (u8 #)",
  "Key (8-bit #)",
  "Key (8 bits - #)",
  "Key (absent #)",
  "Key (sent #)",
  "Key #",
  "Key, #",
  "Key, # (8)",
  "Key - #",
  "Key: 8 bits, #",
  "Key (8) #",
  "Key (8) # (signed)",
  "Key (Octets bytes), #",
]

test "a field that's said to depend on a test is never always present" {
  setting = each(loose_settings)
  for word in ["if", "iff", "when", "unless", "only if"] {
    for check in ["K", "K = 1", "not K", "K > 1 or Octets"] {
      label = setting.replace("#", "{word} {check}")
      outcome = after_header([label])
      if outcome != "Key: 8 if {check}" {
        expect (label, outcome.starts_with("line 11: ") and outcome.contains("such as `(if K)`"))
          == (label, true)
      }
    }
  }
}

test "no part of a condition is dropped" {
  setting = each(
    "Key (if K, #)",
    "Key (#, if K)",
    "Key (if K, 8, #)",
    "Key (if K) (#)",
    "Key (if K), #",
    "Key (if K) # (8)",
  )
  for check in ["S = 1", "S!=0", "S > 1", "S = -1", "S is set", "not S", "and S", "or S = 1"] {
    label = setting.replace("#", check)
    outcome = after_header(["S (signed)", label])
    expect (label, outcome.starts_with("line 13: ") and outcome.contains("such as `(if K)`"))
      == (label, true)
  }
}

test "a field that takes the rest may have any of those" {
  expect after_header([
    each("Data ... (variable; if K)", "Data ... (iff K)", "Data ... (iff K = -1)"),
  ]) == "Data: rest"
  expect after_header(["Data ... (if K, K = {each("1", "-1")})"]) == "Data: rest if K"
  expect after_header(["Data ..., if K"]) == "Data , if K: rest"
}

test "the same words may be part of a name" {
  name = each(
    "IF K",
    "If K",
    "Input IF K",
    "Input If K",
    "Port: IF K",
    "What-if K",
    "IFF Code",
    "Key IF",
  )
  expect after_header([each("{name}", "(8) {name}", "{name} (8)")]) == "{name}: 8"
  expect after_header([each("if K", "if K (8)")]) == "if K: 8"
}

test "the same words may say what a value is" {
  note =
    each("zero if K", "8 bits; MBZ if K = 0", "valid only if K", "0 when absent", "K = 1", "IFF")
  expect after_header(["Key ({note})"]) == "Key: 8"
  remark = each("MBZ", "see K", "K specific", "default = 1", "K is above")
  expect after_header(["Key (if K, {remark})"]) == "Key: 8 if K"
}
