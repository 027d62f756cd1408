// A note that gives a width or a length is either obeyed or refused, and never passed over.
import ./helpers/read_back { width_after }

const earlier: List<Text> = ["Count", "Length", "Last", "Octets", "C"]

fn width_with(label: Str) -> Text { width_after(earlier, label) }

// It's `factor` times the field, or just `factor` if there's no field.
table Amount | text: Str    | factor: Int | field: Str {
  digit      | "1"          | 1           | ""
  digits     | "16"         | 16          | ""
  numeral    | "two"        | 2           | ""
  product    | "2 x 4"      | 8           | ""
  named      | "Count"      | 1           | "Count"
  measure    | "length"     | 1           | "Length"
  qualifier  | "Last"       | 1           | "Last"
  unit_name  | "Octets"     | 1           | "Octets"
  scaled     | "Count * 4"  | 4           | "Count"
  crossed    | "4×Count"    | 4           | "Count"
  misspelled | "Lenght * 2" | 2           | "Lenght"
}

// Only a refusal will do for a unit of 0 bits, which has no agreed size.
table Unit | text: Str             | bits: Int {
  bit      | "bit"                 | 1
  plural   | "bits"                | 1
  byte     | "Byte"                | 8
  octets   | "octets"              | 8
  nibbles  | "nibbles"             | 4
  sized    | "32-bit words"        | 32
  typeset  | "16\u{2011}bit words" | 16
  words    | "words"               | 0
  dwords   | "dwords"              | 0
}

// `#` stands for the amount, and `%` for the unit.
table Wording | text: Str {
  plain       | "# %"
  hyphenated  | "#-%"
  typeset     | "#\u{2011}%"
  long        | "# % long"
  total       | "# % in all"
  unsigned    | "unsigned # %"
  exactly     | "exactly # %"
  in_unit     | "# in %"
  unit_first  | "%: #"
  sized       | "size = # %"
  sized_in    | "size in %: #"
  variable    | "variable: # %"
  optional    | "optional # %"
  trailing    | "# % ..."
  after_comma | "see below, # %"
  semicolon   | "# %; see below"
}

// `#` stands for the note.
table Setting | text: Str {
  round       | "Value (#)"
  square      | "Value[#]"
  first       | "(#) Value"
  alone       | "(#)"
  second      | "Value (signed) (#)"
  open_ended  | "Value ... (#)"
}

test "a note with a width or a length in it is obeyed or refused" {
  wording = each(Wording.all)
  setting = each(Setting.all)
  for amount in Amount.all {
    for unit in Unit.all {
      label =
        setting.text.replace("#", wording.text.replace("#", amount.text).replace("%", unit.text))
      bits = amount.factor * unit.bits
      meant = if amount.field.is_empty() { "{bits}" } else { "{bits}*{amount.field}" }
      width = width_with(label)
      if width != "refused" {
        expect (label, width) == (label, "{meant.trim_prefix("1*")}")
      }
    }
  }
}

test "a width is accepted just when it's the one that's drawn" {
  wording = each(
    "(#)",
    "(# bits)",
    "[#-bit]",
    "(#b)",
    "[#b]",
    "#\u{2011}bit",
    "(high #)",
    "(width: #)",
    "(#; unsigned)",
    "(bits 1-#)",
    "(bits #..1)",
  )
  for bits in 0..=17 {
    expect width_with("Value {wording.replace("#", "{bits}")}")
      == if bits == 8 { "8" } else { "refused" }
  }
}

test "the end of an amount in a name isn't taken for the whole width" {
  amount = each(
    "2 x 8 bits",
    "Count*8 bits",
    "4 + 8 bits",
    "0-8 bits",
    "4 or 8 bits",
    "1.8 bits",
    "2 8-bit words",
  )
  expect width_with("Value {amount}") == "refused"
  expect width_with(each("Reserved 2 - 8 bits", "Reserved 2: 8 bits", "Position X 8 bits")) == "8"
}

test "square brackets may hold any length" {
  expect width_with("Value [Count 32-bit words]") == "32*Count"
  expect width_with("Value [Count bytes long]") == "8*Count"
}

test "a length that can't be followed is refused" {
  note = each(
    "[Count]",
    "[Count * 4]",
    "(Count / 2)",
    "(Count\u{2212}2)",
    "(Count B)",
    "(Count ...)",
    "(Count…)",
    "(variable: Count)",
    "(size: Count)",
    "(Lenght * 4)",
    "(Lenght words)",
    "(bits 0 and 7)",
    "(counts 32-bit words)",
    "(1 byte - Count)",
    "(1 byte per Count)",
    "(Count number of bytes)",
    "(in units of 4 bytes: 16 bits)",
  )
  expect width_with("Value {note}") == "refused"
  expect width_with("Value ... {note}") == "refused"
}

test "a remark that gives no size is passed over" {
  note = each(
    "(RFC 791)",
    "(must be 0)",
    "(= 4)",
    "(0x01)",
    "(see Count)",
    "(Count-specific)",
    "(N)",
    "[N]",
    "[31:24]",
    "(in bytes)",
    "(size in bytes)",
    "(words)",
    "(in words - 1)",
    "(size - 1)",
    "(number of words)",
    "(number of 32-bit words)",
    "(32-bit words)",
    "(in units of 8 octets)",
    "(in multiples of 4)",
    "(low byte of Count)",
    "(byte 0)",
    "(marker bit)",
  )
  expect width_with("Value {note}") == "8"
}

test "a field may vary or be left out for reasons that give no size" {
  note = each(
    "(variable length)",
    "(Variable-Length)",
    "(variable per C)",
    "(if Length > 5)",
    "(if C bit is set)",
  )
  expect width_with("Value ... {note}") == "rest"
}

test "a range neither makes a field vary nor keeps it from varying" {
  setting = each("Value [#]", "Value[#]", "Value #", "Value <#>", "Value (values #)")
  for dots in ["..", "...", "…", " .. ", " ... "] {
    for range in ["7{dots}0", "1{dots}255", "0x00{dots}0xff"] {
      label = setting.replace("#", range)
      widths = ["", " (8)", " (variable)", " ..."].map(note => width_with(label + note))
      expect (label, widths.join(" ")) == (label, "refused 8 rest rest")
    }
  }

  expect width_with(each("Value 0..8 bits", "Value (Count + 1..2 bytes)")) == "refused"
  expect width_with(each("Value (1..n)", "Value (8..)", "Item 1 ... Item n")) == "rest"
}

test "a width isn't taken as exact if the words around it say otherwise" {
  wording = each(
    "# or more",
    "# min",
    "# maximum",
    "# at least",
    "# each",
    "# per entry",
    "#/entry",
    "# optional",
    "# if C",
    "# when set",
    "up to #",
    "at most #",
    "less than #",
    ">= #",
    "< #",
    "≥ #",
    "~#",
    "2^#",
  )
  for setting in ["Value #", "Value: #", "Value (#)", "Value [#]", "Value (signed, #)"] {
    for width in ["8 bits", "1 byte", "1 octet"] {
      label = setting.replace("#", wording.replace("#", width))
      expect (label, width_with(label)) == (label, "refused")
    }
  }
}

test "a size isn't taken for the whole field's if it's multiplied outside its note" {
  setting = each("Value (%) * #", "# * Value (%)", "Value * # (%)", "Value (%, * #)")
  for count in ["4", "Count", "N"] {
    for sign in ["*", "x", "×"] {
      for size in ["8", "1 byte", "Length bytes"] {
        label = setting.replace("*", sign).replace("#", count).replace("%", size)
        expect (label, width_with(label)) == (label, "refused")
      }
    }
  }
}

test "a field that's said to vary or to be optional is never fixed" {
  setting = each("Value (#)", "Value [#]")
  for note in ["variable", "varies", "length varies", "size: variable", "length is variable"] {
    expect (note, width_with(setting.replace("#", note))) == (note, "rest")
  }

  for note in ["optional", "opt.", "conditional", "if C is set", "when C is set", "8+"] {
    expect (note, width_with(setting.replace("#", note))) == (note, "refused")
  }

  for name in ["Value, variable", "Value - variable length", "Variable-size Value"] {
    expect (name, width_with(name), width_with("{name} ...")) == (name, "refused", "rest")
  }

  expect width_with(each("Value ⋯", "Value⋮")) == "rest"
}

test "the same words may be part of a name" {
  label = each(
    "8-bit Max Size",
    "8 bit optional length",
    "Max 8 bits",
    "Reply To 8 bits",
    "Value = 8 bits",
    "Value <8 bits>",
    "Value (8 bits at offset 4)",
    "Speed x axis (8)",
    "Value* (8)",
    "Option Type (OPT)",
    "State Variable",
    "Variable Length Code (8)",
  )
  expect width_with(label) == "8"
}

test "a length that isn't in a note is refused, wherever it's written" {
  setting =
    each("Value #", "Value, #", "Value: #", "Value - #", "Value \{#}", "Value <#>", "# of Value")
  for amount in Amount.all.filter(amount => amount.field is not "" | "Lenght") {
    for unit in Unit.all {
      for ending in ["", " ..."] {
        label = setting.replace("#", "{amount.text} {unit.text}") + ending
        expect (label, width_with(label)) == (label, "refused")
      }
    }
  }
}

test "a field that counts something, or is in any arithmetic, isn't taken for a remark" {
  setting = each("Value (#)", "Value [#]", "Value ... (#)")
  var notes = ["entries", "items", "addresses", "byets", "字节"].map(noun => "Count {noun}")
  for sign in ["+", "-", "*", "/", "%", "^", "**", "<<", ">>", "&", "÷", "mod", "div"] {
    notes.append(["Count {sign} 2", "2 {sign} Count"])
  }

  for note in notes {
    expect (note, width_with(setting.replace("#", note))) == (note, "refused")
  }
}

test "a label may mention an earlier field and give no length" {
  label = each(
    "Last Byte",
    "Count Bytes",
    "Byte Count Limit",
    "Length in Bytes",
    "Header Length in Words",
    "Octets Sent",
    "Count Bytes Sent (8)",
    "Value (Count specific)",
    "Value (Last address)",
    "Value (Last status)",
  )
  expect width_with(label) == "8"
}

test "a type is a width, which has to be the one that's drawn" {
  setting = each("Value (#)", "Value [#]", "Value: #", "# Value", "Value (#, big-endian)")
  for form in ["u#", "U#", "i#", "f#", "be#", "u#le", "int#", "uint#_t", "UINT#", "Float#"] {
    for bits in [8, 16, 24, 32, 64, 128] {
      label = setting.replace("#", form.replace("#", "{bits}"))
      expect (label, width_with(label)) == (label, if bits == 8 { "8" } else { "refused" })
    }
  }
}

test "a size that isn't the one that's drawn is refused, whatever its words" {
  setting = each("Value (#)", "Value [#]", "Value（#）", "Value #", "Value, #", "#")
  var sizes: List<Text> = ["16b", "16—bit", "１６ bits", "1,008 bits", "u8[Count]"]
  for amount in ["2", "two", "eleven", "twenty", "sixty-four", "n"] {
    for unit in ["bits", "octets", "words"] { sizes.push("{amount} {unit}") }
  }

  for size in sizes {
    label = setting.replace("#", size)
    expect (label, width_with(label)) == (label, "refused")
  }
}

test "a note that counts something unknown is refused" {
  note = each("2 Oktette", "16 bts", "2-oktett", "16ビット", "4 entries", "single bit")
  expect width_with(each("Value (#)", "Value [#]").replace("#", note)) == "refused"
}

test "a number in a label needn't be a size" {
  label = each(
    "Value (100 ms)",
    "Value (2nd)",
    "Value (3GPP)",
    "Value (0 = off)",
    "Value (number of uint32 values)",
    "S16 Tunnel",
    "Word 1 Byte 2",
    "N bit",
    "Two-Byte Header Flag (8)",
  )
  expect width_with(label) == "8"
}

// `%` stands for a size, and `#` for a remark.
const beside_size: List<Str> = [
  "Value (%, #)", "Value (#, %)", "Value (%) (#)", "Value (%) #", "Value [%], #",
]

test "a size isn't taken as exact if a remark beside it says otherwise" {
  setting = each(beside_size)
  for remark in [
    "max", "minimum", "at least", "or more", "or less", "each", "per entry", "repeated",
  ] {
    for size in ["8 bits", "1 byte", "Count bytes"] {
      label = setting.replace("%", size).replace("#", remark)
      expect (label, width_with(label)) == (label, "refused")
    }
  }
}

test "a length isn't followed if a remark beside it changes it" {
  remark = each(
    "- 2",
    "minus 2",
    "less 4",
    "+ padding",
    "plus a terminator",
    "padded to 4",
    "zero-padded",
    "word aligned",
    "rounded up",
    "including the header",
    "excl. header",
  )
  for setting in beside_size {
    label = setting.replace("%", "Count bytes").replace("#", remark)
    expect (label, width_with(label)) == (label, "refused")
  }
}

test "a remark that leaves a size alone may come beside it" {
  setting = each(beside_size)
  for remark in ["opaque", "null-terminated", "max 200", "see below", "per RFC 791", "per RFC791"] {
    for (size, width) in [("8 bits", "8"), ("Count bytes", "8*Count")] {
      label = setting.replace("%", size).replace("#", remark)
      expect (label, width_with(label)) == (label, "{width}")
    }
  }

  expect width_with("Value (8 bits, zero-padded)") == "8"
  expect width_with("Data + Padding (Count bytes)") == "8*Count"
}

test "a field isn't fixed if a remark says in other words that it varies" {
  note = each(
    "of variable length",
    "varlen",
    "arbitrary length",
    "any size",
    "rest of packet",
    "null-terminated",
    "one or more",
    "repeated",
    "may be empty",
    "may be absent",
    "can be omitted",
    "unless C is set",
  )
  expect (width_with("Value ({note})"), width_with("Value ... ({note})")) == ("refused", "rest")
}

expect width_with(each("Value (n entries)", "Value (two entries)")) == "refused"

const qualifiers: List<Str> = [
  "signed", "Unsigned", "high", "low-order", "upper", "least significant", "most-significant",
  "first", "last", "low signed",
]

test "a width is accepted just when it's the one that's drawn, whatever describes its bits" {
  setting = each("Value (#)", "Value [#]", "Value (MBZ, #)", "Value (# of it)", "Value: #", "#")
  for words in qualifiers {
    for (count, unit, bits) in [
      (1, "bit", 1),
      (8, "bits", 8),
      (9, "bits", 9),
      (1, "byte", 8),
      (8, "octets", 64),
    ] {
      for width in ["{count} {words} {unit}", "{words} {count} {unit}", "{count} {unit} {words}"] {
        label = setting.replace("#", width)
        expect (label, width_with(label)) == (label, if bits == 8 { "8" } else { "refused" })
      }
    }
  }
}

test "a bare number is accepted just when it's the width that's drawn, beside any remark" {
  setting = each("Value (#; %)", "Value (%; #)", "Value (%; #; %)", "Value (#;%, %)")
  for remark in ["MBZ", "see RFC 791", "0 = off", "network order"] {
    for form in ["#", "high #"] {
      for bits in [1, 7, 8, 16] {
        label = setting.replace("#", form.replace("#", "{bits}")).replace("%", remark)
        expect (label, width_with(label)) == (label, if bits == 8 { "8" } else { "refused" })
      }
    }
  }
}

test "a semicolon doesn't hide a length, or a doubt about a size" {
  note = each("Count; MBZ", "Count entries; MBZ", "MBZ; Count entries", "8 bits; max", "8; each")
  expect width_with("Value ({note})") == "refused"
}

test "the same words and marks may give no width" {
  label = each(
    "Channel 2 Low Byte",
    "Timer 2 high bits",
    "Timer 2 high bits (8)",
    "Value (0 = off; 1 = on)",
    "Value (8 bits; 100 Hz)",
    "Value (8 bits; 0..100)",
    "Value (8 bits; max 200)",
  )
  expect width_with(label) == "8"
}

// `#` stands for the amount, and `%` for the type.
const item_counts: List<Str> = [
  "# %",
  "# % entries",
  "# signed %",
  "# big-endian % samples",
  "# raw % values",
  "array of # %",
  "up to # %",
  "holds # % values",
  "see below; # %",
  "%; # entries",
]

test "a count of typed items is never read as one item" {
  wording = each(item_counts)
  for setting in ["Value (#)", "Value [#]", "Value (MBZ, #)", "Value, #", "Value: #"] {
    for count in ["2", "16", "two", "n", "Count", "length", "Octets", "Count - 1", "2 x 4"] {
      for item in ["u8", "i8", "uint8_t"] {
        label = setting.replace("#", wording.replace("#", count).replace("%", item))
        expect (label, width_with(label)) == (label, "refused")
      }
    }
  }
}

expect width_with(
  each("Value [u8; 4]", "Value (one u8 per Count)", "Value [u8; Count]", "Value (0..4 u8 entries)")
) == "refused"

test "a number or an earlier name beside a type needn't count it" {
  label = each(
    "Value (one u8)",
    "Value (1 u8 entry)",
    "Value (last u8)",
    "Value (8-bit u8 flags)",
    "Value (IEEE 754 f8)",
    "Value (IEEE-754 f8 degrees)",
    "Value (4.4 i8 degrees)",
    "Value (two's complement i8)",
    "Value (version 2 u8)",
    "Value (100 ms u8 ticks)",
    "Value (u8 flags)",
    "Value (u8 Count)",
    "Value (u8; 0 = off)",
    "Count u8",
    "Count: u8",
    "Header Length u8",
    "Sensor 2 u8",
  )
  expect width_with(label) == "8"
}
