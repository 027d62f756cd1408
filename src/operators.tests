// A size with arithmetic beside it is refused, wherever the two are in the label.
import ./helpers/read_back { width_after }

const earlier: List<Text> = ["Len", "Pos", "Pad"]

fn width_with(label: Str) -> Text { width_after(earlier, label) }

const sizes: List<Str> = [
  "(Len bytes)", "[Len bytes]", "(8 bits)", "(8)", "(u8)", "[7:0]", "8 bits", "u8",
]

// What else a label may have after its size, which changes nothing.
const endings: List<Str> = ["", " (if Len)", " [1]", " (signed) (a remark)"]

test "a size is refused if an operator and an amount follow it" {
  size = each(sizes)
  ending = each(endings)
  for sign in ["x", "*", "×", "+", "/", "times "] {
    for amount in ["4", " 4", " two", " Len"] {
      for setting in ["Data % #", "Data %, #", "Data % (#)", "Data % (MBZ, #)", "Data % [#]"] {
        label = setting.replace("%", size).replace("#", "{sign}{amount}") + ending
        expect (label, width_with(label)) == (label, "refused")
      }
    }
  }

  for sum in ["- 2", "minus 2", "4x", "4 times", "+", "+ {size}"] {
    expect (sum, width_with("Data {size} {sum}{ending}")) == (sum, "refused")
  }
}

test "a size is refused if an amount and an operator lead up to it" {
  size = each(sizes)
  ending = each(endings)
  for setting in ["Data, # %", "Data # %", "# % Data", "# %"] {
    for amount in ["4", "0x10", "two", "n", "Len"] {
      for sign in [" x", " *", "×", " +", " /", " times"] {
        label = setting.replace("%", size).replace("#", "{amount}{sign}") + ending
        expect (label, width_with(label)) == (label, "refused")
      }
    }
  }

  for start in ["4x", "4 X", "x4", "8 -", "Len -", "4*"] {
    expect (start, width_with("Data, {start} {size}{ending}")) == (start, "refused")
  }
}

test "a size is refused if it has arithmetic in its own note, and that isn't obeyed" {
  size = each("8 bits", "u8", "Len bytes")
  for sum in ["x4", "X4", "+ 4", "- 2", "/ 2", "x Len"] {
    for joint in [" ", ", ", "; "] {
      label = "Data ({size}{joint}{sum})"
      expect (label, width_with(label)) == (label, "refused")
    }
  }
}

test "a length is refused beside any other arithmetic or doubt, whatever follows that" {
  ending = each(endings)
  for sum in ["- Pad", "<< 2", "% 4", "^ 2", "x1.5", "+ padding", "padded", "max", "divided by 2"] {
    expect (sum, width_with("Data (Len bytes) {sum}{ending}")) == (sum, "refused")
  }

  for start in ["Data x4", "Data 4 X", "Header +", "Data 4*"] {
    expect (start, width_with("{start} (Len bytes){ending}")) == (start, "refused")
  }
}

test "the same signs may be part of a name, or say what a value means" {
  label = each(
    "Pos X (8)",
    "Axis 2 X (8)",
    "Axis 1 x (8)",
    "Axis 2 x[7:0]",
    "Speed x (8)",
    "Point x2 (8)",
    "u8 x2",
    "8-bit x2",
    "Pad* (8)",
    "Pad+ (8)",
    "Pad - (8)",
    "Pad 2 - (8)",
    "Len - 1 (8)",
    "Len / 4 (8)",
    "Data (8) - Pad",
    "Data (8) - 0",
    "Data (8 bits) / 1 byte",
    "Data (8, x axis)",
    "Data (8, /Pos)",
    "3 - 8 bits",
    "Data (8, x86)",
    "Data (8, 0x10)",
    "Data (8, mod 256)",
    "Data (i8, -1 = none)",
    "Data (i8, +1 per step)",
    "Data (i8) -40..+85",
    "Rate (Tx) Max (8)",
    "(8) Max (signed)",
  )
  expect width_with(label) == "8"
  expect width_with(
    each(
      "Point X (Len bytes)",
      "Point 1 X (Len bytes)",
      "Option 2 - (Len bytes)",
      "Cert x509 (Len bytes)",
      "Key (Len bytes, X25519)",
      "Key (Len bytes, x coordinate)",
      "Data (Len bytes) - Pos specific",
      "Data (Len bytes) / Padding",
      "(if Pos) Padded Data (Len bytes)",
    )
  ) == "8*Len"
}
