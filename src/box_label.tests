import ./continuation { is_continued }

// Gives the name and the widths of a label that comes after a field called Length.
fn described(text: Str) -> Text {
  var earlier = EarlierFields()
  earlier.add("Length", 0)
  label = read_box_label(text, earlier) catch e { return e.message }
  widths = label.widths.map(bits => "{bits}") + label.formulas.map(bits => bits.written(["Length"]))
  "{label.name} [{widths.join(", ")}]{if label.has(:variable) { " variable" } else { "" }}"
}

test "the ways to write a width" {
  text = each(
    "Port (16)",
    "Port(16 bits)",
    "Port (2 Bytes)",
    "Port (2 octets, network order)",
    "Port (16b)",
    "Port (2B)",
    "Port [16 bits]",
    "Port: 16 bits",
    "Port:16",
    "Port - 16bits",
    "16-bit Port",
    "Port (16-bit unsigned)",
    "Port (high 16 bits)",
    "Port (low-order 16 bits)",
    "Port (2 * 8 bits)",
    "Port (2 8-bit words)",
  )
  expect described(text) == "Port [16]"
}

test "other numbers aren't widths" {
  expect described("Source [1]") == "Source [1] []"
  expect described("IPv4 Address 2") == "IPv4 Address 2 []"
  expect described("Length (in 32-bit words)") == "Length []"
  expect described("Length (in units of 8 octets)") == "Length []"
  expect described("M (marker bit)") == "M []"
  expect described("Length (bytes)") == "Length []"
  expect described("Version (0x01)") == "Version []"
}

expect described("16-bit Port (8)") == "Port [16, 8]"
expect described("sync source (SSRC) id") == "sync source id []"
expect described("Flag (one bit)") == "Flag [1]"
expect described("(reserved)") == "reserved []"
expect described("Port (99999999999999999999)") == "Port [99999999999999999999]"
expect described("Size (16/64)") == "`16/64` isn't one exact width"
expect described("Size (16") == "the label `Size (16` has a bracket that isn't closed"

test "the ways to say that a field is continued" {
  text = each("Key (cont)", "Key (Cont.)", "Key (cont'd)", "Key, continued", "Key cont.")
  expect is_continued(text) and described(text) == "Key []"
}

expect not is_continued("Is Continued") and not is_continued(each("CONT", "cont"))

test "a length that's given by an earlier field" {
  expect described("Value (Length bytes)") == "Value [8*Length]"
  expect described("Value [length bits]") == "Value [Length]"
  expect described("Value (Length - 2 octets long)") == "Value [8*Length - 16]"
  expect described("Value ((Length + 1) * 4 bytes)") == "Value [32*Length + 32]"
  expect described("Value (Length 32-bit words)") == "Value [32*Length]"
  expect described("Value... (variable, Length bytes)") == "Value [8*Length] variable"
}

test "a length that would have to be guessed is refused" {
  expect described("Value (Length)")
    == "the length `Length` has to say whether it's in bits or bytes"
  expect described("Value (Length words)")
    == "the length `Length words` has to say whether it's in bits or bytes"
  expect described("Value (Size bytes)")
    == "`Value` has the length `Size bytes`, which needs an earlier field called `Size`"
  expect described("Value (Length bytes - 2)")
    == "`Value` has the length `Length bytes - 2`, which has to end with its unit"
  expect described("Value (4 bytes * Length)")
    == "`Value` has the length `4 bytes * Length`, which has to end with its unit"
  expect described("Value (variable Length bytes)")
    == "`Value` has the length `variable Length bytes`, which needs an earlier field called `variable`"
  expect described("Value (4-2 bytes)") == "`4-2 bytes` isn't one exact width"
}

expect described(each("Data ...", "Data . . .", "Data…", "Data (...)", "Data (variable length)"))
  == "Data [] variable"

// `#` stands for the name.
test "a name is refused just when it has over 300 characters, whatever else is in its label" {
  setting =
    each("#", "# (8)", "#: 8 bits", "#:8", "# ...", "# (cont.)", "(#)", "# (see @)", "(see @) #")
  for letter in ["a", "é", "長"] {
    for size in [299, 300, 301, 3000] {
      name = "{letter.repeat(100)} {letter.repeat(size - 101)}"
      text = setting.replace("#", name).replace("@", "it ".repeat(200))
      expect described(text).starts_with("{name} [") == (size <= 300)
    }
  }
}
