fn described(text: Str) -> Text {
  label = Label.read(text) catch e { return e.message }
  "{label.name} {label.widths}"
}

test "the ways to write a width" {
  text = each(
    "Port (16)",
    "Port(16 bits)",
    "Port (2 Bytes)",
    "Port (2 octets, network order)",
    "Port (16b)",
    "Port (2B)",
    "Port [16 bits]",
    "Port: 16 bits",
    "Port - 16bits",
    "16-bit Port",
    "Port (16-bit unsigned)",
    "Port (high 16 bits)",
  )
  expect described(text) == "Port [16]"
}

test "other numbers aren't widths" {
  expect described("Source [1]") == "Source [1] []"
  expect described("IPv4 Address 2") == "IPv4 Address 2 []"
  expect described("Length (in 32-bit words)") == "Length []"
  expect described("Length (bytes)") == "Length []"
  expect described("Version (0x01)") == "Version []"
}

expect described("16-bit Port (8)") == "Port [16, 8]"
expect described("sync source (SSRC) id") == "sync source id []"
expect described("(reserved)") == "reserved []"
expect described("Port (99999999999999999999)") == "Port [99999999999999999999]"
expect described("Size (16/64)") == "`16/64` isn't one exact width"
expect described("Size (16") == "the label `Size (16` has a bracket that isn't closed"

test "the ways to say that a field is continued" {
  text = each("Key (cont)", "Key (Cont.)", "Key (cont'd)", "Key, continued", "Key cont.")
  expect is_continued(text) and described(text) == "Key []"
}

expect not is_continued("Is Continued") and not is_continued("CONT")
