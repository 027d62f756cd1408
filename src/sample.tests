import ./layout { Field }

// Gives the digits that are read for a message of any length.
fn digits(text: Str) -> Text {
  layout = Layout { fields: [Field { name: "Data", width: :rest }] }
  (to_hex(read(layout, text))) catch _ { "refused" }
}

test "a dump's offsets never become part of the message" {
  prefix = each("", "0x", "\t0x")
  size = each(2, 4, 8)
  for gap in [" ", "  ", "\t", "\n"] {
    for line in ["45 00", "4500", "45:00"] {
      dump = [0, 2].map(at => "{prefix}{at.hex(size)}:{gap}{line}\n").join("")
      expect (dump, digits(dump)) == (dump, "refused")
    }
  }
}

expect digits(each("45:00:1c", "45:00:\n    1c\n", "4500:1c")) == "45001c"
