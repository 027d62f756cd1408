import ./layout { Field }

// Gives the digits that are read for a message of any length.
fn digits(text: Str) -> Text {
  layout = Layout { fields: [Field { name: "Data", width: :rest }] }
  (to_hex(read(layout, text))) catch _ { "refused" }
}

test "a dump's offsets never become part of the message" {
  prefix = each("", "0x", "\t0x")
  size = each(2, 4, 8)
  for gap in [" ", "  ", "\t", "\n"] {
    for line in ["45 00", "4500", "45:00"] {
      dump = [0, 2].map(at => "{prefix}{at.hex(size)}:{gap}{line}\n").join("")
      expect (dump, digits(dump)) == (dump, "refused")
    }
  }
}

expect digits(each("45:00:1c", "45:00:\n    1c\n", "4500:1c")) == "45001c"

fn groups_of(bytes: [u8], size: Int) -> List<Text> {
  bytes.chunks(size).map(group => group.map(byte => Int(byte).hex(2)).join(""))
}

// Wireshark's offsets have 4 digits, od's 6 or 7, and hexdump's 8.
test "no dump is read as a message if its offsets are wider than its groups" (
  first: u8,
  rest: List<u8>,
) {
  for (offset_digits, group_bytes) in [(4, 1), (5, 2), (6, 1), (6, 2), (7, 2), (8, 1), (8, 3)] {
    for (indent, gap, prefix) in [("", "   ", ""), ("\r\n  ", "\t", ""), ("", " - ", "0x")] {
      var dump = ""
      for at, line in concat([[first], rest]).chunks(16) {
        groups = groups_of(line, group_bytes).map(group => "{prefix}{group}")
        dump.add("{indent}{(16 * at).hex(offset_digits)}{gap}{groups.join(" ")}\n")
      }

      expect (dump, digits(dump)) == (dump, "refused")
    }
  }
}

test "a message in even groups is read whole, however many zeros it starts with" (rest: List<u8>) {
  for size in 1..=8 {
    groups = groups_of(concat([List.filled(size, u8(0)), rest, List.filled(size, u8(1))]), size)
    expect digits(groups.join(" ")) == groups.join("")
    expect digits("{groups.join("")}\n") == groups.join("")
  }
}

test "what can't be a dump's first offset is data" {
  sample =
    each("0x0000 35", "0X0000 35", "0001 35", "00 35", "0000 000035", " 0000 \n", "35 0000 35")
  expect digits(sample) == sample.lower_ascii().replace("0x", "").words().list().join("")
}
