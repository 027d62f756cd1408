import big { Integer }
import ./condition { Condition, Test }

// A flag, three more bits, and the rest if the flag is set.
fn flagged() -> Layout {
  is_set = Test { field: 0, comparison: :unequal, number: Integer.from_int(0) }
  condition = Condition { text: "F", alternatives: [[is_set]] }
  Layout {
    fields: [
      Field { name: "F", width: :fixed(1) },
      Field { name: "A", width: :fixed(3) },
      Field { name: "Data", width: :rest, condition },
    ],
  }
}

test "an absent field has no line, and doesn't ask for whole bytes" {
  expect decode(flagged(), "5", false) == "F = 0\nA = 5\n"
  expect decode(flagged(), "da", false) == "F = 1\nA = 5\nData = 0xa\n"
  expect decode(flagged(), "5a", false) fails BadMessage {
    message: "the sample has 4 bits left after the last field",
  }

  expect decode(flagged(), "d", false) fails BadMessage {
    message: "the message has 4 bits, which isn't a whole number of bytes",
  }
}

test "a test sees a signed field's number, and not its bits" {
  test = Test { field: 0, is_signed: true, comparison: :less, number: Integer.from_int(2) }
  condition = Condition { text: "N < 2", alternatives: [[test]] }
  layout = Layout {
    fields: [
      Field { name: "N", width: :fixed(4), is_signed: true },
      Field { name: "A", width: :fixed(4), condition },
    ],
  }

  expect decode(layout, "f5", false) == "N = -1\nA = 5\n"
  expect decode(layout, "7", false) == "N = 7\n"
}
