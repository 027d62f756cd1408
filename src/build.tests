import ./condition { Condition, Test }
import ./formula { Formula }

fn if_set(field: Size, name: Str) -> Condition {
  is_set = Test { field, comparison: :unequal, number: Integer.from_int(0) }
  Condition { text: name, alternatives: [[is_set]] }
}

// Data has N bits, and Tail has M bits.
fn built(values: Str) -> Text {
  layout = Layout {
    fields: [
      Field { name: "F", width: :fixed(4) },
      Field { name: "N", width: :fixed(4) },
      Field { name: "M", width: :fixed(4), condition: if_set(0, "F") },
      Field { name: "Data", width: :computed(Formula.of_field(1)), condition: if_set(0, "F") },
      Field { name: "Tail", width: :computed(Formula.of_field(2)), condition: if_set(2, "M") },
    ],
  }

  build(layout, values.replace(" ", "\n")) catch e { e.message }
}

test "an absent field needs no value, and can't have one" {
  expect built("f=0 n=8") == "08\n"
  expect built("f=0 n=8 m=0") == "`M` can't have a value, since it's only there if F"
  expect built("f=0 n=0 data=0x") == "`Data` can't have a value, since it's only there if F"
}

test "a length is only worked out from a field that's present" {
  expect built("f=1 m=0 data=0xab") == "180ab\n"
  expect built("f=0") == "there's no value for `N`"
}

test "a field that's tested is never worked out" {
  expect built("f=1 m=4 data=0x tail=0xc") == "104c\n"
  expect built("f=1 data=0x tail=0xc") == "there's no value for `M`, which a condition tests"
  expect built("m=4 data=0x tail=0xc") == "there's no value for `F`, which a condition tests"
}

// Data has 4*N + 16 bits.
fn with_signed_length() -> Layout {
  var length = Formula.of_field(0, is_signed: true).times(Integer.from_int(4))
  length.add(Formula.of_number(Integer.from_int(16)))
  Layout {
    fields: [
      Field { name: "N", width: :fixed(4), is_signed: true },
      Field { name: "Data", width: :computed(length) },
    ],
  }
}

test "a signed length may be negative, and is worked out within its range" {
  layout = with_signed_length()
  expect build(layout, each("n=-1\ndata=0xabc", "data=0xabc")) == "fabc\n"
  expect decode(layout, "fabc", false) == "N = -1\nData = 0xabc\n"
  expect build(layout, "data=0x{"a".repeat(11)}") == "7{"a".repeat(11)}\n"
  expect build(layout, "data=0x{"a".repeat(12)}") fails BadMessage {
    message: "8 is too large for `N`, which has 4 signed bits",
  }

  expect decode(layout, "b", false) fails BadMessage {
    message: "`Data` has a negative length, since 4*N + 16 is -4",
  }
}
