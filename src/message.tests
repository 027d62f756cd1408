import ./bits { from_binary }
import ./condition { Comparison, Condition, Test }
import ./formula { Formula }
import ./layout { Width }

// A length of two bits, twice that many bits less two, a flag, and perhaps the rest.
fn sample_layout(has_rest: Bool) -> Layout {
  var length = Formula.of_field(0).times(Integer.from_int(2))
  length.add(Formula.of_number(Integer.from_int(-2)))
  var widths: List<Width> = [:fixed(2), :computed(length), :fixed(1)]
  if has_rest { widths.push(:rest) }
  Layout { fields: widths.map(width => Field { name: "", width }) }
}

fn binary(digits: Str) -> Bits { from_binary(digits) else panic("a test has a bad digit") }

fn pieces(text: Str) -> List<Bits> { text.split(' ').map(digits => binary(digits)) }

test "a message is cut where its length says" {
  expect split(sample_layout(false), binary("1101101")) == pieces("11 0110 1")
  expect split(sample_layout(true), binary("011")) == pieces("01  1 ")
  expect split(sample_layout(true), binary("10001010")) == pieces("10 00 1 010")
}

test "a message that's too short or too long, or has a negative length" {
  layout = sample_layout(false)
  expect split(layout, binary("11011")) fails WrongSize {
    field: 1,
    needed: Integer.from_int(4),
    found: 3,
  }

  expect split(layout, binary("01100")) fails LeftOver { bits: 2 }
  expect split(layout, binary("001")) fails WrongSize {
    field: 1,
    needed: Integer.from_int(-2),
    found: 1,
  }
}

test "a value of the wrong size is refused" {
  layout = sample_layout(false)
  expect join(layout, pieces("10 11 0")) == binary("10110")
  expect join(layout, pieces("10 111 0")) fails WrongSize {
    field: 1,
    needed: Integer.from_int(2),
    found: 3,
  }

  expect join(layout, pieces("10 11 00")) fails WrongSize {
    field: 2,
    needed: Integer.from_int(1),
    found: 2,
  }
}

fn tested(field: Size, comparison: Comparison, number: Int) -> Condition {
  test = Test { field, comparison, number: Integer.from_int(number) }
  Condition { text: "", alternatives: [[test]] }
}

test "an absent field takes no bits, and its own length is ignored" {
  var fields = sample_layout(true).fields
  fields[1].condition = tested(0, :greater, 2)
  fields[3].condition = tested(2, :equal, 1)
  layout = Layout { fields }
  expect split(layout, binary("110110100")) == pieces("11 0110 1 00")
  expect split(layout, binary("000")) == pieces("00  0 ")
  expect split(layout, binary("00011")) fails LeftOver { bits: 2 }
  expect join(layout, pieces("10  1 0")) == binary("1010")
  expect join(layout, pieces("10 11 1 0")) fails WrongSize { field: 1, .. }
}

test "every test of an absent field is false" {
  layout = Layout {
    fields: [
      Field { name: "", width: :fixed(1) },
      Field { name: "", width: :fixed(2), condition: tested(0, :unequal, 0) },
      Field { name: "", width: :fixed(1), condition: tested(1, each(Comparison.all), each(0, 1)) },
    ],
  }

  expect split(layout, binary("0")) == pieces("0  ")
}
