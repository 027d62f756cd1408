import ./bits { from_binary }
import ./formula { Formula }
import ./layout { Field }

// A length of two bits, twice that many bits less two, a flag, and perhaps the rest.
fn sample_layout(has_rest: Bool) -> Layout {
  var length = Formula.of_field(0).times(Integer.from_int(2))
  length.add(Formula.of_number(Integer.from_int(-2)))
  var widths: List<Width> = [:fixed(2), :computed(length), :fixed(1)]
  if has_rest { widths.push(:rest) }
  Layout { fields: widths.map(width => Field { name: "", width }) }
}

fn binary(digits: Str) -> Bits { from_binary(digits) else panic("a test has a bad digit") }

fn pieces(text: Str) -> List<Bits> { text.split(' ').map(digits => binary(digits)) }

test "a message is cut where its length says" {
  expect split(sample_layout(false), binary("1101101")) == pieces("11 0110 1")
  expect split(sample_layout(true), binary("011")) == pieces("01  1 ")
  expect split(sample_layout(true), binary("10001010")) == pieces("10 00 1 010")
}

test "a message that's too short or too long, or has a negative length" {
  layout = sample_layout(false)
  expect split(layout, binary("11011")) fails WrongSize {
    field: 1,
    needed: Integer.from_int(4),
    found: 3,
  }

  expect split(layout, binary("01100")) fails LeftOver { bits: 2 }
  expect split(layout, binary("001")) fails WrongSize {
    field: 1,
    needed: Integer.from_int(-2),
    found: 1,
  }
}

test "a value of the wrong size is refused" {
  layout = sample_layout(false)
  expect join(layout, pieces("10 11 0")) == binary("10110")
  expect join(layout, pieces("10 111 0")) fails WrongSize {
    field: 1,
    needed: Integer.from_int(2),
    found: 3,
  }

  expect join(layout, pieces("10 11 00")) fails WrongSize {
    field: 2,
    needed: Integer.from_int(1),
    found: 2,
  }
}
