// From a hexadecimal sample to named values.
import ./bits { Bits, same_hex_same_bits, spells }
import ./layout { Field, Layout }
import ./message { LeftOver, WrongSize, conforms, end_to_end }
import ./sample { BadMessage, digits_in, is_sample_of, is_whole }
import ./value

// A line for each field that's present, with its name and the text of its value.
pub spec fn listing(fields: [Field], values: [Bits], prefers_hex: Bool) -> [u8]? {
  field = fields.last() else return some([])
  at = fields.size - 1
  before = try listing(fields[..at], values, prefers_hex)
  bits = try values.get(at)
  if not field.is_there(values[..at]) { return before }
  if value.written(field, bits, prefers_hex) returns text {
    if value.denotes(text, field, bits) { return before + field.name + " = " + text + "\n" }
  }

  none
}

// Returns a line such as `Length = 8` for each field that's present, which `build` can read back.
pub fn decode(layout: Layout, hex: Str, prefers_hex: Bool) -> Text {
  // The values that are printed have their fields' sizes, and together they're the whole sample.
  claim if succeeds {
    any values: [Bits] {
      conforms(layout, values)
        and spells(digits_in(hex), end_to_end(values))
        and is_whole(layout, values, end_to_end(values).size)
        and listing(layout.fields, values, prefers_hex) == some(result.bytes)
    }
  }

  // A sample that's made of good values is never refused, and gives just those values.
  claim every built: [Bits] {
    if is_sample_of(layout, hex, built) {
      succeeds and listing(layout.fields, built, prefers_hex) == some(result.bytes)
    }
  }

  bits = sample.read(layout, hex)
  prove every built: [Bits] {
    if is_sample_of(layout, hex, built) { message.is_made_of(layout, bits, built) }
  } by {
    same_hex_same_bits(hex.bytes[..hex.size - 1], bits, end_to_end(built))
  }

  values = message.split(layout, bits) catch e {
    fail BadMessage {
      message: match e {
        WrongSize(wrong) => explain(layout, wrong)
        LeftOver(extra) =>
          "the sample has {extra.bits.with_noun("bit", "bits")} left after the last field"
      },
    }
  }

  sample.check_whole(layout, values, bits.size)

  var lines = ""
  for at, field in layout.fields {
    invariant listing(layout.fields[..at], values, prefers_hex) == some(lines.bytes)

    if not field.is_present(values[..at]) { continue }
    lines.add("{field.name} = {value.written(field, values[at], prefers_hex)}\n")
  }

  lines
}

fn explain(layout: Layout, wrong: WrongSize) -> Text {
  field = layout.fields[wrong.field]
  if wrong.needed.negative {
    length = field.width.written(layout.names())
    return "`{field.name}` has a negative length, since {length} is {wrong.needed}"
  }

  "the sample ends too soon: `{field.name}` has {wrong.found} of its {wrong.needed} bits"
}
