// From a hexadecimal sample to named values.
import ./layout { Layout }
import ./message { LeftOver, WrongSize }
import ./sample { BadMessage }
import ./value

// Returns a line such as `Length = 8` for each field, which `build` can read back.
pub fn decode(layout: Layout, hex: Str, prefers_hex: Bool) -> Text {
  bits = sample.read(layout, hex)
  values = message.split(layout, bits) catch e {
    fail BadMessage {
      message: match e {
        WrongSize(wrong) => explain(layout, wrong)
        LeftOver(extra) =>
          "the sample has {extra.bits.with_noun("bit", "bits")} left after the last field"
      },
    }
  }

  var lines = ""
  for at, field in layout.fields {
    lines.add("{field.name} = {value.written(field.width, values[at], prefers_hex)}\n")
  }

  lines
}

fn explain(layout: Layout, wrong: WrongSize) -> Text {
  field = layout.fields[wrong.field]
  if wrong.needed.negative {
    length = field.width.written(layout.names())
    return "`{field.name}` has a negative length, since {length} is {wrong.needed}"
  }

  "the sample ends too soon: `{field.name}` has {wrong.found} of its {wrong.needed} bits"
}
