// From a hexadecimal sample to named values.
import ./layout { Layout }
import ./message { Mismatch }
import ./sample { BadMessage }
import ./value

// Returns a line such as `Length = 8` for each field, which `build` can read back.
pub fn decode(layout: Layout, hex: Str, prefers_hex: Bool) -> Text {
  bits = sample.read(layout, hex)
  values = message.split(layout, bits) catch e { fail BadMessage { message: explain(layout, e) } }
  var lines = ""
  for at, field in layout.fields {
    lines.add("{field.name} = {value.written(field.width, values[at], prefers_hex)}\n")
  }

  lines
}

fn explain(layout: Layout, mismatch: Mismatch) -> Text {
  match mismatch {
    :left_over(bits) => "the sample has {bits.with_noun("bit", "bits")} left after the last field"
    :wrong_size(at, needed, left) => {
      field = layout.fields[at]
      if needed.negative {
        "`{field.name}` has a negative length, since {field.width.written(layout.names())} is {needed}"
      } else {
        "the sample ends too soon: `{field.name}` has {left} of its {needed} bits"
      }
    }
  }
}
