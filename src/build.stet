// From named values to a hexadecimal sample.
import ./bits { Bits }
import ./layout { Layout }
import ./message { WrongSize }
import ./names { key_of }
import ./sample { BadMessage }
import ./value

// Each line of `assignments` is blank, or is such as `Length = 8`.
pub fn build(layout: Layout, assignments: Str) -> Text {
  given = read_values(layout, assignments)
  values = all_values(layout, given)
  bits = message.join(layout, values) catch e { fail BadMessage { message: explain(layout, e) } }
  "{sample.written(layout, bits)}\n"
}

// Returns each field's value, or none if it isn't given.
fn read_values(layout: Layout, assignments: Str) -> List<Bits?> {
  var positions = Map<Text, Size>()
  for at, field in layout.fields { positions[key_of(field.name)] = at }

  var given = List<Bits?>.filled(layout.fields.size, none)
  for line in assignments.lines() {
    if line.is_blank() { continue }

    // A name may have `=` in it, as RTP's "V=2" does.
    (name, some(text)) = line.cut_last('=')
      else fail BadMessage { message: "expected NAME=VALUE, but got `{line}`" }
    at = positions.get(key_of(name.trim()))
      else fail BadMessage { message: "the diagram has no field called `{name.trim()}`" }
    field = layout.fields[at]
    if given[at] is not none { fail BadMessage { message: "`{field.name}` is given twice" } }
    given[at] = value.read(field, text.trim())
  }

  given
}

fn all_values(layout: Layout, take given: List<Bits?>) -> List<Bits> {
  var values = List<Bits>(), missing = List<Text>()
  for at, value in take given {
    match take value {
      some(bits) => values.push(bits)
      none => missing.push("`{layout.fields[at].name}`")
    }
  }

  if not missing.is_empty() {
    fail BadMessage { message: "there's no value for {missing.join(", ")}" }
  }

  values
}

fn explain(layout: Layout, wrong: WrongSize) -> Text {
  field = layout.fields[wrong.field]
  length = field.width.written(layout.names())
  "`{field.name}` has {wrong.found} bits, but its length, {length}, is {wrong.needed}"
}
