// Turns a drawing into a layout, by reading each label and holding it to what's drawn.
import big { Integer }
import ./drawing { Drawing, Span }
import ./label { BadLabel, Label }
import ./layout { Field, Layout }
import ./names { made_distinct }
import ./refusal { Refusal }

pub fn read(drawing: Drawing) -> Layout {
  var fields = List<Field>()
  for span in drawing.spans() {
    fields.push(field_of(span) catch e { fail Refusal { line: span.line, message: e.message } })
  }

  for at, name in made_distinct(fields.map(field => field.name)) { fields[at].name = name }
  Layout { fields }
}

fn field_of(span: Span) -> Field {
  label = Label.read_all(span.labels)
  Field { name: label.name, width: width_of(label, span) }
}

fn width_of(label: Label, span: Span) -> Int {
  // Every width that's written is the width that's drawn, or the field is refused.
  claim succeeds == every written in label.widths { written.value() == span.bits }
  claim if succeeds { result == span.bits }

  for written in label.widths {
    if written.compare(Integer.from_int(span.bits)) != 0 {
      message = "`{label.name}` is labeled as {written} bits wide, but drawn as {span.bits}"
      fail BadLabel { message }
    }
  }

  span.bits
}
