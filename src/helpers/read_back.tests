// Reads a test's drawing with the program, and describes the answer in a line of text.
import ../diagram
import ../document
import ../layout { Field, Layout }
import ../refusal { Refusal }
import ./draw_rows { draw_bytes }

// Reads the first diagram in the text.
pub fn layout_of(text: Str) -> Layout { diagram.read(document.drawings(text)[0]) }

pub fn refusal_of(text: Str) -> Refusal? {
  _ = layout_of(text) catch e { return e }
  none
}

pub fn complaint(refusal: Refusal) -> Text { "line {refusal.line}: {refusal.message}" }

pub fn widths_in(layout: Layout) -> List<Text> {
  layout.fields.map(field => field.width.written(layout.names()))
}

// Such as "Len: 8, Value: 8*Len if K".
pub fn summary(layout: Layout) -> Text {
  layout.fields.map(field => description(field, layout)).join(", ")
}

// Describes the last field of a drawing, or says why the drawing is refused.
pub fn last_field(text: Str) -> Text {
  layout = layout_of(text) catch e { return complaint(e) }
  description(layout.fields[layout.fields.size - 1], layout)
}

fn description(field: Field, layout: Layout) -> Text {
  condition = field.condition.map(own => " if {own.text}") else ""
  "{field.name}: {field.width.written(layout.names())}{condition}"
}

// Gives the width of a field with this label, or "refused". It's drawn as 8 bits, below fields with
// the `earlier` names, and a refusal has to name its own line.
pub fn width_after(earlier: [Text], label: Str) -> Text {
  layout = layout_of(draw_bytes(earlier + ["{label}"])) catch e {
    expect (label, e.line) == (label, 3 + 2 * earlier.size)
    return "refused"
  }

  widths_in(layout)[earlier.size]
}
