// Turns a drawing into a layout.
import ./drawing { Drawing }
import ./layout { Field, Layout }

pub fn read(drawing: Drawing) -> Layout {
  Layout { fields: drawing.spans().map(span => Field { name: span.label, width: span.bits }) }
}
