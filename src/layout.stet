// The fields of a message, in order. Each starts where the one before it ends, so there's no way
// to describe a gap or an overlap.
import unicode

pub data Field { name: Text, width: Int }

pub data Layout { fields: List<Field> }

// A table of each field's offset and width, in bits.
pub fn Layout.report(self) -> Text {
  var rows: List<List<Text>> = [["Offset", "Width", "Field"]], offset = 0
  for field in @fields {
    rows.push(["{offset}", "{field.width}", field.name])
    offset += field.width
  }

  unicode.format_table(rows, [:right, :right]) + "Total: {offset} bits\n"
}
