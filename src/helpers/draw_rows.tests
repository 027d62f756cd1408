// Draws rulers, borders and rows that a test spells out. It uses none of the program.
import unicode

// The border of a row of eight bits, which is the usual size in tests.
pub const ruled = "+-+-+-+-+-+-+-+-+"

// Each bit takes `pitch` columns.
pub fn ruler_of(bits: Int, pitch: Int = 2) -> Text {
  List.filled_by(bits, bit => "{bit % 10}".pad_start(pitch)).join("")
}

pub fn border_of(bits: Int, pitch: Int = 2) -> Text {
  "+" + "{"-".repeat(pitch - 1)}+".repeat(bits)
}

// Draws these lines just as they are, under a ruler and between two borders.
pub fn draw_lines(lines: [Str], bits: Int = 8) -> Text {
  "{ruler_of(bits)}\n{border_of(bits)}\n{lines.join("\n")}\n{border_of(bits)}\n"
}

// Draws rows of one or more lines each. A line gets walls at its ends, unless it starts with a wall
// or a corner. As in an RFC, a ruler of more than 16 bits has a line of tens above it.
pub fn draw_rows(bits: Int, rows: [List<Text>]) -> Text {
  var text = if bits > 16 { "{ruler_of(bits.ceil_div(10), 20)[18..]}\n" } else { "" }
  text.add("{ruler_of(bits)}\n{border_of(bits)}\n")
  for row in rows {
    for line in row {
      is_drawn = line.get(0) is some('|' | '+')
      text.add(if is_drawn { "{line}\n" } else { "|{line.pad_end(2 * bits - 1)}|\n" })
    }

    text.add("{border_of(bits)}\n")
  }

  text
}

// Draws a row of eight bits for each label, at a scale that has room for the longest.
pub fn draw_bytes(labels: [Text]) -> Text {
  pitch = (labels.map(label => label.size).max() else 0) / 8 + 2
  border = "{border_of(1, 8 * pitch)}\n"
  rows = labels.map(
    label => "| {label}{" ".repeat(8 * pitch - 2 - unicode.display_width(label))}|\n{border}"
  )
  "{ruler_of(8, pitch)}\n{border}{rows.join("")}"
}
