// Changes one character of a drawing, and checks what's read from it or which line is blamed.
import ./diagram
import ./document
import ./helpers/read_back { layout_of, widths_in }
import ./layout { Width }

const drawing: List<Str> = [
  " 0 1 2 3 4 5 6 7",
  "+-+-+-+-+-+-+-+-+",
  "|A|B|     C     |",
  "+-+-+   +-+-+-+-+",
  "|       |   D",
  "+-+-+-+-+-+-+-+-+",
  "    D   | E (8) |",
  "+-+-+-+-+-+-+-+-+",
  "| (cont)|   F   |",
  "+-+-+-+-+-+-+-+-+",
  "|   G   |",
  "+-+-+-+-+",
]

// What a reader would see. A field ends at each wall, except those that C and E are continued past.
fn widths_seen(text: Str) -> List<Width> {
  lines = text.lines().filter(line => not line.is_blank())
  var widths = List<Width>(), start = 0
  for row in 0..5 {
    for column, char in lines[2 + 2 * row].char_list() {
      end = 8 * row + column / 2
      if char == '|' and column > 0 and end is not 8 | 24 | 36 {
        widths.push(:fixed(end - start))
        start = end
      }
    }
  }

  last_row = lines[10].trim_end()
  is_soft = last_row[0] != '|' or last_row[last_row.size - 1] != '|'
  widths + [if is_soft { Width.rest } else { :fixed(36 - start) }]
}

// The line that this complaint may name in place of the damaged one. It's a line that the damaged
// one no longer agrees with, or for a label, the first line of its field.
fn other_line(damaged: Int, complaint: Str) -> Int? {
  if complaint.starts_with("`") or complaint.starts_with("the label") {
    return match damaged {
      4 | 5 => 3
      7 => 5
      9 => 7
      else => none
    }
  }

  match damaged {
    1 if complaint.contains("outside the") or complaint.contains("the row stops") => 3
    2 if complaint.contains("doesn't line up") => 1
    2 if complaint.contains("outside the ruler") => 3
    2 | 4 | 6 | 8 | 10 if complaint.contains("no row between") => damaged + 1
    3 | 5 if complaint.contains("border is broken") => 4
    5 if complaint.contains("start with a wall") => 7
    7 if complaint.contains("no wall at its right") => 5
    11 if complaint.contains("end where the boxes do") => 12
    else => none
  }
}

fn without_tabs(text: Str) -> Text {
  (before, some(after)) = text.cut('\t') else return text
  column = before.size - 1 - (before.find_last('\n') else -1)
  before + " ".repeat(8 - column % 8) + after
}

fn check_slip(text: Str, damaged: Int, adds_line: Bool) {
  found = document.drawings(text).first() else {
    expect (text, damaged) == (text, 1)  // Only a damaged ruler can hide the diagram.
    return
  }

  layout = diagram.read(found) catch e {
    named = if adds_line and e.line > damaged { e.line - 1 } else { e.line }
    if named != damaged {
      expect (text, e.message, other_line(damaged, e.message)) == (text, e.message, some(named))
    }

    return
  }

  expect (text, found.spans().sum(span => span.bits)) == (text, 36)
  expect (text, layout.fields.map(field => field.width)) == (text, widths_seen(without_tabs(text)))
}

test "after a slip of the pen, the fields are as drawn, or the line at fault is named" {
  text = drawing.join("\n")
  slip = each("", " ", "  ", "|", "+", "-", "=", "~", ".", ":", "/", "(", "9", "x", "é", "\t", "\n")
  for at in 0..text.size {
    for after in [text[at + 1..], text[at..]] {
      damaged = text[..at] + slip + after
      adds_line = damaged.count("\n") > text.count("\n")
      check_slip(damaged, text[..at].count("\n") + 1, adds_line)
    }
  }
}

test "the drawing is accepted with no slip" {
  layout = layout_of(drawing.join("\n"))
  expect widths_in(layout) == ["1", "1", "10", "8", "8", "4", "4"]
}
