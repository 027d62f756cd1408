// Whether a box may stand for several rows depends on its own lines, and on no other row's.
import ./helpers/draw_rows { ruled, ruler_of }
import ./helpers/read_back { complaint, layout_of, widths_in }

// The width is the field's whenever its label is believed.
table Labeling | text: Str        | width: Str | settles_height: Bool {
  bare         | "Key"            | "8"        | false
  remarked     | "Key (secret)"   | "8"        | false
  sized        | "Key (8)"        | "8"        | true
  counted      | "Key (2*N bits)" | "2*N"      | true
}

// A row of two boxes, which isn't in doubt at any height.
fn neighbor(height: Int) -> Text {
  "|   N   |   M   |\n{"|       |       |\n".repeat(height - 1)}{ruled}\n"
}

fn full_row(texts: [Text]) -> Text { texts.map(text => "|{text.pad_end(15)}|\n").join("") }

// Gives the width of the field at this position, or the line that's refused and why.
fn outcome(rows: Str, position: Int) -> Text {
  layout = layout_of("{ruler_of(8)}\n{ruled}\n{rows}") catch e { return complaint(e) }
  widths_in(layout)[position]
}

fn in_doubt(line: Int) -> Text {
  "line {line}: `Key` may be one row or several: mark its rows with `+`, or label its width"
}

test "a full-width box is refused just when it has a blank line, other lines and no size" {
  labeling = each(Labeling.all)
  height = each(1..=4)
  filler = each("", "(hidden)")
  is_refused = height > 1 and filler.is_empty() and not labeling.settles_height
  for label_line in 0..height {
    box = full_row(
      List.filled_by(height, at => "{if at == label_line { labeling.text } else { filler }}")
    )
    for above in 1..=5 {
      for below in 0..=5 {
        rows = "{neighbor(above)}{box}{ruled}\n{if below > 0 { neighbor(below) } else { "" }}"
        expected = if is_refused { in_doubt(4 + above) } else { "{labeling.width}" }
        expect (rows, outcome(rows, 2)) == (rows, expected)
      }
    }
  }
}

test "a field of several rows is refused just when one of them is tall" {
  (border, more) = each(("+               +", ""), (ruled, "(cont.)"))
  for first in 1..=3 {
    for second in 1..=3 {
      upper = full_row(List.filled_by(first, at => if at == 0 { "Key" } else { "" }))
      lower = full_row(List.filled_by(second, at => "{if at == 0 { more } else { "" }}"))
      rows = "{upper}{border}\n{lower}{ruled}\n"
      expect (rows, outcome(rows, 0)) == (rows, if first + second > 2 { in_doubt(3) } else { "16" })
    }
  }
}

expect outcome("{full_row([""])}{ruled}\n", 0) == "8"
expect outcome("{full_row(["", "Key ...", ""])}{ruled}\n", 0) == "rest"
