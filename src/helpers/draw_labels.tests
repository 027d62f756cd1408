// Draws a diagram whose fields have labels of any length. It uses none of the program.
import ./draw_rows { border_of, ruler_of }
import ./draw_widths { Paper }

// How a field goes on in the next row.
pub type Joint = open_border | continued | no_walls

pub data Drawn { name: Text, label: Text, bits: Int, joint: Joint }

pub data Picture { text: Text, first_lines: List<Int> }  // It has a line's number for each field.

// A field's part of one row, and how it's joined to the part before it.
data Piece { from: Int, to: Int, text: Text, joint: Joint? }

pub fn draw_labeled(paper: Paper, fields: [Drawn]) -> Picture {
  rows = rows_of(paper, fields)
  var lines: List<Text> = [ruler_of(paper.row_bits, paper.pitch)]
  var first_lines = List<Int>()
  for at, row in rows {
    var border = border_of(if at == 0 { end_of(row) } else { paper.row_bits }, paper.pitch)
    if row[0].joint == :open_border {
      left = rows[at - 1][rows[at - 1].size - 1].from * paper.pitch + 1
      right = row[0].to * paper.pitch
      border = border[..left] + " ".repeat(right - left) + border[right..]
    }

    lines.push(border)
    for piece in row {
      if piece.joint is none { first_lines.push(lines.size + 1) }
    }

    runs_off = rows.get(at + 1) is some(next) and next[0].joint == :no_walls
    lines.append(row_lines(paper, row, runs_off))
  }

  lines.push(border_of(end_of(rows[rows.size - 1]), paper.pitch))
  Picture { text: lines.join("\n"), first_lines }
}

fn end_of(row: [Piece]) -> Int { row[row.size - 1].to }

fn rows_of(paper: Paper, fields: [Drawn]) -> List<List<Piece>> {
  var rows = List<List<Piece>>(), from = 0
  for field in fields {
    var left = field.bits, from_above: Int? = none
    while left > 0 {
      to = min(from + left, paper.row_bits)

      // A border can only be open where the field is both above it and below it.
      joint = from_above.map(above => if field.joint is :open_border and to <= above {
        Joint.no_walls
      } else {
        field.joint
      })

      text = match joint {
        none => field.label
        some(:open_border) => ""
        some(:continued) => "{field.name} (cont.)"
        some(:no_walls) => field.name
      }

      if from == 0 { rows.push([]) }
      rows[rows.size - 1].push(Piece { from, to, text, joint })
      left -= to - from
      from_above = from
      from = to % paper.row_bits
    }
  }

  rows
}

fn row_lines(paper: Paper, row: [Piece], runs_off: Bool) -> List<Text> {
  rooms = row.map(piece => (piece.to - piece.from) * paper.pitch - 1)
  texts = List.filled_by(row.size, at => wrapped(row[at].text, rooms[at]))
  height = texts.map(text => text.size).max() else panic("a row has a piece")
  List.filled_by(height, line => {
    cells = List.filled_by(row.size, at => (texts[at].get(line) else "").pad_end(rooms[at]))
    (if row[0].joint == :no_walls { " " } else { "|" })
      + cells.join("|")
      + if runs_off { "" } else { "|" }
  })
}

// A label goes on one line if it fits, or else a word on each, or else a letter on each.
fn wrapped(text: Str, room: Int) -> List<Text> {
  if text.size <= room { return [text] }
  words = text.words().map(word => "{word}")
  if room > 2 and words.all(word => word.size <= room) { return words }
  text.char_list().map(char => "{char}")
}
