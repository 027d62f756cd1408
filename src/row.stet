// A row of boxes, which is the lines of text between two borders.
import unicode
import ./line { Line }
import ./refusal { Refusal }
import ./ruler { Ruler }

// A box reaches from one of the ruler's edges to a later one.
pub data Box { from: Int, to: Int, text: Text }

pub data Row {
  line: Int,  // The number of its first line.
  boxes: List<Box>,
  is_open_left: Bool,   // Its first box has no left wall.
  is_open_right: Bool,  // Its last box has no right wall, and reaches the ruler's end.
} where boxes.size > 0

pub fn Row.read(ruler: Ruler, lines: [Line]) -> Row {
  require lines.size > 0

  var edges = walls_of(ruler, lines[0])
  for line in lines[1..] {
    if walls_of(ruler, line) != edges {
      fail line.refusal("the walls aren't where they are on the line above")
    }
  }

  is_open_left = edges.first() != 0
  is_open_right = lines.any(line => not line.shape.ends_with("|"))
  if is_open_left { edges.insert(0, 0) }
  if is_open_right { edges.push(ruler.bits) }
  if edges.size < 2 { fail lines[0].refusal("the row has no boxes") }

  boxes = List.filled_by(edges.size - 1, at => read_box(ruler, lines, edges[at], edges[at + 1]))
  Row { line: lines[0].number, boxes, is_open_left, is_open_right }
}

pub fn Row.first(self) -> read Box { @boxes[0] }
pub fn Row.last(self) -> read Box { @boxes[@boxes.size - 1] }
pub fn Row.refusal(self, message: Str) -> Refusal { Refusal { line: @line, message } }

// Returns the edges that have a wall.
fn walls_of(ruler: Ruler, line: Line) -> List<Int> {
  var walls = List<Int>()
  for column, byte in line.shape.bytes {
    if byte == '|' {
      walls.push(ruler.measure(line, column))
    } else if byte != ' ' and not (ruler.origin < column < ruler.column_of(ruler.bits)) {
      fail line.refusal("the text in column {column + 1} is outside the boxes")
    }
  }

  walls
}

fn read_box(ruler: Ruler, lines: [Line], from: Int, to: Int) -> Box {
  left = ruler.column_of(from) + 1
  right = ruler.column_of(to)
  pieces = lines.map(line => line.text_in(left, right))
  Box { from, to, text: join_pieces(pieces, is_narrow: right - left <= 2) }
}

// Reads a box's lines from top to bottom. They're separate words, unless they spell one word
// downward: a letter on each line, or whatever fits in a narrow box.
fn join_pieces(pieces: [Str], is_narrow: Bool) -> Text {
  var text = ""
  for at, piece in pieces {
    if piece.is_empty() { continue }
    if not text.is_empty() and not is_same_word(pieces[at - 1], piece, is_narrow) { text.push(' ') }
    text.add(piece)
  }

  text
}

fn is_same_word(above: Str, below: Str, is_narrow: Bool) -> Bool {
  are_letters = unicode.grapheme_count(above) == 1 and unicode.grapheme_count(below) == 1
  not above.is_empty() and (is_narrow or are_letters)
}
