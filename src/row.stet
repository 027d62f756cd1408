// A row of boxes, which is the lines of text between two borders.
import unicode
import ./line { Line }
import ./ruler { Ruler }

// A box reaches from one of the ruler's edges to a later one.
pub data Box { from: Int, to: Int, text: Text }

pub data Row {
  line: Int,  // The number of its first line.
  boxes: List<Box>,
} where boxes.size > 0

pub fn Row.read(ruler: Ruler, lines: [Line]) -> Row {
  require lines.size > 0

  walls = walls_of(ruler, lines[0])
  for line in lines[1..] {
    if walls_of(ruler, line) != walls {
      fail line.refusal("the walls aren't where they are on the line above")
    }
  }

  boxes = List.filled_by(walls.size - 1, at => read_box(ruler, lines, walls[at], walls[at + 1]))
  Row { line: lines[0].number, boxes }
}

pub fn Row.first(self) -> read Box { @boxes[0] }
pub fn Row.last(self) -> read Box { @boxes[@boxes.size - 1] }

// Returns the edges that have a wall, starting with 0.
fn walls_of(ruler: Ruler, line: Line) -> List<Int> {
  var walls = List<Int>()
  for column, byte in line.shape.bytes {
    if byte == '|' { walls.push(ruler.measure(line, column)) }
  }

  if line.indent() != ruler.origin or walls.first() != 0 {
    fail line.refusal("the row has to start with a wall under the ruler's first bit")
  }

  if walls.size < 2 or not line.shape.ends_with("|") {
    fail line.refusal("the row has no wall at its right end")
  }

  walls
}

fn read_box(ruler: Ruler, lines: [Line], from: Int, to: Int) -> Box {
  left = ruler.column_of(from) + 1
  right = ruler.column_of(to)
  pieces = lines.map(line => line.text_in(left, right))
  Box { from, to, text: join_pieces(pieces, is_narrow: right - left <= 2) }
}

// Reads a box's lines from top to bottom. They're separate words, unless they spell one word
// downward: a letter on each line, or whatever fits in a narrow box.
fn join_pieces(pieces: [Str], is_narrow: Bool) -> Text {
  var text = ""
  for at, piece in pieces {
    if piece.is_empty() { continue }
    if not text.is_empty() and not is_same_word(pieces[at - 1], piece, is_narrow) { text.push(' ') }
    text.add(piece)
  }

  text
}

fn is_same_word(above: Str, below: Str, is_narrow: Bool) -> Bool {
  are_letters = unicode.grapheme_count(above) == 1 and unicode.grapheme_count(below) == 1
  not above.is_empty() and (is_narrow or are_letters)
}
