// A row of boxes, which is the lines of text between two borders.
import unicode
import ./bit_range { is_range_colon }
import ./dividers { check_undivided }
import ./dots { has_ellipsis }
import ./line { Line }
import ./refusal { Refusal }
import ./ruler { Ruler }

// A box reaches from one of the ruler's edges to a later one.
pub data Box {
  from: Int,
  to: Int,
  text: Text,
  is_stretchy: Bool = false,  // It has a soft wall.
}

// At either end of a row, these are walls too, and say that the box's length varies.
pub const soft_walls = ascii_set(":/\\~.")

pub type Row {
  pub readonly line: Int,    // The number of its first line.
  pub readonly height: Int,  // In lines of text.
  pub readonly boxes: List<Box>,
  pub readonly has_blank_line: Bool,
  pub readonly is_open_left: Bool,   // Its first box has no left wall.
  pub readonly is_open_right: Bool,  // Its last box has no right wall, and reaches the ruler's end.
}
  // The boxes start at the row's first bit, and each starts where the one before it ends.
  claim @boxes.size > 0 and @boxes[0].from == 0
  claim every at in 1..@boxes.size { @boxes[at].from == @boxes[at - 1].to }

pub fn Row.read(ruler: Ruler, lines: [Line]) -> Row {
  require lines.size > 0
  claim if succeeds {
    result.height == lines.size and result.line == lines[0].number
  }

  // On each line, no `|` is inside a box, and there's a wall between any two boxes.
  claim if succeeds {
    every line in lines {
      every column in 0..line.shape.size {
        if line.shape[column] == '|' {
          every box in result.boxes {
            not (ruler.place_of(box.from) < column < ruler.place_of(box.to))
          }
        }
      }
    }
  }

  claim if succeeds {
    every line in lines {
      every at in 1..result.boxes.size { has_wall(line, ruler.place_of(result.boxes[at].from)) }
    }
  }

  var edges = walls_of(ruler, lines[0], lines.get(1))
  for done, line in lines[1..] {
    invariant every at in 0..done + 1 { are_walls(ruler, lines[at], lines[at].shape.size, edges) }

    if walls_of(ruler, line, lines.get(done + 2)) != edges {
      fail line.refusal("the walls aren't where they are on the line above")
    }
  }

  is_open_left = edges.first() != 0
  is_open_right = lines.any(line => not is_wall(ruler, line, line.shape.size - 1))
  if is_open_left { edges.insert(0, 0) }
  if is_open_right { edges.push(ruler.bits) }
  if edges.size < 2 { fail lines[0].refusal("the row has no boxes") }
  check_undivided(ruler, lines, edges)

  Row {
    line: lines[0].number,
    boxes: List.filled_by(edges.size - 1, at => read_box(ruler, lines, edges[at], edges[at + 1])),
    height: lines.size,
    has_blank_line: lines.any(line => line.shape.bytes.all(byte => byte is ' ' | '|')),
    is_open_left,
    is_open_right,
  }
}

// Whether it ends as in `| Length | Value ...`, with no wall.
pub fn Row.trails_off(self) -> Bool { @is_open_right and has_ellipsis(@last().text) }

pub fn Row.first(self) -> read Box { @boxes[0] }
pub fn Row.last(self) -> read Box { @boxes[@boxes.size - 1] }
pub fn Row.refusal(self, message: Str) -> Refusal { Refusal { line: @line, message } }

spec fn has_wall(line: Line, column: Int) -> Bool {
  0 <= column < line.shape.size
    and (line.shape[column] == '|' or soft_walls.has(line.shape[column]))
}

// Whether these edges are walls, from left to right, and take in each `|` before the column `end`.
spec fn are_walls(ruler: Ruler, line: Line, end: Int, edges: [Int]) -> Bool {
  (every edge in edges {
    0 <= edge <= ruler.bits and ruler.place_of(edge) < end and has_wall(line, ruler.place_of(edge))
  })
    and (every right in 0..edges.size {
      every left in 0..right { ruler.place_of(edges[left]) < ruler.place_of(edges[right]) }
    })
    and (every column in 0..min(end, line.shape.size) {
      if line.shape[column] == '|' {
        any edge in edges { ruler.place_of(edge) == column }
      }
    })
}

// Returns the edges that have a wall.
fn walls_of(ruler: Ruler, line: Line, below: read Line?) -> List<Int> {
  claim if succeeds { are_walls(ruler, line, line.shape.size, result) }

  var walls = List<Int>()
  for column, byte in line.shape.bytes {
    // Every wall to the left of this column has been found.
    invariant are_walls(ruler, line, column, walls)

    if is_wall(ruler, line, column) {
      walls.push(ruler.measure(line, column))
    } else if may_be_wall(ruler, line, column) and not is_unequal_sign(line, below, column) {
      fail line.refusal("column {column + 1} may be a wall, and a wall between boxes has to be `|`")
    } else if byte != ' ' and not (ruler.origin < column < ruler.column_of(ruler.bits)) {
      fail line.refusal("the text in column {column + 1} is outside the boxes")
    }
  }

  walls
}

fn is_wall(ruler: Ruler, line: Line, column: Int) -> Bool {
  byte = line.shape[column]
  if not soft_walls.has(byte) { return byte == '|' }
  if column == ruler.origin { return true }

  // A full stop may also be the end of a label.
  is_label = byte == '.' and (ruler.edge_at(column) is none or line.shape[column - 1] != ' ')
  column == line.shape.size - 1 and not is_label
}

const upright_strokes: List<Str> = ["¦", "│", "┃", "║", "┆", "┇", "┊", "┋", "╎", "╏", "∣", "‖"]

// Punctuation may only be a wall if it's between two bits.
fn may_be_wall(ruler: Ruler, line: Line, column: Int) -> Bool {
  if line.shape[column] == '?' { return upright_strokes.has(line.text_in(column, column + 1)) }
  is_mark =
    line.shape[column] == '!' or line.shape.slice(column - 1, column + 2) is some(" : " | " ~ ")
  if not is_mark or ruler.edge_at(column) is none { return false }
  line.shape[column] != ':'
    or not is_range_colon(line.text_in(0, column), line.text_in(column + 1, line.shape.size))
}

// Whether `!=` starts in this column, written across or downward.
fn is_unequal_sign(line: Line, below: read Line?, column: Int) -> Bool {
  line.has_at(column, "!")
    and (line.has_at(column + 1, "=") or (below is some(next) and next.has_at(column, "=")))
}

fn read_box(ruler: Ruler, lines: [Line], from: Int, to: Int) -> Box {
  left = ruler.column_of(from)
  right = ruler.column_of(to)
  is_stretchy = lines.any(line => line.has_at(left, soft_walls) or line.has_at(right, soft_walls))
  var pieces = lines.map(line => line.text_in(left + 1, right))
  if is_stretchy {
    pieces = pieces.map(piece => piece.trim_chars(doubled_walls))
  }

  Box { from, to, text: join_pieces(pieces, is_narrow: right - left <= 3), is_stretchy }
}

// What's left inside a box by a wall such as `//`.
const doubled_walls = ascii_set("/\\~ ")

// Reads a box's lines from top to bottom. They're separate words, unless they spell one word
// downward: a letter on each line, or whatever fits in a narrow box.
fn join_pieces(pieces: [Str], is_narrow: Bool) -> Text {
  var text = ""
  for at, piece in pieces {
    if piece.is_empty() { continue }
    if not text.is_empty() and not is_same_word(pieces[at - 1], piece, is_narrow) { text.push(' ') }
    text.add(piece)
  }

  text
}

fn is_same_word(above: Str, below: Str, is_narrow: Bool) -> Bool {
  are_letters = unicode.grapheme_count(above) == 1 and unicode.grapheme_count(below) == 1
  not above.is_empty() and (is_narrow or are_letters)
}
