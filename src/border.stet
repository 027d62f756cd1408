// The ruled lines above and below each row.
import ./dividers { is_opening }
import ./line { Line }
import ./row { Row, soft_walls }
import ./ruler { Ruler }

// A border that's open at its left end may start with a wall, but it's ruled further on.
pub fn is_border(line: Line) -> Bool {
  line.shape.trim_start().starts_with("+") or line.shape.contains("+-") or line.shape.contains("+=")
}

// Checks the border above the first row, or below the last.
pub fn check_outer(ruler: Ruler, line: Line, row: Row) {
  check_ends(ruler, line, [row])
  check_ruled(ruler, line, ruler.origin, line.shape.size)
}

// A gap in a border, which makes one field of the last box above it and the first box below it.
pub data Opening { text: Text, is_stretchy: Bool }

// Checks the border between two rows, and returns its opening if it has one.
pub fn read_between(ruler: Ruler, line: Line, above: Row, below: Row) -> Opening? {
  // Boxes are only joined through a border if part of one is right above the other.
  claim if succeeds and result is not none { above.last().from < below.first().to }

  check_ends(ruler, line, [above, below])

  // Only these columns have one of those boxes above them and the other below. An opening anywhere
  // else would join bits that aren't next to each other in the message.
  left = ruler.column_of(above.last().from) + 1
  right = ruler.column_of(below.first().to)
  if left >= right or not is_opening(line, left, right, above.last().text, below.first().text) {
    check_ruled(ruler, line, ruler.origin, line.shape.size)
    return none
  }

  is_soft_left = line.has_at(left - 1, soft_walls)
  is_soft_right = line.has_at(right, soft_walls)
  check_ruled(ruler, line, ruler.origin, if is_soft_left { left - 1 } else { left })
  check_ruled(ruler, line, if is_soft_right { right + 1 } else { right }, line.shape.size)
  Opening { text: line.text_in(left, right), is_stretchy: is_soft_left or is_soft_right }
}

fn check_ends(ruler: Ruler, line: Line, beside: [Row]) {
  if line.indent() != ruler.origin {
    fail line.refusal("the border has to start under the ruler's first bit")
  }

  // Beside a box that trails off, the border may trail off too.
  var end = 0
  for row in beside {
    end = max(end, if row.trails_off() { row.last().from } else { row.last().to })
  }

  excess = line.shape.size - (ruler.column_of(end) + 1)
  if excess < 0 or (excess > 0 and not beside.any(row => row.trails_off())) {
    fail line.refusal(
      "the border has to end where the boxes do, after {end.with_noun("bit", "bits")}"
    )
  }
}

// Checks that the columns `from..to` are an unbroken line, whose corners are on the ruler's edges.
fn check_ruled(ruler: Ruler, line: Line, from: Int, to: Int) {
  for column in from..to {
    match line.shape.get(column) {
      some('-' | '=') => {}
      some('+' | '|') => _ = ruler.measure(line, column)
      else => fail line.refusal("the border is broken in column {column + 1}")
    }
  }
}
