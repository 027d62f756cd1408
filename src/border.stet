// The ruled lines above and below each row.
import unicode
import ./line { Line }
import ./row { Row }
import ./ruler { Ruler }

// A border that's open at its left end may start with a wall, but it's ruled further on.
pub fn is_border(line: Line) -> Bool {
  line.shape.trim_start().starts_with("+") or line.shape.contains("+-") or line.shape.contains("+=")
}

// Checks the border above the first row, or below the last.
pub fn check_outer(ruler: Ruler, line: Line, row: Row) {
  check_ends(ruler, line, row.last().to)
  check_ruled(ruler, line, ruler.origin, line.shape.size)
}

// Checks the border below a full row. If it's open, so that the last box above it and the first
// box below it are one field, this returns what's written in the opening.
pub fn read_between(ruler: Ruler, line: Line, above: Row, below: Row) -> Text? {
  check_ends(ruler, line, ruler.bits)

  // Only these columns have one of those boxes above them and the other below. An opening anywhere
  // else would join bits that aren't next to each other in the message.
  left = ruler.column_of(above.last().from) + 1
  right = ruler.column_of(below.first().to)
  if left >= right or not is_opening(line.text_in(left, right)) {
    check_ruled(ruler, line, ruler.origin, line.shape.size)
    return none
  }

  check_ruled(ruler, line, ruler.origin, left)
  check_ruled(ruler, line, right, line.shape.size)
  line.text_in(left, right)
}

// An opening is blank or has part of a label in it. It has nothing left of a line, even a dashed
// one.
fn is_opening(text: Str) -> Bool {
  if ["--", "==", "+-", "-+", "+=", "=+", "- -", "|"].any(part => text.contains(part)) {
    return false
  }

  text.is_empty() or text.char_list().any(char => unicode.is_letter(char) or char.is_digit())
}

fn check_ends(ruler: Ruler, line: Line, end: Int) {
  if line.indent() != ruler.origin {
    fail line.refusal("the border has to start under the ruler's first bit")
  }

  if line.shape.size != ruler.column_of(end) + 1 {
    fail line.refusal(
      "the border has to end where the boxes do, after {end.with_noun("bit", "bits")}"
    )
  }
}

// Checks that the columns `from..to` are an unbroken line, whose corners are on the ruler's edges.
fn check_ruled(ruler: Ruler, line: Line, from: Int, to: Int) {
  for column in from..to {
    match line.shape.get(column) {
      some('-' | '=') => {}
      some('+' | '|') => _ = ruler.measure(line, column)
      else => fail line.refusal("the border is broken in column {column + 1}")
    }
  }
}
