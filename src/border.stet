// The ruled lines above and below each row.
import ./line { Line }
import ./ruler { Ruler }

pub fn is_border(line: Line) -> Bool { line.shape.trim_start().starts_with("+") }

// Checks a border against the rows beside it, the longer of which ends at the edge `end`.
pub fn check(ruler: Ruler, line: Line, end: Int) {
  if line.indent() != ruler.origin {
    fail line.refusal("the border has to start under the ruler's first bit")
  }

  check_ruled(ruler, line, ruler.origin, line.shape.size)
  if line.shape.size != ruler.column_of(end) + 1 {
    fail line.refusal(
      "the border has to end where the boxes do, after {end.with_noun("bit", "bits")}"
    )
  }
}

// Checks that the columns `from..to` are an unbroken line, whose corners are on the ruler's edges.
fn check_ruled(ruler: Ruler, line: Line, from: Int, to: Int) {
  for column in from..to {
    match line.shape.get(column) {
      some('-' | '=') => {}
      some('+' | '|') => _ = ruler.measure(line, column)
      else => fail line.refusal("the border is broken in column {column + 1}")
    }
  }
}
