// Finds the diagrams among a document's prose.
import ./border { is_border }
import ./drawing { Drawing }
import ./line { Line }
import ./row { soft_walls }
import ./ruler { looks_like_ruler }

// A diagram is a line of numbers with a border below it, and the rows that follow.
pub fn drawings(text: Str) -> List<Drawing> {
  var lines = List<Line>()
  for at, source in text.trim_prefix("\u{feff}").lines() { lines.push(Line(at + 1, source)) }

  var found = List<Drawing>()
  for at, line in lines {
    if top_border(lines, at) is some(top) {
      found.push(Drawing { ruler: line, body: copy lines[top..end_of_drawing(lines, top)] })
    }
  }

  found
}

// If a diagram's ruler is at `at`, returns where its top border is.
fn top_border(lines: [Line], at: Int) -> Int? {
  if not looks_like_ruler(lines[at]) { return none }
  top = at + 1 + try lines[at + 1..].find_where(line => not line.shape.is_empty())
  if is_border(lines[top]) { top } else { none }
}

// A drawing takes its paragraph as far as the last line that's drawn. So a damaged line in the
// middle is part of it and gets it refused, where stopping there would lose the rows below.
fn end_of_drawing(lines: [Line], top: Int) -> Int {
  var end = top + 1
  for at in top + 1..lines.size {
    line = lines[at]
    if line.shape.is_empty() or top_border(lines, at) is not none { break }
    if is_border(line) or is_like_row(line, lines[top].indent()) { end = at + 1 }
  }

  end
}

fn is_like_row(line: Line, origin: Int) -> Bool {
  line.shape.trim_start().starts_with("|")
    or line.shape.ends_with("|")
    or (line.indent() == origin and line.has_at(origin, soft_walls))
}
