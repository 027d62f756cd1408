// Finds the diagrams among a document's prose.
import ./border { is_border }
import ./drawing { Drawing }
import ./label { has_ellipsis }
import ./line { Line }
import ./row { soft_walls }
import ./ruler { looks_like_ruler }

// What comes between a line and the one before it.
type Gap = nothing | blank | page_break

// A line that isn't blank, and isn't a page's header or footer.
data Entry { line: Line, gap: Gap }

// A diagram is a line of numbers with a border below it, and the rows that follow.
pub fn drawings(text: Str) -> List<Drawing> {
  entries = entries_of(text)
  var found = List<Drawing>()
  for at, entry in entries {
    if starts_diagram(entries[at..]) {
      found.push(Drawing { ruler: entry.line, body: body_of(entries[at + 1..]) })
    }
  }

  found
}

// Pages are laid out as in an RFC: a footer with "[Page N]", a form feed, and a header.
fn entries_of(text: Str) -> List<Entry> {
  var entries = List<Entry>(), gap = Gap.nothing, is_in_header = false, has_seen_header = false
  sources = text.trim_prefix("\u{feff}").lines()
  for at, source in sources {
    line = Line(at + 1, source.trim_prefix("\u{c}"))
    is_footer = source.contains("[Page ") and not is_drawn(line, line.indent())
    if is_footer or source.starts_with("\u{c}") {
      gap = :page_break
      is_in_header = true
      has_seen_header = false
    }

    if is_footer { continue }
    if line.shape.is_empty() {
      if gap is :nothing { gap = :blank }
      if has_seen_header { is_in_header = false }
    } else if is_in_header and may_be_header(line, entries, sources.get(at + 1) else "") {
      has_seen_header = true
    } else {
      entries.push(Entry { line, gap })
      gap = :nothing
      is_in_header = false
    }
  }

  entries
}

fn may_be_header(line: Line, before: [Entry], next: Str) -> Bool {
  if is_drawn(line, line.indent()) or looks_like_ruler(line) { return false }

  // A row that one field runs right through has no walls, so only what's around it shows that it's
  // a row.
  [.., row, floor] = before else return true
  is_between_borders = is_border(floor.line) and is_border(Line(line.number + 1, next))
  not (is_between_borders and runs_off(row.line))
}

fn runs_off(row: Line) -> Bool {
  has_wall = row.shape.ends_with("|") or row.has_at(row.shape.size - 1, soft_walls)
  not has_wall and not has_ellipsis(row.text_in(0, row.shape.size))
}

fn starts_diagram(entries: [Entry]) -> Bool {
  entries is [first, second, ..] and looks_like_ruler(first.line) and is_border(second.line)
}

// Collects the lines of the drawing whose top border comes first.
fn body_of(entries: [Entry]) -> List<Line> {
  origin = entries[0].line.indent()
  var body = List<Line>(), start = 0
  loop {
    paragraph = drawn_paragraph(entries[start..], origin)
    lines = paragraph.map(entry => entry.line)
    if body.last() is some(last) {
      if not resumes(last, paragraph, origin) { return body }

      // A new page may start by drawing the last border again.
      if is_border(last) and lines[0].shape == last.shape { _ = body.pop() }
    }

    body.append(lines)
    start += paragraph.size
  }
}

// Returns a paragraph as far as its last drawn line. So a damaged line in the middle is part of the
// drawing and gets it refused, where stopping there would lose the rows below.
fn drawn_paragraph(entries: [Entry], origin: Int) -> [Entry] {
  var end = 0
  for at, entry in entries {
    if (at > 0 and entry.gap is not :nothing) or starts_diagram(entries[at..]) { break }
    if is_drawn(entry.line, origin) { end = at + 1 }
  }

  entries[..end]
}

// Whether a paragraph is more of the drawing before it, and not prose or a drawing of its own.
fn resumes(last: Line, paragraph: [Entry], origin: Int) -> Bool {
  [first, ..] = paragraph else return false
  if not is_border(last) { return true }
  if not is_drawn(first.line, origin) { return false }
  if is_border(first.line) { return first.gap is :page_break }

  // An RFC's asides and Markdown's tables start with `|` too, but they have no border.
  paragraph.any(entry => is_border(entry.line))
    or (first.line.indent() == origin and first.line.shape.ends_with("|"))
}

fn is_drawn(line: Line, origin: Int) -> Bool {
  is_border(line)
    or line.shape.trim_start().starts_with("|")
    or line.shape.ends_with("|")
    or (line.indent() == origin and line.has_at(origin, soft_walls))
}
