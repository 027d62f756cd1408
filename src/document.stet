// Finds the diagrams among a document's prose.
import ./border { is_border }
import ./drawing { Drawing }
import ./dots { has_ellipsis }
import ./line { Line }
import ./row { soft_walls }
import ./ruler { looks_like_ruler }

// What comes between a line and the one before it.
type Gap = nothing | blank | page_break

// A line that isn't blank, and isn't a page's header or footer.
data Entry { line: Line, gap: Gap }

// A diagram is a line of numbers with a border below it, and the rows that follow.
pub fn drawings(text: Str) -> List<Drawing> {
  entries = entries_of(text)
  var found = List<Drawing>()
  for at, entry in entries {
    if starts_diagram(entries[at..]) {
      found.push(Drawing { ruler: entry.line, body: body_of(entries[at + 1..]) })
    }
  }

  found
}

// Pages are laid out as in an RFC: a footer with "[Page N]", a form feed, and a header.
fn entries_of(text: Str) -> List<Entry> {
  var entries = List<Entry>(), gap = Gap.nothing, is_in_header = false, has_seen_header = false
  sources = text.trim_prefix("\u{feff}").lines()
  for at, source in sources {
    line = Line(at + 1, source.trim_prefix("\u{c}"))
    is_footer = source.contains("[Page ") and not is_drawn(line, line.indent())
    if is_footer or source.starts_with("\u{c}") {
      gap = :page_break
      is_in_header = true
      has_seen_header = false
    }

    if is_footer { continue }
    if line.shape.is_empty() {
      if gap is :nothing { gap = :blank }
      if has_seen_header { is_in_header = false }
    } else if is_in_header and may_be_header(line, entries, sources.get(at + 1) else "") {
      has_seen_header = true
    } else {
      entries.push(Entry { line, gap })
      gap = :nothing
      is_in_header = false
    }
  }

  entries
}

fn may_be_header(line: Line, before: [Entry], next: Str) -> Bool {
  if is_drawn(line, line.indent()) or looks_like_ruler(line) { return false }

  // A row that one field runs right through has no walls, so only what's around it shows that it's
  // a row.
  [.., row, floor] = before else return true
  is_between_borders = is_border(floor.line) and is_border(Line(line.number + 1, next))
  not (is_between_borders and runs_off(row.line))
}

fn runs_off(row: Line) -> Bool {
  ends_sentence = row.shape.ends_with(".") and not row.shape.ends_with(" .")
  has_wall =
    row.shape.ends_with("|") or (row.has_at(row.shape.size - 1, soft_walls) and not ends_sentence)
  not has_wall and not has_ellipsis(row.text_in(0, row.shape.size))
}

fn starts_diagram(entries: [Entry]) -> Bool {
  entries is [first, second, ..] and looks_like_ruler(first.line) and is_border(second.line)
}

// Collects the lines of the drawing whose top border comes first.
fn body_of(entries: [Entry]) -> List<Line> {
  top = entries[0].line
  var body = List<Line>(), start = 0
  loop {
    // Prose after a border resumes nothing. Its paragraph may be long, and would be searched again
    // after each border in it.
    is_prose = body.last() is some(line)
      and is_border(line)
      and entries.get(start) is some(next)
      and not is_drawn(next.line, top.indent())
    var more = if is_prose { entries[..0] } else { drawn_paragraph(entries[start..], top.indent()) }
    if body.last() is some(last) {
      if not resumes(last, more, top) { more = stranded_rows(entries[start..], top) }
      if more.is_empty() { return body }

      // A new page may start by drawing the last border again.
      if is_border(last) and more[0].line.shape == last.shape { _ = body.pop() }
    }

    body.append(more.map(entry => entry.line))
    start += more.size
  }
}

// Returns a paragraph as far as its last drawn line. So a damaged line in the middle is part of the
// drawing and gets it refused, where stopping there would lose the rows below.
fn drawn_paragraph(entries: [Entry], origin: Int) -> [Entry] {
  var end = 0
  for at, entry in entries {
    if (at > 0 and entry.gap is not :nothing) or starts_diagram(entries[at..]) { break }
    if is_drawn(entry.line, origin) { end = at + 1 }
  }

  entries[..end]
}

// Whether a paragraph is more of the drawing before it, and not prose or a drawing of its own.
fn resumes(last: Line, paragraph: [Entry], top: Line) -> Bool {
  [first, ..] = paragraph else return false
  if not is_border(last) { return true }
  if is_border(first.line) { return first.gap is :page_break }
  paragraph.any(entry => is_border(entry.line)) or is_row(first.line, top)
}

// Returns everything as far as the next border, if that can't be the top of something else because
// a row or an ellipsis leads up to it. Any prose on the way gets the drawing refused, where
// stopping at it would lose the rows below.
fn stranded_rows(entries: [Entry], top: Line) -> [Entry] {
  at = entries.find_where(entry => is_border(entry.line)) else return []
  [.., above] = entries[..at] else return []
  floor = entries[at]
  origin = top.indent()
  is_in_line = floor.line.indent() == origin
    and (floor.line.has_at(origin, "+") or floor.line.shape.size == top.shape.size)
  is_close = at == 1 or floor.gap is :nothing
  is_more = entries[..at].all(entry => is_dots(entry.line))
    or is_row(above.line, top)
    or (is_close and is_drawn(above.line, origin))
  if is_in_line and is_more and not has_bit_numbers(above.line) { entries[..at + 1] } else { [] }
}

// Whether a line is a row by its looks alone. An RFC's asides start with `|` too.
fn is_row(line: Line, top: Line) -> Bool {
  if not is_drawn(line, top.indent()) { return false }
  is_full = line.shape.size == top.shape.size and not runs_off(line)
  has_boxes = line.shape.count("|") > 1
    or line.shape.ends_with("|")
    or (line.shape.has('|') and has_ellipsis(line.text_in(0, line.shape.size)))
  is_full or (line.indent() == top.indent() and has_boxes)
}

fn is_dots(line: Line) -> Bool {
  line.text_in(0, line.shape.size).char_list().all(char => char is '.' | ':' | '…' | '⋮' | ' ')
}

// A ruler that we can't read, such as one with walls between its bytes, still starts something new.
fn has_bit_numbers(line: Line) -> Bool {
  line.shape.contains("0 1 2 3") or line.shape.contains("3 2 1 0")
}

fn is_drawn(line: Line, origin: Int) -> Bool {
  is_border(line)
    or line.shape.trim_start().starts_with("|")
    or line.shape.ends_with("|")
    or (line.indent() == origin and line.has_at(origin, soft_walls))
}
