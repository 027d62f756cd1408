// Tells a ruled line from a label, inside a row or in an open border. A line that passed for a
// label would make one field of two rows.
import unicode
import ./brackets { depth_after }
import ./dots { has_ellipsis }
import ./line { Line }
import ./ruler { Ruler }
import ./tokens { has_letter_or_digit, tokens_of }

// A line's mark is one character, and its stroke is the kind of mark that it's drawn in. These are
// the strokes that surely make a title of the words between them, as in "-- options --".
fn is_solid_stroke(char: Char) -> Bool { char is '-' | '=' | '_' | '~' | '*' | '#' | '─' | '═' }

// The strokes of a loose line. Words between two of the others, as in "..more..", may be a label,
// so how much of the box those cover decides.
fn is_stroke(char: Char) -> Bool {
  is_solid_stroke(char)
    or char is '.' | ':' | '·' | '•' | '…' | '⋯' | '−' | '‾'
    or char is '\u{2010}'..='\u{2015}' | '\u{2500}'..='\u{257f}'  // Dashes, and box drawing.
}

// What's left of a border that's only partly open. These are a border's own marks, so even two of
// them are too many for an opening. `==` may be the sign of a test, so `has_tests` judges that.
const border_scraps: List<Str> = ["--", "+-", "-+", "+=", "=+", "- -", "|"]

// More marks than this are a ruled line, and not a sign in a label.
const ellipsis_marks = 3

// Two marks with this between them are a sign at each end of a box, and no line.
const wide_gap = "    "

// A fraction of a box's width.
data Share { parts: Int, out_of: Int }

// The least that a loose line covers. A shorter one may only decorate a label, as in "--- Pad ---".
// Dots need more, since they may be an ellipsis.
const least_cover = Share { parts: 1, out_of: 3 }
const least_dotted_cover = Share { parts: 1, out_of: 2 }

// A long title leaves little room for strokes. It's still a line if it has this many marks on each
// side, and covers this much together with them.
const least_frame_marks = 2
const least_frame_cover = Share { parts: 3, out_of: 4 }

// A border with no corners would pass for a line of labels, and make one row of two.
pub fn check_undivided(ruler: Ruler, lines: [Line], edges: [Int]) {
  var depths = List.filled(edges.size - 1, 0)  // Of the brackets in each box.
  for at in 1..lines.size - 1 {
    for box, edit depth in depths {
      above =
        lines[at - 1].text_in(ruler.column_of(edges[box]) + 1, ruler.column_of(edges[box + 1]))
      depth = depth_after(above, depth)
    }

    if may_divide(ruler, lines[at], lines[at - 1], edges, depths) {
      fail lines[at].refusal(
        "the line may be a border, and a border has to have `+` at its corners"
      )
    }
  }
}

// Whether the line is ruled across a wide box, or across every box. One mark in each is no rule,
// since names that are written downward may have hyphens.
fn may_divide(ruler: Ruler, line: Line, above: Line, edges: [Int], depths: [Int]) -> Bool {
  var counts = List<Int>()
  for at in 1..edges.size {
    left = ruler.column_of(edges[at - 1]) + 1
    right = ruler.column_of(edges[at])
    text = line.text_in(left, right)
    marks = rule_marks(text, right - left, is_in_note: depths[at - 1] > 0) else continue
    is_hatched = text == above.text_in(left, right)
    if not is_hatched { counts.push(marks) }
  }

  is_right_across = counts.size == edges.size - 1
  counts.any(marks => marks > if is_right_across { 1 } else { ellipsis_marks })
}

// Whether the columns `from..to` of a border are open, given the labels above and below them. An
// opening is blank or has part of a label in it. It has nothing left of a line, even a dashed or
// dotted one.
pub fn is_opening(line: Line, from: Int, to: Int, above: Str, below: Str) -> Bool {
  text = line.text_in(from, to)
  if rule_marks(text, to - from) is some(marks) and marks > ellipsis_marks { return false }
  if border_scraps.any(scrap => text.contains(scrap)) { return false }
  if text.contains("==") { return has_tests(text, above, below) }
  text.is_empty() or has_ellipsis(text) or has_letter_or_digit(text)
}

// Whether each `==` in the text is the sign of a test, as in "if Len == 126". The test may start in
// the box above, and end in the one below.
fn has_tests(text: Str, above: Str, below: Str) -> Bool {
  parts = text.split_text("==")
  tokens_of("{above} {parts[0]}").any(token => token.is_among(["if"]) or token.is_joiner())
    and parts[1..].all(part => starts_with_number(if part.is_blank() { below } else { part }))
}

fn starts_with_number(text: Str) -> Bool {
  text.trim_start().trim_prefix("-").get(0) is some('0'..='9')
}

// Counts the marks of a line that's ruled across a box with `room` columns, or across much of it.
// Returns none if the text is something else, such as part of a label. Inside a note's brackets,
// which hold the lines above and below together, only a tight line counts.
fn rule_marks(text: Str, room: Int, is_in_note: Bool = false) -> Int? {
  tight = tight_rule_marks(text, room)
  if is_in_note { tight } else { tight else loose_rule_marks(text, room) }
}

// A line of any marks at all, if it never has two spaces in a row. It has to reach both walls, but
// for a space beside each.
fn tight_rule_marks(text: Str, room: Int) -> Int? {
  is_across = unicode.display_width(text) >= max(room - 2, 1) and not text.contains("  ")
  if not is_across or (has_letter_or_digit(text) and not is_titled_rule(text)) { return none }
  marks_in(text)
}

// Whether it starts and ends with two marks of the same solid stroke.
fn is_titled_rule(text: Str) -> Bool {
  (stroke, size) = text.decode_char(0) else return false
  if not is_solid_stroke(stroke) { return false }
  pair = text[..size].repeat(2)
  text.starts_with(pair) and text.ends_with(pair)
}

// A line in one of the usual strokes, however it's spaced, and with or without a title.
fn loose_rule_marks(text: Str, room: Int) -> Int? {
  (start, rest) = unicode.split_prefix_where(text, char => char == ' ' or is_stroke(char))
  (title, end) = unicode.split_suffix_where(rest, char => char == ' ' or is_stroke(char))
  marks = marks_in(start) + marks_in(end)

  // A label may have an ellipsis at each end, a few signs beside a word, or two far apart.
  is_dotted = has_ellipsis(start) or has_ellipsis(end)
  if is_dotted and marks <= 2 * ellipsis_marks { return none }
  if not title.is_empty() and marks <= ellipsis_marks { return none }
  if marks <= 2 and text.contains(wide_gap) { return none }

  length = unicode.display_width(start.trim()) + unicode.display_width(end.trim())
  is_long = covers(length, room, if is_dotted { least_dotted_cover } else { least_cover })
  is_frame = min(marks_in(start), marks_in(end)) >= least_frame_marks
    and covers(unicode.display_width(text), room, least_frame_cover)
  if is_long or is_frame { marks } else { none }
}

fn covers(columns: Int, room: Int, share: Share) -> Bool {
  columns * share.out_of >= room * share.parts
}

fn marks_in(text: Str) -> Int { text.char_count() - text.count(" ") }
