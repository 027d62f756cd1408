// A line of a document as it looks on a screen, where positions are columns and not bytes.
import unicode
import ./dots { has_ellipsis }
import ./refusal { Refusal }

const tab_stop = 8
const byte_order_mark: Char = '\u{feff}'

pub type Line {
  pub readonly number: Int,

  // One ASCII character for each column, which is `?` under anything that isn't ASCII. It has no
  // spaces at its end.
  pub readonly shape: Text = "",

  text: Text = "",
  starts: List<Size> = [],  // Where each column starts in `text`.
}

pub fn Line.new(number: Int, source: Str) -> Line {
  var line = Line { number }
  (visible, _) = unicode.split_suffix_where(source, char => char.is_space())
  for char in visible.chars {
    // It takes no room, and `build` would drop it from the start of a name that `decode` printed.
    if char == byte_order_mark { continue }

    if char == '\t' {
      for _ in 0..tab_stop - line.shape.size % tab_stop { line.add(' ') }
    } else if char.is_space() {
      line.add(' ')
    } else if char.is_unsafe_to_print() {
      line.add('\u{fffd}')  // Labels are printed, so they mustn't be able to control a terminal.
    } else {
      line.add(char)
    }
  }

  line
}

fn Line.add(edit self, char: Char) {
  for _ in 0..unicode.char_width(char) {
    @starts.push(@text.size)
    @shape.push_char(if Int(char) < 128 { char } else { '?' })
  }

  @text.push_char(narrowed(char))
}

// A width may be written in the wide forms of East Asian text, as in "（１６）".
fn narrowed(char: Char) -> Char {
  if char is '（' | '）' | '［' | '］' | '０'..='９' { Char(u8(Int(char) - 0xfee0)) } else { char }
}

// The first column that isn't a space.
pub fn Line.indent(self) -> Int { @shape.size - @shape.trim_start().size }

// The text in the columns `from..to`, without the spaces around it. They may be past the line's
// end.
pub fn Line.text_in(self, from: Int, to: Int) -> Str { @text[@byte_at(from)..@byte_at(to)].trim() }

pub fn Line.has_at(self, column: Int, set: AsciiSet) -> Bool {
  @shape.get(column) is some(byte) and set.has(byte)
}

// Counts the marks of a line that's ruled across the columns `from..to`, or across much of them.
// Returns none if they have something else, such as part of a label. Inside a note's brackets,
// which hold the lines above and below together, only a tight line counts.
pub fn Line.rule_marks(self, from: Int, to: Int, is_in_note: Bool = false) -> Int? {
  text = @text_in(from, to)
  tight = tight_rule_marks(text, to - from)
  if is_in_note { tight } else { tight else loose_rule_marks(text, to - from) }
}

// How many brackets are open after this text, if `depth` were before it.
pub fn depth_after(text: Str, depth: Int) -> Int {
  var open = depth
  for byte in text.bytes {
    if byte is '(' | '[' { open += 1 }
    if byte is ')' | ']' and open > 0 { open -= 1 }
  }

  open
}

// A line in any stroke, if it reaches both walls and never has two spaces in a row.
fn tight_rule_marks(text: Str, room: Int) -> Int? {
  is_across = unicode.display_width(text) >= max(room - 2, 1) and not text.contains("  ")
  if not is_across or (has_letter_or_digit(text) and not is_titled_rule(text)) { return none }
  marks_in(text)
}

// A line in one of the usual strokes, however it's spaced, and with or without a title.
fn loose_rule_marks(text: Str, room: Int) -> Int? {
  (start, rest) = unicode.split_prefix_where(text, char => is_stroke_or_space(char))
  (title, end) = unicode.split_suffix_where(rest, char => is_stroke_or_space(char))
  marks = marks_in(start) + marks_in(end)

  // A label may have an ellipsis at each end, or a sign or two far apart.
  is_dotted = has_ellipsis(start) or has_ellipsis(end)
  if is_dotted and marks <= 2 * ellipsis_marks { return none }
  if not title.is_empty() and marks <= ellipsis_marks { return none }
  if marks <= 2 and text.contains("    ") { return none }

  length = unicode.display_width(start.trim()) + unicode.display_width(end.trim())
  is_long = length * (if is_dotted { 2 } else { 3 }) >= room
  is_frame =
    min(marks_in(start), marks_in(end)) >= 2 and 4 * unicode.display_width(text) >= 3 * room
  if is_long or is_frame { marks } else { none }
}

fn is_stroke_or_space(char: Char) -> Bool {
  char is ' ' | '-' | '=' | '_' | '.' | '~' | '*' | '#' | ':' | '·' | '•' | '…' | '⋯' | '−' | '‾'
    or char is '\u{2010}'..='\u{2015}' | '\u{2500}'..='\u{257f}'  // Dashes, and box drawing.
}

fn marks_in(text: Str) -> Int { text.char_count() - text.count(" ") }

// Such as "--- options ---".
fn is_titled_rule(text: Str) -> Bool {
  ["--", "==", "__", "~~", "**", "##", "──", "══"].any(
    marks => text.starts_with(marks) and text.ends_with(marks)
  )
}

// More marks than this are a ruled line, and not a sign in a label.
pub const ellipsis_marks = 3

pub fn has_letter_or_digit(text: Str) -> Bool {
  text.char_list().any(char => unicode.is_letter(char) or char.is_digit())
}

fn Line.byte_at(self, column: Int) -> Size {
  if column < @starts.size { @starts[column] } else { @text.size }
}

pub fn Line.refusal(self, message: Str) -> Refusal { Refusal { line: @number, message } }

test "a tab reaches the next stop" { expect Line(1, "ab\tc \t").shape == "ab      c" }

test "a character takes as many columns as it does on a screen" {
  line = Line(1, " |長さ|e\u{301}\u{a0}|")
  expect line.shape == " |????|e |"
  expect line.indent() == 1
  expect line.text_in(2, 6) == "長さ"
  expect line.text_in(7, 9) == "e\u{301}"
  expect line.text_in(9, 99) == "|"
}

test "a control character is replaced" { expect Line(1, "a\u{1b}").text_in(0, 2) == "a\u{fffd}" }
