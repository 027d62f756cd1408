// A line of a document as it looks on a screen, where positions are columns and not bytes.
import unicode
import ./refusal { Refusal }

const tab_stop = 8
const byte_order_mark: Char = '\u{feff}'

pub type Line {
  pub readonly number: Int,

  // One ASCII character for each column, which is `?` under anything that isn't ASCII. It has no
  // spaces at its end.
  pub readonly shape: Text = "",

  text: Text = "",
  starts: List<Size> = [],  // Where each column starts in `text`.
}

pub fn Line.new(number: Int, source: Str) -> Line {
  var line = Line { number }
  (visible, _) = unicode.split_suffix_where(source, char => char.is_space())
  for char in visible.chars {
    // It takes no room, and `build` would drop it from the start of a name that `decode` printed.
    if char == byte_order_mark { continue }

    if char == '\t' {
      for _ in 0..tab_stop - line.shape.size % tab_stop { line.add(' ') }
    } else if char.is_space() {
      line.add(' ')
    } else if char.is_unsafe_to_print() {
      line.add('\u{fffd}')  // Labels are printed, so they mustn't be able to control a terminal.
    } else {
      line.add(char)
    }
  }

  line
}

fn Line.add(edit self, char: Char) {
  for _ in 0..unicode.char_width(char) {
    @starts.push(@text.size)
    @shape.push_char(if Int(char) < 128 { char } else { '?' })
  }

  @text.push_char(narrowed(char))
}

// A width may be written in the wide forms of East Asian text, as in "（１６）".
fn narrowed(char: Char) -> Char {
  if char is '（' | '）' | '［' | '］' | '０'..='９' { Char(u8(Int(char) - 0xfee0)) } else { char }
}

// The first column that isn't a space.
pub fn Line.indent(self) -> Int { @shape.size - @shape.trim_start().size }

// The text in the columns `from..to`, without the spaces around it. They may be past the line's
// end.
pub fn Line.text_in(self, from: Int, to: Int) -> Str { @text[@byte_at(from)..@byte_at(to)].trim() }

pub fn Line.has_at(self, column: Int, set: AsciiSet) -> Bool {
  @shape.get(column) is some(byte) and set.has(byte)
}

fn Line.byte_at(self, column: Int) -> Size {
  if column < @starts.size { @starts[column] } else { @text.size }
}

pub fn Line.refusal(self, message: Str) -> Refusal { Refusal { line: @number, message } }

test "a tab reaches the next stop" { expect Line(1, "ab\tc \t").shape == "ab      c" }

test "a character takes as many columns as it does on a screen" {
  line = Line(1, " |長さ|e\u{301}\u{a0}|")
  expect line.shape == " |????|e |"
  expect line.indent() == 1
  expect line.text_in(2, 6) == "長さ"
  expect line.text_in(7, 9) == "e\u{301}"
  expect line.text_in(9, 99) == "|"
}

test "a control character is replaced" { expect Line(1, "a\u{1b}").text_in(0, 2) == "a\u{fffd}" }
