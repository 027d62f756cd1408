// However the line between two rows is drawn, the rows are both read or the drawing is refused.
import ./helpers/draw_rows { draw_lines }
import ./helpers/read_back { layout_of, widths_in }

// Gives the widths of the fields, or none if the drawing is refused at its fourth line.
fn widths(lines: [Str], bits: Int = 8) -> Text? {
  layout = layout_of(draw_lines(lines, bits)) catch e {
    expect (lines, e.line) == (lines, 4)
    return none
  }

  widths_in(layout).join(" ")
}

// `@` stands for a letter.
table Boxes | text: Str           | widths: Str {
  whole     | "|       @       |" | "8"
  halves    | "|   @   |   @   |" | "4 4"
  uneven    | "|@| @ |    @    |" | "1 2 5"
  narrow    | "| @ | @ | @ |@|@|" | "2 2 2 1 1"
}

test "a line that's ruled right across never merges the rows beside it" {
  boxes = each(Boxes.all)
  stroke = each("-", "=", "_", ".", "~", "*", "#", "─", "═", "- ", ". ", "-.", "=-")
  marks = stroke.char_list()
  for end in ["|", "+", ":", "~"] {
    for joint in ["|", "+", ""] {
      var divider = "{end}"
      for column in 1..16 {
        is_joint = boxes.text[column] == '|' and not joint.is_empty()
        divider.add(if is_joint { "{joint}" } else { "{marks[(column - 1) % marks.size]}" })
      }

      divider.add(end)
      if widths([boxes.text.replace("@", "A"), divider, boxes.text.replace("@", "B")])
          is some(seen) {
        expect (divider, seen) == (divider, "{boxes.widths} {boxes.widths}")
      }
    }
  }
}

test "a box isn't parted by a line that's ruled across it alone" {
  expect widths(["|   A   |   B   |", "|-------|       |", "|   C   |       |"]) is none
}

test "marks that part nothing are a label" {
  expect widths(["|-------|   B   |"]) == "4 4"
  expect widths(["|///////|       |", "|///////|   B   |", "|///////|       |"]) == "4 4"
  expect widths(["|     |C|       |", "| --- |-|   B   |", "|     |D|       |"]) == "3 1 4"
  expect widths(["|A|B|C|D|E|F|G|H|", "|-|-|-|-|-|-|-|-|", "|1|2|3|4|5|6|7|8|"])
    == "1 1 1 1 1 1 1 1"
  expect widths([
    "| A | B | C | D |", "| ( | + | - | . |", "| x | 1 | 2 | 3 |", "| ) |   |   |   |",
  ]) == "2 2 2 2"
  expect widths(["|   A   | Data  |", "|       | . . . |", "|       |       |"]) == "4 rest"
  expect widths(["|     Data      |", "+      ...      +", "|               |"]) == "rest"
}

test "a ruled line with a title in it never merges the rows beside it" {
  stroke = each("-", "=", "_", "~", "*", "#", "─", "═")
  title = each("body", " body ", "[ 2 ]")
  for before in 2..=13 - title.size {
    divider = "|{stroke.repeat(before)}{title}{stroke.repeat(15 - title.size - before)}|"
    expect (divider, widths(["|       A       |", divider, "|       B       |"])) == (divider, none)
  }
}

const upright: List<Str> = ["|", "!", "¦", "│", "┃", "║", "┆", "┇", "┊", "┋", "╎", "╏", "∣", "‖"]

test "an upright stroke never merges the boxes beside it" {
  stroke = each(upright)
  filler = each(" ", "a")
  for bits in 1..8 {
    row = "|{filler.repeat(2 * bits - 1)}{stroke}{filler.repeat(15 - 2 * bits)}|"
    if widths(["", row]) is some(seen) { expect (row, seen) == (row, "{bits} {8 - bits}") }
  }
}

// Only `!` is also punctuation.
test "an upright stroke in the middle of a bit is refused" {
  stroke = each(upright.filter(mark => mark != "!"))
  for before in 0..15 by 2 {
    row = "|{" ".repeat(before)}{stroke}{" ".repeat(14 - before)}|"
    expect (row, widths(["", row])) == (row, none)
  }
}

test "punctuation in a label parts nothing" {
  expect widths([each("| Data  + Pad   |", "| Type  / Code  |", "|  Zero!        |")]) == "8"
  expect widths(["|     Data      |", "| -- or less -- |"]) == "8"
  expect widths(["|               |", "|   -- Pad --   |", "|      (8)      |"]) == "8"
}

test "`!=` is never taken for a wall" {
  for before in 0..=9 {
    expect widths(["|{"{" ".repeat(before)}A != 1".pad_end(15)}|"]) == "8"
  }

  expect widths([
    "| A |           |", "| ! |     B     |", "| = |           |", "| 1 |           |",
  ]) == "2 6"
  expect widths(["|       A       |", "|   B   ! = 1   |"]) is none
}

test "`==` in an open border is a ruled line, unless it's the sign of a test" {
  rows = each(
    ["|   Data ...    |", "+  (if A == 1)  +", "|               |"],
    ["|   Data ...    |", "+ (if A == -1)  +", "|               |"],
    ["| Data ... (if A|", "+      ==       +", "|     -1)       |"],
    ["| Data ... (if A|", "+==1 or B == 0x2+", "|       )       |"],
    ["| Data ... (if A|", "+      ==       +", "|      1)       |"],
  )
  expect widths(rows) == "rest"

  border = each("+== body ==     +", "+   == 2nd      +", "+ if A === 1    +", "+ if A ==       +")
  expect widths(["|       A       |", border, "|       B       |"]) is none
}

// The first `size` columns of a line in this stroke.
fn stroked(stroke: Str, size: Int) -> Text {
  marks = stroke.char_list()
  List.filled_by(size, at => "{marks[at % marks.size]}").join("")
}

table Stroke | text: Str {
  dashes     | "-"
  equals     | "="
  lows       | "_"
  dots       | "."
  waves      | "~"
  stars      | "*"
  drawn      | "─"
  middle     | "·"
  dashed     | "- "
  sparse     | "-  "
  long       | "---  "
  dotted     | ". "
  scattered  | ".  "
  mixed      | "-."
}

test "no row is lost to a line, however it's spaced, indented or titled" {
  stroke = each(Stroke.all).text
  end = each("|", "+", ":")
  for title in ["", "body", " body ", "  body  ", " [2] "] {
    for (left, right) in [(0, 0), (1, 1), (2, 2), (3, 0), (0, 3)] {
      size = 31 - left - right - title.size
      for before in [0, 3, size / 2, size] {
        line = "{stroked(stroke, before)}{title}{stroked(stroke, size - before)}"
        divider = "{end}{" ".repeat(left)}{line}{" ".repeat(right)}{end}"
        rows = ["|{"Type".pad_end(31)}|", divider, "|{"Value".pad_end(31)}|"]
        if widths(rows, bits: 16) is some(seen) { expect (divider, seen) == (divider, "16 16") }
      }
    }
  }
}

test "no row is lost to a sparse line that has walls in it" {
  divider = each("|-  -  -|-  -  -|", "|  ---  |  ---  |", "|-  -  -|  -  - |", "| ----  |       |")
  expect widths(["|   A   |   B   |", divider, "|   C   |   D   |"]) is none
}

test "an ellipsis, an arrow, a shading or a short mark divides nothing" {
  (inside, width) = each(
    ("             ....              ", "rest"),
    ("          . . . . . .          ", "rest"),
    ("...                         ...", "rest"),
    ("...          more           ...", "rest"),
    ("        .... more ....         ", "rest"),
    ("<------------ more ----------->", "16"),
    ("////////////  more  ///////////", "16"),
    ("         --- more ---          ", "16"),
    ("             ----              ", "16"),
    ("~                             ~", "16"),
  )
  rows = ["|{"Data".pad_end(31)}|", "|{inside}|", "|{"(MBZ)".pad_end(31)}|"]
  expect widths(rows, bits: 16) == width
  if width == "rest" {
    expect widths([rows[0], "+{inside}+", rows[2]], bits: 16) == width
  }
}

test "a loose line inside a note's brackets is part of the note" {
  expect widths(["|   A (see      |", "|  _ _ _ _ _    |", "|   too)        |"]) == "8"
  expect widths(["|   A (see it)  |", "|  _ _ _ _ _    |", "|   B           |"]) is none
}
