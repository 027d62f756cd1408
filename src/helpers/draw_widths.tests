// Draws a diagram from a list of widths, for tests to read back. It uses none of the program.
import ./draw_rows { border_of, ruler_of }

pub table Paper | row_bits: Int | pitch: Int {
  bytes         | 8             | 2
  wide_bytes    | 8             | 4
  dns           | 16            | 3
  rfc           | 32            | 2
}

// Two letters, which are drawn one above the other.
pub fn name_of(field: Int) -> Text { "{Char(u8(65 + field / 26))}{Char(u8(65 + field % 26))}" }

// The widths have to fill whole rows. Below them comes a row with `last_label` between soft walls.
pub fn draw_widths(paper: Paper, widths: [Int], last_label: Str) -> Text {
  // The field that each bit belongs to.
  var owners = List<Int>()
  for field, width in widths { owners.grow_by(width, field) }

  var text = ruler_of(paper.row_bits, paper.pitch)
  for start in 0..owners.size by paper.row_bits {
    text.add("\n{border_above(paper, owners, start)}")

    // A row with no name in it has just one line, since more might each stand for a row.
    is_blank = owners.get(start - 1) == owners[start + paper.row_bits - 1]
    height = if is_blank { 1 } else { 2 }
    for letter in 0..height { text.add("\n{row_line(paper, owners, start, letter)}") }
  }

  border = border_of(paper.row_bits, paper.pitch)
  padded = last_label.pad_end(paper.row_bits * paper.pitch - 1)
  "{text}\n{border}\n~{padded}~\n~{" ".repeat(padded.size)}~\n{border}\n"
}

// It's open wherever one field is both above it and below it.
fn border_above(paper: Paper, owners: [Int], start: Int) -> Text {
  var line = "+", was_open = false
  for bit in start..start + paper.row_bits {
    is_open = owners.get(bit - paper.row_bits) == owners[bit]
    if is_open and was_open { line = line[..line.size - 1] + " " }
    line.add((if is_open { " " } else { "-" }).repeat(paper.pitch - 1) + "+")
    was_open = is_open
  }

  line
}

fn row_line(paper: Paper, owners: [Int], start: Int, letter: Int) -> Text {
  var line = ""
  for bit in start..start + paper.row_bits {
    starts_field = owners.get(bit - 1) != owners[bit]
    has_wall = starts_field or (bit == start and not runs_on(paper, owners, start))
    line.add(if has_wall { "|" } else { " " })

    // A field repeats its name where it runs onto a row.
    has_name = starts_field or (bit == start and runs_on(paper, owners, start))
    name = name_of(owners[bit])
    line.add((if has_name { name[letter..letter + 1] } else { "" }).pad_end(paper.pitch - 1))
  }

  if runs_on(paper, owners, start + paper.row_bits) { line } else { line + "|" }
}

// Whether a field goes on in the row at `start`, with no part of it above another to open the
// border.
fn runs_on(paper: Paper, owners: [Int], start: Int) -> Bool {
  owners.get(start - 1) is some(field)
    and owners.get(start) == field
    and owners.count(owner => owner == field) <= paper.row_bits
}
