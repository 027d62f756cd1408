import ./helpers/draw_rows { ruled }

// The numbers of the lines in each drawing's body.
fn bodies(lines: [Str]) -> List<List<Int>> {
  drawings(lines.join("\n")).map(drawing => drawing.body.map(line => line.number))
}

const numbers = " 0 1 2 3 4 5 6 7"
const boxes = "|   A   |   B   |"

test "prose, captions and tables with no ruler are left out" {
  expect bodies(["1 2", "text", ruled, boxes, ruled]) == []
  expect bodies(["text", numbers, ruled, boxes, ruled, "Figure 1", "", boxes]) == [[3, 4, 5]]
  expect bodies([numbers, ruled, boxes, ruled, "", ruled, boxes, ruled]) == [[2, 3, 4]]
  expect bodies([numbers, ruled, boxes, ruled, "", "A table:", ruled, boxes, ruled]) == [[2, 3, 4]]
  expect bodies([numbers, ruled, boxes, ruled, "", "| Note: an aside."]) == [[2, 3, 4]]
}

test "one diagram may come right after another" {
  expect bodies([numbers, ruled, boxes, ruled, numbers, ruled, boxes, ruled])
    == [[2, 3, 4], [6, 7, 8]]
}

test "a byte-order mark and CR LF are ignored" {
  expect bodies(["\u{feff}{numbers}\r", "{ruled}\r", "{boxes}\r", "{ruled}\r"]) == [[2, 3, 4]]
}

test "a blank line doesn't cut off the rows below it" {
  expect bodies([numbers, "", ruled, boxes, ruled, "", boxes, "", ruled]) == [[3, 4, 5, 7, 9]]
}

test "a row after a gap is kept even if it's out of line, so that it's refused and not lost" {
  expect bodies([numbers, ruled, boxes, ruled, "", "    A   |   B   |", ruled]) == [[2, 3, 4, 6, 7]]
}

test "a diagram goes on after a page break" {
  page = [numbers, ruled, boxes, ruled, "", "Postel   [Page 7]", "\u{c}", "RFC 1", "Title", ""]
  expect bodies(page + [boxes, ruled]) == [[2, 3, 4, 11, 12]]
  expect bodies(page + [ruled, boxes, ruled]) == [[2, 3, 11, 12, 13]]
  expect bodies(page[..7] + [boxes, ruled]) == [[2, 3, 4, 8, 9]]
  expect bodies(["\u{c}", "RFC 1", numbers, ruled, boxes, ruled]) == [[4, 5, 6]]
  expect bodies(page + ["Prose.", "", boxes, ruled]) == [[2, 3, 4, 11, 13, 14]]
  expect bodies(page + ["Prose.", "", ruled, boxes, ruled]) == [[2, 3, 4]]
  expect bodies(page + [numbers, ruled, boxes, ruled]) == [[2, 3, 4], [12, 13, 14]]
}
