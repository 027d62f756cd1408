import ./refusal { Refusal }

// Describes the boxes of a row under a ruler of eight bits, or why it's refused.
fn measured(texts: [Str]) -> Text {
  lines = List.filled_by(texts.size, at => Line(at + 1, texts[at]))
  row = Row.read(Ruler { origin: 0, pitch: 2, bits: 8 }, lines) catch Refusal(refusal) {
    return "line {refusal.line}: {refusal.message}"
  }

  row.boxes.map(box => "{box.from}..{box.to} {box.text}").join(", ")
}

expect measured(["|A| Op  | Count |"]) == "0..1 A, 1..4 Op, 4..8 Count"

test "names written downward are joined, and words on several lines aren't" {
  lines = [
    "| Data  |U|A| E |",
    "| Offset|R| | C |",
    "|   B   |G|B| N |",
  ]
  expect measured(lines) == "0..4 Data Offset B, 4..5 URG, 5..6 A B, 6..8 ECN"
}

expect measured(["|C|", "|/|", "|R|"]) == "0..1 C/R"

test "a narrow box may have two letters on a line" {
  row = Row.read(Ruler { origin: 0, pitch: 3, bits: 2 }, [Line(1, "|RS|  |"), Line(2, "|V1|Z |")])
  expect row.boxes.map(box => box.text) == ["RSV1", "Z"]
}

test "a wall is never rounded to the nearest bit" {
  expect measured(["|  A   |   B    |"]) == "line 1: the `|` in column 8 is in the middle of a bit"
  expect measured(["|  A    |   B     |"]) == "line 1: the `|` in column 19 is outside the ruler"
}

test "a row has the same walls on every line, and nothing beside them" {
  expect measured(["|  A    |   B   |", "|               |"])
    == "line 2: the walls aren't where they are on the line above"
  expect measured(["|  A    |   B   | note"])
    == "line 1: the text in column 19 is outside the boxes"
  expect measured(["|"]) == "line 1: the row has no boxes"
}

test "a box with no wall reaches the ruler's end" {
  expect measured(["   A    |   B   |"]) == "0..4 A, 4..8 B"
  expect measured(["|  A    |", "|       |   B"]) == "0..4 A, 4..8 B"
}
