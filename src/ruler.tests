import ./refusal { Refusal }

fn read(text: Str) -> Ruler { Ruler.read(Line(1, text), 0) }

fn complaint(text: Str) -> Text {
  _ = read(text) catch Refusal(refusal) { return refusal.message }
  "accepted"
}

test "the usual ways to number bits" {
  text = each(
    " 0 1 2 3 4 5 6 7 8 9 0 1",
    "0 1 2 3 4 5 6 7 8 9 0 1",
    " 0 1 2 3 4 5 6 7 0 1 2 3",
    " 1 2 3 4 5 6 7 8 1 2 3 4",
    " 1 0 9 8 7 6 5 4 3 2 1 0",
  )
  expect read(text) == Ruler { origin: 0, pitch: 2, bits: 12 }
}

test "numbers of two digits" {
  text = each("  8  9 10 11", " 8  9  10 11", " 11 10  9  8", " 08 09 10 11")
  expect read(text) == Ruler { origin: 0, pitch: 3, bits: 4 }
}

expect complaint(" 0 1 3 4") == "the ruler has to number every bit, in order"
expect complaint(" 0       7 8      15") == "the ruler has to number every bit, in order"
expect complaint(" 0 1  2 3") == "the ruler's numbers aren't evenly spaced"
expect complaint("  0 1 2 3") == "the ruler doesn't line up with the border below it"
expect complaint("0 99999999999") == "99999999999 is too large to be the number of a bit"

expect not looks_like_ruler(Line(1, "   7"))
expect not looks_like_ruler(Line(1, "0 1 and 2"))

test "only the columns between bits are edges" {
  ruler = Ruler { origin: 1, pitch: 2, bits: 2 }
  expect List.filled_by(8, column => ruler.edge_at(column))
    == [none, 0, none, 1, none, 2, none, none]
}

// Documents give a byte from 6 to 16 columns, and a flag in a diagram of its own up to 4.
test "a few numbers that are far apart aren't taken for bits" {
  pitch = each(2..=17)
  for count in 2..=8 {
    for first in [0, 1] {
      upward = List.filled_by(count, at => "{first + at}".pad_start(pitch))
      for text in [upward.join(""), upward.reversed().join("")] {
        is_bits = count == 8 or pitch <= 4
        expect (text, complaint(text) == "accepted") == (text, is_bits)
      }
    }
  }
}
