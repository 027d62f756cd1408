// Whatever comes between two lines of a drawing, it keeps all of its fields or is refused.
import ./helpers/draw_rows { ruled }
import ./helpers/read_back { layout_of }

const start: List<Str> = [" 0 1 2 3 4 5 6 7", ruled, "|       N       |", ruled]

// The rows that follow `start`.
const endings: List<List<Str>> = [
  ["|       A       |", ruled],
  ["|   A   |", "+-+-+-+-+"],
  ["~  A (N bytes)  ~", ruled, "|       B       |", ruled],
  ["|               :", ":       A       :", ":               |", ruled],
  ["|   A   |   B", ruled, "    B   |   C   |", ruled],
  ["|   A   | B ...", "+-+-+-+-+-+-"],
  ["|       A       |", "+               +", "|               |", ruled],
]

// These leave a drawing whole.
const breaks: List<Str> = ["\n\n", "\n\nPostel   [Page 7]\n\u{c}\nRFC 1   Title\n\n"]

const interruptions: List<Str> = [
  "\n\nPage 7\n\u{c}\n",
  "\n\n- 7 -\n\nTitle\n\n",
  "\nAnd then:\n\n",
  "\n\n      ...\n\n",
  "\n```\n\n```\n",
]

fn report(lines: [Str], spacing: Str, indent: Str) -> Text {
  text = lines.join(spacing)
    .lines()
    .map(line => if line.starts_with("\u{c}") { "{line}" } else { indent + line })
    .join("\n")
  (layout_of(text).report()) catch _ { "refused" }
}

test "blank lines and page breaks change no layout" {
  lines = start + endings[each(0..endings.size)]
  indent = each("", "   ")
  whole = report(lines, "\n", indent)
  expect whole != "refused"
  expect report(lines, "\n\n", indent) == whole

  for at in 1..lines.size {
    for gap in breaks {
      parts = [lines[..at].join("\n"), lines[at..].join("\n")]
      expect (at, gap, report([parts[0], parts[1]], gap, indent)) == (at, gap, whole)
    }
  }
}

test "text in the middle of a drawing gets it refused" {
  lines = start + endings[each(0..endings.size)]
  spacing = each("\n", "\n\n")
  for at in 2..lines.size {
    for gap in interruptions {
      parts = [lines[..at].join(spacing), lines[at..].join(spacing)]
      expect (at, gap, report([parts[0], parts[1]], gap, "   ")) == (at, gap, "refused")
    }
  }
}

test "what follows a drawing, and isn't more of its rows, is left out" {
  after = each(
    "Figure 1\n\n{ruled}\n|       A       |\n{ruled}",
    "Figure 1\n\n| Note: an aside.\n\n{ruled}\n|       A       |\n{ruled}",
    "Figure 1\n\n|0 1 2 3 4 5 6 7|\n{ruled}\n|       A       |\n{ruled}",
    "Figure 1\n\n| Name | Meaning |\n|------+---------|\n| N    | A count |",
    "Prose...\n\n+ a point\n+ another",
  )
  expect report(start + ["", after], "\n", "") == report(start, "\n", "")
}
