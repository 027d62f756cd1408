// A range of bits is a width like any other.
import ./helpers/draw_labels { Drawn, Joint, draw_labeled }
import ./helpers/draw_rows { draw_bytes, draw_lines }
import ./helpers/draw_widths { Paper }
import ./helpers/read_back { last_field }

// The box is drawn as 8 bits, on line 7.
fn with_label(label: Str) -> Text { last_field(draw_bytes(["Pos", "Len[7:0]", "{label}"])) }

// `#` stands for the two numbers and their colon.
table Setting | text: Str          | name: Str {
  square      | "Addr[#]"          | "Addr[#]"
  padded      | "Addr [ # ]"       | "Addr [ # ]"
  inner       | "Addr[#] low"      | "Addr[#] low"
  bare        | "[#]"              | "[#]"
  round       | "Addr (#)"         | "Addr"
  leading     | "( # )Addr"        | "Addr"
  alone       | "(#)"              | "#"
  wide        | "Addr（#）"        | "Addr"
  second      | "Addr (signed)(#)" | "Addr"
  in_note     | "Low (Addr[#])"    | "Low"
  in_square   | "Addr [low (#)]"   | "Addr [low (#)]"
}

test "a range is accepted just when it has as many bits as are drawn" {
  setting = each(Setting.all)
  colon = each(":", " : ", ": ", " :")
  for first in [0, 1, 7, 8, 15, 100] {
    for last in [0, 1, 7, 8, 9, 93, 107, 108] {
      range = "{first}{colon}{last}"
      bits = max(first, last) - min(first, last) + 1
      name = setting.name.replace("#", range)
      expect with_label(setting.text.replace("#", range))
        == if bits == 8 {
          "{name}: 8"
        } else {
          "line 7: `{name}` is labeled as {bits} bits wide, but drawn as 8"
        }
    }
  }
}

type Width = Int where 1 <= it <= 100

test "a range is of the whole field, however its rows are joined" (
  paper: Paper,
  joint: Joint,
  offset: Width,
  bits: Width,
  lowest: u8,
  labeled: Width,
) {
  for count in [bits, labeled] {
    picture = draw_labeled(paper, [
      Drawn { name: "A", label: "A", bits: offset, joint },
      Drawn { name: "B", label: "B ({lowest + count - 1}:{lowest})", bits, joint },
    ])

    // A label that's written downward in a box with no right wall leaves its colon for a soft one.
    if picture.text.lines().any(line => line.trim_end().ends_with(":")) {
      expect last_field(picture.text).ends_with("is in the middle of a bit")
      continue
    }

    expect last_field(picture.text)
      == if count == bits {
        "B: {bits}"
      } else {
        "line {picture.first_lines[1]}: `B` is labeled as {count} bits wide, but drawn as {bits}"
      }
  }
}

// `#` stands for the width.
const labels: List<Str> = [
  "Addr #", "Addr # max", "Addr # x 4", "Addr # (16)", "Addr # ...", "Addr # (Pos bytes)",
  "Addr # (optional)", "Addr (repeated) #", "Addr (any size) #", "Slot 1b #", "Pos X #",
  "Axis 1 x #",
]

test "whatever else a label says, a range does what its width would" {
  label = each(labels)
  is_accepted = with_label(label.replace("#", "(8)")).ends_with(": 8")
  outcome = with_label(label.replace("#", each("(7:0)", "[7:0]")))
  expect if is_accepted { outcome.ends_with(": 8") } else { outcome.starts_with("line 7: ") }
}

fn drawn(lines: [Str]) -> Text { last_field(draw_lines(lines)) }

test "a range fixes a box that's tall or has soft walls" {
  expect drawn(["|               |", "|   Key[7:0]    |"]) == "Key[7:0]: 8"
  expect drawn(["~   Key[7:0]    ~"]) == "Key[7:0]: 8"
}

test "a range may be on a later row, with or without the name" {
  more = each("Key (cont.)", "(cont.)")
  expect last_field(draw_bytes(["Key", "{more} (15:0)"])) == "Key: 16"
  expect last_field(draw_bytes(["Key", "{more} (7:0)"]))
    == "line 3: `Key` is labeled as 8 bits wide, but drawn as 16"
}

test "a range's colon isn't a wall, in any column" {
  for indent in 0..7 {
    expect drawn(["|{"{" ".repeat(indent)}A[7 : 0]".pad_end(15)}|"]) == "A[7 : 0]: 8"
  }

  expect drawn([each("|  A[7] : 0     |", "|  A[7  ~ 0]    |", "|  A[n  : 0]    |")])
    == "line 3: column 9 may be a wall, and a wall between boxes has to be `|`"
}

test "the range in an earlier field's name is that field's" {
  expect with_label("Data (Len[7:0] - 2 bytes)") == "Data: 8*Len[7:0] - 16"
  expect with_label("Data ... (if Len[7:0] is set)") == "Data: rest"
  expect last_field(draw_bytes(["Len[7:0]", "Len[7:0] ..."])).starts_with("line 5: ")
}

test "other numbers in brackets aren't a range" {
  name = each("Source [1]", "Key [16]", "Addr[n:0]", "Addr[0xf:0]", "Addr[3:2:1]", "Addr[at 15:0]")
  expect with_label(name) == "{name}: 8"
  expect with_label(each("Time (at 12:30)", "Time (12:30, UTC)")) == "Time: 8"
}
