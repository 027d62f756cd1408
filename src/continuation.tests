// However a box says that it's more of the field before it, it never becomes a field of its own.
import ./helpers/draw_rows { draw_bytes }
import ./helpers/read_back { layout_of, summary }

// Describes the fields of a byte called Key, and a byte with this label.
fn after_key(label: Str) -> Text {
  summary(layout_of(draw_bytes(["Key", "{label}"]))) catch _ { "refused" }
}

const marks: List<Str> = [
  "cont", "cont.", "contd", "contd.", "cont'd", "cont’d", "cont'd.", "con't", "con’t", "ctd.",
  "continued", "continuation",
]

fn in_each_case(mark: Str) -> List<Text> {
  ["{mark}", mark.upper_ascii(), mark[..1].upper_ascii() + mark[1..]]
}

test "a mark in brackets joins the boxes" {
  setting =
    each("Key (#)", "Key(#)", "Key ( # )", "Key [#]", "(#) Key", "(#)", "[#]", "Key (#, 16)")
  for mark in in_each_case(each(marks)) {
    label = setting.replace("#", mark)
    expect (label, after_key(label)) == (label, "Key: 16")
  }
}

test "a mark in any other place joins the boxes or is refused" {
  setting = each(
    "Key #",
    "Key, #",
    "Key - #",
    "Key (# 2)",
    "Key (# from above)",
    "Key (#; signed)",
    "Key (signed, #)",
  )
  for mark in in_each_case(each(marks)) {
    label = setting.replace("#", mark)
    if after_key(label) != "refused" { expect (label, after_key(label)) == (label, "Key: 16") }
  }
}

test "a field of its own may have such a word in its label" {
  name = each("Is Continued", "Flow Cont.", "continuation", "ctd", "Key Continuation Count")
  expect after_key(name) == "Key: 8, {name}: 8"
  expect after_key("C (continuation flag)") == "Key: 8, C: 8"
}

test "a note in either box that says that the field goes on joins them or is refused" {
  verb = each("continued", "Continues", "continuing", "contin.", "cont.", "cont'd")
  for ending in ["", " above", " below", " on next row", " from above", " here"] {
    label = "Key ({verb}{ending})"
    for labels in [[label, "Key"], ["Key", label]] {
      layout = layout_of(draw_bytes(labels)) catch _ { continue }
      expect (labels, layout.names()) == (labels, ["Key"])
    }
  }
}
