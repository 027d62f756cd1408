// The text in a box of several rows is one label, and a name that's repeated in it counts once.
import ./helpers/draw_rows { border_of, ruler_of }
import ./helpers/read_back { last_field, layout_of }

// Describes a box of two rows of 8 bits, which has this text in each and in the border between.
fn described(texts: [Text; 3]) -> Text {
  border = border_of(1, pitch: 48)
  lines = [
    ruler_of(8, pitch: 6),
    "{border}\n|{"Len".pad_end(47)}|\n{border}",
    "| {texts[0].pad_end(46)}|\n+ {texts[1].pad_end(46)}+\n| {texts[2].pad_end(46)}|\n{border}",
  ]
  text = lines.join("\n")
  is_signed = layout_of(text).fields[1].is_signed catch e { return e.message }
  "{last_field(text)}{if is_signed { " signed" } else { "" }}"
}

// `@` stands for the name.
const labels: List<Str> = [
  "@",
  "@ (16 bits)",
  "@ [16 bits]",
  "@ [2 bytes, signed]",
  "@: 16 bits",
  "@, 2 octets",
  "@:16",
  "16-bit @",
  "(16) @",
  "[16 bits] @",
  "@ [Len bytes]",
  "@ [Len bytes, opaque]",
  "@ [signed, if Len]",
  "@ ...",
  "@ [8 bits]",
]

test "a field is the same whether or not its name is repeated" {
  name = each("Nonce", "Session Id", "Source [1]", "Max", "Padded Data")
  label = each(labels).replace("@", name)
  alone = described([label, "", ""])
  for texts in [
    [label, "", name],
    [label, name, ""],
    [label, name, name],
    [name, "", label],
    [label, "", label],
    ["", label, name],
  ] {
    expect (texts, described(texts)) == (texts, alone)
  }
}

test "a name may be repeated in another case, or on two lines" {
  expect described(["Session Id [16 bits]", "", "SESSION ID"]) == "Session Id: 16"
  expect described(["Session Id [16 bits]", "Session", "Id"]) == "Session Id: 16"
  expect described(["Session", "Id [16 bits]", "Session Id"]) == "Session Id: 16"
  expect described(["Nonce [16", "bits]", "Nonce"]) == "Nonce: 16"
}

test "anything but the whole name is more of the label" {
  expect described(["Client Nonce [16 bits]", "", "Nonce"]) == "Client Nonce Nonce: 16"
  expect described(["Key Id [16 bits]", "", "Key"]) == "Key Id Key: 16"
  expect described(["Key [16 bits]", "", "Key Id"]) == "Key Key Id: 16"
  expect described(["Source [1]", "", "Source"]) == "Source [1] Source: 16"
  expect described(["Bye Bye", "", "[16 bits]"]) == "Bye Bye: 16"
  expect described(["Key [16 bits] (the", "Key", "itself)"]) == "Key: 16"
}

test "a repeat hides no wrong width" {
  expect described(["Key [16 bits]", "", each("Key [8 bits]", "Key:8", "8-bit Key")])
    == "`Key` is labeled as 8 bits wide, but drawn as 16"
}
