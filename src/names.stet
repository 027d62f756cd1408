// Field names, which people type in a looser way than they're drawn.
import unicode

// Names with the same key are the same name, so `total_length` finds "Total Length".
pub fn key_of(name: Str) -> Text {
  unicode.name_key(name).replace(" ", "").replace("_", "").replace("-", "")
}

// Punctuation that only separates a name from its width, as in "Length: 8 bits".
const separators = ascii_set(" ,:;=-")

// Makes a name of what a label has left once its notes and widths are out.
pub fn tidy_name(name: Str) -> Text { name.trim_chars(separators).words().list().join(" ") }

// Gives each field a name of its own, by numbering the repeats, as in "Reserved 2".
pub fn made_distinct(drawn: [Text]) -> List<Text> {
  names = drawn.map(name => if key_of(name).is_empty() { "Unnamed" } else { name })
  var taken = Set.of(names.map(name => key_of(name))), last_numbers = Map<Text, Int>()
  var distinct = List<Text>()
  for name in names {
    edit number = last_numbers.get_or_insert(key_of(name), 0)
    number += 1
    if number == 1 {
      distinct.push(name)
      continue
    }

    while taken.has(key_of("{name} {number}")) { number += 1 }
    taken.add(key_of("{name} {number}"))
    distinct.push("{name} {number}")
  }

  distinct
}

expect key_of("Total Length") == key_of("total_length")
expect key_of("Vendor-Id") == key_of("VENDORID")

test "a repeat is numbered, and doesn't take a name that's drawn" {
  expect made_distinct(["Pad", "pad", "", "Pad2", "Pad", "_"])
    == ["Pad", "pad 3", "Unnamed", "Pad2", "Pad 4", "Unnamed 2"]
}

table Sample | text: Str {
  plain      | "A"
  lower      | "a"
  numbered   | "A 2"
  twice      | "A22"
  blank      | ""
  unnamed    | "Unnamed"
}

test "no two fields end up with the same name" (samples: List<Sample>) {
  names = made_distinct(samples.map(sample => "{sample.text}"))
  expect Set.of(names.map(name => key_of(name))).size == samples.size
}
