import ./tokens { tokens_of }

fn simplified(text: Str) -> Text {
  names: List<Text> = ["IHL", "Total Length", "Total", "Hdr-Len", "Total 2", "4"]
  var earlier = EarlierFields()
  for position, name in names { earlier.add(name, position) }
  formula = read_formula(tokens_of(text), earlier) catch e { return e.reason }
  formula.written(names)
}

expect simplified("(IHL - 5) * 4") == "4*IHL - 20"
expect simplified("total_length - 4 x ihl") == "Total Length - 4*IHL"
expect simplified("2 + 3 * 4 - 1 - 1") == "12"
expect simplified("8 - IHL") == "-IHL + 8"
expect simplified("IHL + Total - IHL + 0 * Hdr-Len") == "Total"

test "a hyphen is a minus unless it's in a name" {
  expect simplified("Hdr-Len-1") == "Hdr-Len - 1"
  expect simplified("Total-2") == "Total - 2"
  expect simplified("Total 2") == "Total 2"
}

expect simplified("Lenght") == "needs an earlier field called `Lenght`"
expect simplified("IHL * Total") == "multiplies one field by another"
expect simplified("IHL / 2") == "has `/` where +, - or * should be"
expect simplified("(IHL") == "isn't finished"
expect simplified("(".repeat(2000)) == "is nested too deeply"
