// Each pair of labels differs only in a word that one list has and a similar list doesn't.
import ./helpers/read_back { width_after }

fn widths_with(setting: Str, words: [Str]) -> Text {
  words.map(word => width_after(["Len", "K"], setting.replace("#", word))).join(" ")
}

test "a sign of multiplying counts in fewer places if it's also a word" {
  expect widths_with("Retry # 8 bits", ["*", "×", "x", "Times"]) == "refused refused 8 8"
  expect widths_with("Speed # axis (8)", ["times", "x"]) == "refused 8"
  expect widths_with("A (8 bits transit #)", ["x", "times"]) == "refused 8"
  expect widths_with("A (Len # 2 bytes)", ["*", "×", "x", "times"])
    == "16*Len 16*Len 16*Len refused"
}

expect widths_with("A (8 bits) # 4", ["div", "mod"]) == "refused 8"

test "words such as `if` count in different places" {
  expect widths_with("A 8 bits # set", ["if", "when", "unless", "iff"]) == "refused refused 8 8"
  expect widths_with("A 8 bits #", ["optional", "conditional"]) == "refused 8"
  expect widths_with("A ... (# K bit is set)", ["if", "when", "unless"]) == "rest rest refused"
  expect widths_with("A (#)", ["IF", "UNLESS", "IFF"]) == "refused refused 8"
  expect widths_with("A # K", ["iff", "unless", "only", "present"]) == "refused refused 8 8"
}

test "a bound counts in different places" {
  expect widths_with("A (8 bits, #)", ["max", "at most", "max 200", "up to"])
    == "refused refused 8 8"
  expect widths_with("A # 8 bits", ["at most", "up to", "<", "max"]) == "refused refused refused 8"
  expect widths_with("A (8 bits# or zero)", ["", ","]) == "refused 8"
}
