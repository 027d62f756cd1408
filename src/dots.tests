// Dots between two values are a range however those are written, and other dots are an ellipsis.
import ./helpers/read_back { width_after }

const ends: List<(Str, Str)> = [
  ("1", "85"),
  ("0.5", "1.5"),
  ("0x0a", "0xff"),
  ("0b00", "0b11"),
  ("00h", "FFh"),
  ("a0h", "0ffh"),
  ("$00", "$FF"),
  ("1s", "60s"),
  ("0%", "100%"),
  ("4°C", "85°C"),
  ("1m/s", "9m/s"),
  ("10 ms", "2.5 s"),
  ("0 %", "100 %"),
]

test "a range of values never says that its field varies" {
  setting = each("Value [#]", "Value #", "Value (from #)", "Value (signed, #)")
  (low_sign, high_sign) = each(("", "+"), ("-", ""), ("-", "+"), ("-", "-"), ("−", "−"), ("+", ""))
  for (low, high) in ends {
    for dots in ["..", "...", "…", " .. "] {
      label = setting.replace("#", "{low_sign}{low}{dots}{high_sign}{high}")
      widths = ["", " (8)", " (variable)"].map(note => width_after([], label + note))
      expect (label, widths.join(" ")) == (label, "refused 8 rest")
    }
  }
}

expect width_after([], "Value ({each("00h..FFh", "00..FF", "1s..60s", "0%..100%")})") == "refused"

expect width_after([], "Value (8 bits{each(",", ";", "")} {each("-40..+85", "-40…+85")})") == "8"

test "dots that aren't between two values are an ellipsis" {
  label = each(
    "Value (1..n)",
    "Value (-1..)",
    "Value ... -1",
    "Value 1 ... - more",
    "Value 1 ... each",
    "Value 1 ... (2nd)",
    "Value (2nd) ... 5",
    "Value 1 high ... 4",
    "D0...D7",
    "1st ... 9th",
    "1st Item ... 9th Item",
    "Item 1 ... Item 9",
  )
  expect width_after([], label) == "rest"
}
