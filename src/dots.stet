// Tells an ellipsis, which says that a field goes on, from the dots in a range such as "7..0".
import ./tokens { Token, has_letter_or_digit, tokens_of }

pub fn has_ellipsis(text: Str) -> Bool { has_dots(with_dashed_ranges(text)) }
pub fn has_range(text: Str) -> Bool { with_dashed_ranges(text) != text }

// A range is kept, as "7-0".
pub fn without_ellipses(text: Str) -> Text {
  dashed = with_dashed_ranges(text)
  if not has_dots(dashed) { return dashed }
  dashed.replace(".", " ").replace("…", " ").replace("⋯", " ").replace("⋮", " ")
}

fn has_dots(text: Str) -> Bool {
  ["..", ". .", "…", "⋯", "⋮"].any(dots => text.contains(dots))
}

fn with_dashed_ranges(text: Str) -> Text {
  tokens = tokens_of(text).filter(token => not token.is_among([".", "…"]))
  var dashed = "", copied = 0
  for at in 1..tokens.size {
    from = tokens[at - 1].end
    to = tokens[at].start
    if has_dots(text[from..to]) and are_ends(tokens[..at], tokens[at..]) {
      dashed.add("{text[copied..from]}-")
      copied = to
    }
  }

  dashed + text[copied..]
}

// Whether the dots between these tokens have a value on each side.
fn are_ends(before: [Token], after: [Token]) -> Bool {
  start = after.first_items(3).find_where(token => not is_prefix(token)) else return false
  high = after[start..]
  is_value = high[0].is_number()
    or is_hex_with_suffix(high[0])
    or (high[0].text.size > 1 and high[0].text.bytes.all(byte => byte is 'A'..='F'))  // "00..FF"
  if not is_value { return false }

  // A unit that stands apart has to be at both ends, as in "10 ms..2.5 s".
  ends_with_value(before)
    or (before is [.., number, unit]
      and number.is_number()
      and is_unit(unit)
      and high.first_items(3).first_where(token => not token.is_number()) is some(other)
      and is_unit(other))
}

fn is_prefix(token: Token) -> Bool { token.is_dash() or token.is_among(["+", "$"]) }

// Such as "7", "0x1f", "FFh", "100%" or "9m/s".
fn ends_with_value(tokens: [Token]) -> Bool {
  word = tokens.last_items(4)
  for at, token in reverse word {
    if token.is_number() or is_hex_with_suffix(token) { return true }
    is_attached = word.get(at - 1) is some(previous) and previous.end == token.start
    if not (is_attached and (is_unit(token) or token.text == "/")) { return false }
  }

  false
}

// "1st ... 9th" is a list of items.
fn is_unit(token: Token) -> Bool {
  token.text == "%"
    or (has_letter_or_digit(token.text) and not token.is_among(["st", "nd", "rd", "th"]))
}

fn is_hex_with_suffix(token: Token) -> Bool {
  word = token.text.lower_ascii()
  digits = word.strip_suffix("h") else return false
  word is not "h" | "each" and digits.bytes.all(byte => byte.to_digit(16) is not none)
}
