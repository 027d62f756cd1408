// Arithmetic that's written beside a size, and not in it, as in "4 x (Len bytes)".
import ./arithmetic { EarlierFields }
import ./counts { count_at }
import ./tokens { Token, tokens_of }
import ./units { type_bits, unit_bits, width_at }
import ./vocabulary { plain_signs, signs, times_words }

// Beside a fixed width, some of it is likelier to be about the value, as in "mod 256", or to be
// part of the name, as in "Point x2".
pub type Reach = lengths | all_sizes

// These look like "x4".
const product_names: List<Str> = ["x11", "x25", "x86", "x448", "x509", "x25519"]

// Such as "x4".
fn is_multiplier(token: Token) -> Bool {
  token.text.size > 1
    and token.text[0] is 'x' | 'X'
    and token.text.bytes[1..].all(byte => byte.is_digit())
    and not token.is_among(product_names)
}

// Says which sizes are changed by these tokens, if they come after one.
pub fn reach_after(tokens: [Token], earlier: EarlierFields) -> Reach? {
  rest = if (try tokens.first()).is_among([",", ";"]) { tokens[1..] } else { tokens }
  first = try rest.first()
  if is_multiplier(first) {
    return if first.is_among(["x0", "x1"]) { :lengths } else { :all_sizes }
  }

  if is_end(rest[1..]) and first.is_among(["+", "×"]) { return :all_sizes }
  if first.is_among(["<", ">", "*"]) and rest.get(1)?.text == first.text { return :lengths }
  if first.is_dash() or first.is_among(times_words) or first.is_among(signs) {
    return reach_of_operation(first, rest[1..], earlier)
  }

  // Such as "4x". In "Pos x", the x is an axis.
  operator = try rest.get(try count_at(rest, 0, earlier))
  is_axis = operator.is_among(["x"]) and not first.is_number()
  if operator.is_among(times_words) and not is_axis { :all_sizes } else { none }
}

fn reach_of_operation(operator: Token, operand: [Token], earlier: EarlierFields) -> Reach? {
  first = try operand.first()
  if operator.text == "+" and type_bits(first) is not none { return :all_sizes }
  size = try count_at(operand, 0, earlier)
  is_whole = is_end(operand[size..])
  if operator.is_among(times_words) {
    return if operator.text == "X" and not first.is_number() { :lengths } else { :all_sizes }
  }

  // A dash may only separate, as in "- 0" or "- Type specific".
  if operator.is_dash() {
    if is_whole and first.is_number() and first.text != "0" { return :all_sizes }
    return if is_whole or unit_bits(operand[size]) is not none { :lengths } else { none }
  }

  // "/s" is a rate, "+1 per step" starts with a signed number, and "/ 2 bytes" gives the size
  // again.
  if operator.text == "/" and operator.end == first.start and not first.is_number() {
    return :lengths
  }

  is_sum = is_whole or (operator.end < first.start and width_at(operand) is none)
  if operator.is_among(plain_signs) and is_sum { :all_sizes } else { :lengths }
}

// Says which sizes are changed by this text, if it comes before one.
pub fn reach_before(text: Str, earlier: EarlierFields) -> Reach? {
  tokens = tokens_of(text)
  [.., before, operator] = tokens else return none
  if is_multiplier(operator) and operator.text[0] == 'x' and before.end < operator.start {
    return if is_break(before) { :all_sizes } else { :lengths }
  }

  if operator.text == "×" { return :all_sizes }
  if not (operator.is_dash() or operator.is_among(times_words) or operator.is_among(plain_signs)) {
    return none
  }

  is_spaced = before.end < operator.start
  start = last_count(tokens[..tokens.size - 1], earlier) else {
    return if operator.text == "+" and is_spaced { :lengths } else { none }
  }

  // An amount that stands apart isn't the end of a name, as the 2 in "Axis 2 X" is.
  is_apart = tokens.get(start - 1).map(previous => is_break(previous))
    else (tokens[start].is_number() and not operator.is_dash())
  if is_apart { return :all_sizes }
  if operator.is_dash() or (operator.is_among(times_words) and before.is_among(["0", "1"])) {
    return none
  }

  if operator.text is "X" | "Times" {
    return if before.is_number() { :lengths } else { none }
  }

  // "Reserved* (8)" has a footnote.
  is_suffix = operator.is_among(["*", "+"]) and not is_spaced and text.ends_with(" ")
  if is_suffix { :lengths } else { :all_sizes }
}

fn is_end(rest: [Token]) -> Bool { rest.first()?.text is none | some("[") }
fn is_break(token: Token) -> Bool { token.is_among([",", ":", ";", "="]) }

// If the tokens end with a number or an earlier field's name, returns where that starts.
fn last_count(tokens: [Token], earlier: EarlierFields) -> Size? {
  if tokens is [.., zero, digits] and zero.text == "0" and digits.text[0] == 'x' {
    return tokens.size - 2
  }

  for at in 0..tokens.size {
    if count_at(tokens, at, earlier) == tokens.size - at { return at }
  }

  none
}
