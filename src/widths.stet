// The ways that a label may write a fixed width.
import big { Integer }
import ./arithmetic { EarlierFields }
import ./caveat { hedges_width }
import ./label { Label }
import ./operators { reach_after, reach_before }
import ./refusal { BadLabel }
import ./tokens { Token, tokens_of }
import ./units { is_signed_type, is_word_unit, qualifiers, type_bits, unit_bits, width_at }
import ./vocabulary { measures, times_marks, times_symbols }

// Reads a note that's just a width, in a form that a name can't have.
pub fn width_alone(tokens: [Token]) -> Integer? {
  match tokens {
    [count, unit] if count.is_number() and unit.text == "b" => count.number()
    [count, unit] if count.is_number() and unit.text == "B" => count.number().mul_int(8)
    [word, noun] if word.is_among(["one", "single"]) => Integer.from_int(try unit_bits(noun))
    else => range_width(tokens) else lone_number(tokens)
  }
}

// Such as "bits 31..16" or "bytes 0-3".
fn range_width(tokens: [Token]) -> Integer? {
  [unit, first, _, .., last] = tokens else return none
  between = tokens[2..tokens.size - 1]
  if not (first.is_number() and last.is_number()) { return none }
  if not between.all(token => token.is_dash() or token.is_among([".", ":", "to"])) { return none }
  last.number().sub(first.number()).abs().add_int(1).mul_int(try unit_bits(unit))
}

// Such as "16", "high 16" or "width: 16", but not "= 16" or "size - 1".
fn lone_number(tokens: [Token]) -> Integer? {
  [count] = tokens.filter(token => token.is_number()) else return none
  for at, token in tokens {
    is_word = (token.is_among(qualifiers) and not token.is_dash()) or token.is_among(measures)
    is_mark = at > 0 and token.is_among([":", ";", "="])
    if not (token.is_number() or is_word or is_mark) { return none }
  }

  count.number()
}

// Such as "16/64" or "0-40 bytes".
pub fn is_choice_of_widths(tokens: [Token]) -> Bool {
  rest = tokens.filter(token => not token.is_number() and unit_bits(token) is none)
  tokens.count(token => token.is_number()) > 1
    and rest.all(token => token.is_among(["/", "-", ".", "or", "to"]))
    and tokens[0].is_number()
}

// Such as "16 bits", "low 16 bits" or "16-bit signed", but not "16-bit words".
pub fn starts_with_width(tokens: [Token]) -> Bool {
  start = tokens.find_where(token => not token.is_among(qualifiers)) else return false
  (_, size) = width_at(tokens[start..]) else return false
  not (tokens.get(start + size) is some(next) and is_word_unit(next))
}

// Records each width such as "16 bits" or "2-byte", and returns the text without them. A type such
// as "u16" is recorded too, with its sign, but stays in the text. So does "8 low bits".
pub fn take_widths(edit label: Label, text: Str, earlier: EarlierFields, is_name: Bool) -> Text {
  tokens = tokens_of(text)
  var rest = "", copied = 0, last_width_end = 0
  for at, token in tokens {
    is_counted_in = tokens.get(at - 1) is some(word) and word.is_among(["in", "of"])
    if type_bits(token) is some(bits) and not is_counted_in {
      label.widths.push(Integer.from_int(bits))
      if is_signed_type(token) { label.mark(:signed) }
      read_arithmetic_around(
        edit label,
        text[last_width_end..token.start],
        tokens[at + 1..],
        earlier,
        is_name,
      )
      last_width_end = token.end
    }

    some((bits, size)) = width_at(tokens[at..]) else continue
    is_described = size > 2 and not tokens[at + 1].is_dash()
    if is_described and numbers_name(tokens, at) { continue }
    is_word = tokens.get(at + size) is some(next) and is_word_unit(next)
    is_counted = is_word and tokens.get(at - 1) is some(count) and count.is_number()
    if is_counted or ends_larger_amount(tokens[..at + 1]) {
      fail BadLabel {
        message: "`{text.trim()}` has a width that has to be in parentheses of its own",
      }
    }

    if is_word { continue }
    if hedges_width(tokens, at, at + size) {
      fail BadLabel { message: "`{text.trim()}` isn't one exact width" }
    }

    label.widths.push(bits)
    read_arithmetic_around(
      edit label,
      text[last_width_end..token.start],
      tokens[at + size..],
      earlier,
      is_name,
    )
    last_width_end = tokens[at + size - 1].end
    if is_described { continue }
    rest.add(text[copied..token.start])
    copied = tokens[at + size - 1].end
  }

  rest + text[copied..]
}

// Reads the arithmetic on either side of a width that has no brackets of its own. One that starts a
// label comes before the name, as in "u16 x2".
fn read_arithmetic_around(
  edit label: Label,
  before: Str,
  after: [Token],
  earlier: EarlierFields,
  is_name: Bool,
) {
  label.mark_adjusted(reach_before(before, earlier))
  is_first = is_name and tokens_of(before).all(word => word.is_among(qualifiers))
  if not is_first { label.mark_adjusted(reach_after(after, earlier)) }
}

// Whether this number belongs to the name before it, as in "Timer 2 high bits".
fn numbers_name(tokens: [Token], at: Size) -> Bool {
  previous = tokens.get(at - 1) else return false
  is_set_off = previous.is_among([",", ":", ";", "="])
    or (previous.is_among(qualifiers) and previous.end < tokens[at].start)
  not (is_set_off or tokens[at + 1].is_among(["signed", "unsigned"]))
}

// Whether the last number is only the end of an amount, such as "2 x 4", "N*4", "0-4" or "1.5".
// With spaces, the dash in "Reserved 2 - 16 bits" only separates.
fn ends_larger_amount(tokens: [Token]) -> Bool {
  [.., before, sign, number] = tokens else return false
  if sign.is_among(times_symbols) or sign.text == "+" { return true }
  is_tight = before.end == sign.start and sign.end == number.start
  before.is_number()
    and (sign.is_among(times_marks)
      or sign.is_among(["/", "or", "to"])
      or (is_tight and (sign.is_dash() or sign.is_among([".", ","]))))
}
