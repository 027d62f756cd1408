// A range of bits, such as "[15:0]" or "(0:15)", which is a width that includes both its ends.
import big { Integer }
import ./arithmetic { EarlierFields }
import ./tokens { Token, tokens_of }

const range_tokens = 5

// If these tokens are just a range in its brackets, returns how many bits it has.
fn width_of(tokens: [Token]) -> Integer? {
  claim if result is some(bits) {
    tokens is [_, first, _, last, _]
      and bits.value()
        == max(value_of_digits(first.text, 10), value_of_digits(last.text, 10))
          - min(value_of_digits(first.text, 10), value_of_digits(last.text, 10))
          + 1
  }

  [open, first, colon, last, close] = tokens else return none
  is_alone = open.is_among(["(", "["]) and close.is_among([")", "]"])
  if not (is_alone and first.is_number() and colon.text == ":" and last.is_number()) { return none }
  last.number().sub(first.number()).abs().add_int(1)
}

pub fn is_range(text: Str) -> Bool { width_of(tokens_of(text)) is not none }

// The width of each range in the text. One that's in an earlier field's name, as in
// "Len[7:0] bytes", is that field's own.
pub fn range_widths(text: Str, earlier: EarlierFields) -> List<Integer> {
  var widths = List<Integer>(), at = 0
  if not text.has(':') { return widths }

  tokens = tokens_of(text)
  while at < tokens.size {
    if width_of(tokens[at..].first_items(range_tokens)) is some(bits) { widths.push(bits) }
    at += if earlier.name_at(tokens, at) is some((_, size)) { size } else { 1 }
  }

  widths
}

pub fn without_last_range(name: [Token]) -> [Token] {
  if width_of(name.last_items(range_tokens)) is none { return name }
  name[..name.size - range_tokens]
}

// Whether a colon that comes between these two texts is a range's.
pub fn is_range_colon(before: Str, after: Str) -> Bool {
  open = before.bytes.find_last_where(byte => byte is '(' | '[') else return false
  close = after.bytes.find_where(byte => byte is ')' | ']') else return false
  is_range("{before[open..]}:{after[..close + 1]}")
}
