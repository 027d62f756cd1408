// Tells a remark, such as "in 32-bit words" or "see RFC 791", from a note that may give a size. It
// only has to suspect one, since a note that it suspects is either understood or refused.
import ./arithmetic { EarlierFields }
import ./counts { may_be_plural, numerals }
import ./items { counts_items, is_array }
import ./tokens { Token }
import ./units { is_word_unit, time_units, unit_bits, width_at }
import ./vocabulary { measures, plain_ifs, signs, times_words, variable_words }

// The part that a word, or a few together, could play in a size.
type Part =
  | number
  | field          // The name of an earlier one.
  | width          // Such as "16 bits".
  | unit           // Such as "bytes", "dwords" or "32-bit words".
  | field_or_unit  // Such as "bytes", if an earlier field is called that.
  | measure        // Such as "size" in "size: Count".
  | sign
  | times
  | link  // Such as "in" or ":", which may come between the others.
  | prose

// These say that a size is meant, but not how many bits it is.
const vague_units: List<Str> = [
  "word", "dword", "dwords", "qword", "qwords", "nibble", "nibbles", "chars", "characters", "kb",
  "kib", "long", "wide",
]

// Whether it has a plain width, such as "16 bits", anywhere in it.
pub fn has_width(tokens: [Token]) -> Bool { parts_of(tokens, EarlierFields()).has(:width) }

// Whether it may give a size in any other way.
pub fn hints_at_size(tokens: [Token], earlier: EarlierFields) -> Bool {
  parts = parts_of(tokens, earlier)

  // In "Lenght words", what counts the words is a name that we don't know.
  if parts is [.., :prose, _]
      and tokens is [.., before, last]
      and last.is_among(["words", "dwords"]) {
    if not before.is_among(["of"]) and unit_bits(before) is none { return true }
  }

  if is_array(tokens) or counts_items(tokens, earlier) { return true }
  if counts_something(tokens) and not parts.has(:width) { return true }

  // Such as "Count entries".
  if parts is [:field, :prose] and tokens is [.., noun] and may_be_plural(noun) { return true }

  (parts is [:field | :field_or_unit, ..] and parts[1..].all(part => part is :link))
    or parts is [:number, :sign] | [:times, _, ..]
    or parts.split_where(part => part is :prose).any(phrase => is_size(phrase))
}

// Whether it's a number and a word, such as "2 Oktette", which may be a unit that we don't know. In
// "2nd" or "0x01" they're one word.
fn counts_something(tokens: [Token]) -> Bool {
  [count, noun] = tokens.filter(token => not token.is_dash()) else return false
  is_word = not noun.text.is_ascii() or (noun.text[0].is_letter() and noun.start > count.end)
  is_count = count.is_number()
    or ((count.is_among(numerals) or count.is_among(["n"])) and may_be_plural(noun))
  is_count and is_word and not noun.is_among(time_units)
}

// Whether a name has a number and then a unit that aren't a plain width, as in "Value, two bytes".
pub fn has_amount(name: [Token], earlier: EarlierFields) -> Bool {
  parts = parts_of(name, earlier)
  for at in 1..parts.size {
    if parts[at - 1] is :number and parts[at] is :unit | :field_or_unit { return true }
  }

  false
}

// Whether a name has an earlier field and then a unit in it, as "Value, Length bytes" does. With
// nothing else, as in "Total Bytes", they're only a name.
pub fn has_length(name: [Token], earlier: EarlierFields) -> Bool {
  parts = parts_of(name, earlier)
  if parts.size <= 2 { return false }
  parts.split_where(part => part is :prose | :link).any(phrase => {
    phrase.find_where(part => part.is_field()) is some(at)
      and phrase[at + 1..].any(part => part is :unit | :field_or_unit)
  })
}

// Whether a name has a product in it, as "Entry x 4" does.
pub fn multiplies(name: [Token], earlier: EarlierFields) -> Bool {
  parts = parts_of(name, earlier)
  parts.size > 2 and parts[1..parts.size - 1].has(:times)
}

// Whether a name is such as "Variable-length Data" or "Data, variable".
pub fn says_variable(name: [Token]) -> Bool {
  at = name.find_last_where(token => token.is_among(["variable"])) else return false
  set_phrase(name[at..]) is some((:measure, _))
    or (at == name.size - 1 and name.get(at - 1) is some(mark) and mark.is_among([",", ":", "-"]))
}

fn is_size(phrase: [Part]) -> Bool {
  // The 1 in "in words - 1" only adjusts something else.
  var amounts = List<Size>()
  for at, part in phrase {
    if part.is_field() or (part is :number and phrase.get(at - 1) != :sign) { amounts.push(at) }
  }

  last_amount = amounts.last() else return false
  operands = phrase.count(part => part.is_field() or part is :number | :width)
  phrase.has(:unit)
    or (phrase.has(:field_or_unit) and amounts.size > 1)
    or phrase.has(:times)
    or phrase[..last_amount].has(:measure)
    or (phrase.has(:sign) and operands > 1 and phrase.any(part => part.is_field()))
}

fn Part.is_field(self) -> Bool { self is :field | :field_or_unit }

fn parts_of(tokens: [Token], earlier: EarlierFields) -> List<Part> {
  var parts = List<Part>(), at = 0
  while at < tokens.size {
    (part, size) = part_at(tokens, at, parts.last() else :prose, earlier)
    parts.push(part)
    at += size
  }

  parts
}

// Returns the part that starts at this token, and how many tokens it takes.
fn part_at(tokens: [Token], at: Size, before: Part, earlier: EarlierFields) -> (Part, Int) {
  if set_phrase(tokens[at..]) is some(found) { return found }
  part = part_of(tokens[at], before)
  if earlier.name_at(tokens, at) is some((_, size)) {
    return (if size == 1 and part is :unit { :field_or_unit } else { :field }, size)
  }

  if tokens[at].text == "x" and is_beside_count(tokens, at, earlier) { return (:times, 1) }

  // The dash in "Step = -1" subtracts nothing.
  if tokens[at].is_dash() and tokens.get(at - 1)?.text == "=" { return (:prose, 1) }

  // "n bytes" is an amount, but "N bit" is a flag.
  if tokens[at..] is [letter, noun, ..] and letter.is_among(["n"]) and may_be_plural(noun) {
    return (:number, 1)
  }

  // In "if C bit is set", the bit is the field itself.
  is_condition = tokens.first_items(3).any(token => token.is_among(plain_ifs))
  if is_condition and before is :field and tokens[at].is_among(["bit"]) { return (:prose, 1) }
  (part, 1)
}

fn is_beside_count(tokens: [Token], at: Size, earlier: EarlierFields) -> Bool {
  next = tokens.get(at + 1) else return false
  next.is_number()
    or next.is_among(["n"])
    or earlier.name_at(tokens, at + 1) is not none
    or (tokens.get(at - 1) is some(previous) and previous.is_among(["n"]))
}

// The phrases that mean the same whatever the earlier fields are called.
fn set_phrase(tokens: [Token]) -> (Part, Int)? {
  if width_at(tokens) is some((_, size)) {
    is_unit = tokens.get(size) is some(next) and is_word_unit(next)
    return if is_unit { (:unit, size + 1) } else { (:width, size) }
  }

  [first, second, ..] = tokens else return none
  if first.is_among(["units", "multiples"]) and second.is_among(["of"]) {
    (_, size) = try width_at(tokens[2..])
    return (:unit, size + 2)
  }

  if first.is_among(variable_words) {
    noun_at = if second.is_dash() or second.text == "." { 2 } else { 1 }
    if (try tokens.get(noun_at)).is_among(measures) { return (:measure, noun_at + 1) }
  }

  if first.is_among(measures) and second.is_among(["varies"]) { return (:measure, 2) }
  if first.is_among(["<", ">"]) and second.text == first.text { return (:sign, 2) }
  if first.is_among(["number"]) and second.is_among(["of"]) { return (:link, 2) }

  // "bit 7" is a position.
  if first.is_among(["bit", "byte", "octet", "word"]) and second.is_number() { return (:prose, 2) }
  none
}

fn part_of(token: Token, before: Part) -> Part {
  if token.is_number() or token.is_among(numerals) { return :number }
  if unit_bits(token) is not none or is_word_unit(token) or token.is_among(vague_units) {
    return :unit
  }

  if token.is_among(["b"]) and before is :number | :field { return :unit }
  if token.is_among(measures) or token.is_among(variable_words) { return :measure }
  if token.is_dash() or token.is_among(signs) { return :sign }
  if token.is_among(["per"]) and before is :width { return :sign }
  if token.is_among(times_words) {
    is_axis = token.is_among(["x"]) and before is not :number | :field
    return if is_axis { :prose } else { :times }
  }

  if token.is_among(["in", ":", ";", "=", ".", "…", "(", ")"]) { :link } else { :prose }
}
