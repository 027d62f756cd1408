// Reads a length, which is an amount and a unit, from a note. arithmetic.stet works out the amount.
import big { Integer }
import ./arithmetic { EarlierFields, read_formula }
import ./aside { aside_of }
import ./bits { Bits }
import ./label { Label }
import ./reckoning { Reckoning }
import ./refusal { BadLabel }
import ./tokens { Token }
import ./units { is_word_unit, qualifiers, unit_bits, width_at }
import ./vocabulary { times_marks }

// A note such as "IHL - 5 32-bit words long", split around its unit.
pub data Length { amount: [Token], unit_bits: Integer, is_in_words: Bool = false, after: [Token] }

pub fn length_in(tokens: [Token], earlier: EarlierFields) -> Length? {
  length = try split_at_unit(tokens)
  if is_arithmetic(length, earlier) { return length }
  if is_remark(length) or aside_of(tokens) is some(:condition | :meaning) { none } else { length }
}

fn split_at_unit(tokens: [Token]) -> Length? {
  at = try tokens.find_last_where(token => unit_bits(token) is not none)
  var length = Length {
    amount: tokens[..at],
    unit_bits: Integer.from_int(try unit_bits(tokens[at])),
    after: tokens[at + 1..],
  }

  if tokens.get(at + 1) is some(next) and is_word_unit(next) {
    start = try tokens[..at].find_last_where(token => not token.is_dash())
    if width_at(tokens[start..]) is some((bits, _)) {
      length = Length {
        amount: tokens[..start],
        unit_bits: bits,
        is_in_words: true,
        after: tokens[at + 2..],
      }
    }
  }

  length
}

// A field's name may have words that a remark has too, as in "(Last - First bytes)". One such word
// alone isn't enough to tell, since "(last bytes)" is plain English.
fn is_arithmetic(length: Length, earlier: EarlierFields) -> Bool {
  is_amount(length.amount, earlier) and (length.amount.size > 1 or length.is_in_words)
}

// Notes such as "(in bytes)", "(16-bit unsigned)" and "(high 32 bits)" have a unit, but nothing to
// work out. A width in one is found as it would be in a name.
fn is_remark(length: Length) -> Bool {
  words = length.amount.filter(token => not token.is_among(qualifiers))
  for at, token in length.after {
    ends_range = at > 0 and length.after[at - 1].is_among([".", "…"])
    if (token.text == "+" and not ends_range) or token.is_among(times_marks) { return false }
  }

  match words {
    [] => true
    [only] if only.is_number() => not length.is_in_words
    else => words[words.size - 1].is_among(["in", "of"])
  }
}

// Whether its latest width or its latest formula comes to this many bits.
spec fn gives(label: Label, bits: Int, values: [Bits]) -> Bool {
  (label.widths.last() is some(width) and width.value() == bits)
    or (label.formulas.last() is some(formula) and formula.value(values) == bits)
}

pub fn read_length(edit label: Label, note: Str, length: Length, earlier: EarlierFields) {
  // What's recorded is the written amount times the size of its unit.
  claim if succeeds {
    every values: [Bits] {
      Reckoning { tokens: length.amount, earlier, values }.sum(0) is some(amount)
        and amount.end == length.amount.size
        and gives(label, amount.value * length.unit_bits.value(), values)
    }
  }

  if not length.after.all(token => token.is_among(["long", "wide"])) {
    fail label.fault("has the length `{note}`, which has to end with its unit")
  }

  amount = read_formula(length.amount, earlier) catch e {
    fail label.fault("has the length `{note}`, which {e.reason}")
  }

  bits = amount.times(length.unit_bits)
  if bits.is_constant() { label.widths.push(bits.constant) } else { label.formulas.push(bits) }
}

// "(Length)" or "(Length words)" is surely a length, but its unit would be a guess.
pub fn check_has_no_length(note: Str, tokens: [Token], earlier: EarlierFields) {
  if is_amount(tokens.filter(token => not is_word_unit(token)), earlier) {
    fail BadLabel { message: "the length `{note}` has to say whether it's in bits or bytes" }
  }
}

// Whether it's an earlier field's name, a number, or arithmetic on those.
pub fn is_amount(tokens: [Token], earlier: EarlierFields) -> Bool {
  _ = read_formula(tokens, earlier) catch _ { return false }
  true
}
