// What a length's arithmetic comes to, worked out as a person would with the fields' values at
// hand. It's only for claims, and shares nothing with a Formula.
import ./arithmetic { EarlierFields }
import ./bits { Bits, integer }
import ./tokens { Token }

pub data Reckoning { tokens: [Token], earlier: EarlierFields, values: [Bits] }

// The value of some tokens, and the position after them.
pub spec data Reading { value: Int, end: Int }

pub spec fn Reckoning.sum(self, at: Int) -> Reading? {
  decreases (@tokens.size - at, 2)
  claim if result is some(whole) { 0 <= at < whole.end <= @tokens.size }

  if at > @tokens.size { return none }
  @more_terms(try @product(at))
}

pub spec fn Reckoning.more_terms(self, left: Reading) -> Reading? {
  decreases (@tokens.size - left.end, 0)
  claim if result is some(whole) { left.end <= whole.end <= max(left.end, @tokens.size) }

  is_plus = @has_at(left.end, ["+"])
  if not (is_plus or @has_at(left.end, ["-"])) { return left }
  right = try @product(left.end + 1)
  value = if is_plus { left.value + right.value } else { left.value - right.value }
  @more_terms(Reading { value, end: right.end })
}

pub spec fn Reckoning.product(self, at: Int) -> Reading? {
  decreases (@tokens.size - at, 1)
  claim if result is some(whole) { 0 <= at < whole.end <= @tokens.size }

  if at > @tokens.size { return none }
  @more_factors(try @operand(at))
}

pub spec fn Reckoning.more_factors(self, left: Reading) -> Reading? {
  decreases (@tokens.size - left.end, 0)
  claim if result is some(whole) { left.end <= whole.end <= max(left.end, @tokens.size) }

  if not @has_at(left.end, ["*", "x", "×"]) { return left }
  right = try @operand(left.end + 1)
  @more_factors(Reading { value: left.value * right.value, end: right.end })
}

pub spec fn Reckoning.operand(self, at: Int) -> Reading? {
  decreases (@tokens.size - at, 0)
  claim if result is some(whole) { 0 <= at < whole.end <= @tokens.size }

  token = try @tokens.get(at)
  if @has_at(at, ["("]) {
    inner = try @sum(at + 1)
    return if @has_at(inner.end, [")"]) { Reading { ..inner, end: inner.end + 1 } } else { none }
  }

  if @earlier.name_at(@tokens, at) is some((field, size)) {
    value = integer(@values.get(field) else [], @earlier.is_signed(field))
    return Reading { value, end: at + size }
  }

  if token.text.get(0) is not some('0'..='9') { return none }
  Reading { value: value_of_digits(token.text, 10), end: at + 1 }
}

spec fn Reckoning.has_at(self, at: Int, words: [Str]) -> Bool {
  @tokens.get(at) is some(token) and words.any(word => token.text.equals_no_case_ascii(word))
}
