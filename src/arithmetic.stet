// Reads a length such as `(IHL - 5) * 4`, which may name earlier fields.
import big { Integer }
import ./bits { Bits }
import ./formula { Formula }
import ./names { key_of }
import ./reckoning { Reading, Reckoning }
import ./tokens { Token, joiners }
import ./vocabulary { times_marks }

// The positions of the fields so far. If a name is repeated, it means the latest.
pub type EarlierFields {
  positions: Map<Text, Size>,
  longest_name: Size = 0,

  // No name has more tokens than this. It ends a search through `_`s, which spell nothing.
  most_tokens: Size = 0,

  with_joiner: Set<Size> = Set(),  // The fields that have `and` or `or` as a word of their names.
  varying: Set<Size> = Set(),      // The fields that have no fixed width.
  signed: Set<Size> = Set(),
}

const word_breaks = ascii_set(" _-/")

pub fn EarlierFields.new() -> EarlierFields { EarlierFields { positions: Map() } }

pub fn EarlierFields.add(
  edit self,
  name: Str,
  position: Size,
  is_fixed: Bool = true,
  is_signed: Bool = false,
) {
  key = spelling(name)
  @longest_name = max(@longest_name, key.size)
  @most_tokens = max(@most_tokens, name.size)
  @positions[key] = position
  if not is_fixed { _ = @varying.add(position) }
  if is_signed { _ = @signed.add(position) }
  if name.lower_ascii().split_in(word_breaks).any(word => joiners.has(word)) {
    _ = @with_joiner.add(position)
  }
}

pub fn EarlierFields.is_fixed(self, position: Size) -> Bool { not @varying.has(position) }
pub fn EarlierFields.is_signed(self, position: Size) -> Bool { @signed.has(position) }

// Finds the field whose name takes the most tokens from `start` on, and how many it takes. A number
// by itself is never a name.
pub fn EarlierFields.name_at(self, tokens: [Token], start: Size) -> (Size, Size)? {
  claim if result is some((_, size)) { 0 < size <= tokens.size - start }

  if @positions.is_empty() { return none }  // Spelling each word is slow.
  var name = "", found: (Size, Size)? = none
  for at in start..tokens.size {
    token = tokens[at]
    is_minus = token.text == "-" and at > 0 and tokens[at - 1].end < token.start
    is_too_long = name.size > @longest_name or at - start > @most_tokens
    if is_minus or token.is_among(["+", "*", "(", ")"]) or is_too_long { break }
    name.add(spelling(token.text))
    if at == start and token.is_number() { continue }
    if @positions.get(name) is some(field) { found = (field, at + 1 - start) }
  }

  found
}

// The same for a name in a condition. Spaces don't count in a name, so "P or T" would otherwise be
// taken for a field called Port.
pub fn EarlierFields.tested_name_at(self, tokens: [Token], start: Size) -> (Size, Size)? {
  (field, size) = try @name_at(tokens, start)
  if @with_joiner.has(field) { return (field, size) }
  joiner_at = tokens[start..start + size].find_last_where(token => token.is_joiner())
    else return (field, size)
  @tested_name_at(tokens[..start + joiner_at], start) else (field, size)
}

// Hyphens count here, or `Length-2` could mean a field called "Length 2".
fn spelling(name: Str) -> Text { name.split('-').map(part => key_of(part)).join("-") }

// The reason finishes a sentence that starts with the length.
pub data BadLength { reason: Text }

pub fn read_formula(tokens: [Token], earlier: EarlierFields) -> Formula {
  // Whatever values the fields have, the formula comes to what the written arithmetic does.
  claim if succeeds {
    every values: [Bits] {
      Reckoning { tokens, earlier, values }.sum(0)
        == Reading { value: result.value(values), end: tokens.size }
    }
  }

  var parser = Parser { tokens, earlier }
  formula = parser.sum() catch TooDeep(_) { fail BadLength { reason: "is nested too deeply" } }
  if tokens.get(parser.at) is some(extra) { fail unexpected(extra) }
  formula
}

type Parser { tokens: [Token], earlier: read EarlierFields, at: Size = 0 }
  claim @at <= @tokens.size

spec fn Parser.reckoning(self, values: [Bits]) -> Reckoning {
  Reckoning { tokens: @tokens, earlier: @earlier, values }
}

spec fn Parser.reading(self, formula: Formula, values: [Bits]) -> Reading {
  Reading { value: formula.value(values), end: @at }
}

fn Parser.sum(edit self) -> Formula {
  claim identical(@tokens, old @tokens) and identical(@earlier, old @earlier)
  claim if succeeds {
    every values: [Bits] { @reckoning(values).sum(old @at) == @reading(result, values) }
  }

  max_depth 1000  // The stack has room for this many parentheses.

  var total = @product()
  loop {
    invariant identical(@tokens, old @tokens) and identical(@earlier, old @earlier)
    invariant every values: [Bits] {
      @reckoning(values).sum(old @at) == @reckoning(values).more_terms(@reading(total, values))
    }

    if @accept(["+"]) {
      total.add(@product())
    } else if @accept(["-"]) {
      total.add(@product().times(Integer.from_int(-1)))
    } else {
      return total
    }
  }
}

fn Parser.product(edit self) -> Formula {
  claim identical(@tokens, old @tokens) and identical(@earlier, old @earlier)
  claim if succeeds {
    every values: [Bits] {
      @reckoning(values).product(old @at) == @reading(result, values)
    }
  }

  var product = @operand()
  while @accept(times_marks) {
    invariant identical(@tokens, old @tokens) and identical(@earlier, old @earlier)
    invariant every values: [Bits] {
      @reckoning(values).product(old @at)
        == @reckoning(values).more_factors(@reading(product, values))
    }

    next = @operand()
    if next.is_constant() {
      product = product.times(next.constant)
    } else if product.is_constant() {
      product = next.times(product.constant)
    } else {
      fail BadLength { reason: "multiplies one field by another" }
    }
  }

  product
}

fn Parser.operand(edit self) -> Formula {
  claim identical(@tokens, old @tokens) and identical(@earlier, old @earlier)
  claim if succeeds {
    every values: [Bits] {
      @reckoning(values).operand(old @at) == @reading(result, values)
    }
  }

  if @accept(["("]) {
    inner = @sum()
    if not @accept([")"]) { fail unexpected(@next()) }
    return inner
  }

  token = @next()
  if @earlier.name_at(@tokens, @at) is some((field, size)) {
    @at += size
    return Formula.of_field(field, @earlier.is_signed(field))
  }

  if not token.is_number() {
    fail BadLength { reason: "needs an earlier field called `{token.text}`" }
  }

  @at += 1
  Formula.of_number(token.number())
}

fn Parser.next(self) -> Token {
  @tokens.get(@at) else fail BadLength { reason: "isn't finished" }
}

fn Parser.accept(edit self, words: [Str]) -> Bool {
  is_next = @tokens.get(@at) is some(token) and token.is_among(words)
  if is_next { @at += 1 }
  is_next
}

fn unexpected(token: Token) -> BadLength {
  BadLength { reason: "has `{token.text}` where +, - or * should be" }
}
