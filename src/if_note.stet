// Reads a note such as `if Ver >= 2 or O and T` as a condition.
import big { Integer }
import ./arithmetic { EarlierFields }
import ./condition { Comparison, Condition, Test }
import ./tokens { Token, tokens_of }
import ./value { read_integer }

// Returns none for any other note, such as "if any" or "if K is set".
pub fn read_condition(note: Str, earlier: EarlierFields) -> Condition? {
  if not note.first_bytes(2).equals_no_case_ascii("if") { return none }
  tokens = tokens_of(note)
  if not tokens[0].is_among(["if"]) { return none }

  var alternatives: List<List<Test>> = [[]], at = 1
  loop {
    (test, end) = try test_at(tokens, at, earlier)
    alternatives[alternatives.size - 1].push(test)
    joiner = tokens.get(end) else break
    if not joiner.is_joiner() { return none }
    if joiner.is_among(["or"]) { alternatives.push([]) }
    at = end + 1
  }

  Condition { text: note[tokens[1].start..].words().list().join(" "), alternatives }
}

// Returns the test that starts at this token, and the position after it.
fn test_at(tokens: [Token], start: Size, earlier: EarlierFields) -> (Test, Size)? {
  (field, size) = try earlier.tested_name_at(tokens, start)
  if not earlier.is_fixed(field) { return none }
  is_signed = earlier.is_signed(field)
  (sign, number_at) = run_at(tokens, start + size, token => token.is_among(sign_marks))
  if sign.is_empty() {
    return (Test { field, is_signed, comparison: :unequal, number: Integer.from_int(0) }, number_at)
  }

  // "0x7f" is two tokens, and any dash may stand for a `-`.
  (written, end) = run_at(tokens, number_at, _ => true)
  first = try tokens.get(number_at)
  digits = if first.is_dash() { "-{written[first.text.size..]}" } else { written }
  test = Test {
    field,
    is_signed,
    comparison: try comparison_of(sign),
    number: try read_integer(digits, is_signed: true),
    has_stray_minus: first.is_dash() and not is_signed,
  }

  (test, end)
}

pub const sign_marks: List<Str> = ["=", "!", "<", ">"]

table comparison_of(sign: Str) -> Comparison? {
  "=" or "==" => :equal
  "!="        => :unequal
  "<"         => :less
  "<="        => :at_most
  ">"         => :greater
  ">="        => :at_least
  else        => none
}

// Returns the text of the tokens from `start` on that are wanted and have no space between them,
// and the position after those.
fn run_at(tokens: [Token], start: Size, is_wanted: fn(Token) -> Bool) -> (Text, Size) {
  var text = "", end = start
  while tokens.get(end) is some(token) and is_wanted(token) {
    if end > start and tokens[end - 1].end < token.start { break }
    text.add(token.text)
    end += 1
  }

  (text, end)
}
