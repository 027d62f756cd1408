// Reads a note such as `if Ver >= 2 or O and T` as a condition.
import big { Integer }
import ./arithmetic { EarlierFields }
import ./condition { Comparison, Condition, Test }
import ./tokens { Token, tokens_of }
import ./value { read_integer }

// A condition as it's written, before its numbers have been held to their fields.
pub data IfNote {
  condition: Condition,

  // The positions, among the condition's tests, of those that give an unsigned field a number with
  // a `-`. The number itself doesn't show that if it's `-0`.
  stray_minuses: List<Size>,
}

// Whether they have the same tests in the same order, however those are spelled.
pub fn IfNote.says_same_as(self, other: IfNote) -> Bool {
  @condition.alternatives == other.condition.alternatives and @stray_minuses == other.stray_minuses
}

// Returns none for any other note, such as "if any" or "if K is set".
pub fn read_condition(note: Str, earlier: EarlierFields) -> IfNote? {
  if not note.first_bytes(2).equals_no_case_ascii("if") { return none }
  tokens = tokens_of(note)
  if not tokens[0].is_among(["if"]) { return none }

  var alternatives: List<List<Test>> = [[]], at = 1
  var stray_minuses = List<Size>(), count: Size = 0
  loop {
    (test, has_minus, end) = try test_at(tokens, at, earlier)
    if has_minus and not test.is_signed { stray_minuses.push(count) }
    count += 1
    alternatives[alternatives.size - 1].push(test)
    joiner = tokens.get(end) else break
    if not joiner.is_joiner() { return none }
    if joiner.is_among(["or"]) { alternatives.push([]) }
    at = end + 1
  }

  text = note[tokens[1].start..].words().list().join(" ")
  IfNote { condition: Condition { text, alternatives }, stray_minuses }
}

// Returns the test that starts at this token, whether its number has a `-`, and the position after
// it.
fn test_at(tokens: [Token], start: Size, earlier: EarlierFields) -> (Test, Bool, Size)? {
  (field, size) = try earlier.tested_name_at(tokens, start)
  if not earlier.is_fixed(field) { return none }
  is_signed = earlier.is_signed(field)
  (sign, number_at) = run_at(tokens, start + size, token => token.is_among(sign_marks))
  if sign.is_empty() {
    is_set = Test { field, is_signed, comparison: :unequal, number: Integer.from_int(0) }
    return (is_set, false, number_at)
  }

  // "0x7f" is two tokens, and any dash may stand for a `-`.
  (written, end) = run_at(tokens, number_at, _ => true)
  first = try tokens.get(number_at)
  digits = if first.is_dash() { "-{written[first.text.size..]}" } else { written }
  test = Test {
    field,
    is_signed,
    comparison: try comparison_of(sign),
    number: try read_integer(digits, is_signed: true),
  }

  (test, first.is_dash(), end)
}

pub const sign_marks: List<Str> = ["=", "!", "<", ">"]

table comparison_of(sign: Str) -> Comparison? {
  "=" or "==" => :equal
  "!="        => :unequal
  "<"         => :less
  "<="        => :at_most
  ">"         => :greater
  ">="        => :at_least
  else        => none
}

// Returns the text of the tokens from `start` on that are wanted and have no space between them,
// and the position after those.
fn run_at(tokens: [Token], start: Size, is_wanted: fn(Token) -> Bool) -> (Text, Size) {
  var text = "", end = start
  while tokens.get(end) is some(token) and is_wanted(token) {
    if end > start and tokens[end - 1].end < token.start { break }
    text.add(token.text)
    end += 1
  }

  (text, end)
}
