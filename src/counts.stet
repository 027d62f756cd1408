// What may count something in a label, such as "4", "two", "n" or an earlier field's name.
import ./arithmetic { EarlierFields }
import ./tokens { Token }

pub const numerals: List<Str> = [
  "one", "two", "three", "four", "five", "six", "seven", "eight", "nine", "ten", "eleven",
  "twelve", "thirteen", "fourteen", "fifteen", "sixteen", "twenty", "thirty", "forty", "sixty",
]

// If a number or an earlier field's name starts at this token, returns how many tokens it takes.
pub fn count_at(tokens: [Token], at: Size, earlier: EarlierFields) -> Size? {
  if earlier.name_at(tokens, at) is some((_, size)) { return size }
  token = try tokens.get(at)
  if token.is_number() or token.is_among(numerals) or token.is_among(["n"]) { 1 } else { none }
}

pub fn may_be_plural(word: Token) -> Bool {
  text = word.text.lower_ascii()
  not text.is_ascii()
    or (text.ends_with("s") and not text.ends_with("ss") and not text.ends_with("us"))
}
