// Tells an ellipsis, which says that a field goes on, from the dots in a range such as "7..0".
import ./tokens { Token, tokens_of }

pub fn has_ellipsis(text: Str) -> Bool { has_dots(with_dashed_ranges(text)) }
pub fn has_range(text: Str) -> Bool { with_dashed_ranges(text) != text }

// A range is kept, as "7-0".
pub fn without_ellipses(text: Str) -> Text {
  dashed = with_dashed_ranges(text)
  if not has_dots(dashed) { return dashed }
  dashed.replace(".", " ").replace("…", " ").replace("⋯", " ").replace("⋮", " ")
}

fn has_dots(text: Str) -> Bool {
  ["..", ". .", "…", "⋯", "⋮"].any(dots => text.contains(dots))
}

fn with_dashed_ranges(text: Str) -> Text {
  tokens = tokens_of(text).filter(token => not token.is_among([".", "…"]))
  var dashed = "", copied = 0
  for at in 1..tokens.size {
    from = tokens[at - 1].end
    to = tokens[at].start
    if ends_with_number(tokens[..at]) and has_dots(text[from..to]) and tokens[at].is_number() {
      dashed.add("{text[copied..from]}-")
      copied = to
    }
  }

  dashed + text[copied..]
}

fn ends_with_number(tokens: [Token]) -> Bool {
  match tokens {
    [.., last] if last.is_number() => true
    [.., zero, digits] => zero.text == "0" and digits.text[0] is 'x' | 'X'
    else => false
  }
}
