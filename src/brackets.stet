// Cuts a label's notes, which are in brackets, out of the text around them.
import ./arithmetic { EarlierFields }
import ./aside { aside_of }
import ./if_note { read_condition }
import ./length { check_has_no_length }
import ./refusal { BadLabel }
import ./remark { hints_at_size }
import ./sign { is_signed_alone }
import ./tokens { Token, tokens_of }
import ./units { unit_bits }
import ./widths { starts_with_width }

// What's in a pair of brackets, and the text between them and the pair before.
pub data Bracket { before: Text, inside: Text, is_note: Bool }

// Separates what's in parentheses from the rest. Square brackets are the same if they end with a
// unit, may give a size, or have a part that's a width or a condition. Otherwise they're part of
// the name, as in "Source [1]".
pub fn split_notes(text: Str, earlier: EarlierFields) -> (Text, List<Bracket>) {
  var outside = "", brackets = List<Bracket>(), at = 0
  while text.bytes[at..].find_where(byte => byte is '(' | '[') is some(distance) {
    open = at + distance
    close = closing_bracket(text, open)
    inside = text[open + 1..close]
    is_note = text[open] == '('
      or is_about_size(tokens_of(inside), earlier)
      or inside.split_in(clause_ends).any(part => starts_with_width(tokens_of(part)))
      or has_condition(inside, earlier)
    brackets.push(Bracket { before: text[at..open], inside, is_note })
    if is_note {
      // "[signed]" is never a mark. It's only a note after a field called Signed, as "[Length]" is.
      if text[open] == '[' and is_signed_alone(inside) {
        check_has_no_length(inside.trim(), tokens_of(inside), earlier)
      }

      outside.add("{text[at..open]} ")
    } else {
      outside.add(text[at..close + 1])
    }

    at = close + 1
  }

  (outside + text[at..], brackets)
}

fn is_about_size(tokens: [Token], earlier: EarlierFields) -> Bool {
  (tokens.last() is some(last) and unit_bits(last) is not none)
    or hints_at_size(tokens, earlier)
    or aside_of(tokens) is some(:condition | :variable)
}

const clause_ends = ascii_set(",;")

fn has_condition(note: Str, earlier: EarlierFields) -> Bool {
  note.split(',').any(clause => read_condition(clause.trim(), earlier) is not none)
}

fn closing_bracket(text: Str, open: Size) -> Size {
  var depth = 0
  for at in open..text.size {
    if text[at] is '(' | '[' { depth += 1 }
    if text[at] is ')' | ']' { depth -= 1 }
    if depth == 0 { return at }
  }

  fail BadLabel { message: "the label `{text}` has a bracket that isn't closed" }
}

// How many brackets are open after this text, if `depth` were before it.
pub fn depth_after(text: Str, depth: Int) -> Int {
  var open = depth
  for byte in text.bytes {
    if byte is '(' | '[' { open += 1 }
    if byte is ')' | ']' and open > 0 { open -= 1 }
  }

  open
}
