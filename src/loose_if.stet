// Words that say that a field is only in some messages, but that aren't a condition as it has to be
// written. Passing over them would leave the field in every message.
import ./arithmetic { EarlierFields }
import ./if_note { sign_marks }
import ./tokens { Token }
import ./units { type_bits, width_at }
import ./vocabulary { if_words, optional_words }

// In "absent if K" the test is of whether the field is there, and in "zero if K" it isn't.
const presence_words: List<Str> = ["present", "absent", "omitted", "included", "sent", "exists"]

// Such as "iff K", "16 bits; if any" or "u16 if K".
pub fn remark_has_if(remark: [Token], earlier: EarlierFields) -> Bool {
  is_optional(remark) or has_if(remark, earlier, (before, _) => {
    before.is_empty()
      or before[before.size - 1].is_among(presence_words)
      or type_bits(before[before.size - 1]) is not none
      or [2, 3].any(size => width_at(before.last_items(size)) is some((_, taken)) and taken == size)
  })
}

// Such as "Key, if any" or "Key if K". "IF Index" and "if index" are names.
pub fn name_has_if(name: [Token], earlier: EarlierFields) -> Bool {
  (name is [.., comma, _] and comma.is_among([",", ";"]) and is_optional(name.last_items(1)))
    or has_if(name, earlier, (before, tests_field) => tests_field and not before.is_empty())
}

fn is_optional(tokens: [Token]) -> Bool { tokens is [word] and optional_words.has(word.text) }

// Whether a word such as `if` starts a clause. It does after punctuation, and in lower case it also
// does wherever `starts_clause` says, given what's before it and whether a field comes next.
fn has_if(
  tokens: [Token],
  earlier: EarlierFields,
  starts_clause: fn([Token], Bool) -> Bool,
) -> Bool {
  for at, word in tokens {
    if not word.is_among(if_words) or at == tokens.size - 1 { continue }
    has_only = at > 0 and tokens[at - 1].is_among(["only"])
    before = tokens[..if has_only { at - 1 } else { at }]

    // It's the end of a word in "what-if".
    if before.last() is some(dash) and dash.is_dash() and dash.end == word.start { continue }
    field_end = end_of_field(tokens, at + 1, earlier)
    follows_comma = before.last() is some(mark) and mark.is_among([",", ";", "["])
    is_clause = if word.text == word.text.lower_ascii() {
      follows_comma
        or (before.last() is some(mark) and (mark.is_dash() or mark.is_among([":", "("])))
        or starts_clause(before, field_end is not none)
    } else {
      is_iff = word.is_among(["iff"]) and starts_clause(before, true)
      field_end is some(end) and (follows_comma or is_iff or is_compared(tokens[end..]))
    }

    if is_clause { return true }
  }

  false
}

// Such as "S = 1", "not S" or "or S". Beside a condition, it would be more of that.
pub fn is_loose_test(remark: [Token], earlier: EarlierFields) -> Bool {
  first = remark.first() else return false
  start = if first.is_joiner() or first.is_among(["but"]) { 1 } else { 0 }
  end = end_of_field(remark, start, earlier) else return false
  rest = remark[end..]
  if rest.is_empty() {
    earlier.name_at(remark, 0) is none
  } else {
    is_compared(rest) or rest[0].is_joiner()
  }
}

// If an earlier field's name starts here, perhaps after `not`, returns the position after it.
fn end_of_field(tokens: [Token], start: Size, earlier: EarlierFields) -> Size? {
  at = if (try tokens.get(start)).is_among(["not", "!"]) { start + 1 } else { start }
  (_, size) = try earlier.tested_name_at(tokens, at)
  at + size
}

// Whether these follow a name as "= 1" or "is set" does.
fn is_compared(rest: [Token]) -> Bool {
  next = rest.get(if rest.first()?.text == "is" { 1 } else { 0 }) else return false
  next.is_among(sign_marks) or next.is_among(["set", "clear"])
}
