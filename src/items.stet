// Tells a count of typed items, such as "Count u16 entries", from a type that's its field's width.
import ./arithmetic { EarlierFields }
import ./counts { count_at, may_be_plural }
import ./tokens { Token }
import ./units { qualifiers, time_units, type_bits, width_at }

// A number or a name that follows one of these doesn't belong to what comes before it.
const lead_ins: List<Str> = [",", ":", ";", "of", "to", "or", "least", "most", "exactly"]

const adjectives: List<Str> = qualifiers + ["big", "little", "endian", "packed"]

// There's room for "signed big-endian" between a count and its type.
const most_adjectives = 4

// Whether it has a type with a count, such as "u8[4]".
pub fn is_array(tokens: [Token]) -> Bool {
  tokens.find_where(token => type_bits(token) is not none) is some(at)
    and tokens[at..].any(token => token.text == "[")
}

pub fn counts_items(tokens: [Token], earlier: EarlierFields) -> Bool {
  if not tokens.any(token => type_bits(token) is not none) { return false }
  for at, token in tokens {
    if token.is_among(["1", "one"]) or width_at(tokens[at..]) is not none { continue }
    size = count_at(tokens, at, earlier) else continue
    before = tokens[..at]
    var after = tokens[at + size..]
    if after is [sign, number, ..] and (sign.is_dash() or sign.text == "+") and number.is_number() {
      after = after[2..]  // As in "Count - 1 u16".
    }

    if follows_type(before, after) or leads_to_type(before, token, after) { return true }
  }

  false
}

// Whether a count between these is such as the one in "u16; 4", "u16; 4 entries" or "u16 per
// Count".
fn follows_type(before: [Token], after: [Token]) -> Bool {
  [.., item, mark] = before else return false
  type_bits(item) is not none
    and mark.is_among([";", "per"])
    and (after.is_empty() or starts_with_plural(after))
}

// A count either stands apart from what's before it, as in "array of 4 u16", or has a plural, as in
// "holds 4 u16 values". "version 2 u16" has neither.
fn leads_to_type(before: [Token], count: Token, after: [Token]) -> Bool {
  at = after.first_items(most_adjectives + 1).find_where(token => type_bits(token) is not none)
    else return false
  is_apart = before.last().map(last => last.is_among(lead_ins)) else true
  is_plural = starts_with_plural(after[at + 1..])
  if not after[..at].all(word => word.is_among(adjectives)) {
    return is_apart and is_plural and after[..at].all(word => is_plain_word(word))
  }

  if is_plural {
    is_apart or not ends_in_code(before)
  } else {
    is_apart and not count.is_among(adjectives)
  }
}

fn starts_with_plural(tokens: [Token]) -> Bool {
  tokens is [noun, ..] and is_plain_word(noun) and may_be_plural(noun)
}

fn is_plain_word(token: Token) -> Bool {
  token.text[0].is_letter() and not token.is_among(time_units)
}

// Whether a number after these is the end of something such as "IEEE 754", "IEEE-754" or "Q8.8".
fn ends_in_code(tokens: [Token]) -> Bool {
  match tokens {
    [.., whole, point] if point.text == "." => whole.text != "."
    [.., word, dash] if dash.is_dash() => not word.is_number()
    [.., word] => word.text.bytes.all(byte => byte is 'A'..='Z')
    else => false
  }
}
