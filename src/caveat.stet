// Remarks that give no size themselves, but cast doubt on the one that's drawn or written.
import ./tokens { Token }
import ./vocabulary { plain_ifs }

const open_ends: List<Str> = [
  "variable", "varlen", "varying", "arbitrary length", "arbitrary size", "any length", "any size",
  "rest of", "terminated", "be empty",
]

const repeats: List<Str> = ["repeated", "repeats", "repeating", "or more"]

// The words for a bound. Which of them count depends on where they stand.
const limits: List<Str> = ["min", "minimum", "max", "maximum"]
const limit_phrases: List<Str> = ["at least", "at most"]

// As a whole remark, as in "(8 bits, max)". With more words, as in "(8 bits, max 200)", the bound
// is on the value, so phrases that need a number after them aren't here.
const bounds_alone: List<Str> = limits + limit_phrases + ["or less"]

// On either side of a width, as in "up to 8 bits". Each is two tokens.
const bounds_beside: List<Str> = limit_phrases + ["up to", "< =", "> ="]

// Right before a width. The limits aren't here, since "Max 8 bits" is a field called Max.
const hedges_before: List<Str> = ["<", ">", "≤", "≥", "~", "^", "than"]

// Right after a width, as in "8 bits or more" and "8 bits/entry". With no comma between them, the
// word is surely about the width, so it counts whatever follows.
const hedges_after: List<Str> = limits + plain_ifs + ["optional", "or", "each", "per", "/"]

const adjustments: List<Str> = [
  "padded", "aligned", "rounded", "including", "incl", "excluding", "excl", "multiplied", "divided",
]

// Whether the field may not have the size that's drawn, as with "null-terminated".
pub fn is_open_ended(remark: [Token]) -> Bool {
  mentions(remark, open_ends) or mentions(remark, repeats)
}

// Whether a remark says that a size beside it is only a bound, or is for each of several items.
pub fn hedges_size(remark: [Token]) -> Bool {
  [first, ..] = remark else return false
  is_citation = remark.any(token => token.text.bytes.any(byte => byte.is_digit()))  // "per RFC 791"
  bounds_alone.has(words_of(remark))
    or first.is_among(["each"])
    or (first.is_among(["per"]) and not is_citation)
    or mentions(remark, repeats)
}

// Whether the words around the width in the tokens `start..end` say the same, or say that it's only
// for some messages.
pub fn hedges_width(tokens: [Token], start: Int, end: Int) -> Bool {
  // In "16-bit Max Size", what follows is the name.
  is_adjective = tokens[start + 1].is_dash() or tokens[start + 1].is_among(["bit"])
  is_bracketed = tokens.get(end) is some(next) and next.text == ">"
  (ends_with_hedge(tokens[..start]) and not is_bracketed)
    or (starts_with_hedge(tokens[end..]) and not is_adjective)
}

fn ends_with_hedge(tokens: [Token]) -> Bool {
  [.., last] = tokens else return false
  last.is_among(hedges_before) or is_bound(tokens.last_items(2))
}

fn starts_with_hedge(tokens: [Token]) -> Bool {
  [first, ..] = tokens else return false
  first.is_among(hedges_after) or is_bound(tokens.first_items(2))
}

fn is_bound(pair: [Token]) -> Bool {
  words = pair.map(token => token.text.lower_ascii()).join(" ")
  bounds_beside.has(words)
}

// Whether a length beside it isn't all that the field takes, as with "padded to 4" or "minus 2".
pub fn adjusts_length(remark: [Token]) -> Bool {
  match remark {
    [sign, number, ..] if sign.is_dash() and number.is_number() => true
    [sign, _, ..] if sign.is_among(["+", "plus", "minus", "less"]) => true
    else => mentions(remark, adjustments)
  }
}

pub fn may_be_left_out(remark: [Token]) -> Bool { mentions(remark, ["be absent", "be omitted"]) }

fn mentions(remark: [Token], phrases: [Str]) -> Bool {
  padded = " {words_of(remark)} "
  phrases.any(phrase => padded.contains(" {phrase} "))
}

fn words_of(remark: [Token]) -> Text {
  remark
    .filter(token => token.text is not "," | ".")
    .map(token => token.text.lower_ascii())
    .join(" ")
}
