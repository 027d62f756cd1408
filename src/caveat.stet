// Remarks that give no size themselves, but cast doubt on the one that's drawn or written.
import ./tokens { Token }

const open_ends: List<Str> = [
  "variable", "varlen", "varying", "arbitrary length", "arbitrary size", "any length", "any size",
  "rest of", "terminated", "be empty",
]

const repeats: List<Str> = ["repeated", "repeats", "repeating", "or more"]
const bounds: List<Str> = ["min", "minimum", "max", "maximum", "at least", "at most", "or less"]

const adjustments: List<Str> = [
  "padded", "aligned", "rounded", "including", "incl", "excluding", "excl", "multiplied", "divided",
]

// Whether the field may not have the size that's drawn, as with "null-terminated".
pub fn is_open_ended(remark: [Token]) -> Bool {
  mentions(remark, open_ends) or mentions(remark, repeats)
}

// Whether a size beside it is only a bound, or is for each of several items. In "max 200", the
// bound is on the value.
pub fn hedges_size(remark: [Token]) -> Bool {
  [first, ..] = remark else return false
  is_citation = remark.any(token => token.text.bytes.any(byte => byte.is_digit()))  // "per RFC 791"
  bounds.has(words_of(remark))
    or first.is_among(["each"])
    or (first.is_among(["per"]) and not is_citation)
    or mentions(remark, repeats)
}

// Whether a length beside it isn't all that the field takes, as with "padded to 4" or "minus 2".
pub fn adjusts_length(remark: [Token]) -> Bool {
  match remark {
    [sign, number, ..] if sign.is_dash() and number.is_number() => true
    [sign, _, ..] if sign.is_among(["+", "plus", "minus", "less"]) => true
    else => mentions(remark, adjustments)
  }
}

pub fn may_be_left_out(remark: [Token]) -> Bool { mentions(remark, ["be absent", "be omitted"]) }

const denials: List<Str> = ["not", "non", "un"]

// Whether it says "unsigned", "not signed" or "non-signed".
pub fn denies_sign(remark: [Token]) -> Bool {
  words = remark.filter(token => not token.is_dash())
  for at, word in words {
    if word.is_among(["unsigned", "nonsigned"]) { return true }
    if word.is_among(["signed"]) and at > 0 and words[at - 1].is_among(denials) { return true }
  }

  false
}

fn mentions(remark: [Token], phrases: [Str]) -> Bool {
  padded = " {words_of(remark)} "
  phrases.any(phrase => padded.contains(" {phrase} "))
}

fn words_of(remark: [Token]) -> Text {
  remark
    .filter(token => token.text is not "," | ".")
    .map(token => token.text.lower_ascii())
    .join(" ")
}
