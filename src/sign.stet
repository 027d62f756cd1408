// The words that say whether a field is signed.
import ./tokens { Token }

pub fn is_signed_alone(note: Str) -> Bool { note.trim().equals_no_case_ascii("signed") }

const denials: List<Str> = ["not", "non", "un"]

// Whether it says "unsigned", "not signed" or "non-signed".
pub fn denies_sign(remark: [Token]) -> Bool {
  words = remark.filter(token => not token.is_dash())
  for at, word in words {
    if word.is_among(["unsigned", "nonsigned"]) { return true }
    if word.is_among(["signed"]) and at > 0 and words[at - 1].is_among(denials) { return true }
  }

  false
}
