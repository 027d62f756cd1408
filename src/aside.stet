// Notes that say when a field is there, that its length varies, or what its value means.
import ./caveat { may_be_left_out }
import ./tokens { Token }
import ./vocabulary { condition_openers, measures, variations }

pub type Aside = condition | variable | meaning

pub fn aside_of(tokens: [Token]) -> Aside? {
  if may_be_left_out(tokens) { return :condition }
  match tokens {
    [word, ..] if word.is_among(condition_openers) or word.text == "opt" => :condition
    [word, ..] if word.is_among(variations) => :variable
    [noun, .., word] if noun.is_among(measures) and word.is_among(variations) => :variable
    [word, noun, ..] if word.is_among(["in"]) and noun.is_among(["units", "multiples"]) => :meaning
    [word, noun] if not word.is_number() and noun.is_among(["bit"]) => :meaning  // "marker bit"
    else => none
  }
}
