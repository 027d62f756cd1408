// Marks such as "(cont.)", which say that a box is more of the field before it.
import ./names { key_of }
import ./tokens { Token, tokens_of }

// Outside brackets, only these are marks, so that "Is Continued" can be a field's name.
const sure_words: List<Str> = ["cont'd", "cont’d", "con't", "con’t", "continued", "contd", "cont"]

// Each comes before any that it starts with.
const words: List<Str> = ["continuation", "ctd"] + sure_words

pub fn is_continued(text: Str) -> Bool { without_continued(text) is not none }

// Removes a mark such as "(cont.)" or ", continued", if there is one.
pub fn without_continued(text: Str) -> Text? {
  if text == "cont" { return none }  // By itself, that's likelier to be a flag.
  for token in tokens_of(text) {
    word = word_at(text, token) else continue
    before = text[..token.start].trim_end()
    rest = text[token.start + word.size..].trim_prefix(".").trim_start()
    if before.ends_with("[") and rest.starts_with("]") {
      return before.trim_suffix("[") + rest.trim_prefix("]")
    }

    is_last = rest.is_empty() or rest[0] is '(' | ')' | ',' | ';'
    is_mark = if before.ends_with("(") {
      is_last or rest[0].is_digit() or rest.starts_with("from ")
    } else {
      (is_last and sure_words.has(word)) or (before.ends_with(",") and rest.starts_with(")"))
    }

    if is_mark { return before + rest }
  }

  none
}

// Whether a note is such as "continues" or "cont. below", which doesn't say which boxes to join.
pub fn is_unclear_mark(note: [Token]) -> Bool {
  note is [word, ..]
    and word.is_among(["cont", "contd", "contin", "continued", "continues", "continuing"])
}

// Whether a name is just the one before it and a word such as "Continued".
pub fn may_continue(name: Str, previous: Str) -> Bool {
  text = name.trim_suffix(".")
  tokens_of(text).any(token => {
    word_at(text, token) == text[token.start..]
      and key_of(text[..token.start].trim_end().trim_suffix(",")) == key_of(previous)
  })
}

// Returns the mark's word that starts at this token, as it's written.
fn word_at(text: Str, token: Token) -> Text? {
  rest = text[token.start..]
  word = try words.first_where(word => {
    word.size >= token.text.size and rest.first_bytes(word.size).equals_no_case_ascii(word)
  })

  "{rest[..word.size]}"
}
