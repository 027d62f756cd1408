// Splits a label into numbers, words and single symbols.
import big { Integer, Nat }
import system
import unicode

// A token takes the bytes `start..end` of its label.
pub data Token { text: Text, start: Size, end: Size } where text.size > 0

const digits = ascii_set("0123456789")

// A hyphen, a hyphen that doesn't break, either dash and a minus may all stand for `-`.
const dashes: List<Str> = ["-", "\u{2010}", "\u{2011}", "\u{2013}", "\u{2014}", "\u{2212}"]
const symbols: List<Str> = dashes + ["×", "…"]

// The words between a condition's tests.
pub const joiners: List<Str> = ["and", "or"]

const symbol_starts: List<u8> = symbols.map(symbol => symbol[0])

// It's asked at every byte of a label, and few of them start a symbol.
fn symbol_size(text: [u8]) -> Size? {
  if not symbol_starts.has(text[0]) { return none }
  symbols.first_where(symbol => text.starts_with(symbol)).map(symbol => symbol.size)
}

// Any other byte that isn't ASCII counts as a letter, so a character is never split.
fn is_word_byte(byte: u8) -> Bool {
  byte.is_letter() or byte.is_digit() or byte == '_' or byte >= 128
}

pub fn has_letter_or_digit(text: Str) -> Bool {
  text.char_list().any(char => unicode.is_letter(char) or char.is_digit())
}

pub fn tokens_of(text: Str) -> List<Token> {
  var tokens = List<Token>(), start = 0
  while start < text.size {
    var end = start + 1
    if text[start].is_digit() {
      end = text.bytes.skip(start, digits)
    } else if symbol_size(text[start..]) is some(size) {
      end = start + size
    } else if is_word_byte(text[start]) {
      while end < text.size and is_word_byte(text[end]) and symbol_size(text.bytes[end..]) is none {
        end += 1
      }
    }

    if text[start] != ' ' { tokens.push(Token { text: text[start..end], start, end }) }
    start = end
  }

  tokens
}

pub fn Token.is_number(self) -> Bool { @text[0].is_digit() }
pub fn Token.is_dash(self) -> Bool { @is_among(dashes) }
pub fn Token.is_joiner(self) -> Bool { @is_among(joiners) }

pub fn Token.number(self) -> Integer {
  require @is_number()
  claim result.value() == value_of_digits(@text, 10)

  number = Nat.parse_decimal(@text, system.no_limit) else panic("a number token is all digits")
  number.to_integer()
}

// Whether it's one of these words, in any case.
pub fn Token.is_among(self, words: [Str]) -> Bool {
  words.any(word => @text.equals_no_case_ascii(word))
}

expect tokens_of("IPv4 größe(16bits)").map(token => token.text)
  == ["IPv4", "größe", "(", "16", "bits", ")"]
