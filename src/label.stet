// What the text in a box says: the field's name, and anything about its width.
import big { Integer }
import ./names { key_of }
import ./tokens { Token, tokens_of }

pub data Label {
  name: Text = "",
  widths: List<Integer> = [],  // Every width that's written, in bits.
}

pub data BadLabel { message: Text }

// Punctuation that only separates a name from its width, as in "Length: 8 bits".
const separators = ascii_set(" ,:;=-")

// Reads the labels of one field. Those on its later rows may repeat its name, or leave it out.
pub fn Label.read_all(texts: [Text]) -> Label {
  var whole = Label {}
  for text in texts {
    part = Label.read(text)
    if whole.name.is_empty() { whole.name = part.name }
    if not part.name.is_empty() and key_of(part.name) != key_of(whole.name) {
      fail BadLabel { message: "`{whole.name}` is continued under another name, `{part.name}`" }
    }

    whole.widths.extend(part.widths)
  }

  whole
}

// Whether a box's text says that it's more of the field before it.
pub fn is_continued(text: Str) -> Bool { without_continued(text) is not none }

// Removes a mark such as "(cont.)" or ", continued", if there is one. Outside parentheses it has to
// be in lower case, so that "Is Continued" can be a field's name.
fn without_continued(text: Str) -> Text? {
  tokens = tokens_of(text)
  for at, token in tokens {
    if not token.is_among(["cont", "contd", "continued"]) { continue }
    rest = text[token.end..].trim_prefix("'d").trim_prefix(".").trim_start()
    is_last = rest.is_empty() or rest[0] is '(' | ')' | ','
    if is_last and (token.text[0] == 'c' or (at > 0 and tokens[at - 1].text == "(")) {
      return text[..token.start] + rest
    }
  }

  none
}

fn Label.read(text: Str) -> Label {
  (outside, notes) = split_notes(without_continued(text) else text)
  var label = Label {}
  name = label.take_widths(outside)
  label.name = tidy(name)
  for note in notes {
    for clause in note.split(',') { label.read_note(clause.trim()) }
  }

  label
}

fn tidy(name: Str) -> Text { name.trim_chars(separators).words().list().join(" ") }

// Separates what's in parentheses from the rest. Square brackets are the same if they end with a
// unit, and otherwise they're part of the name, as in "Source [1]".
fn split_notes(text: Str) -> (Text, List<Text>) {
  var outside = "", notes = List<Text>(), at = 0
  while text.bytes[at..].find_where(byte => byte is '(' | '[') is some(distance) {
    open = at + distance
    close = closing_bracket(text, open)
    inside = text[open + 1..close]
    if text[open] == '('
        or (tokens_of(inside).last() is some(last) and unit_bits(last) is not none) {
      outside.add("{text[at..open]} ")
      notes.push(inside)
    } else {
      outside.add(text[at..close + 1])
    }

    at = close + 1
  }

  (outside + text[at..], notes)
}

fn closing_bracket(text: Str, open: Size) -> Size {
  var depth = 0
  for at in open..text.size {
    if text[at] is '(' | '[' { depth += 1 }
    if text[at] is ')' | ']' { depth -= 1 }
    if depth == 0 { return at }
  }

  fail BadLabel { message: "the label `{text}` has a bracket that isn't closed" }
}

fn Label.read_note(edit self, note: Str) {
  tokens = tokens_of(note)
  match tokens {
    [count] if count.is_number() => @widths.push(count.number())
    [count, unit] if count.is_number() and unit.text == "b" => @widths.push(count.number())
    [count, unit] if count.is_number() and unit.text == "B" =>
      @widths.push(count.number().mul_int(8))
    [count, ..] if count.is_number() and tokens.all(is_in_list_of_numbers) => {
      fail BadLabel { message: "`{note}` isn't one exact width" }
    }
    else => {
      remark = @take_widths(note)
      if @name.is_empty() { @name = tidy(remark) }
    }
  }
}

fn is_in_list_of_numbers(token: Token) -> Bool {
  token.is_number() or token.is_among(["/", "-", ".", "+", "or", "to"])
}

// Records each width such as "16 bits" or "2-byte", and returns the text without them.
fn Label.take_widths(edit self, text: Str) -> Text {
  tokens = tokens_of(text)
  var rest = "", copied = 0
  for at, token in tokens {
    some((bits, size)) = width_at(tokens[at..]) else continue
    if tokens.get(at + size) is some(next) and is_word_unit(next) { continue }
    @widths.push(bits)
    rest.add(text[copied..token.start])
    copied = tokens[at + size - 1].end
  }

  rest + text[copied..]
}

// If the tokens start with a width, returns it in bits, and how many tokens it takes.
fn width_at(tokens: [Token]) -> (Integer, Int)? {
  if not (try tokens.first()).is_number() { return none }
  unit_at = if (try tokens.get(1)).text == "-" { 2 } else { 1 }
  bits = try unit_bits(try tokens.get(unit_at))
  (tokens[0].number().mul_int(bits), unit_at + 1)
}

fn unit_bits(token: Token) -> Int? {
  if token.is_among(["bit", "bits"]) { return 1 }
  if token.is_among(["byte", "bytes", "octet", "octets"]) { 8 } else { none }
}

// In "32-bit words", the number is the size of a word and not of the field.
fn is_word_unit(token: Token) -> Bool { token.is_among(["words", "units", "blocks"]) }
