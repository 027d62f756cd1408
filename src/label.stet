// What the text in a box says: the field's name, and any width, sign or condition.
import big { Integer }
import ./arithmetic { EarlierFields, read_formula }
import ./aside { aside_of }
import ./bit_range { is_range, range_widths }
import ./bits { Bits }
import ./brackets { Bracket, split_notes }
import ./caveat { adjusts_length, hedges_size, hedges_width, is_open_ended }
import ./condition { Condition }
import ./continuation { is_unclear_mark, without_continued }
import ./dots { has_ellipsis, has_range, without_ellipses }
import ./formula { Formula }
import ./if_note { read_condition }
import ./length { Length, check_has_no_length, length_in }
import ./loose_if { is_loose_test, name_has_if, remark_has_if }
import ./operators { Reach, reach_after, reach_before }
import ./reckoning { Reckoning }
import ./refusal { BadLabel }
import ./remark { has_width, hints_at_size, says_variable }
import ./sign { denies_sign, is_signed_alone }
import ./tokens { Token, tokens_of }
import ./units { is_signed_type, is_word_unit, qualifiers, type_bits, width_at }
import ./widths { ends_larger_amount, is_choice_of_widths, numbers_name, width_alone }

pub data Label {
  name: Text = "",
  widths: List<Integer> = [],        // Every fixed width that's written, in bits.
  formulas: List<Formula> = [],      // Every width that depends on earlier fields.
  conditions: List<Condition> = [],  // Every condition that's written.
  marks: Set<Mark> = Set(),
  is_named_by_note: Bool = false,  // Nothing outside its notes names it.

  // Why it's refused if its field isn't fixed, which makes its mark a remark like any other.
  fault_as_remark: BadLabel? = none,
}

// What else a label may say. A mark on any of a field's rows holds for the whole field.
pub type Mark =
  | signed             // Such as "(signed)", "(16-bit signed)" or "i16".
  | unsigned           // Such as "unsigned" or "not signed".
  | variable           // Such as "(variable)" or "...".
  | may_vary           // Such as "[0..7]", which may or may not be its sizes.
  | unclear_condition  // Such as "(optional)" or "(if any)", which don't say just when it's there.
  | loose_test         // Such as "S = 1", which may be part of a condition beside it.
  | hedged             // Such as "max" or "repeated".
  | adjusted(Reach)    // Such as "padded to 4" or "x4", which change a size beside them.

pub fn Label.has(self, mark: Mark) -> Bool { @marks.has(mark) }
pub fn Label.mark(edit self, mark: Mark) { _ = @marks.add(mark) }

pub fn Label.fault(self, complaint: Str) -> BadLabel {
  subject = if @name.is_empty() { "a box with no name" } else { "`{@name}`" }
  BadLabel { message: "{subject} {complaint}" }
}

pub fn Label.unclear_condition(self) -> BadLabel {
  @fault(
    "is only there in some messages, and the drawing can't say which: replace that note with a "
      + "condition on earlier fixed fields, such as `(if K)` or `(if Len = 126)`"
  )
}

pub spec fn Label.keeps(self, part: Label) -> Bool {
  (every width in part.widths { @widths.has(width) })
    and (every formula in part.formulas { @formulas.has(formula) })
    and (every condition in part.conditions { @conditions.has(condition) })
    and (every mark in part.marks { @marks.has(mark) })
}

// Each word of a note is tried as the start of an earlier name, so long names make that slow.
pub const max_name_chars = 300

// Punctuation that only separates a name from its width, as in "Length: 8 bits".
const separators = ascii_set(" ,:;=-")

// Adds what another of the field's rows says, apart from its name.
pub fn Label.add(edit self, part: Label) {
  @widths.extend(part.widths)
  @formulas.extend(part.formulas)
  @conditions.extend(part.conditions)
  @marks.add_all(part.marks)
}

pub fn Label.has_size(self) -> Bool { not (@widths.is_empty() and @formulas.is_empty()) }

pub fn Label.read(text: Str, earlier: EarlierFields) -> Label {
  claim if succeeds { result.name.char_count() <= max_name_chars }

  (outside, brackets) = split_notes(without_continued(text) else text, earlier)
  words = tokens_of(outside)
  var label = Label {}
  if denies_sign(words) { label.mark(:unsigned) }
  if has_ellipsis(outside) { label.mark(:variable) }
  if has_range(outside) or says_variable(words) { label.mark(:may_vary) }
  if name_has_if(words, earlier) { label.mark(:unclear_condition) }

  name = label.take_widths(without_ellipses(outside), earlier, is_name: true)
  label.name = tidy(name)
  if tokens_of(label.name) is [.., colon, count] and colon.text == ":" and count.is_number() {
    label.widths.push(count.number())
    label.name = tidy(label.name[..colon.start])
  }

  label.is_named_by_note = label.name.is_empty()

  // A name's own range counts, even if an earlier field has the same name.
  label.widths.append(range_widths(outside, EarlierFields()))
  label.read_brackets(brackets, earlier)

  // A remark may also follow the last note, as in "Value (Length bytes) + padding".
  if text.bytes.find_last_where(byte => byte is ')' | ']') is some(close) {
    label.read_caveats(tokens_of(text[close + 1..].trim_prefix(",")), earlier)
  }

  if label.name.char_count() > max_name_chars {
    start = label.name.first_bytes(20)
    fail BadLabel {
      message: "the name that starts `{start}` has more than {max_name_chars} characters",
    }
  }

  label
}

// Reads the notes, and what's said of a size by the text on either side of them.
fn Label.read_brackets(edit self, brackets: [Bracket], earlier: EarlierFields) {
  var lead = "", is_named = false, is_past_size = false
  for at, bracket in brackets {
    between = tokens_of(bracket.before.trim_prefix(","))
    if at > 0 { @read_doubts_of_presence(between, earlier) }
    if is_past_size {
      // Text that comes between two notes is the name, if there's none before them.
      if is_named {
        @read_caveats(between, earlier)
      } else {
        @mark_adjusted(reach_after(between, earlier))
      }
    }

    if not bracket.before.is_blank() {
      lead = bracket.before
      is_named = true
    }

    if has_width(between) { is_past_size = true }
    sizes_before = @widths.size + @formulas.size
    if bracket.is_note {
      @read_clauses(bracket.inside, earlier)
    } else if is_past_size {
      @mark_adjusted(reach_after(tokens_of(bracket.inside), earlier))
    }

    if @widths.size + @formulas.size > sizes_before or is_range("[{bracket.inside}]") {
      // The x in "Axis 2 x[7:0]" is what the range is of.
      if bracket.is_note or lead.ends_with(" ") { @mark_adjusted(reach_before(lead, earlier)) }
      lead = ""
      is_past_size = true
    }
  }
}

fn Label.read_clauses(edit self, note: Str, earlier: EarlierFields) {
  @widths.append(range_widths("({note})", earlier))
  clauses = note.split(',').list()
  for at, clause in clauses {
    goes_on = clauses.get(at + 1) is some(next) and starts_with_joiner(next)
    @read_clause(clause.trim(), earlier, goes_on) catch fault {
      fail if remark_has_if(tokens_of(clause), earlier) { @unclear_condition() } else { fault }
    }
  }
}

fn starts_with_joiner(clause: Str) -> Bool {
  tokens_of(clause.trim_start().first_bytes(4)) is [first, ..] and first.is_joiner()
}

fn Label.read_caveats(edit self, remark: [Token], earlier: EarlierFields) {
  if is_open_ended(remark) { @mark(:may_vary) }
  if hedges_size(remark) { @mark(:hedged) }
  if adjusts_length(remark) { @mark(:adjusted(:lengths)) }
  @mark_adjusted(reach_after(remark, earlier))
  @read_doubts_of_presence(remark, earlier)
}

fn Label.read_doubts_of_presence(edit self, remark: [Token], earlier: EarlierFields) {
  if remark_has_if(remark, earlier) { @mark(:unclear_condition) }
  if is_loose_test(remark, earlier) { @mark(:loose_test) }
}

fn Label.mark_adjusted(edit self, reach: Reach?) {
  if reach is some(sizes) { @mark(:adjusted(sizes)) }
}

fn tidy(name: Str) -> Text { name.trim_chars(separators).words().list().join(" ") }

// Reads a note, or a part of one between commas, which may also be a mark of being signed.
fn Label.read_clause(edit self, clause: Str, earlier: EarlierFields, goes_on: Bool) {
  if is_signed_alone(clause) {
    @mark(:signed)

    // After a field called Signed, it looks like a length with no unit.
    @read_note(clause, earlier, goes_on) catch fault { @fault_as_remark = fault }
    return
  }

  tokens = tokens_of(clause)
  widths_before = @widths.size
  @read_note(clause, earlier, goes_on)

  // A condition may test a field called Unsigned.
  if denies_sign(tokens) and read_condition(clause, earlier) is none { @mark(:unsigned) }
  gives_width = @widths.size > widths_before or not range_widths(clause, earlier).is_empty()
  if gives_width and tokens.any(token => token.is_among(["signed"])) { @mark(:signed) }
  if clause.has(';') and width_alone(tokens) is none { @read_parts(clause, earlier) }
}

// Reads what a remark says of its field's size between semicolons, as in "8; MBZ".
fn Label.read_parts(edit self, clause: Str, earlier: EarlierFields) {
  parts = clause.split(';').list()
  is_signed = parts.any(part => is_signed_alone(part))
  for part in parts.filter(part => not is_signed_alone(part)) {
    tokens = tokens_of(part)
    @read_caveats(tokens, earlier)
    if width_alone(tokens) is some(bits) {
      @widths.push(bits)
      if is_signed { @mark(:signed) }
    } else if hints_at_size(tokens, earlier) and not hints_at_size(tokens, EarlierFields()) {
      fail @unclear_size(clause)  // It's an earlier field's name that makes it look like one.
    }
  }
}

fn Label.unclear_size(self, note: Str) -> BadLabel {
  @fault(
    "has the note `{note}`, which may give a size: write it as `(16 bits)` or `(Length bytes)`"
  )
}

// A note that `goes_on` after a comma, as "if K, or S" does, isn't all of a condition.
fn Label.read_note(edit self, note: Str, earlier: EarlierFields, goes_on: Bool) {
  // A note that's suspected of giving a size is never passed over as a remark. It may turn out to
  // be a condition, as "if Octets = 4" is after a field called Octets.
  claim if succeeds and hints_at_size(tokens_of(note), earlier) {
    @widths.size + @formulas.size > old @widths.size + old @formulas.size
      or (read_condition(note, earlier) is some(condition) and @conditions.has(condition))
  }

  tokens = tokens_of(note)
  if is_choice_of_widths(tokens) { fail BadLabel { message: "`{note}` isn't one exact width" } }
  if width_alone(tokens) is some(bits) { return @widths.push(bits) }
  if length_in(tokens, earlier) is some(length) { return @read_length(note, length, earlier) }
  if not goes_on and read_condition(note, earlier) is some(condition) {
    return @conditions.push(condition)
  }

  if is_unclear_mark(tokens) {
    fail @fault("has the note `{note}`: write just `(cont.)`, in each box after a field's first")
  }

  check_has_no_length(note, tokens, earlier)
  aside = aside_of(tokens)
  if hints_at_size(tokens, earlier) or (aside is not none and has_width(tokens)) {
    fail @unclear_size(note)
  }

  match aside {
    some(:condition) => @mark(:unclear_condition)
    some(:variable) => @mark(:variable)
    some(:meaning) => {}
    none => {
      if has_ellipsis(note) { @mark(:variable) }
      if has_range(note) { @mark(:may_vary) }
      @read_caveats(tokens, earlier)
      remark = @take_widths(without_ellipses(note), earlier, is_name: false)
      if @name.is_empty() { @name = tidy(remark) }
    }
  }
}

// Whether its latest width or its latest formula comes to this many bits.
spec fn Label.gives(self, bits: Int, values: [Bits]) -> Bool {
  (@widths.last() is some(width) and width.value() == bits)
    or (@formulas.last() is some(formula) and formula.value(values) == bits)
}

fn Label.read_length(edit self, note: Str, length: Length, earlier: EarlierFields) {
  // What's recorded is the written amount times the size of its unit.
  claim if succeeds {
    every values: [Bits] {
      Reckoning { tokens: length.amount, earlier, values }.sum(0) is some(amount)
        and amount.end == length.amount.size
        and @gives(amount.value * length.unit_bits.value(), values)
    }
  }

  if not length.after.all(token => token.is_among(["long", "wide"])) {
    fail @fault("has the length `{note}`, which has to end with its unit")
  }

  amount = read_formula(length.amount, earlier) catch e {
    fail @fault("has the length `{note}`, which {e.reason}")
  }

  bits = amount.times(length.unit_bits)
  if bits.is_constant() { @widths.push(bits.constant) } else { @formulas.push(bits) }
}

// Records each width such as "16 bits" or "2-byte", and returns the text without them. A type such
// as "u16" is recorded too, with its sign, but stays in the text. So does "8 low bits".
fn Label.take_widths(edit self, text: Str, earlier: EarlierFields, is_name: Bool) -> Text {
  tokens = tokens_of(text)
  var rest = "", copied = 0, last_width_end = 0
  for at, token in tokens {
    is_counted_in = tokens.get(at - 1) is some(word) and word.is_among(["in", "of"])
    if type_bits(token) is some(bits) and not is_counted_in {
      @widths.push(Integer.from_int(bits))
      if is_signed_type(token) { @mark(:signed) }
      @read_beside(text[last_width_end..token.start], tokens[at + 1..], earlier, is_name)
      last_width_end = token.end
    }

    some((bits, size)) = width_at(tokens[at..]) else continue
    is_described = size > 2 and not tokens[at + 1].is_dash()
    if is_described and numbers_name(tokens, at) { continue }
    is_word = tokens.get(at + size) is some(next) and is_word_unit(next)
    is_counted = is_word and tokens.get(at - 1) is some(count) and count.is_number()
    if is_counted or ends_larger_amount(tokens[..at + 1]) {
      fail BadLabel {
        message: "`{text.trim()}` has a width that has to be in parentheses of its own",
      }
    }

    if is_word { continue }
    if hedges_width(tokens, at, at + size) {
      fail BadLabel { message: "`{text.trim()}` isn't one exact width" }
    }

    @widths.push(bits)
    @read_beside(text[last_width_end..token.start], tokens[at + size..], earlier, is_name)
    last_width_end = tokens[at + size - 1].end
    if is_described { continue }
    rest.add(text[copied..token.start])
    copied = tokens[at + size - 1].end
  }

  rest + text[copied..]
}

// Reads what's on either side of a width that has no brackets of its own. One that starts a label
// comes before the name, as in "u16 x2".
fn Label.read_beside(
  edit self,
  before: Str,
  after: [Token],
  earlier: EarlierFields,
  is_name: Bool,
) {
  @mark_adjusted(reach_before(before, earlier))
  is_first = is_name and tokens_of(before).all(word => word.is_among(qualifiers))
  if not is_first { @mark_adjusted(reach_after(after, earlier)) }
}
