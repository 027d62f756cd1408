// Reads a note into its box's label, a clause at a time.
import ./arithmetic { EarlierFields }
import ./aside { aside_of }
import ./bit_range { range_widths }
import ./caveat { adjusts_length, hedges_size, is_open_ended }
import ./continuation { is_unclear_mark }
import ./dots { has_ellipsis, has_range, without_ellipses }
import ./if_note { read_condition }
import ./label { Label }
import ./length { check_has_no_length, is_amount, length_in, read_length }
import ./loose_if { is_loose_test, remark_has_if }
import ./names { tidy_name }
import ./operators { reach_after }
import ./refusal { BadLabel }
import ./remark { has_width, hints_at_size }
import ./sign { denies_sign, is_signed_alone }
import ./tokens { Token, tokens_of }
import ./widths { is_choice_of_widths, take_widths, width_alone }

// Reads all that's inside one pair of brackets.
pub fn read_note(edit label: Label, note: Str, earlier: EarlierFields) {
  label.widths.append(range_widths("({note})", earlier))
  clauses = note.split(',').list()
  for at, clause in clauses {
    goes_on = clauses.get(at + 1) is some(next) and starts_with_joiner(next)
    read_clause(edit label, clause.trim(), earlier, goes_on) catch fault {
      fail if remark_has_if(tokens_of(clause), earlier) { label.unclear_condition() } else { fault }
    }
  }
}

fn starts_with_joiner(clause: Str) -> Bool {
  tokens_of(clause.trim_start().first_bytes(4)) is [first, ..] and first.is_joiner()
}

// Reads a clause, and what it says of its field's sign.
fn read_clause(edit label: Label, clause: Str, earlier: EarlierFields, goes_on: Bool) {
  if is_signed_alone(clause) {
    label.mark(:signed)

    // Like a remark, it names a box that has no other name, unless it's an earlier field's name.
    if label.name.is_empty() and not is_amount(tokens_of(clause), earlier) { label.name = clause }

    return
  }

  tokens = tokens_of(clause)
  widths_before = label.widths.size
  read_size_or_remark(edit label, clause, earlier, goes_on)

  // A condition may test a field called Unsigned.
  if denies_sign(tokens) and read_condition(clause, earlier) is none { label.mark(:unsigned) }
  gives_width = label.widths.size > widths_before or not range_widths(clause, earlier).is_empty()
  if gives_width and tokens.any(token => token.is_among(["signed"])) { label.mark(:signed) }
  if clause.has(';') and width_alone(tokens) is none {
    read_between_semicolons(edit label, clause, earlier)
  }
}

// Reads a clause as a width, a length, a condition or a remark, or else refuses it. One that
// `goes_on` after a comma, as "if K, or S" does, isn't all of a condition.
fn read_size_or_remark(edit label: Label, clause: Str, earlier: EarlierFields, goes_on: Bool) {
  // A clause that's suspected of giving a size is never passed over as a remark. It may turn out to
  // be a condition, as "if Octets = 4" is after a field called Octets.
  claim if succeeds and hints_at_size(tokens_of(clause), earlier) {
    label.widths.size + label.formulas.size > old label.widths.size + old label.formulas.size
      or (read_condition(clause, earlier) is some(condition) and label.conditions.has(condition))
  }

  tokens = tokens_of(clause)
  if is_choice_of_widths(tokens) {
    fail BadLabel { message: "`{clause}` isn't one exact width" }
  }

  if width_alone(tokens) is some(bits) { return label.widths.push(bits) }
  if length_in(tokens, earlier) is some(length) {
    return read_length(edit label, clause, length, earlier)
  }

  if not goes_on and read_condition(clause, earlier) is some(condition) {
    return label.conditions.push(condition)
  }

  if is_unclear_mark(tokens) {
    fail label.fault(
      "has the note `{clause}`: write just `(cont.)`, in each box after a field's first"
    )
  }

  check_has_no_length(clause, tokens, earlier)
  aside = aside_of(tokens)
  if hints_at_size(tokens, earlier) or (aside is not none and has_width(tokens)) {
    fail unclear_size(label, clause)
  }

  match aside {
    some(:condition) => label.mark(:unclear_condition)
    some(:variable) => label.mark(:variable)
    some(:meaning) => {}
    none => {
      if has_ellipsis(clause) { label.mark(:variable) }
      if has_range(clause) { label.mark(:may_vary) }
      read_caveats(edit label, tokens, earlier)
      remark = take_widths(edit label, without_ellipses(clause), earlier, is_name: false)
      if label.name.is_empty() { label.name = tidy_name(remark) }
    }
  }
}

// Reads what a remark says of its field's size between semicolons, as in "8; MBZ".
fn read_between_semicolons(edit label: Label, clause: Str, earlier: EarlierFields) {
  parts = clause.split(';').list()
  is_signed = parts.any(part => is_signed_alone(part))
  for part in parts.filter(part => not is_signed_alone(part)) {
    tokens = tokens_of(part)
    read_caveats(edit label, tokens, earlier)
    if width_alone(tokens) is some(bits) {
      label.widths.push(bits)
      if is_signed { label.mark(:signed) }
    } else if hints_at_size(tokens, earlier) and not hints_at_size(tokens, EarlierFields()) {
      fail unclear_size(label, clause)  // It's an earlier field's name that makes it look like one.
    }
  }
}

fn unclear_size(label: Label, note: Str) -> BadLabel {
  label.fault(
    "has the note `{note}`, which may give a size: write it as `(16 bits)` or `(Length bytes)`"
  )
}

// Marks the doubts that a remark casts on its field's size, or on whether the field is there.
pub fn read_caveats(edit label: Label, remark: [Token], earlier: EarlierFields) {
  if is_open_ended(remark) { label.mark(:may_vary) }
  if hedges_size(remark) { label.mark(:hedged) }
  if adjusts_length(remark) { label.mark(:adjusted(:lengths)) }
  label.mark_adjusted(reach_after(remark, earlier))
  read_doubts_of_presence(edit label, remark, earlier)
}

pub fn read_doubts_of_presence(edit label: Label, remark: [Token], earlier: EarlierFields) {
  if remark_has_if(remark, earlier) { label.mark(:unclear_condition) }
  if is_loose_test(remark, earlier) { label.mark(:loose_test) }
}
