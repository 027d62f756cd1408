// Joins the labels on a field's rows into one, and checks what they say together.
import ./arithmetic { EarlierFields }
import ./bit_range { is_range, without_last_range }
import ./box_label { read_box_label }
import ./brackets { split_notes }
import ./continuation { without_continued }
import ./items { counts_items, is_array }
import ./label { Label }
import ./length { check_has_no_length, is_amount }
import ./names { key_of }
import ./refusal { BadLabel }
import ./remark { has_amount, has_length, multiplies }
import ./sign { is_signed_alone }
import ./tokens { tokens_of }

// Reads the labels of one field. Those on its later rows may repeat its name, or leave it out.
pub fn read_field_label(texts: [Text], earlier: EarlierFields) -> Label {
  // No row's width, length or condition is dropped, and neither is any mark.
  claim if succeeds {
    every text in texts {
      read_box_label(text, earlier) returns part and result.keeps(part)
    }
  }

  // A mark on any row holds for the whole field, and nothing else makes it signed.
  claim if succeeds {
    result.has(:signed) == any text in texts {
      read_box_label(text, earlier) returns part and part.has(:signed)
    }
  }

  // No name is accepted that would be slow to look for in later notes.
  claim if succeeds { result.name.char_count() <= 300 }

  var whole = Label {}, is_named = false
  for at, text in texts {
    invariant every done in texts[..at] {
      read_box_label(done, earlier) returns part and whole.keeps(part)
    }

    invariant whole.has(:signed) == any done in texts[..at] {
      read_box_label(done, earlier) returns part and part.has(:signed)
    }

    part = read_box_label(text, earlier)
    if whole.name.is_empty() { whole.name = part.name }

    // A box with only "(signed)" in it is called that for want of a name.
    is_only_mark = part.has(:signed) and part.is_named_by_note
    if not is_only_mark and renames(part.name, whole) {
      if is_named { fail second_name(part.name, whole) }
      whole.name = part.name
    }

    if not (part.name.is_empty() or is_only_mark) { is_named = true }
    whole.add(part)
    whole.box_names.push(part.name)
  }

  if whole.has(:loose_test) and not whole.conditions.is_empty() { whole.mark(:unclear_condition) }
  check_name(whole, earlier)
  check_caveats(whole)
  whole
}

// Whether a later box gives its field another name. One with only "(15:0)" in it gives none.
fn renames(name: Str, whole: Label) -> Bool {
  not (name.is_empty() or name == whole.name or is_range("({name})"))
    and key_of(name) != key_of(whole.name)
}

fn second_name(name: Str, whole: Label) -> BadLabel {
  whole.fault("is continued under another name, `{name}`")
}

// On a field that isn't fixed, a mark such as "(signed)" is only a remark. This refuses it where
// any other remark would be: as a length with no unit after a field called Signed, or as a second
// name. `label` was read from these texts.
pub fn check_signs_as_remarks(label: Label, texts: [Text], earlier: EarlierFields) {
  if not label.has(:signed) { return }
  follows_signed = is_amount(tokens_of("signed"), earlier)
  var first = Label {}
  for at, name in label.box_names {
    if follows_signed and last_lone_sign(texts[at], earlier) is some(clause) {
      check_has_no_length(clause, tokens_of(clause), earlier)
    }

    if first.name.is_empty() { first.name = name }
    if renames(name, first) { fail second_name(name, first) }
  }
}

// The last clause in a box's notes that's just the word "signed", as it's written.
fn last_lone_sign(text: Str, earlier: EarlierFields) -> Text? {
  (_, brackets) = split_notes(without_continued(text) else text, earlier)
  notes = brackets.filter(bracket => bracket.is_note)
  clauses = notes.flat_map(note => note.inside.split(',').map(clause => "{clause.trim()}"))
  try clauses.last_where(clause => is_signed_alone(clause))
}

// Refuses a name that has part of the field's size in it.
fn check_name(label: Label, earlier: EarlierFields) {
  name = tokens_of(label.name)

  // The X in "Axis 1 X[7:0]" multiplies nothing, and "Count u16" is a second field called Count.
  is_namesake = earlier.name_at(name, 0) is some((_, size)) and size == name.size - 1
  is_repeated = multiplies(without_last_range(name), earlier)
    or is_array(name)
    or (counts_items(name, earlier) and not is_namesake)
  if label.has_size() and is_repeated {
    fail label.fault("may be repeated, so its whole size has to be in one note")
  }

  if not label.has_size() and has_amount(name, earlier) {
    fail label.fault("may give a width, which has to be a note such as `(16 bits)`")
  }

  if not label.has_size() and has_length(name, earlier) {
    fail label.fault("may give a length, which has to be a note such as `(Length bytes)`")
  }
}

fn check_caveats(label: Label) {
  if label.has(:hedged) and label.has_size() {
    fail label.fault("has a remark that says that its size isn't exact")
  }

  if label.has(:adjusted(:all_sizes)) and label.has_size() {
    fail label.fault("has arithmetic beside its size, which has to be all in one note")
  }

  if label.has(:adjusted(:lengths)) and not label.formulas.is_empty() {
    fail label.fault("has a remark that may change its length, which has to be all in one note")
  }
}
