// Reads the label in one box: its name, what the text around the name says, and each of its notes.
import ./arithmetic { EarlierFields }
import ./bit_range { is_range, range_widths }
import ./brackets { Bracket, split_notes }
import ./continuation { without_continued }
import ./dots { has_ellipsis, has_range, without_ellipses }
import ./label { Label }
import ./loose_if { name_has_if }
import ./names { tidy_name }
import ./note { read_caveats, read_doubts_of_presence, read_note }
import ./operators { reach_after, reach_before }
import ./refusal { BadLabel }
import ./remark { has_width, says_variable }
import ./sign { denies_sign }
import ./tokens { tokens_of }
import ./widths { take_widths }

// Each word of a note is tried as the start of an earlier name, so long names make that slow.
pub const max_name_chars = 300

pub fn read_box_label(text: Str, earlier: EarlierFields) -> Label {
  claim if succeeds { result.name.char_count() <= max_name_chars }

  (outside, brackets) = split_notes(without_continued(text) else text, earlier)
  words = tokens_of(outside)
  var label = Label {}
  if denies_sign(words) { label.mark(:unsigned) }
  if has_ellipsis(outside) { label.mark(:variable) }
  if has_range(outside) or says_variable(words) { label.mark(:may_vary) }
  if name_has_if(words, earlier) { label.mark(:unclear_condition) }

  name = take_widths(edit label, without_ellipses(outside), earlier, is_name: true)
  label.name = tidy_name(name)
  if tokens_of(label.name) is [.., colon, count] and colon.text == ":" and count.is_number() {
    label.widths.push(count.number())
    label.name = tidy_name(label.name[..colon.start])
  }

  label.is_named_by_note = label.name.is_empty()

  // A name's own range counts, even if an earlier field has the same name.
  label.widths.append(range_widths(outside, EarlierFields()))
  read_notes_and_text_between(edit label, brackets, earlier)

  // A remark may also follow the last note, as in "Value (Length bytes) + padding".
  if text.bytes.find_last_where(byte => byte is ')' | ']') is some(close) {
    read_caveats(edit label, tokens_of(text[close + 1..].trim_prefix(",")), earlier)
  }

  if label.name.char_count() > max_name_chars {
    start = label.name.first_bytes(20)
    fail BadLabel {
      message: "the name that starts `{start}` has more than {max_name_chars} characters",
    }
  }

  label
}

// Reads the notes, and what's said of a size by the text on either side of them.
fn read_notes_and_text_between(edit label: Label, brackets: [Bracket], earlier: EarlierFields) {
  var lead = "", is_named = false, is_past_size = false
  for at, bracket in brackets {
    between = tokens_of(bracket.before.trim_prefix(","))
    if at > 0 { read_doubts_of_presence(edit label, between, earlier) }
    if is_past_size {
      // Text that comes between two notes is the name, if there's none before them.
      if is_named {
        read_caveats(edit label, between, earlier)
      } else {
        label.mark_adjusted(reach_after(between, earlier))
      }
    }

    if not bracket.before.is_blank() {
      lead = bracket.before
      is_named = true
    }

    if has_width(between) { is_past_size = true }
    sizes_before = label.widths.size + label.formulas.size
    if bracket.is_note {
      read_note(edit label, bracket.inside, earlier)
    } else if is_past_size {
      label.mark_adjusted(reach_after(tokens_of(bracket.inside), earlier))
    }

    if label.widths.size + label.formulas.size > sizes_before or is_range("[{bracket.inside}]") {
      // The x in "Axis 2 x[7:0]" is what the range is of.
      if bracket.is_note or lead.ends_with(" ") { label.mark_adjusted(reach_before(lead, earlier)) }
      lead = ""
      is_past_size = true
    }
  }
}
