// What the text in a box says: the field's name, and any width, length, sign or condition.
//
// In "Key (16 bits, big-endian)", what's in the brackets is a note, and each part of that between
// commas is a clause. A clause that gives no size or condition is a remark. field_label.stet joins
// a field's boxes, box_label.stet reads each box, and note.stet reads each note.
import big { Integer }
import ./formula { Formula }
import ./if_note { IfNote }
import ./operators { Reach }
import ./refusal { BadLabel }

pub data Label {
  name: Text = "",
  box_names: List<Text> = [],     // Once a field's boxes are joined, the name that each one had.
  widths: List<Integer> = [],     // Every fixed width that's written, in bits.
  formulas: List<Formula> = [],   // Every width that depends on earlier fields.
  conditions: List<IfNote> = [],  // Every condition that's written.
  marks: Set<Mark> = Set(),
  is_named_by_note: Bool = false,  // Nothing outside its notes names it.
}

// What else a label may say. A mark on any of a field's rows holds for the whole field.
pub type Mark =
  | signed             // Such as "(signed)", "(16-bit signed)" or "i16".
  | unsigned           // Such as "unsigned" or "not signed".
  | variable           // Such as "(variable)" or "...".
  | may_vary           // Such as "[0..7]", which may or may not be its sizes.
  | unclear_condition  // Such as "(optional)" or "(if any)", which don't say just when it's there.
  | loose_test         // Such as "S = 1", which may be part of a condition beside it.
  | hedged             // Such as "max" or "repeated".
  | adjusted(Reach)    // Such as "padded to 4" or "x4", which change a size beside them.

pub fn Label.has(self, mark: Mark) -> Bool { @marks.has(mark) }
pub fn Label.mark(edit self, mark: Mark) { @marks.add(mark) }

pub fn Label.fault(self, complaint: Str) -> BadLabel {
  subject = if @name.is_empty() { "a box with no name" } else { "`{@name}`" }
  BadLabel { message: "{subject} {complaint}" }
}

pub fn Label.unclear_condition(self) -> BadLabel {
  @fault(
    "is only there in some messages, and the drawing can't say which: replace that note with a "
      + "condition on earlier fixed fields, such as `(if K)` or `(if Len = 126)`"
  )
}

pub spec fn Label.keeps(self, part: Label) -> Bool {
  (every width in part.widths { @widths.has(width) })
    and (every formula in part.formulas { @formulas.has(formula) })
    and (every condition in part.conditions { @conditions.has(condition) })
    and (every mark in part.marks { @marks.has(mark) })
}

// Adds what another of the field's rows says, apart from its name.
pub fn Label.add(edit self, part: Label) {
  claim @keeps(old self) and @keeps(part) and @name == old @name
  claim @has(:signed) == ((old self).has(:signed) or part.has(:signed))

  @widths.extend(part.widths)
  @formulas.extend(part.formulas)
  @conditions.extend(part.conditions)
  @marks.add_all(part.marks)
}

pub fn Label.has_size(self) -> Bool { not (@widths.is_empty() and @formulas.is_empty()) }

pub fn Label.mark_adjusted(edit self, reach: Reach?) {
  if reach is some(sizes) { @mark(:adjusted(sizes)) }
}
