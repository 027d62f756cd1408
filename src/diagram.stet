// Turns a drawing into a layout, by reading each label and holding it to what's drawn.
import big { Integer }
import ./arithmetic { EarlierFields }
import ./bits { can_hold }
import ./condition { Condition, Test }
import ./continuation { may_continue }
import ./drawing { Drawing, Span }
import ./field_label { check_signs_as_remarks, read_field_label }
import ./formula { Formula }
import ./label { Label }
import ./layout { Field, Layout, Width }
import ./names { key_of, made_distinct }
import ./refusal { Refusal }
import ./repeats { labels_in }
import ./value { excess_for, room }

// Whether a width is the one that a field's label and its drawing give it.
spec fn agrees(width: Width, label: Label, span: Span) -> Bool {
  match width {
    :fixed(bits) => bits == span.bits
      and (every written in label.widths { written.value() == bits })
      and label.formulas.size == 0
      and not (label.has(:variable) or label.has(:unclear_condition) or span.stops_short)
      and (label.widths.size > 0 or not (span.is_stretchy or span.is_tall or label.has(:may_vary)))
    :computed(formula) => label.formulas.size > 0
      and (every written in label.formulas { written == formula })
      and label.widths.size == 0
      and not label.has(:unclear_condition)
    :rest =>
      label.widths.size + label.formulas.size == 0 and (label.has(:variable) or span.is_stretchy)
  }
}

// Whether a field has each condition that's in its label, and none that isn't.
spec fn is_condition_of(condition: Condition?, label: Label) -> Bool {
  some(own) = condition else return label.conditions.size == 0
  (any written in label.conditions { written.condition == own })
    and every written in label.conditions { written.condition.alternatives == own.alternatives }
}

// The names of these spans' fields, as the label of the next one sees them.
spec fn names_in(spans: [Span]) -> EarlierFields? {
  span = spans.last() else return EarlierFields()
  earlier = try names_in(spans[..spans.size - 1])
  if with_name(earlier, span, spans.size - 1) returns more { more } else { none }
}

fn texts_of(span: Span, earlier: EarlierFields) -> List<Text> {
  span.boxes.flat_map(box => labels_in(box, earlier))
}

fn label_of(span: Span, earlier: EarlierFields) -> Label {
  read_field_label(texts_of(span, earlier), earlier)
}

fn with_name(take earlier: EarlierFields, span: Span, position: Size) -> EarlierFields {
  label = label_of(span, earlier)
  is_fixed = width_of(label, span) is :fixed(_)
  earlier.add(label.name, position, is_fixed, is_signed: is_fixed and label.has(:signed))
  earlier
}

spec fn is_read_from(
  width: Width,
  is_signed: Bool,
  condition: Condition?,
  spans: [Span],
  at: Int,
) -> Bool {
  spans.get(at) is some(span)
    and names_in(spans[..at]) is some(earlier)
    and label_of(span, earlier) returns label
    and agrees(width, label, span)
    and is_signed == (label.has(:signed) and width is :fixed(_))
    and not (is_signed and label.has(:unsigned))
    and is_condition_of(condition, label)
}

pub fn read(drawing: Drawing) -> Layout {
  // There's one field for each span, in order, of the width that it's drawn and labeled with, and
  // with its label's condition. It's signed just if it's fixed and its label has a mark, and
  // never if its label denies that.
  claim if succeeds {
    drawing.spans() returns spans
      and result.fields.size == spans.size
      and every at, field in result.fields {
        is_read_from(field.width, field.is_signed, field.condition, spans, at)
      }
  }

  spans = drawing.spans()
  var fields = List<Field>(), earlier = EarlierFields()
  for at, span in spans {
    invariant fields.size == at and identical(names_in(spans[..at]), some(earlier))

    // Each field so far came from the span at its own position.
    invariant every done, field in fields {
      is_read_from(field.width, field.is_signed, field.condition, spans, done)
    }

    field = field_of(span, earlier, fields, is_last: at == spans.size - 1) catch e {
      fail Refusal { line: span.line, message: e.message }
    }

    earlier.add(
      field.name,
      fields.size,
      is_fixed: field.width is :fixed(_),
      is_signed: field.is_signed,
    )
    fields.push(field)
  }

  for at, name in made_distinct(fields.map(field => field.name)) { fields[at].name = name }
  Layout { fields }
}

fn field_of(span: Span, earlier: EarlierFields, before: [Field], is_last: Bool) -> Field {
  claim if succeeds {
    label_of(span, earlier) returns label
      and result.name == label.name
      and width_of(label, span) returns width
      and result.width == width
      and agrees(result.width, label, span)
      and result.is_signed == (label.has(:signed) and width is :fixed(_))
      and not (result.is_signed and label.has(:unsigned))
      and is_condition_of(result.condition, label)
  }

  texts = texts_of(span, earlier)
  label = read_field_label(texts, earlier)
  if before.last() is some(previous) { check_is_new(label, previous) }

  width = width_of(label, span)
  if width is not :fixed(_) { check_signs_as_remarks(label, texts, earlier) }
  match width {
    :fixed(_) => check_fixed(label, span)
    :computed(formula) => check_computed(label, formula, before)
    :rest => check_rest(label, is_last)
  }

  is_signed = label.has(:signed) and width is :fixed(_)
  Field { name: label.name, width, is_signed, condition: condition_of(label, before) }
}

fn check_is_new(label: Label, previous: Field) {
  if may_continue(label.name, previous.name) {
    fail label.fault("may be more of `{previous.name}`: mark it with `(cont.)`, or rename it")
  }
}

fn check_fixed(label: Label, span: Span) {
  claim if succeeds {
    not (span.stops_short or label.has(:unclear_condition))
      and not (label.has(:signed) and label.has(:unsigned))
  }

  if span.stops_short {
    fail label.fault("stops short of its row's end, so the rest of the row belongs to no field")
  }

  if label.has(:unclear_condition) { fail label.unclear_condition() }
  if label.has(:signed) and label.has(:unsigned) {
    fail label.fault("is labeled as both signed and unsigned")
  }
}

fn check_computed(label: Label, formula: Formula, before: [Field]) {
  claim if succeeds { not label.has(:unclear_condition) }

  if label.has(:unclear_condition) { fail label.unclear_condition() }
  for term in formula.terms {
    source = before[term.field]
    if source.width is not :fixed(_) {
      fail label.fault("takes its length from `{source.name}`, which has no fixed width")
    }

    if may_be_half(before, term.field) {
      fail label.fault(
        "takes its length from `{source.name}`, and two fields in a row have that name"
      )
    }
  }
}

// Its condition may be unclear, since it's just empty in a message that doesn't have it.
fn check_rest(label: Label, is_last: Bool) {
  if not is_last {
    fail label.fault("varies in length and isn't last, so it needs a note such as `(Length bytes)`")
  }
}

// Two fields in a row that have the same name may be the halves of one number.
fn may_be_half(fields: [Field], position: Size) -> Bool {
  fields.get(position - 1) is some(other) and key_of(other.name) == key_of(fields[position].name)
}

fn condition_of(label: Label, before: [Field]) -> Condition? {
  claim if succeeds { is_condition_of(result, label) }

  note = try label.conditions.first()
  if label.conditions.any(other => not other.says_same_as(note)) {
    fail label.fault("has two different conditions")
  }

  first_stray_minus = note.stray_minuses.first()
  for at, test in note.condition.tests() {
    check_test(test, label, before, has_stray_minus: first_stray_minus == at)
  }

  note.condition
}

fn check_test(test: Test, label: Label, before: [Field], has_stray_minus: Bool) {
  source = before[test.field]
  if may_be_half(before, test.field) {
    fail label.fault("tests `{source.name}`, and two fields in a row have that name")
  }

  :fixed(bits) = source.width else panic("a condition only tests fixed fields")
  if has_stray_minus {
    fail label.fault("tests `{source.name}` with a `-`, and `{source.name}` isn't signed")
  }

  if not can_hold(test.number, bits, source.is_signed) {
    excess = excess_for(source.name, test.number)
    fail label.fault(
      "tests for {test.number}, which is {excess}, with its {room(bits, source.is_signed)}"
    )
  }
}

fn width_of(label: Label, span: Span) -> Width {
  // A field is only accepted if every width that's written is the width that's drawn.
  claim if succeeds {
    every written in label.widths { written.value() == span.bits and result == :fixed(span.bits) }
  }

  // A fixed field is as wide as it's drawn, and a label that agrees with that is accepted.
  claim if succeeds and result is :fixed(bits) { bits == span.bits }
  claim if label.widths.size > 0 and label.formulas.is_empty() and not label.has(:variable) {
    succeeds == every written in label.widths { written.value() == span.bits }
  }

  // The width agrees with the label, apart from what `check_fixed` and `check_computed` rule out.
  claim if succeeds
      and not (result is :fixed(_) and span.stops_short)
      and not (result is not :rest and label.has(:unclear_condition)) {
    agrees(result, label, span)
  }

  for written in label.widths {
    if written.compare(Integer.from_int(span.bits)) != 0 {
      fail label.fault("is labeled as {written} bits wide, but drawn as {span.bits}")
    }
  }

  if not label.widths.is_empty() {
    if label.has(:variable) or not label.formulas.is_empty() {
      fail label.fault("is labeled with a fixed width and a variable one")
    }

    return :fixed(span.bits)
  }

  if label.formulas.first() is some(formula) {
    if label.formulas.any(other => other != formula) {
      fail label.fault("has two different lengths")
    }

    return :computed(formula)
  }

  if label.has(:variable) or span.is_stretchy { return :rest }
  if label.has(:may_vary) {
    fail label.fault("may vary in length: label its width, or mark it `(variable)`")
  }

  if span.is_tall {
    fail label.fault("may be one row or several: mark its rows with `+`, or label its width")
  }

  :fixed(span.bits)
}
