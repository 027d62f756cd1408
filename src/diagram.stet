// Turns a drawing into a layout, by reading each label and holding it to what's drawn.
import big { Integer }
import ./arithmetic { EarlierFields }
import ./continuation { may_continue }
import ./drawing { Drawing, Span }
import ./label { BadLabel, Label }
import ./layout { Field, Layout, Width }
import ./names { key_of, made_distinct }
import ./refusal { Refusal }

// Whether a width is the one that a field's label and its drawing give it.
spec fn agrees(width: Width, label: Label, span: Span) -> Bool {
  match width {
    :fixed(bits) => bits == span.bits
      and (every written in label.widths { written.value() == bits })
      and label.formulas.size == 0
      and not (label.is_variable or label.is_conditional or span.stops_short)
      and (label.widths.size > 0 or not (span.is_stretchy or span.is_tall or label.may_vary))
    :computed(formula) => label.formulas.size > 0
      and (every written in label.formulas { written == formula })
      and label.widths.size == 0
      and not label.is_conditional
    :rest =>
      label.widths.size + label.formulas.size == 0 and (label.is_variable or span.is_stretchy)
  }
}

// The names of these spans' fields, as the label of the next one sees them.
spec fn names_in(spans: [Span]) -> EarlierFields? {
  span = spans.last() else return EarlierFields()
  earlier = try names_in(spans[..spans.size - 1])
  if with_name(earlier, span, spans.size - 1) returns more { more } else { none }
}

fn with_name(take earlier: EarlierFields, span: Span, position: Size) -> EarlierFields {
  earlier.add(Label.read_all(span.labels, earlier).name, position)
  earlier
}

spec fn is_read_from(width: Width, spans: [Span], at: Int) -> Bool {
  spans.get(at) is some(span)
    and names_in(spans[..at]) is some(earlier)
    and Label.read_all(span.labels, earlier) returns label
    and agrees(width, label, span)
}

pub fn read(drawing: Drawing) -> Layout {
  // There's one field for each span, in order, and of the width that it's drawn and labeled with.
  claim if succeeds {
    drawing.spans() returns spans
      and result.fields.size == spans.size
      and every at, field in result.fields { is_read_from(field.width, spans, at) }
  }

  spans = drawing.spans()
  var fields = List<Field>(), earlier = EarlierFields()
  for at, span in spans {
    invariant fields.size == at and identical(names_in(spans[..at]), some(earlier))

    // Each field so far came from the span at its own position.
    invariant every done, field in fields { is_read_from(field.width, spans, done) }

    field = field_of(span, earlier, fields, is_last: at == spans.size - 1) catch e {
      fail Refusal { line: span.line, message: e.message }
    }

    earlier.add(field.name, fields.size)
    fields.push(field)
  }

  for at, name in made_distinct(fields.map(field => field.name)) { fields[at].name = name }
  Layout { fields }
}

fn field_of(span: Span, earlier: EarlierFields, before: [Field], is_last: Bool) -> Field {
  claim if succeeds {
    Label.read_all(span.labels, earlier) returns label
      and result.name == label.name
      and agrees(result.width, label, span)
  }

  label = Label.read_all(span.labels, earlier)
  if before.last() is some(previous) and may_continue(label.name, previous.name) {
    fail label.fault("may be more of `{previous.name}`: mark it with `(cont.)`, or rename it")
  }

  width = width_of(label, span)
  if width is :rest and not is_last {
    fail label.fault("varies in length and isn't last, so it needs a note such as `(Length bytes)`")
  }

  if width is :fixed(_) and span.stops_short {
    fail label.fault("stops short of its row's end, so the rest of the row belongs to no field")
  }

  if label.is_conditional and width is not :rest {
    fail label.fault("is only there in some messages, and the drawing can't say which")
  }

  if width is :computed(formula) {
    for term in formula.terms {
      source = before[term.field]
      if source.width is not :fixed(_) {
        fail label.fault("takes its length from `{source.name}`, which has no fixed width")
      }

      // They may be the halves of one number.
      if before.get(term.field - 1) is some(other) and key_of(other.name) == key_of(source.name) {
        fail label.fault(
          "takes its length from `{source.name}`, and two fields in a row have that name"
        )
      }
    }
  }

  Field { name: label.name, width }
}

fn width_of(label: Label, span: Span) -> Width {
  // A field is only accepted if every width that's written is the width that's drawn.
  claim if succeeds {
    every written in label.widths { written.value() == span.bits and result == :fixed(span.bits) }
  }

  // A fixed field is as wide as it's drawn, and a label that agrees with that is accepted.
  claim if succeeds and result is :fixed(bits) { bits == span.bits }
  claim if label.widths.size > 0 and label.formulas.is_empty() and not label.is_variable {
    succeeds == every written in label.widths { written.value() == span.bits }
  }

  for written in label.widths {
    if written.compare(Integer.from_int(span.bits)) != 0 {
      fail label.fault("is labeled as {written} bits wide, but drawn as {span.bits}")
    }
  }

  if not label.widths.is_empty() {
    if label.is_variable or not label.formulas.is_empty() {
      fail label.fault("is labeled with a fixed width and a variable one")
    }

    return :fixed(span.bits)
  }

  if label.formulas.first() is some(formula) {
    if label.formulas.any(other => other != formula) {
      fail label.fault("has two different lengths")
    }

    return :computed(formula)
  }

  if label.is_variable or span.is_stretchy { return :rest }
  if label.may_vary {
    fail label.fault("may vary in length: label its width, or mark it `(variable)`")
  }

  if span.is_tall {
    fail label.fault("may be one row or several: mark its rows with `+`, or label its width")
  }

  :fixed(span.bits)
}
