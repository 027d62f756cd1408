// The fields of a message, in order. Each starts where the one before it ends, so there's no way
// to describe a gap or an overlap.
import big { Integer }
import unicode
import ./bits { Bits }
import ./condition { Condition }
import ./formula { Formula }

// In bits.
pub type Width =
  | fixed(Size)
  | computed(Formula)
  | rest  // Whatever is left of the message.

// A field whose condition is false is absent. Its value is then empty, so it takes no bits and
// counts as 0 in a formula. A signed field's bits are a number in two's complement.
pub data Field { name: Text, width: Width, is_signed: Bool = false, condition: Condition? = none }
  where not is_signed or width is :fixed(_)

pub data Layout { fields: List<Field> }
  where every at in 0..fields.size { fields[at].width.is_known_at(at, fields.size) },
    every field in fields { field.width is not :fixed(0) },
    every at in 0..fields.size { fields[at].tests_only(fields[..at]) },
    every at in 0..fields.size { fields[at].width.keeps_signs(fields[..at]) }

// Whether a reader that has come to the field at this position can tell how wide it is.
fn Width.is_known_at(self, position: Int, field_count: Int) -> Bool {
  match self {
    :fixed(_) => true
    :computed(formula) => formula.terms.all(term => term.field < position)
    :rest => position == field_count - 1
  }
}

// Whether a length takes each of these fields as signed just if it is.
fn Width.keeps_signs(self, earlier: [Field]) -> Bool {
  :computed(formula) = self else return true
  formula.terms.all(term => earlier.get(term.field)?.is_signed == term.is_signed)
}

// Whether each field that its condition tests is among these, is fixed, and is taken as signed just
// if it is.
fn Field.tests_only(self, earlier: [Field]) -> Bool {
  some(condition) = @condition else return true
  condition.alternatives.all(tests => tests.all(test => {
    test.field < earlier.size
      and earlier[test.field].width is :fixed(_)
      and earlier[test.field].is_signed == test.is_signed
  }))
}

pub spec fn Field.is_there(self, earlier: [Bits]) -> Bool {
  if @condition is some(condition) { condition.is_true(earlier) } else { true }
}

// Whether it's in a message whose earlier fields have these values.
pub fn Field.is_present(self, earlier: [Bits]) -> Bool {
  claim result == @is_there(earlier)

  if @condition is some(condition) { condition.evaluate(earlier) } else { true }
}

pub fn Layout.names(self) -> List<Text> { @fields.map(field => field.name) }

// A table of each field's offset and width. Those that vary are shown as formulas, where a field
// that may be absent counts as `size(Name)`.
pub fn Layout.report(self) -> Text {
  names = @names()
  var rows: List<List<Text>> = [["Offset", "Width", "Field"]]
  var offset = Formula.of_number(Integer.from_int(0)), sizes = List<Text>(), ending = ""
  for field in @fields {
    note = field.condition.map(condition => " (if {condition.text})") else ""
    rows.push([
      offset.written(names, sizes.join(" + ")),
      field.width.written(names),
      "{field.name}{note}",
    ])

    match field.width {
      :fixed(_) | :computed(_) if field.condition is not none => sizes.push("size({field.name})")
      :fixed(bits) => offset.add(Formula.of_number(Integer.from_int(bits)))
      :computed(formula) => offset.add(formula)
      :rest => ending = ", and then {field.name}"
    }
  }

  total = offset.written(names, sizes.join(" + "))
  unicode.format_table(rows, [:right, :right]) + "Total: {total} bits{ending}\n"
}

pub fn Width.written(self, names: [Text]) -> Text {
  match self {
    :fixed(bits) => "{bits}"
    :computed(formula) => formula.written(names)
    :rest => "rest"
  }
}
