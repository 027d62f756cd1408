// From named values to a hexadecimal sample.
import big { Integer, Nat }
import ./bits { Bits }
import ./layout { Layout }
import ./message { WrongSize }
import ./names { key_of }
import ./sample { BadMessage }
import ./value

// A value for each field. One that isn't known yet is empty, so it counts as 0 in a formula.
data Draft { values: List<Bits>, is_known: List<Bool> }

// Each line of `assignments` is blank, or is such as `Length = 8`.
pub fn build(layout: Layout, assignments: Str) -> Text {
  var draft = read_values(layout, assignments)
  draft.fill_lengths(layout)
  draft.check_complete(layout)
  bits = message.join(layout, draft.values) catch e {
    fail BadMessage { message: explain(layout, e) }
  }

  "{sample.written(layout, bits)}\n"
}

fn read_values(layout: Layout, assignments: Str) -> Draft {
  var positions = Map<Text, Size>()
  for at, field in layout.fields { positions[key_of(field.name)] = at }

  var draft = Draft {
    values: layout.fields.map(_ => Bits()),
    is_known: layout.fields.map(_ => false),
  }

  for line in assignments.lines() {
    if line.is_blank() { continue }

    // A name may have `=` in it, as RTP's "V=2" does.
    (name, some(text)) = line.cut_last('=')
      else fail BadMessage { message: "expected NAME=VALUE, but got `{line}`" }
    at = positions.get(key_of(name.trim()))
      else fail BadMessage { message: "the diagram has no field called `{name.trim()}`" }
    field = layout.fields[at]
    if draft.is_known[at] { fail BadMessage { message: "`{field.name}` is given twice" } }
    draft.set(at, value.read(field, text.trim()))
  }

  draft
}

fn Draft.set(edit self, field: Size, take bits: Bits) {
  @values[field] = bits
  @is_known[field] = true
}

// Works out each length that was left out, from the size of the value that it measures. It repeats,
// since one length may be needed to find another. `join` checks the results like any other values.
fn Draft.fill_lengths(edit self, layout: Layout) {
  var has_progress = true
  while has_progress {
    has_progress = false
    for at, field in layout.fields {
      :computed(formula) = field.width else continue
      [unknown] = formula.terms.filter(term => not @is_known[term.field]) else continue
      if not @is_known[at] { continue }

      shortfall = Integer.from_int(@values[at].size).sub(formula.evaluate(@values))
      source = layout.fields[unknown.field]
      length = exact_quotient(shortfall, unknown.factor) else fail BadMessage {
        message: "`{field.name}` has {@values[at].size} bits, and no `{source.name}` gives that length",
      }

      :fixed(width) = source.width else panic("a length comes from a fixed field")
      @set(unknown.field, value.fitted(source.name, length, width))
      has_progress = true
    }
  }
}

// Returns none unless it's whole and isn't negative.
fn exact_quotient(dividend: Integer, divisor: Integer) -> Nat? {
  division = dividend.div_rem_floor(divisor) else panic("a term's factor isn't 0")
  if division.remainder.is_zero() and not division.quotient.negative {
    division.quotient.magnitude
  } else {
    none
  }
}

fn Draft.check_complete(self, layout: Layout) {
  var missing = List<Text>()
  for at, field in layout.fields {
    if not @is_known[at] { missing.push("`{field.name}`") }
  }

  if not missing.is_empty() {
    fail BadMessage { message: "there's no value for {missing.join(", ")}" }
  }
}

fn explain(layout: Layout, wrong: WrongSize) -> Text {
  field = layout.fields[wrong.field]
  length = field.width.written(layout.names())
  "`{field.name}` has {wrong.found} bits, but its length, {length}, is {wrong.needed}"
}
