// From named values to a hexadecimal sample.
import big { Integer }
import ./bits { Bits }
import ./decode { decode, listing }
import ./layout { Field, Layout }
import ./message { WrongSize, conforms, end_to_end }
import ./names { key_of }
import ./sample { BadMessage, is_sample_of, is_whole }
import ./value

// A value for each field. One that isn't known yet is empty, so it counts as 0 in a formula.
data Draft { values: List<Bits>, is_known: List<Bool> }

// Each line of `assignments` is blank, or is such as `Length = 8`.
pub fn build(layout: Layout, assignments: Str) -> Text {
  // The sample has each value whole, and each has the size that its field has to have.
  claim if succeeds {
    values_for(layout, assignments) returns values and is_sample_of(layout, result, values)
  }

  // Values that make a message are never refused.
  claim if values_for(layout, assignments) returns values {
    succeeds == (conforms(layout, values) and is_whole(layout, values, end_to_end(values).size))
  }

  values = values_for(layout, assignments)
  bits = message.join(layout, values) catch e { fail BadMessage { message: explain(layout, e) } }

  "{sample.written(layout, values, bits)}\n"
}

// Decoding what `build` prints lists the values that went in. That it isn't refused is one of
// `decode`'s own claims.
pub proof fn sample_decodes_back(layout: Layout, assignments: Str, prefers_hex: Bool) {
  claim if build(layout, assignments) returns hex {
    if decode(layout, hex, prefers_hex) returns lines {
      listing(layout.fields, values_for(layout, assignments), prefers_hex) == some(lines.bytes)
    }
  }
}

// Whether the line names this field, and gives it exactly these bits.
spec fn assigns(line: Str, field: Field, bits: [Bool]) -> Bool {
  sides_of(line) is some((name, text))
    and key_of(name) returns _
    and key_of(field.name) returns _
    and key_of(name) == key_of(field.name)
    and value.denotes(text, field, bits)
}

// Whether some field's length depends on the one at this position.
spec fn is_length(layout: Layout, position: Int) -> Bool {
  any field in layout.fields {
    field.width is :computed(formula) and any term in formula.terms { term.field == position }
  }
}

// Whether some field's condition tests the one at this position.
spec fn is_tested(layout: Layout, position: Int) -> Bool {
  any field in layout.fields {
    field.condition is some(condition) and any tests in condition.alternatives {
      any test in tests { test.field == position }
    }
  }
}

fn values_for(layout: Layout, assignments: Str) -> List<Bits> {
  claim if succeeds { result.size == layout.fields.size }

  // No line is ignored, and no value is cut short, changed or given to another or an absent field.
  claim if succeeds {
    every line in assignments.lines() {
      line.is_blank() or any at, field in layout.fields {
        field.is_there(result[..at]) and assigns(line, field, result[at])
      }
    }
  }

  // An absent field is empty, and nothing is ever made up but a length that no condition tests.
  claim if succeeds {
    every at, field in layout.fields {
      if field.is_there(result[..at]) {
        (is_length(layout, at) and not is_tested(layout, at))
          or any line in assignments.lines() { assigns(line, field, result[at]) }
      } else {
        result[at].size == 0
      }
    }
  }

  var draft = read_values(layout, assignments.lines())
  spec given = draft
  draft.mark_absent(layout)
  draft.fill_lengths(layout)
  draft.check_complete(layout)

  // No length that was worked out is tested, so the same fields are present as before.
  prove every at, field in layout.fields {
    field.is_there(draft.values[..at]) == field.is_there(given.values[..at])
  } by {
    same_presence(layout, at, draft.values, given.values)
  }

  draft.values
}

proof fn same_presence(layout: Layout, at: Int, left: [Bits], right: [Bits]) {
  require 0 <= at < layout.fields.size
  require left.size == layout.fields.size and right.size == layout.fields.size
  require every other in 0..left.size {
    if is_tested(layout, other) { left[other] == right[other] }
  }

  claim layout.fields[at].is_there(left[..at]) == layout.fields[at].is_there(right[..at])
}

// Whether it has the value from each of these lines, and no others.
spec fn Draft.is_from(self, layout: Layout, lines: [Str]) -> Bool {
  @values.size == layout.fields.size
    and @is_known.size == layout.fields.size
    and (every line in lines {
      line.is_blank()
        or any at, field in layout.fields { @is_known[at] and assigns(line, field, @values[at]) }
    })
    and every at, field in layout.fields {
      if @is_known[at] {
        any line in lines { assigns(line, field, @values[at]) }
      } else {
        @values[at].size == 0
      }
    }
}

fn read_values(layout: Layout, lines: [Str]) -> Draft {
  claim if succeeds { result.is_from(layout, lines) }

  var positions = Map<Text, Size>()
  for at, field in layout.fields {
    invariant every key, position in positions {
      position < at
        and key_of(layout.fields[position].name) returns _
        and key_of(layout.fields[position].name) == key
    }

    positions[key_of(field.name)] = at
  }

  var draft = Draft {
    values: layout.fields.map(_ => Bits()),
    is_known: layout.fields.map(_ => false),
  }

  for done, line in lines {
    invariant draft.is_from(layout, lines[..done])

    if line.is_blank() { continue }
    (name, text) = sides_of(line)
      else fail BadMessage { message: "expected NAME=VALUE, but got `{line}`" }
    at = positions.get(key_of(name))
      else fail BadMessage { message: "the diagram has no field called `{name}`" }
    field = layout.fields[at]
    if draft.is_known[at] { fail BadMessage { message: "`{field.name}` is given twice" } }
    draft.set(at, value.read(field, text))
  }

  draft
}

// Cuts a line into its name and its value. A name may have `=` in it, as RTP's "V=2" does.
fn sides_of(line: Str) -> (Str, Str)? {
  (name, text) = line.cut_last('=')
  (name.trim(), (try text).trim())
}

fn Draft.set(edit self, field: Size, take bits: Bits) {
  @values[field] = bits
  @is_known[field] = true
}

// Whether the field at this position was given if it's present and tested, and wasn't if it's
// absent, and is now known in either case.
spec fn Draft.settles(self, given: Draft, layout: Layout, at: Int) -> Bool {
  layout.fields.get(at) is some(field)
    and at < given.values.size
    and given.is_known.get(at) is some(is_given)
    and @is_known.get(at) is some(is_known)
    and if field.is_there(given.values[..at]) {
      is_known == is_given and (is_given or not is_tested(layout, at))
    } else {
      is_known and not is_given
    }
}

// Takes each absent field's empty value as known. That goes by the values that were given, so a
// present field that's tested has to be one of them.
fn Draft.mark_absent(edit self, layout: Layout) {
  proved require @values.size == layout.fields.size and @is_known.size == layout.fields.size
  claim @values == old @values and @is_known.size == layout.fields.size
  claim if succeeds {
    every at in 0..layout.fields.size { @settles(old self, layout, at) }
  }

  tested = tested_fields(layout)
  var missing = List<Text>()
  for at, field in layout.fields {
    invariant if missing.size == 0 {
      every done in 0..at { @settles(old self, layout, done) }
    }

    if field.is_present(@values[..at]) {
      if tested.has(at) and not @is_known[at] { missing.push("`{field.name}`") }
    } else if missing.is_empty() {  // Otherwise it may only seem to be absent.
      if @is_known[at] { fail absent(field) }
      @is_known[at] = true
    }
  }

  if not missing.is_empty() {
    fail BadMessage {
      message: "there's no value for {missing.join(", ")}, which a condition tests",
    }
  }
}

fn tested_fields(layout: Layout) -> Set<Size> {
  claim every position: Size { result.has(position) == is_tested(layout, position) }

  var tested = Set<Size>()
  for field in layout.fields {
    some(condition) = field.condition else continue
    for test in condition.tests() { _ = tested.add(test.field) }
  }

  tested
}

fn absent(field: Field) -> BadMessage {
  some(condition) = field.condition else panic("only a field with a condition can be absent")
  BadMessage {
    message: "`{field.name}` can't have a value, since it's only there if {condition.text}",
  }
}

// Whether it has each value that `given` has, and nothing more but lengths.
spec fn Draft.adds_lengths_to(self, given: Draft, layout: Layout) -> Bool {
  size = layout.fields.size
  @values.size == size
    and @is_known.size == size
    and given.values.size == size
    and given.is_known.size == size
    and every at in 0..size {
      if given.is_known[at] {
        @is_known[at] and @values[at] == given.values[at]
      } else {
        is_length(layout, at) or not @is_known[at]
      }
    }
}

// Works out each length that was left out, from the size of the value that it measures. It repeats,
// since one length may be needed to find another. `join` checks the results like any other values.
fn Draft.fill_lengths(edit self, layout: Layout) {
  proved require @values.size == layout.fields.size and @is_known.size == layout.fields.size
  claim if succeeds { @adds_lengths_to(old self, layout) }

  var has_progress = true
  while has_progress {
    invariant @adds_lengths_to(old self, layout)

    has_progress = false
    for at, field in layout.fields {
      :computed(formula) = field.width else continue
      [unknown] = formula.terms.filter(term => not @is_known[term.field]) else continue
      if not (@is_known[at] and field.is_present(@values[..at])) { continue }

      shortfall = Integer.from_int(@values[at].size).sub(formula.evaluate(@values))
      source = layout.fields[unknown.field]
      length = exact_quotient(shortfall, unknown.factor, source.is_signed) else fail BadMessage {
        message: "`{field.name}` has {@values[at].size} bits, and no `{source.name}` gives that length",
      }

      :fixed(width) = source.width else panic("a length comes from a fixed field")
      @set(unknown.field, value.fitted(source.name, length, width, source.is_signed))
      has_progress = true
    }
  }
}

// Returns none unless it's whole. It may only be negative if it's for a signed field.
fn exact_quotient(dividend: Integer, divisor: Integer, is_signed: Bool) -> Integer? {
  proved require divisor.value() != 0
  claim if result is some(quotient) {
    quotient.value() * divisor.value() == dividend.value() and (is_signed or quotient.value() >= 0)
  } else {
    every quotient: Integer {
      if is_signed or quotient.value() >= 0 {
        quotient.value() * divisor.value() != dividend.value()
      }
    }
  }

  division = dividend.div_rem_floor(divisor) else panic("a term's factor isn't 0")

  // Any exact quotient is the one that the division found.
  prove every quotient: Integer {
    if quotient.value() * divisor.value() == dividend.value() {
      quotient.value() == division.quotient.value() and division.remainder.value() == 0
    }
  } by {
    small_multiple_is_zero(quotient.value() - division.quotient.value(), divisor.value())
  }

  if division.remainder.is_zero() and (is_signed or division.quotient.sign() >= 0) {
    division.quotient
  } else {
    none
  }
}

proof fn small_multiple_is_zero(count: Int, step: Int) {
  claim if 0 <= count * step < step or step < count * step <= 0 { count == 0 }
}

fn Draft.check_complete(self, layout: Layout) {
  claim succeeds == every at in 0..layout.fields.size { @is_known.get(at) == true }

  var missing = List<Text>()
  for at, field in layout.fields {
    if not @is_known[at] { missing.push("`{field.name}`") }
  }

  if not missing.is_empty() {
    fail BadMessage { message: "there's no value for {missing.join(", ")}" }
  }
}

fn explain(layout: Layout, wrong: WrongSize) -> Text {
  field = layout.fields[wrong.field]
  length = field.width.written(layout.names())
  "`{field.name}` has {wrong.found} bits, but its length, {length}, is {wrong.needed}"
}
