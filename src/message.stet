// Cuts a message into its fields' values, and puts one together from them.
import big { Integer }
import ./bits { Bits }
import ./layout { Field, Layout }

// The field at this position has to have `needed` bits, and its value or the rest of the message
// has `found`.
pub data WrongSize { field: Size, needed: Integer, found: Size }

// A message goes on after its last field.
pub data LeftOver { bits: Size }

// Whether there's a value for each field, of the size that the layout gives it.
pub spec fn conforms(layout: Layout, values: [Bits]) -> Bool {
  values.size == layout.fields.size
    and every at in 0..values.size { allows(layout.fields[at], values[..at], values[at].size) }
}

pub spec fn allows(field: Field, earlier: [Bits], size: Int) -> Bool {
  if not field.is_there(earlier) { return size == 0 }
  match field.width {
    :fixed(bits) => size == bits
    :computed(formula) => size == formula.value(earlier)
    :rest => true
  }
}

// The values one after another, with nothing between them.
pub spec fn end_to_end(values: [Bits]) -> [Bool] {
  last = values.last() else return []
  end_to_end(values[..values.size - 1]) + last
}

pub spec fn is_made_of(layout: Layout, message: [Bool], values: [Bits]) -> Bool {
  conforms(layout, values) and end_to_end(values) == message
}

// The size that a field has to have. A field that takes the rest has all that's `available`.
fn size_of(field: Field, earlier: [Bits], available: Size) -> Integer {
  claim allows(field, earlier, result.value())
  claim if field.width is :rest and field.is_there(earlier) { result.value() == available }

  if not field.is_present(earlier) { return Integer.from_int(0) }
  match field.width {
    :fixed(bits) => Integer.from_int(bits)
    :computed(formula) => formula.evaluate(earlier)
    :rest => Integer.from_int(available)
  }
}

pub fn split(layout: Layout, message: [Bool]) -> List<Bits> {
  // Every bit of the message is in exactly one value, and each value has its field's size.
  claim if succeeds { end_to_end(result) == message and conforms(layout, result) }

  // No good message is refused, and there's only one way to cut it.
  claim every built: [Bits] {
    if is_made_of(layout, message, built) { succeeds and result == built }
  }

  var values = List<Bits>(), start: Size = 0
  for at, field in layout.fields {
    invariant end_to_end(values) == message[..start]

    invariant every built: [Bits] {
      if is_made_of(layout, message, built) { values == built[..at] }
    }

    left = message.size - start
    needed = size_of(field, values, left)

    // Any values that make up this message agree with ours so far, so they agree on the next one.
    prove every built: [Bits] {
      if is_made_of(layout, message, built) {
        needed.value() == built[at].size
          and built[at].size <= left
          and built[at] == message[start..start + built[at].size]
      }
    }

    if needed.to_int() is some(size) and 0 <= size <= left {
      values.push(copy message[start..start + size])
      start += size
    } else {
      fail WrongSize { field: at, needed, found: left }
    }
  }

  if start < message.size { fail LeftOver { bits: message.size - start } }
  values
}

pub fn join(layout: Layout, values: [Bits]) -> Bits {
  require values.size == layout.fields.size

  // Values are refused just when one has the wrong size, and none is ever cut or padded.
  claim succeeds == conforms(layout, values)
  claim if succeeds { result == end_to_end(values) }

  var message = Bits()
  for at, value in values {
    needed = size_of(layout.fields[at], values[..at], value.size)
    if needed.to_int() != value.size { fail WrongSize { field: at, needed, found: value.size } }
    message.extend(value)
  }

  message
}

// Building a message and decoding it gives back the same values.
pub proof fn values_read_back(layout: Layout, values: [Bits]) {
  require values.size == layout.fields.size
  claim if join(layout, values) returns message { split(layout, message) == values }
}

// Decoding a message and building it again gives back the same bits.
pub proof fn message_builds_back(layout: Layout, message: [Bool]) {
  claim if split(layout, message) returns values { join(layout, values) == message }
}
