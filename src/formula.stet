// A number of bits that may depend on fields' values, such as `32*IHL - 160`. Its arithmetic is
// exact, however large a field is.
import big { Integer }
import ./bits { Bits, integer, to_integer }

// The value of the field at this position, times a factor.
pub data Term { field: Size, is_signed: Bool, factor: Integer }

// The sum of the terms and the constant. No field has two terms, and no factor is 0.
pub type Formula { pub readonly terms: List<Term>, pub readonly constant: Integer }
  claim every term in @terms { term.factor.value() != 0 }

pub fn Formula.of_number(take constant: Integer) -> Formula { Formula { terms: [], constant } }

pub fn Formula.of_field(field: Size, is_signed: Bool = false) -> Formula {
  term = Term { field, is_signed, factor: Integer.from_int(1) }
  Formula { terms: [term], constant: Integer.from_int(0) }
}

pub fn Formula.is_constant(self) -> Bool { @terms.is_empty() }

pub fn Formula.add(edit self, other: Formula) {
  claim every values: [Bits] {
    @value(values) == (old self).value(values) + other.value(values)
  }

  @constant = @constant.add(other.constant)
  for done, term in other.terms {
    invariant every values: [Bits] {
      @terms.sum(own => own.value(values))
        == (old @terms).sum(own => own.value(values))
          + other.terms[..done].sum(added => added.value(values))
    }

    alike = @terms.find_where(own => own.field == term.field and own.is_signed == term.is_signed)
    if alike is some(at) {
      @terms[at].factor = @terms[at].factor.add(term.factor)
      if @terms[at].factor.is_zero() { _ = @terms.remove(at) }
    } else {
      @terms.push(term)
    }
  }
}

pub fn Formula.times(self, factor: Integer) -> Formula {
  claim every values: [Bits] { result.value(values) == @value(values) * factor.value() }

  if factor.is_zero() { return Formula.of_number(Integer.from_int(0)) }
  var terms = List<Term>()
  for done, term in @terms {
    invariant every values: [Bits] {
      terms.sum(scaled => scaled.value(values))
        == @terms[..done].sum(own => own.value(values)) * factor.value()
    }

    terms.push(Term { ..term, factor: term.factor.mul(factor) })
  }

  Formula { terms, constant: @constant.mul(factor) }
}

pub spec fn Formula.value(self, values: [Bits]) -> Int {
  @constant.value() + @terms.sum(term => term.value(values))
}

spec fn Term.value(self, values: [Bits]) -> Int {
  if @field < values.size { @factor.value() * integer(values[@field], @is_signed) } else { 0 }
}

// `values` has the bits of each field, at least as far as the last one that the formula names.
pub fn Formula.evaluate(self, values: [Bits]) -> Integer {
  claim result.value() == @value(values)

  var total = @constant
  for term in @terms {
    total = total.add(term.factor.mul(to_integer(values[term.field], term.is_signed)))
  }

  total
}

// Writes it out, given the names of all the fields. It's added to any terms that are in `start`.
pub fn Formula.written(self, names: [Text], start: Str = "") -> Text {
  var text = "{start}"
  for term in @terms {
    size = term.factor.abs()
    name = names[term.field]
    add_signed(edit text, term.factor, if size.to_int() == 1 { name } else { "{size}*{name}" })
  }

  if text.is_empty() or not @constant.is_zero() {
    add_signed(edit text, @constant, "{@constant.abs()}")
  }

  text
}

fn add_signed(edit text: Text, sign: Integer, part: Str) {
  if not text.is_empty() {
    text.add(if sign.negative { " - " } else { " + " })
  } else if sign.negative {
    text.add("-")
  }

  text.add(part)
}
