// What earlier fields have to hold for a field to be present, such as `Ver >= 2 or O and T`.
import big { Integer }
import ./bits { Bits, integer, to_integer }

pub type Comparison = equal | unequal | less | at_most | greater | at_least

// Compares the field at this position with a number. A name alone is `!= 0`.
pub data Test { field: Size, is_signed: Bool = false, comparison: Comparison, number: Integer }

// It's true if all the tests of any one alternative are. Its text is what was written after `if`.
pub data Condition { text: Text, alternatives: List<List<Test>> }
  where every tests in alternatives { tests.size > 0 }

pub fn Condition.tests(self) -> List<Test> { @alternatives.flat_map(tests => tests) }

pub spec fn Condition.is_true(self, values: [Bits]) -> Bool {
  any tests in @alternatives {
    every test in tests { test.is_true(values) }
  }
}

// A tested field is fixed, so its value is empty just when it's absent.
spec fn Test.is_true(self, values: [Bits]) -> Bool {
  bits = values.get(@field) else return false
  value = integer(bits, @is_signed)
  bits.size > 0 and match @comparison {
    :equal => value == @number.value()
    :unequal => value != @number.value()
    :less => value < @number.value()
    :at_most => value <= @number.value()
    :greater => value > @number.value()
    :at_least => value >= @number.value()
  }
}

// `values` has the bits of each field, at least as far as the last one that's tested.
pub fn Condition.evaluate(self, values: [Bits]) -> Bool {
  claim result == @is_true(values)

  @alternatives.any(tests => tests.all(test => test.evaluate(values)))
}

fn Test.evaluate(self, values: [Bits]) -> Bool {
  claim result == @is_true(values)

  bits = values[@field]
  if bits.is_empty() { return false }
  order = to_integer(bits, @is_signed).compare(@number)
  match @comparison {
    :equal => order == 0
    :unequal => order != 0
    :less => order < 0
    :at_most => order <= 0
    :greater => order > 0
    :at_least => order >= 0
  }
}
