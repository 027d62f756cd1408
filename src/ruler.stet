// The line of bit numbers above a diagram, which says how many columns a bit takes.
import ./line { Line }

// Edge 0 is at the left of a row's first bit, and edge `bits` is at the right of its last.
pub data Ruler {
  origin: Int,  // The column of edge 0.
  pitch: Int,   // The columns from one edge to the next.
  bits: Int,
} where origin >= 0, pitch >= 2, bits >= 2

// One of the ruler's numbers, which takes the columns `start..end`.
data Mark { value: u32, start: Int, end: Int }

// Numbers that start again at `lowest` after `period` of them.
data Cycle { lowest: Int, period: Int }

// A ruler may show just the last digit of each number, or number each byte or word on its own.
const cycles = [
  Cycle { lowest: 0, period: 10 },
  Cycle { lowest: 0, period: 8 },
  Cycle { lowest: 1, period: 8 },
  Cycle { lowest: 0, period: 16 },
]

// A ruler of fewer than 8 numbers that are further apart than this usually counts bytes.
const widest_flag = 4

// Whether the line has several numbers and nothing else.
pub fn looks_like_ruler(line: Line) -> Bool {
  line.shape.bytes.all(byte => byte.is_digit() or byte == ' ') and line.shape.words().count() >= 2
}

// Reads a line that looks like a ruler, given the column of the corner of the border below it.
pub fn Ruler.read(line: Line, origin: Int) -> Ruler {
  require looks_like_ruler(line)

  marks = marks_of(line)
  if not [1, -1].any(step => counts_by(marks, step)) {
    fail line.refusal("the ruler has to number every bit, in order")
  }

  // Numbers of two digits may be lined up by either digit.
  pitch = even_spacing(marks.map(mark => mark.start))
    else even_spacing(marks.map(mark => mark.end))
    else fail line.refusal("the ruler's numbers aren't evenly spaced")

  ruler = Ruler { origin, pitch, bits: marks.size }
  for bit, mark in marks {
    if mark.start < ruler.column_of(bit) or mark.end > ruler.column_of(bit + 1) {
      fail line.refusal("the ruler doesn't line up with the border below it")
    }
  }

  if ruler.bits < 8 and pitch > widest_flag {
    fail line.refusal("the ruler may count bytes, so it has to number at least 8 bits")
  }

  ruler
}

pub fn Ruler.column_of(self, edge: Int) -> Int { @origin + edge * @pitch }

// The column that claims expect an edge to be in.
pub spec fn Ruler.place_of(self, edge: Int) -> Int { @origin + edge * @pitch }

// Returns none for a column that's inside a bit, or outside the ruler.
pub fn Ruler.edge_at(self, column: Int) -> Int? {
  // A measurement is exact, and never rounded to the nearest bit.
  claim if result is some(edge) { 0 <= edge <= @bits and column == @origin + edge * @pitch }
  claim every edge in 0..=@bits {
    if column == @origin + edge * @pitch { result == edge }
  }

  if column < @origin or (column - @origin) % @pitch != 0 { return none }
  edge = (column - @origin) / @pitch
  if edge <= @bits { edge } else { none }
}

// The edge that a wall or a corner is drawn on.
pub fn Ruler.measure(self, line: Line, column: Int) -> Int {
  claim if succeeds { 0 <= result <= @bits and column == @origin + result * @pitch }

  @edge_at(column) else {
    is_outside = column < @origin or column > @column_of(@bits)
    place = if is_outside { "outside the ruler" } else { "in the middle of a bit" }
    fail line.refusal("the `{line.text_in(column, column + 1)}` in column {column + 1} is {place}")
  }
}

fn marks_of(line: Line) -> List<Mark> {
  var marks = List<Mark>(), start = 0
  for digits in line.shape.split(' ') {
    if not digits.is_empty() {
      some(some(value)) = digits.to_int().map(number => u32.of(number))
        else fail line.refusal("{digits} is too large to be the number of a bit")
      marks.push(Mark { value, start, end: start + digits.size })
    }

    start += digits.size + 1
  }

  marks
}

fn counts_by(marks: [Mark], step: Int) -> Bool {
  values = marks.map(mark => Int(mark.value))
  count = List.filled_by(values.size, at => values[0] + at * step)
  values == count or cycles.any(cycle => values == count.map(number => cycle.wrap(number)))
}

fn Cycle.wrap(self, number: Int) -> Int { (number - @lowest).floor_mod(@period) + @lowest }

fn even_spacing(columns: [Int]) -> Int? {
  gap = columns[1] - columns[0]
  for at in 2..columns.size {
    if columns[at] - columns[at - 1] != gap { return none }
  }

  gap
}
