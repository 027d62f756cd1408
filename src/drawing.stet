// Works out which parts of a drawing are one field, and how many bits each has.
import ./border { is_border }
import ./line { Line }
import ./refusal { Refusal }
import ./row { Row }
import ./ruler { Ruler }

// One diagram's lines. The body starts with the top border.
pub data Drawing { ruler: Line, body: List<Line> } where body.size > 0

// A field as it's drawn, before its label is read.
pub data Span { line: Int, bits: Int, label: Text }

// A row, and the border below it.
data Band { row: Row, floor: Line }

pub fn Drawing.spans(self) -> List<Span> {
  top = @body[0]
  ruler = Ruler.read(@ruler, origin: top.indent())
  bands = bands_of(ruler, @body)
  border.check(ruler, top, bands[0].row.last().to)

  var spans = List<Span>()
  for at, band in bands {
    if bands.get(at + 1) is some(next) {
      check_full(ruler, band.row)
      border.check(ruler, band.floor, max(band.row.last().to, next.row.last().to))
    } else {
      border.check(ruler, band.floor, band.row.last().to)
    }

    for box in band.row.boxes {
      spans.push(Span { line: band.row.line, bits: box.to - box.from, label: box.text })
    }
  }

  spans
}

fn bands_of(ruler: Ruler, body: [Line]) -> List<Band> {
  var bands = List<Band>(), start = 1
  for at in 1..body.size {
    line = body[at]
    if not is_border(line) { continue }
    if at == start {
      fail line.refusal("there's no row between this border and the one above")
    }

    bands.push(Band { row: Row.read(ruler, body[start..at]), floor: line })
    start = at + 1
  }

  last = body[body.size - 1]
  if start < body.size { fail last.refusal("the last row has no border below it") }
  if bands.is_empty() { fail last.refusal("the diagram has no rows") }
  bands
}

// A row that stops short of the ruler would leave a hole before the next one.
fn check_full(ruler: Ruler, row: Row) {
  end = row.last().to
  if end < ruler.bits {
    message = "the row stops after {end} of its {ruler.bits} bits, so the rest belong to no field"
    fail Refusal { line: row.line, message }
  }
}
