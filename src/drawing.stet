// Works out which parts of a drawing are one field, and how many bits each has.
import ./border { Opening, is_border }
import ./continuation { is_continued }
import ./line { Line }
import ./refusal { Refusal }
import ./row { Box, Row }
import ./ruler { Ruler }

// One diagram's lines. The body starts with the top border.
pub data Drawing { ruler: Line, body: List<Line> } where body.size > 0

// The text in a box, from top to bottom. If the box goes on through open borders, each of its rows
// and of those borders may have a piece.
pub type BoxText = List<Text> where it.size > 0

// A field as it's drawn, before its labels are read. It has several boxes if it's continued, or
// runs from one row onto the next.
pub data Span {
  line: Int,
  bits: Size,
  boxes: List<BoxText>,
  is_stretchy: Bool,

  // It has a whole row of several lines, one of them blank. Some authors mean each line of such a
  // box as a row.
  is_tall: Bool,

  // It ends short of the ruler's end, with another row below.
  stops_short: Bool,
} where boxes.size > 0

// A row, and the border below it.
data Band { row: Row, floor: Line }

// How a box is related to the one before it.
type Link =
  | separate
  | through_border(Opening)
  | through_walls  // Neither has a wall where one row ends and the next starts.

// The line that a field starts on, and the bits that it has.
spec data Extent { line: Int, bits: Int }

// The fields that these rows show. A box's bits go to the field before it if the box is marked as
// continued, or starts a row that's joined to the one above. Any other box starts a field.
spec fn extents(ruler: Ruler, bands: [Band]) -> [Extent] {
  band = bands.last() else return []
  above = bands[..bands.size - 1]
  is_joined = above.last() is some(upper) and joins(ruler, upper, band.row)
  with_boxes(extents(ruler, above), band.row.boxes, band.row.line, is_joined)
}

spec fn joins(ruler: Ruler, above: Band, below: Row) -> Bool {
  below.is_open_left or border.read_between(ruler, above.floor, above.row, below) returns some(_)
}

spec fn is_marked(text: Str) -> Bool { is_continued(text) returns _ and is_continued(text) }

spec fn with_boxes(above: [Extent], boxes: [Box], line: Int, is_joined: Bool) -> [Extent] {
  box = boxes.last() else return above
  before = with_boxes(above, boxes[..boxes.size - 1], line, is_joined)
  goes_on = (is_joined and boxes.size == 1) or is_marked(box.text)
  with_extent(before, Extent { line, bits: box.to - box.from }, goes_on)
}

spec fn with_extent(before: [Extent], extent: Extent, goes_on: Bool) -> [Extent] {
  if goes_on and before.last() is some(last) {
    before[..before.size - 1] + [Extent { line: last.line, bits: last.bits + extent.bits }]
  } else {
    before + [extent]
  }
}

spec fn extents_of(spans: [Span]) -> [Extent] {
  spans.map(span => Extent { line: span.line, bits: span.bits })
}

pub fn Drawing.spans(self) -> List<Span> {
  claim if succeeds {
    Ruler.read(@ruler, @body[0].indent()) returns ruler
      and bands_of(ruler, @body) returns bands
      and extents_of(result) == extents(ruler, bands)
  }

  top = @body[0]
  ruler = Ruler.read(@ruler, origin: top.indent())
  bands = bands_of(ruler, @body)
  border.check_outer(ruler, top, bands[0].row)
  check_walls_meet(none, bands[0].row)

  spans = spans_of(ruler, bands)
  bottom = bands[bands.size - 1]
  check_walls_meet(bottom.row, none)
  border.check_outer(ruler, bottom.floor, bottom.row)
  spans
}

fn spans_of(ruler: Ruler, bands: [Band]) -> List<Span> {
  // Joining boxes into fields neither loses a bit nor counts one twice.
  claim if succeeds {
    result.sum(span => span.bits) == bands.sum(band => band.row.last().to)
  }

  // Each box's bits go to the field that it's drawn in, and the fields are in the order drawn.
  claim if succeeds { extents_of(result) == extents(ruler, bands) }

  var spans = List<Span>()
  for at, band in bands {
    invariant spans.sum(span => span.bits) == bands[..at].sum(done => done.row.last().to)
    invariant extents_of(spans) == extents(ruler, bands[..at])

    link = if at == 0 { Link.separate } else { link_between(ruler, bands[at - 1], band.row) }
    row = band.row
    is_tall = row.first().to == ruler.bits and row.has_blank_line and row.height > 1
    is_short = row.last().to < ruler.bits and at < bands.size - 1
    for position, box in row.boxes {
      invariant spans.sum(span => span.bits)
        == bands[..at].sum(done => done.row.last().to)
          + if position == 0 { 0 } else { row.boxes[position - 1].to }
      invariant extents_of(spans) == with_boxes(
        extents(ruler, bands[..at]),
        row.boxes[..position],
        row.line,
        link is not :separate,
      )

      part = Span {
        line: row.line,
        bits: box.to - box.from,
        boxes: [[box.text]],
        is_stretchy: box.is_stretchy,
        is_tall,
        stops_short: is_short and position == row.boxes.size - 1,
      }

      add_part(edit spans, part, if position == 0 { link } else { :separate })
    }
  }

  spans
}

fn link_between(ruler: Ruler, above: Band, below: Row) -> Link {
  claim if succeeds { (result is not :separate) == joins(ruler, above, below) }

  // No bit is skipped at the end of a row, unless a soft wall stands for it.
  claim if succeeds {
    above.row.last().to >= ruler.bits or above.row.last().is_stretchy
  }

  check_full(ruler, above.row)
  check_walls_meet(above.row, below)
  if border.read_between(ruler, above.floor, above.row, below) is some(opening) {
    return :through_border(opening)
  }

  if below.is_open_left { :through_walls } else { :separate }
}

// A wall may only be left out where a field runs off one row and onto the next.
fn check_walls_meet(above: read Row?, below: read Row?) {
  runs_off = above is some(row) and row.is_open_right
  runs_on = below is some(row) and row.is_open_left
  if above is some(row) and runs_off and not runs_on and not row.trails_off() {
    fail row.refusal("the row has no wall at its right end, but doesn't go on in the next row")
  }

  if below is some(row) and runs_on and not runs_off {
    fail row.refusal("the row has to start with a wall under the ruler's first bit")
  }
}

// Adds the span of one box, as a new field or as more of the last one.
fn add_part(edit spans: List<Span>, take part: Span, link: Link) {
  // The box's bits go to exactly one field.
  claim if succeeds {
    spans.sum(span => span.bits) == (old spans).sum(span => span.bits) + old part.bits
  }

  claim if succeeds {
    extents_of(spans) == with_extent(
      extents_of(old spans),
      Extent { line: old part.line, bits: old part.bits },
      link is not :separate or is_marked(old part.boxes[0][0]),
    )
  }

  text = part.boxes[0][0]
  if link is :separate and not is_continued(text) { return spans.push(part) }
  if spans.is_empty() {
    fail Refusal { line: part.line, message: "`{text}` has no field to continue" }
  }

  edit span = spans[spans.size - 1]
  span.bits += part.bits
  if part.is_tall { span.is_tall = true }
  if part.stops_short { span.stops_short = true }
  if part.is_stretchy { span.is_stretchy = true }
  if link is :through_border(opening) {
    if opening.is_stretchy { span.is_stretchy = true }
    span.add_text(opening.text)
    span.add_text(text)
  } else {
    span.boxes.push([text])
  }
}

fn Span.add_text(edit self, text: Str) {
  if text.is_empty() { return }
  if is_continued(text) { @boxes.push([text]) } else { @boxes[@boxes.size - 1].push(text) }
}

fn bands_of(ruler: Ruler, body: [Line]) -> List<Band> {
  // No line below the top border is left out.
  claim if succeeds { 1 + result.sum(band => band.row.height + 1) == body.size }

  var bands = List<Band>(), start = 1
  for at in 1..body.size {
    invariant start <= at and 1 + bands.sum(band => band.row.height + 1) == start

    line = body[at]
    if not is_border(line) { continue }
    if at == start {
      fail line.refusal("there's no row between this border and the one above")
    }

    bands.push(Band { row: Row.read(ruler, body[start..at]), floor: line })
    start = at + 1
  }

  last = body[body.size - 1]
  if start < body.size { fail last.refusal("the last row has no border below it") }
  if bands.is_empty() { fail last.refusal("the diagram has no rows") }
  bands
}

// A row that stops short of the ruler would leave a hole before the next one. After a soft wall,
// that depends on whether the label fixes the box's width, so `stops_short` passes it on.
fn check_full(ruler: Ruler, row: Row) {
  end = row.last().to
  if end < ruler.bits and not row.last().is_stretchy {
    fail row.refusal(
      "the row stops after {end} of its {ruler.bits} bits, so the rest belong to no field"
    )
  }
}
