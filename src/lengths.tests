// Compares a length's arithmetic, as it's written in a drawing, with the size that its field gets.
import big { Integer }
import ./build { build }
import ./decode { decode }
import ./helpers/draw_rows { draw_bytes }
import ./helpers/read_back { layout_of }
import ./sample { BadMessage }

// Most of these have words that mean something else in a note.
table Source | label: Str        | typed: Str {
  total      | "Total"           | "TOTAL"
  longer     | "Total Length"    | "total_length"
  hyphenated | "Hdr-Len"         | "hdr-len"
  first      | "First"           | "first"
  last       | "Last"            | "last"
  optional   | "Optional Length" | "optional length"
  unit       | "Byte Count"      | "ByteCount"
}

table Unit | text: Str        | bits: Int {
  bit      | "bits"           | 1
  byte     | "bytes"          | 8
  octet    | "Octets long"    | 8
  word     | "32-bit words"   | 32
  block    | "3-octet blocks" | 24
}

table Style | plus: Str | minus: Str | times: Str {
  spaced    | " + "     | " - "      | " * "
  tight     | "+"       | "-"        | "*"
  letter    | " +"      | " -"       | " x "
  cross     | "+ "      | "- "       | " × "
}

type Small = Int where 0 <= it <= 12

type Amount =
  | field(Source)
  | number(Small)
  | sum(Amount, Amount)
  | difference(Amount, Amount)
  | scaled(Small, Amount)
  | repeated(Amount, Small)

fn Amount.value(self, values: [Small]) -> Integer {
  match self {
    :field(source) => Integer.from_int(values[Int(source)])
    :number(number) => Integer.from_int(number)
    :sum(left, right) => left.value(values).add(right.value(values))
    :difference(left, right) => left.value(values).sub(right.value(values))
    :scaled(factor, inner) | :repeated(inner, factor) => inner.value(values).mul_int(factor)
  }
}

// It has only the parentheses that it needs, so the reader has to know what binds tighter.
fn Amount.written(self, style: Style) -> Text {
  match self {
    :field(source) => if style is :spaced { source.label } else { source.typed }
    :number(number) => "{number}"
    :sum(left, right) => left.written(style) + style.plus + right.written(style)
    :difference(left, right) => left.written(style) + style.minus + right.grouped(style)
    :scaled(factor, inner) => "{factor}{style.times}{inner.grouped(style)}"
    :repeated(inner, factor) => "{inner.grouped(style)}{style.times}{factor}"
  }
}

fn Amount.grouped(self, style: Style) -> Text {
  if self is :sum(_, _) | :difference(_, _) { "({@written(style)})" } else { @written(style) }
}

fn Amount.is_constant(self) -> Bool {
  Source.all.all(source => {
    @value(Source.all.map(other => Small(if other == source { 1 } else { 0 }))) == @value([0; 7])
  })
}

fn check_length(amount: Amount, unit: Unit, style: Style, values: [Small]) {
  labels = Source.all.map(source => "{source.label}")
    + ["Value ({amount.written(style)} {unit.text})", "End"]
  drawing = draw_bytes(labels)
  bits = amount.value(values).mul_int(unit.bits)

  // "(first bytes)" may be plain English, so it isn't arithmetic.
  if amount is :field(:first | :last) and unit.bits <= 8 { return }

  // A constant is a width, which has to be the one that's drawn.
  if amount.is_constant() {
    layout = layout_of(drawing) catch _ { return }
    expect bits.to_int() == 8 and layout.fields[7].width == :fixed(8)
    return
  }

  layout = layout_of(drawing)
  header = values.map(value => value.hex(2)).join("")
  if bits.negative {
    complaint = decode(layout, header, false) catch e { e.message }
    expect complaint.starts_with("`Value` has a negative length") and complaint.ends_with(" {bits}")
  } else if not bits.is_zero() {
    expect decode(layout, header, false) fails BadMessage {
      message: "the sample ends too soon: `Value` has 0 of its {bits} bits",
    }
  }

  if bits.to_int() is some(size) and 0 <= size <= 4096 and size % 4 == 0 {
    digits = "a".repeat(size / 4)
    given = Source.all.map(source => "{source.label} = {values[Int(source)]}\n").join("")
    lines = "{given}Value = 0x{digits}\nEnd = 255\n"
    expect decode(layout, "{header}{digits}ff", false) == lines
    expect build(layout, lines) == "{header}{digits}ff\n"
    expect build(layout, lines.replace("0x", "0xa")) fails BadMessage { .. }
    expect decode(layout, "{header}{digits}aff", false) fails BadMessage { .. }
  }
}

test "a field has the size that its length's arithmetic gives" (
  amount: Amount,
  unit: Unit,
  values: [Small; 7],
) {
  for style in Style.all { check_length(amount, unit, style, values) }
}

test "a length is followed even if its fields' names are words of a remark" {
  amount: Amount = each(
    :difference(:field(:last), :field(:first)),
    :difference(:field(:last), :number(1)),
    :difference(:number(1), :field(:first)),
    :field(:optional),
  )
  check_length(amount, each(Unit.all), each(Style.all), [0, 0, 0, 1, 5, 4, 0])
}

test "a length in two boxes is used whole or refused, and never in part" {
  first = each("Size", "SIZE", "Size (high)", "Size (high byte)", "Size (of key)")
  second = each("Size", "Size (low)", "Size (8)", "Size (of value)", "Size (cont.)")
  for amount in ["Size", "2 * Size", "Kind + Size"] {
    labels: List<Text> = ["Kind", first, second, "Value ({amount} bytes)"]
    layout = layout_of(draw_bytes(labels)) catch _ { continue }
    expect (labels, layout.fields[1].width) == (labels, :fixed(16))
  }
}
