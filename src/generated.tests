// Generated drawings with wide fields, widths in their labels, continued boxes and several lengths.
import big { Nat }
import system
import ./build { build }
import ./decode { decode }
import ./helpers/digits { hex_of }
import ./helpers/draw_labels { Drawn, Joint, draw_labeled }
import ./helpers/draw_rows { draw_bytes }
import ./helpers/draw_widths { Paper, name_of }
import ./helpers/read_back { layout_of, refusal_of }
import ./refusal { Refusal }
import ./sample { BadMessage }

type DrawnBits = Int where 1 <= it <= 200

// `@` stands for the name, and `#` for the number of units.
table Note  | text: Str              | unit: Int | is_signed: Bool {
  bare      | "@ (#)"                | 1         | false
  in_bits   | "@ (# bits)"           | 1         | false
  in_octets | "@ (# octets)"         | 8         | false
  square    | "@ [# bytes]"          | 8         | false
  leading   | "#-bit @"              | 1         | false
  remarked  | "@ (unsigned, # bits)" | 1         | false
  marked    | "@ (signed, # bits)"   | 1         | true
  in_width  | "@ (#-bit signed)"     | 1         | true
}

type Kind =
  | unlabeled
  | labeled(Note)
  | counted(Count)  // Its length comes from the latest field of up to 4 bits that's 0 or more.

// `@` stands for the name of the field that gives the length.
table Count | text: Str            | factor: Int | extra: Int {
  in_bits   | "@ bits"             | 1           | 0
  in_bytes  | "@ bytes"            | 8           | 0
  adjusted  | "3*@+2 bits"         | 3           | 2
  in_words  | "(@+1) 16-bit words" | 16          | 16
  remainder | "15-@ octets"        | -8          | 120
}

// A value is the seed's bits, repeated as far as they're needed.
data Plan { bits: DrawnBits, kind: Kind, joint: Joint, seed: u32 }

type Plans = List<Plan> where it.size <= 24

// A field as the model has it. Its value is a string of 0s and 1s.
data Modeled { drawn: Drawn, digits: Text, is_fixed: Bool, is_signed: Bool }

fn Modeled.is_negative(self) -> Bool { @is_signed and @digits.starts_with("1") }

// Its sign, and the digits of its magnitude. Negating flips every digit before the last 1.
fn Modeled.sign_and_digits(self) -> (Text, Text) {
  if not @is_negative() { return ("", @digits) }
  last_one = @digits.find_last('1') else panic("it starts with one")
  flipped = @digits.bytes[..last_one].map(digit => if digit == '1' { "0" } else { "1" }).join("")
  ("-", "{flipped}{@digits[last_one..]}")
}

// Its line in binary, with any `extra` digits in front.
fn Modeled.in_binary(self, extra: Str = "") -> Text {
  (sign, digits) = @sign_and_digits()
  "{@drawn.name}={sign}0b{extra}{digits}\n"
}

fn labeled(note: Note, name: Str, count: Int) -> Text {
  note.text.replace("@", name).replace("#", "{count}")
}

// A short field comes first, to give lengths, and a last one fills the last hexadecimal digit.
fn model(plans: [Plan]) -> List<Modeled> {
  var fields = List<Modeled>()
  add_field(edit fields, Plan { bits: 3, kind: :unlabeled, joint: :continued, seed: 5 << 29 })
  for plan in plans { add_field(edit fields, plan) }
  bits = 4 - fields.sum(field => field.digits.size) % 4
  add_field(edit fields, Plan { bits, kind: :unlabeled, joint: :continued, seed: 0 })
  fields
}

fn add_field(edit fields: List<Modeled>, plan: Plan) {
  name = name_of(fields.size)
  var drawn = Drawn { name, label: name, bits: plan.bits, joint: plan.joint }
  if plan.kind is :labeled(note) {
    drawn.bits = drawn.bits.round_up(note.unit)
    drawn.label = labeled(note, name, drawn.bits / note.unit)
  }

  var size = drawn.bits
  if plan.kind is :counted(count) {
    source = fields.last_where(
      field => field.is_fixed and field.digits.size <= 4 and not field.is_negative()
    ) else panic("the first field is short")
    drawn.label = "{name} ({count.text.replace("@", source.drawn.name)})"
    size =
      count.factor * Int(source.digits.parse_digits(2) else panic("they're binary")) + count.extra
  }

  digits = Int(plan.seed).to_radix(2, 32).repeat(size / 32 + 1)[..size]
  is_signed = plan.kind is :labeled(note) and note.is_signed
  fields.push(Modeled { drawn, digits, is_fixed: plan.kind is not :counted(_), is_signed })
}

fn Modeled.line(self, prefers_hex: Bool) -> Text {
  (sign, digits) = @sign_and_digits()
  size = digits.size
  value = if not @is_fixed {
    if size % 4 == 0 { "0x{hex_of(digits)}" } else { "0b{digits}" }
  } else if size > 64 or prefers_hex {
    "0x{hex_of(digits.pad_start(size.round_up(4), '0'))}"
  } else {
    "{Nat.parse_radix(digits, 2, system.no_limit) else panic("they're binary")}"
  }

  "{@drawn.name} = {sign}{value}\n"
}

test "a labeled drawing is read, built and decoded as a plain model says" (
  paper: Paper,
  plans: Plans,
) {
  fields = model(plans)
  picture = draw_labeled(paper, fields.map(field => field.drawn))
  layout = layout_of(picture.text)
  expect layout.names() == fields.map(field => field.drawn.name)

  hex = hex_of(fields.map(field => field.digits).join(""))
  for prefers_hex in [false, true] {
    lines = fields.map(field => field.line(prefers_hex)).join("")
    expect decode(layout, hex, prefers_hex) == lines
    expect build(layout, lines) == "{hex}\n"
  }

  in_binary = fields.map(field => field.in_binary()).reversed().join("")
  expect build(layout, in_binary) == "{hex}\n"

  // Each length can be left out, and is worked out again.
  others = fields.filter(field => {
    not fields.any(
      other => not other.is_fixed and other.drawn.label[2..].contains(field.drawn.name)
    )
  })

  expect build(layout, others.map(field => field.line(false)).join("")) == "{hex}\n"

  // One more bit in any value is refused.
  for field in fields {
    longer = in_binary.replace(field.in_binary(), field.in_binary(extra: "1"))
    expect build(layout, longer) fails BadMessage { .. }
  }
}

test "one wrong width in a drawing is refused at its field's first line" (
  paper: Paper,
  plans: Plans,
  choice: u8,
  note: Note,
  error: i8,
) {
  var fields = model(plans).map(field => field.drawn)
  at = choice % fields.size
  Drawn { name, bits, .. } = fields[at]
  count = max(bits / note.unit + error, 0)
  if count * note.unit == bits { return }

  fields[at].label = labeled(note, name, count)
  picture = draw_labeled(paper, fields)
  expect refusal_of(picture.text) == Refusal {
    line: picture.first_lines[at],
    message: "`{name}` is labeled as {count * note.unit} bits wide, but drawn as {bits}",
  }
}

test "a wall or a corner in the middle of a bit is refused at its own line" (
  paper: Paper,
  plans: Plans,
  line_choice: u16,
  bit_choice: u8,
) {
  picture = draw_labeled(paper, model(plans).map(field => field.drawn))
  var lines = picture.text.lines().map(line => "{line}")
  at = 1 + line_choice % (lines.size - 1)
  line = lines[at]
  column = bit_choice % (line.size / paper.pitch) * paper.pitch + 1
  is_border = line.starts_with("+")
  mark = if is_border { "+" } else { "|" }
  lines[at] = line[..column] + mark + line[column + 1..]

  refusal = refusal_of(lines.join("\n"))
  expect refusal?.line == at + 1
  if not (is_border and line.has(' ')) {
    expect refusal?.message == "the `{mark}` in column {column + 1} is in the middle of a bit"
  }
}

const scraps: List<Str> = [
  "A",
  "a",
  "2",
  "8",
  " ",
  "=",
  "_",
  "-",
  ":",
  ",",
  "(",
  ")",
  "[",
  "]",
  "...",
  "*",
  "×",
  "bits",
  "in",
  "words",
  "cont",
  "(A bits)",
  "é",
  "e\u{301}",
  "\u{2011}",
  "\u{200b}",
  "\u{feff}",
]

test "whatever the labels are, build reads back what decode prints" (choices: [List<u8>; 3]) {
  labels = choices.map(label => label.first_items(8).map(at => scraps[at % scraps.size]).join(""))
  layout = layout_of(draw_bytes(labels)) catch e {
    // The walls are in the right columns, though a lone `:` may be taken for another.
    expect e.line is 3 | 5 | 7
    expect e.message.contains("column") == e.message.contains("may be a wall")
    return
  }

  // Each byte is 8, so that a field of "(A bits)" is usually a byte too.
  lines = decode(layout, "080808", false) catch e {
    if layout.fields.any(field => field.width is :computed(_)) { return }
    fail e
  }

  expect build(layout, lines) == "080808\n"
}

test "a byte-order mark isn't part of a name" {
  layout = layout_of(draw_bytes(["\u{feff}A"]))
  expect build(layout, decode(layout, "08", false)) == "08\n"
}
