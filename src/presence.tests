// Generated drawings with conditions and signs, against a plain model that goes by the tickets'
// words.
import ./build { build }
import ./decode { decode }
import ./helpers/digits { hex_of }
import ./helpers/draw_labels { Drawn, Joint, draw_labeled }
import ./helpers/draw_widths { Paper, name_of }
import ./helpers/read_back { layout_of }
import ./sample { BadMessage }

// Each says whether it's true of a value that's below the number, equal to it and above it.
table Sign | text: Str | truths: Str {
  alone    | ""        | "YnY"
  single   | "="       | "nYn"
  double   | " =="     | "nYn"
  unequal  | "!="      | "YnY"
  less     | " <"      | "Ynn"
  at_most  | "<="      | "YYn"
  greater  | ">"       | "nnY"
  at_least | " >="     | "nYY"
}

// `source` picks one of the earlier fixed fields.
data Check { is_after_or: Bool, source: u8, sign: Sign, number: u8, is_hex: Bool }

type Checks = List<Check> where it.size <= 4
type DrawnBits = Int where 1 <= it <= 5

// With a `length`, a field has 2 bits less than the value of the earlier field that it picks, or 6
// more if that one is signed.
data Plan { bits: DrawnBits, is_signed: Bool, length: u8?, checks: Checks, joint: Joint, seed: u32 }

type Plans = List<Plan> where it.size <= 12

data Modeled {
  drawn: Drawn,
  is_fixed: Bool,
  is_signed: Bool,
  digits: Text?,  // Its value in 0s and 1s, or none if it's absent.
  is_tested: Bool = false,
  is_measured: Bool = false,  // It gives the length of a field that's present.
}

data Model { fields: List<Modeled> = [], has_negative_length: Bool = false }

fn Modeled.value(self) -> Int? {
  digits = try @digits
  unsigned = Int(try digits.parse_digits(2))
  if @is_signed and digits.starts_with("1") { unsigned - (1 << digits.size) } else { unsigned }
}

fn Model.pick(self, choice: u8) -> Size {
  fixed = List.filled_by(@fields.size, at => at).filter(at => @fields[at].is_fixed)
  fixed[choice % fixed.size]
}

// Returns the note for these checks, and whether it's true.
fn Model.condition(edit self, checks: [Check]) -> (Text, Bool) {
  if checks.is_empty() { return ("", true) }
  var text = "", was_true = false, is_true = true
  for at, check in checks {
    if at > 0 {
      text.add(if check.is_after_or { " or " } else { " and " })
    }

    if at > 0 and check.is_after_or {
      was_true = was_true or is_true
      is_true = true
    }

    edit source = @fields[@pick(check.source)]
    source.is_tested = true
    span = 1 << source.drawn.bits
    lowest = if source.is_signed { -span / 2 } else { 0 }
    number = if check.sign is :alone { 0 } else { lowest + Int(check.number) % span }
    text.add("{source.drawn.name}{check.sign.text}")
    if check.sign is not :alone {
      if number < 0 { text.add("-") }
      text.add(if check.is_hex { "0x{number.abs().hex(1)}" } else { "{number.abs()}" })
    }

    passes = source.value() is some(value) and check.sign.truths[(value - number).sign() + 1] == 'Y'
    is_true = is_true and passes
  }

  (" (if {text})", was_true or is_true)
}

fn Model.add(edit self, plan: Plan, takes_rest: Bool = false) {
  name = name_of(@fields.size)
  (note, is_present) = @condition(plan.checks)
  var label = "{name}{note}", size = Int(plan.bits)
  if plan.is_signed { label.add(" (signed)") }
  if takes_rest {
    label.add(" (variable)")
    size = 4 * Int(plan.seed % 4)
  } else if plan.length is some(choice) {
    edit source = @fields[@pick(choice)]
    label.add(" ({source.drawn.name}{if source.is_signed { "+6" } else { "-2" }} bits)")
    size = (source.value() else 0) + if source.is_signed { 6 } else { -2 }
    if is_present { source.is_measured = true }
    if is_present and size < 0 { @has_negative_length = true }
  }

  digits = Int(plan.seed).to_radix(2, 32).last_bytes(max(size, 0))
  is_fixed = plan.length is none and not takes_rest
  @fields.push(Modeled {
    drawn: Drawn { name, label, bits: plan.bits, joint: plan.joint },
    is_fixed,
    is_signed: is_fixed and plan.is_signed,
    digits: if is_present { "{digits}" } else { none },
  })
}

fn Model.digits(self) -> Text { @fields.filter_map(field => field.digits).join("") }

fn plain(bits: DrawnBits, seed: u32) -> Plan {
  Plan { bits, is_signed: false, length: none, checks: [], joint: :continued, seed }
}

fn Modeled.line(self) -> Text {
  digits = @digits else return ""
  if @is_fixed and @value() is some(value) { return "{@drawn.name} = {value}\n" }
  "{@drawn.name} = {if digits.size % 4 == 0 { "0x{hex_of(digits)}" } else { "0b{digits}" }}\n"
}

test "a drawing with conditions is read, built and decoded as a plain model says" (
  paper: Paper,
  first: u32,
  plans: Plans,
  rest: Plan?,
) {
  var model = Model {}
  model.add(plain(3, first))
  for plan in plans { model.add(plan) }
  model.add(plain(4 - model.digits().size % 4, 0))  // This fills the last hexadecimal digit.
  if rest is some(plan) { model.add(plan, takes_rest: true) }

  fields = model.fields
  picture = draw_labeled(paper, fields.map(field => field.drawn))
  layout = layout_of(picture.text)
  hex = hex_of(model.digits())
  lines = fields.map(field => field.line()).join("")
  has_rest = rest is not none and fields[fields.size - 1].digits is not none
  if model.has_negative_length or (has_rest and hex.size % 2 == 1) {
    expect decode(layout, hex, false) fails BadMessage { .. }
    expect build(layout, lines) fails BadMessage { .. }
    return
  }

  expect decode(layout, hex, false) == lines
  expect build(layout, lines) == "{hex}\n"
  if not has_rest {
    expect decode(layout, "{hex}00", false) fails BadMessage { .. }
  }

  // Each present field is left out, and each absent one is given.
  for field in fields {
    name = field.drawn.name
    changed = if field.digits is none {
      "{lines}{name} = {if field.is_fixed { "0" } else { "0x" }}"
    } else {
      lines.replace(field.line(), "")
    }

    answer = build(layout, changed) catch e { e.message }
    if field.digits is not none and field.is_measured and not field.is_tested {
      expect answer == "{hex}\n"
    } else {
      expect answer.contains("`{name}`")
    }
  }
}
