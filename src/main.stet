// The command line. This is the only module that reads or prints anything.
import cli
import io
import system
import ./build { build }
import ./decode { decode }
import ./diagram
import ./document
import ./drawing { Drawing }
import ./layout { Layout }
import ./sample { BadMessage }

// Reads the field layout from a ruled bit diagram in a text file, and converts messages by it.
data Options {
  diagram: Position?,  // which diagram to use if the file has several, counting from 1
  command: Command,
}

type Position = Int where it >= 1

type Command =
  // print each diagram's number, and its fields or why it's refused
  | list(file: cli.File)
  // print each field's offset and width, in bits
  | layout(file: cli.File)
  // print the values in a hexadecimal sample, given as HEX or on standard input
  | decode(file: cli.File, hex: List<Text>, Style)
  // print a sample in hexadecimal, from NAME=VALUE operands or lines of standard input
  | build(file: cli.File, values: List<Text>)

data Style {
  hex: Bool,  // print numbers in hexadecimal
}

Options is cli.Cli { diagram as "-d --diagram N", command as "COMMAND" }
Style is cli.Cli { hex as "-x --hex" }

table Fault   | exit_code: u8 {
  bad_message | 1
  bad_usage   | 2
  bad_diagram | 3
  output_lost | 4
}

data Failure { fault: Fault, message: Text }

fn read_drawings(file: cli.File) -> List<Drawing> {
  bytes = io.read(file.path()) catch e { fail Failure { fault: :bad_usage, message: "{e}" } }
  drawings = document.drawings(bytes.utf8_lossy())
  if drawings.is_empty() {
    message = "{file.text()}: found no diagram, which is a line of bit numbers above a border"
    fail Failure { fault: :bad_diagram, message }
  }

  drawings
}

fn read_layout(file: cli.File, choice: Position?) -> Layout {
  drawings = read_drawings(file)
  position = choice else 1
  if position > drawings.size or (choice is none and drawings.size > 1) {
    count = drawings.size.with_noun("diagram", "diagrams")
    message = "{file.text()} has {count}: see them with `list`, and choose one with --diagram N"
    fail Failure { fault: :bad_usage, message }
  }

  diagram.read(drawings[position - 1]) catch e {
    fail Failure { fault: :bad_diagram, message: "{file.text()}:{e.line}: {e.message}" }
  }
}

fn listing(drawings: [Drawing]) -> Text {
  var lines = ""
  for at, drawing in drawings {
    summary = (diagram.read(drawing).names().join(", ")) catch e {
      "refused at line {e.line}: {e.message}"
    }

    lines.add("{at + 1} (line {drawing.ruler.number}): {summary}\n")
  }

  lines
}

// The operands, a line each, or else standard input.
fn read_input(operands: [Text]) -> Text {
  if not operands.is_empty() { return operands.join("\n") }
  bytes = io.read_stdin() catch e { fail Failure { fault: :bad_usage, message: "{e}" } }
  bytes.utf8_lossy()
}

fn answer(options: Options) -> Text {
  match options.command {
    :list(file) => listing(read_drawings(file))
    :layout(file) => read_layout(file, options.diagram).report()
    :decode(file, hex, style) =>
      decode(read_layout(file, options.diagram), read_input(hex), prefers_hex: style.hex)
    :build(file, values) => build(read_layout(file, options.diagram), read_input(values))
  }
}

fn run(options: Options) {
  output = answer(options) catch BadMessage(e) {
    fail Failure { fault: :bad_message, message: e.message }
  }

  io.with_stdout(add => add(output)) catch e {
    fail Failure { fault: :output_lost, message: "the output is incomplete: {e}" }
  }
}

fn main() -> u8 {
  options = cli.read<Options>("bitfields") catch e { return cli.report(e) }
  run(options) catch e {
    return io.report(e.fault.exit_code, "bitfields: {system.unquoted_line(e.message)}")
  }

  0
}
