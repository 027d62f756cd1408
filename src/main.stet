// The command line. This is the only module that reads or prints anything.
import cli
import io
import system
import ./diagram
import ./document
import ./layout { Layout }

// Reads the field layout from a ruled bit diagram in a text file.
data Options { command: Command }

type Command =
  | layout(file: cli.File)  // print each field's offset and width, in bits

Options is cli.Cli { command as "COMMAND" }

table Fault   | exit_code: u8 {
  bad_usage   | 2
  bad_diagram | 3
  output_lost | 4
}

data Failure { fault: Fault, message: Text }

fn read_layout(file: cli.File) -> Layout {
  bytes = io.read(file.path()) catch e { fail Failure { fault: :bad_usage, message: "{e}" } }
  [drawing, ..] = document.drawings(bytes.utf8_lossy()) else {
    message = "{file.text()}: found no diagram, which is a line of bit numbers above a border"
    fail Failure { fault: :bad_diagram, message }
  }

  diagram.read(drawing) catch e {
    fail Failure { fault: :bad_diagram, message: "{file.text()}:{e.line}: {e.message}" }
  }
}

fn run(options: Options) {
  output = match options.command {
    :layout(file) => read_layout(file).report()
  }

  io.with_stdout(add => add(output)) catch e {
    fail Failure { fault: :output_lost, message: "the output is incomplete: {e}" }
  }
}

fn main() -> u8 {
  options = cli.read<Options>("bitfields") catch e { return cli.report(e) }
  run(options) catch e {
    return io.report(e.fault.exit_code, "bitfields: {system.unquoted_line(e.message)}")
  }

  0
}
