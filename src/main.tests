// These tests run the real main on a simulated machine.
import server/scenarios { CommandResult, run_command, start_command, write_file }

const udp: Str = embed "../examples/udp.txt"

fn with_tool(scene: fn()) {
  scenarios.run(main, autostart: false, files: [("udp", udp)], scene)
}

fn prints(lines: [Str]) -> CommandResult { CommandResult { stdout: lines.join("\n") + "\n" } }

fn stops(exit_code: u8, message: Str) -> CommandResult {
  CommandResult { exit_code, stderr: "bitfields: {message}\n" }
}

test "layout prints offsets and widths" with scenarios {
  with_tool(() => {
    expect run_command("layout udp") == prints([
      "Offset  Width  Field",
      "     0     16  Source Port",
      "    16     16  Destination Port",
      "    32     16  Length",
      "    48     16  Checksum",
      "Total: 64 bits",
    ])
  })
}

test "a file that can't be read, or has no good diagram" with scenarios {
  with_tool(() => {
    expect run_command("layout x") == stops(2, "\"x\": no such file or folder")
    write_file("x", "Just prose.\n")
    expect run_command("layout x")
      == stops(3, "x: found no diagram, which is a line of bit numbers above a border")
    write_file("x", udp.replace("Length             |", "Length            | "))
    expect run_command("layout x")
      == stops(3, "x:8: the `|` in column 32 is in the middle of a bit")
  })
}

test "a reader that goes away ends the tool with 141" with scenarios {
  with_tool(() => {
    process = start_command("layout udp")
    process.close_output()
    expect process.wait_for_exit(1m) == 141
  })
}
