// These tests run the real main on a simulated machine.
import server/scenarios { CommandResult, run_command, start_command, write_file }
import ./helpers/digits { hex_of }
import ./helpers/draw_rows { border_of, draw_lines, draw_rows, ruler_of }
import ./helpers/draw_widths { Paper, draw_widths, name_of }

const udp: Str = embed "../examples/udp.txt"
const ipv4: Str = embed "../examples/ipv4.txt"
const gre: Str = embed "../examples/gre.txt"
const ntp: Str = embed "../examples/ntp.txt"

fn with_tool(scene: fn()) {
  scenarios.run(
    main,
    autostart: false,
    files: [("udp", udp), ("ipv4", ipv4), ("gre", gre), ("ntp", ntp)],
    scene,
  )
}

fn prints(lines: [Str]) -> CommandResult { CommandResult { stdout: lines.join("\n") + "\n" } }

fn stops(exit_code: u8, message: Str) -> CommandResult {
  CommandResult { exit_code, stderr: "bitfields: {message}\n" }
}

fn is_refused_at(line: Int, result: CommandResult) -> Bool {
  result.exit_code == 3
    and result.stdout.is_empty()
    and result.stderr.starts_with("bitfields: d:{line}: ")
}

// ---- Files and the command line ----

test "one of several diagrams has to be chosen" with scenarios {
  with_tool(() => {
    write_file("notes", udp.replace("   Length   ", " Length (8) ") + udp)
    expect run_command("list notes") == prints([
      "1 (line 4): refused at line 8: `Length` is labeled as 8 bits wide, but drawn as 16",
      "2 (line 13): Source Port, Destination Port, Length, Checksum",
    ])
    expect run_command("layout notes --diagram 2") == run_command("layout udp")
    expect run_command("-d 1 decode notes 00")
      == stops(3, "notes:8: `Length` is labeled as 8 bits wide, but drawn as 16")

    advice = stops(2, "notes has 2 diagrams: see them with `list`, and choose one with --diagram N")
    expect run_command("layout notes") == advice
    expect run_command("layout notes -d 3") == advice
    expect run_command("layout notes -d 0").exit_code == 2
  })
}

test "a diagram that crosses a page is read, though the one before it is refused" with scenarios {
  request = draw_rows(16, [["      Type     | Code (4 bits)"]])
  reply = draw_rows(16, [["A|S|", "C|Y|           Window", "K|N|"]])
  page_break = "Author        Informational        [Page 3]\n\u{c}\nRFC 0000        Replies"
  last_row = "|            Checksum           |\n{border_of(16)}\n"
  with_tool(() => {
    write_file("d", "A request.\n\n{request}\nIts reply.\n\n{reply}\n{page_break}\n\n{last_row}")
    expect run_command("list d") == prints([
      "1 (line 3): refused at line 5: `Code` is labeled as 4 bits wide, but drawn as 8",
      "2 (line 10): ACK, SYN, Window, Checksum",
    ])
    expect run_command("layout d -d 2") == prints([
      "Offset  Width  Field",
      "     0      1  ACK",
      "     1      1  SYN",
      "     2     14  Window",
      "    16     16  Checksum",
      "Total: 32 bits",
    ])
  })
}

test "a file that can't be read, or has no good diagram" with scenarios {
  with_tool(() => {
    expect run_command("layout x") == stops(2, "\"x\": no such file or folder")
    write_file("x", "Just prose.\n")
    expect run_command("layout x")
      == stops(3, "x: found no diagram, which is a line of bit numbers above a border")
    write_file("x", udp.replace("Length             |", "Length            | "))
    expect run_command("layout x")
      == stops(3, "x:8: the `|` in column 32 is in the middle of a bit")
  })
}

test "a reader that goes away ends the tool with 141" with scenarios {
  with_tool(() => {
    process = start_command("layout udp")
    process.close_output()
    expect process.wait_for_exit(1m) == 141
  })
}

// ---- Layouts ----

test "layout prints offsets and widths" with scenarios {
  with_tool(() => {
    expect run_command("layout udp") == prints([
      "Offset  Width  Field",
      "     0     16  Source Port",
      "    16     16  Destination Port",
      "    32     16  Length",
      "    48     16  Checksum",
      "Total: 64 bits",
    ])
  })
}

test "offsets and widths that vary are formulas" with scenarios {
  with_tool(() => {
    expect run_command("layout ipv4").stdout.lines()[14..] == [
      "   128                       32  Destination Address",
      "   160             32*IHL - 160  Options",
      "32*IHL  8*Total Length - 32*IHL  Data",
      "Total: 8*Total Length bits",
    ]
  })
}

// ---- Decoding ----

test "decode prints each field's value" with scenarios {
  with_tool(() => {
    values =
      prints(["Source Port = 53", "Destination Port = 1024", "Length = 8", "Checksum = 65535"])
    expect run_command("decode udp 003504000008FFff") == values
    expect run_command("decode udp 0x0035, 0x0400 00:08 ff-ff") == values
    expect run_command("decode udp", input: "0035 0400\r\n0008 ffff\r\n") == values
    expect run_command("decode udp --hex 003504000008ffff").stdout.lines()[0]
      == "Source Port = 0x0035"
  })
}

// Six words of header, and two bytes of data.
const packet = "4600001a1c4640004006b1e6ac100a63ac100a0c010101006869"

test "decode follows the lengths in a sample" with scenarios {
  with_tool(() => {
    expect run_command("decode ipv4 {packet}") == prints([
      "Version = 4",
      "IHL = 6",
      "Type of Service = 0",
      "Total Length = 26",
      "Identification = 7238",
      "0 = 0",
      "DF = 1",
      "MF = 0",
      "Fragment Offset = 0",
      "Time to Live = 64",
      "Protocol = 6",
      "Header Checksum = 45542",
      "Source Address = 2886732387",
      "Destination Address = 2886732300",
      "Options = 0x01010100",
      "Data = 0x6869",
    ])
  })
}

test "a sample that isn't exactly one message is refused" with scenarios {
  with_tool(() => {
    expect run_command("decode udp 003504000008ff")
      == stops(1, "the sample ends too soon: `Checksum` has 8 of its 16 bits")
    expect run_command("decode ipv4 {packet}00")
      == stops(1, "the sample has 8 bits left after the last field")
    expect run_command("decode ipv4 44{packet[2..]}")
      == stops(1, "`Options` has a negative length, since 32*IHL - 160 is -32")
    expect run_command("decode udp 00é5")
      == stops(1, "the sample has `é`, which isn't a hexadecimal digit")
    expect run_command("decode udp 0x1 0x2")
      == stops(1, "a group of the sample's digits stops in the middle of a byte")
  })
}

test "the offset in a hex dump isn't decoded as part of the message" with scenarios {
  with_tool(() => {
    expect run_command("decode udp", input: "0x0000:  0035 0400 0008\n")
      == stops(1, "the sample has `0x0000:`, which may be a hex dump's offset")
  })
}

test "an offset with no colon isn't decoded as part of the message" with scenarios {
  with_tool(() => {
    write_file("datagram", "{udp}|{"Data ...".pad_end(63)}|\n{border_of(32)}\n")
    dump = """
      0000   00 35 04 00 00 1c ff ff 12 34 01 00 00 01 00 00
      0010   00 00 00 00 01 61 00 00 01 00 01 00
      """
    refusal = stops(1, "the sample starts with `0000`, which may be a hex dump's offset")
    expect run_command("decode datagram", input: dump) == refusal
    expect run_command("decode datagram {dump.replace("\n", " ")}") == refusal
    expect run_command("decode datagram 0000 0035 0009 ffff 2a") == prints([
      "Source Port = 0",
      "Destination Port = 53",
      "Length = 9",
      "Checksum = 65535",
      "Data = 0x2a",
    ])
  })
}

// ---- Building ----

test "build takes values in any order, under loosely spelled names" with scenarios {
  with_tool(() => {
    expect run_command(
      "build udp checksum=0xffff 'Source Port = 53' destination-port=1024 LENGTH=8"
    ) == prints(["003504000008ffff"])
  })
}

test "build needs one good value for each field" with scenarios {
  with_tool(() => {
    expect run_command("build udp length=8 checksum=0")
      == stops(1, "there's no value for `Source Port`, `Destination Port`")
    expect run_command("build udp length=8 Length=8") == stops(1, "`Length` is given twice")
    expect run_command("build udp size=8") == stops(1, "the diagram has no field called `size`")
    expect run_command("build udp 8") == stops(1, "expected NAME=VALUE, but got `8`")
    expect run_command("build udp length=65536")
      == stops(1, "65536 is too large for `Length`, which has 16 bits")
  })
}

test "build reads what decode prints" with scenarios {
  flag = each("", "--hex")
  with_tool(() => {
    values = run_command("decode ipv4 {flag} {packet}").stdout
    expect run_command("build ipv4", input: values) == prints([packet])
    expect run_command("build ipv4", input: values.replace("0x6869", "0x686900"))
      == stops(1, "`Data` has 24 bits, but its length, 8*Total Length - 32*IHL, is 16")
  })
}

test "build works out the lengths that are left out" with scenarios {
  with_tool(() => {
    lines = run_command("decode ipv4 {packet}").stdout.lines().map(line => "{line}")
    values =
      lines.filter(line => not line.starts_with("IHL") and not line.starts_with("Total")).join("\n")
    expect run_command("build ipv4", input: values) == prints([packet])
    expect run_command("build ipv4", input: values.replace("0x01010100", "0x0101"))
      == stops(1, "`Options` has 16 bits, and no `IHL` gives that length")
    expect run_command("build ipv4", input: values.replace("01010100", "01".repeat(44)))
      == stops(1, "16 is too large for `IHL`, which has 4 bits")
  })
}

test "a length may need one that's only found from a later field" with scenarios {
  with_tool(() => {
    write_file(
      "two",
      """
         0 1 2 3 4 5 6 7
        +-+-+-+-+-+-+-+-+
        |   A   |   B   |
        +-+-+-+-+-+-+-+-+
        | X (A-B bytes) |
        +-+-+-+-+-+-+-+-+
        | Y (B bytes)   |
        +-+-+-+-+-+-+-+-+
        """,
    )
    expect run_command("build two x=0xaa y=0xbbcc") == prints(["32aabbcc"])
    expect run_command("build two x=0xaa") == stops(1, "there's no value for `A`, `B`, `Y`")
    expect run_command("build two x=0xaabb y=0x a=1")
      == stops(1, "`X` has 16 bits, and no `B` gives that length")
  })
}

test "build works out a length in words, and a total that includes it" with scenarios {
  lines = [
    "|  Ver  |  Head |     Total     |",
    "+-+-+-+-+-+-+-+-+-+-+-+-+-+-+-+-+",
    "~Options (Head - 1 16-bit words)~",
    "+-+-+-+-+-+-+-+-+-+-+-+-+-+-+-+-+",
    "~ Data (Total - Head * 2 bytes) ~",
  ]
  with_tool(() => {
    write_file("d", draw_lines(lines, bits: 16))
    expect run_command("build d", input: "data = 0x010203\n\nVER=4\nOptions = 0xaabb\n")
      == prints(["4207aabb010203"])
  })
}

test "a message is never padded to fill its digits" with scenarios {
  with_tool(() => {
    write_file("five", " 0 1 2 3 4\n+-+-+-+-+-+\n|   V=2   |\n+-+-+-+-+-+\n")
    expect run_command("build five V=2=2")
      == stops(1, "the message has 5 bits, which don't fill whole hexadecimal digits")
    write_file("four", " 0 1 2 3\n+-+-+-+-+\n|   A   |\n+-+-+-+-+\n")
    expect run_command("build four a=10") == prints(["a"])
    write_file("open", " 0 1 2 3\n+-+-+-+-+\n~   A   ~\n+-+-+-+-+\n")
    refusal = stops(1, "the message has 12 bits, which isn't a whole number of bytes")
    expect run_command("layout open").stdout.ends_with("rest  A\nTotal: 0 bits, and then A\n")
    expect run_command("build open", input: "\nA = 0x1234\n\n") == prints(["1234"])
    expect run_command("build open a=0x123") == refusal
    expect run_command("decode open 123") == refusal
  })
}

// ---- Rows and borders ----

test "a tall box is refused even if no row is shorter" with scenarios {
  with_tool(() => {
    write_file("d", draw_rows(32, [
      ["", "Source Address", "", ""],
      ["", "Destination Address", "", ""],
    ]))
    expect run_command("layout d") == stops(
      3,
      "d:4: `Source Address` may be one row or several: mark its rows with `+`, or label its width",
    )

    stamp = ["", "+{"Stamp".pad_end(63)}+", ""]
    write_file("d", draw_rows(32, [
      ["", "Key (32 bits)", "", ""],
      stamp,
      ["", "Data (variable)", "", ""],
    ]))
    expect run_command("decode d 00000001 0000000000000002 abcd")
      == prints(["Key = 1", "Stamp = 2", "Data = 0xabcd"])
  })
}

test "a dotted, dashed or titled line doesn't merge two rows" with scenarios {
  with_tool(() => {
    for divider in [
      "+........... options ...........+",
      "|------------  body  -----------|",
      "|-  -  -  -  -  -  -  -  -  -  -|",
      "|  ---------------------------  |",
    ] {
      write_file("d", draw_rows(16, [["Type", divider, "Value"]]))
      expect is_refused_at(4, run_command("layout d"))
    }
  })
}

test "a ruler may count down, and an arrow doesn't divide a row" with scenarios {
  rows = draw_rows(16, [["Addr"], ["Addr (cont.)"], ["Left", "             <---->", "Right"]])
  with_tool(() => {
    write_file("d", rows.replace(ruler_of(16), " 5 4 3 2 1 0 9 8 7 6 5 4 3 2 1 0"))
    expect run_command("decode d --hex 12345678 9abc")
      == prints(["Addr = 0x12345678", "Left <----> Right = 0x9abc"])
  })
}

// ---- Names ----

test "a name may have 300 characters, and no more" with scenarios {
  with_tool(() => {
    header: List<Text> = ["{"Type".pad_end(31)}|Code"]
    start = List.filled(4, "a".repeat(60))
    write_file("d", draw_rows(32, [header, start + ["b".repeat(56), "(a remark)"]]))
    expect run_command("decode d 0001000200000003")
      == prints(["Type = 1", "Code = 2", "{start.join(" ")} {"b".repeat(56)} = 3"])

    write_file("d", draw_rows(32, [header, start + ["b".repeat(57), "(a remark)"]]))
    expect run_command("layout d")
      == stops(3, "d:6: the name that starts `{"a".repeat(20)}` has more than 300 characters")
  })
}

test "a name that's repeated below an open border counts once" with scenarios {
  with_tool(() => {
    write_file("d", draw_rows(16, [["Nonce [32 bits]", "+{" ".repeat(31)}+", "Nonce"]]))
    expect run_command("decode d 00010002") == prints(["Nonce = 65538"])
  })
}

test "a name or a remark may have a word such as `x`, `if` or `max`" with scenarios {
  with_tool(() => {
    write_file("d", draw_rows(16, [
      ["K"],
      ["Pos X (16)"],
      ["Point x2 (16)"],
      ["Flags* (16)"],
      ["Seq (16 bits, mod 256)"],
      ["Sum (zero if K)"],
      ["16-bit Max Size"],
    ]))
    expect run_command("decode d 0000 0001 0002 0003 0004 0005 0006") == prints([
      "K = 0", "Pos X = 1", "Point x2 = 2", "Flags* = 3", "Seq = 4", "Sum = 5", "Max Size = 6",
    ])
  })
}

// ---- Widths and lengths in labels ----

test "a range of bits has to be the width that's drawn" with scenarios {
  with_tool(() => {
    for (label, name) in [("Addr[15:0]", "Addr[15:0]"), ("Addr (15:0)", "Addr")] {
      write_file("d", draw_rows(32, [["{"Type".pad_end(31)}|Code"], ["{label.pad_end(15)}|Rest"]]))
      expect run_command("layout d")
        == stops(3, "d:6: `{name}` is labeled as 16 bits wide, but drawn as 8")
    }

    write_file("d", draw_rows(32, [
      ["   Addr[15:8]  |   Addr[7:0]   |  Count (0:15)"],
      ["Source [1]"],
    ]))
    expect run_command("decode d 1234000500000006")
      == prints(["Addr[15:8] = 18", "Addr[7:0] = 52", "Count = 5", "Source [1] = 6"])
  })
}

test "a range of values doesn't make a field take the rest" with scenarios {
  with_tool(() => {
    for range in [
      "(signed, -40..+85)", "(-128..-1)", "[-90..+90]", "(00h..FFh)", "(1s..60s)", "(0%..100%)",
    ] {
      write_file("d", draw_rows(16, [["Sensor"], ["Temp {range}"]]))
      expect is_refused_at(5, run_command("build d sensor=1 temp=0x123456"))
    }

    write_file("d", draw_rows(16, [["Temp (i16, -40..+85)"]]))
    expect run_command("decode d ffec") == prints(["Temp = -20"])
  })
}

test "a width is checked if it has words before its unit, or a semicolon after it" with scenarios {
  with_tool(() => {
    for note in [
      "8 signed bits",
      "24 least significant bits",
      "8 low-order bits",
      "3 unsigned bytes",
      "8; MBZ",
    ] {
      write_file("d", draw_rows(16, [["A ({note})"]]))
      expect is_refused_at(3, run_command("layout d"))
    }

    write_file("d", draw_rows(16, [
      ["A (16 signed bits)"],
      ["B (2 signed bytes)"],
      ["C (16; MBZ)"],
    ]))
    expect run_command("decode d ec01 ec01 ec01") == prints(["A = -5119", "B = -5119", "C = 60417"])
  })
}

test "square brackets are a note whichever part has the width" with scenarios {
  with_tool(() => {
    write_file("d", draw_rows(16, [["Step [16 bits, signed]"]]))
    expect run_command("decode d fffe") == prints(["Step = -2"])
  })
}

test "a count of typed items isn't read as one item" with scenarios {
  with_tool(() => {
    for note in [
      "Count u16 entries", "Count u16", "array of Count u16", "4 u16 entries", "two i16 samples",
    ] {
      write_file("d", draw_rows(16, [["Count"], ["Items ({note})"], ["Data ..."]]))
      expect is_refused_at(5, run_command("decode d 0002 0001 0002 abcd"))
    }

    write_file("d", draw_rows(16, [["Count"], ["Items (Count 16-bit words)"], ["Data ..."]]))
    expect run_command("decode d 0002 0001 0002 abcd")
      == prints(["Count = 2", "Items = 0x00010002", "Data = 0xabcd"])
  })
}

test "arithmetic beside a size isn't dropped" with scenarios {
  with_tool(() => {
    for label in [
      "Data, 4 x (Len bytes)",
      "Data (Len bytes) x4",
      "Data (Len bytes) / 2",
      "Data, Len x (16 bits)",
      "Len x (16 bits)",
      "Data (16 bits, x4)",
      "Data (Len bytes) + 4 (if Len)",
    ] {
      write_file("d", draw_rows(16, [["Len"], [label], ["Tail ..."]]))
      expect is_refused_at(5, run_command("decode d 0001 aabbccdd ee"))
    }
  })
}

// ---- Conditions ----

test "layout counts a field that may be absent by its size" with scenarios {
  with_tool(() => {
    expect run_command("layout gre") == prints([
      "                                                                Offset  Width  Field",
      "                                                                     0      1  C",
      "                                                                     1      1  R",
      "                                                                     2      1  K",
      "                                                                     3      1  S",
      "                                                                     4      9  Reserved",
      "                                                                    13      3  Ver",
      "                                                                    16     16  Protocol Type",
      "                                                                    32     16  Checksum (if C or R)",
      "                                                   size(Checksum) + 32     16  Offset (if C or R)",
      "                                    size(Checksum) + size(Offset) + 32     32  Key (if K)",
      "                        size(Checksum) + size(Offset) + size(Key) + 32     32  Sequence Number (if S)",
      "size(Checksum) + size(Offset) + size(Key) + size(Sequence Number) + 32   rest  Payload",
      "Total: size(Checksum) + size(Offset) + size(Key) + size(Sequence Number) + 32 bits, and then Payload",
    ])

    write_file("d", draw_rows(32, [
      ["{"K".pad_end(31)}|Len"],
      ["Value (4 - Len bytes)"],
      ["Pad (Len bytes, if K  >  0x1)"],
      ["Pad (if K)"],
      ["Tail (Len - 8 bytes)"],
      ["Data ... (if K=0)"],
    ]))
    expect run_command("layout d") == prints([
      "                              Offset        Width  Field",
      "                                   0           16  K",
      "                                  16           16  Len",
      "                                  32  -8*Len + 32  Value",
      "                         -8*Len + 64        8*Len  Pad (if K > 0x1)",
      "              size(Pad) - 8*Len + 64           32  Pad 2 (if K)",
      "size(Pad) + size(Pad 2) - 8*Len + 64   8*Len - 64  Tail",
      "             size(Pad) + size(Pad 2)         rest  Data (if K=0)",
      "Total: size(Pad) + size(Pad 2) bits, and then Data",
    ])
    expect run_command("list d") == prints(["1 (line 2): K, Len, Value, Pad, Pad 2, Tail, Data"])
  })
}

test "GRE has the fields that its flags say" with scenarios {
  with_tool(() => {
    expect run_command("decode gre 3000 0800 0000002a 00000007 4500") == prints([
      "C = 0",
      "R = 0",
      "K = 1",
      "S = 1",
      "Reserved = 0",
      "Ver = 0",
      "Protocol Type = 2048",
      "Key = 42",
      "Sequence Number = 7",
      "Payload = 0x4500",
    ])

    values = "c=0 r=0 s=0 reserved=0 ver=0 protocol_type=0x0800 payload=0x4500"
    expect run_command("build gre {values} k=1 key=42") == prints(["200008000000002a4500"])
    expect run_command("build gre {values} k=1") == stops(1, "there's no value for `Key`")
    expect run_command("build gre {values} k=0 key=42")
      == stops(1, "`Key` can't have a value, since it's only there if K")
  })
}

test "WebSocket has a longer length only if Len says so" with scenarios {
  with_tool(() => {
    write_file("d", draw_rows(32, [
      ["F| RSV | Opcode|M|     Len     |      Len16 (if Len==126)"],
      ["Len64 (64 bits)", "+{" ".repeat(63)}+", "(if Len = 0x7f)"],
      ["Masking Key (if M)"],
      ["Payload (variable)"],
    ]))
    expect run_command("decode d '81 85 37 fa 21 3d 7f 9f 4d 51 58'") == prints([
      "F = 1",
      "RSV = 0",
      "Opcode = 1",
      "M = 1",
      "Len = 5",
      "Masking Key = 939139389",
      "Payload = 0x7f9f4d5158",
    ])
    expect run_command("decode d 817f 0000000000000001 aa").stdout.lines()[4..]
      == ["Len = 127", "Len64 = 1", "Payload = 0xaa"]
  })
}

test "an absent field fails every test, and counts as 0 in a length" with scenarios {
  with_tool(() => {
    write_file("d", draw_rows(32, [
      ["O|T|    Ver    |  Size (if O)  |          Kind (if T)"],
      ["   Reserved (if Kind != 5)     |            Reserved"],
      ["Tag (if Ver >= 2 or O and T)"],
      ["Pad (Size bytes)"],
      ["Extra (Ver - 3 bytes) (if Ver > 2)"],
    ]))
    expect run_command("decode d 02 0009 00000001")
      == prints(["O = 0", "T = 0", "Ver = 2", "Reserved 2 = 9", "Tag = 1", "Pad = 0x"])
    expect run_command("build d o=1 t=1 ver=1 kind=4 reserved=7 reserved_2=9 tag=1 pad=0xaabb")
      == prints(["c10200040007000900000001aabb"])
  })
}

test "a length that's tested has to be given" with scenarios {
  with_tool(() => {
    write_file("d", draw_rows(32, [
      ["Ver| T |  TKL  |      Code     |           Message ID"],
      ["Token (TKL bytes, if TKL > 0)"],
    ]))
    expect run_command("build d ver=1 t=0 code=1 message_id=7 token=0xbeef")
      == stops(1, "there's no value for `TKL`, which a condition tests")
  })
}

test "a test's number has to fit its field" with scenarios {
  with_tool(() => {
    write_file("d", draw_rows(32, [["  Type |  Length"], ["Extension (if Type = 16)"]]))
    expect run_command("layout d")
      == stops(3, "d:6: `Extension` tests for 16, which is too large for `Type`, with its 4 bits")
  })
}

test "a test's number may be at either end of its field's range, and no further" with scenarios {
  header: List<Text> = [" Step (signed) |      Len"]
  with_tool(() => {
    write_file("d", draw_rows(16, [
      header,
      ["Low (if Step = -128)"],
      ["High (if Step >= 127)"],
      ["Full (if Len = 0xff)"],
    ]))
    expect run_command("decode d 80ff 0001 0003")
      == prints(["Step = -128", "Len = 255", "Low = 1", "Full = 3"])

    write_file("d", draw_rows(16, [header, ["Key (if Step > -129)"]]))
    expect run_command("layout d") == stops(
      3,
      "d:5: `Key` tests for -129, which is too small for `Step`, with its 8 signed bits",
    )

    write_file("d", draw_rows(16, [header, ["Key (if Len > -0)"]]))
    expect run_command("layout d")
      == stops(3, "d:5: `Key` tests `Len` with a `-`, and `Len` isn't signed")
  })
}

test "a test may have a negative number" with scenarios {
  with_tool(() => {
    write_file("d", draw_rows(16, [["Step (signed)"], ["Data ... (if Step > -1)"]]))
    expect run_command("decode d ffff") == prints(["Step = -1"])
    expect run_command("decode d 00002a") == prints(["Step = 0", "Data = 0x2a"])

    write_file("d", draw_rows(16, [
      ["Step (signed)"],
      ["Key (if Step = -1)"],
      ["Data ... (if Step > -1)"],
    ]))
    expect run_command("decode d ffff 002a") == prints(["Step = -1", "Key = 42"])
    expect run_command("build d step=-1 key=42") == prints(["ffff002a"])

    write_file("d", draw_rows(16, [["Step"], ["Data ... (if Step > -1)"]]))
    expect is_refused_at(5, run_command("layout d"))
  })
}

test "a condition that isn't written as one isn't dropped" with scenarios {
  with_tool(() => {
    flags = "K|S|          Reserved"
    for label in ["Key (16 bits; if K)", "Key, if K", "Key (iff K)", "Key (if K, S = 1)"] {
      write_file("d", draw_rows(16, [[flags], [label]]))
      refusal = run_command("decode d 0000 002a")
      expect is_refused_at(5, refusal) and refusal.stderr.contains("such as `(if K)`")
    }

    write_file("d", draw_rows(16, [[flags], ["IF Index"], ["Key (if K, MBZ)"]]))
    expect run_command("decode d 0000 002a")
      == prints(["K = 0", "S = 0", "Reserved = 0", "IF Index = 42"])
  })
}

// ---- Signed fields ----

test "NTP's Precision is negative" with scenarios {
  with_tool(() => {
    expect run_command("decode ntp 240206ec")
      == prints(["LI = 0", "VN = 4", "Mode = 4", "Stratum = 2", "Poll = 6", "Precision = -20"])

    build = "build ntp li=0 vn=4 mode=4 poll=6"
    expect run_command("{build} stratum=2 precision=-20") == prints(["240206ec"])
    expect run_command("{build} stratum=2 precision=236")
      == stops(1, "236 is too large for `Precision`, which has 8 signed bits")
    expect run_command("{build} stratum=-2 precision=-20")
      == stops(1, "`Stratum` needs a number such as 12, 0xc or 0b1100, and not `-2`")

    write_file("plain", ntp.replace("(signed)", "        "))
    for command in ["layout", "list"] {
      expect run_command("{command} ntp") == run_command("{command} plain")
    }
  })
}

test "a negative number in hexadecimal is padded to its field's width" with scenarios {
  with_tool(() => {
    write_file("d", draw_rows(32, [[" Fraction Lost |         Packets Lost (24 bits, Signed)"]]))
    expect run_command("decode d --hex 80fffffe")
      == prints(["Fraction Lost = 0x80", "Packets Lost = -0x000002"])
  })
}

test "a signed field may have any width, and its value any base" with scenarios {
  with_tool(() => {
    open = "+{" ".repeat(63)}+"
    write_file("d", draw_rows(32, [
      ["Drift", open, "", open, "(signed)"],
      ["     Step (signed)     |     Trim (signed)     | Gain (signed)"],
    ]))
    expect run_command("decode d ffffffffffffffffffffff00 f9c06480")
      == prints(["Drift = -0x000000000000000000000100", "Step = -100", "Trim = 100", "Gain = -128"])
    expect run_command("build d drift=-1 step=-0x14 trim=-0b11 gain=-0")
      == prints(["fffffffffffffffffffffffffecffd00"])
  })
}

test "only a fixed field with a mark is signed" with scenarios {
  with_tool(() => {
    rows = draw_rows(32, [
      ["           Left (i16)          |     Right (16-bit signed)"],
      ["          int16_t tilt         |        Count (unsigned)"],
      ["          Signed Data          |   Tag (signed by the sender)"],
    ])
    write_file("d", "{rows}~{"Blob (variable) (signed)".pad_end(63)}~\n{border_of(32)}\n")
    expect run_command("decode d fffe ff00 ffff ffff 8000 fffe ff") == prints([
      "Left = -2",
      "Right = -256",
      "int16_t tilt = -1",
      "Count = 65535",
      "Signed Data = 32768",
      "Tag = 65534",
      "Blob = 0xff",
    ])
  })
}

test "a field that's said not to be signed isn't decoded as signed" with scenarios {
  with_tool(() => {
    for label in ["A (16 bits not signed)", "A (16-bit non-signed)", "unsigned int16 a"] {
      write_file("d", draw_rows(16, [[label]]))
      expect is_refused_at(3, run_command("decode d ec01"))
    }
  })
}

// ---- Generated drawings ----

type DrawnWidth = Int where 1 <= it <= 60

// A field, and a number whose lowest bits are its value.
data Sketched { width: DrawnWidth, seed: u64 }

// The model keeps a message as a string of 0s and 1s. Its first field counts the bytes of its last.
test "any drawing is read, built and decoded as a plain model says" (
  paper: Paper,
  sketched: List<Sketched>,
  tail: List<u8>,
) with scenarios {
  bytes = tail.first_items(7)
  var fields = sketched.first_items(100)
    .map(field => (Int(field.width), Int(field.seed >> 4) % (1 << field.width)))
  fields.insert(0, (3, bytes.size))
  used = fields.sum(field => field.0)
  fields.push((paper.row_bits - used % paper.row_bits, 1))

  var table = List<Text>(), values = List<Text>(), digits = ""
  for at, (width, value) in fields {
    table.push("{digits.size} {width} {name_of(at)}")
    values.push("{name_of(at)} = {value}")
    digits.add(value.to_radix(2, width))
  }

  tail_hex = bytes.map(byte => Int(byte).hex(2)).join("")
  table.push("{digits.size} 8*AA Tail")
  values.push("Tail = 0x{tail_hex}")
  hex = hex_of(digits) + tail_hex

  with_tool(() => {
    write_file("drawn", draw_widths(paper, fields.map(field => field.0), "Tail(AA bytes)"))
    printed = run_command("layout drawn").stdout.lines().map(line => line.words().list().join(" "))
    expect printed == ["Offset Width Field"] + table + ["Total: 8*AA + {digits.size} bits"]
    expect run_command("build drawn", input: values.join("\n")) == prints([hex])
    expect run_command("build drawn", input: values[1..].reversed().join("\n")) == prints([hex])
    expect run_command("decode drawn {hex}") == CommandResult { stdout: values.join("\n") + "\n" }
  })
}
