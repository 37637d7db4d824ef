test "each form of instruction, with names, labels and comments" {
  code = assemble("""
    flags = 0x10  ; a comment may hold : and =
    top:
      core r1
      load r2, r1 + flags + -1

      jump_eq r2,r0,done
      jump top
    done: halt
    """)

  expect instruction.decode_all(code) == [
    Instruction { opcode: :core, a: 1 },
    Instruction { opcode: :load, a: 2, c: 1, constant: 15 },
    Instruction { opcode: :jump_eq, a: 2, constant: 4 },
    Instruction { opcode: :jump },
    Instruction { opcode: :halt },
  ]
}

expect assemble("add\tr1, r2, r15 + 258") == [4, 1, 2, 15, 2, 1, 0, 0]
expect assemble("").is_empty()

test "a name's value can only use earlier names, but an instruction can use any" {
  expect assemble("n = 2\nm = n\nmove r1, m + end\nend:") == [3, 1, 0, 0, 3, 0, 0, 0]
  expect complaint("m = n\nn = 2") == `line 1: "n" isn't a 32-bit number or a known name`
}

test parse_number {
  "4294967295"  => 0xffff_ffff
  "4294967296"  => none
  "-2147483648" => 0x8000_0000
  "-2147483649" => none
  "0x100000000" => none
  "0x"          => none
}

fn complaint(source: Str) -> Text {
  _ = assemble(source) catch error { return "{error}" }
  "accepted"
}

test complaint {
  "halt\nfly r1"     => `line 2: "fly" isn't an opcode`
  "add r1, r2"       => `line 1: "add" has the wrong number of operands`
  "halt r1"          => `line 1: "halt" has the wrong number of operands`
  "core r16"         => `line 1: "r16" isn't a register`
  "move r1, r2 + r3" => `line 1: "r2 + r3" has more than one register`
  "jump nowhere"     => `line 1: "nowhere" isn't a 32-bit number or a known name`
  "jump 1 +"         => `line 1: "" isn't a 32-bit number or a known name`
  "top:\ntop = 1"    => `line 2: "top" is defined twice`
  "r1: halt"         => `line 1: "r1" can't be a name`
  ": halt"           => `line 1: "" can't be a name`
  "2nd = 2"          => `line 1: "2nd" can't be a name`
}

test "a line of one character is blank, a comment or a mistake" {
  for byte in u8(0)..128 {
    line = "{Char(byte)}"
    expect (complaint(line) == "accepted") == (byte.is_space() or line == ";")
  }
}

test "a comment stops at the end of its line" {
  ending = each("\r", "\n", "\r\n")
  expect assemble("move r1, 1 ; one\rmove r2, 2\rhalt\r".replace("\r", ending))
    == assemble("move r1, 1\nmove r2, 2\nhalt")
  expect assemble("; title\rmove r1, 1\rhalt\r".replace("\r", ending))
    == assemble("move r1, 1\nhalt")
}

expect complaint("move r1, 1\r\nhalt\rbogus\n") == `line 3: "bogus" isn't an opcode`
expect complaint("halt\n\rbogus") == `line 3: "bogus" isn't an opcode`

table Ending      | text: Str {
  line_feed       | "\n"
  carriage_return | "\r"
  both            | "\r\n"
}

// The instruction is a halt. A comment may hold anything but a line's ending.
type DrawnLine { is_instruction: Bool, comment: Text?, ending: Ending }

test "each line counts once, whatever its comment and however it ends" (lines: List<DrawnLine>) {
  var source = ""
  for line in lines {
    var text = if line.is_instruction { "halt" } else { "" }
    if line.comment is some(comment) { text.add(";{comment.replace("\r", "").replace("\n", "")}") }

    // Without a space, these two endings would be one.
    if source.ends_with("\r") and text.is_empty() and line.ending is :line_feed { text.add(" ") }
    source.add(text + line.ending.text)
  }

  expect instruction.decode_all(assemble(source))
    == List.filled(lines.count(line => line.is_instruction), Instruction { opcode: :halt })
  expect complaint(source + "bogus") == "line {lines.size + 1}: \"bogus\" isn't an opcode"
}
