// Turns assembly text into program bytes.
//
//   flags = 8                  ; a name for a number
//   wait:                      ; a name for the next instruction
//     load r1, r2 + flags      ; x is a sum of numbers, names and at most one register
//     jump_eq r1, r0, wait

import ./instruction { Instruction, Opcode, Register }

pub table Mistake | message: Str {
  bad_name        | "can't be a name"
  repeated_name   | "is defined twice"
  unknown_opcode  | "isn't an opcode"
  operand_count   | "has the wrong number of operands"
  bad_register    | "isn't a register"
  two_registers   | "has more than one register"
  bad_value       | "isn't a 32-bit number or a known name"
}

pub data BadAssembly { line_number: Int, text: Text, mistake: Mistake }

pub BadAssembly is Shown {
  fn text(self) -> Text { "line {@line_number}: \"{@text}\" {@mistake.message}" }
}

// A line that holds an instruction, without its label or comment.
type Line { number: Int, text: Str }

type Names = Map<Text, u32>

pub fn assemble(source: Str) -> List<u8> fails BadAssembly {
  // `lines` doesn't end one at a lone carriage return.
  with_line_feeds = source.replace("\r\n", "\n").replace("\r", "\n")

  // Names are collected first, so that a jump can go forward.
  var names = Names(), lines = List<Line>()
  for index, text in with_line_feeds.lines() {
    var line = Line { number: index + 1, text: text.cut(';').0.trim() }
    if line.text.cut(':') is (label, some(rest)) {
      line.define(edit names, label.trim(), u32(lines.size))
      line = Line { ..line, text: rest.trim() }
    }

    if line.text.cut('=') is (name, some(value)) {
      line.define(edit names, name.trim(), line.value(value.trim(), names))
    } else if not line.text.is_empty() {
      lines.push(line)
    }
  }

  var code = List<u8>()
  for line in lines { code.extend(line.instruction(names).encode()) }
  code
}

fn Line.define(self, edit names: Names, name: Str, value: u32) {
  if not is_name(name) { fail @error(name, :bad_name) }
  if names.has(name) { fail @error(name, :repeated_name) }
  names[name] = value
}

fn Line.instruction(self, names: Names) -> Instruction {
  mnemonic = @text.words().first() else panic("blank lines were left out")
  opcode = Opcode.from_name(mnemonic) else fail @error(mnemonic, :unknown_opcode)
  rest = @text.trim_prefix(mnemonic)
  operands: List<Str> = if rest.is_empty() { [] } else { rest.split(',').map(part => part.trim()) }
  if operands.size != opcode.form.operand_count { fail @error(mnemonic, :operand_count) }

  var parsed = Instruction { opcode }
  if opcode.form is :a | :a_x | :a_b_x { parsed.a = @register(operands[0]) }
  if opcode.form is :a_b_x { parsed.b = @register(operands[1]) }
  if opcode.form is :x | :a_x | :a_b_x {
    (parsed.c, parsed.constant) = @sum(operands[operands.size - 1], names)
  }

  parsed
}

// Splits an operand such as "r2 + flags + 1" into its register and its constant.
fn Line.sum(self, operand: Str, names: Names) -> (Register, u32) {
  var base: Register? = none
  var constant = u32(0)
  for term in operand.split('+') {
    if parse_register(term.trim()) is some(register) {
      if base is not none { fail @error(operand, :two_registers) }
      base = register
    } else {
      // This wraps as the cores' own arithmetic does, which is what makes "+ -1" subtract.
      constant = constant +% @value(term.trim(), names)
    }
  }

  (base else 0, constant)
}

fn Line.register(self, word: Str) -> Register {
  parse_register(word) else fail @error(word, :bad_register)
}

fn Line.value(self, word: Str, names: Names) -> u32 {
  parse_number(word) else names.get(word) else fail @error(word, :bad_value)
}

fn Line.error(self, text: Str, mistake: Mistake) -> BadAssembly {
  BadAssembly { line_number: @number, text, mistake }
}

fn is_name(word: Str) -> Bool {
  first = word.get(0) else return false
  if first.is_digit() or parse_register(word) is not none { return false }
  word.bytes.all(byte => byte.is_letter() or byte.is_digit() or byte == '_')
}

fn parse_register(word: Str) -> Register? { Register.of(try (try word.strip_prefix("r")).to_u64()) }

// A negative number stands for its two's complement.
fn parse_number(word: Str) -> u32? {
  if word.strip_prefix("0x") is some(digits) { return u32.of(try digits.parse_digits(16)) }
  number = try word.to_int()
  if number < 0 { u32.wrap(try i32.of(number)) } else { u32.of(number) }
}
