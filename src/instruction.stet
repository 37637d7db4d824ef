// The instruction set, and its encoding. Each instruction takes eight bytes:
//
//   1 byte   the opcode, which is its position in the table below
//   3 bytes  the numbers of the registers a, b and c
//   4 bytes  a constant, lowest byte first
//
// An instruction's operand x is register c plus the constant. Register 0 is always zero, so the
// same form serves for a register, a constant, or a base with an offset.

must not panic

pub const instruction_size = 8
pub const register_count = 16

pub type Register = u8 where it < register_count

// The operands that an instruction uses, in the order that assembly text gives them.
pub table Form | operand_count: Size {
  bare         | 0
  a            | 1
  x            | 1
  a_x          | 2
  a_b_x        | 3
}

// Saved programs depend on these positions, so add new opcodes at the end.
pub table Opcode | form: Form {
  halt           | :bare
  trap           | :x
  core           | :a
  move           | :a_x
  add            | :a_b_x
  sub            | :a_b_x
  mul            | :a_b_x
  bit_and        | :a_b_x
  bit_or         | :a_b_x
  bit_xor        | :a_b_x
  shift_left     | :a_b_x
  shift_right    | :a_b_x
  load           | :a_x
  store          | :a_x
  swap           | :a_b_x
  fetch_add      | :a_b_x
  compare_swap   | :a_b_x
  jump           | :x
  call           | :a_x
  jump_eq        | :a_b_x
  jump_ne        | :a_b_x
  jump_lt        | :a_b_x
  jump_ge        | :a_b_x
  enable         | :x
  disable        | :bare
  resume         | :bare
}

pub data Instruction {
  opcode: Opcode,
  a: Register = 0,
  b: Register = 0,
  c: Register = 0,
  constant: u32 = 0,
}

// The offset is that of the instruction's first byte.
pub data BadCode { offset: Size }

pub BadCode is Shown {
  fn text(self) -> Text { "there's no valid instruction at byte {@offset}" }
}

pub fn Instruction.encode(self) -> [u8; instruction_size] {
  low_first = @constant.le_bytes()
  [u8(Int(@opcode)), @a, @b, @c, low_first[0], low_first[1], low_first[2], low_first[3]]
}

fn decode(bytes: [u8]) -> Instruction? {
  require bytes.size == instruction_size

  Instruction {
    opcode: try Opcode.all.get(bytes[0]),
    a: try Register.of(bytes[1]),
    b: try Register.of(bytes[2]),
    c: try Register.of(bytes[3]),
    constant: bytes.load_le32(4),
  }
}

pub fn decode_all(code: [u8]) -> List<Instruction> fails BadCode {
  var instructions = List<Instruction>()
  for offset in 0..code.size by instruction_size {
    bytes = code.slice(offset, offset + instruction_size) else fail BadCode { offset }
    instructions.push(decode(bytes) else fail BadCode { offset })
  }

  instructions
}
