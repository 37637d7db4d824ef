test "the encoding, worked by hand" {
  add = Instruction { opcode: :add, a: 1, b: 2, c: 15, constant: 0x0a0b_0c0d }
  expect add.encode() == [4, 1, 2, 15, 0x0d, 0x0c, 0x0b, 0x0a]
  expect Instruction { opcode: :resume }.encode() == [25, 0, 0, 0, 0, 0, 0, 0]
}

test "decoding undoes encoding" (instructions: List<Instruction>) {
  var code = List<u8>()
  for instruction in instructions { code.extend(instruction.encode()) }
  expect decode_all(code) == instructions
}

test "an unknown opcode or register is refused" {
  var code = [u8(0); 16]
  (offset, byte) = each((8, 26), (9, 16), (10, 16), (11, 255))
  code[offset] = u8(byte)
  expect decode_all(code) fails BadCode { offset: 8 }
}

test "an instruction that's cut short is refused" {
  expect decode_all(List.filled(each(9..16), u8(0))) fails BadCode { offset: 8 }
}
