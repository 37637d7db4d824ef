// Core 0 has one stretch of three instructions, and an interrupt after the second.
fn sample() -> RaceLog {
  var writer = track.Writer()
  writer.add_stretch(Stretch { length: 3, order: 1 })
  writer.add_interrupt(2)
  empty = track.Writer().finish()
  RaceLog([writer.finish(), empty, empty, empty], 0x0102, 0x0304)
}

fn with_checksum(bytes: [u8]) -> List<u8> { concat([bytes, crc.crc32(0, bytes).le_bytes()]) }

const header: [u8] = ['R', 'A', 'C', 'E', 2, 2, 1, 0, 0, 0, 0, 0, 0, 4, 3, 0, 0, 0, 0, 0, 0]

test "the format, worked by hand" {
  bytes = with_checksum(concat([header, [1, 0b011_1_0000, 1, 0b010_00000, 0, 0, 0, 0, 0, 0]]))
  expect sample().to_bytes() == bytes
  expect RaceLog.from_bytes(bytes) == sample()
}

fn refusal(bytes: [u8]) -> BadLog? {
  _ = RaceLog.from_bytes(bytes) catch error { return error }
  none
}

test "a log that's cut short, or has any bit flipped, is refused" {
  bytes = sample().to_bytes()
  for offset in 0..bytes.size {
    expected: BadLog = if offset < 5 { :unknown_format } else { :damaged }
    expect refusal(bytes[..offset]) == expected
    for bit in 0..8 {
      var flipped = copy bytes
      flipped[offset] ^= u8(1) << bit
      expect refusal(flipped) == expected
    }
  }
}

test "a right checksum doesn't excuse wrong contents" {
  expect refusal(with_checksum(concat([header, [0, 0, 0, 0, 0, 0, 0, 0]]))) is none
  expect refusal(with_checksum(concat([header, [0, 0, 0, 0, 0, 0, 0]]))) == :damaged
  expect refusal(with_checksum(concat([header, [0, 0, 0, 0, 0, 0, 0, 0, 0]]))) == :damaged
  expect refusal(with_checksum(concat([header, [1, 0x80, 0, 0, 0, 0, 0, 0, 0]]))) == :damaged
}

test "a version that's unknown is refused, even with a right checksum" {
  var bytes = concat([header, [0, 0, 0, 0, 0, 0, 0, 0]])
  bytes[4] = each(0, 3, 255)
  expect refusal(with_checksum(bytes)) == :unknown_format
}

test "a log of either version checks the end of its run" {
  program = machine.Program([0; 8], [0])
  var halted = Machine(program)
  _ = halted.step(0)
  (version, final_digest): (Version, u64) = each((1, halted.partial_digest()), (2, halted.digest()))
  log = RaceLog { ..sample(), version, final_digest }
  expect log.ends_with(halted) and not log.ends_with(Machine(program))
}
