test "a track, worked by hand" {
  var writer = Writer()
  writer.add_stretch(Stretch { length: 3, order: 1 })
  writer.add_stretch(Stretch { length: 1, order: 3 })
  writer.add_interrupt(2)
  writer.add_interrupt(3)
  track = writer.finish()
  expect track.packed_stretches == [0b011_1_1_010]
  expect track.packed_interrupts == [0b010_1_0000]
  expect track.instruction_count == 4
}

test "a track gives back what was written" (entries: List<(u32, u16)>) {
  var writer = Writer(), stretches = List<Stretch>(), interrupts = List<Size>()
  var order = 0, executed = 0
  for (extra_length, skipped_orders) in entries {
    order += 1 + Int(skipped_orders)
    stretch = Stretch { length: 1 + Int(extra_length), order }
    executed += stretch.length
    writer.add_stretch(stretch)
    writer.add_interrupt(executed)
    stretches.push(stretch)
    interrupts.push(executed)
  }

  track = writer.finish()
  expect track.stretches() == stretches and track.interrupts() == interrupts
  expect track.instruction_count == executed
  expect Track.from_packed(track.packed_stretches, track.packed_interrupts) == track
}

fn is_accepted(stretches: [Positive], interrupts: [Positive]) -> Bool {
  Track.from_packed(pack(stretches), pack(interrupts)) is not none
}

fn pack(numbers: [Positive]) -> List<u8> {
  var writer = BitWriter()
  for number in numbers { gamma.put(edit writer, number) }
  writer.finish()
}

test is_accepted {
  [3, 1], [1, 2]         => true
  [3, 1], [1, 3]         => false  // The second interrupt is after the last instruction.
  [3, 1, 2], []          => false  // The second stretch has no order.
  [1 << 56, 1 << 56], [] => true
  [1 << 56, 1, 1, 1], [] => false
  [1, 1 << 56, 1, 1], [] => false
}

expect Track.from_packed([0b11_000000, 0], []) is none
expect Track.from_packed([0b11_000001], []) is none
