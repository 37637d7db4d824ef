test "a track, worked by hand" {
  var writer = Writer()
  writer.add_stretch(Stretch { length: 3, order: 1 })
  writer.add_stretch(Stretch { length: 1, order: 3 })
  writer.add_interrupt(2)
  writer.add_interrupt(3)
  track = writer.finish()
  expect track.packed_stretches == [0b011_1_1_010]
  expect track.packed_interrupts == [0b010_1_0000]
  expect track.instruction_count == 4
}

test "a track gives back what was written" (entries: List<(u32, u16)>) {
  var writer = Writer(), stretches = List<Stretch>(), interrupts = List<Size>()
  var order = 0, executed = 0
  for (extra_length, skipped_orders) in entries {
    order += 1 + Int(skipped_orders)
    stretch = Stretch { length: 1 + Int(extra_length), order }
    executed += stretch.length
    writer.add_stretch(stretch)
    writer.add_interrupt(executed)
    stretches.push(stretch)
    interrupts.push(executed)
  }

  track = writer.finish()
  expect track.stretches() == stretches and track.interrupts() == interrupts
  expect track.instruction_count == executed
}
