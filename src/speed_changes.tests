// The plain way to keep changes, which is a slot for every time.
fn expect_slots(changes: SpeedChanges, slots: [Speeds?]) {
  for time, slot in slots {
    expect changes.at(time) == slot
    expect changes.time_after(time)
      == slots[time + 1..].find_where(later => later is not none).map(gap => time + 1 + gap)
  }

  expect changes.at(slots.size) is none and changes.time_after(slots.size) is none
}

test "a change replaces those at its time or later, and leaves a copy alone" (times: List<u8>) {
  var changes = SpeedChanges(Speeds {}), slots: List<Speeds?> = [Speeds {}]
  for number, time in times {
    (earlier, earlier_slots) = (copy changes, copy slots)
    changes.set(time, Speeds { seed: number + 1 })
    slots.truncate(time)
    slots.grow_to(time, none)
    slots.push(Speeds { seed: number + 1 })
    expect_slots(changes, slots)
    expect_slots(earlier, earlier_slots)
  }
}
