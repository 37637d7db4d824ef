// With only a few addresses, generated events often conflict.
type Address = u32 where it < 4
type Event = compute(CoreId) | read(CoreId, u32) | write(CoreId, u32)

fn record(events: [Event], bank_count: BankCount = 16) -> List<List<Stretch>> {
  var recorder = Recorder(bank_count)
  for event in events {
    match event {
      :compute(core) => recorder.note_instruction(core, none)
      :read(core, address) => recorder.note_instruction(core, Access { address, loaded: 0 })
      :write(core, address) => recorder.note_instruction(core, Access { address, stored: 0 })
    }
  }

  recorder.finish().map(logged => logged.stretches())
}

// Shows each core's stretches as length@order.
fn summary(events: [Event]) -> Text {
  record(events)
    .map(stretches => stretches.map(stretch => "{stretch.length}@{stretch.order}").join(" "))
    .join("|")
}

test summary {
  []                                       => "|||"
  [:read(0, 7), :read(1, 7), :compute(0), :read(0, 7)] => "3@1|1@1||"
  [:write(0, 7), :write(1, 8), :read(0, 7), :write(0, 7)] => "3@1|1@1||"
  [:write(0, 7), :compute(0), :read(1, 7), :compute(0)] => "2@1 1@2|1@2||"
  [:read(0, 7), :read(1, 7), :write(2, 7), :write(3, 7)] => "1@1|1@1|1@2|1@3"

  // Core 2's read has to follow a write that's no longer in any filter.
  [:write(0, 7), :read(1, 7), :read(2, 7)] => "1@1|1@2|1@2|"
}

// The plain version of the rule: it compares every pair of events by their exact addresses.
fn expect_conflicts_in_order(events: [Event], bank_count: BankCount) {
  var orders_left = record(events, bank_count).map(
    stretches => stretches
      .flat_map(stretch => List.filled(stretch.length, stretch.order))
      .reversed()
  )
  var orders = List<Int>()
  for event in events {
    core = match event {
      :compute(id) | :read(id, _) | :write(id, _) => id
    }

    orders.push(orders_left[core].pop() else panic("an instruction wasn't logged"))
  }

  expect orders_left.all(left => left.is_empty())
  for later in 0..events.size {
    for earlier in 0..later {
      if conflict(events[earlier], events[later]) { expect orders[earlier] < orders[later] }
    }
  }
}

fn conflict(first: Event, second: Event) -> Bool {
  match (first, second) {
    (:write(a, x), :read(b, y) | :write(b, y)) | (:read(a, x), :write(b, y)) => a != b and x == y
    else => false
  }
}

test "conflicts are logged in order" (accesses: List<(CoreId, Address, Bool)>, banks: BankCount) {
  events = accesses.map(((core, address, is_write)) => if is_write {
    Event.write(core, address)
  } else {
    Event.read(core, address)
  })

  expect_conflicts_in_order(events, banks)
}

test "false alarms lengthen the log, and hide no conflict" {
  var events = List.filled_by(400, i => Event.write(i % 4, u32(i)))
  stretch_counts = [1, 64].map(banks => record(events, banks).sum(stretches => stretches.size))
  expect stretch_counts[0] > 4 * stretch_counts[1]

  events.append(List.filled_by(400, i => Event.read((i + 1) % 4, u32(i))))
  expect_conflicts_in_order(events, each(1, 64))
}

test "a core can be ordered after all the others" {
  var recorder = Recorder(16)
  for core in 0..core_count { recorder.note_instruction(core, none) }
  recorder.order_last(1)
  expect recorder.finish().map(logged => logged.stretches()[0].order) == [1, 2, 1, 1]
}
