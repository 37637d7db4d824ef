// Watches the cores' accesses, cuts each core's run into stretches, and gives each one an order.
//
// Two accesses conflict if different cores make them to the same word, and at least one writes. The
// later one's stretch always gets the higher order, because of two things that happen before it's
// noted:
//
// 1. Any other core whose filters might hold a conflicting access has its stretch closed. That
//    empties the filters, so the stretch leaves its order on the banks that it used.
// 2. The accessing core's own stretch is raised above the order that's been left on the bank.
//    That's safe, since nothing has been ordered after a stretch that's still open.

import arrays
import ./filter { BankCount, Filter, Probe, max_banks }
import ./gamma { Positive }
import ./machine { Access, CoreId, core_count }
import ./track { Stretch, Track }

// For each bank, the highest order of any closed stretch that used it.
type BankOrders = [Size; max_banks]

// One core's open stretch, and the track that has its closed ones.
type Lane {
  reads: Filter = Filter(),
  writes: Filter = Filter(),
  length: Size = 0,
  order: Positive = 1,
  closed: track.Writer = track.Writer(),
}

pub type Recorder {
  bank_count: BankCount,
  lanes: [Lane; core_count] = [Lane {}, Lane {}, Lane {}, Lane {}],
  read_orders: BankOrders = [0; max_banks],
  write_orders: BankOrders = [0; max_banks],
}

pub fn Recorder.new(bank_count: BankCount) -> Recorder { Recorder { bank_count } }

// Adds an instruction to its core's open stretch.
pub inline fn Recorder.note_instruction(edit self, core: CoreId, access: Access?) {
  if access is some(made) {
    probe = Probe(made.address, @bank_count)
    if made.stored is none { @note_read(core, probe) } else { @note_write(core, probe) }
  }

  @lanes[core].length += 1
}

// Logs an interrupt that came just after the core's latest instruction.
pub fn Recorder.note_interrupt(edit self, core: CoreId) {
  edit lane = @lanes[core]
  lane.closed.add_interrupt(lane.closed.instruction_count + lane.length)
}

// Orders a core's open stretch after all the others, so that its latest instruction is replayed
// last.
pub fn Recorder.order_last(edit self, core: CoreId) {
  for other in 0..core_count {
    if other != core { @lanes[core].raise_above(@lanes[other].order) }
  }
}

pub fn Recorder.finish(take self) -> [Track; core_count] {
  for core in 0..core_count {
    if @lanes[core].length > 0 { @close(core) }
  }

  arrays.map(@lanes, lane => (copy lane.closed).finish())
}

fn Recorder.note_read(edit self, core: CoreId, probe: Probe) {
  for other in 0..core_count {
    if other != core and @lanes[other].writes.may_have(probe) { @close(other) }
  }

  @lanes[core].raise_above(@write_orders[probe.bank])
  @lanes[core].reads.add(probe)
}

// An atomic instruction counts as just a write, which conflicts with all that its read would.
fn Recorder.note_write(edit self, core: CoreId, probe: Probe) {
  for other in 0..core_count {
    if other != core and @lanes[other].may_have_touched(probe) { @close(other) }
  }

  @lanes[core].raise_above(max(@read_orders[probe.bank], @write_orders[probe.bank]))
  @lanes[core].writes.add(probe)
}

// Logs a core's open stretch, and starts its next one.
fn Recorder.close(edit self, core: CoreId) {
  edit lane = @lanes[core]
  lane.closed.add_stretch(Stretch { length: lane.length, order: lane.order })
  retire(edit lane.reads, lane.order, edit @read_orders)
  retire(edit lane.writes, lane.order, edit @write_orders)
  lane.length = 0
  lane.order += 1
}

// Empties a closed stretch's filter, and leaves the stretch's order on each bank that it used.
fn retire(edit accesses: Filter, order: Positive, edit orders: BankOrders) {
  for bank in accesses.used_banks { orders[bank] = max(orders[bank], order) }
  accesses.clear()
}

fn Lane.may_have_touched(self, probe: Probe) -> Bool {
  @reads.may_have(probe) or @writes.may_have(probe)
}

fn Lane.raise_above(edit self, order: Size) { @order = max(@order, order + 1) }
