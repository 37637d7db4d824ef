// Watches the cores' accesses, cuts each core's run into stretches, and gives each one an order.
//
// Two accesses conflict if different cores make them to the same word, and at least one writes. The
// later one's stretch always gets the higher order, because of two things that happen before it's
// noted:
//
// 1. Any other core whose filters might hold a conflicting access has its stretch closed. That
//    empties the filters, so the stretch leaves its order on the banks that it used.
// 2. The accessing core's own stretch is raised above the order that's been left on the bank.
//    That's safe, since nothing has been ordered after a stretch that's still open.

import ./filter { BankCount, Filter, Probe, max_banks }
import ./gamma { Positive }
import ./machine { Access, CoreId, Point, Step, core_count, per_core }
import ./run
import ./track { Stretch, Track, is_last }

// For each bank, the highest order of any closed stretch that used it.
type BankOrders = [Size; max_banks]

// One core's open stretch, and the track that has its closed ones.
type Lane {
  reads: Filter = Filter(),
  writes: Filter = Filter(),
  length: Size = 0,
  order: Positive = 1,
  closed: track.Writer = track.Writer(),
}
  claim every order in @closed.orders() { order < @order }

pub type Recorder {
  pub readonly bank_count: BankCount,
  lanes: [Lane; core_count] = [Lane {}, Lane {}, Lane {}, Lane {}],
  read_orders: BankOrders = [0; max_banks],
  write_orders: BankOrders = [0; max_banks],
}

pub fn Recorder.new(bank_count: BankCount) -> Recorder { Recorder { bank_count } }

fn Recorder.next_point(self, core: CoreId) -> Point {
  Point { core, index: @lanes[core].closed.instruction_count + @lanes[core].length }
}

// Adds an instruction to its core's open stretch.
pub inline fn Recorder.note_instruction(edit self, core: CoreId, access: Access?) {
  claim @has_added(old self, core, access)

  if access is some(made) {
    probe = Probe(made.address, @bank_count)
    if made.stored is none { @note_read(core, probe) } else { @note_write(core, probe) }
  }

  @lanes[core].length += 1
}

// Logs an interrupt that came just after the core's latest instruction.
pub fn Recorder.note_interrupt(edit self, core: CoreId) {
  claim @extends(old self) and @has_same_instructions(old self)
  claim @has_added_interrupt(old self, core)

  @lanes[core].closed.add_interrupt(@next_point(core).index)
}

// Orders a core's open stretch after all the others, so that its latest instruction is replayed
// last.
pub fn Recorder.order_last(edit self, core: CoreId) {
  claim @extends(old self) and @has_same_instructions(old self)
  claim @has_same_interrupts(old self)
  claim if @logged(core) < @noted(core) { @has_put_last(core) }

  for other in 0..core_count {
    if other != core { @lanes[core].raise_above(@lanes[other].order) }
  }
}

fn Recorder.close_all(edit self) {
  claim @extends(old self) and @has_same_orders(old self)
  claim every core: CoreId { @logged(core) == (old self).noted(core) }
  claim @has_same_interrupts(old self)

  for core in 0..core_count {
    invariant @extends(old self) and @has_same_instructions(old self)

    if @lanes[core].length > 0 { @close(core) }
  }
}

pub fn Recorder.finish(take self) -> [Track; core_count] {
  claim every core, logged in result {
    logged.orders().size == (old self).noted(core)
      and logged.all_interrupts() == (old self).interrupts(core)
  }

  claim every point: Point {
    if (old self).is_noted(point) {
      result[point.core].orders()[point.index] == (old self).order_of(point)
    }
  }

  claim every core: CoreId {
    if (old self).has_put_last(core) { is_last(result, core) }
  }

  @close_all()
  tracks = per_core(core => replace(edit @lanes[core].closed, track.Writer()).finish())
  prove every core in 0..core_count, index in 0..tracks[core].orders().size {
    (old self).is_noted(Point { core, index })
      and tracks[core].orders()[index] == (old self).order_of(Point { core, index })
  }

  tracks
}

fn Recorder.note_read(edit self, core: CoreId, probe: Probe) {
  claim @extends(old self) and @has_same_instructions(old self)
  claim @has_same_interrupts(old self)
  claim @has_noted(old self, core, probe, false)

  for other in 0..core_count {
    invariant every done in 0..other {
      done == core or @lanes[done].length == 0 or not @lanes[done].writes.may_have(probe)
    }

    if other != core and @lanes[other].writes.may_have(probe) { @close(other) }
  }

  @lanes[core].raise_above(@write_orders[probe.bank])
  @lanes[core].reads.add(probe)
}

// An atomic instruction counts as just a write, which conflicts with all that its read would.
fn Recorder.note_write(edit self, core: CoreId, probe: Probe) {
  claim @extends(old self) and @has_same_instructions(old self)
  claim @has_same_interrupts(old self)
  claim @has_noted(old self, core, probe, true)

  for other in 0..core_count {
    invariant @extends(old self) and @has_same_instructions(old self)
    invariant @has_same_interrupts(old self)
    invariant every done in 0..other {
      done == core or @lanes[done].length == 0 or not @lanes[done].may_have_touched(probe)
    }

    if other != core and @lanes[other].may_have_touched(probe) { @close(other) }
  }

  @lanes[core].raise_above(max(@read_orders[probe.bank], @write_orders[probe.bank]))
  @lanes[core].writes.add(probe)
}

// Logs a core's open stretch, and starts its next one.
fn Recorder.close(edit self, core: CoreId) {
  claim @extends(old self) and @has_same_instructions(old self)
  claim @has_same_interrupts(old self) and @has_same_orders(old self)
  claim @lanes[core].length == 0
  claim every other: CoreId { other == core or identical(@lanes[other], old @lanes[other]) }

  edit lane = @lanes[core]
  lane.closed.add_stretch(Stretch { length: lane.length, order: lane.order })
  retire(edit lane.reads, lane.order, edit @read_orders)
  retire(edit lane.writes, lane.order, edit @write_orders)
  lane.length = 0
  lane.order += 1
}

// Empties a closed stretch's filter, and leaves the stretch's order on each bank that it used.
fn retire(edit accesses: Filter, order: Positive, edit orders: BankOrders) {
  claim every bank in 0..max_banks { orders[bank] >= (old orders)[bank] }
  claim every probe: Probe {
    if (old accesses).may_have(probe) { orders[probe.bank] >= order }
  }

  for bank in accesses.used_banks { orders[bank] = max(orders[bank], order) }

  accesses.clear()
}

fn Lane.may_have_touched(self, probe: Probe) -> Bool {
  @reads.may_have(probe) or @writes.may_have(probe)
}

fn Lane.raise_above(edit self, order: Size) { @order = max(@order, order + 1) }

// The rest of this file defines the terms that its claims use. `record` draws the conclusion.

// How many of a core's instructions are in closed stretches, and how many have been seen at all.
pub spec fn Recorder.logged(self, core: CoreId) -> Int { @lanes[core].closed.instruction_count }
pub spec fn Recorder.noted(self, core: CoreId) -> Int { @logged(core) + @lanes[core].length }

pub spec fn Recorder.is_logged(self, point: Point) -> Bool { point.index < @logged(point.core) }
pub spec fn Recorder.is_noted(self, point: Point) -> Bool { point.index < @noted(point.core) }

pub spec fn Recorder.order_of(self, point: Point) -> Int {
  lane = @lanes[point.core]
  if @is_logged(point) { lane.closed.orders()[point.index] } else { lane.order }
}

// Whether a past access still shows: in its core's filter, or else in the order left on its bank.
spec fn Recorder.remembers(self, point: Point, probe: Probe, is_write: Bool) -> Bool {
  if @is_logged(point) {
    @order_of(point) <= if is_write { @write_orders[probe.bank] } else { @read_orders[probe.bank] }
  } else {
    @is_noted(point) and @lanes[point.core].shows(probe, is_write)
  }
}

spec fn Lane.shows(self, probe: Probe, is_write: Bool) -> Bool {
  if is_write { @writes.may_have(probe) } else { @reads.may_have(probe) }
}

// Whether nothing has been forgotten since `earlier`, no logged order has changed, and no open
// stretch's order has fallen.
pub spec fn Recorder.extends(self, earlier: Recorder) -> Bool {
  @bank_count == earlier.bank_count
    and every point: Point, probe: Probe, is_write: Bool {
      if earlier.remembers(point, probe, is_write) { @remembers(point, probe, is_write) }
    }
    and every point: Point {
      if earlier.is_logged(point) {
        @is_logged(point) and @order_of(point) == earlier.order_of(point)
      } else if earlier.is_noted(point) {
        @is_noted(point) and @order_of(point) >= earlier.order_of(point)
      }
    }
}

pub spec fn Recorder.has_same_instructions(self, earlier: Recorder) -> Bool {
  every core: CoreId { @noted(core) == earlier.noted(core) }
}

spec fn Recorder.has_same_orders(self, earlier: Recorder) -> Bool {
  every point: Point {
    if earlier.is_noted(point) { @order_of(point) == earlier.order_of(point) }
  }
}

// Whether a core's latest instruction is ordered after all of the other cores' instructions.
pub spec fn Recorder.has_put_last(self, core: CoreId) -> Bool {
  @logged(core) < @noted(core) and every point: Point {
    if point.core != core and @is_noted(point) { @order_of(point) < @lanes[core].order }
  }
}

// Whether a core's open stretch shows an access, and comes after all that conflicts with it.
pub spec fn Recorder.has_noted(
  self,
  earlier: Recorder,
  core: CoreId,
  probe: Probe,
  is_write: Bool,
) -> Bool {
  @lanes[core].shows(probe, is_write) and every past: Point, was_write: Bool {
    if past.core != core and (is_write or was_write) and earlier.remembers(past, probe, was_write) {
      @is_logged(past) and @order_of(past) < @lanes[core].order
    }
  }
}

pub spec fn Recorder.interrupts(self, core: CoreId) -> [Int] { @lanes[core].closed.interrupts() }

pub spec fn Recorder.has_same_interrupts(self, earlier: Recorder) -> Bool {
  every core: CoreId { @interrupts(core) == earlier.interrupts(core) }
}

// Whether one instruction has been added to a core's open stretch since `earlier`.
pub spec fn Recorder.has_added(self, earlier: Recorder, core: CoreId, access: Access?) -> Bool {
  @extends(earlier)
    and every id: CoreId { @noted(id) == earlier.noted(id) + Int(id == core) }
    and @logged(core) < @noted(core)
    and @has_same_interrupts(earlier)
    and if access is some(made) {
      @has_noted(earlier, core, Probe(made.address, @bank_count), made.stored is not none)
    }
}

pub spec fn Recorder.has_added_interrupt(self, earlier: Recorder, core: CoreId) -> Bool {
  every id: CoreId {
    @interrupts(id) == earlier.interrupts(id) + if id == core { [@noted(core)] } else { [] }
  }
}

// Whether these steps have been noted, with their interrupts and no others, and each two that
// conflict have been put in order.
pub spec fn Recorder.has_seen(self, steps: [Step]) -> Bool {
  @remembers_all(steps) and @has_ordered(steps) and @has_interrupts_of(steps)
}

spec fn Recorder.remembers_all(self, steps: [Step]) -> Bool {
  every step in steps {
    @is_noted(step.point)
      and if step.access is some(access) {
        @remembers(step.point, Probe(access.address, @bank_count), access.stored is not none)
      }
  }
}

spec fn Recorder.has_ordered(self, steps: [Step]) -> Bool {
  every earlier in 0..steps.size, later in 0..steps.size {
    if earlier < later and run.conflict(steps[earlier], steps[later]) {
      @is_logged(steps[earlier].point)
        and @order_of(steps[earlier].point) < @order_of(steps[later].point)
    }
  }
}

spec fn Recorder.has_interrupts_of(self, steps: [Step]) -> Bool {
  every core: CoreId { @interrupts(core).all(executed => executed <= @noted(core)) }
    and every step in steps {
      step.is_interrupted == @interrupts(step.point.core).has(step.point.index + 1)
    }
}

pub proof fn still_seen(earlier: Recorder, later: Recorder, steps: [Step]) {
  require earlier.has_seen(steps), later.extends(earlier)
  require later.has_same_instructions(earlier), later.has_same_interrupts(earlier)
  claim later.has_seen(steps)
}

// A recorder has seen one more step once it has noted the instruction, and then any interrupt.
pub proof fn sees_step(
  before: Recorder,
  between: Recorder,
  after: Recorder,
  steps: [Step],
  step: Step,
) {
  spec core = step.point.core

  require before.has_seen(steps), step.point.index == before.noted(core)
  require between.has_added(before, core, step.access)
  require after.extends(between), after.has_same_instructions(between)
  require if step.is_interrupted {
    after.has_added_interrupt(between, core)
  } else {
    after.has_same_interrupts(between)
  }

  claim after.has_seen(steps + [step])

  orders_step(before, between, steps, step)
  keeps_orders(between, after, steps + [step])
  prove after.has_interrupts_of(steps + [step])
}

proof fn orders_step(before: Recorder, after: Recorder, steps: [Step], step: Step) {
  require before.remembers_all(steps), before.has_ordered(steps)
  require step.point.index == before.noted(step.point.core)
  require after.has_added(before, step.point.core, step.access)
  claim after.remembers_all(steps + [step]) and after.has_ordered(steps + [step])

  keeps_orders(before, after, steps)

  // This is why a real conflict is never missed: the earlier access is still remembered.
  prove every earlier in steps {
    if run.conflict(earlier, step) {
      after.is_logged(earlier.point) and after.order_of(earlier.point) < after.order_of(step.point)
    }
  }
}

proof fn keeps_orders(before: Recorder, after: Recorder, steps: [Step]) {
  require before.remembers_all(steps), before.has_ordered(steps), after.extends(before)
  claim after.remembers_all(steps) and after.has_ordered(steps)
}
