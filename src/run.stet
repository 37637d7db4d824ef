// The full trace that a log stands in for. It's only for proofs, so no program ever builds one.

part proofs/run

import ./machine {
  CoreId, Machine, Point, Program, Step, core_count, step_changes_what_it_reports,
  step_reads_what_it_reports,
}

// Each step in the order that it happened, and the machine before and after it.
pub spec data Run { steps: List<Step>, machines: List<Machine> }

pub spec fn Run.starting_at(machine: Machine) -> Run { Run { steps: [], machines: [machine] } }

pub spec fn Run.then(self, step: Step, next: Machine) -> Run {
  Run { steps: @steps + [step], machines: @machines + [next] }
}

pub spec fn Run.starts_with(self, program: Program) -> Bool {
  @machines.first() is some(start) and start.is_start_of(program)
}

// Whether each step is one that its core would take, and the last leaves this machine.
pub spec fn Run.ends_at(self, end: Machine) -> Bool {
  @machines.size == @steps.size + 1
    and @machines[@steps.size] == end
    and every time, step in @steps { leads_to(@machines[time], step, @machines[time + 1]) }
}

pub spec fn leads_to(machine: Machine, step: Step, next: Machine) -> Bool {
  opaque

  machine.allows(step) and next == machine.after(step)
}

// A real conflict goes by exact addresses, and has nothing to do with filters.
pub spec fn conflict(a: Step, b: Step) -> Bool {
  a.point.core != b.point.core
    and a.access is some(first)
    and b.access is some(second)
    and first.address == second.address
    and (first.stored is not none or second.stored is not none)
}

pub spec fn Run.is_valid(self) -> Bool { @machines.last() is some(end) and @ends_at(end) }

pub spec fn Run.end(self) -> Machine {
  require @is_valid()

  @machines[@steps.size]
}

pub spec fn has_run(machine: Machine, point: Point) -> Bool {
  point.index < machine.cores[point.core].executed
}

// Whether a machine is what some of the run's steps leave, if they include all those that they
// conflict with and follow.
pub spec fn Run.leads_through(self, machine: Machine) -> Bool {
  opaque

  @is_valid()
    and machine.has_same_program(@end())
    and @has_cores_of(machine)
    and @has_memory_of(machine)
    and @keeps_conflicts_in_order(machine)
}

// Each core is as it was in the run, whenever it had got as far.
spec fn Run.has_cores_of(self, machine: Machine) -> Bool {
  every core in 0..core_count, time in 0..@machines.size {
    if @machines[time].cores[core].executed == machine.cores[core].executed {
      @machines[time].has_same_core(machine, core)
    }
  }
}

// Each word is as it was in the run, whenever it had been given the same stores.
spec fn Run.has_memory_of(self, machine: Machine) -> Bool {
  every address in 0..machine.memory.size, time in 0..@machines.size {
    if @has_same_stores(machine, address, time) {
      @machines[time].memory.get(address) == machine.memory[address]
    }
  }
}

spec fn Run.has_same_stores(self, machine: Machine, address: Int, time: Int) -> Bool {
  every at, step in @steps {
    if stores_to(step, address) { has_run(machine, step.point) == (at < time) }
  }
}

pub spec fn stores_to(step: Step, address: Int) -> Bool {
  step.access is some(access) and access.address == address and access.stored is not none
}

pub spec fn Run.has_point_at(self, point: Point, time: Int) -> Bool {
  0 <= time < @steps.size and @steps[time].point == point
}

// The last step that stored to a word before this time.
pub spec fn Run.last_store(self, address: Int, time: Int) -> Step? {
  decreases time

  if not (0 < time <= @steps.size) { return none }
  if stores_to(@steps[time - 1], address) {
    @steps[time - 1]
  } else {
    @last_store(address, time - 1)
  }
}

// Whether a step is the last store to a word in the run, whenever it had been given the same stores
// as in this machine.
pub spec fn Run.has_last_store(self, machine: Machine, address: Int, store: Step?) -> Bool {
  opaque

  every time in 0..=@steps.size {
    if @has_same_stores(machine, address, time) { store == @last_store(address, time) }
  }
}

spec fn Run.keeps_conflicts_in_order(self, machine: Machine) -> Bool {
  every later, step in @steps {
    if has_run(machine, step.point) { @is_ready(machine, later) }
  }
}

// Whether a machine has run every earlier step that conflicts with the one at this time.
pub spec fn Run.is_ready(self, machine: Machine, time: Int) -> Bool {
  require 0 <= time < @steps.size

  every earlier in 0..time {
    if conflict(@steps[earlier], @steps[time]) { has_run(machine, @steps[earlier].point) }
  }
}
