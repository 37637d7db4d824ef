// The full trace that a log stands in for. It's only for proofs, so no program ever builds one.

import ./machine { Machine, Program, Step }

// Each step in the order that it happened, and the machine before and after it.
pub spec data Run { steps: List<Step>, machines: List<Machine> }

pub spec fn Run.starting_at(machine: Machine) -> Run { Run { steps: [], machines: [machine] } }

pub spec fn Run.then(self, step: Step, next: Machine) -> Run {
  Run { steps: @steps + [step], machines: @machines + [next] }
}

pub spec fn Run.starts_with(self, program: Program) -> Bool {
  @machines.first() is some(start) and start.is_start_of(program)
}

// Whether each step is one that its core would take, and the last leaves this machine.
pub spec fn Run.ends_at(self, end: Machine) -> Bool {
  @machines.size == @steps.size + 1
    and @machines[@steps.size] == end
    and every time, step in @steps { leads_to(@machines[time], step, @machines[time + 1]) }
}

pub spec fn leads_to(machine: Machine, step: Step, next: Machine) -> Bool {
  opaque

  machine.allows(step) and next == machine.after(step)
}

// A real conflict goes by exact addresses, and has nothing to do with filters.
pub spec fn conflict(a: Step, b: Step) -> Bool {
  a.point.core != b.point.core
    and a.access is some(first)
    and b.access is some(second)
    and first.address == second.address
    and (first.stored is not none or second.stored is not none)
}
