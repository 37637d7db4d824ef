// The order of conflicting steps is all that matters. Another machine may interleave the cores in
// any way that keeps it, and each core then takes the same steps.

part of run

pub proof fn leads_through_start(run: Run) {
  require run.is_valid()
  claim run.leads_through(run.machines[0])

  start = run.machines[0]
  program_stays(run, 0, run.steps.size)
  prove every time, step in run.steps { not has_run(start, step.point) } by {
    core_moves_on(run, step.point.core, 0, time)
  }

  prove every core in 0..core_count, time in 0..run.machines.size {
    if run.machines[time].cores[core].executed == start.cores[core].executed {
      run.machines[time].has_same_core(start, core)
    }
  } by {
    core_moves_on(run, core, 0, time)
  }

  prove every address in 0..start.memory.size, time in 0..run.machines.size {
    if run.has_same_stores(start, address, time) {
      run.machines[time].memory.get(address) == start.memory[address]
    }
  } by {
    word_stays(run, address, 0, time)
  }
}

// If a step of the run is its core's next, and is ready, the machine takes just that step.
pub proof fn takes_the_same_step(run: Run, machine: Machine, time: Int) {
  require run.leads_through(machine), 0 <= time < run.steps.size, run.is_ready(machine, time)

  spec step = run.steps[time]

  require step.point.index == machine.cores[step.point.core].executed

  claim machine.allows(step) and run.leads_through(machine.after(step))

  step_at(run, time)
  program_stays(run, time, run.steps.size)

  // The word that it reads has had the same stores as in the run, so it loads the same value.
  if step.access is some(access) { has_the_same_stores(run, machine, time, access.address) }
  step_reads_what_it_reports(run.machines[time], machine, step)
  step_changes_what_it_reports(machine, step)
  next = machine.after(step)
  prove every at, other in run.steps {
    has_run(next, other.point) == (has_run(machine, other.point) or at == time)
  } by {
    points_are_in_order(run, at, time)
  }

  prove every at in 0..run.machines.size {
    if run.machines[at].cores[step.point.core].executed == step.point.index + 1 {
      run.machines[at].has_same_core(next, step.point.core)
    }
  } by {
    core_moves_on(run, step.point.core, min(at, time + 1), max(at, time + 1))
  }

  prove run.has_cores_of(next)
  prove every address in 0..next.memory.size, at in 0..run.machines.size {
    if run.has_same_stores(next, address, at) {
      run.machines[at].memory.get(address) == next.memory[address]
    }
  } by {
    if stores_to(step, address) { word_stays(run, address, time + 1, at) }
  }
}

// A machine that has run all of the steps is the one that the run ended with.
pub proof fn ends_the_same(run: Run, machine: Machine) {
  require run.leads_through(machine), run.is_valid()
  require every core: CoreId {
    machine.cores[core].executed == run.end().cores[core].executed
  }

  claim machine == run.end()

  prove every time, step in run.steps { has_run(machine, step.point) } by { end_has_run(run, time) }

  // So each word has been given all of its stores.
  prove every address in 0..machine.memory.size {
    run.has_same_stores(machine, address, run.steps.size)
  }
}

pub proof fn end_has_run(run: Run, time: Int) {
  require run.is_valid(), 0 <= time < run.steps.size
  claim has_run(run.end(), run.steps[time].point)

  step_at(run, time)
  core_moves_on(run, run.steps[time].point.core, time + 1, run.steps.size)
}

// A core that has faulted is as the run left it.
pub proof fn fault_is_final(run: Run, core: CoreId, time: Int) {
  require run.is_valid(), 0 <= time < run.machines.size
  require run.machines[time].cores[core].status is :faulted(_)
  decreases run.steps.size - time
  claim run.end().cores[core] == run.machines[time].cores[core]

  if time < run.steps.size {
    step_at(run, time)
    fault_is_final(run, core, time + 1)
  }
}

// Each instruction that a core ran is one of the steps.
pub proof fn has_step_for(run: Run, point: Point, time: Int) {
  require run.is_valid(), 0 <= time < run.machines.size
  require has_run(run.machines[time], point), not has_run(run.machines[0], point)
  decreases time
  claim any step in run.steps { step.point == point }

  step_at(run, time - 1)
  if has_run(run.machines[time - 1], point) { has_step_for(run, point, time - 1) }
}

pub proof fn starts_with_no_store(run: Run, address: Int) {
  require run.is_valid()
  claim run.has_last_store(run.machines[0], address, none)

  prove every time, step in run.steps { not has_run(run.machines[0], step.point) } by {
    core_moves_on(run, step.point.core, 0, time)
  }
}

// Any interleaving that keeps the conflicts in order meets a word's stores as the run did.
pub proof fn tracks_last_store(
  run: Run,
  machine: Machine,
  next: Machine,
  time: Int,
  address: Int,
  store: Step?,
) {
  require run.leads_through(machine), 0 <= time < run.steps.size, run.is_ready(machine, time)

  spec step = run.steps[time]

  require next.differs_by(machine, step), run.has_last_store(machine, address, store)

  claim run.has_last_store(next, address, if stores_to(step, address) { step } else { store })
  claim if step.access is some(access) and access.address == address {
    store == run.last_store(address, time)
  }

  if step.access is some(access) and access.address == address {
    has_the_same_stores(run, machine, time, address)
  }

  prove every at, other in run.steps {
    has_run(next, other.point) == (has_run(machine, other.point) or at == time)
  } by {
    points_are_in_order(run, at, time)
  }
}

proof fn has_the_same_stores(run: Run, machine: Machine, time: Int, address: Int) {
  require run.is_valid(), run.keeps_conflicts_in_order(machine)
  require 0 <= time < run.steps.size, run.is_ready(machine, time)

  spec step = run.steps[time]

  require step.point.index == machine.cores[step.point.core].executed
  require step.access is some(access) and access.address == address

  claim run.has_same_stores(machine, address, time)

  prove every at, other in run.steps {
    if stores_to(other, address) { has_run(machine, other.point) == (at < time) }
  } by {
    points_are_in_order(run, at, time)
  }
}

pub proof fn points_are_in_order(run: Run, a: Int, b: Int) {
  require run.is_valid(), 0 <= a < run.steps.size, 0 <= b < run.steps.size
  claim if run.steps[a].point.core == run.steps[b].point.core {
    (a < b) == (run.steps[a].point.index < run.steps[b].point.index)
      and (a == b) == (run.steps[a].point.index == run.steps[b].point.index)
  }

  step_at(run, a)
  step_at(run, b)
  if a != b {
    core_moves_on(run, run.steps[a].point.core, min(a, b) + 1, max(a, b))
  }
}

pub proof fn point_names_one_step(run: Run, step: Step, time: Int) {
  require run.is_valid(), run.steps.has(step), run.has_point_at(step.point, time)
  claim run.steps[time] == step

  if run.steps.find(step) is some(at) { points_are_in_order(run, at, time) }
}

proof fn core_moves_on(run: Run, core: CoreId, from: Int, to: Int) {
  require run.is_valid(), 0 <= from <= to < run.machines.size
  decreases to
  claim run.machines[from].cores[core].executed < run.machines[to].cores[core].executed
    or run.machines[from].has_same_core(run.machines[to], core)

  if from < to {
    core_moves_on(run, core, from, to - 1)
    step_at(run, to - 1)
  }
}

proof fn word_stays(run: Run, address: Int, from: Int, to: Int) {
  require run.is_valid(), 0 <= from <= to < run.machines.size
  require every time in from..to { not stores_to(run.steps[time], address) }
  decreases to
  claim run.machines[to].memory.get(address) == run.machines[from].memory.get(address)

  if from < to {
    word_stays(run, address, from, to - 1)
    step_at(run, to - 1)
  }
}

proof fn program_stays(run: Run, from: Int, to: Int) {
  require run.is_valid(), 0 <= from <= to < run.machines.size
  decreases to
  claim run.machines[to].has_same_program(run.machines[from])

  if from < to { program_stays(run, from, to - 1) }
}

proof fn step_at(run: Run, time: Int) {
  require run.is_valid(), 0 <= time < run.steps.size

  spec step = run.steps[time]
  claim run.machines[time].allows(step) and run.machines[time + 1] == run.machines[time].after(step)
  claim run.machines[time + 1].differs_by(run.machines[time], step)

  step_changes_what_it_reports(run.machines[time], step)
}
