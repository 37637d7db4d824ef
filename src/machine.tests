import ./assembler { assemble }

// In these tests, " / " separates the lines of a program.
fn boot(source: Str) -> Machine {
  Machine(Program(assemble(source.replace(" / ", "\n")), [10, 20]))
}

fn run(source: Str) -> Machine {
  var machine = boot(source)
  for _ in 0..100 {
    if machine.cores[2].status is :running { _ = machine.step(2) }
  }

  expect machine.cores[2].status is not :running
  machine
}

fn r1_after(source: Str) -> u32 { run("{source} / halt").cores[2].registers[1] }

test r1_after {
  "core r1"                                       => 2
  "move r2, 5 / move r1, r2 + 1"                  => 6
  "move r0, 5 / move r1, r0 + 1"                  => 1
  "move r2, -1 / add r1, r2, 3"                   => 2
  "move r2, 1 / sub r1, r2, 2"                    => 0xffff_ffff
  "move r2, 0x80000003 / mul r1, r2, 4"           => 12
  "move r2, 12 / bit_and r1, r2, 10"              => 8
  "move r2, 12 / bit_or r1, r2, 10"               => 14
  "move r2, 12 / bit_xor r1, r2, 10"              => 6
  "move r2, 0x80000003 / shift_left r1, r2, 33"   => 6
  "move r2, -1 / shift_right r1, r2, 60"          => 15
  "move r1, 1 / jump 3 / move r1, 2"              => 1
  "call r9, 2 / halt / move r1, r9 + 6 / jump r9" => 7
  "move r1, 3 / call r1, r1 / halt / add r1, r1, 100" => 102
}

test "conditional jumps compare without a sign" {
  a: u32 = each(1, 2, 0xffff_ffff)
  (name, is_taken) = each(("eq", a == 2), ("ne", a != 2), ("lt", a < 2), ("ge", a >= 2))
  skipped = r1_after("move r2, {a} / move r3, 2 / jump_{name} r2, r3, 4 / move r1, 1") == 0
  expect skipped == is_taken
}

test "each memory instruction does what it reports" {
  (line, expected) = each(
    ("load r1, 1", Access { address: 1, loaded: 20 }),
    ("store r1, 1", Access { address: 1, stored: 10 }),
    ("swap r1, r2, 1", Access { address: 1, loaded: 20, stored: 7 }),
    ("fetch_add r1, r2, 1", Access { address: 1, loaded: 20, stored: 27 }),
    ("compare_swap r1, r2, 0", Access { address: 0, loaded: 10, stored: 7 }),
    ("compare_swap r1, r2, 1", Access { address: 1, loaded: 20 }),
  )

  var machine = boot("move r1, 10 / move r2, 7 / {line}")
  expect machine.step(0).access is none and machine.step(0).access is none
  expect machine.step(0) == Step { point: Point { core: 0, index: 2 }, pc: 2, access: expected }
  expect machine.cores[0].registers[1] == (expected.loaded else 10)
  expect machine.memory[expected.address] == (expected.stored else 20)
}

test "a fault names its instruction, and changes no memory" {
  (line, fault) = each(
    ("trap r1 + 1", Fault.trap(3)),
    ("load r1, r1", Fault.bad_address(2)),
    ("store r1, r1", Fault.bad_address(2)),
    ("swap r1, r1, -1", Fault.bad_address(0xffff_ffff)),
    ("", Fault.outside_code),
  )

  machine = run("move r1, 2 / {line}")
  expect machine.outcome() == :faulted(Point { core: 2, index: 1 }, fault)
  expect machine.cores[2].pc == 1 and machine.memory == [10, 20]
}

test "the machine has halted once every core has" {
  var machine = boot("halt")
  for core in 0..core_count {
    expect machine.outcome() == :unfinished
    _ = machine.step(core)
  }

  expect machine.outcome() == :halted
}

test "a handler can't be interrupted, and resumes where the core left off" {
  var machine = boot("enable handler / disable / halt / handler: resume")
  expect not machine.cores[0].is_interruptible()
  _ = machine.step(0)
  machine.interrupt(0)
  expect machine.cores[0].pc == 3 and not machine.cores[0].is_interruptible()
  _ = machine.step(0)
  expect machine.cores[0].pc == 1 and machine.cores[0].is_interruptible()
  _ = machine.step(0)
  expect not machine.cores[0].is_interruptible()
}

test "a core that has stopped can't be interrupted" {
  expect not run("enable 0 / {each("halt", "trap 1")}").cores[2].is_interruptible()
}

fn digest_after(schedule: [CoreId]) -> u64 {
  var machine = boot("load r0, 0 / store r0, 0")
  for core in schedule { _ = machine.step(core) }
  machine.digest()
}

test "the digest shows a load that differs, even if its value was thrown away" {
  expect digest_after([0, 1, 0, 1]) == digest_after([1, 0, 1, 0])
  expect digest_after([0, 1, 0, 1]) != digest_after([0, 0, 1, 1])
}

// Returns copies of a core that each differ from it in one part.
fn variations(core: Core) -> List<Core> {
  var cores: List<Core> = [
    Core { ..core, pc: core.pc ^ 1 },
    Core { ..core, executed: core.executed / 2 + Int(core.executed == 0) },
    Core { ..core, interrupts_enabled: not core.interrupts_enabled },
    Core { ..core, handler_pc: core.handler_pc ^ 1 },
    Core { ..core, resume_pc: core.resume_pc ^ 1 },
  ]

  for register in 0..register_count {
    var changed = core
    changed.registers[register] ^= 1
    cores.push(changed)
  }

  cores
}

test "the digest shows a change to any register, count or interrupt state" (core: Core) {
  var machine = boot("halt")
  id = each(0..core_count)
  machine.cores[id] = core
  digest = machine.digest()
  for changed in variations(core) {
    machine.cores[id] = changed
    expect machine.digest() != digest
  }
}

test "the digest tells every status of every core apart" {
  faults: List<Fault> = [:trap(0), :trap(1), :bad_address(0), :bad_address(1), :outside_code]
  var digests = Set.of([boot("halt").digest()])
  for id in 0..core_count {
    for status in faults.map(fault => Status.faulted(fault)) + [:halted] {
      var machine = boot("halt")
      machine.cores[id].status = status
      digests.add(machine.digest())
    }
  }

  expect digests.size == 1 + core_count * 6
}

test "the digest shows a change to any word of memory" {
  var machine = boot("halt")
  machine.memory[each(0, 1)] += 1
  expect machine.digest() != boot("halt").digest()
}
