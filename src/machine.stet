// Four cores and the memory that they share. Nothing here is random: a run is decided by the order
// in which the caller steps the cores, and by when it interrupts them.

import splitmix
import xxh
import ./instruction { BadCode, Instruction, Register, register_count }

pub const core_count = 4

pub type CoreId = Int where 0 <= it < core_count

pub inline fn per_core<T, E>(make: fn(CoreId) -> T fails E) -> [T; core_count] {
  [make(0), make(1), make(2), make(3)]
}

// Decoded code, and the words that memory holds at the start. Copies share both, so that a replay
// can keep its program without growing.
pub type Program {
  code: Frozen<List<Instruction>>,
  memory: Frozen<List<u32>>,
  internal readonly fingerprint: u64,
}

pub fn Program.new(code: [u8], take memory: List<u32>) -> Program fails BadCode {
  fingerprint = hash_words(xxh.xxh64(code), memory)
  Program { code: Frozen.of(instruction.decode_all(code)), memory: Frozen.of(memory), fingerprint }
}

pub type Fault = trap(u32) | bad_address(u32) | outside_code

pub type Status = running | halted | faulted(Fault)

pub data Core {
  registers: [u32; register_count] = [0; register_count],
  pc: u32 = 0,         // Counts instructions, not bytes.
  executed: Size = 0,  // Includes an instruction that halted or faulted.
  status: Status = :running,
  interrupts_enabled: Bool = false,
  handler_pc: u32 = 0,
  resume_pc: u32 = 0,
}

// An atomic instruction both loads and stores, unless it's a compare_swap that didn't match.
pub data Access { address: u32, loaded: u32? = none, stored: u32? = none }

// Names one instruction of a run, however the cores are interleaved. The index is how many
// instructions its core ran before it.
pub data Point { core: CoreId, index: Size }

// An instruction that has run. If an interrupt followed it, its core is now at the handler.
pub data Step { point: Point, pc: u32, access: Access?, is_interrupted: Bool = false }

pub type Outcome = unfinished | halted | faulted(Point, Fault)

pub type Machine {
  code: Frozen<List<Instruction>>,  // Copies of a machine share this.
  pub readonly memory: List<u32>,
  pub readonly cores: [Core; core_count] = [Core {}; core_count],
  load_hashes: [u64; core_count] = [0; core_count],
}

pub Machine is Equal

internal fn Machine.new(program: Program) -> Machine {
  Machine { code: program.code, memory: program.memory.value }
}

pub fn Machine.outcome(self) -> Outcome {
  for id, core in @cores {
    if core.status is :faulted(fault) {
      return :faulted(Point { core: id, index: core.executed - 1 }, fault)
    }
  }

  if @cores.all(core => core.status is :halted) { :halted } else { :unfinished }
}

// A hash of the memory, all of each core's state and every value that each has loaded. Two runs
// that only differ in how they interleaved unrelated instructions have the same digest.
internal fn Machine.digest(self) -> u64 {
  var hash = @partial_digest()
  for core in @cores {
    hash = hash_words(hash, core.status.words())
    hash = hash_words(hash, [u32(core.interrupts_enabled), core.handler_pc, core.resume_pc])
  }

  hash
}

// The digest that logs of version 1 hold. It leaves out each core's status and interrupt state.
internal fn Machine.partial_digest(self) -> u64 {
  var hash = hash_words(0, @memory)
  for id, core in @cores {
    hash = hash_words(hash, core.registers)
    for number in [u64(core.pc), u64(core.executed), @load_hashes[id]] {
      hash = hash_number(hash, number)
    }
  }

  hash
}

fn Status.words(self) -> [u32; 2] {
  match self {
    :running => [0, 0]
    :halted => [1, 0]
    :faulted(:trap(code)) => [2, code]
    :faulted(:bad_address(address)) => [3, address]
    :faulted(:outside_code) => [4, 0]
  }
}

fn hash_words(start: u64, words: [u32]) -> u64 {
  var hash = start
  for word in words { hash = hash_number(hash, word) }
  hash
}

fn hash_number(hash: u64, number: u64) -> u64 {
  splitmix.mix((hash +% splitmix.increment) ^ number)
}

// Runs a core's next instruction.
internal inline fn Machine.step(edit self, core: CoreId) -> Step {
  require @cores[core].status is :running

  // The recorder only knows what a step reports, so a step mustn't change anything else that's
  // shared.
  claim every other: CoreId { other == core or @cores[other] == old @cores[other] }
  claim @memory.size == old @memory.size
  claim every address, word in old @memory { @memory[address] == result.leaves(address, word) }
  claim if result.access is some(access) and access.loaded is some(value) {
    (old @memory).get(access.address) == value
  }

  point = Point { core, index: @cores[core].executed }
  pc = @cores[core].pc
  access = @cores[core].step(core, @code, edit @memory)
  if access?.loaded is some(value) { @load_hashes[core] = hash_number(@load_hashes[core], value) }
  Step { point, pc, access }
}

// What a word of memory holds after a step, going by the step's own report.
internal spec fn Step.leaves(self, address: Int, before: u32) -> u32 {
  if @access is some(access) and access.address == address {
    access.stored else before
  } else {
    before
  }
}

pub fn Core.is_interruptible(self) -> Bool { @interrupts_enabled and @status is :running }

// Sends a core to its handler. This touches no memory, so it can't conflict with another core.
internal fn Machine.interrupt(edit self, id: CoreId) {
  require @cores[id].is_interruptible()

  edit core = @cores[id]
  core.resume_pc = core.pc
  core.pc = core.handler_pc
  core.interrupts_enabled = false
}

// All that a core's next instruction and its interrupt could change, as it is before them.
internal type Backup { id: CoreId, core: Core, load_hash: u64, address: u32, word: u32? }

internal fn Machine.back_up(self, id: CoreId) -> Backup {
  core = @cores[id]

  // This needn't be an address, since saving a word that doesn't change does no harm.
  address = if @code.get(core.pc) is some(next) { core.operand(next) } else { 0 }
  Backup { id, core, load_hash: @load_hashes[id], address, word: @memory.get(address) }
}

// Undoes the latest step, given the backup that was made just before it.
internal fn Machine.restore(edit self, backup: Backup) {
  claim every earlier: Machine {
    if (old self).differs_within(earlier, backup) { self == earlier }
  }

  @cores[backup.id] = backup.core
  @load_hashes[backup.id] = backup.load_hash
  if backup.word is some(word) { @memory[backup.address] = word }
}

// All that some consecutive steps changed, as it was before them. It only has the words that they
// stored to, in the order of those stores.
internal type Patch {
  internal readonly cores: [Core; core_count],
  load_hashes: [u64; core_count],
  words: List<Word> = [],
}

type Word { address: u32, value: u32 }

internal fn Patch.new(start: Machine) -> Patch {
  claim result.cores == start.cores and result.leads_back(start, start)

  Patch { cores: start.cores, load_hashes: start.load_hashes }
}

// Adds the next step, given the backup that was made just before it.
internal inline fn Patch.note(edit self, step: Step, backup: Backup) {
  claim @cores == old @cores
  claim every start: Machine, before: Machine, after: Machine {
    if (old self).leads_back(before, start) and after.is_one_step_from(before, step, backup) {
      @leads_back(after, start) and every earlier: Machine {
        if (old self).leads_back(earlier, start) { @leads_back(earlier, start) }
      }
    }
  }

  if step.access?.stored is not none and backup.word is some(value) {
    @words.push(Word { address: backup.address, value })
  }
}

// Goes back to before a patch's steps, from after any of them.
internal fn Machine.revert(edit self, patch: Patch) {
  claim every start: Machine {
    if patch.leads_back(old self, start) { self == start }
  }

  @cores = patch.cores
  @load_hashes = patch.load_hashes
  for at, word in reverse patch.words {
    invariant every address, value in old @memory {
      @memory[address] == (first_value(patch.words[at..], address) else value)
    }

    @memory[word.address] = word.value
  }
}

// The cores' arithmetic is on 32 bits, and wraps.
inline fn Core.step(edit self, id: CoreId, code: [Instruction], edit memory: [u32]) -> Access? {
  @executed += 1
  current = code.get(@pc) else return @stop(:faulted(:outside_code))
  a = @registers[current.a]
  b = @registers[current.b]
  x = @operand(current)
  var next_pc = @pc +% 1
  var access: Access? = none

  match current.opcode {
    :halt => return @stop(:halted)
    :trap => return @stop(:faulted(:trap(x)))
    :core => @set(current.a, u32(id))
    :move => @set(current.a, x)
    :add => @set(current.a, b +% x)
    :sub => @set(current.a, b -% x)
    :mul => @set(current.a, b *% x)
    :bit_and => @set(current.a, b & x)
    :bit_or => @set(current.a, b | x)
    :bit_xor => @set(current.a, b ^ x)
    :shift_left => @set(current.a, b <<% (x % 32))
    :shift_right => @set(current.a, b >> (x % 32))
    :store => {
      if x >= memory.size { return @stop(:faulted(:bad_address(x))) }
      memory[x] = a
      access = Access { address: x, stored: a }
    }
    :load | :swap | :fetch_add | :compare_swap => {
      loaded = memory.get(x) else return @stop(:faulted(:bad_address(x)))
      stored: u32? = match current.opcode {
        :swap => b
        :fetch_add => loaded +% b
        :compare_swap if loaded == a => b
        else => none
      }

      if stored is some(value) { memory[x] = value }
      @set(current.a, loaded)
      access = Access { address: x, loaded, stored }
    }
    :jump => next_pc = x
    :call => {
      @set(current.a, next_pc)
      next_pc = x
    }
    :jump_eq => if a == b { next_pc = x }
    :jump_ne => if a != b { next_pc = x }
    :jump_lt => if a < b { next_pc = x }
    :jump_ge => if a >= b { next_pc = x }
    :enable => {
      @handler_pc = x
      @interrupts_enabled = true
    }
    :disable => @interrupts_enabled = false
    :resume => {
      next_pc = @resume_pc
      @interrupts_enabled = true
    }
  }

  @pc = next_pc
  access
}

inline fn Core.operand(self, current: Instruction) -> u32 {
  @registers[current.c] +% current.constant
}

// Register 0 ignores writes. Clearing it again is cheaper than a branch.
fn Core.set(edit self, register: Register, value: u32) {
  @registers[register] = value
  @registers[0] = 0
}

// Ends an instruction with no access, and leaves the pc on it for whoever is debugging.
fn Core.stop(edit self, status: Status) -> Access? {
  @status = status
  none
}

// The rest of this file is for proofs. It describes a step by running the code above on a copy.

internal spec fn Machine.is_start_of(self, program: Program) -> Bool {
  self == Machine { code: program.code, memory: program.memory.value }
}

internal spec fn Machine.can_run(self, core: CoreId) -> Bool {
  @cores[core].status is :running and @cores[core].executed < 1 << 56
}

spec fn Machine.stepped(self, core: CoreId) -> (Machine, Step) {
  require @can_run(core)

  var next = self
  step = next.step(core)
  (next, step)
}

// Whether a step is what its core would do next, with an interrupt only if the core could take one.
internal spec fn Machine.allows(self, step: Step) -> Bool {
  opaque

  core = step.point.core
  if not @can_run(core) { return false }
  (next, plain) = @stepped(core)
  step == Step { ..plain, is_interrupted: step.is_interrupted }
    and (next.cores[core].is_interruptible() or not step.is_interrupted)
}

// The machine after a step and its interrupt.
internal spec fn Machine.after(self, step: Step) -> Machine {
  opaque

  require @allows(step)

  var next = @stepped(step.point.core).0
  if step.is_interrupted { next.interrupt(step.point.core) }
  next
}

internal spec fn Machine.has_same_core(self, other: Machine, core: CoreId) -> Bool {
  @cores[core] == other.cores[core] and @load_hashes[core] == other.load_hashes[core]
}

internal spec fn Machine.has_same_program(self, other: Machine) -> Bool {
  @code == other.code and @memory.size == other.memory.size
}

// Whether memory holds the value that a step reports loading, if it reports one.
internal spec fn Machine.holds_load(self, step: Step) -> Bool {
  if step.access is some(access) and access.loaded is some(value) {
    @memory.get(access.address) == value
  }
}

// Every read is reported: a step does just the same if all the other words and cores are changed.
pub proof fn step_reads_what_it_reports(machine: Machine, other: Machine, step: Step) {
  require machine.allows(step)
  require other.has_same_program(machine), other.has_same_core(machine, step.point.core)
  require other.holds_load(step)
  claim other.allows(step)
  claim other.after(step).has_same_core(machine.after(step), step.point.core)
}

// Every change is reported too, counting the interrupt.
pub proof fn step_changes_what_it_reports(machine: Machine, step: Step) {
  require machine.allows(step)
  claim machine.after(step).differs_by(machine, step)
}

// Whether a step's report tells of all that has changed since `before`, outside its own core.
internal spec fn Machine.differs_by(self, before: Machine, step: Step) -> Bool {
  core = step.point.core
  before.holds_load(step)
    and @has_same_program(before)
    and every address, word in before.memory { @memory[address] == step.leaves(address, word) }
    and every other: CoreId { other == core or @has_same_core(before, other) }
    and before.cores[core].executed == step.point.index
    and @cores[core].executed == step.point.index + 1
}

// Whether a backup of `before` has all that's changed since.
internal spec fn Machine.differs_within(self, before: Machine, backup: Backup) -> Bool {
  backup.core == before.cores[backup.id]
    and backup.load_hash == before.load_hashes[backup.id]
    and backup.word == before.memory.get(backup.address)
    and @has_same_program(before)
    and every other: CoreId { other == backup.id or @has_same_core(before, other) }
    and every address, word in before.memory {
      address == backup.address or @memory[address] == word
    }
}

internal spec fn Machine.is_one_step_from(
  self,
  before: Machine,
  step: Step,
  backup: Backup,
) -> Bool {
  opaque

  @differs_by(before, step) and @differs_within(before, backup)
}

// Whether a patch of `start` has all that's different in another machine.
internal spec fn Patch.leads_back(self, machine: Machine, start: Machine) -> Bool {
  opaque

  @cores == start.cores
    and @load_hashes == start.load_hashes
    and machine.has_same_program(start)
    and every address, value in start.memory {
      (first_value(@words, address) else machine.memory[address]) == value
    }
}

spec fn first_value(words: [Word], address: Int) -> u32? {
  words.first_where(word => word.address == address)?.value
}

internal proof fn backup_covers_step(machine: Machine, step: Step) {
  spec backup = machine.back_up(step.point.core)

  require machine.allows(step)

  claim machine.after(step).differs_within(machine, backup)
}
