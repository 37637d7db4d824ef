// One core's part of a log. It stays packed in memory too, while it's written and while it's read.

import ./bit_writer { BitWriter }
import ./gamma { Positive, is_whole_from, numbers_from }

// Consecutive instructions of one core. On replay, a stretch waits for every stretch that has a
// lower order. Those with the same order don't conflict, so they may overlap in any way.
pub data Stretch { length: Positive, order: Positive }

pub type Track {
  // Each stretch's length, and how far its order is above the previous one's.
  pub readonly packed_stretches: List<u8>,

  // How many instructions the core ran between each interrupt and the previous one.
  pub readonly packed_interrupts: List<u8>,

  pub readonly instruction_count: Size,
}
  claim is_packed(@packed_stretches, @packed_interrupts, @instruction_count)

// Checks packed bytes that came from outside, so that a Reader can trust every Track.
pub fn Track.from_packed(stretches: [u8], interrupts: [u8]) -> Track? {
  claim every logged: Track {
    if logged.packed_stretches == stretches and logged.packed_interrupts == interrupts {
      result == logged
    }
  }

  instruction_count = try count_instructions(stretches)
  if not interrupts_fit(interrupts, instruction_count) { return none }
  Track { packed_stretches: stretches, packed_interrupts: interrupts, instruction_count }
}

fn count_instructions(packed: [u8]) -> Size? {
  claim every count: Size { (result == count) == packs_stretches(packed, 0, 0, count) }

  var position: Size = 0, instruction_count: Size = 0, order: Size = 0
  while not gamma.is_at_end(packed, position) {
    invariant every count: Size {
      packs_stretches(packed, 0, 0, count)
        == packs_stretches(packed, position, order, count - instruction_count)
    }

    instruction_count = try Size.of(instruction_count + (try gamma.read(packed, edit position)))
    order = try Size.of(order + (try gamma.read(packed, edit position)))
  }

  instruction_count
}

fn interrupts_fit(packed: [u8], instruction_count: Size) -> Bool {
  claim result == packs_interrupts(packed, 0, instruction_count)

  var position: Size = 0, executed = 0
  while not gamma.is_at_end(packed, position) {
    invariant 0 <= executed <= instruction_count
    invariant packs_interrupts(packed, 0, instruction_count)
      == packs_interrupts(packed, position, instruction_count - executed)

    executed += gamma.read(packed, edit position) else return false
    if executed > instruction_count { return false }
  }

  true
}

pub type Writer {
  stretch_bits: BitWriter = BitWriter(),
  interrupt_bits: BitWriter = BitWriter(),
  pub readonly instruction_count: Size = 0,
  last_order: Size = 0,
  last_interrupt: Size = 0,

  // The numbers that have been packed into each.
  stretch_numbers: ProofOnly<List<Positive>> = proof_only([]),
  interrupt_numbers: ProofOnly<List<Positive>> = proof_only([]),
}
  claim @stretch_bits.written() == @stretch_numbers.flat_map(gamma.code)
  claim @interrupt_bits.written() == @interrupt_numbers.flat_map(gamma.code)
  claim @stretch_numbers.size == 2 * @stretches().size
  claim @orders().size == @instruction_count
  claim @last_order == final_order(@stretches(), 0)
  claim @last_interrupt == @interrupt_numbers.sum()

pub spec fn Writer.stretches(self) -> [Stretch] { stretches_in(@stretch_numbers, 0) }
pub spec fn Writer.interrupts(self) -> [Int] { interrupts_in(@interrupt_numbers, 0) }
pub spec fn Writer.orders(self) -> [Positive] { orders_in(@stretches()) }

pub fn Writer.new() -> Writer {
  claim result.stretches().is_empty() and result.interrupts().is_empty()

  Writer {}
}

pub fn Writer.add_stretch(edit self, stretch: Stretch) {
  require stretch.order > @last_order
  claim @stretches() == (old self).stretches() + [stretch]
  claim @orders() == (old self).orders() + stretch.orders()
  claim @interrupts() == (old self).interrupts()

  gap: Positive = stretch.order - @last_order
  proof one_more_stretch(@stretch_numbers, 0, stretch, gap)
  gamma.put(edit @stretch_bits, stretch.length)
  gamma.put(edit @stretch_bits, gap)
  @instruction_count += stretch.length
  @last_order = stretch.order
  @stretch_numbers = proof_only(@stretch_numbers + [stretch.length, gap])
}

// Logs an interrupt that came when the core had run this many instructions.
pub fn Writer.add_interrupt(edit self, executed: Size) {
  require executed > @last_interrupt
  claim @interrupts() == (old self).interrupts() + [executed]
  claim @stretches() == (old self).stretches()

  gap: Positive = executed - @last_interrupt
  proof one_more_interrupt(@interrupt_numbers, 0, gap)
  gamma.put(edit @interrupt_bits, gap)
  @last_interrupt = executed
  @interrupt_numbers = proof_only(@interrupt_numbers + [gap])
}

pub fn Writer.finish(take self) -> Track {
  require @last_interrupt <= @instruction_count

  // The packed bytes give back what was written.
  claim result.all_stretches() == (old self).stretches()
  claim result.all_interrupts() == (old self).interrupts()

  spec written = self
  packed_stretches = @stretch_bits.finish()
  packed_interrupts = @interrupt_bits.finish()
  proof gamma.reads_back(packed_stretches, 0, written.stretch_numbers)
  proof gamma.reads_back(packed_interrupts, 0, written.interrupt_numbers)
  Track { packed_stretches, packed_interrupts, instruction_count: @instruction_count }
}

// A place in a track. It doesn't borrow the track, so that a replay can own both.
pub type Reader {
  stretch_position: Size = 0,
  interrupt_position: Size = 0,
  last_order: Size = 0,
  last_interrupt: Size = 0,
}

pub fn Reader.new() -> Reader { Reader {} }

pub fn Reader.bits_read(self) -> Int { @stretch_position + @interrupt_position }

pub fn Reader.next_stretch(edit self, track: Track) -> Stretch? {
  spec before = (old self).stretches_left(track)
  claim result == before.first()
  claim @stretches_left(track) == before[min(1, before.size)..]
  claim @interrupts_left(track) == (old self).interrupts_left(track)

  length = try gamma.read(track.packed_stretches, edit @stretch_position)
  @last_order += gamma.read(track.packed_stretches, edit @stretch_position)
    else panic("a track has an order for each length")
  Stretch { length, order: @last_order }
}

pub fn Reader.next_interrupt(edit self, track: Track) -> Size? {
  spec before = (old self).interrupts_left(track)
  claim result == before.first()
  claim @interrupts_left(track) == before[min(1, before.size)..]
  claim @stretches_left(track) == (old self).stretches_left(track)
  claim if result is some(executed) {
    executed >= 1 and every later in @interrupts_left(track) { later > executed }
  }

  @last_interrupt += try gamma.read(track.packed_interrupts, edit @interrupt_position)
  @last_interrupt
}

pub fn Track.bit_count(self) -> Int { 8 * (@packed_stretches.size + @packed_interrupts.size) }

pub fn Track.stretches(self) -> List<Stretch> {
  claim result == @all_stretches()

  var reader = Reader(), stretches = List<Stretch>()
  while reader.next_stretch(self) is some(stretch) {
    invariant stretches + reader.stretches_left(self) == @all_stretches()

    stretches.push(stretch)
  }

  stretches
}

pub fn Track.interrupts(self) -> List<Size> {
  claim result == @all_interrupts()

  var reader = Reader(), interrupts = List<Size>()
  while reader.next_interrupt(self) is some(executed) {
    invariant interrupts + reader.interrupts_left(self) == @all_interrupts()

    interrupts.push(executed)
  }

  interrupts
}

// The rest of this file is for proofs. It says what a track's bytes mean.

pub spec fn Track.all_stretches(self) -> [Stretch] { Reader().stretches_left(self) }
pub spec fn Track.orders(self) -> [Positive] { orders_in(@all_stretches()) }
pub spec fn Track.all_interrupts(self) -> [Int] { Reader().interrupts_left(self) }

pub spec fn Reader.stretches_left(self, track: Track) -> [Stretch] {
  stretches_in(numbers_from(track.packed_stretches, @stretch_position), @last_order)
}

pub spec fn Reader.interrupts_left(self, track: Track) -> [Int] {
  interrupts_in(numbers_from(track.packed_interrupts, @interrupt_position), @last_interrupt)
}

spec fn stretches_in(numbers: [Positive], last_order: Size) -> [Stretch] {
  decreases numbers.size

  if numbers.size < 2 { return [] }
  stretch = checked_stretch(numbers[0], last_order + numbers[1]) else return []
  [stretch] + stretches_in(numbers[2..], stretch.order)
}

spec fn checked_stretch(length: Int, order: Int) -> Stretch? {
  if 1 <= length <= 1 << 56 and 1 <= order <= 1 << 56 { Stretch { length, order } } else { none }
}

spec fn interrupts_in(numbers: [Positive], last_interrupt: Int) -> [Int] {
  decreases numbers.size
  claim every executed in result { executed > last_interrupt }

  gap = numbers.first() else return []
  [last_interrupt + gap] + interrupts_in(numbers[1..], last_interrupt + gap)
}

// For each instruction, the order of its stretch.
pub spec fn orders_in(stretches: [Stretch]) -> [Positive] {
  stretches.flat_map(stretch => stretch.orders())
}

pub spec fn Stretch.orders(self) -> [Positive] { range_list(0, @length).map(_ => @order) }

spec fn final_order(stretches: [Stretch], start: Size) -> Int { stretches.last()?.order else start }

spec fn is_packed(stretches: [u8], interrupts: [u8], instruction_count: Int) -> Bool {
  packs_stretches(stretches, 0, 0, instruction_count)
    and packs_interrupts(interrupts, 0, instruction_count)
}

// Whether the bits from a position on are whole stretches, with this many instructions in all.
spec fn packs_stretches(packed: [u8], position: Size, last_order: Size, count: Int) -> Bool {
  numbers = numbers_from(packed, position)
  stretches = stretches_in(numbers, last_order)
  is_whole_from(packed, position)
    and numbers.size == 2 * stretches.size
    and orders_in(stretches).size == count
}

// Whether they're whole interrupts, which all come within this many instructions.
spec fn packs_interrupts(packed: [u8], position: Size, count: Int) -> Bool {
  is_whole_from(packed, position) and numbers_from(packed, position).sum() <= count
}

proof fn one_more_stretch(numbers: [Positive], start: Size, stretch: Stretch, gap: Positive) {
  spec before = stretches_in(numbers, start)

  require numbers.size == 2 * before.size, stretch.order == final_order(before, start) + gap
  decreases numbers.size

  claim stretches_in(numbers + [stretch.length, gap], start) == before + [stretch]

  if not numbers.is_empty() {
    one_more_stretch(numbers[2..], before[0].order, stretch, gap)
  }
}

proof fn one_more_interrupt(numbers: [Positive], start: Int, gap: Positive) {
  decreases numbers.size
  claim interrupts_in(numbers + [gap], start)
    == interrupts_in(numbers, start) + [start + numbers.sum() + gap]

  if numbers.first() is some(first) { one_more_interrupt(numbers[1..], start + first, gap) }
}

// Whether one track's last instruction is ordered after all of the other tracks' instructions.
pub spec fn is_last(tracks: [Track], core: Int) -> Bool {
  last = tracks.get(core)?.orders().last() else return false
  every other, logged in tracks {
    other == core or every order in logged.orders() { order < last }
  }
}

pub spec fn never_falls(orders: [Int]) -> Bool {
  every earlier in 0..orders.size, later in 0..orders.size {
    earlier > later or orders[earlier] <= orders[later]
  }
}

pub proof fn orders_rise(logged: Track) {
  claim never_falls(logged.orders())

  orders_rise_from(numbers_from(logged.packed_stretches, 0), 0)
}

proof fn orders_rise_from(numbers: [Positive], last_order: Size) {
  spec orders = orders_in(stretches_in(numbers, last_order))

  decreases numbers.size

  claim never_falls(orders) and every order in orders { order > last_order }

  if stretches_in(numbers, last_order).first() is some(first) {
    orders_rise_from(numbers[2..], first.order)
  }
}
