// One core's part of a log. It stays packed in memory too, while it's written and while it's read.

import ./bit_writer { BitWriter }
import ./gamma { Positive }

// Consecutive instructions of one core. On replay, a stretch waits for every stretch that has a
// lower order. Those with the same order don't conflict, so they may overlap in any way.
pub data Stretch { length: Positive, order: Positive }

pub type Track {
  // Each stretch's length, and how far its order is above the previous one's.
  pub readonly packed_stretches: List<u8>,

  // How many instructions the core ran between each interrupt and the previous one.
  pub readonly packed_interrupts: List<u8>,

  pub readonly instruction_count: Size,
}

// Checks packed bytes that came from outside, so that a Reader can trust every Track.
pub fn Track.from_packed(stretches: [u8], interrupts: [u8]) -> Track? {
  var position: Size = 0, instruction_count: Size = 0, order: Size = 0
  while not gamma.is_at_end(stretches, position) {
    instruction_count = try Size.of(instruction_count + (try gamma.read(stretches, edit position)))
    order = try Size.of(order + (try gamma.read(stretches, edit position)))
  }

  position = 0
  var executed = 0
  while not gamma.is_at_end(interrupts, position) {
    executed += try gamma.read(interrupts, edit position)
    if executed > instruction_count { return none }
  }

  Track { packed_stretches: stretches, packed_interrupts: interrupts, instruction_count }
}

pub type Writer {
  stretches: BitWriter = BitWriter(),
  interrupts: BitWriter = BitWriter(),
  pub readonly instruction_count: Size = 0,
  last_order: Size = 0,
  last_interrupt: Size = 0,

  // For each instruction that's been logged, the order of its stretch.
  pub readonly orders: ProofOnly<List<Positive>> = proof_only([]),
}
  claim @orders.size == @instruction_count

pub fn Writer.new() -> Writer { Writer {} }

pub fn Writer.add_stretch(edit self, stretch: Stretch) {
  require stretch.order > @last_order
  claim @orders == old @orders + orders_in(stretch)

  gamma.put(edit @stretches, stretch.length)
  gamma.put(edit @stretches, stretch.order - @last_order)
  @instruction_count += stretch.length
  @last_order = stretch.order
  @orders = proof_only(@orders + orders_in(stretch))
}

spec fn orders_in(stretch: Stretch) -> [Positive] {
  range_list(0, stretch.length).map(_ => stretch.order)
}

// Logs an interrupt that came when the core had run this many instructions.
pub fn Writer.add_interrupt(edit self, executed: Size) {
  require executed > @last_interrupt

  gamma.put(edit @interrupts, executed - @last_interrupt)
  @last_interrupt = executed
}

pub fn Writer.finish(take self) -> Track {
  Track {
    packed_stretches: @stretches.finish(),
    packed_interrupts: @interrupts.finish(),
    instruction_count: @instruction_count,
  }
}

// A place in a track. It doesn't borrow the track, so that a replay can own both.
pub type Reader {
  stretch_position: Size = 0,
  interrupt_position: Size = 0,
  last_order: Size = 0,
  last_interrupt: Size = 0,
}

pub fn Reader.new() -> Reader { Reader {} }

pub fn Reader.next_stretch(edit self, track: Track) -> Stretch? {
  length = try gamma.read(track.packed_stretches, edit @stretch_position)
  @last_order += gamma.read(track.packed_stretches, edit @stretch_position)
    else panic("a track has an order for each length")
  Stretch { length, order: @last_order }
}

pub fn Reader.next_interrupt(edit self, track: Track) -> Size? {
  @last_interrupt += try gamma.read(track.packed_interrupts, edit @interrupt_position)
  @last_interrupt
}

pub fn Track.stretches(self) -> List<Stretch> {
  var reader = Reader(), stretches = List<Stretch>()
  while reader.next_stretch(self) is some(stretch) { stretches.push(stretch) }
  stretches
}

pub fn Track.interrupts(self) -> List<Size> {
  var reader = Reader(), interrupts = List<Size>()
  while reader.next_interrupt(self) is some(executed) { interrupts.push(executed) }
  interrupts
}
