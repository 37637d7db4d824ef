// Collects bits into bytes, with the highest bit of each byte first. cursor/bits has a writer that
// gives the same bytes, but it makes no claims, so nothing could be proved of a log that it wrote.

import cursor/bits { bit_at }

// The last `pending` bits wait at the top of `word`, until there are 32 of them.
pub type BitWriter { full: List<u8> = [], word: u64 = 0, pending: Int = 0 } where 0 <= pending < 32
  claim every place in 0..64 - @pending { not has_bit(@word, place) }

pub fn BitWriter.new() -> BitWriter {
  claim result.written().is_empty()

  BitWriter {}
}

// Writes a number as `count` bits.
pub inline fn BitWriter.put(edit self, number: u64, count: Int) {
  require 1 <= count <= 32, number >> count == 0
  claim @written() == (old self).written() + bits_of(number, count)

  var word = with_bits(@word, @pending, number, count), pending = @pending + count
  if pending >= 32 {
    put_top_half(edit @full, word)
    word = word <<% 32
    pending -= 32
  }

  @word = word
  @pending = pending
}

// Fills the rest of the last byte with zeros.
pub fn BitWriter.finish(take self) -> List<u8> {
  claim spells(result, 0, (old self).written())

  spec before = self
  size = @full.size + (@pending + 7) / 8
  put_top_half(edit @full, @word)
  @full.truncate(size)
  prove every at in 0..8 * size { bit_at(@full, at) == before.bit(at) }
  take @full
}

inline fn with_bits(word: u64, used: Int, number: u64, count: Int) -> u64 {
  require 0 <= used < 32, 1 <= count <= 32
  claim every place in 0..64 {
    has_bit(result, place) == (has_bit(word, place) or has_bit(number, place - (64 - used - count)))
  }

  word | (number <<% (64 - used - count))
}

inline fn put_top_half(edit bytes: List<u8>, word: u64) {
  spec start = 8 * (old bytes).size
  claim bytes.size == (old bytes).size + 4
  claim every at in 0..start { bit_at(bytes, at) == bit_at(old bytes, at) }
  claim every at in start..start + 32 { bit_at(bytes, at) == Int(has_bit(word, 63 - (at - start))) }

  bytes.extend([u8.wrap(word >> 56), u8.wrap(word >> 48), u8.wrap(word >> 40), u8.wrap(word >> 32)])
}

// Every bit that's been written, as a 0 or a 1.
pub spec fn BitWriter.written(self) -> [Int] { range_list(0, @size()).map(at => @bit(at)) }

spec fn BitWriter.size(self) -> Int { 8 * @full.size + @pending }

spec fn BitWriter.bit(self, at: Int) -> Int {
  if at < 8 * @full.size {
    bit_at(@full, at)
  } else {
    Int(has_bit(@word, 63 - (at - 8 * @full.size)))
  }
}

// A number's lowest bits, with the highest of them first.
pub spec fn bits_of(number: u64, count: Int) -> [Int] {
  range_list(0, count).map(at => Int(has_bit(number, count - 1 - at)))
}

// Whether the bits from a position on are these, and then just the zeros that fill the last byte.
pub spec fn spells(bytes: [u8], position: Int, stream: [Int]) -> Bool {
  end = position + stream.size
  0 <= 8 * bytes.size - end < 8
    and every at in position..end { bit_at(bytes, at) == stream[at - position] }
    and every at in end..8 * bytes.size { bit_at(bytes, at) == 0 }
}
