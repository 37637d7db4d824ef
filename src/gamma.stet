// Packs positive numbers in the Elias gamma code: a number of n bits is written after n - 1 zeros.
// A log is longest when its stretches are shortest, and this code spends only a few bits on those.

import cursor/bits
import ./bit_writer { BitWriter }

must not panic

pub type Positive = Size where it >= 1

pub fn put(edit writer: BitWriter, number: Positive) {
  size = code_size(number)
  if size <= 32 {
    writer.put(u64(number), size)
  } else {
    // The writer takes at most 32 bits at a time.
    for done in 0..size {
      place = size - 1 - done
      writer.put(if place < 64 { (u64(number) >> place) & 1 } else { 0 }, 1)
    }
  }
}

fn code_size(number: Positive) -> Int { 2 * u64(number).bit_width() - 1 }

// Reads the number at a position that's counted in bits. If there isn't a whole one that fits its
// type, this returns none and leaves the position alone.
pub fn read(bytes: [u8], edit position: Size) -> Positive? {
  claim if result is none { position == old position } else { position > old position }

  // A peek holds at least 57 bits, which is the width of the largest Size.
  zeros = bits.peek_at(bytes, position).leading_zeros()
  end = position + 2 * zeros + 1
  if zeros >= 57 or end > 8 * bytes.size { return none }
  number = try Positive.of(bits.peek_at(bytes, position + zeros) >> (63 - zeros))
  position = end
  number
}

// Whether all that's left is the zeros that fill the last byte.
pub fn is_at_end(bytes: [u8], position: Size) -> Bool {
  8 * bytes.size - position < 8 and bits.peek_at(bytes, position) == 0
}
