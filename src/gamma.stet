// Packs positive numbers in the Elias gamma code: a number of n bits is written after n - 1 zeros.
// A log is longest when its stretches are shortest, and this code spends only a few bits on those.

import cursor/bits { bit_at }
import ./bit_writer { BitWriter, bits_of, spells }

must not panic

pub type Positive = Size where it >= 1

pub fn put(edit writer: BitWriter, number: Positive) {
  claim writer.written() == (old writer).written() + code(number)

  size = code_size(number)
  if size <= 32 {
    writer.put(u64(number), size)
  } else {
    // The writer takes at most 32 bits at a time.
    for done in 0..size {
      invariant writer.written() == (old writer).written() + code(number)[..done]

      place = size - 1 - done
      writer.put(if place < 64 { (u64(number) >> place) & 1 } else { 0 }, 1)
    }
  }
}

fn code_size(number: Positive) -> Int { 2 * u64(number).bit_width() - 1 }

// Reads the number at a position that's counted in bits. If there isn't a whole one that fits its
// type, this returns none and leaves the position alone.
pub fn read(bytes: [u8], edit position: Size) -> Positive? {
  claim if result is none { position == old position } else { position > old position }

  // A peek holds at least 57 bits, which is the width of the largest Size.
  zeros = bits.peek_at(bytes, position).leading_zeros()
  end = position + 2 * zeros + 1
  if zeros >= 57 or end > 8 * bytes.size { return none }
  number = try Positive.of(bits.peek_at(bytes, position + zeros) >> (63 - zeros))
  position = end
  number
}

// Whether all that's left is the zeros that fill the last byte.
pub fn is_at_end(bytes: [u8], position: Size) -> Bool {
  8 * bytes.size - position < 8 and bits.peek_at(bytes, position) == 0
}

// The rest of this file is for proofs.

pub spec fn code(number: Positive) -> [Int] { bits_of(u64(number), code_size(number)) }

// What `read` returns, and the position that it leaves.
spec fn read_at(bytes: [u8], position: Size) -> (Positive?, Size) {
  require bytes.size <= Size.max_items()

  var next = position
  number = read(bytes, edit next)
  (number, next)
}

// The numbers that `read` gives from a position on, until it returns none.
pub spec fn numbers_from(bytes: [u8], position: Size) -> [Positive] {
  require bytes.size <= Size.max_items()
  decreases 8 * bytes.size - position

  (some(number), next) = read_at(bytes, position) else return []
  [number] + numbers_from(bytes, next)
}

// Whether those numbers take up all the rest of the bytes.
pub spec fn is_whole_from(bytes: [u8], position: Size) -> Bool {
  require bytes.size <= Size.max_items()
  decreases 8 * bytes.size - position

  (number, next) = read_at(bytes, position)
  if number is none { is_at_end(bytes, position) } else { is_whole_from(bytes, next) }
}

// Reading undoes packing.
pub proof fn reads_back(bytes: [u8], position: Size, numbers: [Positive]) {
  require bytes.size <= Size.max_items()
  require spells(bytes, position, numbers.flat_map(code))
  decreases numbers.size
  claim numbers_from(bytes, position) == numbers and is_whole_from(bytes, position)

  if numbers.is_empty() {
    padding_is_zero(bytes, position)
  } else {
    first = code(numbers[0])
    prove numbers.flat_map(code) == first + numbers[1..].flat_map(code)
    reads_one_back(bytes, position, numbers[0])
    reads_back(bytes, position + first.size, numbers[1..])
  }
}

proof fn padding_is_zero(bytes: [u8], position: Size) {
  require spells(bytes, position, [])
  claim bits.peek_at(bytes, position) == 0

  same_bits_are_equal(bits.peek_at(bytes, position), 0)
}

proof fn same_bits_are_equal(a: u64, b: u64) {
  require every place in 0..64 { has_bit(a, place) == has_bit(b, place) }
  claim a == b by bits
}

proof fn highest_bit_gives_zeros(word: u64, highest: Int) {
  require 0 <= highest < 64, has_bit(word, highest)
  require every place in 0..64 { place <= highest or not has_bit(word, place) }
  claim word.leading_zeros() == 63 - highest by bits
}

proof fn reads_one_back(bytes: [u8], position: Size, number: Positive) {
  spec size = code_size(number)

  require position + size <= 8 * bytes.size
  require every at in position..position + size { bit_at(bytes, at) == code(number)[at - position] }

  claim read_at(bytes, position) == (some(number), position + size)

  width = u64(number).bit_width()
  head = bits.peek_at(bytes, position)
  body = bits.peek_at(bytes, position + width - 1)
  prove has_bit(u64(number), width - 1)
  prove every place in width..128 { not has_bit(u64(number), place) }
  prove has_bit(head, 64 - width)
  prove every place in 65 - width..64 { not has_bit(head, place) }
  highest_bit_gives_zeros(head, 64 - width)
  prove every place in 0..width {
    has_bit(body, 64 - width + place) == has_bit(u64(number), place)
  }

  same_bits_are_equal(body >> (64 - width), u64(number))
}
