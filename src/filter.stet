// A Bloom filter of addresses. It may report an address that was never added, but never forgets one
// that was. All of an address's bits are in one 64-bit bank, so a lookup is one load and one test.

import splitmix

must not panic

pub const max_banks = 64

pub type BankCount = Int where 1 <= it <= max_banks
pub type Bank = Int where 0 <= it < max_banks

// The bits that stand for an address. They're worked out once, and then tried on several filters.
pub data Probe { bank: Bank, bits: u64 } where bits != 0

pub fn Probe.new(address: u32, bank_count: BankCount) -> Probe {
  hash = splitmix.mix(u64(address) + splitmix.increment)
  Probe {
    bank: (Int(hash >> 32) * bank_count) >> 32,
    bits: one_bit(hash) | one_bit(hash >> 6) | one_bit(hash >> 12),
  }
}

fn one_bit(hash: u64) -> u64 { u64(1) << (hash % 64) }

pub type Filter {
  banks: [u64; max_banks] = [0; max_banks],

  // The banks that have any bit set, so that a short stretch is cheap to close.
  pub readonly used_banks: List<Bank> = [],
}
  claim every bank in 0..max_banks { @banks[bank] == 0 or @used_banks.has(bank) }

pub fn Filter.new() -> Filter { Filter {} }

pub fn Filter.may_have(self, probe: Probe) -> Bool { @banks[probe.bank] & probe.bits == probe.bits }

pub fn Filter.add(edit self, probe: Probe) {
  claim @may_have(probe)
  claim every other: Probe {
    if (old self).may_have(other) { @may_have(other) }
  }

  if @banks[probe.bank] == 0 { @used_banks.push(probe.bank) }
  @banks[probe.bank] |= probe.bits
}

pub fn Filter.clear(edit self) {
  for bank in @used_banks { @banks[bank] = 0 }
  @used_banks.clear()
}
