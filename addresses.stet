// Group addresses, pools of them, and the prefixes that match them.

part of groupscope

// An IPv4 group address. Giving a field this type is what declares it to be one.
pub data Group { bits: u32 }

// `Group(239, 1, 2, 3)` is 239.1.2.3.
pub fn Group.new(a: u8, b: u8, c: u8, d: u8) -> Group {
  claim result.bits == ((Int(a) * 256 + b) * 256 + c) * 256 + d

  Group { bits: (u32(a) << 24) | (u32(b) << 16) | (u32(c) << 8) | u32(d) }
}

// Whether the address is in the administratively scoped block, 239.0.0.0/8.
pub fn Group.is_admin_scoped(self) -> Bool {
  claim result == starts_with_239(self)
  claim result == (Group(239, 0, 0, 0).bits <= @bits <= Group(239, 255, 255, 255).bits)

  (@bits >> 24) == 239
}

pub type PrefixLength = Int where 0 <= it <= 32

// The addresses whose first `length` bits are those of `first`.
pub data Prefix { first: Group, length: PrefixLength }
  // 239.1.2.3/8 is likelier a slip than a way to write 239.0.0.0/8.
  where (first.bits & ~mask(length)) == 0

// `Prefix(Group(239, 192, 0, 0), 14)` is 239.192.0.0/14.
pub fn Prefix.new(first: Group, length: PrefixLength) -> Prefix {
  require (first.bits & ~mask(length)) == 0

  claim result.first == first and result.length == length

  Prefix { first, length }
}

pub fn Prefix.matches(self, group: Group) -> Bool {
  claim result == has_prefix(group, self)

  (group.bits & mask(@length)) == @first.bits
}

// A word whose first `length` bits are set.
fn mask(length: PrefixLength) -> u32 { ~u32(u64(0xffff_ffff) >> length) }

// Every address from `first` to `last`, both included. A field of this type is checked as if each
// of them were listed as a Group.
pub data Pool { first: Group, last: Group } where first.bits <= last.bits

// `Pool(Group(239, 1, 0, 10), Group(239, 1, 0, 200))` is 239.1.0.10-239.1.0.200.
pub fn Pool.new(first: Group, last: Group) -> Pool {
  require first.bits <= last.bits

  claim result.first == first and result.last == last

  Pool { first, last }
}

// The pool that has just this address.
pub fn Group.to_pool(self) -> Pool {
  claim result.first == self and result.last == self

  Pool { first: self, last: self }
}

// The pool's address, or none if it has more than one.
fn Pool.only_group(self) -> Group? {
  if @first == @last { @first } else { none }
}

// The pool of all the addresses that the prefix matches.
pub fn Prefix.to_pool(self) -> Pool {
  claim every group: Group { is_in(group, result) == has_prefix(group, self) } by {
    prove @matches(group) == is_in(group, result) by bits
  }

  Pool { first: @first, last: Group { bits: @first.bits | ~mask(@length) } }
}

// The claims' definitions follow the spec's words, and share nothing with the code above.

pub spec fn starts_with_239(group: Group) -> Bool { group.bits / 0x0100_0000 == 239 }

pub spec fn has_prefix(group: Group, prefix: Prefix) -> Bool {
  every at in 0..32 {
    if at < prefix.length { bit(group, at) == bit(prefix.first, at) }
  }
}

pub spec fn is_in(group: Group, pool: Pool) -> Bool {
  pool.first.bits <= group.bits <= pool.last.bits
}

// Bit 0 is the leading one.
spec fn bit(group: Group, at: Int) -> Int {
  require 0 <= at < 32

  (group.bits >> (31 - at)) & 1
}
