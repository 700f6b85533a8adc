// Facts about the bits of a mask, for proofs.

// How many of the lowest `count` bits are set.
pub spec fn ones_below(mask: u64, count: Int) -> Int {
  claim 0 <= result <= max(count, 0)

  if count <= 0 { 0 } else { ones_below(mask, count - 1) + Int(has_bit(mask, count - 1)) }
}

pub spec fn low_bits(count: Int) -> u64 {
  if count >= 64 { ~u64(0) } else { (u64(1) <<% max(count, 0)) -% 1 }
}

proof fn one_more_bit(mask: u64, k: Int) {
  require 0 <= k < 64
  claim (mask & low_bits(k + 1)).count_ones()
      == (mask & low_bits(k)).count_ones() + Int(has_bit(mask, k)) by {
    cases k
  }
}

pub proof fn counts_ones(mask: u64, count: Int) {
  require 0 <= count <= 64
  claim (mask & low_bits(count)).count_ones() == ones_below(mask, count)
  claim if count == 64 { mask.count_ones() == ones_below(mask, 64) }

  if count > 0 {
    counts_ones(mask, count - 1)
    one_more_bit(mask, count - 1)
  }
}

pub proof fn are_low_bits(mask: u64, count: Int) {
  require 0 <= count <= 64, every k in 0..64 { has_bit(mask, k) == (k < count) }
  claim mask == low_bits(count) by bits
}
