// What the two hash tables share. Each looks for a key from its home slot on, until a slot is free.

// The highest bits are the best mixed.
pub inline fn scramble(value: u64) -> u64 { value *% 0x9e37_79b9_7f4a_7c15 }

// Hashes some bytes of a padded text. The first and the last eight cover most words.
pub inline fn home_slot(text: [u8], at: Int, size: Int, slot_count: Size) -> Int {
  // It doesn't depend on the bytes around the key.
  claim if 0 < size <= text.size - at {
    at >= 0 and result == home_of(text[at..at + size], slot_count)
  }

  spec is_key = 0 < size <= text.size - at
  excess = 8 * max(8 - size, 0)
  var mixed = scramble(text.load_le64(at) <<% excess)
  proof if is_key { loads_lane(text, at, size, 0) }
  spec var lanes = 1
  for middle in at + 8..at + size - 8 by 8 {
    invariant middle == at + 8 * lanes
    invariant lanes == 1 or 8 * lanes < size
    invariant if is_key { mixed == mix(text[at..at + size], lanes) }

    proof if is_key { loads_lane(text, at, size, 8 * lanes) }
    mixed = scramble(mixed.rotate_left(29) ^ text.load_le64(middle))
    spec lanes += 1
  }

  prove if is_key { mixed == mix(text[at..at + size], max((size - 1) / 8, 1)) }
  mixed = scramble(mixed.rotate_left(29) ^ (text.load_le64(at + max(size - 8, 0)) <<% excess))
  proof if is_key { loads_lane(text, at, size, max(size - 8, 0)) }
  Int(mixed.mul_high(u64(slot_count)))
}

// Eight bytes of a key. A shorter key has zeros before it.
spec fn lane(key: [u8], at: Int) -> u64 {
  opaque

  byte = [0, 1, 2, 3, 4, 5, 6, 7].map(k => Int(key.get(at + k - max(8 - key.size, 0)) else 0))
  u64.wrap(
    byte[0]
      + (byte[1] << 8)
      + (byte[2] << 16)
      + (byte[3] << 24)
      + (byte[4] << 32)
      + (byte[5] << 40)
      + (byte[6] << 48)
      + (byte[7] << 56)
  )
}

spec fn mix(key: [u8], lanes: Int) -> u64 {
  if lanes <= 1 { return scramble(lane(key, 0)) }
  scramble(mix(key, lanes - 1).rotate_left(29) ^ lane(key, 8 * (lanes - 1)))
}

pub spec fn home_of(key: [u8], slot_count: Size) -> Int {
  opaque

  mixed = mix(key, max((key.size - 1) / 8, 1)).rotate_left(29) ^ lane(key, max(key.size - 8, 0))
  Int(scramble(mixed).mul_high(u64(slot_count)))
}

proof fn loads_lane(text: [u8], at: Int, size: Int, offset: Int) {
  require size > 0, 0 <= at <= text.size - max(size, 8), 0 <= offset <= max(size - 8, 0)
  claim text.load_le64(at + offset) <<% (8 * max(8 - size, 0)) == lane(text[at..at + size], offset)

  unfold lane(text[at..at + size], offset)
}

// Whether a search from `home` passes this slot before it comes to `end`.
pub spec fn is_passed(home: Int, slot: Int, end: Int) -> Bool {
  if home <= end { home <= slot < end } else { slot >= home or slot < end }
}

// Whether a search for this key gets as far as `end`.
pub spec fn is_reached(slots: [u32], key: [u8], end: Int) -> Bool {
  0 <= end < slots.size <= 1 << 56 and every slot in 0..slots.size {
    if is_passed(home_of(key, slots.size), slot, end) { slots[slot] != 0 }
  }
}
