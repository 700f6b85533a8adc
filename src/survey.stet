// Finds the places in the base that can't be mistaken for any other.
import masks
import parallel
import ./hashing { scramble }
import ./lexicon { WordId }
import ./rare_words { RareWords }

// A loner is a word that doesn't come again within this many words, in either direction.
pub const loner_reach = 16

// A seed is a phrase that comes only once in the base. Seeds don't overlap.
pub type Survey {
  seed_size: Int,  // in words
  seeds: Marks,    // the last word of each
  loners: Marks,
  // a hash table of where some of the seeds end, with no check for collisions
  landmarks: List<Int>,
  pub readonly rare_words: RareWords,
}

pub fn Survey.new(ids: [WordId], id_count: Size) -> Survey {
  ((seed_size, seeds), (loners, rare_words)) = parallel.both_complete(
    () => choose_seeds(ids),
    () => (find_loners(ids), RareWords(ids, id_count)),
  )

  landmarks = choose_landmarks(ids, seed_size, seeds)
  Survey { seed_size, seeds, loners, landmarks, rare_words }
}

// How many seeds lie wholly between these two places.
pub inline fn Survey.seed_count(self, start: Int, end: Int) -> Int {
  @seeds.count(min(start + @seed_size - 1, end), end)
}

pub inline fn Survey.loner_count(self, start: Int, end: Int) -> Int { @loners.count(start, end) }

// Guesses where in the base these words end, by their last few. The caller has to check.
pub inline fn Survey.landmark(self, words: [WordId]) -> Int {
  @landmarks[landmark_slot(words.last_items(@seed_size), @seed_size, @landmarks.size)]
}

// A set of the base's words, in groups of 64. There's always a group for the end of the base.
type Marks { groups: List<Group> = [], total: Int = 0 }

data Group { bits: u64, total_before: Int }

inline fn Marks.push(edit self, bits: u64) {
  @groups.push(Group { bits, total_before: @total })
  @total += bits.count_ones()
}

inline fn Marks.count(self, start: Int, end: Int) -> Int { @rank(end) - @rank(start) }

inline fn Marks.rank(self, index: Int) -> Int {
  group = @groups[index >> 6]
  group.total_before + (group.bits & ((u64(1) << (index & 63)) - 1)).count_ones()
}

// Short seeds are best, but a text of stock phrases has only long ones.
fn choose_seeds(ids: [WordId]) -> (Int, Marks) {
  var size = 3, seeds = find_seeds(ids, size)
  for longer_size in [6, 12] {
    if seeds.total * longer_size >= ids.size { break }
    longer = find_seeds(ids, longer_size)
    if longer.total > seeds.total { (size, seeds) = (longer_size, longer) }
  }

  (size, seeds)
}

// Takes in a word. Each earlier one is shifted further out, and is gone after `size` more.
inline fn roll(hash: u64, word: WordId, size: Int) -> u64 {
  (hash <<% 64.ceil_div(size)) +% scramble(u64(word))
}

// Phrases are counted by their hashes, so a collision loses a seed, but never makes a false one.
simd fn find_seeds(ids: [WordId], size: Int) -> Marks {
  require 2 <= size <= 64

  // In each entry, the low half has a bit for a hash that's been seen, and the high half for one
  // that's been seen again.
  var seen = List.filled(ids.size / 6 + 1, u64(0)), hash: u64 = 0
  for word in ids {
    hash = roll(hash, word, size)
    (entry, bit) = spot(hash, seen.size)
    seen[entry] |= bit | ((seen[entry] & bit) <<% 32)
  }

  var seeds = Marks {}, next_end = size - 1
  hash = 0
  for start in 0..=ids.size by 64 {
    var unique: u64 = 0, chosen: u64 = 0
    for k, word in ids[start..].first_items(64) {
      hash = roll(hash, word, size)
      (entry, bit) = spot(hash, seen.size)
      unique |= u64((seen[entry] >> 32) & bit == 0) << k
    }

    while next_end < 64 and unique >> next_end != 0 {
      end = next_end + masks.first_set_bit(unique >> next_end)
      chosen |= u64(1) << end
      next_end = end + size
    }

    seeds.push(chosen)
    next_end = max(next_end - 64, 0)
  }

  seeds
}

inline fn spot(hash: u64, entry_count: Size) -> (Int, u64) {
  mixed = scramble(hash ^ (hash >> 32))
  (Int(mixed.mul_high(u64(entry_count))), u64(1) << Int((mixed >> 27) & 31))
}

// One seed in each 32 words is enough to find the place again soon after a gap.
fn choose_landmarks(ids: [WordId], size: Int, seeds: Marks) -> List<Int> {
  var landmarks = List.filled(4 * seeds.groups.size, 0)
  for index, group in seeds.groups {
    for half in [0, 32] {
      if group.bits >> half == 0 { continue }
      end = 64 * index + half + masks.first_set_bit(group.bits >> half) + 1
      landmarks[landmark_slot(ids[end - size..end], size, landmarks.size)] = end
    }
  }

  landmarks
}

inline fn landmark_slot(phrase: [WordId], size: Int, slot_count: Size) -> Int {
  var hash: u64 = 0
  for word in phrase { hash = roll(hash, word, size) }
  spot(hash, slot_count).0
}

// The words near each end of the base aren't looked at, and don't count as loners.
simd fn find_loners(ids: [WordId]) -> Marks {
  var loners = Marks {}, spill: u64 = ~u64(0) >> (64 - loner_reach)
  for start in 0..=ids.size by 64 {
    if start + 64 + loner_reach > ids.size {
      loners.push(0)
      continue
    }

    row = ids[start..start + 64 + loner_reach]
    var repeated = replace(edit spill, 0)
    for distance in 1..=loner_reach {
      pairs = masks.bitmask_x64(k => row[k] == row[k + distance])
      repeated |= pairs | (pairs <<% distance)
      spill |= pairs >> (64 - distance)
    }

    loners.push(~repeated)
  }

  loners
}
