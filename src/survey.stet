// Finds the places in the base that can't be mistaken for any other.
part proofs/survey

import masks
import parallel
import ./hashing { scramble }
import ./lexicon { WordId }
import ./rare_words { RareWords }
import ./proofs/bits { low_bits, ones_below }

// A loner is a word that doesn't come again within this many words, in either direction.
pub const loner_reach = 16

// A seed is a phrase that comes only once in the base. Seeds don't overlap.
pub type Survey {
  pub readonly seed_size: Int,  // in words
  seeds: PlaceSet,              // the last word of each
  loners: PlaceSet,
  // a hash table of where some of the seeds end, with no check for collisions
  landmarks: List<Int>,
  pub readonly rare_words: RareWords,
  pub readonly ids: ProofOnly<List<WordId>>,
}
  claim @seed_size >= 2 and are_seeds(@ids, @seed_size, @seeds) and @seeds.covers(@ids)
  claim are_loners(@ids, @loners) and @loners.covers(@ids)
  claim @rare_words.ids == @ids

// Whether the phrase that ends with this word comes only there.
pub spec fn is_unique(ids: [WordId], size: Int, last: Int) -> Bool {
  0 <= size <= last + 1 <= ids.size and every other in size - 1..ids.size {
    other == last or ids[other + 1 - size..other + 1] != ids[last + 1 - size..last + 1]
  }
}

pub spec fn is_alone(ids: [WordId], at: Int) -> Bool {
  loner_reach <= at < ids.size - loner_reach
    and every other in at - loner_reach..=at + loner_reach { other == at or ids[other] != ids[at] }
}

pub fn Survey.new(ids: [WordId], id_count: Size) -> Survey {
  claim result.ids == ids

  ((seed_size, seeds), (loners, rare_words)) = parallel.both_complete(
    () => choose_seeds(ids),
    () => (find_loners(ids), RareWords(ids, id_count)),
  )

  landmarks = choose_landmarks(ids, seed_size, seeds)
  Survey { seed_size, seeds, loners, landmarks, rare_words, ids: proof_only(ids) }
}

// How many seeds lie wholly between these two places.
pub inline fn Survey.seed_count(self, start: Int, end: Int) -> Int {
  claim if 0 <= start <= end <= @ids.size {
    result == @seeds_before(end) - @seeds_before(min(start + @seed_size - 1, end))
  }

  @seeds.count(min(start + @seed_size - 1, end), end)
}

pub inline fn Survey.loner_count(self, start: Int, end: Int) -> Int {
  claim if 0 <= start <= end <= @ids.size { result == @loners_before(end) - @loners_before(start) }

  @loners.count(start, end)
}

// Guesses where in the base these words end, by their last few. The caller has to check.
pub inline fn Survey.landmark(self, words: [WordId]) -> Int {
  @landmarks[landmark_slot(words.last_items(@seed_size), @seed_size, @landmarks.size)]
}

// A set of the base's words, in groups of 64. There's always a group for the end of the base.
type PlaceSet { groups: List<Group> = [], total: Int = 0 }
  claim every k in 0..@groups.size {
    @groups[k].total_before + ones_below(@groups[k].bits, 64)
      == (@groups.get(k + 1)?.total_before else @total)
  }

data Group { bits: u64, total_before: Int }

inline fn PlaceSet.push(edit self, mask: u64) {
  claim @groups.size == (old @groups).size + 1
  claim every at in 0..64 * @groups.size {
    @has(at) == ((old self).has(at) or has_bit(mask, at - 64 * (old @groups).size))
  }

  proof bits.counts_ones(mask, 64)
  @groups.push(Group { bits: mask, total_before: @total })
  @total += mask.count_ones()
}

inline fn PlaceSet.count(self, start: Int, end: Int) -> Int { @rank(end) - @rank(start) }

inline fn PlaceSet.rank(self, index: Int) -> Int {
  claim result == @before(index)

  group = @groups[index >> 6]
  proof bits.counts_ones(group.bits, index & 63)
  group.total_before + (group.bits & ((u64(1) << (index & 63)) - 1)).count_ones()
}

// Short seeds are best, but a text of stock phrases has only long ones.
fn choose_seeds(ids: [WordId]) -> (Int, PlaceSet) {
  claim result.0 >= 2 and are_seeds(ids, result.0, result.1) and result.1.covers(ids)

  var size = 3, seeds = find_seeds(ids, size)
  for longer_size in [6, 12] {
    if seeds.total * longer_size >= ids.size { break }
    longer = find_seeds(ids, longer_size)
    if longer.total > seeds.total { (size, seeds) = (longer_size, longer) }
  }

  (size, seeds)
}

// Takes in a word. Each earlier one is shifted further out, and is gone after `size` more.
inline fn roll(hash: u64, word: WordId, size: Int) -> u64 {
  (hash <<% 64.ceil_div(size)) +% scramble(u64(word))
}

// Phrases are counted by their hashes, so a collision loses a seed, but never makes a false one.
simd fn find_seeds(ids: [WordId], size: Int) -> PlaceSet {
  require 2 <= size <= 64
  claim are_seeds(ids, size, result) and result.covers(ids)

  // In each entry, the low half has a bit for a hash that's been seen, and the high half for one
  // that's been seen again.
  var seen = List.filled(ids.size / 6 + 1, u64(0)), hash: u64 = 0
  for done, word in ids {
    invariant hash == hash_of(ids, size, done) and are_counted(ids, size, seen, done)

    hash = roll(hash, word, size)
    note_hash(edit seen, hash)
  }

  var seeds = PlaceSet {}, next_end = size - 1
  hash = 0
  for start in 0..=ids.size by 64 {
    invariant hash == hash_of(ids, size, start) and start == 64 * seeds.groups.size
    invariant are_seeds(ids, size, seeds) and next_end >= 0 and start + next_end >= size - 1
    invariant every last in 0..start { not seeds.has(last) or last + size <= start + next_end }

    var unique: u64 = 0, chosen: u64 = 0
    for k, word in ids[start..].first_items(64) {
      invariant hash == hash_of(ids, size, start + k)
      invariant every lane in 0..64 {
        not has_bit(unique, lane) or start + lane < size - 1 or is_unique(ids, size, start + lane)
      }

      hash = roll(hash, word, size)
      is_once = not is_repeated(seen, hash)
      proof if is_once and start + k >= size - 1 {
        one_hash_is_one_phrase(ids, size, seen, start + k)
      }

      unique |= u64(is_once) << k
    }

    spec first_end = next_end
    while next_end < 64 and unique >> next_end != 0 {
      invariant next_end >= first_end
      invariant every lane in 0..64 {
        not has_bit(chosen, lane)
          or has_bit(unique, lane)
            and first_end <= lane <= next_end - size
            and every earlier in 0..lane { not has_bit(chosen, earlier) or earlier + size <= lane }
      }

      end = next_end + masks.first_set_bit(unique >> next_end)
      chosen |= u64(1) << end
      next_end = end + size
    }

    seeds.push(chosen)
    next_end = max(next_end - 64, 0)
  }

  seeds
}

inline fn note_hash(edit seen: [u64], hash: u64) {
  claim seen.size == (old seen).size and has_noted(old seen, seen, hash)

  (entry, lane) = spot(hash, seen.size)
  bit = u64(1) << lane
  seen[entry] |= bit | ((seen[entry] & bit) <<% 32)
}

inline fn is_repeated(seen: [u64], hash: u64) -> Bool {
  claim result == is_seen(seen, hash, 32)

  (entry, lane) = spot(hash, seen.size)
  (seen[entry] >> 32) & (u64(1) << lane) != 0
}

// An entry, and a bit of its low half.
inline fn spot(hash: u64, entry_count: Size) -> (Int, Int) {
  mixed = scramble(hash ^ (hash >> 32))
  (Int(mixed.mul_high(u64(entry_count))), Int((mixed >> 27) & 31))
}

// One seed in each 32 words is enough to find the place again soon after a gap.
fn choose_landmarks(ids: [WordId], size: Int, seeds: PlaceSet) -> List<Int> {
  var landmarks = List.filled(4 * seeds.groups.size, 0)
  for index, group in seeds.groups {
    for half in [0, 32] {
      if group.bits >> half == 0 { continue }
      end = 64 * index + half + masks.first_set_bit(group.bits >> half) + 1
      landmarks[landmark_slot(ids[end - size..end], size, landmarks.size)] = end
    }
  }

  landmarks
}

inline fn landmark_slot(phrase: [WordId], size: Int, slot_count: Size) -> Int {
  var hash: u64 = 0
  for word in phrase { hash = roll(hash, word, size) }
  spot(hash, slot_count).0
}

// The words near each end of the base aren't looked at, and don't count as loners.
simd fn find_loners(ids: [WordId]) -> PlaceSet {
  claim are_loners(ids, result) and result.covers(ids)

  var loners = PlaceSet {}, spill: u64 = ~u64(0) >> (64 - loner_reach)
  for start in 0..=ids.size by 64 {
    invariant start == 64 * loners.groups.size and are_loners(ids, loners)
    invariant start + 64 + loner_reach > ids.size
      or has_twins_before(ids, spill, start, loner_reach)

    if start + 64 + loner_reach > ids.size {
      loners.push(0)
      continue
    }

    row = ids[start..start + 64 + loner_reach]
    var repeated = replace(edit spill, 0)
    for distance in 1..loner_reach + 1 {
      invariant has_twins_within(ids, repeated, start, distance - 1)
        and has_twins_before(ids, spill, start + 64, distance - 1)

      pairs = masks.bitmask_x64(k => row[k] == row[k + distance])
      repeated |= pairs | (pairs <<% distance)
      spill |= pairs >> (64 - distance)
    }

    proof others_are_alone(ids, repeated, start)
    loners.push(~repeated)
  }

  loners
}
