// Lists every place in the base of each of its rarest words.
part proofs/rare_words

import masks
import ./lexicon { WordId }
import ./proofs/counting { below, seen }

// The rarest words are taken until they're this share of the text, or come more often than this.
const share_divisor = 6
const max_count = 32

pub type RareWords {
  rare_bits: List<u64>,  // a bit for each word of the base
  starts: List<Int>,  // each id's part of `places` starts here, and ends where the next id's starts
  places: List<Int>,
  pub readonly ids: ProofOnly<List<WordId>>,
}
  claim every row in 0..@ids.size {
    if has_rare_bit(@rare_bits, row) {
      every twin in 0..@ids.size {
        @ids[twin] != @ids[row] or is_listed(@starts, @places, @ids[row], twin)
      }
    }
  }

pub spec fn RareWords.has(self, row: Int) -> Bool { has_rare_bit(@rare_bits, row) }

pub simd fn RareWords.new(ids: [WordId], id_count: Size) -> RareWords {
  claim result.ids == ids

  spec all = ids.map(word => Int(word))
  var starts = List.filled(id_count + 1, 0)
  for done, word in ids {
    invariant every row in 0..done { ids[row] < starts.size }

    starts[word] += 1
  }

  limit = count_limit(starts, ids.size)
  is_rare = starts.map(count => count <= limit)
  spec keys = ids.map(word => if is_rare.get(word) == true { Int(word) } else { -1 })
  var total = 0
  for done, edit count in starts {
    invariant total == below(keys, done) and starts.size == is_rare.size
    invariant every id in 0..starts.size {
      starts[id] == if id < done { below(keys, id + 1) } else { seen(all, id, ids.size) }
    }

    proof counts_only_rare(all, keys, done, is_rare[done], ids.size)
    total += count * Int(count <= limit)
    count = total
  }

  var rare_bits = List<u64>()
  for first in 0..ids.size by 64 {
    invariant first == 64 * rare_bits.size and every row in 0..first {
      has_rare_bit(rare_bits, row) == (row < ids.size and keys[row] >= 0)
    }

    var mask: u64 = 0
    for k, word in ids[first..].first_items(64) {
      invariant every lane in 0..64 {
        has_bit(mask, lane) == (lane < k and keys[first + lane] >= 0)
      }

      mask |= u64(is_rare[word]) << k
    }

    rare_bits.push(mask)
  }

  places = list_places(ids, rare_bits, total, edit starts, proof_only(Keys { values: keys }))
  RareWords { rare_bits, starts, places, ids: proof_only(ids) }
}

// Each part is filled from its end, which leaves `starts` at its start.
inline fn list_places(
  ids: [WordId],
  rare_bits: [u64],
  total: Int,
  edit starts: [Int],
  keys: ProofOnly<Keys>,
) -> List<Int> {
  proved require keys.values.size == ids.size and are_placed(keys.values, starts, [], 0)
  proved require every row in 0..ids.size {
    keys.values[row] == if has_rare_bit(rare_bits, row) { Int(ids[row]) } else { -1 }
  }

  claim every row in 0..ids.size {
    not has_rare_bit(rare_bits, row) or is_listed(starts, result, ids[row], row)
  }

  var places = List.filled(total, 0), place = next_rare(rare_bits, 0, ids.size)
  while place < ids.size {
    invariant are_placed(keys.values, starts, places, place)

    spec (old_starts, old_places, done) = (starts, places, place + 1)
    edit start = starts[ids[place]]
    start -= 1
    places[start] = place
    proof places_one_more(keys.values, old_starts, old_places, starts, places, place)
    place = next_rare(rare_bits, place + 1, ids.size)
    proof passes_common_words(keys.values, starts, places, done, place)
  }

  places
}

fn count_limit(counts: [Int], word_count: Int) -> Int {
  var words_by_count = [0; max_count + 1], covered = 0
  for count in counts {
    if count <= max_count { words_by_count[count] += count }
  }

  for count, words in words_by_count {
    covered += words
    if covered * share_divisor >= word_count { return count }
  }

  max_count
}

// Passes `visit` the place of each rare word from `start` up to but not including `end`, in order.
pub inline fn RareWords.each_between(self, start: Int, end: Int, visit: fn(Int)) {
  var place = next_rare(@rare_bits, start, end)
  while place < end {
    visit(place)
    place = next_rare(@rare_bits, place + 1, end)
  }
}

// The places of a rare word, from the last to the first.
pub inline fn RareWords.places_of(self, word: WordId) -> [Int] {
  claim every row in 0..@ids.size {
    if @has(row) and @ids[row] == word {
      every twin in 0..@ids.size { @ids[twin] != word or result.has(twin) }
    }
  }

  @places[@starts[word]..@starts[Int(word) + 1]]
}

// The first place from `start` on that has a rare word, or `end` if there's none before that.
inline fn next_rare(rare_bits: [u64], start: Int, end: Int) -> Int {
  claim min(start, end) <= result <= end and (result == end or has_rare_bit(rare_bits, result))
  claim every row in start..result { not has_rare_bit(rare_bits, row) }

  var at = start
  while at < end {
    left = rare_bits[at >> 6] >> (at & 63)
    if left != 0 { return min(at + masks.first_set_bit(left), end) }
    at += 64 - (at & 63)
  }

  end
}
