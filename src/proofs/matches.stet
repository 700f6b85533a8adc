// What the tables of matches hold, for a strip or a thin window.
part of band

pub spec fn is_set(bits: [u64; strip_blocks], place: Int) -> Bool {
  0 <= place < strip_rows and has_bit(bits[place / block_rows], place % block_rows)
}

pub spec fn are_places(bits: [u64; strip_blocks], start: Int, end: Int) -> Bool {
  every place in 0..strip_rows { is_set(bits, place) == (start <= place < end) }
}

pub spec fn are_clear(entries: [u16], matches: [[u64; strip_blocks]]) -> Bool {
  (every entry in entries { entry == 0 }) and every bits in matches {
    every k in 0..strip_blocks { bits[k] == 0 }
  }
}

// Each of the first `count` words has one more than its last place as its entry, and no other word
// has one.
pub spec fn are_entered(words: [WordId], entries: [u16], count: Int) -> Bool {
  count <= words.size
    and (every id in 0..entries.size {
      entries[id] == 0 or entries[id] <= count and words[entries[id] - 1] == id
    })
    and every offset in 0..count {
      words[offset] < entries.size and entries[words[offset]] > offset
    }
}

// Each id's entry has just the places of that id among the first `count` words.
pub spec fn have_matches(
  words: [WordId],
  first: Int,
  entries: [u16],
  matches: [[u64; strip_blocks]],
  count: Int,
) -> Bool {
  count <= words.size and every id in 0..entries.size {
    if entries[id] < matches.size {
      every place in 0..strip_rows {
        is_set(matches[entries[id]], place)
          == (0 <= place - first < count and words[place - first] == id)
      }
    }
  }
}

pub proof fn places_are_low_bits(places: [u64; strip_blocks], count: Int, k: Int) {
  require are_places(places, 0, count), 0 <= k < strip_blocks
  claim places[k] == bits.low_bits((count - 64 * k).clamp(0, 64))

  bits.are_low_bits(places[k], (count - 64 * k).clamp(0, 64))
}
