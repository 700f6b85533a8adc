// How a lexicon's spellings and its hash table hold its words.
part of lexicon

spec fn is_power_of_two(size: Int) -> Bool { 0 < size <= 1 << 56 and size & (size - 1) == 0 }

proof fn doubles(size: Size) {
  claim if is_power_of_two(size) and size <= 1 << 55 { is_power_of_two(2 * size) } by bits
}

// Each word is in its own cells, and the next word comes straight after them.
spec fn are_spelled(spellings: [u8], all: [List<u8>]) -> Bool {
  all.size > 0
    and spellings.size == all.size * cell_size + padding
    and all[0].is_empty()
    and (all.size == 1 or all[1].size > 0)
    and words.is_spaces(spellings, all.size * cell_size, spellings.size)
    and every id in 0..all.size { all[id].is_empty() or is_spelled(spellings, all, id) }
}

spec fn is_spelled(spellings: [u8], all: [List<u8>], id: Int) -> Bool {
  require 0 <= id < all.size

  (word, next) = (all[id], id + all[id].size / cell_size + 1)
  id < 1 << 32
    and next <= all.size
    and (next == all.size or all[next].size > 0)
    and (every cell in id + 1..next { all[cell].is_empty() })
    and is_word_at(spellings, id * cell_size, word.size)
    and spellings[id * cell_size..id * cell_size + word.size] == word
}

// The table has just the ids below `end`, each where a search will find it.
spec fn are_hashed(slots: [WordId], places: [Int], all: [List<u8>], end: Int) -> Bool {
  is_power_of_two(slots.size)
    and end <= all.size == places.size
    and (every slot in 0..slots.size {
      slots[slot] == not_in_base or slots[slot] < end and all[slots[slot]].size > 0
    })
    and every id in 1..end {
      all[id].is_empty() or is_reached(slots, all[id], places[id]) and slots[places[id]] == id
    }
}

spec fn with_word(all: [List<u8>], word: [u8]) -> [List<u8>] {
  opaque

  claim result.size == all.size + word.size / cell_size + 1
  claim every id in 0..result.size {
    result[id] == if id < all.size { all[id] } else if id == all.size { word } else { [] }
  }

  all + [word] + range_list(0, word.size / cell_size).map(_ => word[..0])
}

proof fn one_more_spelling(before: [u8], after: [u8], all: [List<u8>], word: [u8]) {
  start = all.size * cell_size

  require are_spelled(before, all), is_word(word), all.size < 1 << 32
  require after.size == before.size + (word.size / cell_size + 1) * cell_size
  require every at in 0..after.size {
    after[at]
      == if start <= at < start + word.size { word[at - start] } else { before.get(at) else ' ' }
  }

  claim are_spelled(after, with_word(all, word))
}

proof fn one_more_slot(slots: [WordId], places: [Int], all: [List<u8>], word: [u8], slot: Int) {
  require are_hashed(slots, places, all, all.size), 0 < all.size < 1 << 32, is_word(word)
  require is_reached(slots, word, slot), slots[slot] == not_in_base

  more = with_word(all, word)
  claim are_hashed(
    slots.with_item_at(slot, u32(all.size)),
    places + range_list(0, word.size / cell_size + 1).map(_ => slot),
    more,
    more.size,
  )
}

// Whether a search for the word has come this far, past other words only.
spec fn Lexicon.has_missed(self, word: [u8], end: Int) -> Bool {
  is_reached(@slots, word, end) and every slot in 0..@slots.size {
    if is_passed(home_of(word, @slots.size), slot, end) { @words[@slots[slot]] != word }
  }
}
