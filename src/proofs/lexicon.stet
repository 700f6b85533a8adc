// How a lexicon's spellings and its hash table hold its words.
part of lexicon

spec fn is_power_of_two(size: Int) -> Bool { 0 < size <= 1 << 56 and size & (size - 1) == 0 }

proof fn doubles(size: Size) {
  claim if is_power_of_two(size) and size <= 1 << 55 { is_power_of_two(2 * size) } by bits
}

// Each word is in its own cells, and the next word comes straight after them.
spec fn are_spelled(spellings: [u8], all: [List<u8>]) -> Bool {
  all.size > 0
    and spellings.size == all.size * cell_size + padding
    and all[0].is_empty()
    and (all.size == 1 or all[1].size > 0)
    and words.is_spaces(spellings, all.size * cell_size, spellings.size)
    and every id in 0..all.size { all[id].is_empty() or is_spelled(spellings, all, id) }
}

spec fn is_spelled(spellings: [u8], all: [List<u8>], id: Int) -> Bool {
  require 0 <= id < all.size

  (word, next) = (all[id], id + all[id].size / cell_size + 1)
  id < 1 << 32
    and next <= all.size
    and (next == all.size or all[next].size > 0)
    and (every cell in id + 1..next { all[cell].is_empty() })
    and is_word_at(spellings, id * cell_size, word.size)
    and spellings[id * cell_size..id * cell_size + word.size] == word
}

// The table has just the ids below `end`, each where a search will find it.
spec fn are_hashed(slots: [WordId], places: [Int], all: [List<u8>], end: Int) -> Bool {
  is_power_of_two(slots.size)
    and end <= all.size == places.size
    and (every slot in 0..slots.size {
      slots[slot] == not_in_base or slots[slot] < end and all[slots[slot]].size > 0
    })
    and every id in 1..end {
      all[id].is_empty() or is_reached(slots, all[id], places[id]) and slots[places[id]] == id
    }
}

spec fn with_word(all: [List<u8>], word: [u8]) -> [List<u8>] {
  opaque

  claim result.size == all.size + word.size / cell_size + 1
  claim every id in 0..result.size {
    result[id] == if id < all.size { all[id] } else if id == all.size { word } else { [] }
  }

  all + [word] + range_list(0, word.size / cell_size).map(_ => word[..0])
}

proof fn one_more_spelling(before: [u8], after: [u8], all: [List<u8>], word: [u8]) {
  start = all.size * cell_size

  require are_spelled(before, all), is_word(word), all.size < 1 << 32
  require after.size == before.size + (word.size / cell_size + 1) * cell_size
  require every at in 0..after.size {
    after[at]
      == if start <= at < start + word.size { word[at - start] } else { before.get(at) else ' ' }
  }

  claim are_spelled(after, with_word(all, word))

  prove after[start..start + word.size] == word
  prove is_spelled(after, with_word(all, word), all.size)
  prove every id in 0..all.size {
    all[id].is_empty() or is_spelled(after, with_word(all, word), id)
  } by {
    prove is_spelled(before, all, id)
    prove after[id * cell_size..id * cell_size + all[id].size] == all[id]
  }
}

proof fn one_more_slot(slots: [WordId], places: [Int], all: [List<u8>], word: [u8], slot: Int) {
  require are_hashed(slots, places, all, all.size), 0 < all.size < 1 << 32, is_word(word)
  require is_reached(slots, word, slot), slots[slot] == not_in_base

  more = with_word(all, word)
  claim are_hashed(
    slots.with_item_at(slot, u32(all.size)),
    places + range_list(0, word.size / cell_size + 1).map(_ => slot),
    more,
    more.size,
  )
}

// Whether a search for the word has come this far, past other words only.
spec fn Lexicon.has_missed(self, word: [u8], end: Int) -> Bool {
  is_reached(@slots, word, end) and every slot in 0..@slots.size {
    if is_passed(home_of(word, @slots.size), slot, end) { @words[@slots[slot]] != word }
  }
}

proof fn search_ends(lexicon: Lexicon, word: [u8], slot: Int) {
  require lexicon.has_missed(word, slot), word.size > 0
  require lexicon.slots[slot] == not_in_base or lexicon.words[lexicon.slots[slot]] == word
  claim lexicon.slots[slot] == lexicon.id_of(word)

  id = lexicon.id_of(word)
  if id != not_in_base {
    prove is_reached(lexicon.slots, word, lexicon.places[id])
      and lexicon.slots[lexicon.places[id]] == id
    prove not is_passed(home_of(word, lexicon.slots.size), lexicon.places[id], slot)
    prove lexicon.slots[slot] != not_in_base
  }
}

// Comparing the space after a word too shows that the other word is no longer.
proof fn words_compare(text: [u8], size: Int, other: [u8], other_size: Int) {
  require is_word_at(text, 0, size), is_word_at(other, 0, other_size)
  claim (size < other.size and other[..size + 1] == text[..size + 1])
    == (other[..other_size] == text[..size])

  if size < other.size and other[..size + 1] == text[..size + 1] {
    prove other[size] == text[size]
    if other_size < size { prove other[other_size] == text[other_size] }
  }
}

pub proof fn has_only_words(lexicon: Lexicon, id: Int) {
  require lexicon.has(id)
  claim is_word(lexicon.words[id])

  prove is_spelled(lexicon.spellings, lexicon.words, id)
}
