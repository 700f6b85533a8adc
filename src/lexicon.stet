// Gives each different word of the base a number.
//
// A word is passed as a place in some padded text, where a space follows it. That lets it be hashed
// and compared with no branch on its size.
part proofs/lexicon

import ./hashing { home_of, home_slot, is_passed, is_reached }
import ./letters { padding }
import ./proofs/words { is_word, is_word_at }

// Equal words have the same id. It's the first of the word's cells in the list of spellings, so ids
// are small enough to index other lists, and a spelling is found with no table between.
pub type WordId = u32

const cell_size = 16

// A copy's words are never compared with each other, so all that the base lacks can share an id.
pub const not_in_base: WordId = 0

pub type Lexicon {
  spellings: List<u8>,  // spaces fill out each word's last cell, and padding follows the last word
  slots: List<WordId>,  // a hash table that's at most half full, and whose size is a power of two
  word_count: Int = 0,
  // Each id's word, which is empty for a cell that starts none, and its slot.
  pub readonly words: ProofOnly<List<List<u8>>> = proof_only([[]]),
  places: ProofOnly<List<Int>> = proof_only([0]),
}
  claim are_spelled(@spellings, @words) and are_hashed(@slots, @places, @words, @words.size)
  // No word has two ids.
  claim every id in 0..@words.size {
    every other in 0..id { @words[id].is_empty() or @words[other] != @words[id] }
  }

pub spec fn Lexicon.has(self, id: Int) -> Bool { 0 < id < @words.size and @words[id].size > 0 }

pub spec fn Lexicon.id_of(self, word: [u8]) -> WordId {
  opaque

  claim if result == not_in_base {
    word.is_empty() or not @words.has(word)
  } else {
    @has(result) and @words[result] == word
  }

  u32(@words.find(word) else 0)
}

// Whether each of the other's words has the same id here.
pub spec fn Lexicon.extends(self, other: Lexicon) -> Bool {
  @words.size >= other.words.size
    and every id in 0..other.words.size { @words[id] == other.words[id] }
}

// The table starts with room for at least `expected` words.
pub fn Lexicon.new(expected: Size) -> Lexicon {
  var spellings = List.filled(cell_size + padding, u8(' '))
  spellings.reserve(cell_size * expected)
  Lexicon { spellings, slots: List.filled(2 << u64(expected).bit_width(), not_in_base) }
}

// One more than the highest id.
pub fn Lexicon.id_count(self) -> Size {
  claim result == @words.size

  (@spellings.size - padding) / cell_size
}

pub fn Lexicon.is_utf8(self) -> Bool { @spellings.utf8() is not none }

// Padded text that starts with the word and a space.
pub inline fn Lexicon.text_from(self, id: WordId) -> [u8] {
  claim if @has(id) {
    is_word_at(result, 0, @words[id].size) and result[..@words[id].size] == @words[id]
  }

  @spellings[Int(id) * cell_size..]
}

pub inline fn Lexicon.spelling(self, id: WordId) -> [u8] {
  claim if @has(id) { result == @words[id] }

  text = @text_from(id)
  text[..letters.word_size(text, 0)]
}

pub inline fn Lexicon.find(self, text: [u8], at: Int, size: Int) -> WordId {
  claim if is_word_at(text, at, size) { result == @id_of(text[at..at + size]) }

  @slots[@slot_of(text, at, size)]
}

// Starts to load a word's slot, and returns it for `prefetch_spelling`.
pub inline fn Lexicon.prefetch_slot(self, text: [u8], at: Int, size: Int) -> Int {
  slot = home_slot(text, at, size, @slots.size)
  @slots.prefetch(slot)
  slot
}

pub inline fn Lexicon.prefetch_spelling(self, slot: Int) { @prefetch(@slots[slot]) }

pub inline fn Lexicon.prefetch(self, id: WordId) { @spellings.prefetch(Int(id) * cell_size) }

// Returns the word's id, which is a new one if the word is.
pub inline fn Lexicon.add(edit self, text: [u8], at: Int, size: Int) -> WordId {
  proved require is_word_at(text, at, size)
  claim @extends(old self) and @has(result) and @words[result] == text[at..at + size]

  slot = @slot_of(text, at, size)
  id = @slots[slot]
  if id != not_in_base { id } else { @insert(slot, text[at..at + size]) }
}

// Adds all of another lexicon's words, and returns the id that each of its ids has here.
pub simd fn Lexicon.add_all(edit self, other: Lexicon) -> List<WordId> {
  claim @extends(old self) and @translates(other, result)

  var ids = List.filled(other.id_count(), not_in_base), id = 1
  while id < other.id_count() {
    invariant id >= 1 and (id >= other.words.size or other.has(id))

    size = other.spelling(u32(id)).size
    ids[id] = @add(other.text_from(u32(id)), 0, size)
    id += cell_count(size)
  }

  ids
}

pub spec fn Lexicon.translates(self, other: Lexicon, ids: [WordId]) -> Bool {
  ids.size == other.words.size and every id in 0..ids.size {
    if other.has(id) { @has(ids[id]) and @words[ids[id]] == other.words[id] }
  }
}

// A word's cells have room for a space after it.
inline fn cell_count(size: Int) -> Int { size / cell_size + 1 }

fn Lexicon.insert(edit self, slot: Int, word: [u8]) -> WordId {
  proved require is_word(word) and not @words.has(word)
  proved require is_reached(@slots, word, slot) and @slots[slot] == not_in_base
  claim @extends(old self) and @has(result) and @words[result] == word

  id = u32(@id_count())
  start = Int(id) * cell_size
  for added in 0..cell_count(word.size) {
    invariant @spellings.size == (old @spellings).size + added * cell_size

    @spellings.extend([u8(' '); cell_size])
  }

  @spellings[start..start + word.size].copy_from(word)
  @slots[slot] = id
  @word_count += 1
  proof one_more_spelling(old @spellings, @spellings, @words, word)
  proof one_more_slot(old @slots, @places, @words, word, slot)
  @words = proof_only(with_word(@words, word))
  @places = proof_only(@places + range_list(0, word.size / cell_size + 1).map(_ => slot))
  if 2 * @word_count > @slots.size { @grow() }
  id
}

simd fn Lexicon.grow(edit self) {
  claim @words == old @words

  var slots = List.filled(2 * @slots.size, not_in_base), id = 1
  spec var places = @places
  proof doubles(@slots.size)
  while id < @id_count() {
    invariant 1 <= id <= @words.size and (id == @words.size or @has(id))
    invariant are_hashed(slots, places, @words, id)

    size = @spelling(u32(id)).size
    var slot = home_slot(@text_from(u32(id)), 0, size, slots.size)
    while slots[slot] != not_in_base {
      invariant is_reached(slots, @words[id], slot)

      slot = next_slot(slot, slots.size)
    }

    slots[slot] = u32(id)
    spec places = places.with_item_at(id, slot)
    id += cell_count(size)
  }

  @slots = slots
  @places = proof_only(places)
}

inline fn next_slot(slot: Int, slot_count: Size) -> Int {
  claim if is_power_of_two(slot_count) and 0 <= slot < slot_count {
    result == if slot + 1 == slot_count { 0 } else { slot + 1 }
  } by bits

  (slot + 1) & (slot_count - 1)
}

// The slot that has the word, or else the free one where it belongs.
inline fn Lexicon.slot_of(self, text: [u8], at: Int, size: Int) -> Int {
  claim if is_word_at(text, at, size) {
    is_reached(@slots, text[at..at + size], result)
      and @slots[result] == @id_of(text[at..at + size])
  }

  var slot = home_slot(text, at, size, @slots.size)
  while @slots[slot] != not_in_base {
    invariant if is_word_at(text, at, size) { @has_missed(text[at..at + size], slot) }

    if letters.is_start_of(text[at..], size + 1, @text_from(@slots[slot])) { break }
    slot = next_slot(slot, @slots.size)
  }

  slot
}
