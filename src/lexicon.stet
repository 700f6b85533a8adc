// Gives each different word of the base a number.
//
// A word is passed as a place in some padded text, where a space follows it. That lets it be hashed
// and compared with no branch on its size.
import ./hashing { home_slot }
import ./letters { padding }

// Equal words have the same id. It's the first of the word's cells in the list of spellings, so ids
// are small enough to index other lists, and a spelling is found with no table between.
pub type WordId = u32

const cell_size = 16

// A copy's words are never compared with each other, so all that the base lacks can share an id.
pub const not_in_base: WordId = 0

pub type Lexicon {
  spellings: List<u8>,  // spaces fill out each word's last cell, and padding follows the last word
  slots: List<WordId>,  // a hash table that's at most half full, and whose size is a power of two
  word_count: Int = 0,
}

// The table starts with room for at least `expected` words.
pub fn Lexicon.new(expected: Size) -> Lexicon {
  var spellings = List.filled(cell_size + padding, u8(' '))
  spellings.reserve(cell_size * expected)
  Lexicon { spellings, slots: List.filled(2 << u64(expected).bit_width(), not_in_base) }
}

// One more than the highest id.
pub fn Lexicon.id_count(self) -> Size { (@spellings.size - padding) / cell_size }

pub fn Lexicon.is_utf8(self) -> Bool { @spellings.utf8() is not none }

// Padded text that starts with the word and a space.
pub inline fn Lexicon.text_from(self, id: WordId) -> [u8] { @spellings[Int(id) * cell_size..] }

pub inline fn Lexicon.spelling(self, id: WordId) -> [u8] {
  text = @text_from(id)
  text[..letters.word_size(text, 0)]
}

pub inline fn Lexicon.find(self, text: [u8], at: Int, size: Int) -> WordId {
  @slots[@slot_of(text, at, size)]
}

// Starts to load a word's slot, and returns it for `prefetch_spelling`.
pub inline fn Lexicon.prefetch_slot(self, text: [u8], at: Int, size: Int) -> Int {
  slot = home_slot(text, at, size, @slots.size)
  @slots.prefetch(slot)
  slot
}

pub inline fn Lexicon.prefetch_spelling(self, slot: Int) { @prefetch(@slots[slot]) }

pub inline fn Lexicon.prefetch(self, id: WordId) { @spellings.prefetch(Int(id) * cell_size) }

// Returns the word's id, which is a new one if the word is.
pub inline fn Lexicon.add(edit self, text: [u8], at: Int, size: Int) -> WordId {
  slot = @slot_of(text, at, size)
  id = @slots[slot]
  if id != not_in_base { id } else { @insert(slot, text[at..at + size]) }
}

// Adds all of another lexicon's words, and returns the id that each of its ids has here.
pub simd fn Lexicon.add_all(edit self, other: Lexicon) -> List<WordId> {
  var ids = List.filled(other.id_count(), not_in_base)
  other.each_word((id, size) => { ids[id] = @add(other.text_from(id), 0, size) })
  ids
}

inline fn Lexicon.each_word(self, visit: fn(WordId, Int)) {
  var id = 1
  while id < @id_count() {
    size = @spelling(u32(id)).size
    visit(u32(id), size)
    id += size / cell_size + 1
  }
}

fn Lexicon.insert(edit self, slot: Int, word: [u8]) -> WordId {
  id = u32(@id_count())
  start = Int(id) * cell_size
  for _ in 0..=word.size / cell_size { @spellings.extend([u8(' '); cell_size]) }
  @spellings[start..start + word.size].copy_from(word)
  @slots[slot] = id
  @word_count += 1
  if 2 * @word_count > @slots.size { @grow() }
  id
}

simd fn Lexicon.grow(edit self) {
  var slots = List.filled(2 * @slots.size, not_in_base)
  @each_word((id, size) => {
    var slot = home_slot(@text_from(id), 0, size, slots.size)
    while slots[slot] != not_in_base { slot = (slot + 1) & (slots.size - 1) }
    slots[slot] = id
  })

  @slots = slots
}

// The slot that has the word, or else the free one where it belongs.
inline fn Lexicon.slot_of(self, text: [u8], at: Int, size: Int) -> Int {
  var slot = home_slot(text, at, size, @slots.size)
  while @slots[slot] != not_in_base {
    if letters.is_start_of(text[at..], size + 1, @text_from(@slots[slot])) { break }
    slot = (slot + 1) & (@slots.size - 1)
  }

  slot
}
