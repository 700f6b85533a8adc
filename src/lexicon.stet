// Gives each different word of the base a number.
//
// A word is passed as a place in some text, which goes on for at least `padding` bytes from the
// word's start. That lets it be hashed and compared with no branch on its size.
import hint
import ./letters { padding }

// Equal words have the same id. Ids index lists, so they count up from 1.
pub type WordId = u32

// A copy's words are never compared with each other, so all that the base lacks can share an id.
pub const not_in_base: WordId = 0

pub type Lexicon {
  // The words in the order of their ids, with a space after each, and padding at both ends.
  pub readonly spellings: List<u8>,
  starts: List<Int>,    // where each id's spelling starts, and then where the next one's will
  slots: List<WordId>,  // a hash table that's at most half full, and whose size is a power of two
}

// The table starts with room for about `expected` words.
pub fn Lexicon.new(expected: Size) -> Lexicon {
  Lexicon {
    spellings: List.filled(2 * padding, u8(' ')),
    starts: [padding - 1, padding],
    slots: List.filled(4 << u64(expected).bit_width(), not_in_base),
  }
}

// One more than the highest id.
pub fn Lexicon.id_count(self) -> Int { @starts.size - 1 }

// Where a word's spelling starts, and its size.
pub inline fn Lexicon.place(self, id: WordId) -> (Int, Int) {
  (@starts[id], @starts[Int(id) + 1] - @starts[id] - 1)
}

pub inline fn Lexicon.spelling(self, id: WordId) -> [u8] {
  (at, size) = @place(id)
  @spellings[at..at + size]
}

pub inline fn Lexicon.find(self, text: [u8], at: Int, size: Int) -> WordId {
  @slots[@slot_of(text, at, size)]
}

// Returns the word's id, which is a new one if the word is.
pub inline fn Lexicon.add(edit self, text: [u8], at: Int, size: Int) -> WordId {
  slot = @slot_of(text, at, size)
  id = @slots[slot]
  if id != not_in_base { id } else { @insert(slot, text[at..at + size]) }
}

fn Lexicon.insert(edit self, slot: Int, word: [u8]) -> WordId {
  hint.no_inline()
  id = u32(@id_count())
  start = @starts[id]
  @spellings.grow_by(word.size + 1, ' ')
  @spellings[start..start + word.size].copy_from(word)
  @starts.push(start + word.size + 1)
  @slots[slot] = id
  if 2 * @id_count() > @slots.size { @grow() }
  id
}

simd fn Lexicon.grow(edit self) {
  @slots = List.filled(2 * @slots.size, not_in_base)
  for id in 1..@id_count() {
    (at, size) = @place(u32(id))
    slot = @slot_of(@spellings, at, size)
    @slots[slot] = u32(id)
  }
}

// The slot that has the word, or else the free one where it belongs.
inline fn Lexicon.slot_of(self, text: [u8], at: Int, size: Int) -> Int {
  var slot = Int(hash(text, at, size).mul_high(u64(@slots.size)))
  while @slots[slot] != not_in_base {
    (known_at, known_size) = @place(@slots[slot])
    if known_size == size and letters.is_start_of(text[at..], size, @spellings[known_at..]) {
      break
    }

    slot = (slot + 1) & (@slots.size - 1)
  }

  slot
}

// The highest bits are the best mixed.
pub inline fn scramble(value: u64) -> u64 { value *% 0x9e37_79b9_7f4a_7c15 }

// The first and the last eight bytes cover most words.
pub inline fn hash(text: [u8], at: Int, size: Int) -> u64 {
  excess = 8 * max(8 - size, 0)
  var mixed = scramble(text.load_le64(at) <<% excess)
  for middle in at + 8..at + size - 8 by 8 {
    mixed = scramble(mixed.rotate_left(29) ^ text.load_le64(middle))
  }

  scramble(mixed.rotate_left(29) ^ (text.load_le64(at + max(size - 8, 0)) <<% excess))
}
