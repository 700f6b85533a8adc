// Cuts a copy into pieces at its white space, and blanks each for the drafter.
part of draft

// Takes in a copy a piece at a time. Fill its `room` from `offset` in the copy, and call `add`,
// until that's the last piece.
pub type Reader { drafter: Drafter, buffer: List<u8>, pub readonly offset: Int = 0 }

pub fn Reader.new(base: Manuscript, piece_size: Size = 1 << 16) -> Reader {
  require piece_size >= 3, not base.text.is_empty()
  claim result.is_for(base) and every file: List<u8> { result.has_read(file) }

  // Room that isn't used costs nothing, while each size that a list grows through stays in memory.
  var drafter = Drafter { base_words: proof_only(base.words) }
  drafter.slips.reserve(base.ids.size / 16)
  drafter.text.reserve(base.text.size / 8)
  Reader { drafter, buffer: List.filled(piece_size + 2 * margin, u8(' ')) }
}

pub inline fn Reader.room(edit self) -> edit [u8] { @buffer[margin..@buffer.size - margin] }

// Takes in the first `size` bytes of the room. Returns true if they were the last, which they are
// just if they don't fill it.
pub fn Reader.add(edit self, base: Manuscript, size: Int) -> Bool {
  proved require @is_for(base) and 0 <= size <= @buffer.size - 2 * margin
  claim @is_for(base)
  claim every file: List<u8> {
    if (old self).has_read(file) and (old self).has_piece_of(file, size) {
      if result { @words() == words.words_of(file) } else { @has_read(file) }
    }
  }

  // A word that's cut off is read again with the next piece.
  room = @buffer.size - 2 * margin
  is_last = size < room
  spec (raw, before) = (@buffer[margin..margin + size], @drafter.words)
  end = blank_piece(edit @buffer, size, @offset == 0, is_last)
  spec blanked = @buffer[margin..end]
  prove every file: List<u8> {
    if (old self).has_read(file) and (old self).has_piece_of(file, size) {
      if is_last {
        before + words_in(blanked) == words.words_of(file)
      } else {
        is_read_to(file, @offset + end - margin, before + words_in(blanked))
      }
    }
  } by {
    reads_piece(file, @offset, before, raw, is_last, blanked)
  }

  if end == margin {
    @buffer.grow_by(room, ' ')
    return false
  }

  @buffer[end..end + 96].fill(stop)
  @drafter.add(base, @buffer[..end + 96], end)
  @offset += end - margin
  is_last
}

// Returns none if the copy isn't UTF-8.
pub fn Reader.finish(take self, base: Manuscript) -> Draft? {
  proved require @is_for(base)
  claim if result is some(rough) { rough.base_words == base.words and rough.words == @words() }

  (take @drafter).finish(base)
}

pub spec fn Reader.is_for(self, base: Manuscript) -> Bool {
  @drafter.is_true(base.text)
    and @drafter.base_words == base.words
    and @buffer.size >= 2 * margin + 3
    and is_spaces(@buffer, 0, margin)
}

pub spec fn Reader.words(self) -> [List<u8>] { @drafter.words }

// Whether it has this file's words, as far as its offset.
pub spec fn Reader.has_read(self, file: [u8]) -> Bool { is_read_to(file, @offset, @drafter.words) }

// Whether the room has as much of the rest of this file as fits, and that's `size` bytes.
pub spec fn Reader.has_piece_of(self, file: [u8], size: Int) -> Bool {
  @offset >= 0
    and 0 <= size == min(@buffer.size - 2 * margin, file.size - @offset)
    and @buffer[margin..margin + size] == file[@offset..@offset + size]
}

pub fn of_bytes(base: Manuscript, bytes: [u8], piece_size: Size = 1 << 16) -> Draft? {
  claim if result is some(rough) {
    rough.base_words == base.words and rough.words == words.words_of(bytes)
  }

  var reader = Reader(base, min(piece_size, bytes.size + 3))
  loop {
    invariant reader.is_for(base) and reader.has_read(bytes)

    rest = bytes[reader.offset..]
    edit room = reader.room()
    size = min(room.size, rest.size)
    room[..size].copy_from(rest[..size])
    if reader.add(base, size) { return reader.finish(base) }
  }
}

// Blanks the bytes that were read into a buffer, and returns where their last whole word ends.
inline fn blank_piece(edit buffer: [u8], size: Int, is_first: Bool, is_last: Bool) -> Int {
  proved require is_spaces(buffer, 0, margin) and 0 <= size <= buffer.size - 2 * margin
  claim buffer.size == (old buffer).size and is_spaces(buffer, 0, margin)
  claim margin <= result <= margin + size + 1 and buffer[result - 1] == ' '
  claim is_cut_from((old buffer)[margin..margin + size], is_first, is_last, buffer[margin..result])

  if is_first and buffer[margin..margin + size].starts_with("\u{feff}") {
    buffer[margin..margin + 3].fill(' ')
  }

  spec source = buffer[margin..margin + size]

  buffer[margin + size..margin + size + 64].fill(' ')
  spec filled = buffer[margin..margin + size + 64]
  blank(edit buffer[margin..margin + size + 64])

  proof words.spaces_after_add_nothing(source, filled, buffer[margin..margin + size + 1])
  end = after_last_space(buffer[..margin + size + Int(is_last)])
  prove end >= margin by {
    prove buffer[..margin + size + Int(is_last)][margin - 1] == ' '
  }

  end
}

fn after_last_space(piece: [u8]) -> Int {
  claim result == word_start(piece, piece.size) > 0

  1 + (piece.find_last(' ') else panic("a piece starts with spaces"))
}

simd fn blank(edit text: [u8]) {
  claim text.size == (old text).size
  claim every at in 0..text.size / 64 * 64 { text[at] == words.blanked(old text)[at] }

  letters.blank(edit text, (_, _) => {})
}
