// Reads a copy as runs of words that it shares with the base, and the slips between them.
//
// That's a true account of the copy, but only a guess at the cheapest one. It saves splitting most
// of the copy into words, since a run is found by comparing bytes.
import masks
import ./letters
import ./lexicon { WordId }
import ./manuscript { Manuscript }

// The copy has `word_count` words for the base's from `start` up to but not including `end`. If
// both have some, their first words differ. The copy's are in the draft's text, from the last
// slip's `text_end` up to this one's.
pub data Slip { start: Int, end: Int, word_count: Int, text_end: Int }

pub inline fn Slip.cost(self) -> Int { max(@end - @start, @word_count) }

// How many more words the base has here than the copy.
pub inline fn Slip.shortfall(self) -> Int { @end - @start - @word_count }

pub type Draft {
  // An empty slip marks each end of the base. Run k lies between slips k and k + 1, and may be
  // empty.
  pub readonly slips: List<Slip>,
  // The slips' words, with a space after each, and a margin at both ends.
  pub readonly text: List<u8>,
}

// Room for vectors to run past the end of some text.
const margin = 128

// This follows each piece of a copy. It isn't UTF-8, so it matches nothing in the base.
const stop: u8 = 0xff

// `read_at` fills a buffer from an offset in the copy, and returns how many bytes there were. It
// only falls short at the end. Returns none if the copy isn't UTF-8.
pub fn read<E>(
  base: Manuscript,
  piece_size: Size = 1 << 16,
  read_at: fn(Int, edit [u8]) -> Int fails E,
) -> Draft? {
  require piece_size >= 3

  var drafter = Drafter {}, buffer = List.filled(1 + piece_size + margin, u8(' ')), offset = 0
  loop {
    room = buffer.size - 1 - margin
    size = read_at(offset, edit buffer[1..1 + room])
    if offset == 0 and buffer[1..1 + size].starts_with("\u{feff}") { buffer[1..4].fill(' ') }
    buffer[1 + size] = ' '

    // A word that's cut off is read again with the next piece.
    is_last = size < room
    end = if is_last { size + 1 } else { last_space(buffer[..=size]) }
    if end == 0 {
      buffer.grow_by(room, ' ')
      continue
    }

    buffer[end + 1..end + margin].fill(stop)
    drafter.add(base, buffer[..end + margin], end + 1)
    if is_last { return drafter.finish(base) }
    offset += end
  }
}

fn last_space(text: [u8]) -> Int {
  text.find_last_where(byte => letters.blank(byte) == ' ') else panic("it starts with one")
}

pub fn of_bytes(base: Manuscript, bytes: [u8], piece_size: Size = 1 << 16) -> Draft? {
  read(base, min(piece_size, bytes.size + 3), (offset, edit buffer) => {
    part = bytes[offset..].first_items(buffer.size)
    buffer[..part.size].copy_from(part)
    part.size
  })
}

type Drafter {
  slips: List<Slip> = [Slip { start: 0, end: 0, word_count: 0, text_end: margin }],
  text: List<u8> = List.filled(margin, u8(' ')),
  text_end: Int = margin,
  row: Int = 0,              // the base's next word
  base_at: Int = 0,          // where that starts in the base's text, or a space before it
  ahead: List<WordId> = [],  // the words that `recover` has read
}

// A piece has white space at 0 and just before `end`, and then a margin of stops.
fn Drafter.add(edit self, base: Manuscript, piece: [u8], end: Int) {
  @text.grow_to(@text_end + piece.size, ' ')
  var at = @follow(base.text, piece, 1, end)
  while at < end {
    at = @follow(base.text, piece, @recover(base, piece, at, end), end)
  }
}

fn Drafter.finish(take self, base: Manuscript) -> Draft? {
  Drafter { slips, text, text_end, row, .. } = take self
  var draft = Draft { slips, text }
  size = base.ids.size
  if row < size {
    draft.slips.push(Slip { start: row, end: size, word_count: 0, text_end })
  }

  draft.slips.push(Slip { start: size, end: size, word_count: 0, text_end })
  draft.text.truncate(text_end)
  draft.text.grow_by(margin, ' ')

  // The rest of the copy is white space, and words of the base.
  _ = try draft.text.utf8()
  draft
}

// The usual slips, as the number of words in the base and in the copy. Later ones win a tie.
const usual_slips = [(2, 2), (0, 1), (1, 0), (1, 1)]

// A usual slip is believed if this many bytes agree after it.
const min_agreement = 4

// Goes along the piece for as long as it has only the usual slips. Returns where it stopped, which
// is `end` or the start of a word.
simd fn Drafter.follow(edit self, base: [u8], piece: [u8], start: Int, end: Int) -> Int {
  var at = start, base_at = @base_at, row = @row, text_end = @text_end, is_on_track = true
  while is_on_track {
    while base[base_at] == ' ' { base_at += 1 }
    while letters.blank(piece[at]) == ' ' { at += 1 }
    if at == end { break }

    loop {
      run = measure_run(base, base_at, piece, at)
      (base_stop, piece_stop) = (base_at + run.size, at + run.size)
      is_between_words = letters.blank(piece[piece_stop - 1]) == ' '
      is_spacing = (base[base_stop] == ' ') | (letters.blank(piece[piece_stop]) == ' ')
      if is_between_words & (is_spacing | (piece_stop == end)) {
        row += run.word_count - Int(base[base_stop] != ' ')
        (base_at, at) = (base_stop, piece_stop)
        break
      }

      row += run.word_count - 1
      base_at += run.last_word
      at += run.last_word
      guess = guess_slip(base, base_at, piece, at, edit @text[text_end..text_end + 64]) else {
        is_on_track = false
        break
      }

      text_end += guess.text_size
      @slips.push(Slip { start: row, end: row + guess.rows, word_count: guess.words, text_end })
      row += guess.rows
      base_at += guess.base_size
      at += guess.piece_size
    }
  }

  (@base_at, @row, @text_end) = (base_at, row, text_end)
  at
}

// `size` bytes agree. Up to and including the next, `word_count` of the base's words start, and the
// last of them at `last_word`.
data Run { size: Int, word_count: Int, last_word: Int }

// Both texts are at the start of a word.
inline fn measure_run(base: [u8], base_at: Int, piece: [u8], at: Int) -> Run {
  var size = 0, word_count = 0, last_word = 0, carry: u64 = 1
  loop {
    base_row = base[base_at + size..base_at + size + 64]
    row = piece[at + size..at + size + 64]
    unequal = masks.bitmask_x64(k => letters.blank(row[k]) != base_row[k])
    starts = manuscript.word_starts(base_row, edit carry) & (unequal ^ (unequal -% 1))
    word_count += starts.count_ones()
    last_word = if starts == 0 { last_word } else { size + starts.bit_width() - 1 }
    if unequal != 0 {
      return Run { size: size + unequal.trailing_zeros(), word_count, last_word }
    }

    size += 64
  }
}

// A slip's size in words, and in bytes of each text.
data Guess { rows: Int, words: Int, base_size: Int, piece_size: Int, text_size: Int }

// Chooses the usual slip after which the most bytes agree, and starts `text` with its words.
inline fn guess_slip(base: [u8], base_at: Int, piece: [u8], at: Int, edit text: [u8]) -> Guess? {
  require text.size == 64

  (base_row, row) = (base[base_at..base_at + 96], piece[at..at + 96])
  for k in 0..64 { text[k] = letters.blank(row[k]) }
  spaces = masks.bitmask_x64(k => letters.blank(row[k]) == ' ')
  base_sizes = first_two(masks.bitmask_x64(k => base_row[k] != ' '))
  piece_sizes = first_two(~spaces)
  space_starts = first_two(spaces)
  text_sizes = [0, space_starts[1] + 1, space_starts[2] + 1]

  // Each guess is packed in a number, so that the best is chosen with no branch.
  var best = 0
  for rank, (rows, words) in usual_slips {
    (base_size, piece_size) = (base_sizes[rows], piece_sizes[words])
    unequal = masks.bitmask_x32(k => letters.blank(row[piece_size + k]) != base_row[base_size + k])
    sizes = (text_sizes[words] << 16) | (piece_size << 8) | base_size
    best = max(
      best,
      (unequal.trailing_zeros() << 40) | (((rank << 8) | (rows << 2) | words) << 24) | sizes,
    )
  }

  guess = Guess {
    rows: (best >> 26) & 3,
    words: (best >> 24) & 3,
    base_size: best & 0xff,
    piece_size: (best >> 8) & 0xff,
    text_size: (best >> 16) & 0xff,
  }

  first_suspect = masks.bitmask_x64(k => letters.may_start_wide_space(row[k])).trailing_zeros()
  is_evenly_spaced = (guess.words < 2) | (piece_sizes[1] == text_sizes[1])
  is_in_view = max(base_sizes[2], piece_sizes[2]) < 64
  is_plain = is_evenly_spaced & is_in_view & (first_suspect >= guess.text_size)
  if is_plain & (best >> 40 >= min_agreement) { guess } else { none }
}

// Returns 0, and the first two bits that are set and follow one that isn't. It's 64 for a missing
// one.
inline fn first_two(bits: u64) -> [Int; 3] {
  rises = bits & (~bits <<% 1)
  [0, masks.first_set_bit(rises), masks.first_set_bit(masks.clear_first_set_bit(rises))]
}

// How many words of each text are searched for the end of a short slip.
const near_words = 16

// How many words of the copy are searched for a landmark, before they're all taken as added.
const far_words = 256

// A landmark is believed if this many words agree up to it.
const min_landmark_words = 12

// Gets past an unusual slip or space, word by word, and returns where to go on from.
simd fn Drafter.recover(edit self, base: Manuscript, piece: [u8], start: Int, end: Int) -> Int {
  near = base.ids[@row..].first_items(near_words)
  @ahead.clear()

  var at = start
  while @ahead.size < far_words and next_word(piece, edit at, end) is some(word_at) {
    id = base.lexicon.find(piece, word_at, at - word_at)
    if @ahead.is_empty() and near.first() == id {
      @skip_rows(base.text, 1)
      return at
    }

    // A short slip ends where two words in a row agree.
    if 0 < @ahead.size <= near_words {
      last_id = @ahead[@ahead.size - 1]
      for rows in 0..near.size - 1 {
        if (near[rows] == last_id) & (near[rows + 1] == id) {
          return @add_slip(base.text, rows, piece, start, @ahead.size - 1)
        }
      }
    }

    @ahead.push(id)
    if @ahead.size >= min_landmark_words and @slip_to_landmark(base) is some((rows, words)) {
      // After a long gap, the words before the landmark probably agree too, apart from a few slips.
      if rows - words > near_words { return @add_slip(base.text, rows - words, piece, start, 0) }
      return @add_slip(base.text, rows, piece, start, words)
    }
  }

  if @ahead.is_empty() { at } else { @add_slip(base.text, 0, piece, start, @ahead.size) }
}

// If the words that have been read ahead end at a landmark, returns how many words of the base and
// of the copy come before those that agree.
inline fn Drafter.slip_to_landmark(self, base: Manuscript) -> (Int, Int)? {
  passed = base.ids[@row..max(base.survey.landmark(@ahead), @row)]
  agreed = passed.common_suffix(@ahead).size
  if agreed >= min_landmark_words { (passed.size - agreed, @ahead.size - agreed) } else { none }
}

// Notes that the copy has the words from `start` on for the base's next `rows`, and returns where
// they end.
inline fn Drafter.add_slip(
  edit self,
  base: [u8],
  rows: Int,
  piece: [u8],
  start: Int,
  word_count: Int,
) -> Int {
  var at = start
  for _ in 0..word_count {
    word_at = next_word(piece, edit at, piece.size) else panic("these words have been read once")
    text_at = @text_end
    @text_end += at - word_at + 1
    @text[text_at..@text_end - 1].copy_from(piece[word_at..at])
    @text[@text_end - 1] = ' '
  }

  @slips.push(Slip { start: @row, end: @row + rows, word_count, text_end: @text_end })
  @skip_rows(base, rows)
  at
}

inline fn Drafter.skip_rows(edit self, base: [u8], rows: Int) {
  var left = rows, carry: u64 = 1
  loop {
    var starts = manuscript.word_starts(base[@base_at..@base_at + 64], edit carry)
    if starts.count_ones() > left {
      for _ in 0..left { starts = masks.clear_first_set_bit(starts) }
      @base_at += masks.first_set_bit(starts)
      @row += rows
      return
    }

    left -= starts.count_ones()
    @base_at += 64
  }
}

// Returns where the next word before `end` starts, and moves `at` to where it ends.
inline fn next_word(piece: [u8], edit at: Int, end: Int) -> Int? {
  while at < end and letters.space_size(piece, at) is some(size) { at += size }
  if at >= end { return none }

  start = at
  loop {
    row = piece[at..at + 32]
    suspects = masks.bitmask_x32(k => {
      (letters.blank(row[k]) == ' ') | letters.may_start_wide_space(row[k])
    })

    at += suspects.trailing_zeros()
    if letters.space_size(piece, at) is not none { return start }
    at += 1
  }
}
