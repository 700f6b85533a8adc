// Reads a copy as runs of words that it shares with the base, and the slips between them.
//
// That's a true account of the copy, but only a guess at the cheapest one. It saves splitting most
// of the copy into words, since a run is found by comparing bytes.
part draft_pieces, proofs/draft, proofs/draft_bytes

import masks
import ./letters { spaces }
import ./lexicon { WordId }
import ./manuscript { Manuscript }
import ./proofs/bits { ones_below }
import ./proofs/words {
  is_between_words, is_letters, is_spaces, is_tidy, starts_before, starts_word, word_start,
  words_in,
}

// The copy has `word_count` words for the base's from `start` up to but not including `end`. If
// both have some, their first words differ. The copy's are in the draft's text, from the last
// slip's `text_end` up to this one's.
//
// A settled slip is just what aligning it alone would give. That's so of a usual one if the texts
// differ in the word before the next run, since then it can't be made cheaper, and no tie moves it.
pub data Slip {
  start: Int,
  end: Int,
  word_count: u16,
  text_end: Int,
  is_settled: Bool = false,
  words_before: ProofOnly<Count> = proof_only(Count { value: 0 }),  // in the copy
}

pub spec data Count { value: Int }

pub spec fn Slip.column(self) -> Int { @words_before.value }

pub spec fn Slip.column_end(self) -> Int { @column() + @word_count }

pub inline fn Slip.cost(self) -> Int { max(@end - @start, @word_count) }

// How many more words the base has here than the copy.
pub inline fn Slip.shortfall(self) -> Int { @end - @start - @word_count }

pub type Draft {
  // An empty slip stands at each end of the base. Run k lies between slips k and k + 1, and may be
  // empty.
  pub readonly slips: List<Slip>,
  // The slips' words, with a space after each, and a margin at both ends.
  pub readonly text: List<u8>,
  pub readonly base_words: ProofOnly<List<List<u8>>>,
  pub readonly words: ProofOnly<List<List<u8>>>,  // the copy's
}
  // The runs and the slips are all of the base's words and all of the copy's, in order.
  claim are_true(@base_words, @words, @slips, @text) and @slips.size >= 2
  claim @slips[@slips.size - 1].start == @base_words.size
    and @slips[@slips.size - 1].column() == @words.size
  claim @slips[@slips.size - 1].end == @base_words.size and @slips[@slips.size - 1].word_count == 0

pub spec fn are_true(base: [List<u8>], witness: [List<u8>], slips: [Slip], text: [u8]) -> Bool {
  slips.size > 0
    and slips[0].start == 0
    and slips[0].end == 0
    and slips[0].column() == 0
    and slips[0].word_count == 0
    and 0 <= slips[0].text_end <= text.size
    and every k in 1..slips.size {
      is_run(base, witness, slips[k - 1], slips[k])
        and is_slip(base, witness, text, slips[k - 1].text_end, slips[k])
    }
}

// Whether the texts agree between these two slips.
pub spec fn is_run<T: Exact>(base: [T], witness: [T], before: Slip, after: Slip) -> Bool {
  0 <= before.start <= before.end <= after.start <= after.end <= base.size
    and 0 <= before.column()
    and after.column_end() <= witness.size
    and after.column() - before.column_end() == after.start - before.end
    and identical(base[before.end..after.start], witness[before.column_end()..after.column()])
}

// Whether the text from `text_start` on has this slip's words.
pub spec fn is_slip(
  base: [List<u8>],
  witness: [List<u8>],
  text: [u8],
  text_start: Int,
  slip: Slip,
) -> Bool {
  0 <= slip.start <= slip.end <= base.size
    and 0 <= slip.column()
    and slip.column_end() <= witness.size
    and is_tidy(text, text_start, slip.text_end)
    and words_in(text[text_start..slip.text_end]) == witness[slip.column()..slip.column_end()]
    and (not slip.is_settled
      or is_lone(base[slip.start..slip.end], witness[slip.column()..slip.column_end()]))
}

// Whether a slip is a usual one, in which no word of the copy is the base's word in its place.
pub spec fn is_lone(lemma: [List<u8>], reading: [List<u8>]) -> Bool {
  is_usual(lemma.size, reading.size)
    and every k in 0..min(lemma.size, reading.size) { lemma[k] != reading[k] }
}

// Room for vectors to run past the end of some text.
const margin = 128

// This follows each piece of a copy. It isn't UTF-8, so it matches nothing in the base.
const stop: u8 = 0xff

type Drafter {
  slips: List<Slip> = [Slip { start: 0, end: 0, word_count: 0, text_end: margin }],
  text: List<u8> = List.filled(margin, u8(' ')),
  text_end: Int = margin,
  row: Int = 0,              // the base's next word
  base_at: Int = 0,          // where that starts in the base's text, or a space before it
  ahead: List<WordId> = [],  // the words that `recover` has read
  base_words: ProofOnly<List<List<u8>>>,
  words: ProofOnly<List<List<u8>>> = proof_only([]),  // the copy's, so far
}

// A piece has been blanked. It starts with a margin of spaces, has one just before `end`, and then
// stops.
fn Drafter.add(edit self, base: Manuscript, piece: [u8], end: Int) {
  proved require @is_true(base.text) and is_in_piece(piece, margin, end)
  claim @has_passed(old self, base.text, piece, margin, end)

  @text.grow_to(@text_end + piece.size, ' ')
  var at = @follow(base.text, piece, margin, end)
  while at < end {
    resumed = @recover(base, piece, at, end)
    proof words.splits(piece, margin, at, resumed)
    at = @follow(base.text, piece, resumed, end)
    proof words.splits(piece, margin, resumed, at)
  }
}

fn Drafter.finish(take self, base: Manuscript) -> Draft? {
  proved require @is_true(base.text) and @base_words == base.words
  claim if result is some(rough) { rough.base_words == base.words and rough.words == @words }

  if @row < base.ids.size { @leave_out(base.ids.size) }
  @leave_out(base.ids.size)
  spec untrimmed = @text
  @text.truncate(@text_end)
  @text.grow_by(margin, ' ')
  proof text_after_is_ignored(@base_words, @words, @slips, untrimmed, @text, @text_end, @row)

  // The rest of the copy is white space, and words of the base.
  _ = try @text.utf8()
  Draft { slips: take @slips, text: take @text, base_words: @base_words, words: @words }
}

// Notes that the copy has no words for the base's next ones, up to `end`.
fn Drafter.leave_out(edit self, end: Int) {
  proved require is_drafted(@base_words, @words, @slips, @text, @text_end, @row)
    and @row <= end <= @base_words.size
  claim is_drafted(@base_words, @words, @slips, @text, @text_end, @row)
  claim @base_words == old @base_words and @words == old @words and @row == end
  claim @slips
    == old @slips + [
      Slip {
        start: old @row,
        end,
        word_count: 0,
        text_end: @text_end,
        words_before: proof_only(Count { value: @words.size }),
      },
    ]

  slip = Slip {
    start: @row,
    end,
    word_count: 0,
    text_end: @text_end,
    words_before: proof_only(Count { value: @words.size }),
  }

  @slips.push(slip)
  @row = end
}

// The usual slips, as the number of words in the base and in the copy. Later ones win a tie.
const usual_slips = [(2, 2), (0, 1), (1, 0), (1, 1)]

// A usual slip is believed if this many bytes agree after it.
const min_agreement = 4

// Goes along the piece for as long as it has only the usual slips. Returns where it stopped, which
// is `end` or the start of a word.
simd fn Drafter.follow(edit self, base: [u8], piece: [u8], start: Int, end: Int) -> Int {
  proved require @is_true(base) and is_in_piece(piece, start, end)
  claim is_in_piece(piece, result, end) and @has_passed(old self, base, piece, start, result)

  var at = start, base_at = @base_at, row = @row, text_end = @text_end
  loop {
    invariant is_drafted(@base_words, @words, @slips, @text, text_end, row)
      and is_at(base, base_at, row)
    invariant start <= at
      and is_in_piece(piece, at, end)
      and @words == old @words + words_in(piece[start..at])

    spec (base_space, space) = (base_at, at)
    base_at = skip_spaces(base, base_at)
    at = skip_spaces(piece, at)
    proof words.no_starts(base, base_space, base_at)
    proof words.skips_spaces(piece, start, space, at)
    if at == end { break }

    (size, word_count) = measure_run(base[base_at..], piece[at..])

    // The run's whole words end here.
    spec run_end = word_start(piece, at + size)
    spec run_size = starts_before(base, base_at + run_end - at) - row
    proof finds_run(base, @base_words, base_at, piece, at, size)
    proof drafts_run(@base_words, @words, @slips, @text, text_end, row, run_size)
    proof words.splits(piece, start, at, run_end)
    @words = proof_only(@words + @base_words[row..row + run_size])
    spec (base_run_end, run_row) = (base_at + run_end - at, row + run_size)
    base_at += size
    at += size
    row += word_count

    // The next words are found from here, and not from the start of this one, to save waiting for
    // that.
    base_ahead = next_two_starts(base, base_at)
    piece_ahead = next_two_starts(piece, at)

    // Back up to the start of the word that differs, unless only the spacing does.
    word_part = spaces(piece, at - 32).leading_zeros()
    prove word_part == min(at - run_end, 32) by {
      leading_zeros(spaces(piece, at - 32), min(at - run_end, 32))
    }

    is_spacing = (base[base_at] == ' ') | (piece[at] == ' ') | (at == end)
    if (word_part == 0) & is_spacing { continue }

    back = if word_part < 32 { word_part } else { at - after_last_space(piece[..at]) }
    base_at -= back
    at -= back
    row -= Int(back > 0)
    prove at == run_end and base_at == base_run_end and row == run_row
    if max(word_part, max(base_ahead.1, piece_ahead.1)) == 32 { break }

    base_sizes = [0, word_part + base_ahead.0, word_part + base_ahead.1]
    piece_sizes = [0, word_part + piece_ahead.0, word_part + piece_ahead.1]
    guess = guess_slip(base[base_at..base_at + 96], base_sizes, piece[at..at + 96], piece_sizes)
      else break
    spec (text_before, text_start) = (@text, text_end)
    spec added = words_in(piece[at..at + guess.piece_size])
    @text[text_end..text_end + 64].copy_from(piece[at..at + 64])
    proof finds_slip(
      base, @base_words, base_at, base_sizes, piece, at, piece_sizes, word_part, guess.rows,
      guess.words,
    )
    proof copies_slip(piece, at, guess.text_size, guess.piece_size, @text, text_end)
    proof words.splits(piece, start, at, at + guess.piece_size)
    text_end += guess.text_size
    base_at += guess.base_size
    at += guess.piece_size
    slip = Slip {
      start: row,
      end: row + guess.rows,
      word_count: u16(guess.words),
      text_end,
      is_settled: base_at >= 32 and end_in_different_words(base, base_at, piece, at),
      words_before: proof_only(Count { value: @words.size }),
    }

    proof drafts_slip(@base_words, @words, @slips, text_before, @text, text_start, slip, added)
    @slips.push(slip)
    @words = proof_only(@words + added)
    row += guess.rows
  }

  (@base_at, @row, @text_end) = (base_at, row, text_end)
  at
}

inline fn skip_spaces(text: [u8], start: Int) -> Int {
  claim is_spaces(text, start, result) and result < text.size and text[result] != ' '

  var at = start
  while text[at] == ' ' {
    invariant start <= at and (at == start or is_spaces(text, start, at))

    at += 1
  }

  at
}

// Both texts are at the start of a word. Returns how many bytes agree, and how many words start
// among those.
inline fn measure_run(base: [u8], piece: [u8]) -> (Int, Int) {
  claim 0 <= result.0 < min(base.size, piece.size) and base[result.0] != piece[result.0]
  claim every at in 0..result.0 { base[at] == piece[at] }
  claim result.1 == starts_before(base, result.0)

  var word_count = 0, carry: u64 = 1
  for at in 0..min(base.size, piece.size) - 63 by 64 {
    invariant every k in 0..at { base[k] == piece[k] }
    invariant word_count == starts_before(base, at) and carry == u64(at == 0 or base[at - 1] == ' ')

    var row = [u8(0); 64]
    for k in 0..64 { row[k] = base[at + k] }
    base.prefetch(at + 1024)
    unequal = masks.bitmask_x64(k => row[k] != piece[at + k])
    starts = letters.word_starts(row, edit carry)
    if unequal != 0 {
      size = unequal.trailing_zeros()
      proof words.counts_starts(starts, base, at, size)
      proof bits.counts_ones(starts, size)
      return (at + size, word_count + (starts & ((u64(1) << size) - 1)).count_ones())
    }

    proof words.counts_starts(starts, base, at, 64)
    word_count += starts.count_ones()
  }

  panic("a piece's stops match nothing")
}

// A slip's size in words, and in bytes of each text.
data Guess { rows: Int, words: Int, base_size: Int, piece_size: Int, text_size: Int }

// Chooses the usual slip after which the most bytes agree. It's given the size of each text's first
// none, one and two words, with their spaces.
inline fn guess_slip(
  base: [u8],
  base_sizes: [Int; 3],
  piece: [u8],
  piece_sizes: [Int; 3],
) -> Guess? {
  require base.size == 96, piece.size == 96
  claim if result is some(guess) and are_sizes(base_sizes) and are_sizes(piece_sizes) {
    is_usual(guess.rows, guess.words)
      and guess.base_size == base_sizes[guess.rows]
      and guess.piece_size == piece_sizes[guess.words]
  }

  // All that's left out of the draft's text is some spaces at the end.
  claim if result is some(guess)
      and are_sizes(piece_sizes)
      and are_sizes(base_sizes)
      and piece[0] != ' ' {
    if guess.words == 0 or piece[guess.piece_size - 1] == ' ' {
      is_tidy(piece, 0, guess.text_size) and is_spaces(piece, guess.text_size, guess.piece_size)
    }
  }

  // Each guess is packed in a number, so that the best is chosen with no branch.
  var best = 0
  for rank, (rows, word_count) in usual_slips {
    invariant if are_sizes(base_sizes) and are_sizes(piece_sizes) {
      best == 0 or is_packed_guess(best, base_sizes, piece_sizes)
    }

    (base_size, piece_size) = (base_sizes[rows], piece_sizes[word_count])
    agreed = masks.bitmask_x32(k => piece[piece_size + k] != base[base_size + k]).trailing_zeros()
    best = max(best, pack_guess(agreed, rank, rows, word_count, base_size, piece_size))
  }

  (word_count, piece_size) = ((best >> 16) & 3, (best >> 8) & 63)

  // The draft's text has one space after each word, so only the last may have more in the piece.
  letters_in_slip = masks.bitmask_x64(k => piece[k] != ' ') & ((u64(1) << piece_size) - 1)
  text_size = letters_in_slip.bit_width() + min(word_count, 1)
  if (best >> 24 < min_agreement) | (letters_in_slip.count_ones() + word_count != text_size) {
    return none
  }

  proof if 0 < word_count <= 2
      and piece_size > 0
      and piece[0] != ' '
      and piece[piece_size - 1] == ' ' {
    few_spaces_are_tidy(piece, piece_size, letters_in_slip)
  }

  Guess { rows: (best >> 18) & 3, words: word_count, base_size: best & 63, piece_size, text_size }
}

inline fn pack_guess(
  agreed: Int,
  rank: Int,
  rows: Int,
  word_count: Int,
  base_size: Int,
  piece_size: Int,
) -> Int {
  claim if 0 <= agreed <= 64
      and 0 <= rank < 4
      and 0 <= rows < 4
      and 0 <= word_count < 4
      and 0 <= base_size < 64
      and 0 <= piece_size < 64 {
    result >= 0
      and (result >> 18) & 3 == rows
      and (result >> 16) & 3 == word_count
      and (result >> 8) & 63 == piece_size
      and result & 63 == base_size
  } by bits

  kind = (rank << 4) | (rows << 2) | word_count
  (agreed << 24) | (kind << 16) | (piece_size << 8) | base_size
}

// Whether it's plain from the 32 bytes before each place that the last words there differ.
inline fn end_in_different_words(base: [u8], base_at: Int, piece: [u8], at: Int) -> Bool {
  claim if result { not end_alike(base, base_at, piece, at) }

  (base_row, row) = (base[base_at - 32..base_at], piece[at - 32..at])
  agreed = masks.bitmask_x32(k => row[k] != base_row[k]).leading_zeros()
  base_spaces = spaces(base_row, 0)
  has_same_spacing = (~base_spaces).leading_zeros() == (~spaces(row, 0)).leading_zeros()
  word_and_spacing = (base_spaces & (~base_spaces >> 1)).leading_zeros()
  proof if end_alike(base, base_at, piece, at) {
    (base_end, end) = (spaces_start(base, base_at), spaces_start(piece, at))
    (base_first, first) = (word_start(base, base_end), word_start(piece, end))
    prove (~base_spaces).leading_zeros() == min(base_at - base_end, 32) by {
      leading_ones(base_spaces, min(base_at - base_end, 32))
    }

    prove (~spaces(row, 0)).leading_zeros() == min(at - end, 32) by {
      leading_ones(spaces(row, 0), min(at - end, 32))
    }

    if has_same_spacing and at - end < 32 {
      prove every k in 0..end - first { base[base_first + k] == piece[first + k] }

      prove every k in max(31 - (at - first), 0)..32 { row[k] == base_row[k] }
      prove agreed >= min(at - first + 1, 32)
      if at - first < 32 {
        prove has_bit32(base_spaces & (~base_spaces >> 1), 31 - (at - first))
      }

      prove word_and_spacing <= at - first
    }
  }

  has_same_spacing & (agreed <= min(word_and_spacing, 31))
}

// How far after this byte the next two words start. It's 32 for one that's that far or further.
inline fn next_two_starts(text: [u8], at: Int) -> (Int, Int) {
  claim result.1 <= 32
    and if result.1 < 32 {
      0 < result.0 < result.1 and every k in 1..=result.1 {
        starts_word(text, at + k) == (k == result.0 or k == result.1)
      }
    }

  found = ~spaces(text, at)
  rises = found & (~found <<% 1)
  prove every k in 0..32 { has_bit32(rises, k) == (k > 0 and starts_word(text, at + k)) }
  (rises.trailing_zeros(), (rises & (rises -% 1)).trailing_zeros())
}

// How many words of each text are searched for the end of a short slip.
const near_words = 16

// How many words of the copy are searched for a landmark, before they're all taken as added.
const far_words = 256

// A landmark is believed if this many words agree up to it.
const min_landmark_words = 12

// Gets past an unusual slip, word by word, and returns where to go on from.
simd fn Drafter.recover(edit self, base: Manuscript, piece: [u8], start: Int, end: Int) -> Int {
  proved require @is_true(base.text) and is_in_piece(piece, start, end)
  claim is_in_piece(piece, result, end) and @has_passed(old self, base.text, piece, start, result)

  near = base.ids[@row..].first_items(near_words)
  @ahead.clear()

  var at = start
  while @ahead.size < far_words and next_word(piece, edit at, end) is some(word_at) {
    id = base.lexicon.find(piece, word_at, at - word_at)

    // A short slip ends where two words in a row agree.
    if 0 < @ahead.size <= near_words {
      last_id = @ahead[@ahead.size - 1]
      for rows in 0..near.size - 1 {
        if (near[rows] == last_id) & (near[rows + 1] == id) {
          return @add_slip(base.text, rows, piece, start, end, @ahead.size - 1)
        }
      }
    }

    @ahead.push(id)
    if @ahead.size >= min_landmark_words and @slip_to_landmark(base) is some((rows, words)) {
      // After a long gap, the words before the landmark probably agree too, apart from a few slips.
      if rows - words > near_words {
        return @add_slip(base.text, rows - words, piece, start, end, 0)
      }

      return @add_slip(base.text, rows, piece, start, end, words)
    }
  }

  @add_slip(base.text, 0, piece, start, end, @ahead.size)
}

// If the words that have been read ahead end at a landmark, returns how many words of the base and
// of the copy come before those that agree.
inline fn Drafter.slip_to_landmark(self, base: Manuscript) -> (Int, Int)? {
  passed = base.ids[@row..max(base.survey.landmark(@ahead), @row)]
  agreed = passed.common_suffix(@ahead).size
  if agreed >= min_landmark_words { (passed.size - agreed, @ahead.size - agreed) } else { none }
}

// Notes that the copy has the words from `start` on for the base's next `rows`, and returns where
// they end.
inline fn Drafter.add_slip(
  edit self,
  base: [u8],
  rows: Size,
  piece: [u8],
  start: Int,
  end: Int,
  word_count: Int,
) -> Int {
  proved require @is_true(base) and is_in_piece(piece, start, end)
  claim is_in_piece(piece, result, end) and @has_passed(old self, base, piece, start, result)

  var at = start
  for done in 0..word_count {
    invariant start <= at
      and is_in_piece(piece, at, end)
      and words_in(piece[start..at]).size == done

    spec (text_before, space) = (@text, at)
    word_at = next_word(piece, edit at, end) else panic("these words have been read once")
    proof words.skips_spaces(piece, start, space, word_at)
    proof words.passes_word(piece, start, word_at, at)
    text_at = @text_end
    @text_end += at - word_at + 1
    @text[text_at..@text_end - 1].copy_from(piece[word_at..at])
    @text[@text_end - 1] = ' '
    proof words.writes_word(text_before, @text, old @text_end, text_at, piece[word_at..at])
  }

  slip = Slip {
    start: @row,
    end: @row + rows,
    word_count: u16(word_count),
    text_end: @text_end,
    words_before: proof_only(Count { value: @words.size }),
  }

  @base_at = skip_words(base, @base_at, rows)
  @row += rows
  proof finds_words(base, @base_words, @base_at, @base_at)
  proof drafts_slip(
    @base_words,
    @words,
    @slips,
    old @text,
    @text,
    old @text_end,
    slip,
    words_in(piece[start..at]),
  )
  @slips.push(slip)
  @words = proof_only(@words + words_in(piece[start..at]))
  at
}

// Returns where the word after the next `count` starts. The padding counts as one.
inline fn skip_words(base: [u8], start: Int, count: Size) -> Int {
  proved require is_after_space(base, start)
  claim starts_word(base, result)
    and starts_before(base, result) == starts_before(base, start) + count

  var at = start, left = Int(count), carry: u64 = 1
  loop {
    invariant 0 <= at <= base.size and carry == u64(at == 0 or base[at - 1] == ' ')

    starts = letters.word_starts(base[at..at + 64], edit carry)
    proof bits.counts_ones(starts, 64)
    if starts.count_ones() > left {
      found = nth_set_bit(starts, left)
      proof words.counts_starts(starts, base, at, found)
      return at + found
    }

    proof words.counts_starts(starts, base, at, 64)
    left -= starts.count_ones()
    at += 64
  }
}

// The position of the set bit that has `count` others below it.
inline fn nth_set_bit(mask: u64, count: Int) -> Int {
  proved require 0 <= count < ones_below(mask, 64)
  claim has_bit(mask, result) and ones_below(mask, result) == count

  var rest = mask
  spec var done = 0
  for cleared in 0..count {
    invariant 0 <= done <= 64 and ones_below(mask, done) == cleared
    invariant every k in 0..64 { has_bit(rest, k) == (k >= done and has_bit(mask, k)) }

    proof none_are_set(mask, done, masks.first_set_bit(rest))
    spec done = masks.first_set_bit(rest) + 1
    rest = masks.clear_first_set_bit(rest)
  }

  proof none_are_set(mask, done, masks.first_set_bit(rest))
  masks.first_set_bit(rest)
}

// Returns where the next word before `end` starts, and moves `at` to where it ends.
inline fn next_word(piece: [u8], edit at: Int, end: Int) -> Int? {
  claim if result is some(start) {
    start < end
      and is_spaces(piece, old at, start)
      and start < at
      and is_letters(piece, start, at)
      and (at == piece.size or piece[at] == ' ')
  }

  at = skip_spaces(piece, at)
  if at >= end { return none }

  replace(edit at, at + letters.word_size(piece, at))
}
