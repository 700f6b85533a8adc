// What the tests on a slip's bytes show about its words.
part of draft

spec fn is_usual(rows: Int, word_count: Int) -> Bool {
  rows == word_count == 2 or 0 <= rows <= 1 and 0 <= word_count <= 1 and rows + word_count > 0
}

spec fn are_sizes(sizes: [Int; 3]) -> Bool { sizes[0] == 0 and 0 < sizes[1] < sizes[2] < 64 }

spec fn is_packed_guess(best: Int, base_sizes: [Int; 3], piece_sizes: [Int; 3]) -> Bool {
  (rows, word_count) = ((best >> 18) & 3, (best >> 16) & 3)
  best >= 0
    and is_usual(rows, word_count)
    and best & 63 == base_sizes[rows]
    and (best >> 8) & 63 == piece_sizes[word_count]
}

proof fn none_are_set(mask: u64, start: Int, end: Int) {
  require 0 <= start <= end, every k in start..end { not has_bit(mask, k) }
  claim ones_below(mask, end) == ones_below(mask, start)
}

// With at most one space among the letters, no two come together.
proof fn few_spaces_are_tidy(piece: [u8], size: Int, mask: u64) {
  require 0 < size < 64 <= piece.size, piece[0] != ' ', piece[size - 1] == ' '
  require every k in 0..64 { has_bit(mask, k) == (k < size and piece[k] != ' ') }

  width = mask.bit_width()

  require mask.count_ones() >= width - 1

  claim is_tidy(piece, 0, width + 1) and is_spaces(piece, width + 1, size)

  prove has_bit(mask, 0)
  prove width > 0 and has_bit(mask, width - 1)
  bits.counts_ones(mask, 64)
  none_are_set(mask, width, 64)
}

// Where the spaces that run up to `end` start.
spec fn spaces_start(text: [u8], end: Int) -> Int {
  require 0 <= end <= text.size
  claim is_spaces(text, result, end) and (result == 0 or text[result - 1] != ' ')

  if end == 0 or text[end - 1] != ' ' { end } else { spaces_start(text, end - 1) }
}

// Whether the same word comes last before each place, with a space before it.
spec fn end_alike(base: [u8], base_at: Int, piece: [u8], at: Int) -> Bool {
  if not (0 <= base_at <= base.size and 0 <= at <= piece.size) { return false }

  (base_end, end) = (spaces_start(base, base_at), spaces_start(piece, at))
  (base_first, first) = (word_start(base, base_end), word_start(piece, end))
  base_first > 0 and first > 0 and base[base_first..base_end] == piece[first..end]
}

proof fn leading_zeros(mask: u32, count: Int) {
  require 0 <= count <= 32, every k in 32 - count..32 { not has_bit32(mask, k) }
  require count == 32 or has_bit32(mask, 31 - count)
  claim mask.leading_zeros() == count
}

proof fn leading_ones(mask: u32, count: Int) {
  require 0 <= count <= 32, every k in 32 - count..32 { has_bit32(mask, k) }
  require count == 32 or not has_bit32(mask, 31 - count)
  claim (~mask).leading_zeros() == count
}

spec fn is_after_space(text: [u8], at: Int) -> Bool {
  0 <= at <= text.size and (at == 0 or text[at - 1] == ' ')
}

proof fn finds_words(base: [u8], all: [List<u8>], start: Int, end: Int) {
  require manuscript.is_text_of(base, all),
    is_after_space(base, start),
    is_after_space(base, end),
    start <= end

  (first, last) = (starts_before(base, start), starts_before(base, end))
  claim first <= last <= all.size and words_in(base[start..end]) == all[first..last]

  words.counts_words(base, start)
  words.splits(base, 0, start, end)
  words.splits(base, 0, end, manuscript.text_end(base))
}

// The bytes that agree are whole words of the base, and then perhaps the start of one more.
proof fn finds_run(base: [u8], all: [List<u8>], base_at: Int, piece: [u8], at: Int, size: Int) {
  require manuscript.is_text_of(base, all),
    is_after_space(base, base_at),
    is_after_space(piece, at),
    at > 0
  require 0 <= size < min(base.size - base_at, piece.size - at)
  require every k in 0..size { base[base_at..][k] == piece[at..][k] }

  end = word_start(piece, at + size)
  base_end = base_at + end - at
  (first, last) = (starts_before(base, base_at), starts_before(base, base_end))
  claim at <= end and is_after_space(base, base_end) and first <= last <= all.size
  claim words_in(piece[at..end]) == all[first..last]
  claim starts_before(base[base_at..], size) == last - first + Int(end < at + size)
  claim is_letters(base, base_end, base_at + size)
    and base[base_end..base_at + size] == piece[end..at + size]

  finds_words(base, all, base_at, base_end)
}

// Whether a word starts at this place, and the next two start these distances after it.
spec fn are_next_words(text: [u8], at: Int, sizes: [Int; 3]) -> Bool {
  are_sizes(sizes) and every k in at..=at + sizes[2] {
    starts_word(text, k) == (k == at or k == at + sizes[1] or k == at + sizes[2])
  }
}

// Whether the words at these places differ just after their first `size` letters.
spec fn differ_at(base: [u8], base_at: Int, piece: [u8], at: Int, size: Int) -> Bool {
  is_letters(base, base_at, base_at + size)
    and is_letters(piece, at, at + size)
    and base_at + size < base.size
    and at + size < piece.size
    and base[base_at + size] != piece[at + size]
}

// Between one word's start and the next, there's just that word.
proof fn finds_one_word(text: [u8], start: Int, next: Int) {
  require start < next,
    starts_word(text, start),
    starts_word(text, next),
    every k in start + 1..next { not starts_word(text, k) }

  end = spaces_start(text, next)
  claim start < end < next
    and word_start(text, end) == start
    and words_in(text[start..next]) == [text[start..end]]

  prove starts_word(text, word_start(text, end))
  words.skips_spaces(text, start, end, next)
}

proof fn finds_slip(
  base: [u8],
  all: [List<u8>],
  base_at: Int,
  base_sizes: [Int; 3],
  piece: [u8],
  at: Int,
  piece_sizes: [Int; 3],
  agreed: Int,
  rows: Int,
  word_count: Int,
) {
  require manuscript.is_text_of(base, all),
    is_usual(rows, word_count),
    differ_at(base, base_at, piece, at, agreed)
  require are_next_words(base, base_at, base_sizes), are_next_words(piece, at, piece_sizes)

  (row, base_end, end) =
    (starts_before(base, base_at), base_at + base_sizes[rows], at + piece_sizes[word_count])
  claim starts_word(base, base_end) and starts_word(piece, end)
  claim starts_before(base, base_end) == row + rows <= all.size
    and words_in(piece[at..end]).size == word_count
  claim end_alike(base, base_end, piece, end)
    or is_lone(all[row..row + rows], words_in(piece[at..end]))

  (base_second, second) = (base_at + base_sizes[1], at + piece_sizes[1])
  finds_words(base, all, base_at, base_end)
  finds_one_word(base, base_at, base_second)
  finds_one_word(piece, at, second)

  if rows == 2 {
    finds_one_word(base, base_second, base_end)
    finds_one_word(piece, second, end)
    words.splits(base, base_at, base_second, base_end)
    words.splits(piece, at, second, end)
  }
}

proof fn copies_slip(piece: [u8], at: Int, text_size: Int, size: Int, text: [u8], start: Int) {
  require 0 <= at <= piece.size - 96,
    0 <= start <= text.size - 64,
    size < 64,
    text[start..start + 64] == piece[at..at + 64]
  require is_tidy(piece[at..at + 96], 0, text_size), is_spaces(piece[at..at + 96], text_size, size)
  claim is_tidy(text, start, start + text_size)
    and words_in(text[start..start + text_size]) == words_in(piece[at..at + size])

  row = piece[at..at + 96]

  words.skips_spaces(row, 0, text_size, size)
}
