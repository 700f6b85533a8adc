// What the tests on a slip's bytes show about its words.
part of draft

spec fn is_usual(rows: Int, word_count: Int) -> Bool {
  rows == word_count == 2 or 0 <= rows <= 1 and 0 <= word_count <= 1 and rows + word_count > 0
}

spec fn are_sizes(sizes: [Int; 3]) -> Bool { sizes[0] == 0 and 0 < sizes[1] < sizes[2] < 64 }

spec fn is_packed_guess(best: Int, base_sizes: [Int; 3], piece_sizes: [Int; 3]) -> Bool {
  (rows, word_count) = ((best >> 18) & 3, (best >> 16) & 3)
  best >= 0
    and is_usual(rows, word_count)
    and best & 63 == base_sizes[rows]
    and (best >> 8) & 63 == piece_sizes[word_count]
}

proof fn two_are_clear(mask: u64, at: Int, count: Int) {
  require 0 < at, not has_bit(mask, at - 1), not has_bit(mask, at)
  claim ones_below(mask, count) <= max(count, 0) - Int(count >= at) - Int(count > at)
}

proof fn none_are_set(mask: u64, start: Int, end: Int) {
  require 0 <= start <= end, every k in start..end { not has_bit(mask, k) }
  claim ones_below(mask, end) == ones_below(mask, start)
}

// With at most one space among the letters, no two come together.
proof fn few_spaces_are_tidy(piece: [u8], size: Int, mask: u64) {
  require 0 < size < 64 <= piece.size, piece[0] != ' ', piece[size - 1] == ' '
  require every k in 0..64 { has_bit(mask, k) == (k < size and piece[k] != ' ') }

  width = mask.bit_width()

  require mask.count_ones() >= width - 1

  claim is_tidy(piece, 0, width + 1) and is_spaces(piece, width + 1, size)

  prove has_bit(mask, 0)
  prove width > 0 and has_bit(mask, width - 1)
  prove every k in width..64 { not has_bit(mask, k) }
  bits.counts_ones(mask, 64)
  none_are_set(mask, width, 64)
  prove every at in 1..width { has_bit(mask, at - 1) or has_bit(mask, at) } by {
    two_are_clear(mask, at, width)
  }
}

// Where the spaces that run up to `end` start.
spec fn spaces_start(text: [u8], end: Int) -> Int {
  require 0 <= end <= text.size
  claim is_spaces(text, result, end) and (result == 0 or text[result - 1] != ' ')

  if end == 0 or text[end - 1] != ' ' { end } else { spaces_start(text, end - 1) }
}

// Whether the same word comes last before each place, with a space before it.
spec fn end_alike(base: [u8], base_at: Int, piece: [u8], at: Int) -> Bool {
  if not (0 <= base_at <= base.size and 0 <= at <= piece.size) { return false }

  (base_end, end) = (spaces_start(base, base_at), spaces_start(piece, at))
  (base_first, first) = (word_start(base, base_end), word_start(piece, end))
  base_first > 0 and first > 0 and base[base_first..base_end] == piece[first..end]
}

proof fn leading_ones(mask: u32, count: Int) {
  require 0 <= count <= 32, every k in 32 - count..32 { has_bit32(mask, k) }
  require count == 32 or not has_bit32(mask, 31 - count)
  claim (~mask).leading_zeros() == count
}
