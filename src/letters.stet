// Tests on the bytes of UTF-8 text, a vector at a time. Call them from a `simd fn`.
part proofs/letters

import masks
import ./proofs/words { blanked, is_letters, wide_space_size }

// Some text is padded if this many bytes can be read from its start, however short it is.
pub const padding = 32

// A bit for each byte of a row that ended a line, and for each that started a U+2029. A carriage
// return and a line feed together have just the first's bit.
pub data Breaks { line_ends: u64, paragraph_ends: u64 }

// Turns every byte of white space in some rows of 64 bytes into a space, one row at a time. `visit`
// gets each row when it's done, and the breaks that it had.
pub inline fn blank(edit text: [u8], visit: fn([u8], Breaks)) {
  claim text.size == (old text).size
  claim every at in 0..text.size / 64 * 64 { text[at] == blanked(old text)[at] }

  var carry: u64 = 0  // 1 if the row before ended in a carriage return
  for at in 0..text.size - 63 by 64 {
    invariant text.size == (old text).size and at % 64 == 0
    invariant is_blanked_to(old text, text, at, at)

    var row = [u8(0); 64]
    for k in 0..64 { row[k] = text[at + k] }
    for k in 0..64 {
      text[at + k] = if is_ascii_space(row[k]) { ' ' } else { row[k] }
    }

    var suspects = masks.bitmask_x64(k => may_start_wide_space(row[k])), paragraph_ends: u64 = 0
    spec var done = at
    while suspects != 0 {
      invariant at <= done <= at + 64 and is_blanked_to(old text, text, at + 64, done)
      invariant every k in 0..64 {
        has_bit(suspects, k) == (at + k >= done and may_start_wide_space((old text)[at + k]))
      }

      start = at + masks.first_set_bit(suspects)
      if text[start..].starts_with("\u{2029}") { paragraph_ends |= u64(1) << (start - at) }
      spec unfilled = text
      proof passes_plain_bytes(old text, text, at + 64, done, start)
      blank_wide_space(edit text, start)
      proof passes_suspect(old text, unfilled, text, at + 64, start)
      suspects = masks.clear_first_set_bit(suspects)
      spec done = start + 1
    }

    proof passes_plain_bytes(old text, text, at + 64, done, at + 64)
    returns = masks.bitmask_x64(k => row[k] == '\r')
    after_returns = (returns <<% 1) | replace(edit carry, returns >> 63)
    line_ends = returns | (masks.bitmask_x64(k => row[k] == '\n') & ~after_returns)
    visit(text[at..at + 64], Breaks { line_ends, paragraph_ends })
  }
}

inline fn blank_wide_space(edit text: [u8], start: Int) {
  proved require 0 <= start < text.size and may_start_wide_space(text[start])
  claim text.size == (old text).size
  claim every at in 0..text.size {
    text[at]
      == if start <= at < start + wide_space_size(old text, start) { ' ' } else { (old text)[at] }
  }

  if text.decode_char(start) is some((c, size)) and c.is_space() {
    text[start..start + size].fill(' ')
  }
}

// This leaves out the space itself.
inline fn is_ascii_space(byte: u8) -> Bool { byte -% '\t' <= '\r' - '\t' }

// Whether this could be the first byte of a space that isn't in ASCII.
inline fn may_start_wide_space(byte: u8) -> Bool { (byte == 0xc2) | (byte -% 0xe1 < 3) }

// A bit for each of 64 blanked bytes. `carry` is 1 if a space comes before them, and is updated.
pub inline fn word_starts(row: [u8], edit carry: u64) -> u64 {
  require row.size == 64
  claim if old carry <= 1 {
    every k in 0..64 {
      has_bit(result, k)
        == (row[k] != ' ' and if k == 0 { old carry == 1 } else { row[k - 1] == ' ' })
    }
  }

  claim carry == u64(row[63] == ' ')

  gaps = masks.bitmask_x64(k => row[k] == ' ')
  ~gaps & ((gaps <<% 1) | replace(edit carry, gaps >> 63))
}

// A bit for each of 32 bytes, which is set for a space.
pub inline fn spaces(text: [u8], at: Int) -> u32 {
  claim 0 <= at <= text.size - 32
    and every k in 0..32 { has_bit32(result, k) == (text[at + k] == ' ') }

  row = text[at..at + 32]
  masks.bitmask_x32(k => row[k] == ' ')
}

// The size of the word that starts here, in a text that's blanked and padded.
pub inline fn word_size(text: [u8], at: Int) -> Int {
  claim is_letters(text, at, at + result) and (at + result == text.size or text[at + result] == ' ')

  found = spaces(text, at)
  if found != 0 { found.trailing_zeros() } else { text[at..].find_or_end(' ') }
}

// Whether `other` starts with the first `size` bytes of `text`. Both are padded.
pub inline fn is_start_of(text: [u8], size: Int, other: [u8]) -> Bool {
  claim if size >= 0 {
    size <= text.size and result == (size <= other.size and other[..size] == text[..size])
  }

  if size > padding { return other.starts_with(text[..size]) }

  (row, other_row) = (text[..padding], other[..padding])
  masks.bitmask_x32(k => row[k] != other_row[k]).trailing_zeros() >= size
}

// Copies the first `size` bytes of `text`, and perhaps some more, to a padded place.
pub inline fn copy_start(text: [u8], size: Int, edit to: [u8]) {
  claim if size >= 0 {
    size <= to.size and size <= text.size and to[..size] == text[..size]
  }

  if (size <= padding) & (text.size >= padding) {
    to[..padding].copy_from(text[..padding])
  } else {
    to[..size].copy_from(text[..size])
  }
}

test "the tests for white space miss none, and take nothing else in ASCII" {
  for code in 0..0x1_0000 {
    c = Char.of(u32(code)) else continue
    if code < 128 {
      expect (c == ' ' or is_ascii_space(u8(code))) == c.is_space()
    } else if c.is_space() {
      expect may_start_wide_space("{c}"[0])
    }
  }
}
