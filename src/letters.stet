// Tests on the bytes of UTF-8 text, a vector at a time. Call them from a `simd fn`.
import masks

// Some text is padded if this many bytes can be read from its start, however short it is.
pub const padding = 32

// Turns ASCII's white space into a space.
pub inline fn blank(byte: u8) -> u8 {
  if byte -% '\t' <= '\r' - '\t' { ' ' } else { byte }
}

// Whether this could be the first byte of a space that isn't in ASCII.
pub inline fn may_start_wide_space(byte: u8) -> Bool { (byte == 0xc2) | (byte -% 0xe1 < 3) }

// The size of the white space character that starts here, if one does.
pub inline fn space_size(text: [u8], at: Int) -> Size? {
  if blank(text[at]) == ' ' { return 1 }
  if not may_start_wide_space(text[at]) { return none }
  (c, size) = try text.decode_char(at)
  if c.is_space() { size } else { none }
}

// The size of the word that starts here, in a text that's blanked and padded.
pub inline fn word_size(text: [u8], at: Int) -> Int {
  row = text[at..at + 32]
  spaces = masks.bitmask_x32(k => row[k] == ' ')
  if spaces != 0 { spaces.trailing_zeros() } else { text[at..].find_or_end(' ') }
}

// Whether `other` starts with the first `size` bytes of `text`. Both are padded.
pub inline fn is_start_of(text: [u8], size: Int, other: [u8]) -> Bool {
  if size > padding { return other.starts_with(text[..size]) }

  (row, other_row) = (text[..padding], other[..padding])
  masks.bitmask_x32(k => row[k] != other_row[k]).trailing_zeros() >= size
}

// Copies the first `size` bytes of `text`, and perhaps some more, to a padded place.
pub inline fn copy_start(text: [u8], size: Int, edit to: [u8]) {
  if (size <= padding) & (text.size >= padding) {
    to[..padding].copy_from(text[..padding])
  } else {
    to[..size].copy_from(text[..size])
  }
}

test "the tests for white space miss none, and take nothing else in ASCII" {
  for code in 0..0x1_0000 {
    c = Char.of(u32(code)) else continue
    if code < 128 {
      expect (blank(u8(code)) == ' ') == c.is_space()
    } else if c.is_space() {
      expect may_start_wide_space("{c}"[0])
    }
  }
}
