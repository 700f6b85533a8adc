// Writes text into a buffer. Short pieces are written a whole vector at a time, with no branch on
// their size, and the excess is then written over. Call these from a `simd fn`.
import masks
import unicode
import ./letters { padding }

pub type Pen { bytes: List<u8>, pub readonly size: Int = 0 }

pub fn Pen.new(capacity: Size) -> Pen { Pen { bytes: List.filled(capacity, u8(0)) } }

pub fn Pen.into_bytes(take self) -> List<u8> {
  var bytes = take @bytes
  bytes.truncate(@size)
  bytes
}

// What's been written, and perhaps more.
pub inline fn Pen.padded(self) -> [u8] {
  claim if @written() is some(text) {
    text.size == @size <= result.size and result[..@size] == text
  }

  @bytes
}

pub spec fn Pen.written(self) -> [u8]? {
  if 0 <= @size <= @bytes.size { @bytes[..@size] } else { none }
}

pub inline fn Pen.clear(edit self) { @size = 0 }

// Returns room for `size` more bytes, and padding.
inline fn Pen.room(edit self, size: Int) -> edit [u8] {
  if @size + size + padding > @bytes.size { @bytes = grown(@bytes.take(), @size + size + padding) }

  @bytes[@size..@size + size + padding]
}

fn grown(take bytes: List<u8>, size: Int) -> List<u8> {
  bytes.grow_to(size + size / 2, 0)
  bytes
}

// Up to eight bytes, with the first in the lowest bits.
pub data Snippet { bytes: u64, size: Int }

pub fn snippet(text: Str) -> Snippet {
  require text.size <= 8

  Snippet { bytes: text.bytes.load_le64_padded(), size: text.size }
}

pub inline fn Pen.put(edit self, piece: Snippet) { @put_if(true, piece) }

pub inline fn Pen.put_if(edit self, is_wanted: Bool, piece: Snippet) {
  @room(0).store_le64(0, piece.bytes)
  @size += piece.size * Int(is_wanted)
}

pub inline fn Pen.add(edit self, text: [u8]) { @add_start(text, text.size) }

// Adds the first `size` bytes of `text`. That's quickest if it's padded.
pub inline fn Pen.add_start(edit self, text: [u8], size: Int) {
  claim if size >= 0 and (old self).written() is some(before) {
    size <= text.size and @written() == before + text[..size]
  }

  letters.copy_start(text, size, edit @room(size))
  @size += size
}

// Adds spaces until there are `size` bytes.
pub inline fn Pen.pad_to(edit self, size: Int) {
  require size <= @size + padding

  edit spaces = @room(0)
  for k in 0..padding { spaces[k] = ' ' }
  @size = max(@size, size)
}

// The digits of each number below 10,000.
const digits: List<u32> = List.filled_by(10_000, number => u32(snippet("{number}").bytes))

pub inline fn Pen.add_number(edit self, number: Size) {
  if number < digits.size {
    @put(Snippet { bytes: u64(digits[number]), size: (digits[number].bit_width() + 7) >> 3 })
  } else {
    @add("{number}")
  }
}

// Like `add_start`, for text that goes inside quotes.
pub inline fn Pen.add_escaped(edit self, text: [u8], size: Int) {
  require text.size >= padding

  row = text[..padding]
  if masks.bitmask_x32(k => may_need_escape(row[k])).trailing_zeros() >= size {
    @add_start(text, size)
  } else {
    @add(escape(text[..size].utf8() else panic("words are UTF-8")))
  }
}

// Whether this could be the first byte of a character that `escape` changes.
inline fn may_need_escape(byte: u8) -> Bool {
  is_ascii_sign = (byte < ' ') | (byte == '"') | (byte == '\\') | (byte == 0x7f)
  is_two_byte_lead = (byte == 0xc2) | (byte == 0xcd) | (byte == 0xd8)
  is_longer_lead = (byte -% 0xe1 < 3) | (byte -% 0xef < 6)
  is_ascii_sign | is_two_byte_lead | is_longer_lead
}

// The escapes keep any word from being taken for the layout or for another word, and from steering
// a terminal.
pub fn escape(text: Str) -> Text {
  var out = ""
  for c in text.chars {
    if c is '"' | '\\' { out.push('\\') }
    if is_written_as_code(c) { out.add("\\u\{{Int(c).hex(1)}}") } else { out.push_char(c) }
  }

  out
}

fn is_written_as_code(c: Char) -> Bool { c.is_unsafe_to_print() or unicode.is_default_ignorable(c) }

test "the quick test misses no character that has an escape" {
  for code in 0..0x11_0000 {
    c = Char.of(u32(code)) else continue
    if c is '"' | '\\' or is_written_as_code(c) { expect may_need_escape("{c}"[0]) }
  }
}

test "a number is written in full" (number: Size) {
  var pen = Pen(0)
  for known in [0, 9, 10, 9999, 10_000] { pen.add_number(known) }
  pen.add_number(number)
  expect pen.into_bytes() == "0910999910000{number}".bytes
}
