// How far `blank` has got.
part of letters

// The white space of ASCII is blanked up to one place, and the wide spaces that start before
// another.
spec fn is_blanked_to(source: [u8], text: [u8], ascii_end: Int, wide_end: Int) -> Bool {
  text.size == source.size and every at in 0..text.size {
    is_done = at < ascii_end and '\t' <= source[at] <= '\r'
      or at < wide_end and wide_space_size(source, at) > 0
      or at - 1 < wide_end and wide_space_size(source, at - 1) > 1
      or at - 2 < wide_end and wide_space_size(source, at - 2) > 2
    text[at] == if is_done { ' ' } else { source[at] }
  }
}

proof fn passes_plain_bytes(source: [u8], text: [u8], ascii_end: Int, start: Int, end: Int) {
  require 0 <= start <= end <= source.size, is_blanked_to(source, text, ascii_end, start)
  require every at in start..end { not may_start_wide_space(source[at]) }
  claim is_blanked_to(source, text, ascii_end, end)
}

proof fn passes_suspect(source: [u8], before: [u8], after: [u8], ascii_end: Int, start: Int) {
  require 0 <= start < source.size,
    is_blanked_to(source, before, ascii_end, start),
    after.size == before.size
  require may_start_wide_space(source[start])
  require every at in 0..after.size {
    after[at] == if start <= at < start + wide_space_size(before, start) { ' ' } else { before[at] }
  }

  claim is_blanked_to(source, after, ascii_end, start + 1)
}
