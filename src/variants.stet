// Keeps a copy's variants in about nine bytes each.
//
// A record has three bytes, for its start within a section of the base, its number of base words
// and the size of its reading, and then that reading. If either size is too large for its bits,
// both follow in full before the reading. So equal variants of one section have equal records.
import ./letters

pub const section_words = 1 << offset_bits
pub const min_record_size = 3

const offset_bits = 10
const rows_bits = 4
const size_bits = 10
const long_rows = (1 << rows_bits) - 1
const long_header_size = min_record_size + 16

// The copy has `reading` for the base's words from `start` up to but not including `end`.
pub data Variant { start: Int, end: Int, reading: Text }

pub type Variants {
  pub readonly count: Int = 0,
  bytes: List<u8> = [],  // the records, and then at least a vector's padding
  size: Int = 0,
  section_starts: List<Int> = [],  // up to the last section that has any
}

pub fn Variants.new(capacity: Size) -> Variants { Variants { bytes: List.filled(capacity, u8(0)) } }

// Variants have to come in order. The reading is the first `size` bytes of `text`.
pub inline fn Variants.push(edit self, start: Int, end: Int, text: [u8], size: Int) {
  while @section_starts.size <= start >> offset_bits { @section_starts.push(@size) }
  room = @size + long_header_size + size + letters.padding
  if room > @bytes.size { @bytes.grow_to(room + room / 4, 0) }

  var at = @size + min_record_size
  offset = start & (section_words - 1)
  if (end - start < long_rows) & (size < 1 << size_bits) {
    @bytes.store_le32(@size, u32((((size << rows_bits) | (end - start)) << offset_bits) | offset))
  } else {
    @bytes.store_le32(@size, u32((long_rows << offset_bits) | offset))
    @bytes.store_le64(at, u64(end - start))
    @bytes.store_le64(at + 8, u64(size))
    at += 16
  }

  letters.copy_start(text, size, edit @bytes[at..])
  @size = at + size
  @count += 1
}

// Frees the spare room.
pub fn Variants.trim(edit self) {
  @bytes.truncate(@size + letters.padding)
  @bytes.shrink_to_fit()
  @section_starts.shrink_to_fit()
}

// Returns the bytes from a section's first record on, and how many of them its records take.
pub inline fn Variants.section(self, section: Int) -> ([u8], Int) {
  start = @section_starts.get(section) else @size
  end = @section_starts.get(section + 1) else @size
  (@bytes[start..], end - start)
}

// A variant's start in its section, its number of base words, and where its reading is in the
// record.
pub data Header { offset: Int, rows: Int, text_start: Int, text_end: Int }

pub inline fn header(record: [u8]) -> Header {
  bits = Int(record.load_le32(0))
  (offset, rows) = (bits & (section_words - 1), (bits >> offset_bits) & long_rows)
  if rows < long_rows {
    size = (bits >> (offset_bits + rows_bits)) & ((1 << size_bits) - 1)
    return Header { offset, rows, text_start: min_record_size, text_end: min_record_size + size }
  }

  Header {
    offset,
    rows: Int(record.load_le64(min_record_size)),
    text_start: long_header_size,
    text_end: long_header_size + Int(record.load_le64(min_record_size + 8)),
  }
}

pub fn unpack(section: Int, record: [u8]) -> Variant {
  found = header(record)
  start = section * section_words + found.offset
  reading = record[found.text_start..found.text_end].utf8() else panic("a reading is UTF-8")
  Variant { start, end: start + found.rows, reading }
}

pub fn Variants.list(self) -> List<Variant> {
  var found = List<Variant>()
  for section in 0..@section_starts.size {
    (records, size) = @section(section)
    var at = 0
    while at < size {
      found.push(unpack(section, records[at..]))
      at += header(records[at..]).text_end
    }
  }

  found
}
