// Keeps a copy's variants in about nine bytes each.
//
// A record has three bytes, for its start within a section of the base, its number of base words
// and the size of its reading, and then that reading. If either size is too large for its bits,
// both follow in full before the reading. So equal variants of one section have equal records.
part proofs/variants

import ./letters
import ./proofs/words

pub const section_words = 1 << offset_bits
pub const min_record_size = 3

const offset_bits = 10
const rows_bits = 4
const size_bits = 10
const long_rows = (1 << rows_bits) - 1
const long_header_size = min_record_size + 16

// The copy has `reading` for the base's words from `start` up to but not including `end`.
pub data Variant { start: Int, end: Int, reading: Text }

// How many words its reading has.
pub fn Variant.word_count(self) -> Int {
  claim result == words.words_in(@reading.bytes).size

  @reading.bytes.split(' ').filter(part => part.size > 0).size
}

// A variant as the proofs see it.
pub spec data Change { start: Int, end: Int, reading: List<u8> }

pub type Variants {
  pub readonly count: Int = 0,
  bytes: List<u8> = [],  // the records, and then at least a vector's padding
  size: Int = 0,
  section_starts: List<Int> = [],  // up to the last section that has any
  pub readonly changes: ProofOnly<List<Change>> = proof_only([]),
  offsets: ProofOnly<List<Int>> = proof_only([0]),  // where each record starts, and the last ends
  firsts: ProofOnly<List<Int>> = proof_only([]),    // how many records come before each section
}
  // The bytes are the records of just these changes, and each is in its own section.
  claim @count == @changes.size
  claim are_packed(@bytes, @size, @offsets, @changes)
  claim are_filed(@section_starts, @firsts, @offsets, @changes)
  claim every change in @changes { change.start < @section_starts.size * section_words }
  claim @section_starts.is_empty()
    or @changes.last() is some(last) and last.start >= (@section_starts.size - 1) * section_words

pub fn Variants.new(capacity: Size) -> Variants { Variants { bytes: List.filled(capacity, u8(0)) } }

// Variants have to come in order. The reading is the first `size` bytes of `text`.
pub inline fn Variants.push(edit self, start: Int, end: Int, text: [u8], size: Int) {
  require 0 <= start <= end, 0 <= size <= text.size
  proved require @changes.is_empty() or @changes[@changes.size - 1].start <= start
  claim @changes == old @changes + [Change { start, end, reading: text[..size] }]

  spec change = Change { start, end, reading: text[..size] }
  spec before = @bytes
  while @section_starts.size <= start >> offset_bits {
    @section_starts.push(@size)
    @firsts = proof_only(@firsts + [@count])
  }

  room = @size + long_header_size + size + letters.padding
  if room > @bytes.size { @bytes.grow_to(room + room / 4, 0) }

  @size = write_record(edit @bytes, @size, start, end, text, size)
  @count += 1
  proof one_more_record(before, @bytes, @offsets, @changes, change)
  @offsets = proof_only(@offsets + [@size])
  @changes = proof_only(@changes + [change])
}

// Returns where the record ends.
inline fn write_record(
  edit bytes: [u8],
  first: Int,
  start: Int,
  end: Int,
  text: [u8],
  size: Int,
) -> Int {
  proved require 0 <= start <= end and 0 <= size <= text.size and first >= 0
  spec change = Change { start, end, reading: text[..size] }
  claim result == first + record_size(change) and bytes.size == (old bytes).size
  claim is_record(bytes, first, change) and bytes[..first] == (old bytes)[..first]

  var at = first + min_record_size
  offset = start & (section_words - 1)
  if (end - start < long_rows) & (size < 1 << size_bits) {
    bytes.store_le32(first, u32((((size << rows_bits) | (end - start)) << offset_bits) | offset))
  } else {
    bytes.store_le32(first, u32((long_rows << offset_bits) | offset))
    bytes.store_le64(at, u64(end - start))
    bytes.store_le64(at + 8, u64(size))
    at += 16
  }

  letters.copy_start(text, size, edit bytes[at..])
  at + size
}

// Frees the spare room.
pub fn Variants.trim(edit self) {
  claim @changes == old @changes

  @bytes.truncate(@size + letters.padding)
  @bytes.shrink_to_fit()
  @section_starts.shrink_to_fit()
}

// Returns the bytes from a section's first record on, and how many of them its records take.
pub inline fn Variants.section(self, section: Size) -> ([u8], Int) {
  claim are_packed(result.0, result.1, @offsets_in(section), @changes_in(section))

  proof section_is_packed(self, section)
  start = @section_starts.get(section) else @size
  end = @section_starts.get(section + 1) else @size
  (@bytes[start..], end - start)
}

// A variant's start in its section, its number of base words, and where its reading is in the
// record.
pub data Header { offset: Int, rows: Int, text_start: Int, text_end: Int }

pub inline fn header(record: [u8]) -> Header {
  // A record reads back as the variant that it was written for.
  claim every change: Change {
    if is_record(record, 0, change) {
      result.offset == change.start % section_words
        and result.rows == change.end - change.start
        and result.text_start == header_size(change)
        and result.text_end == record_size(change)
        and record[result.text_start..result.text_end] == change.reading
    }
  }

  bits = Int(record.load_le32(0))
  (offset, rows) = (bits & (section_words - 1), (bits >> offset_bits) & long_rows)
  if rows < long_rows {
    size = (bits >> (offset_bits + rows_bits)) & ((1 << size_bits) - 1)
    return Header { offset, rows, text_start: min_record_size, text_end: min_record_size + size }
  }

  Header {
    offset,
    rows: Int(record.load_le64(min_record_size)),
    text_start: long_header_size,
    text_end: long_header_size + Int(record.load_le64(min_record_size + 8)),
  }
}

pub spec fn Variant.is_like(self, change: Change) -> Bool {
  @start == change.start and @end == change.end and @reading.bytes == change.reading
}

pub fn unpack(section: Int, record: [u8]) -> Variant {
  found = header(record)
  start = section * section_words + found.offset
  reading = record[found.text_start..found.text_end].utf8() else panic("a reading is UTF-8")
  Variant { start, end: start + found.rows, reading }
}

pub fn Variants.list(self) -> List<Variant> {
  claim result.size == @changes.size and every k, variant in result { variant.is_like(@changes[k]) }

  var found = List<Variant>()
  for section in 0..@section_starts.size {
    invariant found.size == @first_in(section)
      and every k, variant in found { variant.is_like(@changes[k]) }

    (records, size) = @section(section)
    proof section_is_packed(self, section)
    spec first = found.size
    var at = 0
    while at < size {
      invariant first <= found.size <= @first_in(section + 1)
        and at == @offsets_in(section)[found.size - first]

      prove found.size < @first_in(section + 1)
        and is_record(records[at..], 0, @changes[found.size])
      found.push(unpack(section, records[at..]))
      at += header(records[at..]).text_end
    }
  }

  found
}

pub spec fn Variants.first_in(self, section: Int) -> Int {
  claim 0 <= result <= @changes.size

  @firsts.get(section) else @changes.size
}

pub spec fn Variants.changes_in(self, section: Int) -> [Change] {
  @changes[@first_in(section)..max(@first_in(section), @first_in(section + 1))]
}

pub proof fn sections_lose_nothing(all: Variants, section: Size) {
  claim every change: Change {
    all.changes_in(section).has(change)
      == (all.changes.has(change) and change.start / section_words == section)
  }

  section_is_packed(all, section)
}

pub spec fn Variants.offsets_in(self, section: Int) -> [Int] {
  first = @first_in(section)
  range_list(0, @changes_in(section).size + 1).map(k => @offsets[first + k] - @offsets[first])
}
