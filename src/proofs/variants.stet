// What it means for bytes to hold some variants' records.
part of variants

spec fn is_short(change: Change) -> Bool {
  change.end - change.start < long_rows and change.reading.size < 1 << size_bits
}

pub spec fn header_size(change: Change) -> Int {
  if is_short(change) { min_record_size } else { long_header_size }
}

pub spec fn record_size(change: Change) -> Int { header_size(change) + change.reading.size }

spec fn has_header(bytes: [u8], at: Int, change: Change) -> Bool {
  rows = change.end - change.start
  sizes = if is_short(change) { change.reading.size * 16 + rows } else { long_rows }
  0 <= change.start <= change.end
    and 0 <= at
    and at + header_size(change) <= bytes.size
    and Int(bytes[at]) + 256 * Int(bytes[at + 1]) + 65_536 * Int(bytes[at + 2])
      == sizes * section_words + change.start % section_words
    and (is_short(change)
      or little_endian(bytes[at + 3..at + 11]) == rows
        and little_endian(bytes[at + 11..at + 19]) == change.reading.size)
}

pub spec fn is_record(bytes: [u8], at: Int, change: Change) -> Bool {
  opaque

  claim if result {
    0 <= change.start <= change.end and 0 <= at and at + record_size(change) <= bytes.size
  }

  has_header(bytes, at, change)
    and at + record_size(change) <= bytes.size
    and bytes[at + header_size(change)..at + record_size(change)] == change.reading
}

// The first `size` bytes are these changes' records, which start at these offsets.
pub spec fn are_packed(bytes: [u8], size: Int, offsets: [Int], changes: [Change]) -> Bool {
  offsets.size == changes.size + 1
    and offsets[0] == 0
    and offsets[changes.size] == size
    and size <= bytes.size
    and every k in 0..changes.size {
      is_record(bytes, offsets[k], changes[k])
        and offsets[k] + record_size(changes[k]) == offsets[k + 1] <= size
    }
}

// Each section starts at its first record.
spec fn are_filed(starts: [Int], firsts: [Int], offsets: [Int], changes: [Change]) -> Bool {
  firsts.size == starts.size
    and offsets.size == changes.size + 1
    and every section in 0..firsts.size {
      0 <= firsts[section] <= changes.size
        and starts[section] == offsets[firsts[section]]
        and every k in 0..changes.size {
          (k >= firsts[section]) == (changes[k].start >= section * section_words)
        }
    }
}

proof fn one_more_record(
  before: [u8],
  after: [u8],
  offsets: [Int],
  changes: [Change],
  change: Change,
) {
  require offsets.size > 0

  size = offsets[offsets.size - 1]

  require are_packed(before, size, offsets, changes),
    is_record(after, size, change),
    after[..size] == before[..size]

  claim are_packed(
    after,
    size + record_size(change),
    offsets + [size + record_size(change)],
    changes + [change],
  )
}

proof fn offsets_rise(bytes: [u8], size: Int, offsets: [Int], changes: [Change], i: Int, j: Int) {
  require are_packed(bytes, size, offsets, changes), 0 <= i <= j <= changes.size
  decreases j
  claim 0 <= offsets[i] <= offsets[j] <= size

  if i < j { offsets_rise(bytes, size, offsets, changes, i, j - 1) }
  if i == j and j > 0 { offsets_rise(bytes, size, offsets, changes, i - 1, j - 1) }
}

proof fn section_is_packed(all: Variants, section: Int) {
  require section >= 0

  (first, last) = (all.first_in(section), all.first_in(section + 1))
  claim first <= last
  claim every k in 0..all.changes.size {
    (first <= k < last) == (all.changes[k].start / section_words == section)
  }

  claim 0 <= all.offsets[first] <= all.size
    and are_packed(
      all.bytes[all.offsets[first]..],
      all.offsets[last] - all.offsets[first],
      all.offsets_in(section),
      all.changes_in(section),
    )

  start = all.offsets[first]
  prove every k in first..last {
    is_record(all.bytes[start..], all.offsets[k] - start, all.changes[k])
      and all.offsets[k + 1] <= all.offsets[last]
  } by {
    offsets_rise(all.bytes, all.size, all.offsets, all.changes, k + 1, last)
  }
}
