// Gathers the variants of all the copies, so that each is listed once with the copies that share
// it. That's done for a section of the base at a time.
import ./collation { Collation }
import ./hashing
import ./letters
import ./variants { section_words }

pub type Section {
  // They're in the order of the base. Those of one place go by the first copy that has them.
  pub readonly readings: List<Reading>,
  links: List<Link>,
}

// `record` starts with the variant's record. Its witnesses are a chain of links, in rising order.
pub type Reading { pub readonly record: [u8], first_link: u32, last_link: u32 }

// `witness` is a position in the list of copies. The last link's `next` is 0.
data Link { witness: u32, next: u32 }

pub inline fn Section.each_witness(self, reading: Reading, visit: fn(Int)) {
  var link = @links[reading.first_link]
  loop {
    visit(Int(link.witness))
    if link.next == 0 { return }
    link = @links[link.next]
  }
}

pub simd fn gather(copies: [Collation], section: Int) -> Section {
  from copies

  var byte_count = 0
  for found in copies {
    (records, size) = found.variants.section(section)
    for at in 0..size by 64 { records.prefetch(at) }
    byte_count += size
  }

  // A hash table of one more than each reading's position. It always has a free slot.
  var slots = List.filled(byte_count / variants.min_record_size + 1, u32(0))
  var readings = List<Reading>(), links = List<Link>()
  readings.reserve(byte_count / 10)
  links.reserve(byte_count / 8)
  for index, found in copies {
    (records, size) = found.variants.section(section)
    var at = 0
    while at < size {
      record = records[at..]
      record_size = variants.header(record).text_end
      var slot = hashing.home_slot(record, 0, record_size, slots.size)
      while slots[slot] != 0
          and not letters.is_start_of(record, record_size, readings[slots[slot] - 1].record) {
        slot = if slot + 1 == slots.size { 0 } else { slot + 1 }
      }

      link = u32(links.size)
      links.push(Link { witness: u32(index), next: 0 })
      if slots[slot] == 0 {
        readings.push(Reading { record, first_link: link, last_link: link })
        slots[slot] = u32(readings.size)
      } else {
        links[replace(edit readings[slots[slot] - 1].last_link, link)].next = link
      }

      at += record_size
    }
  }

  Section { readings: by_place(readings), links }
}

// Variants of up to this many base words have a bucket of their own, and longer ones share the
// next.
const short_rows = 2

inline fn bucket(reading: Reading) -> Int {
  header = variants.header(reading.record)
  header.offset * (short_rows + 2) + min(header.rows, short_rows + 1)
}

// A stable counting sort, by start and then end.
fn by_place(readings: [Reading]) -> List<Reading> {
  from readings

  var ends = [u32(0); section_words * (short_rows + 2) + 1], shared_buckets = List<Int>()
  for reading in readings {
    at = bucket(reading)
    ends[at + 1] += 1
    if (at % (short_rows + 2) > short_rows) & (ends[at + 1] == 2) { shared_buckets.push(at) }
  }

  for at in 1..ends.size { ends[at] += ends[at - 1] }

  // Each bucket's entry moves from its start to its end as it's filled.
  var sorted = copy readings
  for reading in readings {
    edit end = ends[bucket(reading)]
    sorted[end] = reading
    end += 1
  }

  for at in shared_buckets {
    sorted[ends[at - 1]..ends[at]].sort_by(reading => variants.header(reading.record).rows)
  }

  sorted
}
