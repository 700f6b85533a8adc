// Gathers the variants of all the copies, so that each is listed once with the copies that share
// it. That's done for a section of the base at a time.
part proofs/apparatus

import ./collation { Collation }
import ./hashing { home_of, is_passed, is_reached }
import ./letters
import ./variants { Change, is_record, record_size, section_words }
import ./proofs/counting { below, seen, sorted_place }

pub type Section {
  // They're in the order of the base. Those of one place go by the first copy that has them.
  pub readonly readings: List<Reading>,
  links: List<Link>,
}
  claim every reading in @readings { is_chained(@links, reading) }

// `record` starts with the variant's record. Its witnesses are a chain of links, in rising order.
pub type Reading {
  pub readonly record: [u8],
  first_link: u32,
  last_link: u32,
  pub readonly change: ProofOnly<Change>,
  pub readonly witnesses: ProofOnly<List<Int>>,
  chain: ProofOnly<List<Int>>,  // where each witness's link is
}
  claim is_record(@record, 0, @change)

// `witness` is a position in the list of copies. The last link's `next` is 0.
data Link { witness: u32, next: u32 }

pub inline fn Section.each_witness(self, reading: Reading, visit: fn(Int)) {
  proved require is_chained(@links, reading)

  var link = @links[reading.first_link]
  spec var count = 0
  loop {
    invariant 0 <= count < reading.chain.size and link == @links[reading.chain[count]]

    visit(Int(link.witness))
    spec count += 1
    if link.next == 0 { return }
    link = @links[link.next]
  }
}

// The copies that `each_witness` names for the reading at this position.
pub fn Section.witnesses(self, position: Int) -> List<Int> {
  claim 0 <= position < @readings.size and result == @readings[position].witnesses

  var named = List<Int>()
  reading = @readings[position]
  @each_witness(reading, index => {
    invariant named.size < reading.witnesses.size and named == reading.witnesses[..named.size]

    named.push(index)
  })

  named
}

pub simd fn gather(copies: [Collation], section: Size) -> Section {
  from copies

  // Every copy that's named for a reading has it, and it's in this section.
  claim every reading in result.readings {
    reading.change.start / section_words == section
      and every index in reading.witnesses { has_variant(copies, index, reading.change) }
  }

  // Every variant of every copy in this section is listed, with that copy's name.
  claim every index in 0..copies.size {
    every change in copies[index].variants.changes {
      if change.start / section_words == section { is_named(result.readings, change, index) }
    }
  }

  // No variant is listed twice.
  claim are_distinct(result.readings)

  // A reading names at least one copy, and none twice.
  claim every reading in result.readings {
    reading.witnesses.size > 0 and is_rising(reading.witnesses)
  }

  // They go by where they start, then by where they end, and then by the first copy that has them.
  claim every j in 0..result.readings.size {
    every i in 0..j { is_listed_before(result.readings[i], result.readings[j]) }
  }

  var byte_count = 0
  for found in copies {
    (records, size) = found.variants.section(section)
    for at in 0..size by 64 { records.prefetch(at) }
    byte_count += size
  }

  var tally = Tally {
    slots: List.filled(byte_count / variants.min_record_size + 1, u32(0)),
    section: proof_only(section),
  }

  tally.readings.reserve(byte_count / 10)
  tally.links.reserve(byte_count / 8)
  for index, found in copies {
    invariant every change: Change, witness: Int {
      is_named(tally.readings, change, witness)
        == (witness < index
          and has_variant(copies, witness, change)
          and change.start / section_words == section)
    }

    tally.add_copy(found, section, index)
  }

  readings = by_place(tally.readings)
  proof sorting_keeps_readings(tally, readings)
  Section { readings, links: take tally.links }
}

pub spec fn is_listed_before(first: Reading, second: Reading) -> Bool {
  (a, b) = (first.change, second.change)
  a.start < b.start
    or a.start == b.start
      and (a.end < b.end
        or a.end == b.end and (first.witnesses.first() else 0) <= (second.witnesses.first() else 0))
}

pub spec fn has_variant(copies: [Collation], index: Int, change: Change) -> Bool {
  0 <= index < copies.size and copies[index].variants.changes.has(change)
}

pub spec fn is_named(readings: [Reading], change: Change, witness: Int) -> Bool {
  any reading in readings { reading.change == change and reading.witnesses.has(witness) }
}

pub spec fn are_distinct(readings: [Reading]) -> Bool {
  every j in 0..readings.size {
    every i in 0..j { readings[i].change != readings[j].change }
  }
}

pub spec fn is_rising(numbers: [Int]) -> Bool {
  every j in 0..numbers.size {
    every i in 0..j { numbers[i] < numbers[j] }
  }
}

// The readings of one section, in the order that they were first met.
type Tally {
  // A hash table of one more than each reading's position. It always has a free slot.
  slots: List<u32>,
  readings: List<Reading> = [],
  links: List<Link> = [],
  section: ProofOnly<Int>,
  last_witness: ProofOnly<Int> = proof_only(-1),
  places: ProofOnly<List<Int>> = proof_only([]),  // each reading's slot
}
  claim every reading in @readings { reading.change.start / section_words == @section }
  claim are_distinct(@readings) and are_hashed(@slots, @places, @readings)
  claim are_chained(@links, @readings, @last_witness)

inline fn Tally.add_copy(edit self, found: Collation, section: Size, index: Int) {
  from found
  proved require @section == section and @last_witness < index
  claim @section == section and @last_witness <= index
  claim every change: Change, witness: Int {
    is_named(@readings, change, witness)
      == (is_named(old @readings, change, witness)
        or witness == index and found.variants.changes_in(section).has(change))
  }

  claim every change: Change {
    found.variants.changes_in(section).has(change)
      == (found.variants.changes.has(change) and change.start / section_words == section)
  }

  (records, size) = found.variants.section(section)
  proof variants.sections_lose_nothing(found.variants, section)
  spec changes = found.variants.changes_in(section)
  spec offsets = found.variants.offsets_in(section)
  spec var done = 0
  var at = 0

  while at < size {
    invariant 0 <= done <= changes.size and at == offsets[done]
    invariant every change: Change, witness: Int {
      is_named(@readings, change, witness)
        == (is_named(old @readings, change, witness)
          or witness == index and changes[..done].has(change))
    }

    record = records[at..]
    at += @add(record, index, proof_only(changes[done]))
    spec done += 1
  }
}

// Names a copy for the variant whose record this starts with, and returns that record's size.
inline fn Tally.add(edit self, record: [u8], index: Int, change: ProofOnly<Change>) -> Int {
  from record
  proved require is_record(record, 0, change) and change.start / section_words == @section
  proved require @last_witness <= index and not is_named(@readings, change, index)
  claim result == record_size(change) and @section == old @section and @last_witness == index
  claim every other: Change, witness: Int {
    is_named(@readings, other, witness)
      == (is_named(old @readings, other, witness) or other == change and witness == index)
  }

  size = variants.header(record).text_end
  slot = @slot_of(record, size, change)
  link = u32(@links.size)
  @links.push(Link { witness: u32(index), next: 0 })
  if @slots[slot] == 0 {
    reading = Reading {
      record,
      first_link: link,
      last_link: link,
      change,
      witnesses: proof_only([index]),
      chain: proof_only([Int(link)]),
    }

    @readings.push(reading)
    @slots[slot] = u32(@readings.size)
    @places = proof_only(@places + [slot])
  } else {
    edit reading = @readings[@slots[slot] - 1]
    @links[replace(edit reading.last_link, link)].next = link
    reading.witnesses = proof_only(reading.witnesses + [index])
    reading.chain = proof_only(reading.chain + [Int(link)])
    proof new_witness(old self, @readings, @links, @slots[slot] - 1, index)
  }

  @last_witness = proof_only(index)
  size
}

// The slot that has this variant, or else the free one where it belongs.
inline fn Tally.slot_of(self, record: [u8], size: Int, change: ProofOnly<Change>) -> Int {
  proved require is_record(record, 0, change) and change.start / section_words == @section
  proved require size == record_size(change)
  claim is_reached(@slots, record[..size], result)
  claim if @slots[result] == 0 {
    every reading in @readings { reading.change != change }
  } else {
    @readings[@slots[result] - 1].change == change
  }

  var slot = hashing.home_slot(record, 0, size, @slots.size)
  spec home = home_of(record[..size], @slots.size)
  prove every reading in @readings {
    (size <= reading.record.size and reading.record[..size] == record[..size])
      == (reading.change == change)
  }

  while @slots[slot] != 0
      and not letters.is_start_of(record, size, @readings[@slots[slot] - 1].record) {
    invariant every passed in 0..@slots.size {
      if is_passed(home, passed, slot) {
        @slots[passed] != 0 and @readings[@slots[passed] - 1].change != change
      }
    }

    slot = if slot + 1 == @slots.size { 0 } else { slot + 1 }
  }

  prove every i in 0..@readings.size { @slots[slot] != 0 or @readings[i].change != change } by {
    prove not is_passed(home, @places[i], slot)
  }

  slot
}

// Variants of up to this many base words have a bucket of their own, and longer ones share the
// next.
const short_rows = 2
const bucket_count = section_words * (short_rows + 2)

inline fn bucket(reading: Reading) -> Int {
  claim result == bucket_of(reading)

  header = variants.header(reading.record)
  header.offset * (short_rows + 2) + min(header.rows, short_rows + 1)
}

inline fn Reading.rows(self) -> Int {
  claim result == rows_of(self)

  header = variants.header(@record)
  header.rows
}

inline fn sort_by_rows(edit readings: [Reading]) {
  claim have_same_items(readings, old readings) and readings.size == (old readings).size
  claim every j in 0..readings.size {
    every i in 0..j { rows_of(readings[i]) <= rows_of(readings[j]) }
  }

  claim if keeps_ties(old readings) { keeps_ties(readings) }

  readings.sort_by(reading => reading.rows())
}

// A stable counting sort, by start and then end.
fn by_place(readings: [Reading]) -> List<Reading> {
  from readings
  proved require every j in 0..readings.size {
    every i in 0..j { readings[i].first_link < readings[j].first_link }
  }

  claim have_same_items(result, readings)
  claim every j in 0..result.size {
    every i in 0..j { is_sorted_before(result[i], result[j]) }
  }

  spec keys = readings.map(reading => bucket_of(reading))
  var ends = [u32(0); bucket_count + 1], shared_buckets = List<Int>()
  for done, reading in readings {
    invariant ends[0] == 0
      and every key in 0..bucket_count { ends[key + 1] == seen(keys, key, done) }
    invariant every key in 0..bucket_count {
      if is_shared(key) and ends[key + 1] >= 2 { shared_buckets.has(key) }
    }

    invariant every key in shared_buckets { 0 < key < bucket_count }

    at = bucket(reading)
    ends[at + 1] += 1
    if (at % (short_rows + 2) > short_rows) & (ends[at + 1] == 2) { shared_buckets.push(at) }
  }

  for at in 1..ends.size {
    invariant every key in 0..at { ends[key] == below(keys, key) }

    ends[at] += ends[at - 1]
  }

  // Each bucket's entry moves from its start to its end as it's filled.
  var sorted = copy readings
  for done, reading in readings {
    invariant every key in 0..bucket_count { ends[key] == below(keys, key) + seen(keys, key, done) }

    prove every i in 0..done { sorted_place(keys, i) != sorted_place(keys, done) } by {
      counting.places_rise(keys, i, done)
      counting.places_rise(keys, done, i)
    }

    edit end = ends[bucket(reading)]
    sorted[end] = reading
    end += 1
  }

  proof buckets_are_filled(readings, keys, sorted)
  for done, at in shared_buckets {
    invariant every key in shared_buckets[..done] { is_sorted_within(sorted, key) }

    spec before = sorted
    prove ends[at - 1] == below(keys, at) and ends[at] == below(keys, at + 1)
    sort_by_rows(edit sorted[ends[at - 1]..ends[at]])
    proof one_bucket_is_sorted(keys, before, sorted, at)
  }

  proof all_buckets_are_sorted(keys, sorted)
  sorted
}
