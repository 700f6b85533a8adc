// Why a tally's hash table and its chains of links stay right.
part of apparatus

spec fn key(reading: Reading) -> [u8] { reading.record[..record_size(reading.change)] }

spec fn are_hashed(slots: [u32], places: [Int], readings: [Reading]) -> Bool {
  places.size == readings.size
    and (every slot in 0..slots.size { slots[slot] <= readings.size })
    and every i in 0..readings.size {
      is_reached(slots, key(readings[i]), places[i]) and slots[places[i]] == i + 1
    }
}

// Following the links from its first gives a reading's witnesses.
spec fn is_chained(links: [Link], reading: Reading) -> Bool {
  chain = reading.chain
  chain.size == reading.witnesses.size > 0
    and chain[0] == reading.first_link
    and chain[chain.size - 1] == reading.last_link
    and every k in 0..chain.size {
      0 <= chain[k] < links.size
        and (k == 0 or chain[k] > 0)
        and links[chain[k]].witness == reading.witnesses[k]
        and links[chain[k]].next == (chain.get(k + 1) else 0)
    }
}

spec fn are_chained(links: [Link], readings: [Reading], last_witness: Int) -> Bool {
  (every reading in readings {
    is_chained(links, reading)
      and is_rising(reading.witnesses)
      and every witness in reading.witnesses { 0 <= witness <= last_witness }
  })
    and every j in 0..readings.size {
      every i in 0..j {
        readings[i].last_link != readings[j].last_link
          and readings[i].first_link < readings[j].first_link
          and readings[i].witnesses[0] <= readings[j].witnesses[0]
      }
    }
}

proof fn new_witness(was: Tally, readings: [Reading], links: [Link], at: Int, index: Int) {
  require 0 <= index < 1 << 32,
    was.last_witness <= index,
    0 <= at < was.readings.size == readings.size

  (before, after) = (was.readings[at], readings[at])

  require not is_named(was.readings, before.change, index)
  require every i in 0..readings.size { i == at or readings[i] == was.readings[i] }
  require after.record == before.record,
    after.change == before.change,
    after.first_link == before.first_link
  require after.witnesses == before.witnesses + [index],
    after.chain == before.chain + [was.links.size]
  require after.last_link == was.links.size, links.size == was.links.size + 1
  require links[was.links.size].witness == index, links[was.links.size].next == 0
  require every k in 0..was.links.size {
    links[k].witness == was.links[k].witness
      and links[k].next == if k == before.last_link { after.last_link } else { was.links[k].next }
  }

  claim are_hashed(was.slots, was.places, readings) and are_distinct(readings)
  claim are_chained(links, readings, index)
  claim every other: Change, witness: Int {
    is_named(readings, other, witness)
      == (is_named(was.readings, other, witness) or other == before.change and witness == index)
  }

  prove is_chained(links, after)
  prove is_rising(after.witnesses)
  prove every i in 0..readings.size { is_chained(links, readings[i]) }
}

spec fn rows_of(reading: Reading) -> Int { reading.change.end - reading.change.start }

spec fn bucket_of(reading: Reading) -> Int {
  reading.change.start % section_words * (short_rows + 2) + min(rows_of(reading), short_rows + 1)
}

spec fn is_shared(key: Int) -> Bool { key % (short_rows + 2) > short_rows }

spec fn have_same_items(first: [Reading], second: [Reading]) -> Bool {
  (every reading in first { second.has(reading) })
    and every reading in second { first.has(reading) }
}

spec fn is_sorted_before(first: Reading, second: Reading) -> Bool {
  bucket_of(first) < bucket_of(second)
    or bucket_of(first) == bucket_of(second)
      and (rows_of(first) < rows_of(second)
        or rows_of(first) == rows_of(second) and first.first_link < second.first_link)
}

// Each reading is in its bucket's part of the list, and those of one place are in their first
// order.
spec fn is_bucketed(keys: [Int], sorted: [Reading]) -> Bool {
  every j in 0..sorted.size {
    below(keys, bucket_of(sorted[j])) <= j < below(keys, bucket_of(sorted[j]) + 1)
      and every i in 0..j {
        if bucket_of(sorted[i]) == bucket_of(sorted[j])
            and rows_of(sorted[i]) == rows_of(sorted[j]) {
          sorted[i].first_link < sorted[j].first_link
        }
      }
  }
}

spec fn keeps_ties(readings: [Reading]) -> Bool {
  every j in 0..readings.size {
    every i in 0..j {
      rows_of(readings[i]) != rows_of(readings[j])
        or readings[i].first_link < readings[j].first_link
    }
  }
}

spec fn is_sorted_within(sorted: [Reading], key: Int) -> Bool {
  every j in 0..sorted.size {
    every i in 0..j {
      if bucket_of(sorted[i]) == key and bucket_of(sorted[j]) == key {
        rows_of(sorted[i]) <= rows_of(sorted[j])
      }
    }
  }
}

proof fn buckets_are_filled(readings: [Reading], keys: [Int], sorted: [Reading]) {
  require keys.size == readings.size == sorted.size
  require every i in 0..keys.size {
    keys[i] == bucket_of(readings[i]) and 0 <= keys[i] < bucket_count
  }

  require every i in 0..keys.size { sorted.get(sorted_place(keys, i)) == readings[i] }
  require every j in 0..readings.size {
    every i in 0..j { readings[i].first_link < readings[j].first_link }
  }

  claim have_same_items(sorted, readings) and is_bucketed(keys, sorted)

  sources = counting.sources(keys)
  counting.places_are_filled(keys)
  prove every j in 0..sorted.size { sorted[j] == readings[sources[j]] }

  prove every j in 0..sorted.size {
    below(keys, keys[sources[j]]) <= j < below(keys, keys[sources[j]] + 1)
  } by {
    counting.place_is_in_its_part(keys, sources[j])
  }
}

proof fn one_bucket_is_sorted(keys: [Int], before: [Reading], after: [Reading], key: Int) {
  (start, end) = (below(keys, key), below(keys, key + 1))

  require is_bucketed(keys, before), 0 <= start <= end <= before.size == after.size
  require every i in 0..after.size { start <= i < end or after[i] == before[i] }
  require have_same_items(after[start..end], before[start..end])

  part = after[start..end]

  require every j in 0..part.size {
    every i in 0..j { rows_of(part[i]) <= rows_of(part[j]) }
  }

  require if keeps_ties(before[start..end]) { keeps_ties(part) }

  claim have_same_items(after, before) and is_bucketed(keys, after) and is_sorted_within(after, key)
  claim every other in 0..bucket_count {
    if is_sorted_within(before, other) { is_sorted_within(after, other) }
  }

  prove every i in start..end { bucket_of(before[i]) == key } by {
    counting.below_rises(keys, key + 1, bucket_of(before[i]))
  }

  prove every i in start..end { before.has(after[i]) and bucket_of(after[i]) == key }
}

proof fn all_buckets_are_sorted(keys: [Int], sorted: [Reading]) {
  require is_bucketed(keys, sorted)
  require every key in 0..bucket_count {
    if is_shared(key) and below(keys, key + 1) - below(keys, key) >= 2 {
      is_sorted_within(sorted, key)
    }
  }

  claim every j in 0..sorted.size {
    every i in 0..j { is_sorted_before(sorted[i], sorted[j]) }
  }

  prove every j in 0..sorted.size {
    every i in 0..j { is_sorted_before(sorted[i], sorted[j]) }
  } by {
    counting.below_rises(keys, bucket_of(sorted[j]) + 1, bucket_of(sorted[i]))
    if bucket_of(sorted[i]) == bucket_of(sorted[j]) and is_shared(bucket_of(sorted[i])) {
      prove is_sorted_within(sorted, bucket_of(sorted[i]))
    }
  }
}

proof fn sorting_keeps_readings(tally: Tally, sorted: [Reading]) {
  require have_same_items(sorted, tally.readings)
  require every j in 0..sorted.size {
    every i in 0..j { is_sorted_before(sorted[i], sorted[j]) }
  }

  claim are_distinct(sorted)
  claim every j in 0..sorted.size {
    every i in 0..j { is_listed_before(sorted[i], sorted[j]) }
  }

  claim every change: Change, witness: Int {
    is_named(sorted, change, witness) == is_named(tally.readings, change, witness)
  }
}
