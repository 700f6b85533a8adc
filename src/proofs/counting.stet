// Where a counting sort puts each item, for proofs. No key is negative.

// How many of the first `count` items have this key.
pub spec fn seen(keys: [Int], key: Int, count: Int) -> Int {
  claim result >= 0

  if count <= 0 { 0 } else { seen(keys, key, count - 1) + Int(keys.get(count - 1) == key) }
}

// How many items have a lower key.
pub spec fn below(keys: [Int], key: Int) -> Int {
  claim result >= 0

  if key <= 0 { 0 } else { below(keys, key - 1) + seen(keys, key - 1, keys.size) }
}

pub spec fn sorted_place(keys: [Int], index: Int) -> Int {
  key = keys.get(index) else 0
  below(keys, key) + seen(keys, key, index)
}

// The item that goes in each place.
pub spec fn sources(keys: [Int]) -> [Int] {
  opaque

  range_list(0, keys.size)
    .map(place => range_list(0, keys.size).find_where(i => sorted_place(keys, i) == place) else 0)
}

pub proof fn below_rises(keys: [Int], low: Int, high: Int) {
  claim if low <= high { below(keys, low) <= below(keys, high) }
}

pub proof fn place_is_in_its_part(keys: [Int], index: Int) {
  require 0 <= index < keys.size, keys[index] >= 0
  claim below(keys, keys[index]) <= sorted_place(keys, index) < below(keys, keys[index] + 1)
}

pub proof fn places_rise(keys: [Int], i: Int, j: Int) {
  require 0 <= i < keys.size, 0 <= j < keys.size, keys[i] >= 0, keys[j] >= 0
  claim if keys[i] < keys[j] or keys[i] == keys[j] and i < j {
    sorted_place(keys, i) < sorted_place(keys, j)
  }
}

spec fn seen_below(keys: [Int], key: Int, count: Int) -> Int {
  if key <= 0 {
    0
  } else {
    seen_below(keys, key - 1, count) + seen(keys, key - 1, count)
  }
}

proof fn one_more_is_seen(keys: [Int], key: Int, count: Int) {
  require 0 <= count < keys.size
  claim seen_below(keys, key, count + 1)
    == seen_below(keys, key, count) + Int(0 <= keys[count] < key)
}

proof fn few_are_seen(keys: [Int], key: Int, count: Int) {
  require 0 <= count <= keys.size
  decreases (count, max(key, 0))
  claim seen_below(keys, key, count) <= count

  if count > 0 {
    few_are_seen(keys, key, count - 1)
    one_more_is_seen(keys, key, count - 1)
  } else if key > 0 {
    few_are_seen(keys, key - 1, 0)
  }
}

pub proof fn places_are_filled(keys: [Int]) {
  require every key in keys { key >= 0 }
  claim sources(keys).size == keys.size
  claim every place, source in sources(keys) {
    0 <= source < keys.size and sorted_place(keys, source) == place
  }

  indexes = range_list(0, keys.size)
  prove every i in indexes { 0 <= sorted_place(keys, i) < keys.size } by {
    place_is_in_its_part(keys, i)
    few_are_seen(keys, keys[i] + 1, keys.size)
  }

  pigeonhole_in_range(indexes, i => sorted_place(keys, i), 0, keys.size)
}
