// Why a rare word's part of the list has all of its places. A word's key is its id, or -1 if it's
// common.
part of rare_words

spec data Keys { values: List<Int> }

spec fn has_rare_bit(rare_bits: [u64], row: Int) -> Bool {
  0 <= row < 64 * rare_bits.size and has_bit(rare_bits[row / 64], row % 64)
}

spec fn is_listed(starts: [Int], places: [Int], word: Int, place: Int) -> Bool {
  0 <= word
    and (word + 1 >= starts.size
      or any at in starts[word]..starts[word + 1] { places.get(at) == place })
}

proof fn counts_only_rare(all: [Int], keys: [Int], id: Int, is_rare: Bool, count: Int) {
  require keys.size == all.size,
    every row in 0..keys.size { (keys[row] == id) == (is_rare and all[row] == id) }
  claim seen(keys, id, count) == if is_rare { seen(all, id, count) } else { 0 }
}

spec fn place_of(keys: [Int], row: Int) -> Int {
  key = keys.get(row) else 0
  below(keys, key + 1) - 1 - seen(keys, key, row)
}

// Whether each rare word before this row has been put in its place.
spec fn are_placed(keys: [Int], starts: [Int], places: [Int], end: Int) -> Bool {
  end <= keys.size
    and (every id in 0..starts.size { starts[id] == below(keys, id + 1) - seen(keys, id, end) })
    and every row in 0..end { keys[row] < 0 or places.get(place_of(keys, row)) == row }
}

proof fn passes_common_words(keys: [Int], starts: [Int], places: [Int], start: Int, end: Int) {
  require are_placed(keys, starts, places, start),
    0 <= start <= end <= keys.size,
    every row in start..end { keys[row] < 0 }
  decreases end
  claim are_placed(keys, starts, places, end)

  if start < end { passes_common_words(keys, starts, places, start, end - 1) }
}

proof fn places_one_more(
  keys: [Int],
  starts: [Int],
  places: [Int],
  new_starts: [Int],
  new_places: [Int],
  row: Int,
) {
  require are_placed(keys, starts, places, row), 0 <= row < keys.size, 0 <= keys[row] < starts.size

  at = starts[keys[row]] - 1

  require 0 <= at < places.size,
    new_starts == starts.with_item_at(keys[row], at),
    new_places == places.with_item_at(at, row)

  claim are_placed(keys, new_starts, new_places, row + 1)

  prove every earlier in 0..row {
    keys[earlier] < 0 or place_of(keys, earlier) != place_of(keys, row)
  }
}
