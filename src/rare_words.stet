// Lists every place in the base of each of its rarest words.
import masks
import ./lexicon { WordId }

// The rarest words are taken until they're this share of the text, or come more often than this.
const share_divisor = 6
const max_count = 32

pub type RareWords {
  marks: List<u64>,   // a bit for each word of the base
  starts: List<Int>,  // each id's part of `places` starts here, and ends where the next id's starts
  places: List<Int>,
}

pub simd fn RareWords.new(ids: [WordId], id_count: Size) -> RareWords {
  var starts = List.filled(id_count + 1, 0)
  for word in ids { starts[word] += 1 }

  limit = count_limit(starts, ids.size)
  is_rare = starts.map(count => count <= limit)
  var total = 0
  for edit count in starts {
    total += count * Int(count <= limit)
    count = total
  }

  var marks = List<u64>(), places = List.filled(total, 0)
  for group in ids.chunks(64) {
    var bits: u64 = 0
    for k, word in group { bits |= u64(is_rare[word]) << k }
    marks.push(bits)
  }

  // Each part is filled from its end, which leaves `starts` at its start.
  each_mark(marks, 0, ids.size, place => {
    edit start = starts[ids[place]]
    start -= 1
    places[start] = place
  })

  RareWords { marks, starts, places }
}

fn count_limit(counts: [Int], word_count: Int) -> Int {
  var words_by_count = [0; max_count + 1], covered = 0
  for count in counts {
    if count <= max_count { words_by_count[count] += count }
  }

  for count, words in words_by_count {
    covered += words
    if covered * share_divisor >= word_count { return count }
  }

  max_count
}

// Passes `visit` the place of each rare word from `start` up to but not including `end`, in order.
pub inline fn RareWords.each_between(self, start: Int, end: Int, visit: fn(Int)) {
  each_mark(@marks, start, end, visit)
}

// The places of a rare word, from the last to the first.
pub inline fn RareWords.places_of(self, word: WordId) -> [Int] {
  @places[@starts[word]..@starts[Int(word) + 1]]
}

inline fn each_mark(marks: [u64], start: Int, end: Int, visit: fn(Int)) {
  var at = start
  while at < end {
    size = min(64 - (at & 63), end - at)
    var bits = (marks[at >> 6] >> (at & 63)) & (~u64(0) >> (64 - size))
    while bits != 0 {
      visit(at + masks.first_set_bit(bits))
      bits = masks.clear_first_set_bit(bits)
    }

    at += size
  }
}
