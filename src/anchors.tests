import random
import /test/load
import ./draft
import ./full_table
import ./manuscript
import ./plain
import ./samples

// The slow table's distance, if no word of the runs from `first` to `last` may be matched as it is
// in the draft.
fn distance_avoiding<T: Equal>(
  base: [T],
  witness: [T],
  slips: [Slip],
  first: Int,
  last: Int,
) -> Int {
  var forbidden = List<Int>()
  for run in 0..slips.size - 1 {
    forbidden.grow_by(slips[run].word_count, -1)
    for row in slips[run].end..slips[run + 1].start {
      forbidden.push(if first <= run <= last { row } else { -1 })
    }
  }

  var row = List.filled_by(witness.size + 1, column => column)
  for above, word in base {
    var diagonal = replace(edit row[0], above + 1)
    for at, other in witness {
      is_match = word == other and forbidden[at] != above
      cost = min(diagonal + Int(not is_match), min(row[at], row[at + 1]) + 1)
      diagonal = replace(edit row[at + 1], cost)
    }
  }

  row[witness.size]
}

fn expect_anchors_on_every_path<T: Equal>(
  base: [T],
  witness: [T],
  slips: [Slip],
  is_anchor: [Bool],
) {
  distance = full_table.distance(base, witness)
  for run in 1..is_anchor.size - 1 {
    if is_anchor[run] {
      expect distance_avoiding(base, witness, slips, run, run) > distance
    }
  }
}

test "no cheapest path misses an anchor" (seed: u32) {
  texts = samples.tradition(seed, 200, 1)
  base = manuscript.parse(texts[0])
  slips = (draft.of_bytes(base, texts[1]) else panic("it's UTF-8")).slips
  is_anchor = find(base, slips, samples.any_route(), wide_gap: [1, 10, 128][seed % 3])
  expect_anchors_on_every_path(plain.parse(texts[0]).0, plain.parse(texts[1]).0, slips, is_anchor)
}

// In ordinary text a detour costs far more than its tolls, which would hide a bound that's wrong.
// Here the base nearly repeats itself, and the slips favor a path that's one period off the draft.
fn tempting_detours(edit rng: random.Rng) -> (List<Int>, List<Int>, List<Slip>) {
  period = [1, 2, 3, 5, 9, 17, 25][rng.below(7)]
  change_chance = [0.03, 0.1, 0.3, 1.0][rng.below(4)]
  var base = List<Int>(), witness = List<Int>(), row = 0
  for at in 0..rng.between(30, 64) {
    base.push(if at < period or rng.chance(change_chance) { at } else { base[at - period] })
  }

  var slips: List<Slip> = [Slip { start: 0, end: 0, word_count: 0, text_end: 0 }]
  shift = [period, -period][rng.below(2)]
  (gap_chance, borrow_chance) = ([0.03, 0.1][rng.below(2)], [0.0, 0.2, 0.6][rng.below(3)])
  while row < base.size {
    rest = base[row..].first_items([1, period, period][rng.below(3)])
    (rows, words): (Int, List<Int>) = if rng.chance(gap_chance) {
      if rng.chance(0.6) { (rest.size, []) } else { (0, rest.list()) }
    } else if base.get(row + shift) is some(other)
        and other != base[row]
        and rng.chance(borrow_chance) {
      (1, [other])
    } else {
      witness.push(base[row])
      row += 1
      continue
    }

    slips.push(Slip { start: row, end: row + rows, word_count: u16(words.size), text_end: 0 })
    witness.extend(words)
    row += rows
  }

  slips.push(Slip { start: row, end: row, word_count: 0, text_end: 0 })
  (base, witness, slips)
}

test "no cheapest path misses an anchor, even where a detour is nearly as cheap" (seed: u32) {
  var rng = random.new(seed)
  for _ in 0..30 {
    (words, witness, slips) = tempting_detours(edit rng)

    // A base has no loners near its end, so more words follow, which both texts have.
    ending = List.filled_by(80, at => 100 + at)
    base = manuscript.parse((words + ending).map(word => "{word}").join(" "))
    is_anchor = find(base, slips, samples.any_route(), wide_gap: [1, 3, 128][rng.below(3)])
    expect_anchors_on_every_path(words, witness, slips, is_anchor)
  }
}

test "no cheapest path around a gap goes past its reach" (seed: u32) {
  var rng = random.new(seed)
  for _ in 0..30 {
    (words, witness, slips) = tempting_detours(edit rng)
    base = manuscript.parse(words.map(word => "{word}").join(" "))
    distance = full_table.distance(words, witness)
    for gap in 1..slips.size - 1 {
      if slips[gap].shortfall() <= 0 { continue }

      (start, end) = wide_gaps.reach(base, slips, gap, samples.any_route())
      if start > 1 {
        expect distance_avoiding(words, witness, slips, start - 1, gap - 1) > distance
      }

      if end < slips.size - 2 {
        expect distance_avoiding(words, witness, slips, gap, end) > distance
      }
    }
  }
}

// Copy 4 skips a passage, and copy 6 is a fragment. The runs within reach of a gap can't be
// anchors.
test "most runs of a copy are anchors, even if it has wide gaps" {
  var texts = List<Text>()
  load.tradition(1, 20_000, 6, (_, text) => texts.push(text))
  base = manuscript.parse(texts[0])
  for (number, gap_count) in [(1, 0), (4, 1), (6, 2)] {
    slips = (draft.of_bytes(base, texts[number]) else panic("it's UTF-8")).slips
    expect find(base, slips, samples.any_route()).count(is_anchor => is_anchor)
      > slips.size * 3 / 4 - 10 * gap_count
  }
}
