import /test/load
import ./draft
import ./full_table
import ./manuscript
import ./plain
import ./samples

// The slow table's distance, if these columns may not match on the diagonal with this offset.
fn distance_avoiding(base: [Text], witness: [Text], columns: (Int, Int), offset: Int) -> Int {
  var row = List.filled_by(witness.size + 1, column => column)
  for above, word in base {
    var diagonal = replace(edit row[0], above + 1)
    for at, other in witness {
      is_match = word == other and not (above - at == offset and columns.0 <= at < columns.1)
      cost = min(diagonal + Int(not is_match), min(row[at], row[at + 1]) + 1)
      diagonal = replace(edit row[at + 1], cost)
    }
  }

  row[witness.size]
}

test "no cheapest path misses an anchor" (seed: u32) {
  texts = samples.tradition(seed, 200, 1)
  base = manuscript.parse(texts[0])
  slips = (draft.of_bytes(base, texts[1]) else panic("it's UTF-8")).slips
  (words, witness) = (plain.parse(texts[0]).0, plain.parse(texts[1]).0)
  distance = full_table.distance(words, witness)
  var offset = 0
  for run, is_anchor in find(base, slips, wide_gap: [1, 10, 128][seed % 3]) {
    offset += slips[run].shortfall()
    if is_anchor and 0 < run < slips.size - 2 {
      columns = (slips[run].end - offset, slips[run + 1].start - offset)
      expect distance_avoiding(words, witness, columns, offset) > distance
    }
  }
}

// Copy 4 skips a passage, and copy 6 is a fragment. The runs within reach of a gap can't be
// anchors.
test "most runs of a copy are anchors, even if it has wide gaps" {
  var texts = List<Text>()
  load.tradition(1, 20_000, 6, (_, text) => texts.push(text))
  base = manuscript.parse(texts[0])
  for (number, gap_count) in [(1, 0), (4, 1), (6, 2)] {
    slips = (draft.of_bytes(base, texts[number]) else panic("it's UTF-8")).slips
    expect find(base, slips).count(is_anchor => is_anchor) > slips.size * 3 / 4 - 10 * gap_count
  }
}
