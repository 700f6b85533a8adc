import ./plain
import ./samples

fn words_of(base: Manuscript) -> List<Text> {
  base.ids.map(id => base.lexicon.spelling(id).utf8_lossy())
}

fn words_in(text: Str) -> List<Text> { words_of(parse(text)) }

// A word's passage, and its number there.
fn locate(base: Manuscript, index: Int) -> (Int, Int) {
  passage = base.passage_of(index, base.passage(0))
  (passage.number, index - passage.start + 1)
}

test "any white space separates words, and nothing else does" {
  expect words_in("Þá  rode\tKetil,\r\nnorth\u{a0}again.")
    == ["Þá", "rode", "Ketil,", "north", "again."]
}

test "a byte-order mark isn't part of the first word" {
  expect words_in("\u{feff}Ketil rode") == ["Ketil", "rode"]
}

test "blank lines separate passages, and no passage is empty" {
  base = parse("\n\na b\nc\r\n \t\r\n\nd e\n\n")
  expect base.passage_count() == 2
  expect List.filled_by(5, index => locate(base, index)) == [(1, 1), (1, 2), (1, 3), (2, 1), (2, 2)]
}

test "a blank manuscript has no words and no passages" {
  base = parse(each("", " \n\n"))
  expect base.ids.is_empty() and base.passage_count() == 0
}

test "the words and their places are the plain version's" (seed: u32) {
  text = samples.tradition(seed, 400, 0)[0]
  (words, places) = plain.parse(text)
  base = of_bytes(copy text.bytes, min_part_size: 1) else panic("it's UTF-8")
  expect Set.of(base.ids).size == Set.of(words).size
  expect words_of(base) == words
  expect base.passage_count() == (places.last()?.0 else 0)
  for index, place in places { expect locate(base, index) == place }
}

test "a base is refused just if it isn't UTF-8" (seed: u32, place: u16, byte: u8) {
  var bytes = copy samples.tradition(seed, 60, 0)[0].bytes
  bytes.insert(Int(place) % (bytes.size + 1), [byte, 0xc2, 0xe2, 0xa0][seed % 4])
  expect (of_bytes(bytes, min_part_size: 1) is none) == (bytes.utf8() is none)
}

test "two carriage returns make a blank line, and U+2029 ends a passage" {
  base = parse(each("a b c\r\rd e f", "a b c\u{2029}d e f"))
  expect base.passage_count() == 2 and locate(base, 3) == (2, 1)
}

// The text is read in rows of 64 bytes, so the white space is tried at each place near a row's end.
test "every mix of white space ends a passage just where the plain version does" {
  var kinds: List<Text> = ["", "\r\n"]
  for code in 0..0x1_0000 {
    if Char.of(u32(code)) is some(c) and c.is_space() { kinds.push("{c}") }
  }

  for ends in kinds.flat_map(kind => ["", "\r", "\n", " "].map(other => [kind, other])) {
    for middle in kinds {
      for at in 57..=64 {
        spaces = [ends[0], middle, ends[1]]
        text = "{"a".repeat(at)}{spaces.join("")}b{spaces.reversed().join("")}c"
        (base, places) = (parse(text), plain.parse(text).1)
        expect List.filled_by(base.ids.size, index => locate(base, index)) == places
      }
    }
  }
}
