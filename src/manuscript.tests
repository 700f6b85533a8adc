import ./plain
import ./samples

fn words_of(saga: Manuscript) -> List<Text> {
  saga.ids.map(id => saga.lexicon.spelling(id).utf8_lossy())
}

fn words_in(text: Str) -> List<Text> { words_of(parse(text)) }

// A word's passage, and its number there.
fn locate(saga: Manuscript, index: Int) -> (Int, Int) {
  passage = saga.passage_of(index, saga.passage(0))
  (passage.number, index - passage.start + 1)
}

test "any white space separates words, and nothing else does" {
  expect words_in("Þá  rode\tKetil,\r\nnorth\u{a0}again.")
    == ["Þá", "rode", "Ketil,", "north", "again."]
}

test "a byte-order mark isn't part of the first word" {
  expect words_in("\u{feff}Ketil rode") == ["Ketil", "rode"]
}

test "blank lines separate passages, and no passage is empty" {
  saga = parse("\n\na b\nc\r\n \t\r\n\nd e\n\n")
  expect saga.passage_count() == 2
  expect List.filled_by(5, index => locate(saga, index)) == [(1, 1), (1, 2), (1, 3), (2, 1), (2, 2)]
}

test "a blank manuscript has no words and no passages" {
  saga = parse(each("", " \n\n"))
  expect saga.ids.is_empty() and saga.passage_count() == 0
}

test "the words and their places are the plain version's" (seed: u32) {
  text = samples.tradition(seed, 400, 0)[0]
  (words, places) = plain.parse(text)
  saga = of_bytes(copy text.bytes, min_part_size: 1) else panic("it's UTF-8")
  expect Set.of(saga.ids).size == Set.of(words).size
  expect words_of(saga) == words
  expect saga.passage_count() == (places.last()?.0 else 0)
  for index, place in places { expect locate(saga, index) == place }
}

test "a base is refused just if it isn't UTF-8" (seed: u32, place: u16, byte: u8) {
  var bytes = copy samples.tradition(seed, 60, 0)[0].bytes
  bytes.insert(Int(place) % (bytes.size + 1), [byte, 0xc2, 0xe2, 0xa0][seed % 4])
  expect (of_bytes(bytes, min_part_size: 1) is none) == (bytes.utf8() is none)
}

test "two carriage returns make a blank line, and U+2029 ends a passage" {
  saga = parse(each("a b c\r\rd e f", "a b c\u{2029}d e f"))
  expect saga.passage_count() == 2 and locate(saga, 3) == (2, 1)
}

// The text is read in rows of 64 bytes, so the white space is tried at each place near a row's end.
test "every mix of white space ends a passage just where the plain version does" {
  var kinds: List<Text> = ["", "\r\n"]
  for code in 0..0x1_0000 {
    if Char.of(u32(code)) is some(c) and c.is_space() { kinds.push("{c}") }
  }

  for ends in kinds.flat_map(kind => ["", "\r", "\n", " "].map(other => [kind, other])) {
    for middle in kinds {
      for at in 57..=64 {
        spaces = [ends[0], middle, ends[1]]
        text = "{"a".repeat(at)}{spaces.join("")}b{spaces.reversed().join("")}c"
        (saga, places) = (parse(text), plain.parse(text).1)
        expect List.filled_by(saga.ids.size, index => locate(saga, index)) == places
      }
    }
  }
}
