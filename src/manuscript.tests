import ./plain
import ./samples

test "any white space separates words, and nothing else does" {
  expect parse("Þá  rode\tKetil,\r\nnorth\u{a0}again.").words()
    == ["Þá", "rode", "Ketil,", "north", "again."]
}

test "a byte-order mark isn't part of the first word" {
  expect parse("\u{feff}Ketil rode").words() == ["Ketil", "rode"]
}

test "blank lines separate passages, and no passage is empty" {
  saga = parse("\n\na b\nc\r\n \t\r\n\nd e\n\n")
  expect saga.passage_count() == 2
  expect List.filled_by(5, index => saga.locate(index)).map(at => (at.passage, at.word))
    == [(1, 1), (1, 2), (1, 3), (2, 1), (2, 2)]
}

test "a blank manuscript has no words and no passages" {
  saga = parse(each("", " \n\n"))
  expect saga.ids.is_empty() and saga.passage_count() == 0
}

test "the words and their places are the plain version's" (seed: u32) {
  text = samples.tradition(seed, 400, 0)[0]
  (words, places) = plain.parse(text)
  saga = parse(text)
  expect saga.words().join(" ") == words.join(" ")
  expect saga.passage_count() == (places.last()?.0 else 0)
  for index, (passage, word) in places { expect saga.locate(index) == Location { passage, word } }
}
