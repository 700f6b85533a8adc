test "any white space separates words, and nothing else does" {
  expect parse("Þá  rode\tKetil,\r\nnorth\u{a0}again.").words
    == ["Þá", "rode", "Ketil,", "north", "again."]
}

test "a byte-order mark isn't part of the first word" {
  expect parse("\u{feff}Ketil rode").words == ["Ketil", "rode"]
}

test "blank lines separate passages, and no passage is empty" {
  saga = parse("\n\na b\nc\r\n \t\r\n\nd e\n\n")
  expect saga.passage_count() == 2
  expect List.filled_by(5, index => saga.locate(index)).map(at => (at.passage, at.word))
    == [(1, 1), (1, 2), (1, 3), (2, 1), (2, 2)]
}

test "a blank manuscript has no words and no passages" {
  saga = parse(each("", " \n\n"))
  expect saga.words.is_empty() and saga.passage_count() == 0
}
