import unicode
import ./plain
import ./samples { numbers }

fn slips_of(base: Str, witness: Str) -> List<(Int, Int, Text)> {
  draft = of_bytes(manuscript.parse(base), witness) else panic("it's UTF-8")
  List.filled_by(draft.slips.size - 2, at => {
    slip = draft.slips[at + 1]
    (slip.start, slip.end, draft.text[draft.slips[at].text_end..slip.text_end].utf8_lossy())
  })
}

const line = "Ketil rode north to the hall of the old king"

test slips_of {
  line, line                                     => []
  line, " Ketil\r\nrode  north\u{a0}to the hall of the old king" => []
  line, "Ketil rode norðr to the hall of the old king" => [(2, 3, "norðr ")]
  line, "Ketil rode to the hall of the old king" => [(2, 3, "")]
  line, "Ketil rode far north to the hall of the old king" => [(2, 2, "far ")]
  line, "Ketil north\nrode to the hall of the old king" => [(1, 3, "north rode ")]
  line, "Ketil then  went\taway of the old king" => [(1, 6, "then went away ")]
  line, "Ketil rode"                             => [(2, 10, "")]
}

test "a draft finds its place again after a long gap or addition" {
  base = numbers(0, 2000)
  expect slips_of(base, "{numbers(0, 100)} {numbers(900, 905)} x {numbers(906, 2000)}")
    == [(100, 900, ""), (905, 906, "x ")]
  expect slips_of(base, "{numbers(0, 100)} {numbers(3000, 3040)} {numbers(130, 2000)}")
    == [(100, 130, "{numbers(3000, 3040)} ")]
}

test "a draft gives back the copy's words, wherever its pieces are cut" (seed: u32, cut: u8) {
  texts = samples.tradition(seed, 600, 2)
  base = manuscript.parse(texts[0])
  base_words = unicode.words(texts[0].trim_prefix("\u{feff}"))
  for text in texts[1..] {
    draft = of_bytes(base, text, Int(cut) + 3) else panic("it's UTF-8")
    var words = List<Str>()
    for at in 1..draft.slips.size {
      (last, slip) = (draft.slips[at - 1], draft.slips[at])
      spelled = draft.text[last.text_end..slip.text_end].utf8() else panic("it's UTF-8")
      added = spelled.words().list()
      expect added.size == slip.word_count and spelled == added.map(word => "{word} ").join("")
      expect added.is_empty() or added.first() != base_words[slip.start..slip.end].first()
      words.extend(base_words[last.end..slip.start])
      words.extend(added)
      if slip.is_settled { expect words.last() != base_words[..slip.end].last() }
    }

    expect words.join(" ") == plain.parse(text).0.join(" ")
  }
}

test "a copy is refused just if it isn't UTF-8" (seed: u32, place: u16, byte: u8) {
  texts = samples.tradition(seed, 60, 1)
  var bytes = copy texts[1].bytes
  bytes.insert(Int(place) % (bytes.size + 1), [byte, stop, 0xc2, 0xe2, 0xa0][seed % 5])
  expect (of_bytes(manuscript.parse(texts[0]), bytes, 50) is none) == (bytes.utf8() is none)
}
