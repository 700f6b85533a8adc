fn replaced(word: Str) -> Text {
  var letters = Replacer()
  for (spelling, replacement) in [("ll", "l"), ("llam", "X"), ("l", "j"), ("þ", "ll")] {
    letters.add(spelling, replacement)
  }

  letters.apply(word)
}

test replaced {
  ""      => ""
  "lll"   => "lj"
  "llama" => "Xa"
  "llat"  => "lat"
  "þam"   => "llam"
  "ðþ"    => "ðll"
}
