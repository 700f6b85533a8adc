// A word's regular form, straight from README.md's four steps. It shares no code with the program.
import unicode

// Each line is its spellings, as the file has them.
pub data Rules { letters: List<List<Text>>, words: List<List<Text>> }

pub fn Rules.form(self, word: Str) -> Text {
  found = @after_step_3(word)
  for line in @words {
    if line.any(other => @after_step_3(other) == found) { return @after_step_3(line[0]) }
  }

  found
}

pub fn after_step_1(word: Str) -> Text {
  visible = word.char_list().filter(c => not unicode.is_default_ignorable(c))
  unicode.nfc(unicode.fold_full(unicode.nfd(visible.map(c => "{c}").join(""))))
}

pub fn Rules.after_step_3(self, word: Str) -> Text {
  pairs = @letters.flat_map(line => line.map(other => (after_step_1(other), after_step_1(line[0]))))
  var rest = after_step_1(word), out = ""
  while rest.char_list().first() is some(c) {
    (from, to) =
      pairs.filter(pair => rest.starts_with(pair.0)).max_by(pair => pair.0.size) else ("{c}", "{c}")
    out.add(to)
    rest = copy rest[from.size..]
  }

  out.char_list().filter(c => not is_punctuation(c)).map(c => "{c}").join("")
}

fn is_punctuation(c: Char) -> Bool {
  ["Pc", "Pd", "Ps", "Pe", "Pi", "Pf", "Po"].has(unicode.category(c).label)
}

pub fn Rules.is_at_fault(self) -> Bool {
  clashes(@letters.map(line => line.map(other => after_step_1(other))))
    or clashes(@words.map(line => line.map(other => @after_step_3(other))))
}

fn clashes(lines: [List<Text>]) -> Bool {
  for at, line in lines {
    if line.has("") or lines[..at].any(earlier => line.any(other => earlier.has(other))) {
      return true
    }
  }

  false
}

// The `words` lines come first, though they depend on the others.
pub fn Rules.file(self) -> Text {
  (
    @words.map(line => "words {line.join(" ")}\n")
      + @letters.map(line => "letters {line.join(" ")}\n")
  ).join("")
}
