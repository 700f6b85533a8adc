// Gives each word its regular form, by the rules in an editor's spelling file.
import unicode
import ./replacer { Replacer }

pub type Spelling {
  letters: Replacer = Replacer(),
  words: Map<Text, Text> = Map(),  // each spelling on a `words` line, with that line's first
}

// Looks past capitals and punctuation, and has no rules of the editor's.
pub fn Spelling.new() -> Spelling { Spelling {} }

// It's empty if the word is a mark.
pub fn Spelling.regular_form(self, word: Str) -> Text {
  form = @respell(word)
  @words.get(form) else form
}

// All but the last step to a regular form.
fn Spelling.respell(self, word: Str) -> Text { without(@letters.apply(fold(word)), is_punctuation) }

pub table Problem | message: LogLine {
  wrong_shape     | "expected letters or words, and then two or more spellings"
  empty_spelling  | "a spelling comes to nothing"
  repeated        | "a spelling is on an earlier line of the same kind"
}

pub data Fault { line_number: Int, problem: Problem }

pub fn parse(file: Str) -> Spelling {
  var rules = Spelling(), letters = Set<Text>(), words_lines = List<(Int, List<Str>)>()
  lines = lines_of(file)
  for index, line in lines {
    parts = words_before_remark(line)
    if parts.is_empty() { continue }

    line_number = index + 1
    match parts {
      ["letters", _, _, ..] => {
        spellings = parts[1..].map(part => fold(part))
        check(line_number, spellings, spelling => letters.has(spelling))
        for spelling in spellings { rules.letters.add(spelling, spellings[0]) }
        letters.extend(spellings)
      }
      ["words", _, _, ..] => words_lines.push((line_number, copy parts[1..]))
      else => fail Fault { line_number, problem: :wrong_shape }
    }
  }

  // These go through all the `letters` lines, even later ones.
  for (line_number, parts) in words_lines {
    spellings = parts.map(part => rules.respell(part))
    check(line_number, spellings, spelling => rules.words.has(spelling))
    for spelling in spellings { rules.words[spelling] = spellings[0] }
  }

  rules
}

fn lines_of(file: Str) -> List<Text> {
  text = file.trim_prefix("\u{feff}").replace("\r\n", "\n")
  unicode.split_where(text, c => c is '\n' | '\r' | '\u{2029}').map(line => "{line}")
}

fn words_before_remark(line: Str) -> List<Str> {
  var parts = unicode.words(line)
  if parts.find_where(part => part.starts_with("#")) is some(remark) { parts.truncate(remark) }
  parts
}

fn check(line_number: Int, spellings: [Text], is_on_earlier_line: fn(Str) -> Bool) {
  for spelling in spellings {
    if spelling.is_empty() { fail Fault { line_number, problem: :empty_spelling } }
    if is_on_earlier_line(spelling) { fail Fault { line_number, problem: :repeated } }
  }
}

fn fold(word: Str) -> Text {
  unicode.nfc(unicode.fold_full(unicode.nfd(without(word, unicode.is_default_ignorable))))
}

fn is_punctuation(c: Char) -> Bool { unicode.category(c).label.starts_with("P") }

inline fn without(word: Str, is_dropped: fn(Char) -> Bool) -> Text {
  var kept = ""
  for c in word.chars {
    if not is_dropped(c) { kept.push_char(c) }
  }

  kept
}
