// Gives each word its regular form, which is what `--loose` compares.
import unicode

pub type Spelling {}

// Looks past capitals and punctuation, and has no rules of the editor's.
pub fn Spelling.new() -> Spelling { Spelling {} }

// It's empty if the word is a mark.
pub fn Spelling.regular_form(self, word: Str) -> Text { without(fold(word), is_punctuation) }

fn fold(word: Str) -> Text {
  unicode.nfc(unicode.fold_full(unicode.nfd(without(word, unicode.is_default_ignorable))))
}

fn is_punctuation(c: Char) -> Bool { unicode.category(c).label.starts_with("P") }

inline fn without(word: Str, is_dropped: fn(Char) -> Bool) -> Text {
  var kept = ""
  for c in word.chars {
    if not is_dropped(c) { kept.push_char(c) }
  }

  kept
}
