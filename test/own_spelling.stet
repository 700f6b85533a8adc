// Gives each of a dozen scribes a spelling of his own, and makes the file that looks past them all.
import unicode

const scribe_count = 12
const line_count = 500

// The words that the scribes abbreviate.
pub type Habits { abbreviated: Set<Text> }

// The text with no capitals or stops.
pub fn plainly(text: Str) -> Text {
  unicode.lower(text)
    .char_list()
    .filter(c => unicode.is_letter(c) or c.is_space())
    .map(c => "{c}")
    .join("")
}

pub fn Habits.new(base: Str) -> Habits {
  var abbreviated = Set<Text>()
  for word in plainly(base).words() {
    if abbreviated.size < line_count - 26 { abbreviated.add(word) }
  }

  Habits { abbreviated }
}

fn own_letter(scribe: Int, letter: Int) -> Char {
  Char.of(u32(0x4e00 + 26 * scribe + letter)) else panic("these are all characters")
}

pub fn Habits.file(self) -> Text {
  var out = ""
  for letter in 0..26 {
    others = List.filled_by(scribe_count, scribe => "{own_letter(scribe, letter)}")
    out.add("letters {Char(u8('a' + letter))} {others.join(" ")}\n")
  }

  for word in @abbreviated {
    out.add("words {word} {List.filled_by(scribe_count, scribe => "{word}{scribe}").join(" ")}\n")
  }

  if out.count("\n") != line_count { panic("the saga has too few different words") }
  out
}

pub fn Habits.respell(self, scribe: Int, words: [Str]) -> Text {
  var out = ""
  for at, word in words {
    for c in word.chars {
      out.push_char(if c is 'a'..='z' { own_letter(scribe, Int(c) - 'a') } else { c })
    }

    if @abbreviated.has(word) { out.add("{scribe}") }
    out.add(if at % (scribe + 5) == 0 { " · " } else { " " })
  }

  out
}
