// Collates by regular forms. Each manuscript is rewritten in those, without its marks, and the
// rewritten texts are collated as any others are. What's kept here leads back to the words as they
// were written.
import ./collation { Collation }
import ./manuscript { Manuscript }
import ./spelling { Spelling }

pub type Base {
  rules: Spelling,
  pub readonly written: Manuscript,
  pub readonly regular: Manuscript,
  places: List<Int>,  // where each regular word is among the written ones
}

pub fn Base.new(take rules: Spelling, take written: Manuscript) -> Base {
  (text, places) = rewrite(rules, written)
  Base { rules, written, regular: manuscript.parse(text), places }
}

// Where a variant of the regular text starts and ends among the written words.
pub fn Base.written_place(self, start: Int, end: Int) -> (Int, Int) {
  written_end = if end == 0 { 0 } else { @places[end - 1] + 1 }
  (if start == end { written_end } else { @places[start] }, written_end)
}

// What the report needs of a copy as it was written.
pub type Wording {
  pub readonly word_count: Int,  // with its marks
  readings: Map<Int, Text>,      // by where their variants start, but none for an omission
}

pub fn Wording.reading_at(self, start: Int) -> Str {
  @readings.get(start) else panic("the copy has a reading that starts here")
}

pub fn collate(base: Base, written: Manuscript) -> (Collation, Wording) {
  (text, places) = rewrite(base.rules, written)
  found = collation.of_text(base.regular, text)
  (found, wording_of(written, places, found))
}

// Returns the regular text, and where each of its words is among the written ones.
fn rewrite(rules: Spelling, written: Manuscript) -> (Text, List<Int>) {
  var forms: List<Text?> = List.filled(written.lexicon.id_count(), none)
  var text = "", places = List<Int>()
  for place, id in written.ids {
    if forms[id] is none { forms[id] = rules.regular_form(written.word(place)) }
    if forms[id] is some(form) and not form.is_empty() {
      text.add(form)
      text.push(' ')
      places.push(place)
    }
  }

  (text, places)
}

fn wording_of(written: Manuscript, places: [Int], found: Collation) -> Wording {
  var readings = Map<Int, Text>()
  var surplus = 0  // how many more regular words the copy has had than the base
  for variant in found.variants.list() {
    size = variant.reading.words().count()
    if size > 0 {
      column = variant.start + surplus
      (first, last) = (places[column], places[column + size - 1])
      readings[variant.start] =
        List.filled_by(last - first + 1, at => written.word(first + at)).join(" ")
    }

    surplus += size - (variant.end - variant.start)
  }

  Wording { word_count: written.ids.size, readings }
}
