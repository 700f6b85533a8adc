// Collates by regular forms. Each manuscript is rewritten in those, without its marks, and the
// rewritten texts are collated as any others are. What's kept here leads back to the words as they
// were written.
part proofs/loose

import ./align { Corner, Span }
import ./collation { Collation }
import ./manuscript { Manuscript }
import ./placing
import ./spelling { Spelling }
import ./variants { Change }
import ./proofs/applying
import ./proofs/words

// The regular forms of those of a text's words that aren't marks.
pub spec fn forms_of(rules: Spelling, text: [List<u8>]) -> [List<u8>] {
  last = text.last() else return []
  form = form_of(rules, last)
  forms_of(rules, text[..text.size - 1]) + if form.is_empty() { [] } else { [form] }
}

spec fn form_of(rules: Spelling, word: [u8]) -> [u8] {
  if word.size <= 1 << 48 and word.utf8() is some(text) {
    rules.regular_form(text).bytes
  } else {
    []
  }
}

pub type Base {
  pub readonly rules: Spelling,
  pub readonly written: Manuscript,
  pub readonly regular: Manuscript,
  places: List<Int>,  // where each regular word is among the written ones
}
  claim @regular.words == forms_of(@rules, @written.words) and not @regular.text.is_empty()
  claim are_places(@rules, @written.words, @places)

pub fn Base.new(take rules: Spelling, take written: Manuscript) -> Base {
  claim identical(result.rules, rules) and result.written.words == written.words

  (text, places) = rewrite(rules, written)
  Base { rules, written, regular: manuscript.parse(text), places }
}

// Where a variant of the regular text starts and ends among the written words.
pub fn Base.written_place(self, start: Int, end: Int) -> (Int, Int) {
  // The written words there, and those before them, have just the regular text's forms.
  claim if 0 <= start <= end <= @regular.words.size {
    0 <= result.0 <= result.1 <= @written.words.size
      and forms_of(@rules, @written.words[..result.0]).size == start
      and forms_of(@rules, @written.words[result.0..result.1]) == @regular.words[start..end]
  }

  proof if 0 <= start < end <= @places.size {
    span_has_forms(@rules, @written.words, @places, start, end)
  }

  written_end = if end == 0 { 0 } else { @places[end - 1] + 1 }
  (if start == end { written_end } else { @places[start] }, written_end)
}

// What the report needs of a copy as it was written.
pub type Wording {
  pub readonly word_count: Int,  // with its marks
  readings: Map<Int, Text>,      // by where their variants start, but none for an omission
}

pub fn Wording.reading_at(self, start: Int) -> Str {
  @readings.get(start) else panic("the copy has a reading that starts here")
}

// Whether the wording quotes some of the copy's own words for a variant, and they have its forms.
pub spec fn Wording.spells(self, rules: Spelling, written: Manuscript, change: Change) -> Bool {
  words.words_in(change.reading).is_empty() or any first in 0..written.words.size {
    any last in first..written.words.size {
      @readings.get(change.start) == written.excerpt(first, last + 1)
        and forms_of(rules, written.words[first..last + 1]) == words.words_in(change.reading)
    }
  }
}

pub fn collate(base: Base, written: Manuscript) -> (Collation, Wording) {
  claim result.0.is_of(
    forms_of(base.rules, base.written.words),
    forms_of(base.rules, written.words),
  )
  claim result.1.word_count == written.words.size
  claim every change in result.0.variants.changes { result.1.spells(base.rules, written, change) }

  // The collation depends on the copy's forms alone, and so not on its spelling or its marks.
  claim every text: Text {
    if text.bytes == spaced(forms_of(base.rules, written.words)) {
      identical(result.0, collation.of_text(base.regular, text))
    }
  }

  (text, places) = rewrite(base.rules, written)
  found = collation.of_text(base.regular, text)
  (found, wording_of(base, written, places, found))
}

// Returns the regular text, and where each of its words is among the written ones.
fn rewrite(rules: Spelling, written: Manuscript) -> (Text, List<Int>) {
  claim result.0.bytes == spaced(forms_of(rules, written.words))
  claim are_places(rules, written.words, result.1)
  claim words.words_of(result.0.bytes) == forms_of(rules, written.words)

  var forms: List<Text?> = List.filled(written.lexicon.id_count(), none)
  var text = " ", places = List<Int>()
  for place, id in written.ids {
    invariant forms.size == written.lexicon.words.size and every known, found in forms {
      if found is some(form) {
        form.bytes == form_of(rules, written.lexicon.words[known]) and has_no_white(form.bytes)
      }
    }

    invariant are_places(rules, written.words[..place], places)
    invariant text.bytes == spaced(forms_of(rules, written.words[..place]))
    invariant every form in forms_of(rules, written.words[..place]) {
      form.size > 0 and has_no_white(form)
    }

    if forms[id] is none { forms[id] = checked_form(rules, written.word(place)) }
    if forms[id] is some(form) and not form.is_empty() {
      text.add(form)
      text.push(' ')
      places.push(place)
    }
  }

  proof reads_back(forms_of(rules, written.words))
  (text, places)
}

// White space would make several words of one form.
fn checked_form(rules: Spelling, word: Str) -> Text {
  claim result.bytes == form_of(rules, word.bytes) and has_no_white(result.bytes)

  form = rules.regular_form(word)
  for at in 0..form.size {
    invariant every k in 0..at {
      form[k] != ' ' and not ('\t' <= form[k] <= '\r') and words.wide_space_size(form.bytes, k) == 0
    }

    if form.bytes.decode_char(at) is some((c, _)) and c.is_space() {
      panic("a regular form has white space")
    }
  }

  form
}

fn wording_of(base: Base, written: Manuscript, places: [Int], found: Collation) -> Wording {
  spec changes = found.variants.changes
  spec forms = forms_of(base.rules, written.words)
  proved require are_places(base.rules, written.words, places)
    and applying.reproduces(base.regular.words, changes, forms)
  claim result.word_count == written.words.size
  claim every change in changes { result.spells(base.rules, written, change) }

  differences = placing.differences_of(found.variants)
  spec corner = Corner { row: base.regular.words.size, column: forms.size }
  proof placing.finds_readings(base.regular.words, forms, changes, differences, corner)

  var wording = Wording { word_count: written.ids.size, readings: Map() }
  for done, difference in differences {
    invariant wording.word_count == written.words.size
    invariant every change in changes[..done] { wording.spells(base.rules, written, change) }

    Span { start, end } = difference.witness
    if start < end {
      proof span_has_forms(base.rules, written.words, places, start, end)
      wording.readings[difference.base.start] = written.excerpt(places[start], places[end - 1] + 1)
    }
  }

  wording
}
